// Decides what each of a field's distinct values becomes, grouping equivalent spellings under one
// choice or record.
import json { Json }
import sha256
import sql { Row }
import uuid { Uuid }
import ./free_text { DateOrder }
import ./names { Name }
import ./spelling
import ./values { Kind, LinkNames, Value }

// What the administrator asked for. `read_as` and `set_aside` name old values by their exact words.
pub data Request {
  kind: Kind,
  links_to: Int? = none,
  date_order: DateOrder? = none,
  read_as: Map<Text, Name> = Map(),
  set_aside: Set<Text> = Set(),
}

pub Request is Json

// `records` is 0 for a value that's only an unused choice, or named by a view or a rule.
pub data OldValue { value: Value, words: Text, records: Int }

pub type Reason = requested | not_a_number | not_a_date | ambiguous_date | too_long | ambiguous_name
pub Reason is Json, Row

pub type Outcome = becomes(Value) | set_aside(Reason)

// `created` has each choice or record that has to be added, with its name.
pub data Grouping { outcomes: Map<Value, Outcome>, created: Map<Value, Text> }

// `existing` has the records that a link could point at. New records get their ids from `seed`.
pub fn group(olds: [OldValue], request: Request, existing: LinkNames, seed: [u8]) -> Grouping {
  var grouping = Grouping { outcomes: Map(), created: Map() }
  var to_name = List<OldValue>()
  for each in olds {
    if request.set_aside.has(each.words) {
      grouping.outcomes[each.value] = :set_aside(:requested)
      continue
    }

    words = request.words_for(each)
    match request.kind {
      :text => grouping.outcomes[each.value] = :becomes(:text(words))
      :number => grouping.outcomes[each.value] = to_number(words)
      :date => grouping.outcomes[each.value] = to_date(words, request.date_order)
      :choice | :link => to_name.push(each)
    }
  }

  var records_by_key = Map<Text, List<Uuid>>()
  for id, name in existing {
    records_by_key.get_or_insert(spelling.key(name), []).push(id)
  }

  for key, members in to_name.group_by(each => spelling.key(request.words_for(each))) {
    outcome: Outcome = match records_by_key.get(key) {
      some([id]) => :becomes(:link(id))
      some(_) => :set_aside(:ambiguous_name)
      none => create(edit grouping.created, request.kind, best_name(members, request), seed)
    }

    for each in members { grouping.outcomes[each.value] = outcome }
  }

  grouping
}

fn Request.words_for(self, each: OldValue) -> Text { @read_as.get(each.words) else each.words }

fn to_number(words: Str) -> Outcome {
  :becomes(:number(free_text.number(words) else return :set_aside(:not_a_number)))
}

fn to_date(words: Str, order: DateOrder?) -> Outcome {
  match free_text.dates(words, order) {
    [] => :set_aside(:not_a_date)
    [date] => :becomes(:date(date))
    else => :set_aside(:ambiguous_date)
  }
}

// A spelling that the administrator gave comes first, and then the one that most records use. A tie
// goes to the first in byte order, which favors capitals.
fn best_name(members: [OldValue], request: Request) -> Text {
  var records = Map<(Bool, Text), Int>()
  for each in members {
    is_old_spelling = not request.read_as.has(each.words)
    name = spelling.tidy(request.words_for(each))
    records.get_or_insert((is_old_spelling, name), 0) += each.records
  }

  ranked = records.map(((is_old_spelling, name), count) => (is_old_spelling, -count, copy name))
  (ranked.min() else panic("a group has a member")).2
}

fn create(edit created: Map<Value, Text>, kind: Kind, name: Str, seed: [u8]) -> Outcome {
  if name.size > names.max_name_bytes { return :set_aside(:too_long) }
  target: Value = if kind is :link {
    :link(uuid.v4(sha256.sha256(concat([seed, name]))))
  } else {
    :choice(name)
  }

  created[target] = name
  :becomes(target)
}
