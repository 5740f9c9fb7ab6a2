// Decides what each of a field's distinct values becomes, grouping equivalent spellings under one
// choice or record.
import json { Json }
import sha256
import sql { Row }
import uuid { Uuid }
import ./free_text { DateOrder, DecimalMark }
import ./names { Name }
import ./spelling
import ./values { Kind, LinkNames, Value }

// How the administrator wants old values read, in a conversion or a cleanup. `read_as` and
// `set_aside` name them by their exact words.
pub data Instructions {
  kind: Kind,
  date_order: DateOrder? = none,
  decimal_mark: DecimalMark? = none,
  read_as: Map<Text, Name> = Map(),
  set_aside: Set<Text> = Set(),
}

// `records` is 0 for a value that's only an unused choice, or in the list of a view or a rule.
pub data OldValue { value: Value, words: Text, records: Int }

pub type Reason =
  | requested
  | not_a_number
  | ambiguous_number
  | not_a_date
  | ambiguous_date
  | too_long
  | ambiguous_name

pub Reason is Json, Row

pub type Outcome = becomes(Value) | set_aside(Reason)

// `created` has each choice or record that has to be added, with its name. The order of
// `outcomes` shows, since a frozen list has its entries in that order.
pub data Grouping { outcomes: Map<Value, Outcome>, created: Map<Value, Text> }

// The records that a link could point at, and the labels of the choices that a pick list keeps.
pub data Existing { records: LinkNames, choices: List<Text> = [] }

// New records get their ids from `seed`.
pub fn group(olds: [OldValue], asked: Instructions, existing: Existing, seed: [u8]) -> Grouping {
  proved require has_one_wording_each(olds)

  claim every each in olds {
    result.outcomes.get(each.value) is some(outcome)
      and is_right(outcome, each.words, asked, existing, result.created)
  } by {
    cases asked.kind
  }

  claim every target, name in result.created { may_create(target, name, asked.kind, existing) }
  claim decides_only_for(result.outcomes, olds)
  claim creates_only_whats_used(result.outcomes, result.created, olds)
  claim is_too_long_only_if_a_spelling_is(result.outcomes, olds, asked)
  claim if not has_twins(existing.choices) {
    keeps_spellings_together(result.outcomes, olds, asked)
  }

  // Whatever the rules above allow, no value is of another kind or leads nowhere, two different
  // things are never merged, and no number is a guess.
  claim every each in olds {
    if result.outcomes.get(each.value) is some(:becomes(new)) {
      is_valid(new, asked.kind, existing, result.created)
    }
  }

  claim merges_only_equivalents(result.outcomes, olds, asked)
  claim guesses_no_number(result.outcomes, olds, asked)

  match asked.kind {
    :text => read_each(olds, asked, words => :becomes(:text(words)))
    :number => read_each(olds, asked, words => to_number(words, asked.decimal_mark))
    :date => read_each(olds, asked, words => to_date(words, asked.date_order))
    :choice | :link => {
      to_name = olds.filter(each => not asked.set_aside.has(each.words))
      var grouping = find_targets(to_name, asked, existing, seed)
      requested = olds.filter(each => asked.set_aside.has(each.words))
      assign(edit grouping.outcomes, requested, :one(:set_aside(:requested)), asked)
      grouping
    }
  }
}

fn Instructions.words_for(self, each: OldValue) -> Text { @read_as.get(each.words) else each.words }

// ## Texts, numbers and dates

// Each value is read alone, and nothing is created.
fn read_each(
  olds: [OldValue],
  asked: Instructions,
  read_words: pure fn(Text) -> Outcome,
) -> Grouping {
  proved require has_one_wording_each(olds)

  claim result.created.is_empty() and decides_only_for(result.outcomes, olds)
  claim every each in olds {
    result.outcomes.get(each.value) is some(outcome)
      and if asked.set_aside.has(each.words) {
        outcome is :set_aside(:requested)
      } else {
        outcome == read_words(reading(each.words, asked))
      }
  }

  outcomes = Map.of(olds, each => {
    if asked.set_aside.has(each.words) { return (each.value, Outcome.set_aside(:requested)) }
    (each.value, read_words(asked.words_for(each)))
  })

  Grouping { outcomes, created: Map() }
}

fn to_number(words: Str, mark: DecimalMark?) -> Outcome {
  number = free_text.number(words, mark else :point) else return :set_aside(:not_a_number)
  if mark is none and free_text.number(words, :comma) is some(other) and other != number {
    return :set_aside(:ambiguous_number)
  }

  :becomes(:number(number))
}

fn to_date(words: Str, order: DateOrder?) -> Outcome {
  match free_text.dates(words, order) {
    [] => :set_aside(:not_a_date)
    [date] => :becomes(:date(date))
    else => :set_aside(:ambiguous_date)
  }
}

// ## Choices and links

// What the spellings that have one key become. That's one outcome for them all, unless the key is
// shared by *twins*. Those are choices that an older build kept apart, but that are equivalent now.
// They both stay, so each spelling goes to the one that it's closest to.
type Target = one(Outcome) | twins(List<Text>)

fn Target.outcome_for(self, each: OldValue, asked: Instructions) -> Outcome {
  match self {
    :one(outcome) => outcome
    :twins(labels) => {
      :becomes(:choice(spelling.closest(asked.words_for(each), labels) else panic("it has twins")))
    }
  }
}

// Gives each group of equivalent spellings the choice or record that has its key, or a new one.
fn find_targets(olds: [OldValue], asked: Instructions, existing: Existing, seed: [u8]) -> Grouping {
  proved require asked.kind is :choice | :link
  proved require has_one_wording_each(olds)

  claim every each in olds {
    result.outcomes.get(each.value) is some(outcome)
      and is_right_for(outcome, reading(each.words, asked), asked.kind, existing, result.created)
  }

  claim every target, name in result.created { may_create(target, name, asked.kind, existing) }
  claim decides_only_for(result.outcomes, olds)
  claim creates_only_whats_used(result.outcomes, result.created, olds)
  claim is_too_long_only_if_a_spelling_is(result.outcomes, olds, asked)
  claim if not has_twins(existing.choices) {
    keeps_spellings_together(result.outcomes, olds, asked)
  }

  matched = if asked.kind is :link {
    match_records(existing.records)
  } else {
    match_choices(existing.choices)
  }

  var outcomes = Map<Value, Outcome>(), created = Map<Value, Text>()
  groups = olds.group_by(each => spelling.key(asked.words_for(each)))
  for key, members in groups {
    invariant every new, name in created { may_create(new, name, asked.kind, existing) }
    invariant every each in olds {
      if _rest.has(spelling.key(reading(each.words, asked))) {
        not outcomes.has(each.value)
      } else {
        outcomes.get(each.value) is some(outcome)
          and is_right_for(outcome, reading(each.words, asked), asked.kind, existing, created)
      }
    }

    invariant decides_only_for(outcomes, olds)
    invariant creates_only_whats_used(outcomes, created, olds)
    invariant is_too_long_only_if_a_spelling_is(outcomes, olds, asked)
    invariant has_twins(existing.choices) or keeps_spellings_together(outcomes, olds, asked)

    prove every each in members {
      olds.has(each) and spelling.key(reading(each.words, asked)) == key
    }

    target = matched.get(key)
      else :one(create(edit created, best_name(members, key, asked), asked.kind, existing, seed))
    prove is_target_for(target, key, asked.kind, existing, created)
    prove has_twins(existing.choices) or target is :one(_)

    // A new target leaves the earlier groups' outcomes right.
    prove every each in olds {
      if outcomes.get(each.value) is some(earlier) {
        is_right_for(earlier, reading(each.words, asked), asked.kind, existing, created)
      }
    }

    prove every each in olds {
      spelling.key(reading(each.words, asked)) != key or members.has(each)
    }

    spec outcomes_before = outcomes
    assign(edit outcomes, members, target, asked)
    prove every each in olds {
      spelling.key(reading(each.words, asked)) == key
        or outcomes.get(each.value) == outcomes_before.get(each.value)
    }

    prove every each in members {
      outcomes.get(each.value) is some(outcome)
        and is_right_for(outcome, reading(each.words, asked), asked.kind, existing, created)
    }

    prove olds.has(members[0])
      and if target is :one(outcome) { outcomes.get(members[0].value) == some(outcome) }
  }

  Grouping { outcomes, created }
}

fn assign(
  edit outcomes: Map<Value, Outcome>,
  members: [OldValue],
  target: Target,
  asked: Instructions,
) {
  proved require has_one_wording_each(members)

  claim every each in members {
    outcomes.get(each.value) is some(outcome)
      and is_outcome_of(outcome, target, reading(each.words, asked))
  }

  claim every value: Value {
    (any each in members { each.value == value })
      or outcomes.get(value) == (old outcomes).get(value)
  }

  for each in members { outcomes[each.value] = target.outcome_for(each, asked) }
}

// The choices that are kept, by the keys of their labels.
fn match_choices(labels: [Text]) -> Map<Text, Target> {
  claim every key: Text {
    result.has(key) == any label in labels { spelling.key(label) == key }
  }

  claim every key, target in result { stands_for_choices(target, key, labels) }

  var by_key = Map<Text, Target>()
  for key, same in labels.group_by(label => spelling.key(label)) {
    is_alone = same.all(label => label == same[0])
    by_key[key] = if is_alone { :one(:becomes(:choice(same[0]))) } else { :twins(same) }
  }

  by_key
}

// The records that there are, by the keys of their names. A link never picks between two.
fn match_records(existing: LinkNames) -> Map<Text, Target> {
  claim every _, name in existing { result.has(spelling.key(name)) }
  claim every key, target in result {
    target is :one(outcome) and is_right_match(outcome, key, existing)
  }

  var by_key = Map<Text, Target>()
  for id, name in existing {
    invariant every done, its_name in existing {
      _rest.has(done) or by_key.has(spelling.key(its_name))
    }

    invariant every key, target in by_key {
      target is :one(outcome) and match outcome {
        :becomes(:link(one)) => existing.get(one) is some(n)
          and spelling.key(n) == key
          and not _rest.has(one)
          and every other, its_name in existing {
            _rest.has(other) or spelling.key(its_name) != key or other == one
          }
        :set_aside(:ambiguous_name) => is_right_match(outcome, key, existing)
        else => false
      }
    }

    key = spelling.key(name)
    by_key[key] =
      :one(if by_key.has(key) { :set_aside(:ambiguous_name) } else { :becomes(:link(id)) })
  }

  by_key
}

// A spelling that the administrator gave comes first, and then the one that most records use. A tie
// goes to the first in byte order, which favors capitals.
fn best_name(members: [OldValue], key: Str, asked: Instructions) -> Text {
  proved require every each in members { spelling.key(reading(each.words, asked)) == key }

  claim spelling.key(result) == key
  claim any each in members { result == spelling.tidy(reading(each.words, asked)) }

  var records = Map<(Bool, Text), Int>()
  for each in members {
    invariant every (_, name), _ in records {
      any member in members { name == spelling.tidy(reading(member.words, asked)) }
    }

    is_old_spelling = not asked.read_as.has(each.words)
    name = spelling.tidy(asked.words_for(each))
    records.get_or_insert((is_old_spelling, name), 0) += each.records
  }

  ranked = records.map(((is_old_spelling, name), count) => (is_old_spelling, -count, copy name))
  best = (ranked.min() else panic("a group has a member")).2

  // This rests on Unicode's tables, so it's checked here and not proved.
  if not members.any(each => asked.words_for(each) == best) and spelling.key(best) != key {
    panic("tidying a spelling doesn't change its key")
  }

  best
}

fn create(
  edit created: Map<Value, Text>,
  name: Str,
  kind: Kind,
  existing: Existing,
  seed: [u8],
) -> Outcome {
  if name.size > names.max_name_bytes { return :set_aside(:too_long) }
  target: Value = if kind is :link {
    :link(uuid.v4(sha256.sha256(concat([seed, name]))))
  } else {
    :choice(name)
  }

  // This rests on a hash, so it's checked here and not proved.
  if created.has(target) or (target is :link(id) and existing.records.has(id)) {
    panic("a new target isn't one that there is already")
  }

  created[target] = name
  :becomes(target)
}

// ## What the claims say

// An old value's words, or the correction that the administrator gave for them.
pub spec fn reading(words: Text, asked: Instructions) -> Text {
  asked.read_as.get(words) else words
}

// Whether an old value that has these words may get this outcome.
pub spec fn is_right(
  outcome: Outcome,
  words: Text,
  asked: Instructions,
  existing: Existing,
  created: Map<Value, Text>,
) -> Bool {
  if asked.set_aside.has(words) { return outcome is :set_aside(:requested) }
  text = reading(words, asked)
  match asked.kind {
    :text => outcome is :becomes(:text(new)) and new == text
    :number => match free_text.number(text, asked.decimal_mark else :point) {
      some(number) => if asked.decimal_mark is none and is_either_of_two_numbers(text) {
        outcome is :set_aside(:ambiguous_number)
      } else {
        outcome is :becomes(:number(new)) and new == number
      }
      none => outcome is :set_aside(:not_a_number)
    }
    :date => match free_text.dates(text, asked.date_order) {
      [] => outcome is :set_aside(:not_a_date)
      [date] => outcome is :becomes(:date(new)) and new == date
      else => outcome is :set_aside(:ambiguous_date)
    }
    :choice if existing.choices.has(text) => outcome is :becomes(:choice(label)) and label == text
    :choice | :link => is_right_target(outcome, spelling.key(text), asked.kind, existing, created)
  }
}

pub spec fn is_either_of_two_numbers(text: Text) -> Bool {
  free_text.number(text, :point) is some(one)
    and free_text.number(text, :comma) is some(other)
    and one != other
}

// A target's name is equivalent to the spelling, and it's only new if none has such a name.
pub spec fn is_right_target(
  outcome: Outcome,
  key: Text,
  kind: Kind,
  existing: Existing,
  created: Map<Value, Text>,
) -> Bool {
  if kind is :link and any _, name in existing.records { spelling.key(name) == key } {
    return is_right_match(outcome, key, existing.records)
  }

  if kind is :choice and any label in existing.choices { spelling.key(label) == key } {
    return is_right_choice(outcome, key, existing.choices)
  }

  match outcome {
    :becomes(target) => created.get(target) is some(name) and spelling.key(name) == key
    :set_aside(reason) => reason is :too_long
  }
}

// A link goes to the only record whose name has this key, and is set aside if there are two.
pub spec fn is_right_match(outcome: Outcome, key: Text, existing: LinkNames) -> Bool {
  match outcome {
    :becomes(:link(id)) => {
      existing.has(id)
        and every other, name in existing { (spelling.key(name) == key) == (other == id) }
    }
    :set_aside(:ambiguous_name) => any one, name in existing {
      spelling.key(name) == key
        and any other, other_name in existing { other != one and spelling.key(other_name) == key }
    }
    else => false
  }
}

pub spec fn is_right_choice(outcome: Outcome, key: Text, labels: [Text]) -> Bool {
  outcome is :becomes(:choice(label)) and labels.has(label) and spelling.key(label) == key
}

// As `is_right_target`, and words that are a choice's label become that choice, and not its twin.
spec fn is_right_for(
  outcome: Outcome,
  words: Text,
  kind: Kind,
  existing: Existing,
  created: Map<Value, Text>,
) -> Bool {
  is_right_target(outcome, spelling.key(words), kind, existing, created)
    and if kind is :choice and existing.choices.has(words) { outcome == :becomes(:choice(words)) }
}

spec fn is_target_for(
  target: Target,
  key: Text,
  kind: Kind,
  existing: Existing,
  created: Map<Value, Text>,
) -> Bool {
  if kind is :choice and any label in existing.choices { spelling.key(label) == key } {
    return stands_for_choices(target, key, existing.choices)
  }

  target is :one(outcome) and is_right_target(outcome, key, kind, existing, created)
}

// It has just the labels that have this key.
spec fn stands_for_choices(target: Target, key: Text, labels: [Text]) -> Bool {
  match target {
    :one(outcome) => is_right_choice(outcome, key, labels) and every label in labels {
      spelling.key(label) != key or outcome == :becomes(:choice(label))
    }
    :twins(twins) => has_twins(labels)
      and not twins.is_empty()
      and (every twin in twins { labels.has(twin) and spelling.key(twin) == key })
      and every label in labels { spelling.key(label) != key or twins.has(label) }
  }
}

spec fn is_outcome_of(outcome: Outcome, target: Target, words: Text) -> Bool {
  match target {
    :one(only) => outcome == only
    :twins(labels) => outcome is :becomes(:choice(label))
      and labels.has(label)
      and (label == words or not labels.has(words))
  }
}

pub spec fn has_twins(labels: [Text]) -> Bool {
  any one in labels {
    any other in labels { one != other and spelling.key(one) == spelling.key(other) }
  }
}

pub spec fn may_create(target: Value, name: Text, kind: Kind, existing: Existing) -> Bool {
  name.size <= 200 and match target {
    :choice(label) => kind is :choice and label == name
    :link(id) => kind is :link and not existing.records.has(id)
    else => false
  }
}

spec fn decides_only_for(outcomes: Map<Value, Outcome>, olds: [OldValue]) -> Bool {
  every value, _ in outcomes {
    any each in olds { each.value == value }
  }
}

pub spec fn creates_only_whats_used(
  outcomes: Map<Value, Outcome>,
  created: Map<Value, Text>,
  olds: [OldValue],
) -> Bool {
  every target, _ in created {
    any each in olds {
      outcomes.get(each.value) is some(:becomes(new)) and new == target
    }
  }
}

pub spec fn is_too_long_only_if_a_spelling_is(
  outcomes: Map<Value, Outcome>,
  olds: [OldValue],
  asked: Instructions,
) -> Bool {
  every each in olds {
    if outcomes.get(each.value) is some(:set_aside(:too_long)) {
      any other in olds {
        spelling.key(reading(other.words, asked)) == spelling.key(reading(each.words, asked))
          and spelling.tidy(reading(other.words, asked)).size > 200
      }
    }
  }
}

pub spec fn keeps_spellings_together(
  outcomes: Map<Value, Outcome>,
  olds: [OldValue],
  asked: Instructions,
) -> Bool {
  every one in olds {
    every other in olds {
      if asked.kind is :choice | :link
          and not asked.set_aside.has(one.words)
          and not asked.set_aside.has(other.words)
          and spelling.key(reading(one.words, asked)) == spelling.key(reading(other.words, asked)) {
        outcomes.get(one.value) == outcomes.get(other.value)
      }
    }
  }
}

pub spec fn merges_only_equivalents(
  outcomes: Map<Value, Outcome>,
  olds: [OldValue],
  asked: Instructions,
) -> Bool {
  every one in olds {
    every other in olds {
      if outcomes.get(one.value) is some(:becomes(:choice(_) | :link(_)))
          and outcomes.get(one.value) == outcomes.get(other.value) {
        spelling.key(reading(one.words, asked)) == spelling.key(reading(other.words, asked))
      }
    }
  }
}

// Words never become a number if they could mean another, with a mark that the request leaves open.
pub spec fn guesses_no_number(
  outcomes: Map<Value, Outcome>,
  olds: [OldValue],
  asked: Instructions,
) -> Bool {
  every each in olds {
    every mark: DecimalMark {
      if outcomes.get(each.value) is some(:becomes(:number(new)))
          and (asked.decimal_mark is none or asked.decimal_mark == some(mark))
          and free_text.number(reading(each.words, asked), mark) is some(meant) {
        new == meant
      }
    }
  }
}

// The value is of this kind. A choice is one that's kept or created, and a link points at just one
// record, which either exists or is created.
pub spec fn is_valid(
  value: Value,
  kind: Kind,
  existing: Existing,
  created: Map<Value, Text>,
) -> Bool {
  match value {
    :text(_) => kind is :text
    :number(_) => kind is :number
    :date(_) => kind is :date
    :choice(label) =>
      kind is :choice and (existing.choices.has(label) or created.get(value) == some(label))
    :link(id) => kind is :link and existing.records.has(id) != created.has(value)
  }
}

pub spec fn has_one_wording_each(olds: [OldValue]) -> Bool {
  every one in olds {
    every other in olds { one.value != other.value or one.words == other.words }
  }
}
