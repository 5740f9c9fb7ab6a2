// A cleanup's request, and which of the field's values, waiting words and lists' entries it names.
import error
import json { Json }
import uuid { Uuid }
import ./conditions { Cell }
import ./free_text { DateOrder, DecimalMark }
import ./grouping { Existing, Instructions, OldValue }
import ./moves { Kept }
import ./names { Name }
import ./plans { Before }
import ./values { Kind, LinkNames, Value }

// Each part names old values, waiting words or both, by their exact words. `read_as` also names the
// words that a view or a rule lists as set aside, whose items may have been settled since.
pub data Request {
  read_as: Map<Text, Name> = Map(),
  set_aside: Set<Text> = Set(),
  dismiss: Set<Text> = Set(),
  retry: Bool = false,
  date_order: DateOrder? = none,
  decimal_mark: DecimalMark? = none,
}

pub Request is Json

pub fn Request.names_old(self, words: Str) -> Bool { @read_as.has(words) or @set_aside.has(words) }

// The ids of the records whose items it dismisses.
pub fn Request.dismissed(self, waiting: Map<Uuid, Kept>) -> List<Uuid> {
  claim every record: Uuid {
    result.has(record) == (waiting.get(record) is some(kept) and @dismiss.has(kept.words))
  }

  waiting.filter((_, kept) => @dismiss.has(kept.words)).keys()
}

pub fn Request.instructions(self, kind: Kind) -> Instructions {
  // The claims of a plan rest on this function, so a correction mustn't be lost here either.
  claim result.kind == kind and result.read_as == @read_as and result.set_aside == @set_aside
  claim result.date_order == @date_order and result.decimal_mark == @decimal_mark

  Instructions {
    kind,
    date_order: @date_order,
    decimal_mark: @decimal_mark,
    read_as: @read_as,
    set_aside: @set_aside,
  }
}

// A field as it is before the cleanup.
pub data Loaded {
  kind: Kind,
  before: Before,
  waiting: Map<Uuid, Kept>,  // its open review items, by record id
  would_lack: List<Uuid>,    // the records that need an item which the request dismisses
}

pub fn Loaded.cell_of(self, record: Uuid) -> Cell {
  if @before.held.get(record) is some(value) { return :holds(value) }
  if @waiting.get(record) is some(kept) { :set_aside(kept.words) } else { :empty }
}

// A named choice is removed, but a record that was linked to stays.
pub fn Loaded.existing(self, request: Request) -> Existing {
  Existing {
    records: @before.link_targets,
    choices: @before.choices.filter(label => not request.names_old(label)),
  }
}

// ## Checking its words

pub fn check_words(request: Request, olds: [OldValue], loaded: Loaded) {
  claim succeeds
    == ((every words, _ in request.read_as { may_correct(words, olds, loaded) })
      and (every words in request.set_aside {
        is_among(words, olds) and not request.read_as.has(words)
      })
      and every words in request.dismiss {
        is_waiting(words, loaded.waiting)
          and not request.read_as.has(words)
          and not request.set_aside.has(words)
      })

  old_words = Set.of(olds.map(each => each.words[..]))
  waiting = waiting_words(loaded.waiting)
  listed = loaded.before.gather(test => test.listed_aside())
  for words, _ in request.read_as {
    if not (old_words.has(words) or waiting.has(words) or listed.has(words)) {
      fail unknown("read_as")
    }
  }

  for words in request.set_aside {
    if not old_words.has(words) { fail unknown("set_aside") }
    if request.read_as.has(words) { fail plans.repeated("set_aside") }
  }

  for words in request.dismiss {
    if not waiting.has(words) { fail unknown("dismiss") }
    if request.names_old(words) { fail plans.repeated("dismiss") }
  }
}

fn unknown(part: Str) -> error.Error {
  error.with_field(error.bad_request("has words that match nothing that it can name"), part)
}

fn waiting_words(waiting: Map<Uuid, Kept>) -> Set<Text> {
  claim every words: Text { result.has(words) == is_waiting(words, waiting) }

  var all = Set<Text>()
  for _, kept in waiting { all.put(kept.words) }
  all
}

// ## What it names

// The old values, the waiting words and the lists' entries that are to be read or set aside.
pub fn named_cells(loaded: Loaded, request: Request, olds: [OldValue]) -> Set<Cell> {
  proved require plans.lists_each_value(olds, loaded.before)

  claim every cell: Cell { result.has(cell) == is_named(cell, loaded, request) }

  var named = Set.of(named_values(olds, request))
  named.extend(corrected_aside(loaded, request))
  named.extend(retried(loaded.waiting, request))
  named
}

// The old values that are in `read_as` or `set_aside`.
fn named_values(olds: [OldValue], request: Request) -> List<Cell> {
  claim every cell: Cell {
    result.has(cell)
      == any each in olds { cell == :holds(each.value) and request.names_old(each.words) }
  }

  olds.filter(each => request.names_old(each.words)).map(each => Cell.holds(each.value))
}

// The words in `read_as` that are waiting, or that a view or a rule lists as set aside.
fn corrected_aside(loaded: Loaded, request: Request) -> List<Cell> {
  claim every cell: Cell {
    result.has(cell)
      == (cell is :set_aside(words)
        and request.read_as.has(words)
        and (is_waiting(words, loaded.waiting) or is_listed_aside(words, loaded.before)))
  }

  waiting = waiting_words(loaded.waiting)
  listed = loaded.before.gather(test => test.listed_aside())
  request.read_as.keys()
    .filter(words => waiting.has(words) or listed.has(words))
    .map(words => Cell.set_aside(words))
}

// The waiting words that `retry` names. It passes over any that an administrator has set aside.
fn retried(waiting: Map<Uuid, Kept>, request: Request) -> List<Cell> {
  claim every cell: Cell {
    result.has(cell)
      == (cell is :set_aside(words)
        and is_waiting(words, waiting)
        and may_retry(words, waiting, request))
  }

  if not request.retry { return [] }
  requested = waiting_words(waiting.filter((_, kept) => kept.reason is :requested))
  waiting.filter_map((_, kept) => {
    is_passed_over = requested.has(kept.words)
      or request.set_aside.has(kept.words)
      or request.dismiss.has(kept.words)
    if is_passed_over { none } else { some(Cell.set_aside(kept.words)) }
  })
}

pub fn words_of(cell: Cell, link_names: LinkNames) -> Text {
  claim result == wording(cell, link_names)

  match cell {
    :holds(value) => value.words(link_names)
    :set_aside(words) => words
    :empty => panic("an empty field is never named")
  }
}

// The words of each record whose value or item is named.
pub fn named_texts(loaded: Loaded, named: Set<Cell>) -> Map<Uuid, Value> {
  proved require not named.has(:empty)

  claim every record: Uuid {
    if named.has(loaded.cell_of(record)) {
      result.get(record) is some(:text(words))
        and words == wording(loaded.cell_of(record), loaded.before.link_names)
    } else {
      not result.has(record)
    }
  }

  var texts = Map<Uuid, Value>()
  records = loaded.before.held.keys() + loaded.waiting.keys()
  for at, record in records {
    invariant every done in records[..at] { texts.has(done) or not named.has(loaded.cell_of(done)) }
    invariant every done, text in texts {
      named.has(loaded.cell_of(done))
        and text is :text(words)
        and words == wording(loaded.cell_of(done), loaded.before.link_names)
    }

    cell = loaded.cell_of(record)
    if named.has(cell) {
      texts[record] = :text(words_of(cell, loaded.before.link_names))
    }
  }

  texts
}

// In order, and once each, even if they're both an old value and waiting.
pub fn distinct_words(
  named: Set<Cell>,
  texts: Map<Uuid, Value>,
  link_names: LinkNames,
) -> List<OldValue> {
  claim every cell in named {
    any each in result { each.words == wording(cell, link_names) }
  }

  claim every each in result {
    each.value == :text(each.words)
      and any cell in named { each.words == wording(cell, link_names) }
  }

  counts = plans.count_holders(texts)
  var all_words = Set.of(named.map(cell => words_of(cell, link_names))).into_list()
  all_words.sort()
  all_words.map(words => {
    OldValue { value: :text(words), words, records: counts.get(Value.text(words)) else 0 }
  })
}

// ## What the claims say

pub spec fn wording(cell: Cell, link_names: LinkNames) -> Text {
  match cell {
    :holds(:text(words) | :choice(words)) | :set_aside(words) => words
    :holds(:link(id)) => link_names.get(id) else ""
    :holds(value) => value.stored()
    :empty => ""
  }
}

// Whether the request names this old value or these set-aside words, other than to dismiss them.
pub spec fn is_named(cell: Cell, loaded: Loaded, request: Request) -> Bool {
  words = wording(cell, loaded.before.link_names)
  match cell {
    :holds(value) => plans.is_old_value(value, loaded.before)
      and (request.read_as.has(words) or request.set_aside.has(words))
    :set_aside(_) => if is_waiting(words, loaded.waiting) {
      request.read_as.has(words) or may_retry(words, loaded.waiting, request)
    } else {
      request.read_as.has(words) and is_listed_aside(words, loaded.before)
    }
    :empty => false
  }
}

spec fn may_retry(words: Text, waiting: Map<Uuid, Kept>, request: Request) -> Bool {
  request.retry
    and not request.set_aside.has(words)
    and not request.dismiss.has(words)
    and every _, kept in waiting { kept.words != words or kept.reason is not :requested }
}

pub spec fn is_among(words: Text, olds: [OldValue]) -> Bool {
  any each in olds { each.words == words }
}

spec fn is_waiting(words: Text, waiting: Map<Uuid, Kept>) -> Bool {
  any _, kept in waiting { kept.words == words }
}

// Whether a view or a rule has the entry {"set_aside": words} for the field.
pub spec fn is_listed_aside(words: Text, before: Before) -> Bool {
  any _, filter in before.filters { conditions.lists(filter, before.field_id, :set_aside(words)) }
}

spec fn may_correct(words: Text, olds: [OldValue], loaded: Loaded) -> Bool {
  is_among(words, olds)
    or is_waiting(words, loaded.waiting)
    or is_listed_aside(words, loaded.before)
}

pub proof fn correction_names_a_cell(
  words: Text,
  loaded: Loaded,
  request: Request,
  olds: [OldValue],
) {
  require plans.lists_each_value(olds, loaded.before) and request.read_as.has(words)
  require may_correct(words, olds, loaded)

  claim any cell: Cell {
    is_named(cell, loaded, request) and wording(cell, loaded.before.link_names) == words
  }

  prove every each in olds {
    each.words != words
      or (is_named(:holds(each.value), loaded, request)
        and wording(:holds(each.value), loaded.before.link_names) == words)
  }

  prove is_among(words, olds) or is_named(:set_aside(words), loaded, request)
}
