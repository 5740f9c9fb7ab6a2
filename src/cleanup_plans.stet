// Works out all that a cleanup would do, without touching the database. The words that it names are
// converted as if they were texts, and the rest of the field is left alone.
import error
import json { Json }
import uuid { Uuid }
import ./conditions { Cell }
import ./free_text { DateOrder, DecimalMark }
import ./grouping { Existing, Grouping, OldValue }
import ./moves { Kept, Mapping, Moves }
import ./names { Name }
import ./plans { Before, FilterId, Plan, Refusal }
import ./rewriting { Changes, Rewritten }
import ./values { Kind, LinkNames, Value }

// Each part names old values, waiting words or both, by their exact words.
pub data Request {
  read_as: Map<Text, Name> = Map(),
  set_aside: Set<Text> = Set(),
  dismiss: Set<Text> = Set(),
  retry: Bool = false,
  date_order: DateOrder? = none,
  decimal_mark: DecimalMark? = none,
}

pub Request is Json

// A field as it is before the cleanup.
pub data Loaded {
  kind: Kind,
  before: Before,
  waiting: Map<Uuid, Kept>,  // its open review items, by record id
  would_lack: List<Uuid>,    // the records that need an item which the request dismisses
}

pub data Cleanup {
  plan: Plan,              // Its old values and its moves cover just the named words.
  held: Map<Uuid, Value>,  // all that the field holds afterwards, by record id
  removed_choices: List<Text>,
  dismissed: List<Uuid>,  // the records whose items are dismissed
}

pub fn make(loaded: Loaded, request: Request, seed: [u8]) -> Cleanup {
  before = loaded.before
  all_olds = plans.distinct_values(before)
  check_words(request, all_olds, loaded.waiting)
  named = named_cells(request, all_olds, loaded.waiting)
  texts = named_texts(loaded, named)
  olds = distinct_words(named, texts, before.link_names)

  existing = loaded.existing(request)
  Grouping { outcomes, created } =
    grouping.group(olds, request.as_conversion(loaded.kind), existing, seed)
  mapping = Mapping(outcomes, Map())
  moved = moves.move_all(texts, mapping)
  held = held_after(before.held, moved)
  (filters, oversized) = follow_filters(before, changes_of(named, mapping, before.link_names))

  var refusals = List<Refusal>()
  if before.is_unique and moves.has_duplicates(held) { refusals.push(:duplicates) }
  if created.size > plans.room_for_targets(existing, loaded.kind) {
    refusals.push(:too_many_targets)
  }

  if not oversized.is_empty() { refusals.push(:filter_too_large) }
  if not loaded.would_lack.is_empty() { refusals.push(:required) }
  Cleanup {
    plan: Plan { olds, mapping, created, moves: moved, filters, oversized, refusals },
    held,
    removed_choices: before.choices.filter(label => request.names_old(label)),
    dismissed: request.dismissed(loaded.waiting),
  }
}

// ## What's named

pub fn Request.names_old(self, words: Str) -> Bool { @read_as.has(words) or @set_aside.has(words) }

// The ids of the records whose items it dismisses.
pub fn Request.dismissed(self, waiting: Map<Uuid, Kept>) -> List<Uuid> {
  waiting.filter((_, kept) => @dismiss.has(kept.words)).keys()
}

fn check_words(request: Request, olds: [OldValue], waiting: Map<Uuid, Kept>) {
  old_words = Set.of(olds.map(each => each.words[..]))
  waiting_words = Set.of(waiting.map((_, kept) => copy kept.words))
  for words, _ in request.read_as {
    if not old_words.has(words) and not waiting_words.has(words) { fail unknown("read_as") }
  }

  for words in request.set_aside {
    if not old_words.has(words) { fail unknown("set_aside") }
    if request.read_as.has(words) { fail repeated("set_aside") }
  }

  for words in request.dismiss {
    if not waiting_words.has(words) { fail unknown("dismiss") }
    if request.names_old(words) { fail repeated("dismiss") }
  }
}

fn unknown(part: Str) -> error.Error {
  error.with_field(error.bad_request("has words that match nothing that it can name"), part)
}

fn repeated(part: Str) -> error.Error {
  error.with_field(error.bad_request("has words that are in another part too"), part)
}

// The old values and the waiting words that are to be read or set aside.
fn named_cells(request: Request, olds: [OldValue], waiting: Map<Uuid, Kept>) -> Set<Cell> {
  var named = Set<Cell>(), requested = Set<Text>()
  for each in olds {
    if request.names_old(each.words) { named.put(:holds(each.value)) }
  }

  for _, kept in waiting {
    if kept.reason is :requested { requested.add(kept.words) }
  }

  for _, kept in waiting {
    is_retried = request.retry
      and not request.set_aside.has(kept.words)
      and not request.dismiss.has(kept.words)
      and not requested.has(kept.words)
    if request.read_as.has(kept.words) or is_retried { named.put(:set_aside(kept.words)) }
  }

  named
}

fn Loaded.cell_of(self, record: Uuid) -> Cell {
  if @before.held.get(record) is some(value) { return :holds(value) }
  if @waiting.get(record) is some(kept) { :set_aside(kept.words) } else { :empty }
}

fn words_of(cell: Cell, link_names: LinkNames) -> Text {
  match cell {
    :holds(value) => value.words(link_names)
    :set_aside(words) => words
    :empty => panic("an empty field is never named")
  }
}

// The words of each record whose value or item is named.
fn named_texts(loaded: Loaded, named: Set<Cell>) -> Map<Uuid, Value> {
  var texts = Map<Uuid, Value>()
  for record in loaded.before.held.keys() + loaded.waiting.keys() {
    cell = loaded.cell_of(record)
    if named.has(cell) {
      texts[record] = :text(words_of(cell, loaded.before.link_names))
    }
  }

  texts
}

// In order, and once each, even if they're both an old value and waiting.
fn distinct_words(
  named: Set<Cell>,
  texts: Map<Uuid, Value>,
  link_names: LinkNames,
) -> List<OldValue> {
  counts = plans.count_holders(texts)
  var all_words = Set.of(named.map(cell => words_of(cell, link_names))).into_list()
  all_words.sort()
  all_words.map(words => {
    OldValue { value: :text(words), words, records: counts.get(Value.text(words)) else 0 }
  })
}

// ## What it becomes

fn Request.as_conversion(self, kind: Kind) -> grouping.Request {
  grouping.Request {
    kind,
    date_order: @date_order,
    decimal_mark: @decimal_mark,
    read_as: @read_as,
    set_aside: @set_aside,
  }
}

// A named choice is removed, but a record that was linked to stays.
fn Loaded.existing(self, request: Request) -> Existing {
  Existing {
    records: @before.link_targets,
    choices: @before.choices.filter(label => not request.names_old(label)),
  }
}

fn held_after(held: Map<Uuid, Value>, moved: Moves) -> Map<Uuid, Value> {
  var after = held.filter((record, _) => not moved.set_aside.has(record))
  for record, value in moved.converted { after[record] = value }
  after
}

fn changes_of(named: Set<Cell>, mapping: Mapping, link_names: LinkNames) -> Changes {
  var changes = Changes()
  for cell in named {
    changes[cell] = rewriting.after(:holds(:text(words_of(cell, link_names))), mapping)
  }

  changes
}

// Of the filters that change, returns those that still fit their quota, and the ids of the others.
fn follow_filters(before: Before, changes: Changes) -> (Map<FilterId, Rewritten>, List<FilterId>) {
  var fitting = Map<FilterId, Rewritten>(), oversized = List<FilterId>()
  for id, old_filter in before.filters {
    filter = rewriting.follow_filter(old_filter, before.field_id, changes)
    if filter == old_filter { continue }
    if filter.fits_quota() {
      fitting[id] = Rewritten { filter, is_frozen: false }
    } else {
      oversized.push(id)
    }
  }

  (fitting, oversized)
}
