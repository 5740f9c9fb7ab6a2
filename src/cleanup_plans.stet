// Works out all that a cleanup would do, without touching the database. The words that it names are
// converted as if they were texts, and the rest of the field is left alone.
import error
import json { Json }
import uuid { Uuid }
import ./conditions { Cell, Filter }
import ./following { Changes }
import ./free_text { DateOrder, DecimalMark }
import ./grouping { Existing, Grouping, Instructions, OldValue }
import ./moves { Kept, Mapping, Moves }
import ./names { Name }
import ./plans { Before, FilterId, Plan, Rewritten }
import ./values { Kind, LinkNames, Value }

// Each part names old values, waiting words or both, by their exact words. `read_as` also names the
// words that a view or a rule lists as set aside, whose items may have been settled since.
pub data Request {
  read_as: Map<Text, Name> = Map(),
  set_aside: Set<Text> = Set(),
  dismiss: Set<Text> = Set(),
  retry: Bool = false,
  date_order: DateOrder? = none,
  decimal_mark: DecimalMark? = none,
}

pub Request is Json

// A field as it is before the cleanup.
pub data Loaded {
  kind: Kind,
  before: Before,
  waiting: Map<Uuid, Kept>,  // its open review items, by record id
  would_lack: List<Uuid>,    // the records that need an item which the request dismisses
}

pub data Cleanup {
  plan: Plan,              // Its old values and its moves cover just the named words.
  held: Map<Uuid, Value>,  // all that the field holds afterwards, by record id
  removed_choices: List<Text>,
  dismissed: List<Uuid>,  // the records whose items are dismissed
}

pub fn make(loaded: Loaded, request: Request, seed: [u8]) -> Cleanup {
  // It fails only for words that match nothing, or that are in two parts.
  claim if fails { check_words failed }

  // A value or an item that isn't named is left alone.
  claim every record: Uuid {
    if succeeds and not is_named(loaded.cell_of(record), loaded, request) {
      not result.plan.moves.converted.has(record)
        and not result.plan.moves.set_aside.has(record)
        and result.held.get(record) == loaded.before.held.get(record)
    }
  }

  // One that's named is either converted or kept word for word.
  claim every record: Uuid {
    if succeeds and is_named(loaded.cell_of(record), loaded, request) {
      moves.is_accounted_for(
        result.plan.moves,
        record,
        :text(wording(loaded.cell_of(record), loaded.before.link_names)),
        result.plan.mapping,
      ) and result.held.get(record) == result.plan.moves.converted.get(record)
    }
  }

  // Each correction is applied, or else the plan can't be saved.
  claim if succeeds and result.plan.refusals.is_empty() {
    plans.applies_each_correction(request.read_as, result.plan)
  }

  // Just the named choices are removed, and just the named items are dismissed.
  claim every label: Text {
    if succeeds {
      result.removed_choices.has(label)
        == (loaded.before.choices.has(label) and is_named(:holds(:choice(label)), loaded, request))
    }
  }

  claim every record: Uuid {
    if succeeds {
      result.dismissed.has(record)
        == (loaded.waiting.get(record) is some(kept) and request.dismiss.has(kept.words))
    }
  }

  // The plan has just the named words, and reads them as a conversion to this kind would.
  claim every cell: Cell {
    if succeeds and is_named(cell, loaded, request) {
      any each in result.plan.olds { each.words == wording(cell, loaded.before.link_names) }
    }
  }

  claim if succeeds {
    every each in result.plan.olds {
      each.value == :text(each.words) and any cell: Cell {
        is_named(cell, loaded, request) and each.words == wording(cell, loaded.before.link_names)
      }
    }
  }

  claim if succeeds {
    every each in result.plan.olds {
      result.plan.mapping.outcomes.get(each.value) is some(outcome)
        and grouping.is_right(
          outcome,
          each.words,
          request.instructions(loaded.kind),
          loaded.existing(request),
          result.plan.created,
        )
    }
  }

  // No record is left with a choice that's gone, or given a value of another kind.
  claim if succeeds {
    every _, value in result.held {
      if value is :choice(label) and result.removed_choices.has(label) {
        result.plan.created.has(value)
      }
    }
  }

  claim if succeeds {
    every _, new in result.plan.moves.converted {
      grouping.is_valid(new, loaded.kind, loaded.existing(request), result.plan.created)
    }
  }

  // Each filter that still fits its quota follows what became of the named cells.
  claim if succeeds {
    any changes: Changes {
      are_changes_of(changes, loaded, request, result.plan.mapping)
        and following.filters_follow(
          loaded.before, result.plan.filters, result.plan.oversized, changes,
        )
    }
  }

  // So a record that passed a `one_of` still does, unless its item was dismissed.
  claim if succeeds and result.plan.refusals.is_empty() {
    every id, filter in loaded.before.filters {
      every record: Uuid {
        result.dismissed.has(record)
          or still_passes(
            filter,
            following.saved_filter(id, filter, result.plan.filters),
            loaded.before.field_id,
            loaded.cell_of(record),
            cell_after(record, loaded, result.plan.moves),
          )
      }
    }
  }

  // Any view or rule that lists words which were set aside can be mended. `read_as` may name them,
  // and each list that had them then has what they become instead.
  claim if request.set_aside.is_empty()
      and request.dismiss.is_empty()
      and every words, _ in request.read_as { is_listed_aside(words, loaded.before) } {
    succeeds
  }

  claim if succeeds and result.plan.refusals.is_empty() {
    every id, filter in loaded.before.filters {
      every words, _ in request.read_as {
        result.plan.mapping.outcomes.get(Value.text(words)) is some(:becomes(new))
          and is_mended(
            filter,
            following.saved_filter(id, filter, result.plan.filters),
            loaded.before.field_id,
            words,
            new,
          )
      }
    }
  }

  claim if succeeds {
    plans.refuses_just_bad_corrections(request.read_as, result.plan)
  }

  // Refusals count all that there would be afterwards, named or not.
  claim if succeeds {
    result.plan.refusals.has(:duplicates)
      == (loaded.before.is_unique and not moves.are_distinct(result.held))
  }

  claim if succeeds {
    result.plan.refusals.has(:too_many_targets)
      == if loaded.kind is :link {
        loaded.before.link_targets.size + result.plan.created.size > 50_000
      } else {
        loaded.before.choices.size - result.removed_choices.size + result.plan.created.size > 10_000
      }
  }

  claim if succeeds {
    result.plan.refusals.has(:filter_too_large) == not result.plan.oversized.is_empty()
  }

  claim if succeeds {
    result.plan.refusals.has(:required) == not loaded.would_lack.is_empty()
  }

  before = loaded.before
  all_olds = plans.distinct_values(before)
  check_words(request, all_olds, loaded)
  named = named_cells(loaded, request, all_olds)
  texts = named_texts(loaded, named)
  olds = distinct_words(named, texts, before.link_names)
  prove every words, _ in request.read_as { is_among(words, olds) } by {
    correction_names_a_cell(words, loaded, request, all_olds)
  }

  (asked, existing) = (request.instructions(loaded.kind), loaded.existing(request))
  Grouping { outcomes, created } = grouping.group(olds, asked, existing, seed)
  mapping = Mapping(outcomes, Map())
  moved = moves.move_all(texts, mapping)
  prove every _, text in texts {
    any each in olds { each.value == text }
  }

  prove every record, new in moved.converted {
    texts.get(record) is some(text)
      and mapping.outcomes.get(text) == some(:becomes(new))
      and grouping.is_valid(new, loaded.kind, existing, created)
  }

  held = held_after(before.held, moved)
  prove every record, value in held {
    moved.converted.get(record) == some(value)
      or (before.held.get(record) == some(value)
        and not is_named(loaded.cell_of(record), loaded, request))
  }

  changes = changes_of(named, mapping, before.link_names)
  prove are_changes_of(changes, loaded, request, mapping)
  prove every record: Uuid {
    cell_after(record, loaded, moved) == following.changed(loaded.cell_of(record), changes)
  }

  (filters, oversized) = following.follow_filters(before, changes)
  proof following_mends(loaded, request, mapping, changes, filters, oversized)

  var plan = Plan { olds, mapping, created, moves: moved, filters, oversized, refusals: [] }
  plan.refusals = plans.refusals_for(plan, held, before.is_unique, asked, existing)
  if not loaded.would_lack.is_empty() { plan.refusals.push(:required) }
  Cleanup {
    plan,
    held,
    removed_choices: before.choices.filter(label => request.names_old(label)),
    dismissed: request.dismissed(loaded.waiting),
  }
}

// ## What's named

pub fn Request.names_old(self, words: Str) -> Bool { @read_as.has(words) or @set_aside.has(words) }

// The ids of the records whose items it dismisses.
pub fn Request.dismissed(self, waiting: Map<Uuid, Kept>) -> List<Uuid> {
  claim every record: Uuid {
    result.has(record) == (waiting.get(record) is some(kept) and @dismiss.has(kept.words))
  }

  waiting.filter((_, kept) => @dismiss.has(kept.words)).keys()
}

fn listed_aside(before: Before) -> Set<Text> {
  claim every words: Text { result.has(words) == is_listed_aside(words, before) }

  var listed = Set<Text>()
  for _, filter in before.filters { listed.extend(filter.set_aside_for(before.field_id)) }
  listed
}

fn check_words(request: Request, olds: [OldValue], loaded: Loaded) {
  claim succeeds
    == ((every words, _ in request.read_as { may_correct(words, olds, loaded) })
      and (every words in request.set_aside {
        is_among(words, olds) and not request.read_as.has(words)
      })
      and every words in request.dismiss {
        is_waiting(words, loaded.waiting)
          and not request.read_as.has(words)
          and not request.set_aside.has(words)
      })

  old_words = Set.of(olds.map(each => each.words[..]))
  waiting_words = Set.of(loaded.waiting.map((_, kept) => copy kept.words))
  listed_words = listed_aside(loaded.before)
  for words, _ in request.read_as {
    if not (old_words.has(words) or waiting_words.has(words) or listed_words.has(words)) {
      fail unknown("read_as")
    }
  }

  for words in request.set_aside {
    if not old_words.has(words) { fail unknown("set_aside") }
    if request.read_as.has(words) { fail plans.repeated("set_aside") }
  }

  for words in request.dismiss {
    if not waiting_words.has(words) { fail unknown("dismiss") }
    if request.names_old(words) { fail plans.repeated("dismiss") }
  }
}

fn unknown(part: Str) -> error.Error {
  error.with_field(error.bad_request("has words that match nothing that it can name"), part)
}

// The old values, the waiting words and the lists' entries that are to be read or set aside.
fn named_cells(loaded: Loaded, request: Request, olds: [OldValue]) -> Set<Cell> {
  proved require plans.lists_each_value(olds, loaded.before)

  claim every cell: Cell { result.has(cell) == is_named(cell, loaded, request) }

  var named = Set<Cell>(), requested = Set<Text>()
  for at, each in olds {
    invariant every cell in named { is_named(cell, loaded, request) }
    invariant every done in olds[..at] {
      not request.names_old(done.words) or named.has(:holds(done.value))
    }

    if request.names_old(each.words) { named.put(:holds(each.value)) }
  }

  for _, kept in loaded.waiting {
    invariant every words in requested {
      any _, item in loaded.waiting { item.words == words and item.reason is :requested }
    }

    invariant every done, item in loaded.waiting {
      _rest.has(done) or item.reason is not :requested or requested.has(item.words)
    }

    if kept.reason is :requested { requested.add(kept.words) }
  }

  for _, kept in loaded.waiting {
    invariant every cell in named { is_named(cell, loaded, request) }
    invariant every value: Value {
      not is_named(:holds(value), loaded, request) or named.has(:holds(value))
    }

    invariant every done, item in loaded.waiting {
      _rest.has(done)
        or not is_named(:set_aside(item.words), loaded, request)
        or named.has(:set_aside(item.words))
    }

    is_retried = request.retry
      and not request.set_aside.has(kept.words)
      and not request.dismiss.has(kept.words)
      and not requested.has(kept.words)
    if request.read_as.has(kept.words) or is_retried { named.put(:set_aside(kept.words)) }
  }

  spec without_entries = named
  listed = listed_aside(loaded.before)
  for words in listed {
    invariant every cell in named { is_named(cell, loaded, request) }
    invariant every cell in without_entries { named.has(cell) }
    invariant every done in listed {
      _rest.has(done) or not request.read_as.has(done) or named.has(:set_aside(done))
    }

    if request.read_as.has(words) { named.put(:set_aside(words)) }
  }

  named
}

fn Loaded.cell_of(self, record: Uuid) -> Cell {
  if @before.held.get(record) is some(value) { return :holds(value) }
  if @waiting.get(record) is some(kept) { :set_aside(kept.words) } else { :empty }
}

fn words_of(cell: Cell, link_names: LinkNames) -> Text {
  claim result == wording(cell, link_names)

  match cell {
    :holds(value) => value.words(link_names)
    :set_aside(words) => words
    :empty => panic("an empty field is never named")
  }
}

// The words of each record whose value or item is named.
fn named_texts(loaded: Loaded, named: Set<Cell>) -> Map<Uuid, Value> {
  proved require not named.has(:empty)

  claim every record: Uuid {
    if named.has(loaded.cell_of(record)) {
      result.get(record) is some(:text(words))
        and words == wording(loaded.cell_of(record), loaded.before.link_names)
    } else {
      not result.has(record)
    }
  }

  var texts = Map<Uuid, Value>()
  records = loaded.before.held.keys() + loaded.waiting.keys()
  for at, record in records {
    invariant every done in records[..at] { texts.has(done) or not named.has(loaded.cell_of(done)) }
    invariant every done, text in texts {
      named.has(loaded.cell_of(done))
        and text is :text(words)
        and words == wording(loaded.cell_of(done), loaded.before.link_names)
    }

    cell = loaded.cell_of(record)
    if named.has(cell) {
      texts[record] = :text(words_of(cell, loaded.before.link_names))
    }
  }

  texts
}

// In order, and once each, even if they're both an old value and waiting.
fn distinct_words(
  named: Set<Cell>,
  texts: Map<Uuid, Value>,
  link_names: LinkNames,
) -> List<OldValue> {
  claim every cell in named {
    any each in result { each.words == wording(cell, link_names) }
  }

  claim every each in result {
    each.value == :text(each.words)
      and any cell in named { each.words == wording(cell, link_names) }
  }

  counts = plans.count_holders(texts)
  var all_words = Set.of(named.map(cell => words_of(cell, link_names))).into_list()
  all_words.sort()
  all_words.map(words => {
    OldValue { value: :text(words), words, records: counts.get(Value.text(words)) else 0 }
  })
}

// ## What it becomes

fn Request.instructions(self, kind: Kind) -> Instructions {
  // The claims of `make` rest on this function, so a correction mustn't be lost here either.
  claim result.kind == kind and result.read_as == @read_as and result.set_aside == @set_aside
  claim result.date_order == @date_order and result.decimal_mark == @decimal_mark

  Instructions {
    kind,
    date_order: @date_order,
    decimal_mark: @decimal_mark,
    read_as: @read_as,
    set_aside: @set_aside,
  }
}

// A named choice is removed, but a record that was linked to stays.
fn Loaded.existing(self, request: Request) -> Existing {
  Existing {
    records: @before.link_targets,
    choices: @before.choices.filter(label => not request.names_old(label)),
  }
}

fn held_after(held: Map<Uuid, Value>, moved: Moves) -> Map<Uuid, Value> {
  claim every record: Uuid {
    result.get(record)
      == if moved.converted.has(record) or moved.set_aside.has(record) {
        moved.converted.get(record)
      } else {
        held.get(record)
      }
  }

  var after = held.filter((record, _) => not moved.set_aside.has(record))
  for record, value in moved.converted { after[record] = value }
  after
}

fn changes_of(named: Set<Cell>, mapping: Mapping, link_names: LinkNames) -> Changes {
  claim every cell: Cell { result.has(cell) == named.has(cell) }
  claim every cell, new in result { is_read_as(wording(cell, link_names), new, mapping) }

  var changes = Changes()
  for cell in named {
    changes[cell] = moves.after(:holds(:text(words_of(cell, link_names))), mapping)
  }

  changes
}

// ## What the claims say

spec fn wording(cell: Cell, link_names: LinkNames) -> Text {
  match cell {
    :holds(:text(words) | :choice(words)) | :set_aside(words) => words
    :holds(:link(id)) => link_names.get(id) else ""
    :holds(value) => value.stored()
    :empty => ""
  }
}

spec fn is_among(words: Text, olds: [OldValue]) -> Bool {
  any each in olds { each.words == words }
}

spec fn is_waiting(words: Text, waiting: Map<Uuid, Kept>) -> Bool {
  any _, kept in waiting { kept.words == words }
}

// Whether a view or a rule has the entry {"set_aside": words} for the field.
spec fn is_listed_aside(words: Text, before: Before) -> Bool {
  any _, filter in before.filters { conditions.lists(filter, before.field_id, :set_aside(words)) }
}

spec fn may_correct(words: Text, olds: [OldValue], loaded: Loaded) -> Bool {
  is_among(words, olds)
    or is_waiting(words, loaded.waiting)
    or is_listed_aside(words, loaded.before)
}

// Whether the request names this old value or these set-aside words, other than to dismiss them.
spec fn is_named(cell: Cell, loaded: Loaded, request: Request) -> Bool {
  words = wording(cell, loaded.before.link_names)
  match cell {
    :holds(value) => plans.is_old_value(value, loaded.before)
      and (request.read_as.has(words) or request.set_aside.has(words))
    :set_aside(_) => if is_waiting(words, loaded.waiting) {
      request.read_as.has(words) or may_retry(words, loaded.waiting, request)
    } else {
      request.read_as.has(words) and is_listed_aside(words, loaded.before)
    }
    :empty => false
  }
}

proof fn correction_names_a_cell(words: Text, loaded: Loaded, request: Request, olds: [OldValue]) {
  require plans.lists_each_value(olds, loaded.before) and request.read_as.has(words)
  require may_correct(words, olds, loaded)

  claim any cell: Cell {
    is_named(cell, loaded, request) and wording(cell, loaded.before.link_names) == words
  }

  prove every each in olds {
    each.words != words
      or (is_named(:holds(each.value), loaded, request)
        and wording(:holds(each.value), loaded.before.link_names) == words)
  }

  prove is_among(words, olds) or is_named(:set_aside(words), loaded, request)
}

spec fn may_retry(words: Text, waiting: Map<Uuid, Kept>, request: Request) -> Bool {
  request.retry
    and not request.set_aside.has(words)
    and not request.dismiss.has(words)
    and every _, kept in waiting { kept.words != words or kept.reason is not :requested }
}

spec fn is_read_as(words: Text, new: Cell, mapping: Mapping) -> Bool {
  match mapping.outcomes.get(Value.text(words)) {
    some(:becomes(value)) => new == :holds(value)
    else => new == :set_aside(words)
  }
}

spec fn are_changes_of(
  changes: Changes,
  loaded: Loaded,
  request: Request,
  mapping: Mapping,
) -> Bool {
  (every cell: Cell { changes.has(cell) == is_named(cell, loaded, request) })
    and every cell, new in changes {
      is_read_as(wording(cell, loaded.before.link_names), new, mapping)
    }
}

// What a record has afterwards, if its item isn't dismissed.
spec fn cell_after(record: Uuid, loaded: Loaded, moved: Moves) -> Cell {
  if moved.converted.get(record) is some(value) { return :holds(value) }
  if moved.set_aside.get(record) is some(kept) {
    :set_aside(kept.words)
  } else {
    loaded.cell_of(record)
  }
}

spec fn still_passes(
  was: Filter,
  now: Filter,
  field_id: Int,
  old_cell: Cell,
  new_cell: Cell,
) -> Bool {
  now.conditions.size == was.conditions.size and every at, each in was.conditions {
    if each.field_id == field_id and each.test is :one_of(cells) and cells.has(old_cell) {
      now.conditions[at].test is :one_of(new_cells) and new_cells.has(new_cell)
    }
  }
}

spec fn is_mended(was: Filter, now: Filter, field_id: Int, words: Text, new: Value) -> Bool {
  now.conditions.size == was.conditions.size and every at, each in was.conditions {
    if each.field_id == field_id
        and each.test is :one_of(cells) | :none_of(cells)
        and cells.has(:set_aside(words)) {
      now.conditions[at].test is :one_of(new_cells) | :none_of(new_cells)
        and new_cells.has(:holds(new))
        and not new_cells.has(:set_aside(words))
    }
  }
}

proof fn following_mends(
  loaded: Loaded,
  request: Request,
  mapping: Mapping,
  changes: Changes,
  filters: Map<FilterId, Rewritten>,
  oversized: [FilterId],
) {
  require are_changes_of(changes, loaded, request, mapping)
  require following.filters_follow(loaded.before, filters, oversized, changes)

  claim every id, filter in loaded.before.filters {
    every words, _ in request.read_as {
      if oversized.is_empty() and mapping.outcomes.get(Value.text(words)) is some(:becomes(new)) {
        is_mended(
          filter,
          following.saved_filter(id, filter, filters),
          loaded.before.field_id,
          words,
          new,
        )
      }
    }
  }

  prove every words, _ in request.read_as {
    if mapping.outcomes.get(Value.text(words)) is some(:becomes(new)) {
      (not is_listed_aside(words, loaded.before)
          or changes.get(Cell.set_aside(words)) == some(:holds(new)))
        and every _, cell in changes { cell != :set_aside(words) }
    }
  }
}
