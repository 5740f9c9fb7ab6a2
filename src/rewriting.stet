// Rewrites the conditions of views and rules, so that they pick out the same records after a
// conversion or a cleanup.
import ./conditions { Cell, Condition, Filter, Test }
import ./moves { Mapping }
import ./values { Value }

// What a record has after the conversion, if it had `cell` before. A value that an earlier
// conversion set aside stays there.
pub fn after(cell: Cell, mapping: Mapping) -> Cell {
  // So a field that's required is never left empty.
  claim (result is :empty) == (cell is :empty)

  // It's what `moves.move_all` gives the record.
  claim match cell {
    :holds(value) => is_after(result, value, mapping)
    :empty | :set_aside(_) => result == cell
  }

  :holds(value) = cell else return cell
  match mapping.outcome_of(value) {
    :becomes(new_value) => :holds(new_value)
    :set_aside(_) => :set_aside(value.words(mapping.old_names))
  }
}

pub spec fn is_after(new: Cell, value: Value, mapping: Mapping) -> Bool {
  match mapping.outcomes.get(value) {
    some(:becomes(new_value)) => new == :holds(new_value)
    else => new is :set_aside(words) and moves.is_word_for_word(words, value, mapping.old_names)
  }
}

spec fn is_known(cell: Cell, mapping: Mapping) -> Bool {
  if cell is :holds(value) { mapping.outcomes.has(value) } else { true }
}

// The test as a list of new values, or none if that's sure to be too long for a filter.
pub fn rewrite(test: Test, mapping: Mapping) -> Test? {
  // A record gets the same answer as before, unless its value was grouped with one that got the
  // other answer.
  claim every cell: Cell {
    if result is some(list)
        and is_known(cell, mapping)
        and list.matches(after(cell, mapping), Map()) != test.matches(cell, mapping.old_names) {
      any other: Cell {
        is_known(other, mapping)
          and after(other, mapping) == after(cell, mapping)
          and test.matches(other, mapping.old_names) != test.matches(cell, mapping.old_names)
      }
    }
  }

  // Nothing drops out of a view that asked for it, and nothing that was excluded gets in.
  claim every cell: Cell {
    if result is some(list)
        and is_known(cell, mapping)
        and test.matches(cell, mapping.old_names) != (test is :none_of(_)) {
      list.matches(after(cell, mapping), Map()) == test.matches(cell, mapping.old_names)
    }
  }

  // The new list has nothing but what became of the old values that the test picked out.
  claim if result is some(:one_of(cells) | :none_of(cells)) {
    every new in cells {
      any cell: Cell {
        is_known(cell, mapping)
          and after(cell, mapping) == new
          and test.matches(cell, mapping.old_names) != (test is :none_of(_))
      }
    }
  }

  claim match result {
    some(list) => if test is :none_of(_) { list is :none_of(_) } else { list is :one_of(_) }
    none => test is not :one_of(_) | :none_of(_) and finds_too_much(test, mapping)
  }

  // Hundreds of views may each find 50 MB of words, so no list is built that a filter can't hold.
  claim if test is not :one_of(_) | :none_of(_) and result is some(:one_of(cells)) {
    bytes_of(cells) <= conditions.max_stored_bytes
  }

  // Folding is slow, and hundreds of views may search one field, so it's never done for each value.
  claim conditions.folded.calls.size <= 1

  match test {
    :one_of(cells) => :one_of(all_after(cells, mapping))
    :none_of(cells) => :none_of(all_after(cells, mapping))
    :contains(_) | :at_least(_) | :at_most(_) => :one_of(try freeze(test, mapping))
  }
}

spec fn bytes_of(cells: [Cell]) -> Int { cells.sum(cell => conditions.least_bytes(cell)) }

spec fn comes_from(new: Cell, test: Test, mapping: Mapping) -> Bool {
  any value, _ in mapping.outcomes {
    test.matches(:holds(value), mapping.old_names) and after(:holds(value), mapping) == new
  }
}

// Some of the entries that its list would need are already past a filter's quota.
spec fn finds_too_much(test: Test, mapping: Mapping) -> Bool {
  any cells: Set<Cell> { is_too_much(cells, test, mapping) }
}

spec fn is_too_much(cells: Set<Cell>, test: Test, mapping: Mapping) -> Bool {
  bytes_of(cells.keys()) > conditions.max_stored_bytes
    and every new in cells { comes_from(new, test, mapping) }
}

// What becomes of the old values that pass the test. It gives up as soon as those are too many.
fn freeze(test: Test, mapping: Mapping) -> List<Cell>? {
  claim match result {
    some(cells) => bytes_of(cells) <= conditions.max_stored_bytes
      and every new in cells { comes_from(new, test, mapping) }
    none => finds_too_much(test, mapping)
  }

  claim every value, _ in mapping.outcomes {
    if result is some(cells) and test.matches(:holds(value), mapping.old_names) {
      cells.has(after(:holds(value), mapping))
    }
  }

  var cells = Set<Cell>(), bytes = 0
  found = passing(test, mapping)
  for at, value in found {
    invariant bytes == bytes_of(cells.keys()) and bytes <= conditions.max_stored_bytes
    invariant every new in cells { comes_from(new, test, mapping) }
    invariant every done in found[..at] { cells.has(after(:holds(done), mapping)) }

    new = after(:holds(value), mapping)
    size = conditions.least_bytes(new)
    if cells.add(new) { bytes += size }
    if bytes > conditions.max_stored_bytes {
      prove is_too_much(cells, test, mapping)
      return none
    }
  }

  cells.keys()
}

// The old values that pass the test. They're borrowed, since copying them all would be slow.
fn passing(test: Test, mapping: Mapping) -> List<read Value> {
  claim every value in result {
    mapping.outcomes.has(value) and test.matches(:holds(value), mapping.old_names)
  }

  claim every value, _ in mapping.outcomes {
    if test.matches(:holds(value), mapping.old_names) { result.has(value) }
  }

  if test is :contains(part) { return containing(part, mapping) }
  var found = List<read Value>()
  for value, _ in mapping.outcomes {
    if test.matches(:holds(value), mapping.old_names) { found.push(value) }
  }

  found
}

// The old values that a search for `part` finds.
fn containing(part: Str, mapping: Mapping) -> List<read Value> {
  claim conditions.folded(part) returns _
  claim every value in result {
    mapping.folded.get(value) is some(folded) and folded.contains(conditions.folded(part))
  }

  claim every value, folded in mapping.folded {
    if folded.contains(conditions.folded(part)) { result.has(value) }
  }

  wanted = conditions.folded(part)
  var found = List<read Value>()
  for value, folded in mapping.folded {
    if folded.contains(wanted) { found.push(value) }
  }

  found
}

fn all_after(cells: [Cell], mapping: Mapping) -> List<Cell> {
  claim every cell in cells { is_known(cell, mapping) and result.has(after(cell, mapping)) }
  claim every new in result {
    any cell in cells { after(cell, mapping) == new }
  }

  Set.of(cells.map(cell => after(cell, mapping))).keys()
}

// A range means nothing in the new kind, so it's frozen into a list of the values that pass it now,
// and so is a search that isn't kept. `is_frozen` says whether that happened, since values added
// later won't be on the list.
pub data Rewritten { filter: Filter, is_frozen: Bool }

// `kept` has the words of the searches that stay as they are. This is none if one of the lists is
// sure to be too long.
pub fn rewrite_filter(
  filter: Filter,
  field_id: Int,
  mapping: Mapping,
  kept: Set<Text>,
) -> Rewritten? {
  claim if result is none {
    any each in filter.conditions {
      each.field_id == field_id
        and not (each.test is :contains(part) and kept.has(part))
        and finds_too_much(each.test, mapping)
    }
  }

  // No condition is dropped. Those on other fields are left alone, and so are the kept searches.
  claim if result is some(new) {
    new.filter.conditions.size == filter.conditions.size and every at, before in filter.conditions {
      new.filter.conditions[at].field_id == before.field_id
        and if before.field_id != field_id or (before.test is :contains(part) and kept.has(part)) {
          new.filter.conditions[at].test == before.test
        } else {
          rewrite(before.test, mapping) == some(new.filter.conditions[at].test)
        }
    }
  }

  claim if result is some(new) {
    lists_all_it_found(filter, new.filter, field_id, mapping, kept)
  }

  // It's frozen just when a search or a range has become a list.
  claim if result is some(new) {
    new.is_frozen == any at, before in filter.conditions {
      before.test is :contains(_) | :at_least(_) | :at_most(_)
        and new.filter.conditions[at].test is :one_of(_) | :none_of(_)
    }
  }

  // No other search or range is left to test a field of another kind.
  claim if result is some(new) {
    every each in new.filter.conditions {
      each.field_id != field_id
        or each.test is :one_of(_) | :none_of(_)
        or (each.test is :contains(part) and kept.has(part))
    }
  }

  var conditions = List<Condition>()
  for at, each in filter.conditions {
    invariant conditions.size == at and every done, before in filter.conditions[..at] {
      conditions[done].field_id == before.field_id
        and if stays(before, field_id, kept) {
          conditions[done].test == before.test
        } else {
          rewrite(before.test, mapping) returns _
            and rewrite(before.test, mapping) == some(conditions[done].test)
        }
    }

    test = if stays(each, field_id, kept) { each.test } else { try rewrite(each.test, mapping) }
    conditions.push(Condition { field_id: each.field_id, test })
  }

  is_frozen = filter.conditions.any(
    each => not stays(each, field_id, kept) and each.test is not :one_of(_) | :none_of(_)
  )
  Rewritten { filter: Filter { conditions }, is_frozen }
}

// Each condition on the field that asked for an old value lists what that becomes, unless it's a
// search that's kept.
pub spec fn lists_all_it_found(
  was: Filter,
  now: Filter,
  field_id: Int,
  mapping: Mapping,
  kept: Set<Text>,
) -> Bool {
  now.conditions.size == was.conditions.size and every at, each in was.conditions {
    if each.field_id != field_id or (each.test is :contains(part) and kept.has(part)) {
      now.conditions[at].test == each.test
    } else if each.test is not :none_of(_) {
      now.conditions[at].test is :one_of(cells) and every value, _ in mapping.outcomes {
        if each.test.matches(:holds(value), mapping.old_names) {
          any new in cells { is_after(new, value, mapping) }
        }
      }
    }
  }
}

fn stays(condition: Condition, field_id: Int, kept: Set<Text>) -> Bool {
  condition.field_id != field_id or (condition.test is :contains(part) and kept.has(part))
}

// ## Cleanups

// What each cell that a cleanup names becomes. Any other stays as it is.
pub type Changes = Map<Cell, Cell>

pub fn changed(cell: Cell, changes: Changes) -> Cell { changes.get(cell) else cell }

// The field keeps its kind, so a search or a range stays as it is.
fn follow(test: Test, changes: Changes) -> Test {
  claim test_follows(test, result, changes)

  match test {
    :one_of(cells) => :one_of(follow_list(cells, changes))
    :none_of(cells) => :none_of(follow_list(cells, changes))
    :contains(_) | :at_least(_) | :at_most(_) => test
  }
}

// A list that would have the same entries is left as its author wrote it.
fn follow_list(cells: List<Cell>, changes: Changes) -> List<Cell> {
  claim list_follows(cells, result, changes)

  followed = Set.of(cells.map(cell => changed(cell, changes)))
  if followed == Set.of(cells) { cells } else { followed.keys() }
}

pub fn follow_filter(filter: Filter, field_id: Int, changes: Changes) -> Filter {
  claim filter_follows(filter, result, field_id, changes)

  Filter {
    conditions: filter.conditions.map(each => {
      if each.field_id == field_id {
        Condition { field_id, test: follow(each.test, changes) }
      } else {
        each
      }
    }),
  }
}

// No condition is dropped, and those on other fields are left alone.
pub spec fn filter_follows(was: Filter, now: Filter, field_id: Int, changes: Changes) -> Bool {
  now.conditions.size == was.conditions.size and every at, each in was.conditions {
    now.conditions[at].field_id == each.field_id
      and if each.field_id == field_id {
        test_follows(each.test, now.conditions[at].test, changes)
      } else {
        now.conditions[at].test == each.test
      }
  }
}

spec fn test_follows(was: Test, now: Test, changes: Changes) -> Bool {
  match was {
    :one_of(cells) => now is :one_of(new_cells) and list_follows(cells, new_cells, changes)
    :none_of(cells) => now is :none_of(new_cells) and list_follows(cells, new_cells, changes)
    :contains(_) | :at_least(_) | :at_most(_) => now == was
  }
}

// The list has what became of each of its entries, and nothing else.
spec fn list_follows(was: [Cell], now: [Cell], changes: Changes) -> Bool {
  (every cell in was { now.has(changed(cell, changes)) }) and every new in now {
    any cell in was { changed(cell, changes) == new }
  }
}
