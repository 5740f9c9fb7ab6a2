// Rewrites the conditions of views and rules, so that they pick out the same records after a
// conversion. A range means nothing in the new kind, so it's *frozen* into a list of what becomes
// of the values that pass it now, and so is a search that isn't kept.
import ./conditions { Cell, Condition, Filter, Test }
import ./moves { Mapping }
import ./plans { Rewritten }
import ./searches { FoldedMapping }
import ./values { Value }

pub type Rewrite = fits(Rewritten) | too_large

// `kept` has the words of the searches that stay as they are.
pub fn rewrite_filter(
  filter: Filter,
  field_id: Int,
  folded: FoldedMapping,
  kept: Set<Text>,
) -> Rewrite {
  // It's too large just when it's past its quota, or had already passed it while being built.
  claim match rewrite_conditions(filter, field_id, folded, kept) {
    some(new) if new.fits_quota() => result is :fits(rewritten) and rewritten.filter == new
    else => result is :too_large
  }

  claim if result is :fits(new) {
    lists_all_it_found(filter, new.filter, field_id, folded.mapping, kept)
  }

  // It's frozen just when a search or a range has become a list.
  claim if result is :fits(new) {
    new.is_frozen == any at, before in filter.conditions {
      before.test is :contains(_) | :at_least(_) | :at_most(_)
        and new.filter.conditions[at].test is :one_of(_) | :none_of(_)
    }
  }

  rewritten = rewrite_conditions(filter, field_id, folded, kept) else return :too_large
  if not rewritten.fits_quota() { return :too_large }
  is_frozen = filter.conditions.any(
    each => not stays(each, field_id, kept) and each.test is not :one_of(_) | :none_of(_)
  )
  :fits(Rewritten { filter: rewritten, is_frozen })
}

// This is none if `freeze` gave up on one of the lists.
fn rewrite_conditions(
  filter: Filter,
  field_id: Int,
  folded: FoldedMapping,
  kept: Set<Text>,
) -> Filter? {
  claim if result is none {
    any each in filter.conditions {
      each.field_id == field_id
        and not (each.test is :contains(part) and kept.has(part))
        and finds_too_much(each.test, folded.mapping)
    }
  }

  // No condition is dropped. Those on other fields are left alone, and so are the kept searches.
  claim if result is some(new) {
    new.conditions.size == filter.conditions.size and every at, before in filter.conditions {
      new.conditions[at].field_id == before.field_id
        and if before.field_id != field_id or (before.test is :contains(part) and kept.has(part)) {
          new.conditions[at].test == before.test
        } else {
          rewrite(before.test, folded) == some(new.conditions[at].test)
        }
    }
  }

  claim if result is some(new) {
    lists_all_it_found(filter, new, field_id, folded.mapping, kept)
  }

  // No other search or range is left to test a field of another kind.
  claim if result is some(new) {
    every each in new.conditions {
      each.field_id != field_id
        or each.test is :one_of(_) | :none_of(_)
        or (each.test is :contains(part) and kept.has(part))
    }
  }

  var conditions = List<Condition>()
  for at, each in filter.conditions {
    invariant conditions.size == at and every done, before in filter.conditions[..at] {
      conditions[done].field_id == before.field_id
        and if stays(before, field_id, kept) {
          conditions[done].test == before.test
        } else {
          rewrite(before.test, folded) returns _
            and rewrite(before.test, folded) == some(conditions[done].test)
        }
    }

    test = if stays(each, field_id, kept) { each.test } else { try rewrite(each.test, folded) }
    conditions.push(Condition { field_id: each.field_id, test })
  }

  Filter { conditions }
}

fn stays(condition: Condition, field_id: Int, kept: Set<Text>) -> Bool {
  condition.field_id != field_id or (condition.test is :contains(part) and kept.has(part))
}

// The test as a list of new values, or none if `freeze` gave up.
fn rewrite(test: Test, folded: FoldedMapping) -> Test? {
  // A record gets the same answer as before, unless its value was grouped with one that got the
  // other answer.
  claim every cell: Cell {
    if result is some(list)
        and is_known(cell, folded.mapping)
        and list.matches(moves.after(cell, folded.mapping), Map())
          != test.matches(cell, folded.mapping.old_names) {
      any other: Cell {
        is_known(other, folded.mapping)
          and moves.after(other, folded.mapping) == moves.after(cell, folded.mapping)
          and test.matches(other, folded.mapping.old_names)
            != test.matches(cell, folded.mapping.old_names)
      }
    }
  }

  // Nothing drops out of a view that asked for it, and nothing that was excluded gets in.
  claim every cell: Cell {
    if result is some(list)
        and is_known(cell, folded.mapping)
        and test.matches(cell, folded.mapping.old_names) != (test is :none_of(_)) {
      list.matches(moves.after(cell, folded.mapping), Map())
        == test.matches(cell, folded.mapping.old_names)
    }
  }

  // The new list has nothing but what became of the old values that the test picked out.
  claim if result is some(:one_of(cells) | :none_of(cells)) {
    every new in cells {
      any cell: Cell {
        is_known(cell, folded.mapping)
          and moves.after(cell, folded.mapping) == new
          and test.matches(cell, folded.mapping.old_names) != (test is :none_of(_))
      }
    }
  }

  claim match result {
    some(list) => if test is :none_of(_) { list is :none_of(_) } else { list is :one_of(_) }
    none => test is not :one_of(_) | :none_of(_) and finds_too_much(test, folded.mapping)
  }

  // Hundreds of views may each find 50 MB of words, so no list is built that a filter can't hold.
  claim if test is not :one_of(_) | :none_of(_) and result is some(:one_of(cells)) {
    bytes_of(cells) <= conditions.max_stored_bytes
  }

  // Folding is slow, and hundreds of views may search one field, so it's never done for each value.
  claim conditions.folded.calls.size <= 1

  match test {
    :one_of(cells) => :one_of(all_after(cells, folded.mapping))
    :none_of(cells) => :none_of(all_after(cells, folded.mapping))
    :contains(_) | :at_least(_) | :at_most(_) => :one_of(try freeze(test, folded))
  }
}

// What becomes of the old values that pass the test. To save time and memory, it gives up as soon
// as those are sure to be past a filter's quota.
fn freeze(test: Test, folded: FoldedMapping) -> List<Cell>? {
  claim match result {
    some(cells) => bytes_of(cells) <= conditions.max_stored_bytes
      and every new in cells { comes_from(new, test, folded.mapping) }
    none => finds_too_much(test, folded.mapping)
  }

  claim every value, _ in folded.mapping.outcomes {
    if result is some(cells) and test.matches(:holds(value), folded.mapping.old_names) {
      cells.has(moves.after(:holds(value), folded.mapping))
    }
  }

  var cells = Set<Cell>(), bytes = 0
  found = passing(test, folded)
  for at, value in found {
    invariant bytes == bytes_of(cells.keys()) and bytes <= conditions.max_stored_bytes
    invariant every new in cells { comes_from(new, test, folded.mapping) }
    invariant every done in found[..at] { cells.has(moves.after(:holds(done), folded.mapping)) }

    new = moves.after(:holds(value), folded.mapping)
    size = conditions.least_bytes(new)
    if cells.add(new) { bytes += size }
    if bytes > conditions.max_stored_bytes {
      prove is_too_much(cells, test, folded.mapping)
      return none
    }
  }

  cells.keys()
}

// The old values that pass the test. They're borrowed, since copying them all would be slow.
fn passing(test: Test, folded: FoldedMapping) -> List<read Value> {
  claim every value in result {
    folded.mapping.outcomes.has(value) and test.matches(:holds(value), folded.mapping.old_names)
  }

  claim every value, _ in folded.mapping.outcomes {
    if test.matches(:holds(value), folded.mapping.old_names) { result.has(value) }
  }

  if test is :contains(part) { return containing(part, folded) }
  var found = List<read Value>()
  for value, _ in folded.mapping.outcomes {
    if test.matches(:holds(value), folded.mapping.old_names) { found.push(value) }
  }

  found
}

// The old values that a search for `part` finds.
fn containing(part: Str, folded: FoldedMapping) -> List<read Value> {
  claim conditions.folded(part) returns _
  claim every value in result {
    folded.words.get(value) is some(words) and words.contains(conditions.folded(part))
  }

  claim every value, words in folded.words {
    if words.contains(conditions.folded(part)) { result.has(value) }
  }

  wanted = conditions.folded(part)
  var found = List<read Value>()
  for value, words in folded.words {
    if words.contains(wanted) { found.push(value) }
  }

  found
}

fn all_after(cells: [Cell], mapping: Mapping) -> List<Cell> {
  claim every cell in cells {
    is_known(cell, mapping) and result.has(moves.after(cell, mapping))
  }

  claim every new in result {
    any cell in cells { moves.after(cell, mapping) == new }
  }

  Set.of(cells.map(cell => moves.after(cell, mapping))).keys()
}

// ## What the claims say

spec fn is_known(cell: Cell, mapping: Mapping) -> Bool {
  if cell is :holds(value) { mapping.outcomes.has(value) } else { true }
}

// Each condition on the field that asked for an old value lists what that becomes, unless it's a
// search that's kept.
pub spec fn lists_all_it_found(
  was: Filter,
  now: Filter,
  field_id: Int,
  mapping: Mapping,
  kept: Set<Text>,
) -> Bool {
  now.conditions.size == was.conditions.size and every at, each in was.conditions {
    if each.field_id != field_id or (each.test is :contains(part) and kept.has(part)) {
      now.conditions[at].test == each.test
    } else if each.test is not :none_of(_) {
      now.conditions[at].test is :one_of(cells) and every value, _ in mapping.outcomes {
        if each.test.matches(:holds(value), mapping.old_names) {
          any new in cells { moves.is_after(new, value, mapping) }
        }
      }
    }
  }
}

spec fn comes_from(new: Cell, test: Test, mapping: Mapping) -> Bool {
  any value, _ in mapping.outcomes {
    test.matches(:holds(value), mapping.old_names) and moves.after(:holds(value), mapping) == new
  }
}

// Some of the entries that its list would need are already past a filter's quota.
spec fn finds_too_much(test: Test, mapping: Mapping) -> Bool {
  any cells: Set<Cell> { is_too_much(cells, test, mapping) }
}

spec fn is_too_much(cells: Set<Cell>, test: Test, mapping: Mapping) -> Bool {
  bytes_of(cells.keys()) > conditions.max_stored_bytes
    and every new in cells { comes_from(new, test, mapping) }
}

spec fn bytes_of(cells: [Cell]) -> Int { cells.sum(cell => conditions.least_bytes(cell)) }
