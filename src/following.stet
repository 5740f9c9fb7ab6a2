// Has the lists in views and rules follow the values that a cleanup names.
import ./conditions { Cell, Condition, Filter, Test }
import ./plans { Before, FilterId, Rewritten }

// What each cell that a cleanup names becomes. Any other stays as it is.
pub type Changes = Map<Cell, Cell>

pub fn changed(cell: Cell, changes: Changes) -> Cell { changes.get(cell) else cell }

// Of the filters that change, returns those that still fit their quota, and the ids of the others.
pub fn follow_filters(
  before: Before,
  changes: Changes,
) -> (Map<FilterId, Rewritten>, List<FilterId>) {
  claim filters_follow(before, result.0, result.1, changes)
  claim every id in result.1 {
    before.filters.get(id) is some(filter)
      and not follow_filter(filter, before.field_id, changes).fits_quota()
  }

  var fitting = Map<FilterId, Rewritten>(), oversized = List<FilterId>()
  for id, old_filter in before.filters {
    invariant every done, was in before.filters {
      _rest.has(done)
        or oversized.has(done)
        or filter_follows(was, saved_filter(done, was, fitting), before.field_id, changes)
    }

    invariant every done, rewritten in fitting {
      not _rest.has(done)
        and before.filters.get(done) is some(was)
        and rewritten.filter != was
        and not rewritten.is_frozen
    }

    filter = follow_filter(old_filter, before.field_id, changes)
    if filter == old_filter { continue }
    if filter.fits_quota() {
      fitting[id] = Rewritten { filter, is_frozen: false }
    } else {
      oversized.push(id)
    }
  }

  (fitting, oversized)
}

fn follow_filter(filter: Filter, field_id: Int, changes: Changes) -> Filter {
  claim filter_follows(filter, result, field_id, changes)

  Filter {
    conditions: filter.conditions.map(each => {
      if each.field_id == field_id {
        Condition { field_id, test: follow(each.test, changes) }
      } else {
        each
      }
    }),
  }
}

// The field keeps its kind, so a search or a range stays as it is.
fn follow(test: Test, changes: Changes) -> Test {
  claim test_follows(test, result, changes)

  match test {
    :one_of(cells) => :one_of(follow_list(cells, changes))
    :none_of(cells) => :none_of(follow_list(cells, changes))
    :contains(_) | :at_least(_) | :at_most(_) => test
  }
}

// A list that would have the same entries is left as its author wrote it.
fn follow_list(cells: List<Cell>, changes: Changes) -> List<Cell> {
  claim list_follows(cells, result, changes)

  followed = Set.of(cells.map(cell => changed(cell, changes)))
  if followed == Set.of(cells) { cells } else { followed.keys() }
}

// ## What the claims say

pub spec fn saved_filter(
  id: FilterId,
  old_filter: Filter,
  filters: Map<FilterId, Rewritten>,
) -> Filter {
  if filters.get(id) is some(rewritten) { rewritten.filter } else { old_filter }
}

// Only a filter that changes is rewritten, and none is frozen.
pub spec fn filters_follow(
  before: Before,
  filters: Map<FilterId, Rewritten>,
  oversized: [FilterId],
  changes: Changes,
) -> Bool {
  (every id, filter in before.filters {
    oversized.has(id)
      or filter_follows(filter, saved_filter(id, filter, filters), before.field_id, changes)
  })
    and every id, rewritten in filters {
      before.filters.get(id) is some(filter)
        and rewritten.filter != filter
        and not rewritten.is_frozen
    }
}

// No condition is dropped, and those on other fields are left alone.
spec fn filter_follows(was: Filter, now: Filter, field_id: Int, changes: Changes) -> Bool {
  now.conditions.size == was.conditions.size and every at, each in was.conditions {
    now.conditions[at].field_id == each.field_id
      and if each.field_id == field_id {
        test_follows(each.test, now.conditions[at].test, changes)
      } else {
        now.conditions[at].test == each.test
      }
  }
}

spec fn test_follows(was: Test, now: Test, changes: Changes) -> Bool {
  match was {
    :one_of(cells) => now is :one_of(new_cells) and list_follows(cells, new_cells, changes)
    :none_of(cells) => now is :none_of(new_cells) and list_follows(cells, new_cells, changes)
    :contains(_) | :at_least(_) | :at_most(_) => now == was
  }
}

// The list has what became of each of its entries, and nothing else.
spec fn list_follows(was: [Cell], now: [Cell], changes: Changes) -> Bool {
  (every cell in was { now.has(changed(cell, changes)) }) and every new in now {
    any cell in was { changed(cell, changes) == new }
  }
}
