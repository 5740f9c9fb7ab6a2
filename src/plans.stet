// Works out all that a conversion would do, without touching the database. A preview shows this
// plan, and a conversion saves it.
import error
import json { Json }
import sql { Row }
import uuid { Uuid }
import ./conditions { Filter }
import ./grouping { OldValue, Request }
import ./moves { Mapping, Moves }
import ./quotas
import ./rewriting { Rewritten }
import ./values { LinkNames, Value }

pub type FilterKind = view | rule
pub FilterKind is Row

pub data FilterId is Json { kind: FilterKind, id: Int }

// A field as it is before the conversion.
pub data Before {
  field_id: Int,
  is_unique: Bool,
  held: Map<Uuid, Value>,          // by record id
  unheld: List<Value>,             // its choices, and the values that its filters name
  link_names: LinkNames,           // for the links among those values
  filters: Map<FilterId, Filter>,  // those that test this field
  link_targets: LinkNames,         // the records that the new kind could link to
}

pub table Refusal  | message: Str {
  duplicates       | "Some records would have the same value in a unique field."
  too_many_targets | "It would create more choices or records than are allowed."
  filter_too_large | "A view or a rule would grow too large."
}

pub Refusal is Json

// A plan that has a refusal can be shown, but not saved.
pub data Plan {
  olds: List<OldValue>,
  mapping: Mapping,
  created: Map<Value, Text>,
  moves: Moves,
  filters: Map<FilterId, Rewritten>,
  oversized: List<FilterId>,
  refusals: List<Refusal>,
}

pub fn make(before: Before, request: Request, seed: [u8]) -> Plan {
  // Each old value is either converted or kept word for word.
  claim if succeeds {
    result.mapping.old_names == before.link_names and every record, value in before.held {
      moves.is_accounted_for(result.moves, record, value, result.mapping)
    }
  }

  // A record that had no value doesn't get one.
  claim every record: Uuid {
    if succeeds and not before.held.has(record) {
      not result.moves.converted.has(record) and not result.moves.set_aside.has(record)
    }
  }

  // Unless it's refused, each view and rule is rewritten by the mapping that moved the values.
  claim if succeeds and result.refusals.is_empty() {
    every id, filter in before.filters {
      result.filters.get(id)
        == some(rewriting.rewrite_filter(filter, before.field_id, result.mapping))
    }
  }

  // It's refused for duplicates just when a unique field would get some.
  claim if succeeds {
    result.refusals.has(:duplicates)
      == (before.is_unique and not moves.are_distinct(result.moves.converted))
  }

  olds = distinct_values(before)
  check_words(request, olds)
  grouped = grouping.group(olds, request, before.link_targets, seed)
  mapping = Mapping { outcomes: grouped.outcomes, old_names: before.link_names }
  moved = moves.move_all(before.held, mapping)
  (filters, oversized) = rewrite_filters(before, mapping)

  var refusals = List<Refusal>()
  if before.is_unique and moves.has_duplicates(moved.converted) { refusals.push(:duplicates) }
  if grouped.created.size > room_for_targets(before, request) { refusals.push(:too_many_targets) }
  if not oversized.is_empty() { refusals.push(:filter_too_large) }
  Plan { olds, mapping, created: grouped.created, moves: moved, filters, oversized, refusals }
}

// In order of their words.
fn distinct_values(before: Before) -> List<OldValue> {
  var counts = Map<Value, Int>()
  for _, value in before.held { counts.increment(value) }
  for value in before.unheld { _ = counts.get_or_insert(value, 0) }
  var olds = counts.map((value, records) => {
    OldValue { value, words: value.words(before.link_names), records }
  })

  olds.sort_by(each => each.words[..])
  olds
}

// A misspelled instruction would otherwise do nothing, and the value would become a target.
fn check_words(request: Request, olds: [OldValue]) {
  known = Set.of(olds.map(each => each.words[..]))
  for (input, named) in [
    ("read_as", request.read_as.keys()),
    ("set_aside", request.set_aside.keys()),
  ] {
    if not named.all(words => known.has(words)) {
      fail error.with_field(error.bad_request("names a value that the field doesn't have"), input)
    }
  }
}

fn room_for_targets(before: Before, request: Request) -> Int {
  if request.kind is :link {
    quotas.records_per_type - before.link_targets.size
  } else {
    quotas.choices_per_field
  }
}

// Returns the filters that fit their quota once they're rewritten, and the ids of the others.
fn rewrite_filters(before: Before, mapping: Mapping) -> (Map<FilterId, Rewritten>, List<FilterId>) {
  claim if result.1.is_empty() {
    every id, filter in before.filters {
      result.0.get(id) == some(rewriting.rewrite_filter(filter, before.field_id, mapping))
    }
  }

  var fitting = Map<FilterId, Rewritten>(), oversized = List<FilterId>()
  for id, filter in before.filters {
    rewritten = rewriting.rewrite_filter(filter, before.field_id, mapping)
    if rewritten.filter.fits_quota() { fitting[id] = rewritten } else { oversized.push(id) }
  }

  (fitting, oversized)
}
