// Works out all that a conversion would do. What a cleanup needs too is in plans.stet.
import error
import json { Json }
import uuid { Uuid }
import ./conditions { Cell, Test }
import ./free_text { DateOrder, DecimalMark }
import ./grouping { Existing, Grouping, Instructions, OldValue }
import ./moves { Mapping, Moves }
import ./names { Name }
import ./plans { Before, FilterId, Plan, Rewritten }
import ./rewriting
import ./searches
import ./values { Kind, LinkNames, Value }

// `read_as` and `set_aside` name old values by their exact words.
pub data Request {
  kind: Kind,
  links_to: Int? = none,
  date_order: DateOrder? = none,
  decimal_mark: DecimalMark? = none,
  read_as: Map<Text, Name> = Map(),
  set_aside: Set<Text> = Set(),
}

pub Request is Json

pub fn make(before: Before, request: Request, seed: [u8]) -> Plan {
  // It fails only if `read_as` or `set_aside` names a value that the field doesn't have, or if both
  // name the same one.
  claim if fails { check_words failed }

  // Each old value is either converted or kept word for word.
  claim if succeeds {
    result.mapping.old_names == before.link_names and every record, value in before.held {
      moves.is_accounted_for(result.moves, record, value, result.mapping)
    }
  }

  // Each correction is applied, or else the plan can't be saved.
  claim if succeeds and result.refusals.is_empty() {
    plans.applies_each_correction(request.read_as, result)
  }

  // A record that had no value doesn't get one.
  claim every record: Uuid {
    if succeeds and not before.held.has(record) {
      not result.moves.converted.has(record) and not result.moves.set_aside.has(record)
    }
  }

  // Unless it's refused, each view and rule is rewritten by the mapping that moved the values.
  claim if succeeds and result.refusals.is_empty() {
    every id, filter in before.filters {
      result.filters.has(id)
        and result.filters.get(id)
          == rewriting.rewrite_filter(filter, before.field_id, result.mapping, result.kept_searches)
    }
  }

  // Even a plan that's refused has no other filters, so a preview is right about what's frozen.
  claim if succeeds {
    every id, rewritten in result.filters {
      before.filters.get(id) is some(filter)
        and some(rewritten)
          == rewriting.rewrite_filter(filter, before.field_id, result.mapping, result.kept_searches)
    }
  }

  // A search is kept just when the new kind can be searched, and it would find the same records.
  claim every part: Text {
    if succeeds {
      result.kept_searches.has(part)
        == (request.kind is :text | :choice | :link
          and is_searched_for(part, before)
          and searches.finds_the_same(
            part,
            before.held,
            result.mapping,
            new_names(before, result.created),
          ))
    }
  }

  // So no record leaves a view or a rule by being set aside, since a search skips waiting words.
  claim if succeeds {
    every part in result.kept_searches {
      every record, value in before.held {
        if Test.contains(part).matches(:holds(value), before.link_names) {
          not result.moves.set_aside.has(record)
        }
      }
    }
  }

  // Nothing drops out of a view or a rule that asked for it, whether a search is kept or frozen.
  claim if succeeds {
    every id, rewritten in result.filters {
      before.filters.get(id) is some(filter) and every record, value in before.held {
        every at, was in filter.conditions {
          if was.field_id == before.field_id
              and was.test is not :none_of(_)
              and was.test.matches(:holds(value), before.link_names) {
            rewritten.filter.conditions[at].test.matches(
              cell_after(record, result.moves),
              new_names(before, result.created),
            )
          }
        }
      }
    }
  }

  claim if succeeds { plans.refuses_just_bad_corrections(request.read_as, result) }

  // It's refused for duplicates just when a unique field would get some.
  claim if succeeds {
    result.refusals.has(:duplicates)
      == (before.is_unique and not moves.are_distinct(result.moves.converted))
  }

  // Otherwise it's refused only for going past a quota in NOTES.md.
  claim if succeeds {
    result.refusals.has(:too_many_targets)
      == if request.kind is :link {
        before.link_targets.size + result.created.size > 50_000
      } else {
        result.created.size > 10_000
      }
  }

  claim if succeeds {
    result.refusals.has(:filter_too_large) == not result.oversized.is_empty()
  }

  claim if succeeds {
    every id in result.oversized {
      before.filters.get(id) is some(filter)
        and not (rewriting.rewrite_filter(
          filter, before.field_id, result.mapping, result.kept_searches,
        ) is some(rewritten) and rewritten.filter.fits_quota())
    }
  }

  // The mapping is the right one for each of the field's values, and for what was asked.
  claim if succeeds { plans.lists_each_value(result.olds, before) }
  claim if succeeds {
    every each in result.olds {
      result.mapping.outcomes.get(each.value) is some(outcome)
        and grouping.is_right(
          outcome,
          each.words,
          request.instructions(),
          existing_for(before),
          result.created,
        )
    }
  }

  claim if succeeds {
    grouping.keeps_spellings_together(result.mapping.outcomes, result.olds, request.instructions())
      and grouping.is_too_long_only_if_a_spelling_is(
        result.mapping.outcomes,
        result.olds,
        request.instructions(),
      )
      and grouping.creates_only_whats_used(result.mapping.outcomes, result.created, result.olds)
  }

  // No record gets a value of another kind, or a choice or a link that leads nowhere.
  claim if succeeds {
    every _, new in result.moves.converted {
      grouping.is_valid(new, request.kind, existing_for(before), result.created)
    }
  }

  // Two different things are never merged into one choice or record.
  claim if succeeds {
    grouping.merges_only_equivalents(result.mapping.outcomes, result.olds, request.instructions())
  }

  // A text that could be either of two numbers becomes neither, unless the request says which.
  claim if succeeds {
    grouping.guesses_no_number(result.mapping.outcomes, result.olds, request.instructions())
  }

  // Nothing is created for a value that the field never had, such as a range's bound. Nor is such a
  // value in the mapping, which the rewritten lists are made from.
  claim if succeeds {
    every target, _ in result.created {
      any value, outcome in result.mapping.outcomes {
        plans.is_old_value(value, before) and outcome is :becomes(new) and new == target
      }
    }
  }

  claim if succeeds {
    every value, _ in result.mapping.outcomes { plans.is_old_value(value, before) }
  }

  olds = plans.distinct_values(before)
  check_words(request, olds)
  (asked, existing) = (request.instructions(), existing_for(before))
  Grouping { outcomes, created } = grouping.group(olds, asked, existing, seed)
  mapping = Mapping(outcomes, before.link_names)
  moved = moves.move_all(before.held, mapping)
  prove every record, new in moved.converted {
    before.held.get(record) is some(value)
      and mapping.outcomes.get(value) == some(:becomes(new))
      and grouping.is_valid(new, request.kind, existing_for(before), created)
  }

  parts = if request.kind.is_searchable() { searched_for(before) } else { Set<Text>() }
  kept_searches = searches.kept(parts, before.held, mapping, new_names(before, created))
  (filters, oversized) = rewrite_filters(before, mapping, kept_searches)
  prove every record, value in before.held {
    mapping.outcomes.has(value) and moves.is_after(cell_after(record, moved), value, mapping)
  }

  var plan = Plan {
    olds,
    mapping,
    created,
    moves: moved,
    filters,
    kept_searches,
    oversized,
    refusals: [],
  }

  plan.refusals = plans.refusals_for(plan, plan.moves.converted, before.is_unique, asked, existing)
  plan
}

fn Request.instructions(self) -> Instructions {
  // The claims of `make` rest on this function, so a correction mustn't be lost here either.
  claim result.kind == @kind and result.read_as == @read_as and result.set_aside == @set_aside
  claim result.date_order == @date_order and result.decimal_mark == @decimal_mark

  Instructions {
    kind: @kind,
    date_order: @date_order,
    decimal_mark: @decimal_mark,
    read_as: @read_as,
    set_aside: @set_aside,
  }
}

// A conversion keeps none of the field's choices.
fn existing_for(before: Before) -> Existing { Existing { records: before.link_targets } }

// A misspelled instruction would otherwise do nothing, and the value would become a target.
fn check_words(request: Request, olds: [OldValue]) {
  claim succeeds
    == ((every words, _ in request.read_as {
      any each in olds { each.words == words }
    })
      and every words in request.set_aside {
        not request.read_as.has(words) and any each in olds { each.words == words }
      })

  known = Set.of(olds.map(each => each.words[..]))
  for (input, named) in [
    ("read_as", request.read_as.keys()),
    ("set_aside", request.set_aside.keys()),
  ] {
    if not named.all(words => known.has(words)) {
      fail error.with_field(error.bad_request("names a value that the field doesn't have"), input)
    }
  }

  if request.set_aside.any(words => request.read_as.has(words)) { fail plans.repeated("set_aside") }
}

// The words of each search of the field.
fn searched_for(before: Before) -> Set<Text> {
  claim every part: Text { result.has(part) == is_searched_for(part, before) }

  var parts = Set<Text>()
  for _, filter in before.filters { parts.extend(filter.searched_for(before.field_id)) }
  parts
}

// The names of all the records that the field could link to afterwards.
fn new_names(before: Before, created: Map<Value, Text>) -> LinkNames {
  claim every id: Uuid {
    result.get(id) == (created.get(Value.link(id)) else before.link_targets.get(id))
  }

  var names = before.link_targets
  for target, name in created {
    invariant every id: Uuid {
      names.get(id)
        == if created.has(Value.link(id)) and not _rest.has(Value.link(id)) {
          created.get(Value.link(id))
        } else {
          before.link_targets.get(id)
        }
    }

    if target is :link(id) { names[id] = name }
  }

  names
}

// Returns the filters that fit their quota once they're rewritten, and the ids of the others.
fn rewrite_filters(
  before: Before,
  mapping: Mapping,
  kept: Set<Text>,
) -> (Map<FilterId, Rewritten>, List<FilterId>) {
  claim if result.1.is_empty() {
    every id, filter in before.filters {
      result.0.has(id)
        and result.0.get(id) == rewriting.rewrite_filter(filter, before.field_id, mapping, kept)
    }
  }

  claim every id, rewritten in result.0 {
    before.filters.get(id) is some(filter)
      and rewriting.lists_all_it_found(filter, rewritten.filter, before.field_id, mapping, kept)
      and some(rewritten) == rewriting.rewrite_filter(filter, before.field_id, mapping, kept)
  }

  claim every id in result.1 {
    before.filters.get(id) is some(filter)
      and not (rewriting.rewrite_filter(filter, before.field_id, mapping, kept) is some(rewritten)
        and rewritten.filter.fits_quota())
  }

  var fitting = Map<FilterId, Rewritten>(), oversized = List<FilterId>()
  for id, filter in before.filters {
    match take rewriting.rewrite_filter(filter, before.field_id, mapping, kept) {
      some(rewritten) if rewritten.filter.fits_quota() => fitting[id] = rewritten
      else => oversized.push(id)
    }
  }

  (fitting, oversized)
}

// ## What the claims say

// What a record that had a value has afterwards.
spec fn cell_after(record: Uuid, moved: Moves) -> Cell {
  if moved.converted.get(record) is some(value) { return :holds(value) }
  if moved.set_aside.get(record) is some(kept) { :set_aside(kept.words) } else { :empty }
}

spec fn is_searched_for(part: Text, before: Before) -> Bool {
  any _, filter in before.filters { conditions.searches_for(filter, before.field_id, part) }
}
