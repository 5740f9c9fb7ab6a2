// Works out all that a conversion would do. What a cleanup needs too is in plans.stet.
import error
import json { Json }
import uuid { Uuid }
import ./conditions { Cell, Test }
import ./free_text { DateOrder, DecimalMark }
import ./grouping { Existing, Grouping, Instructions, OldValue }
import ./moves { Mapping, Moves }
import ./names { Name }
import ./plans { Before, FilterId, Plan, Rewritten }
import ./rewriting
import ./searches { FoldedMapping }
import ./values { Kind, LinkNames, Value }

// `read_as` and `set_aside` name old values by their exact words.
pub data Request {
  kind: Kind,
  links_to: Int? = none,
  date_order: DateOrder? = none,
  decimal_mark: DecimalMark? = none,
  read_as: Map<Text, Name> = Map(),
  set_aside: Set<Text> = Set(),
}

pub Request is Json

// The spec functions below explain these claims, in the same order.
pub fn make(before: Before, request: Request, seed: [u8]) -> Plan {
  // It fails only for words that match nothing, or that are in two parts.
  claim if fails { check_words failed }

  // What becomes of the values.
  claim if succeeds { loses_no_value(result, before) }
  claim if succeeds { adds_no_value(result, before) }
  claim if succeeds { has_just_the_old_values(result, before) }
  claim if succeeds {
    plans.reads_as_asked(result, request.instructions(), existing_for(before))
  }

  claim if succeeds { groups_just_equivalents(result, request.instructions()) }
  claim if succeeds {
    grouping.guesses_no_number(result.mapping.outcomes, result.olds, request.instructions())
  }

  claim if succeeds { creates_only_for_old_values(result, before) }

  // What becomes of the views and rules.
  claim if succeeds {
    filters_follow_the_values(
      result,
      before,
      request.kind,
      FoldedMapping(result.mapping),
      new_names(before, result.created),
    )
  }

  claim if succeeds {
    no_filter_loses_a_record(result, before, new_names(before, result.created))
  }

  // When it's refused.
  claim if succeeds { is_rightly_refused(result, before, request) }
  claim if succeeds and result.refusals.is_empty() {
    plans.applies_each_correction(request.read_as, result)
  }

  olds = plans.distinct_values(before)
  check_words(request, olds)
  (asked, existing) = (request.instructions(), existing_for(before))
  Grouping { outcomes, created } = grouping.group(olds, asked, existing, seed)
  mapping = Mapping { outcomes, old_names: before.link_names }
  moved = moves.move_all(before.held, mapping)
  prove every record, new in moved.converted {
    before.held.get(record) is some(value)
      and mapping.outcomes.get(value) == some(:becomes(new))
      and grouping.is_valid(new, request.kind, existing_for(before), created)
  }

  parts = if request.kind.is_searchable() {
    before.gather(test => test.searched())
  } else {
    Set<Text>()
  }

  folded = FoldedMapping(mapping)
  kept_searches = searches.kept(parts, before.held, folded, new_names(before, created))

  // The searches that `filters_follow_the_values` says are kept. This makes its proof much quicker.
  prove are_searches_to_keep(
    kept_searches,
    before,
    request.kind,
    mapping,
    new_names(before, created),
  )

  (filters, oversized) = rewrite_filters(before, folded, kept_searches)
  prove every record, value in before.held {
    mapping.outcomes.has(value) and moves.is_after(cell_after(record, moved), value, mapping)
  }

  var plan = Plan { olds, mapping, created, moves: moved, filters, oversized, refusals: [] }
  plan.refusals = plans.refusals_for(plan, plan.moves.converted, before.is_unique, asked, existing)
  plan
}

fn Request.instructions(self) -> Instructions {
  // The claims of `make` rest on this function, so a correction mustn't be lost here either.
  claim result.kind == @kind and result.read_as == @read_as and result.set_aside == @set_aside
  claim result.date_order == @date_order and result.decimal_mark == @decimal_mark

  Instructions {
    kind: @kind,
    date_order: @date_order,
    decimal_mark: @decimal_mark,
    read_as: @read_as,
    set_aside: @set_aside,
  }
}

// A conversion keeps none of the field's choices.
fn existing_for(before: Before) -> Existing { Existing { records: before.link_targets } }

// A misspelled instruction would otherwise do nothing, and the value would become a target.
fn check_words(request: Request, olds: [OldValue]) {
  claim succeeds
    == ((every words, _ in request.read_as {
      any each in olds { each.words == words }
    })
      and every words in request.set_aside {
        not request.read_as.has(words) and any each in olds { each.words == words }
      })

  known = Set.of(olds.map(each => each.words[..]))
  for (input, named) in [
    ("read_as", request.read_as.keys()),
    ("set_aside", request.set_aside.keys()),
  ] {
    if not named.all(words => known.has(words)) {
      fail error.with_field(error.bad_request("names a value that the field doesn't have"), input)
    }
  }

  if request.set_aside.any(words => request.read_as.has(words)) { fail plans.repeated("set_aside") }
}

// The names of all the records that the field could link to afterwards.
fn new_names(before: Before, created: Map<Value, Text>) -> LinkNames {
  claim every id: Uuid {
    result.get(id) == (created.get(Value.link(id)) else before.link_targets.get(id))
  }

  var names = before.link_targets
  for target, name in created {
    invariant every id: Uuid {
      names.get(id)
        == if created.has(Value.link(id)) and not _rest.has(Value.link(id)) {
          created.get(Value.link(id))
        } else {
          before.link_targets.get(id)
        }
    }

    if target is :link(id) { names[id] = name }
  }

  names
}

// Returns the filters that fit their quota once they're rewritten, and the ids of the others.
fn rewrite_filters(
  before: Before,
  folded: FoldedMapping,
  kept: Set<Text>,
) -> (Map<FilterId, Rewritten>, List<FilterId>) {
  claim are_rewritten(result.0, result.1, before, folded, kept)
  claim every id, rewritten in result.0 {
    before.filters.get(id) is some(filter)
      and rewriting.lists_all_it_found(
        filter, rewritten.filter, before.field_id, folded.mapping, kept,
      )
  }

  var fitting = Map<FilterId, Rewritten>(), oversized = List<FilterId>()
  for id, filter in before.filters {
    invariant every done, rewritten in fitting {
      before.filters.get(done) is some(was)
        and rewriting.rewrite_filter(was, before.field_id, folded, kept) returns _
        and rewriting.rewrite_filter(was, before.field_id, folded, kept) == :fits(rewritten)
    }

    invariant every done in oversized {
      before.filters.get(done) is some(was)
        and rewriting.rewrite_filter(was, before.field_id, folded, kept) returns _
        and rewriting.rewrite_filter(was, before.field_id, folded, kept) is :too_large
    }

    match take rewriting.rewrite_filter(filter, before.field_id, folded, kept) {
      :fits(rewritten) => fitting[id] = rewritten
      :too_large => oversized.push(id)
    }
  }

  (fitting, oversized)
}

// ## What the claims say

// Each record's value is either converted or kept word for word.
spec fn loses_no_value(plan: Plan, before: Before) -> Bool {
  plan.mapping.old_names == before.link_names and every record, value in before.held {
    moves.is_accounted_for(plan.moves, record, value, plan.mapping)
  }
}

// A record that had no value doesn't get one.
spec fn adds_no_value(plan: Plan, before: Before) -> Bool {
  every record: Uuid {
    if not before.held.has(record) {
      not plan.moves.converted.has(record) and not plan.moves.set_aside.has(record)
    }
  }
}

// So a range's bound is in neither the report nor the mapping, which the new lists are made from.
spec fn has_just_the_old_values(plan: Plan, before: Before) -> Bool {
  plans.lists_each_value(plan.olds, before)
    and every value, _ in plan.mapping.outcomes { plans.is_old_value(value, before) }
}

// Equivalent spellings share their choice or record, and two different things never do.
spec fn groups_just_equivalents(plan: Plan, asked: Instructions) -> Bool {
  grouping.keeps_spellings_together(plan.mapping.outcomes, plan.olds, asked)
    and grouping.is_too_long_only_if_a_spelling_is(plan.mapping.outcomes, plan.olds, asked)
    and grouping.merges_only_equivalents(plan.mapping.outcomes, plan.olds, asked)
}

// Nothing is created for a value that the field never had, such as a range's bound.
spec fn creates_only_for_old_values(plan: Plan, before: Before) -> Bool {
  grouping.creates_only_whats_used(plan.mapping.outcomes, plan.created, plan.olds)
    and every target, _ in plan.created {
      any value, outcome in plan.mapping.outcomes {
        plans.is_old_value(value, before) and outcome is :becomes(new) and new == target
      }
    }
}

// The views and rules are rewritten by the mapping that moved the values, and keep the searches
// that they can. That goes for a refused plan too, so a preview is right about what's frozen.
spec fn filters_follow_the_values(
  plan: Plan,
  before: Before,
  kind: Kind,
  folded: FoldedMapping,
  names: LinkNames,
) -> Bool {
  any kept: Set<Text> {
    are_searches_to_keep(kept, before, kind, plan.mapping, names)
      and are_rewritten(plan.filters, plan.oversized, before, folded, kept)
  }
}

// Nothing drops out of a view or a rule that asked for it, whether a search is kept or frozen.
spec fn no_filter_loses_a_record(plan: Plan, before: Before, names: LinkNames) -> Bool {
  every id, rewritten in plan.filters {
    before.filters.get(id) is some(filter) and every record, value in before.held {
      every at, was in filter.conditions {
        if was.field_id == before.field_id
            and was.test is not :none_of(_)
            and was.test.matches(:holds(value), before.link_names) {
          rewritten.filter.conditions.get(at) is some(now)
            and now.test.matches(cell_after(record, plan.moves), names)
        }
      }
    }
  }
}

// It's refused only for a bad correction, for duplicates, or for going past a quota.
spec fn is_rightly_refused(plan: Plan, before: Before, request: Request) -> Bool {
  plans.has_right_refusals(
    plan,
    plan.moves.converted,
    before,
    request.kind,
    request.read_as,
    choices_left: 0,
  ) and not plan.refusals.has(:required)
}

// ## Their terms

// A search is kept just when the new kind can be searched, and keeping it is safe.
spec fn are_searches_to_keep(
  kept: Set<Text>,
  before: Before,
  kind: Kind,
  mapping: Mapping,
  names: LinkNames,
) -> Bool {
  every part: Text {
    kept.has(part)
      == (kind is :text | :choice | :link
        and is_searched_for(part, before)
        and searches.is_safe_to_keep(part, before.held, mapping, names))
  }
}

// Each old filter is either rewritten or too large, and there are no others.
spec fn are_rewritten(
  filters: Map<FilterId, Rewritten>,
  oversized: [FilterId],
  before: Before,
  folded: FoldedMapping,
  kept: Set<Text>,
) -> Bool {
  (every id, _ in before.filters { filters.has(id) or oversized.has(id) })
    and (every id, rewritten in filters {
      before.filters.get(id) is some(filter)
        and rewriting.rewrite_filter(filter, before.field_id, folded, kept) == :fits(rewritten)
    })
    and every id in oversized {
      before.filters.get(id) is some(filter)
        and rewriting.rewrite_filter(filter, before.field_id, folded, kept) is :too_large
    }
}

// What a record that had a value has afterwards.
spec fn cell_after(record: Uuid, moved: Moves) -> Cell {
  if moved.converted.get(record) is some(value) { return :holds(value) }
  if moved.set_aside.get(record) is some(kept) { :set_aside(kept.words) } else { :empty }
}

spec fn is_searched_for(part: Text, before: Before) -> Bool {
  any _, filter in before.filters { conditions.searches_for(filter, before.field_id, part) }
}
