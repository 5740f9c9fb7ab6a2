// Works out all that a cleanup would do. The words that it names are converted as if they were
// texts, and the rest of the field is left alone. What a conversion needs too is in plans.stet.
import uuid { Uuid }
import ./cleanup_requests { Loaded, Request, is_named, wording }
import ./conditions { Cell, Filter }
import ./following { Changes }
import ./grouping { Grouping }
import ./moves { Mapping, Moves }
import ./plans { Before, FilterId, Plan, Rewritten }
import ./values { LinkNames, Value }

pub data Cleanup {
  plan: Plan,              // Its old values and its moves cover just the named words.
  held: Map<Uuid, Value>,  // all that the field holds afterwards, by record id
  removed_choices: List<Text>,
  dismissed: List<Uuid>,  // the records whose items are dismissed
}

// The spec functions below explain these claims, in the same order.
pub fn make(loaded: Loaded, request: Request, seed: [u8]) -> Cleanup {
  // It fails only for words that match nothing, or that are in two parts.
  claim if fails { cleanup_requests.check_words failed }
  claim if only_mends(request, loaded.before) { succeeds }

  // What becomes of the values.
  claim if succeeds { leaves_the_rest_alone(result, loaded, request) }
  claim if succeeds { loses_no_named_value(result, loaded, request) }
  claim if succeeds { removes_just_whats_named(result, loaded, request) }
  claim if succeeds { has_just_the_named_words(result.plan, loaded, request) }
  claim if succeeds {
    plans.reads_as_asked(result.plan, request.instructions(loaded.kind), loaded.existing(request))
  }

  claim if succeeds { leaves_no_removed_choice(result) }

  // What becomes of the views and rules.
  claim if succeeds { lists_follow_the_values(result.plan, loaded, request) }
  claim if succeeds and result.plan.refusals.is_empty() { no_one_of_loses_a_record(result, loaded) }
  claim if succeeds and result.plan.refusals.is_empty() {
    mends_each_list(result.plan, loaded.before, request)
  }

  // When it's refused.
  claim if succeeds { is_rightly_refused(result, loaded, request) }
  claim if succeeds and result.plan.refusals.is_empty() {
    plans.applies_each_correction(request.read_as, result.plan)
  }

  before = loaded.before
  all_olds = plans.distinct_values(before)
  cleanup_requests.check_words(request, all_olds, loaded)
  named = cleanup_requests.named_cells(loaded, request, all_olds)
  texts = cleanup_requests.named_texts(loaded, named)
  olds = cleanup_requests.distinct_words(named, texts, before.link_names)
  prove every words, _ in request.read_as { cleanup_requests.is_among(words, olds) } by {
    cleanup_requests.correction_names_a_cell(words, loaded, request, all_olds)
  }

  (asked, existing) = (request.instructions(loaded.kind), loaded.existing(request))
  Grouping { outcomes, created } = grouping.group(olds, asked, existing, seed)
  mapping = Mapping { outcomes, old_names: Map() }
  moved = moves.move_all(texts, mapping)
  prove every _, text in texts {
    any each in olds { each.value == text }
  }

  prove every record, new in moved.converted {
    texts.get(record) is some(text)
      and mapping.outcomes.get(text) == some(:becomes(new))
      and grouping.is_valid(new, loaded.kind, existing, created)
  }

  held = held_after(before.held, moved)
  prove every record, value in held {
    moved.converted.get(record) == some(value)
      or (before.held.get(record) == some(value)
        and not is_named(loaded.cell_of(record), loaded, request))
  }

  changes = changes_of(named, mapping, before.link_names)
  prove are_changes_of(changes, loaded, request, mapping)
  prove every record: Uuid {
    cell_after(record, loaded, moved) == following.changed(loaded.cell_of(record), changes)
  }

  (filters, oversized) = following.follow_filters(before, changes)
  proof following_mends(loaded, request, mapping, changes, filters, oversized)

  var plan = Plan { olds, mapping, created, moves: moved, filters, oversized, refusals: [] }
  plan.refusals = plans.refusals_for(plan, held, before.is_unique, asked, existing)
  if not loaded.would_lack.is_empty() { plan.refusals.push(:required) }

  // With no refusal, `following_mends` covers every correction. This makes the proof much quicker.
  prove if plan.refusals.is_empty() {
    plan.oversized.is_empty() and every words, _ in request.read_as {
      plan.mapping.outcomes.get(Value.text(words)) is some(:becomes(_))
    }
  }

  Cleanup {
    plan,
    held,
    removed_choices: before.choices.filter(label => request.names_old(label)),
    dismissed: request.dismissed(loaded.waiting),
  }
}

fn held_after(held: Map<Uuid, Value>, moved: Moves) -> Map<Uuid, Value> {
  claim every record: Uuid {
    result.get(record)
      == if moved.converted.has(record) or moved.set_aside.has(record) {
        moved.converted.get(record)
      } else {
        held.get(record)
      }
  }

  var after = held.filter((record, _) => not moved.set_aside.has(record))
  for record, value in moved.converted { after[record] = value }
  after
}

fn changes_of(named: Set<Cell>, mapping: Mapping, link_names: LinkNames) -> Changes {
  claim every cell: Cell { result.has(cell) == named.has(cell) }
  claim every cell, new in result { is_read_as(wording(cell, link_names), new, mapping) }

  var changes = Changes()
  for cell in named {
    changes[cell] = moves.after(:holds(:text(cleanup_requests.words_of(cell, link_names))), mapping)
  }

  changes
}

// ## What the claims say

// It names nothing but words that a view or a rule lists as set aside. Such a request never fails,
// so any of those can be mended.
spec fn only_mends(request: Request, before: Before) -> Bool {
  request.set_aside.is_empty()
    and request.dismiss.is_empty()
    and every words, _ in request.read_as { cleanup_requests.is_listed_aside(words, before) }
}

// A value or an item that isn't named is left alone.
spec fn leaves_the_rest_alone(cleanup: Cleanup, loaded: Loaded, request: Request) -> Bool {
  every record: Uuid {
    if not is_named(loaded.cell_of(record), loaded, request) {
      not cleanup.plan.moves.converted.has(record)
        and not cleanup.plan.moves.set_aside.has(record)
        and cleanup.held.get(record) == loaded.before.held.get(record)
    }
  }
}

// One that's named is either converted or kept word for word.
spec fn loses_no_named_value(cleanup: Cleanup, loaded: Loaded, request: Request) -> Bool {
  every record: Uuid {
    if is_named(loaded.cell_of(record), loaded, request) {
      moves.is_accounted_for(
        cleanup.plan.moves,
        record,
        :text(wording(loaded.cell_of(record), loaded.before.link_names)),
        cleanup.plan.mapping,
      ) and cleanup.held.get(record) == cleanup.plan.moves.converted.get(record)
    }
  }
}

// Just the named choices are removed, and just the named items are dismissed.
spec fn removes_just_whats_named(cleanup: Cleanup, loaded: Loaded, request: Request) -> Bool {
  (every label: Text {
    cleanup.removed_choices.has(label)
      == (loaded.before.choices.has(label) and is_named(:holds(:choice(label)), loaded, request))
  })
    and every record: Uuid {
      cleanup.dismissed.has(record)
        == (loaded.waiting.get(record) is some(kept) and request.dismiss.has(kept.words))
    }
}

// The plan's old values are the named words, as texts.
spec fn has_just_the_named_words(plan: Plan, loaded: Loaded, request: Request) -> Bool {
  (every cell: Cell {
    if is_named(cell, loaded, request) {
      any each in plan.olds { each.words == wording(cell, loaded.before.link_names) }
    }
  })
    and every each in plan.olds {
      each.value == :text(each.words) and any cell: Cell {
        is_named(cell, loaded, request) and each.words == wording(cell, loaded.before.link_names)
      }
    }
}

// No record is left with a choice that's gone.
spec fn leaves_no_removed_choice(cleanup: Cleanup) -> Bool {
  every _, value in cleanup.held {
    if value is :choice(label) and cleanup.removed_choices.has(label) {
      cleanup.plan.created.has(value)
    }
  }
}

// Each filter that still fits its quota follows what became of the named cells.
spec fn lists_follow_the_values(plan: Plan, loaded: Loaded, request: Request) -> Bool {
  any changes: Changes {
    are_changes_of(changes, loaded, request, plan.mapping)
      and following.filters_follow(loaded.before, plan.filters, plan.oversized, changes)
  }
}

// A record that passed a `one_of` still does, unless its item was dismissed.
spec fn no_one_of_loses_a_record(cleanup: Cleanup, loaded: Loaded) -> Bool {
  every id, filter in loaded.before.filters {
    every record: Uuid {
      cleanup.dismissed.has(record)
        or still_passes(
          filter,
          following.saved_filter(id, filter, cleanup.plan.filters),
          loaded.before.field_id,
          loaded.cell_of(record),
          cell_after(record, loaded, cleanup.plan.moves),
        )
    }
  }
}

// Each list that had corrected words as set aside has what they become instead.
spec fn mends_each_list(plan: Plan, before: Before, request: Request) -> Bool {
  every id, filter in before.filters {
    every words, _ in request.read_as {
      plan.mapping.outcomes.get(Value.text(words)) is some(:becomes(new))
        and is_mended(
          filter,
          following.saved_filter(id, filter, plan.filters),
          before.field_id,
          words,
          new,
        )
    }
  }
}

// Its refusals count all that there would be afterwards, named or not.
spec fn is_rightly_refused(cleanup: Cleanup, loaded: Loaded, request: Request) -> Bool {
  (plan, before) = (cleanup.plan, loaded.before)
  choices_left = before.choices.size - cleanup.removed_choices.size
  plans.has_right_refusals(plan, cleanup.held, before, loaded.kind, request.read_as, choices_left)
    and plan.refusals.has(:required) == not loaded.would_lack.is_empty()
}

// ## Their terms, and a lemma

spec fn is_read_as(words: Text, new: Cell, mapping: Mapping) -> Bool {
  match mapping.outcomes.get(Value.text(words)) {
    some(:becomes(value)) => new == :holds(value)
    else => new == :set_aside(words)
  }
}

spec fn are_changes_of(
  changes: Changes,
  loaded: Loaded,
  request: Request,
  mapping: Mapping,
) -> Bool {
  (every cell: Cell { changes.has(cell) == is_named(cell, loaded, request) })
    and every cell, new in changes {
      is_read_as(wording(cell, loaded.before.link_names), new, mapping)
    }
}

// What a record has afterwards, if its item isn't dismissed.
spec fn cell_after(record: Uuid, loaded: Loaded, moved: Moves) -> Cell {
  if moved.converted.get(record) is some(value) { return :holds(value) }
  if moved.set_aside.get(record) is some(kept) {
    :set_aside(kept.words)
  } else {
    loaded.cell_of(record)
  }
}

spec fn still_passes(
  was: Filter,
  now: Filter,
  field_id: Int,
  old_cell: Cell,
  new_cell: Cell,
) -> Bool {
  now.conditions.size == was.conditions.size and every at, each in was.conditions {
    if each.field_id == field_id and each.test is :one_of(cells) and cells.has(old_cell) {
      now.conditions[at].test is :one_of(new_cells) and new_cells.has(new_cell)
    }
  }
}

spec fn is_mended(was: Filter, now: Filter, field_id: Int, words: Text, new: Value) -> Bool {
  now.conditions.size == was.conditions.size and every at, each in was.conditions {
    if each.field_id == field_id
        and each.test is :one_of(cells) | :none_of(cells)
        and cells.has(:set_aside(words)) {
      now.conditions[at].test is :one_of(new_cells) | :none_of(new_cells)
        and new_cells.has(:holds(new))
        and not new_cells.has(:set_aside(words))
    }
  }
}

proof fn following_mends(
  loaded: Loaded,
  request: Request,
  mapping: Mapping,
  changes: Changes,
  filters: Map<FilterId, Rewritten>,
  oversized: [FilterId],
) {
  require are_changes_of(changes, loaded, request, mapping)
  require following.filters_follow(loaded.before, filters, oversized, changes)

  claim every id, filter in loaded.before.filters {
    every words, _ in request.read_as {
      if oversized.is_empty() and mapping.outcomes.get(Value.text(words)) is some(:becomes(new)) {
        is_mended(
          filter,
          following.saved_filter(id, filter, filters),
          loaded.before.field_id,
          words,
          new,
        )
      }
    }
  }

  prove every words, _ in request.read_as {
    if mapping.outcomes.get(Value.text(words)) is some(:becomes(new)) {
      (not cleanup_requests.is_listed_aside(words, loaded.before)
          or changes.get(Cell.set_aside(words)) == some(:holds(new)))
        and every _, cell in changes { cell != :set_aside(words) }
    }
  }
}
