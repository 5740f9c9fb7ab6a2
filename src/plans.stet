// What the plans of conversions and cleanups share, so an edit here affects both. A plan is all
// that would change, and is worked out without touching the database. A preview shows it, and the
// real request saves it. conversion_plans.stet and cleanup_plans.stet each make their own.
import error
import json { Json }
import sql { Row }
import uuid { Uuid }
import ./conditions { Filter, Test }
import ./grouping { Existing, Instructions, OldValue }
import ./moves { Mapping, Moves }
import ./names { Name }
import ./quotas
import ./values { Kind, LinkNames, Value }

pub type FilterKind = view | rule
pub FilterKind is Row

pub data FilterId is Json { kind: FilterKind, id: Int }

// `is_frozen` says whether a search or a range became a list, which won't have the values that are
// added later.
pub data Rewritten { filter: Filter, is_frozen: Bool }

// A field as it is before a conversion or a cleanup.
pub data Before {
  field_id: Int,
  is_unique: Bool,
  held: Map<Uuid, Value>,          // by record id
  choices: List<Text>,             // by their labels, even those that no record holds
  link_names: LinkNames,           // for the links that it holds, or that its filters name
  filters: Map<FilterId, Filter>,  // those that test this field
  link_targets: LinkNames,         // the records that the new kind could link to
}

// All that `pick` finds in the tests that the views and rules have of this field.
pub fn Before.gather<T: Key + Copy>(self, pick: pure fn(Test) -> List<T>) -> Set<T> {
  claim every item: T {
    result.has(item) == any _, filter in @filters {
      any each in filter.conditions { each.field_id == @field_id and pick(each.test).has(item) }
    }
  }

  var found = Set<T>()
  for _, filter in @filters {
    invariant every item: T {
      found.has(item) == any id, done in @filters {
        not _rest.has(id) and any each in done.conditions {
          each.field_id == @field_id and pick(each.test).has(item)
        }
      }
    }

    spec earlier = found
    for at, condition in filter.conditions {
      invariant every item: T {
        found.has(item)
          == (earlier.has(item) or any each in filter.conditions[..at] {
            each.field_id == @field_id and pick(each.test).has(item)
          })
      }

      if condition.field_id == @field_id { found.extend(pick(condition.test)) }
    }
  }

  found
}

pub table Refusal  | message: Str {
  bad_correction   | "Some words in read_as can't be converted."
  duplicates       | "Some records would have the same value in a unique field."
  too_many_targets | "It would create more choices or records than are allowed."
  filter_too_large | "A view or a rule would grow too large."
  required         | "Some records would lack a required field."  // only for a cleanup
}

pub Refusal is Json

// A plan that has a refusal can be shown, but not saved.
pub data Plan {
  olds: List<OldValue>,
  mapping: Mapping,
  created: Map<Value, Text>,
  moves: Moves,
  filters: Map<FilterId, Rewritten>,
  oversized: List<FilterId>,
  refusals: List<Refusal>,
}

// ## Old values

// In order of their words.
pub fn distinct_values(before: Before) -> List<OldValue> {
  claim lists_each_value(result, before)

  var counts = count_holders(before.held)
  spec held_counts = counts

  // These are converted even if no record holds them.
  var listed = before.gather(test => test.listed())
  listed.extend(before.choices.map(label => Value.choice(label)))
  prove every value: Value { listed.has(value) == is_listed(value, before) }
  for value in listed {
    invariant every counted, count in counts {
      count == (held_counts.get(counted) else 0)
        and (held_counts.has(counted) or listed.has(counted))
    }

    invariant every counted, _ in held_counts { counts.has(counted) }
    invariant every done in listed { _rest.has(done) or counts.has(done) }

    _ = counts.get_or_insert(value, 0)
  }

  var olds = counts.map((value, records) => {
    OldValue { value, words: value.words(before.link_names), records }
  })

  prove olds.all_distinct(each => each.value)
  spec unsorted = olds
  olds.sort_by(each => each.words[..])
  proof permutation_distinct(olds, unsorted, each => each.value)
  olds
}

pub fn count_holders(held: Map<Uuid, Value>) -> Map<Value, Int> {
  claim every value: Value { (result.get(value) else 0) == holders_of(value, held) }
  claim every _, value in held { result.has(value) }
  claim every _, count in result { count > 0 }

  var counts = Map<Value, Int>()
  for _, value in held {
    invariant every counted: Value {
      (counts.get(counted) else 0) + _rest.entry_list().count(entry => entry.value == counted)
        == holders_of(counted, held)
    }

    counts.increment(value)
  }

  counts
}

// ## Refusals

// Those that either kind of plan can get, in the order that they're reported. `held` is all that
// the field would hold afterwards.
pub fn refusals_for(
  plan: Plan,
  held: Map<Uuid, Value>,
  is_unique: Bool,
  asked: Instructions,
  existing: Existing,
) -> List<Refusal> {
  var refusals = List<Refusal>()
  if has_bad_correction(asked.read_as, plan) { refusals.push(:bad_correction) }
  if is_unique and moves.has_duplicates(held) { refusals.push(:duplicates) }
  if plan.created.size > room_for_targets(existing, asked.kind) { refusals.push(:too_many_targets) }
  if not plan.oversized.is_empty() { refusals.push(:filter_too_large) }
  refusals
}

// The review list keeps just the old words, so a correction that went there would be forgotten.
fn has_bad_correction(read_as: Map<Text, Name>, plan: Plan) -> Bool {
  plan.olds.any(each => {
    read_as.has(each.words) and plan.mapping.outcome_of(each.value) is :set_aside(_)
  })
}

fn room_for_targets(existing: Existing, kind: Kind) -> Int {
  if kind is :link {
    quotas.records_per_type - existing.records.size
  } else {
    quotas.choices_per_field - existing.choices.size
  }
}

// The 400 for a request that names the same words twice.
pub fn repeated(part: Str) -> error.Error {
  error.with_field(error.bad_request("has words that are in another part too"), part)
}

// ## What the claims say

pub spec fn is_old_value(value: Value, before: Before) -> Bool {
  (any _, held in before.held { held == value }) or is_listed(value, before)
}

// It's one of the field's choices, or a `one_of` or a `none_of` on the field names it.
spec fn is_listed(value: Value, before: Before) -> Bool {
  (value is :choice(label) and before.choices.has(label))
    or any _, filter in before.filters { conditions.lists(filter, before.field_id, :holds(value)) }
}

// The list has each old value just once, with its words and how many records hold it.
pub spec fn lists_each_value(olds: [OldValue], before: Before) -> Bool {
  (every value: Value {
    if is_old_value(value, before) {
      any each in olds { each.value == value }
    }
  })
    and olds.all_distinct(each => each.value)
    and every each in olds {
      is_old_value(each.value, before)
        and moves.is_word_for_word(each.words, each.value, before.link_names)
        and each.records == holders_of(each.value, before.held)
    }
}

pub spec fn holders_of(value: Value, held: Map<Uuid, Value>) -> Int {
  held.entry_list().count(entry => entry.value == value)
}

// Each old value gets the outcome that was asked for. So no record gets a value of another kind, or
// a choice or a link that leads nowhere.
pub spec fn reads_as_asked(plan: Plan, asked: Instructions, existing: Existing) -> Bool {
  (every each in plan.olds {
    plan.mapping.outcomes.get(each.value) is some(outcome)
      and grouping.is_right(outcome, each.words, asked, existing, plan.created)
  })
    and every _, new in plan.moves.converted {
      grouping.is_valid(new, asked.kind, existing, plan.created)
    }
}

// Each of the four shared refusals is there just when it should be, by the quotas in NOTES.md.
// `held` is all that the field would hold, and `choices_left` is how many old choices it keeps.
pub spec fn has_right_refusals(
  plan: Plan,
  held: Map<Uuid, Value>,
  before: Before,
  kind: Kind,
  read_as: Map<Text, Name>,
  choices_left: Int,
) -> Bool {
  has_too_many = if kind is :link {
    before.link_targets.size + plan.created.size > 50_000
  } else {
    choices_left + plan.created.size > 10_000
  }

  refuses_just_bad_corrections(read_as, plan)
    and plan.refusals.has(:duplicates) == (before.is_unique and not moves.are_distinct(held))
    and plan.refusals.has(:too_many_targets) == has_too_many
    and plan.refusals.has(:filter_too_large) == not plan.oversized.is_empty()
}

// Each correction names some old value, and none of those is set aside.
pub spec fn applies_each_correction(read_as: Map<Text, Name>, plan: Plan) -> Bool {
  (every words, _ in read_as {
    any each in plan.olds { each.words == words }
  })
    and every each in plan.olds {
      if read_as.has(each.words) { plan.mapping.outcomes.get(each.value) is some(:becomes(_)) }
    }
}

// `bad_correction` is there just when a correction isn't applied, and then it comes first.
pub spec fn refuses_just_bad_corrections(read_as: Map<Text, Name>, plan: Plan) -> Bool {
  if applies_each_correction(read_as, plan) {
    not plan.refusals.has(:bad_correction)
  } else {
    plan.refusals.first() is some(:bad_correction)
  }
}
