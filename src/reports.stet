// A plan, as the administrator is shown it.
import json { Json }
import uuid { Uuid }
import ./cleanup_plans { Cleanup }
import ./cleanup_requests { Loaded }
import ./grouping { OldValue, Reason }
import ./moves
import ./plans { Before, FilterId, FilterKind, Plan, Refusal }
import ./values { Value }

pub data Report {
  refusals: List<Refusal>,
  converted: Int,  // how many records' values
  set_aside: Int,
  groups: List<Group>,
  wont_convert: List<Unconverted>,
  duplicates: List<Duplicate>,
  rewritten: List<RewrittenFilter>,
  oversized: List<FilterId>,

  // Only a cleanup's report has these.
  dismissed: Int? = none,
  would_lack: List<Uuid>? = none,
}

pub Report is Json

// `is_new` says whether the conversion creates this choice or record.
pub data Group { becomes: Text, is_new: Bool, spellings: List<Spelling> }
pub data Spelling { words: Text, records: Int }
pub data Unconverted { words: Text, records: Int, reason: Reason }
pub data Duplicate { becomes: Text, record_ids: List<Uuid> }
pub data RewrittenFilter { kind: FilterKind, id: Int, is_frozen: Bool }

pub fn of(before: Before, plan: Plan) -> Report {
  claim result.refusals == plan.refusals and result.oversized == plan.oversized
  claim result.converted == plan.moves.converted.size
  claim result.set_aside == plan.moves.set_aside.size
  claim lists_groups(result.groups, before, plan)
  claim lists_unconverted(result.wont_convert, plan)

  // No old value is listed twice.
  claim result.groups.sum(group => group.spellings.size) + result.wont_convert.size
    == plan.olds.size

  claim if before.is_unique {
    lists_duplicates(result.duplicates, plan.moves.converted, before, plan)
  } else {
    result.duplicates.is_empty()
  }

  // It lists the views and rules that the plan rewrites, and says which of them it freezes.
  claim result.rewritten.size == plan.filters.size and every id, rewritten in plan.filters {
    result.rewritten.has(RewrittenFilter {
      kind: id.kind,
      id: id.id,
      is_frozen: rewritten.is_frozen,
    })
  }

  Report {
    refusals: plan.refusals,
    converted: plan.moves.converted.size,
    set_aside: plan.moves.set_aside.size,
    groups: groups(before, plan),
    wont_convert: unconverted(plan),
    duplicates: if before.is_unique { duplicates(plan.moves.converted, before, plan) } else { [] },
    rewritten: plan.filters.map((id, rewritten) => {
      RewrittenFilter { kind: id.kind, id: id.id, is_frozen: rewritten.is_frozen }
    }),
    oversized: plan.oversized,
  }
}

// Values that a cleanup doesn't name can be among its duplicates.
pub fn of_cleanup(loaded: Loaded, cleanup: Cleanup) -> Report {
  claim result.refusals == cleanup.plan.refusals and result.oversized == cleanup.plan.oversized
  claim result.converted == cleanup.plan.moves.converted.size
  claim result.set_aside == cleanup.plan.moves.set_aside.size
  claim result.dismissed is some(count) and count == cleanup.dismissed.size
  claim result.would_lack is some(ids) and ids == loaded.would_lack
  claim lists_groups(result.groups, loaded.before, cleanup.plan)
  claim lists_unconverted(result.wont_convert, cleanup.plan)
  claim if loaded.before.is_unique {
    lists_duplicates(result.duplicates, cleanup.held, loaded.before, cleanup.plan)
  } else {
    result.duplicates.is_empty()
  }

  before = loaded.before
  Report {
    ..of(before, cleanup.plan),
    duplicates: if before.is_unique { duplicates(cleanup.held, before, cleanup.plan) } else { [] },
    dismissed: cleanup.dismissed.size,
    would_lack: loaded.would_lack,
  }
}

fn groups(before: Before, plan: Plan) -> List<Group> {
  claim lists_groups(result, before, plan)
  claim result.sum(group => group.spellings.size)
    == plan.olds.count(each => is_converted(each, plan))

  var spellings = Map<Value, List<Spelling>>()
  for at, each in plan.olds {
    invariant every value: Value {
      (spellings.get(value) else []) == spellings_of(value, plan.olds[..at], plan)
    }

    invariant spellings.entry_list().sum(entry => entry.value.size)
      == plan.olds[..at].count(done => is_converted(done, plan))
    invariant every _, listed in spellings { not listed.is_empty() }
    invariant every done in plan.olds[..at] {
      if plan.mapping.outcomes.get(done.value) is some(:becomes(value)) { spellings.has(value) }
    }

    if plan.mapping.outcome_of(each.value) is :becomes(value) {
      spellings.get_or_insert(value, []).push(Spelling { words: each.words, records: each.records })
    }
  }

  spellings.map((value, its_spellings) => Group {
    becomes: new_words(value, before, plan),
    is_new: plan.created.has(value),
    spellings: its_spellings,
  })
}

fn unconverted(plan: Plan) -> List<Unconverted> {
  claim lists_unconverted(result, plan)
  claim result.size + plan.olds.count(each => is_converted(each, plan)) == plan.olds.size

  var listed = List<Unconverted>()
  for each in plan.olds {
    if plan.mapping.outcome_of(each.value) is :set_aside(reason) {
      listed.push(Unconverted { words: each.words, records: each.records, reason })
    }
  }

  listed
}

fn new_words(value: Value, before: Before, plan: Plan) -> Text {
  plan.created.get(value) else value.words(before.link_targets)
}

// `held` is all that the field will hold.
fn duplicates(held: Map<Uuid, Value>, before: Before, plan: Plan) -> List<Duplicate> {
  claim lists_duplicates(result, held, before, plan)

  var holders = Map<Value, List<Uuid>>()
  for record, value in held {
    invariant every its_value, ids in holders {
      ids.all_distinct(id => id)
        and every id in ids { held.get(id) == some(its_value) and not _rest.has(id) }
    }

    invariant every done, its_value in held {
      _rest.has(done) or (holders.get(its_value) is some(ids) and ids.has(done))
    }

    holders.get_or_insert(value, []).push(record)
  }

  holders.retain((_, record_ids) => record_ids.size > 1)
  holders.map((value, record_ids) => Duplicate {
    becomes: new_words(value, before, plan),
    record_ids,
  })
}

// ## What the claims say

spec fn is_converted(each: OldValue, plan: Plan) -> Bool {
  plan.mapping.outcomes.get(each.value) is some(:becomes(_))
}

spec fn is_name_of(name: Text, value: Value, before: Before, plan: Plan) -> Bool {
  match plan.created.get(value) {
    some(new_name) => name == new_name
    none => moves.is_word_for_word(name, value, before.link_targets)
  }
}

spec fn spellings_of(value: Value, olds: [OldValue], plan: Plan) -> [Spelling] {
  olds
    .filter(each => plan.mapping.outcomes.get(each.value) is some(:becomes(new)) and new == value)
    .map(each => Spelling { words: each.words, records: each.records })
}

spec fn is_group_of(group: Group, value: Value, before: Before, plan: Plan) -> Bool {
  is_name_of(group.becomes, value, before, plan)
    and group.is_new == plan.created.has(value)
    and group.spellings == spellings_of(value, plan.olds, plan)
}

// Each new value has a group with just the spellings that become it, and there are no other groups.
spec fn lists_groups(groups: [Group], before: Before, plan: Plan) -> Bool {
  (every each in plan.olds {
    if plan.mapping.outcomes.get(each.value) is some(:becomes(value)) {
      any group in groups { is_group_of(group, value, before, plan) }
    }
  })
    and every group in groups {
      not group.spellings.is_empty()
        and any value: Value { is_group_of(group, value, before, plan) }
    }
}

spec fn lists_unconverted(listed: [Unconverted], plan: Plan) -> Bool {
  listed == plan.olds.flat_map(each => match plan.mapping.outcomes.get(each.value) {
    some(:set_aside(reason)) => [Unconverted { words: each.words, records: each.records, reason }]
    else => []
  })
}

// Any two records that get the same value are listed together, and no others are.
spec fn lists_duplicates(
  listed: [Duplicate],
  held: Map<Uuid, Value>,
  before: Before,
  plan: Plan,
) -> Bool {
  (every one, value in held {
    every other, other_value in held {
      if one != other and value == other_value {
        any entry in listed { entry.record_ids.has(one) and entry.record_ids.has(other) }
      }
    }
  })
    and every entry in listed {
      entry.record_ids.size > 1
        and entry.record_ids.all_distinct(id => id)
        and held.get(entry.record_ids[0]) is some(value)
        and is_name_of(entry.becomes, value, before, plan)
        and every id in entry.record_ids { held.get(id) == some(value) }
    }
}
