// A plan, as the administrator is shown it.
import json { Json }
import uuid { Uuid }
import ./grouping { Reason }
import ./plans { Before, FilterId, FilterKind, Plan, Refusal }
import ./values { Value }

pub data Report {
  refusals: List<Refusal>,
  converted: Int,  // how many records' values
  set_aside: Int,
  groups: List<Group>,
  wont_convert: List<Unconverted>,
  duplicates: List<Duplicate>,
  rewritten: List<RewrittenFilter>,
  oversized: List<FilterId>,
}

pub Report is Json

// `is_new` says whether the conversion creates this choice or record.
pub data Group { becomes: Text, is_new: Bool, spellings: List<Spelling> }
pub data Spelling { words: Text, records: Int }
pub data Unconverted { words: Text, records: Int, reason: Reason }
pub data Duplicate { becomes: Text, record_ids: List<Uuid> }
pub data RewrittenFilter { kind: FilterKind, id: Int, is_frozen: Bool }

pub fn of(before: Before, plan: Plan) -> Report {
  var spellings = Map<Value, List<Spelling>>(), wont_convert = List<Unconverted>()
  for each in plan.olds {
    (words, records) = (each.words, each.records)
    match plan.mapping.outcome_of(each.value) {
      :becomes(value) => spellings.get_or_insert(value, []).push(Spelling { words, records })
      :set_aside(reason) => wont_convert.push(Unconverted { words, records, reason })
    }
  }

  Report {
    refusals: plan.refusals,
    converted: plan.moves.converted.size,
    set_aside: plan.moves.set_aside.size,
    groups: spellings.map((value, its_spellings) => Group {
      becomes: new_words(value, before, plan),
      is_new: plan.created.has(value),
      spellings: its_spellings,
    }),
    wont_convert,
    duplicates: if before.is_unique { duplicates(before, plan) } else { [] },
    rewritten: plan.filters.map((id, rewritten) => {
      RewrittenFilter { kind: id.kind, id: id.id, is_frozen: rewritten.is_frozen }
    }),
    oversized: plan.oversized,
  }
}

fn new_words(value: Value, before: Before, plan: Plan) -> Text {
  plan.created.get(value) else value.words(before.link_targets)
}

fn duplicates(before: Before, plan: Plan) -> List<Duplicate> {
  var holders = Map<Value, List<Uuid>>()
  for record, value in plan.moves.converted { holders.get_or_insert(value, []).push(record) }
  holders.retain((_, record_ids) => record_ids.size > 1)
  holders.map((value, record_ids) => Duplicate {
    becomes: new_words(value, before, plan),
    record_ids,
  })
}
