// Decides which searches a conversion can keep. One that's kept looks in the new words, which may
// give a record another answer: its value may have been set aside, corrected or respelled.
import uuid { Uuid }
import ./conditions { Test }
import ./moves { Mapping }
import ./values { LinkNames, Value }

// Those of `parts` that can still be searched for. `new_names` has the names of the records that
// the new links point at.
pub fn kept(
  parts: Set<Text>,
  held: Map<Uuid, Value>,
  mapping: Mapping,
  new_names: LinkNames,
) -> Set<Text> {
  claim every part: Text {
    result.has(part) == (parts.has(part) and finds_the_same(part, held, mapping, new_names))
  }

  if parts.is_empty() { return Set() }
  in_use = Set.of(held.values())
  all = mapping.outcomes.map((value, _) => Wording(value, in_use.has(value), mapping, new_names))
  parts.filter(part => can_keep(conditions.folded(part), all))
}

// An old value's folded words, before and after. Hundreds of views may search one field, so each
// value's are only worked out once.
data Wording { is_held: Bool, before: Text?, becomes: Value?, after: Text? }

fn Wording.new(value: Value, is_held: Bool, mapping: Mapping, new_names: LinkNames) -> Wording {
  before: Text? = mapping.folded.get(value)
  :becomes(new) = mapping.outcome_of(value)
    else return Wording { is_held, before, becomes: none, after: none }
  after = conditions.searched_words(:holds(new), new_names).map(words => conditions.folded(words))
  Wording { is_held, before, becomes: new, after }
}

fn Wording.keeps_its_answer(self, wanted: Str) -> Bool {
  (@before is some(words) and words.contains(wanted))
    == (@after is some(new_words) and new_words.contains(wanted))
}

fn can_keep(wanted: Str, all: [Wording]) -> Bool {
  var regrouped = Set<Value>()
  for each in all {
    if each.is_held and not each.keeps_its_answer(wanted) {
      regrouped.add(each.becomes else return false)
    }
  }

  regrouped.is_empty()
    or Set.of(all.filter_map(each => if each.keeps_its_answer(wanted) {
      each.becomes
    } else {
      none
    })).has_all(regrouped)
}

// ## What the claims say

// Each record gets the same answer as before, unless its value is grouped with one that already had
// the new answer.
pub spec fn finds_the_same(
  part: Text,
  held: Map<Uuid, Value>,
  mapping: Mapping,
  new_names: LinkNames,
) -> Bool {
  every _, value in held {
    keeps_its_answer(part, value, mapping, new_names)
      or (mapping.outcomes.get(value) is some(:becomes(new))
        and any other, outcome in mapping.outcomes {
          outcome == :becomes(new) and keeps_its_answer(part, other, mapping, new_names)
        })
  }
}

spec fn keeps_its_answer(part: Text, value: Value, mapping: Mapping, new_names: LinkNames) -> Bool {
  Test.contains(part).matches(:holds(value), mapping.old_names)
    == (mapping.outcomes.get(value) is some(:becomes(new))
      and Test.contains(part).matches(:holds(new), new_names))
}
