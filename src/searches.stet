// Decides which searches a conversion can keep. One that's kept looks in the new words, which may
// give a record another answer: its value may have been set aside, corrected or respelled.
import uuid { Uuid }
import ./conditions { Test }
import ./moves { Mapping }
import ./values { LinkNames, Value }

// A mapping, with each old value's words as a search compares them. Folding is slow, and hundreds
// of views may search one field, so a conversion does it once.
pub type FoldedMapping { pub readonly mapping: read Mapping, pub readonly words: Map<Value, Text> }
  claim every value, _ in @mapping.outcomes {
    if value is :text(_) | :choice(_) | :link(_) { @words.has(value) }
  }
  claim every value, folded in @words {
    @mapping.outcomes.has(value) and is_folded(folded, value, @mapping.old_names)
  }

pub fn FoldedMapping.new(mapping: Mapping) -> FoldedMapping {
  claim identical(result.mapping, mapping)

  var words = Map<Value, Text>()
  for value, _ in mapping.outcomes {
    if conditions.searched_words(:holds(value), mapping.old_names) is some(searched) {
      words[value] = conditions.folded(searched)
    }
  }

  FoldedMapping { mapping, words }
}

// Those of `parts` that can still be searched for. `new_names` has the names of the records that
// the new links point at.
pub fn kept(
  parts: Set<Text>,
  held: Map<Uuid, Value>,
  folded: FoldedMapping,
  new_names: LinkNames,
) -> Set<Text> {
  proved require every _, value in held { folded.mapping.outcomes.has(value) }

  claim every part: Text {
    result.has(part) == (parts.has(part) and is_safe_to_keep(part, held, folded.mapping, new_names))
  }

  if parts.is_empty() { return Set() }
  all = wordings(held, folded, new_names)
  var found = Set<Text>()
  for part in parts {
    invariant every done: Text {
      found.has(done)
        == (parts.has(done)
          and not _rest.has(done)
          and is_safe_to_keep(done, held, folded.mapping, new_names))
    }

    wanted = conditions.folded(part)
    prove every value, each in all {
      each.keeps_its_answer(wanted) == keeps_its_answer(part, value, folded.mapping, new_names)
        and each.was_found(wanted)
          == Test.contains(part).matches(:holds(value), folded.mapping.old_names)
    }

    is_kept = can_keep(wanted, all)
    prove if is_kept { is_safe_to_keep(part, held, folded.mapping, new_names) }
    prove if is_safe_to_keep(part, held, folded.mapping, new_names) { is_kept }
    if is_kept { found.add(part) }
  }

  found
}

fn wordings(
  held: Map<Uuid, Value>,
  folded: FoldedMapping,
  new_names: LinkNames,
) -> Map<Value, Wording> {
  claim every value, _ in folded.mapping.outcomes { result.has(value) }
  claim every value, each in result {
    folded.mapping.outcomes.has(value)
      and each.describes(value, folded, new_names)
      and each.is_held == any _, one in held { one == value }
  }

  in_use = Set.of(held.values())
  var all = Map<Value, Wording>()
  for value, _ in folded.mapping.outcomes {
    all[value] = Wording(value, in_use.has(value), folded, new_names)
  }

  all
}

// An old value's folded words, before and after. Hundreds of views may search one field, so each
// value's are only worked out once.
data Wording { is_held: Bool, before: Text?, becomes: Value?, after: Text? }

fn Wording.new(
  value: Value,
  is_held: Bool,
  folded: FoldedMapping,
  new_names: LinkNames,
) -> Wording {
  claim result.is_held == is_held and result.describes(value, folded, new_names)

  before: Text? = folded.words.get(value)
  :becomes(new) = folded.mapping.outcome_of(value)
    else return Wording { is_held, before, becomes: none, after: none }
  after = conditions.searched_words(:holds(new), new_names).map(words => conditions.folded(words))
  Wording { is_held, before, becomes: new, after }
}

fn Wording.was_found(self, wanted: Str) -> Bool {
  @before is some(words) and words.contains(wanted)
}

// Whether the search finds it afterwards just if it did before.
fn Wording.keeps_its_answer(self, wanted: Str) -> Bool {
  @was_found(wanted) == (@after is some(words) and words.contains(wanted))
}

// `is_safe_to_keep`, in a pass or two over the wordings.
fn can_keep(wanted: Str, all: Map<Value, Wording>) -> Bool {
  claim result == every _, each in all {
    not each.is_held
      or each.keeps_its_answer(wanted)
      or (not each.was_found(wanted)
        and each.becomes is some(new)
        and has_spelling_that_keeps_its_answer(new, wanted, all))
  }

  // The new values of the records that the search would gain.
  var gained = Set<Value>()
  for _, each in all {
    invariant every value, done in all {
      _rest.has(value)
        or not done.is_held
        or done.keeps_its_answer(wanted)
        or (not done.was_found(wanted) and done.becomes is some(new) and gained.has(new))
    }

    invariant every new in gained {
      any _, done in all {
        done.is_held and not done.keeps_its_answer(wanted) and done.becomes == some(new)
      }
    }

    if each.is_held and not each.keeps_its_answer(wanted) {
      if each.was_found(wanted) { return false }
      gained.add(each.becomes else return false)
    }
  }

  gained.is_empty() or values_that_keep_an_answer(wanted, all).has_all(gained)
}

// The new values of the old ones that keep their answer.
fn values_that_keep_an_answer(wanted: Str, all: Map<Value, Wording>) -> Set<Value> {
  claim every new: Value {
    result.has(new) == has_spelling_that_keeps_its_answer(new, wanted, all)
  }

  var found = Set<Value>()
  for _, each in all {
    if each.becomes is some(new) and each.keeps_its_answer(wanted) { found.add(new) }
  }

  found
}

// ## What the claims say

// The search loses no record. It may gain one, but only if that record's value is grouped with a
// spelling that it already found.
pub spec fn is_safe_to_keep(
  part: Text,
  held: Map<Uuid, Value>,
  mapping: Mapping,
  new_names: LinkNames,
) -> Bool {
  every _, value in held {
    keeps_its_answer(part, value, mapping, new_names)
      or (not Test.contains(part).matches(:holds(value), mapping.old_names)
        and mapping.outcomes.get(value) is some(:becomes(new))
        and any other, outcome in mapping.outcomes {
          outcome == :becomes(new) and keeps_its_answer(part, other, mapping, new_names)
        })
  }
}

spec fn keeps_its_answer(part: Text, value: Value, mapping: Mapping, new_names: LinkNames) -> Bool {
  Test.contains(part).matches(:holds(value), mapping.old_names)
    == (mapping.outcomes.get(value) is some(:becomes(new))
      and Test.contains(part).matches(:holds(new), new_names))
}

spec fn Wording.describes(self, value: Value, folded: FoldedMapping, new_names: LinkNames) -> Bool {
  @before == folded.words.get(value) and match folded.mapping.outcomes.get(value) {
    some(:becomes(new)) => @becomes == some(new) and match @after {
      some(words) => is_folded(words, new, new_names)
      none => new is :number(_) | :date(_)
    }
    else => @becomes is none and @after is none
  }
}

spec fn has_spelling_that_keeps_its_answer(
  new: Value,
  wanted: Str,
  all: Map<Value, Wording>,
) -> Bool {
  any _, each in all { each.becomes == some(new) and each.keeps_its_answer(wanted) }
}

pub spec fn is_folded(folded: Text, value: Value, link_names: LinkNames) -> Bool {
  conditions.searched_words(:holds(value), link_names) returns _
    and conditions.searched_words(:holds(value), link_names) is some(words)
    and conditions.folded(words) returns _
    and folded == conditions.folded(words)
}
