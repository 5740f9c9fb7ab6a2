// Moves each record's value through a conversion or a cleanup. The claims here hold whatever
// grouping.stet decided.
import uuid { Uuid }
import ./conditions { Cell }
import ./grouping { Outcome, Reason }
import ./values { LinkNames, Value }

// What each old value becomes. `old_names` has the names of the records that old links point at.
pub data Mapping { outcomes: Map<Value, Outcome>, old_names: LinkNames }

pub data Kept { words: Text, reason: Reason }

// Both go by the record's id.
pub data Moves { converted: Map<Uuid, Value>, set_aside: Map<Uuid, Kept> }

pub fn Mapping.outcome_of(self, value: Value) -> Outcome {
  @outcomes.get(value) else panic("every old value was grouped")
}

pub fn move_all(held: Map<Uuid, Value>, mapping: Mapping) -> Moves {
  // Each old value is either converted or kept word for word.
  claim every record, value in held { is_accounted_for(result, record, value, mapping) }

  // A record that had no value doesn't get one.
  claim every record: Uuid {
    if not held.has(record) {
      not result.converted.has(record) and not result.set_aside.has(record)
    }
  }

  var moves = Moves { converted: Map(), set_aside: Map() }
  for record, value in held {
    invariant every done, its_value in held {
      _rest.has(done) or is_accounted_for(moves, done, its_value, mapping)
    }

    invariant every other: Uuid {
      if _rest.has(other) or not held.has(other) {
        not moves.converted.has(other) and not moves.set_aside.has(other)
      }
    }

    match mapping.outcome_of(value) {
      :becomes(new_value) => moves.converted[record] = new_value
      :set_aside(reason) => {
        moves.set_aside[record] = Kept { words: value.words(mapping.old_names), reason }
      }
    }
  }

  moves
}

// What a record has afterwards, if it had `cell` before. A value that was already set aside stays
// there.
pub fn after(cell: Cell, mapping: Mapping) -> Cell {
  // So a field that's required is never left empty.
  claim (result is :empty) == (cell is :empty)

  // It's what `move_all` gives the record.
  claim match cell {
    :holds(value) => is_after(result, value, mapping)
    :empty | :set_aside(_) => result == cell
  }

  :holds(value) = cell else return cell
  match mapping.outcome_of(value) {
    :becomes(new_value) => :holds(new_value)
    :set_aside(_) => :set_aside(value.words(mapping.old_names))
  }
}

pub fn has_duplicates(converted: Map<Uuid, Value>) -> Bool {
  claim result == not are_distinct(converted)

  var holders = Map<Value, Uuid>()
  for record, value in converted {
    invariant every seen, holder in holders {
      converted.get(holder) == some(seen) and not _rest.has(holder)
    }

    invariant every done, its_value in converted {
      _rest.has(done) or holders.get(its_value) == some(done)
    }

    if holders.has(value) { return true }
    holders[value] = record
  }

  false
}

// ## What the claims say

pub spec fn is_accounted_for(
  moves: Moves,
  record: Uuid,
  old_value: Value,
  mapping: Mapping,
) -> Bool {
  match mapping.outcomes.get(old_value) {
    some(:becomes(new_value)) => {
      moves.converted.get(record) == some(new_value) and not moves.set_aside.has(record)
    }
    some(:set_aside(_)) => {
      not moves.converted.has(record)
        and moves.set_aside.get(record) is some(kept)
        and is_word_for_word(kept.words, old_value, mapping.old_names)
    }
    none => false
  }
}

pub spec fn is_after(new: Cell, value: Value, mapping: Mapping) -> Bool {
  match mapping.outcomes.get(value) {
    some(:becomes(new_value)) => new == :holds(new_value)
    else => new is :set_aside(words) and is_word_for_word(words, value, mapping.old_names)
  }
}

pub spec fn is_word_for_word(kept: Text, value: Value, link_names: LinkNames) -> Bool {
  match value {
    :text(text) | :choice(text) => kept == text
    :link(id) => link_names.get(id) == some(kept)
    :number(_) | :date(_) => kept == value.stored()
  }
}

pub spec fn are_distinct(converted: Map<Uuid, Value>) -> Bool {
  every one, value in converted {
    every other, other_value in converted { one == other or value != other_value }
  }
}
