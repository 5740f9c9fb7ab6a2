// The conditions that views and rules are made of. filters.stet turns the same ones into SQL.
import json { Json }
import unicode
import ./values { LinkNames, Value }

// What one record has in one field. A value that a conversion set aside still belongs to its
// record, so the field isn't empty, and a condition can name the value by its words.
pub type Cell = empty | holds(Value) | set_aside(Text)

pub type Test =
  | one_of(List<Cell>)
  | none_of(List<Cell>)
  | contains(Text)
  | at_least(Value)
  | at_most(Value)

pub data Condition { field_id: Int, test: Test }

// A record passes a filter if it passes all of its conditions.
pub data Filter { conditions: List<Condition> }
pub Filter is Json { is_saved = true }

pub const max_conditions = 10
pub const max_stored_bytes = 131_072

pub fn Filter.fits_quota(self) -> Bool {
  @conditions.size <= max_conditions and json.encode(self).size <= max_stored_bytes
}

// The size of {"set_aside":""}. That's the shortest JSON that's stored around any entry's words.
const least_wrapping = 16

// An entry of a list takes at least this much of that quota, which is quick to work out.
pub fn least_bytes(cell: Cell) -> Int {
  match cell {
    :empty => 0
    :holds(:text(words) | :choice(words)) | :set_aside(words) => least_wrapping + words.size
    :holds(_) => least_wrapping
  }
}

// A search for part of a text ignores case, and how accents were typed.
pub fn folded(text: Str) -> Text { unicode.nfc(unicode.fold_full(text)) }

// What a search looks in: a text, a choice's label, or the name of a linked record.
pub fn searched_words(cell: Cell, link_names: LinkNames) -> Text? {
  match cell {
    :holds(value) if value is :text(_) | :choice(_) | :link(_) => value.words(link_names)
    else => none
  }
}

// `cells` goes by field id, and leaves out the fields that are empty. `link_names` has to cover the
// links that are searched.
pub fn Filter.matches(self, cells: Map<Int, Cell>, link_names: LinkNames) -> Bool {
  @conditions.all(condition => {
    condition.test.matches(cells.get(condition.field_id) else :empty, link_names)
  })
}

pub fn Test.matches(self, cell: Cell, link_names: LinkNames) -> Bool {
  match self {
    :one_of(cells) => cells.has(cell)
    :none_of(cells) => not cells.has(cell)
    :contains(part) =>
      searched_words(cell, link_names) is some(words) and folded(words).contains(folded(part))
    :at_least(bound) => cell is :holds(value) and is_at_most(bound, value)
    :at_most(bound) => cell is :holds(value) and is_at_most(value, bound)
  }
}

fn is_at_most(low: Value, high: Value) -> Bool {
  match (low, high) {
    (:number(a), :number(b)) => a <= b
    (:date(a), :date(b)) => a <= b
    else => false
  }
}

// The values in the test's list. A range's bound isn't one, since it only says where values stop.
pub fn Test.listed(self) -> List<Value> {
  match self {
    :one_of(cells) | :none_of(cells) => values_in(cells)
    :contains(_) | :at_least(_) | :at_most(_) => []
  }
}

// The words of the {"set_aside": words} entries in its list.
pub fn Test.listed_aside(self) -> List<Text> {
  if self is :one_of(cells) | :none_of(cells) { set_aside_in(cells) } else { [] }
}

// The words that it searches for, if it's a search.
pub fn Test.searched(self) -> List<Text> {
  if self is :contains(part) { [part] } else { [] }
}

pub fn values_in(cells: [Cell]) -> List<Value> {
  claim every value: Value { result.has(value) == cells.has(:holds(value)) }

  cells.filter_map(cell => if cell is :holds(value) { some(value) } else { none })
}

pub fn set_aside_in(cells: [Cell]) -> List<Text> {
  claim every words: Text { result.has(words) == cells.has(:set_aside(words)) }

  cells.filter_map(cell => if cell is :set_aside(words) { some(words) } else { none })
}

// ## What the claims say

// Whether a `one_of` or a `none_of` on this field has this entry.
pub spec fn lists(filter: Filter, field_id: Int, cell: Cell) -> Bool {
  any condition in filter.conditions {
    condition.field_id == field_id
      and condition.test is :one_of(cells) | :none_of(cells)
      and cells.has(cell)
  }
}

pub spec fn searches_for(filter: Filter, field_id: Int, part: Text) -> Bool {
  any condition in filter.conditions {
    condition.field_id == field_id and condition.test is :contains(words) and words == part
  }
}
