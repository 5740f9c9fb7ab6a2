// The proofs about views and rules are about `Filter.matches`, and the server runs SQL. These tests
// put the same records and filters through both.
import json
import random
import uuid
import server/scenarios { TestClient }
import ./conditions { Cell, Condition, Filter, Test }
import ./scene {
  add_rule, names_in, new_field, new_org, new_record, new_type, new_view, with_server,
}
import ./values { Kind, LinkNames, Number, Value }

with scenarios

// These mean something to SQL, differ only in case or in how they were typed, or sort one way as
// text and another as what they stand for.
table awkward(kind: Kind) -> List<Text> {
  :text   => [
    "a",
    "A",
    " a",
    "ab",
    "%",
    "_",
    "\\",
    "'",
    "\"",
    "\{a,b}",
    "NULL",
    "é",
    "e\u{301}",
    "e",
    "ß",
    "SS",
    "İ",
    "ΟΔΟΣ",
    "σ",
    "🙂",
  ]
  :number => [
    "-9000000000000", "-10", "-9", "-0.5", "0", "0.000001", "9", "10", "10.5",
    "8999999999999.999998", "8999999999999.999999",
  ]
  :date   => ["0001-01-01", "0999-12-31", "1000-01-01", "2027-02-28", "2027-10-01", "9999-12-31"]
  :choice => ["a", "ab", "NULL", "\{a,b}", "\"\\", "E\u{301}", "Maß", "ΟΔΟΣ", "İ%"]
  :link   => ["Attic", "Attic", "a", "_", "E\u{301}", "Maß", "ΟΔΟΣ", "İ%"]  // their records' names
}

// Each of these is also a value of some kind, which it mustn't be taken for.
const kept_words: List<Text> = ["a", "9", "2027-02-28"]

// What has happened to one field of a record. Each but the first two began by being set aside.
type History = empty | holds(Value) | waiting(Text) | dismissed(Text) | replaced(Text, Value)

table cell_after(history: History) -> Cell {
  :empty or :dismissed(_)              => :empty
  :holds(value) or :replaced(_, value) => :holds(value)
  :waiting(words)                      => :set_aside(words)
}

data Stocked { id: Text, name: Text, cells: Map<Int, Cell> }

// Type 1 has a field of each kind, which is named after it. `pools` has their values, in that
// order.
data Office { pools: List<List<Value>>, link_names: LinkNames, records: List<Stocked> }

fn field_id(kind: Kind) -> Int { Int(kind) + 1 }

fn histories(pool: [Value]) -> List<History> {
  var all: List<History> = [:empty, :dismissed("a"), :replaced("9", pool[0])]
  all.append(kept_words.map(words => History.waiting(words)))
  all + pool.map(value => History.holds(value))
}

// Each history of each field is on some record. `more` adds to the awkward values.
fn stock_office(ann: TestClient, edit rng: random.Rng, more: [Value]) -> Office {
  (equipment, places) = (new_type(ann, "Equipment"), new_type(ann, "Places"))
  link_names = Map.of(awkward(:link), name => {
    (uuid.Uuid.read(new_record(ann, places, name)) else panic("a record's id is a UUID"), name)
  })

  var pools = Kind.all.map(kind => match kind {
    :link => link_names.keys().map(id => Value.link(id))
    else => awkward(kind).map(text => values.from_stored(kind, text))
  })

  for value in more {
    pools[Int(if value is :text(_) { Kind.text } else { Kind.number })].push(value)
  }

  count = pools.map(pool => histories(pool).size).max() else panic("there are fields")
  columns = pools.map(pool => {
    all = histories(pool)
    var column = List.filled_by(count, at => all[at % all.size])
    rng.shuffle(edit column)
    column
  })

  for kind in Kind.all {
    _ = new_field(ann, equipment, "\{\"name\":\"{kind.name}\",\"kind\":\"text\"}")
  }

  var records = List.filled_by(count, at => {
    name = "R{at.zero_pad(2)}"
    to_keep = Kind.all.filter_map(kind => match columns[Int(kind)][at] {
      :waiting(words) | :dismissed(words) | :replaced(words, _) =>
        some("\"{kind.name}\":\"{words}\"")
      :empty | :holds(_) => none
    })

    cells = Map.of(Kind.all, kind => (field_id(kind), cell_after(columns[Int(kind)][at])))
    Stocked { id: new_record(ann, equipment, name, to_keep.join(",")), name, cells }
  })

  for kind in Kind.all { set_all_aside(ann, kind) }
  for at, record in records { settle(ann, record.id, columns.map(column => column[at])) }
  Office { pools, link_names, records }
}

// Takes a field from text to its own kind.
fn set_all_aside(ann: TestClient, kind: Kind) {
  path = "/fields/{field_id(kind)}"
  to_choice = "\{\"kind\":\"choice\",\"set_aside\":{json.encode(kept_words)}}"
  expect ann.post("{path}/conversions", to_choice).status() == 201
  if kind is :choice {
    for label in awkward(kind) {
      expect ann.post("{path}/choices", "\{\"label\":{json.quote(label)}}").status() == 201
    }
  } else {
    links_to = if kind is :link { `,"links_to":2` } else { "" }
    expect ann.post("{path}/conversions", "\{\"kind\":\"{kind.name}\"{links_to}}").status() == 201
  }
}

fn settle(ann: TestClient, record_id: Str, by_kind: [History]) {
  given = Kind.all.filter_map(kind => {
    :holds(value) = cell_after(by_kind[Int(kind)]) else return none
    "\"{kind.name}\":{value_json(value)}"
  })

  detail = json.parse(ann.patch("/records/{record_id}", "\{\"values\":\{{given.join(",")}}}").body)
  for item in detail.at("set_aside").items() {
    kind = Kind.from_name(item.at("field").text()) else panic("each field is named after its kind")
    if by_kind[Int(kind)] is :dismissed(_) {
      expect ann.post("/review/{item.at("id").int()}/dismiss", "").status() == 204
    }
  }
}

fn value_json(value: Value) -> Text {
  match value {
    :number(number) => "{number}"
    :link(id) => "\{\"id\":\"{id}\"}"
    else => json.quote(value.stored())
  }
}

fn cell_json(cell: Cell) -> Text {
  match cell {
    :empty => "null"
    :holds(value) => value_json(value)
    :set_aside(words) => "\{\"set_aside\":{json.quote(words)}}"
  }
}

fn condition_json(condition: Condition) -> Text {
  rest = match condition.test {
    :one_of(cells) => "\"op\":\"one_of\",\"values\":[{cells.map(cell_json).join(",")}]"
    :none_of(cells) => "\"op\":\"none_of\",\"values\":[{cells.map(cell_json).join(",")}]"
    :contains(part) => "\"op\":\"contains\",\"value\":{json.quote(part)}"
    :at_least(bound) => "\"op\":\"at_least\",\"value\":{value_json(bound)}"
    :at_most(bound) => "\"op\":\"at_most\",\"value\":{value_json(bound)}"
  }

  "\{\"field\":\"{Kind.all[condition.field_id - 1].name}\",{rest}}"
}

// The inside of a JSON list.
fn filter_json(filter: Filter) -> Text { filter.conditions.map(condition_json).join(",") }

fn Office.cells(self, kind: Kind) -> List<Cell> {
  Set.of(histories(@pools[Int(kind)]).map(history => cell_after(history))).keys()
}

// Each search or range that the kind allows, around each of its values. A search is for each text.
fn Office.comparisons(self, kind: Kind) -> List<Test> {
  match kind {
    :text | :choice | :link => @pools[Int(Kind.text)].map(text => Test.contains(text.stored()))
    :number | :date =>
      @pools[Int(kind)].flat_map(value => [Test.at_least(value), Test.at_most(value)])
  }
}

fn Office.names_that_pass(self, filter: Filter) -> Text {
  @records
    .filter(record => filter.matches(record.cells, @link_names))
    .map(record => record.name)
    .join(" ")
}

test "a search agrees with the proved conditions, for each test of each value against each other" {
  set_time_limit(2m)
  with_server(() => {
    ann = new_org("ann")
    var rng = random.new(1)
    office = stock_office(ann, edit rng, [])
    for kind in Kind.all {
      var tests: List<Test> = [:one_of([]), :none_of([])]
      for cell in office.cells(kind) { tests.append([:one_of([cell]), :none_of([cell])]) }
      for test in tests + office.comparisons(kind) {
        filter = Filter { conditions: [Condition { field_id: field_id(kind), test }] }
        found = ann.post("/types/1/search", "\{\"filter\":[{filter_json(filter)}]}")
        expect (filter, names_in(found)) == (filter, office.names_that_pass(filter))
      }
    }
  })
}

fn Office.draw_filter(self, edit rng: random.Rng) -> Filter {
  Filter {
    conditions: List.filled_by(1 + rng.below(3), _ => {
      kind = Kind.all[rng.below(Kind.all.size)]
      cells = @cells(kind).filter(_ => rng.below(2) == 0)
      var tests: List<Test> = [:one_of(cells), :none_of(cells)]
      if rng.choice(@comparisons(kind)) is some(comparison) { tests.push(comparison) }
      Condition { field_id: field_id(kind), test: tests[rng.below(tests.size)] }
    }),
  }
}

// The server refuses any other text, as values.tests shows.
type Typed = Text where values.read(:text, it) is not none

test "saved views and rules agree with the proved conditions" (
  seed: u64,
  texts: [Typed; 2],
  numbers: [Number; 2],
) {
  set_time_limit(2m)
  with_server(() => {
    ann = new_org("ann")
    var rng = random.new(seed)
    more = texts.map(text => Value.text(text)) + numbers.map(number => Value.number(number))
    office = stock_office(ann, edit rng, more)
    for _ in 0..20 {
      filter = office.draw_filter(edit rng)
      view = new_view(ann, 1, filter_json(filter))
      expect (filter, names_in(ann.get("/views/{view}/records")))
        == (filter, office.names_that_pass(filter))
    }

    // A rule's list comes from SQL, and a record's `missing` from the cells that the server loads.
    when = office.draw_filter(edit rng)
    _ = new_field(ann, 1, `{"name":"Serial","kind":"text"}`)
    add_rule(ann, "Serial", filter_json(when))
    expect names_in(ann.get("/rules/1/records")) == office.names_that_pass(when)
    for record in office.records {
      expect ann.get("/records/{record.id}").int_at("missing.size")
        == Int(when.matches(record.cells, office.link_names))
    }
  })
}
