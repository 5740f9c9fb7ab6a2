import error
import json
import ./conditions { Condition, Filter, Test }
import ./moves { Kept }
import ./values { Kind }

fn id(at: Int) -> Uuid { Uuid { high: 0, low: u64(at) } }

// Each cell is a record's, and a pick list has just the choices that they hold.
fn field_of(kind: Kind, cells: [Cell]) -> Loaded {
  var held = Map<Uuid, Value>(), waiting = Map<Uuid, Kept>(), choices = Set<Text>()
  for at, cell in cells {
    if cell is :holds(value) { held[id(at)] = value }
    if cell is :holds(:choice(label)) { choices.add(label) }
    if cell is :set_aside(words) { waiting[id(at)] = Kept { words, reason: :not_a_date } }
  }

  before = Before {
    field_id: 1,
    is_unique: false,
    held,
    choices: choices.keys(),
    link_names: Map(),
    filters: Map(),
    link_targets: Map(),
  }

  Loaded { kind, before, waiting, would_lack: [] }
}

const view = FilterId { kind: :view, id: 7 }

fn Loaded.with_view(take self, test: Test) -> Loaded {
  @before.filters[view] = Filter { conditions: [Condition { field_id: 1, test }] }
  self
}

fn text(words: Str) -> Cell { :holds(:text(words)) }
fn choice(label: Str) -> Cell { :holds(:choice(label)) }

fn plan_of(loaded: Loaded, body: Str) -> Plan {
  make(loaded, json.decode<Request>(body), "seed").plan
}

test "a value that isn't named counts toward duplicates" {
  var loaded = field_of(:text, [text("a"), text("b"), :set_aside("a")])
  loaded.before.is_unique = true
  expect plan_of(loaded, `{"read_as":{"b":"a"}}`).refusals == [:duplicates]
  expect plan_of(loaded, `{"retry":true}`).refusals == [:duplicates]
  expect plan_of(loaded, `{"read_as":{"b":"a"},"set_aside":["a"],"retry":true}`).refusals == []
}

test "the choices that remain count toward the quota, and those that are removed don't" {
  full = field_of(:choice, List.filled_by(10_000, n => choice("Room {n}")) + [:set_aside("Attic")])
  expect plan_of(full, `{"read_as":{"Room 1":"Cellar"}}`).refusals == []
  expect plan_of(full, `{"retry":true}`).refusals == [:too_many_targets]
  expect plan_of(full, `{"retry":true,"read_as":{"Room 1":"room-2"}}`).refusals == []
}

test "a record that's no longer linked to still counts toward its type's quota" {
  var loaded = field_of(:link, [:holds(:link(id(1))), :holds(:link(id(2)))])
  loaded.before.link_names = Map.of_pairs(List.filled_by(49_999, n => (id(n), "{n}")))
  loaded.before.link_targets = loaded.before.link_names
  expect plan_of(loaded, `{"read_as":{"1":"a","2":"7"}}`).refusals == []
  expect plan_of(loaded, `{"read_as":{"1":"a","2":"b"}}`).refusals == [:too_many_targets]
}

test "a list that would outgrow its quota refuses the cleanup" {
  loaded = field_of(:text, []).with_view(:one_of(List.filled_by(4000, n => text("{n}"))))
  long = "x".repeat(190)
  read_as = List.filled_by(200, n => "\"{n}\":\"{n}{long}\"").join(",")
  plan = plan_of(loaded, "\{\"read_as\":\{{read_as}}}")
  expect plan.refusals == [:filter_too_large] and plan.oversized == [view]
}

test "retry passes over all the items with some words if one of them was requested" {
  var loaded = field_of(:text, [:set_aside("a"), :set_aside("a"), :set_aside("b")])
  loaded.waiting[id(1)] = Kept { words: "a", reason: :requested }
  expect plan_of(loaded, `{"retry":true}`).moves.converted.keys() == [id(2)]
  expect plan_of(loaded, `{"read_as":{"a":"a"}}`).moves.converted.keys() == [id(0), id(1)]
}

test "a filter is rewritten only if its list would have other entries" {
  unchanged: Test = each(
    :one_of([text("a"), text("b")]),
    :none_of([text("c"), text("c"), :empty]),
    :one_of([:set_aside("c")]),
    :contains("a"),
  )

  loaded = field_of(:text, [text("a"), text("b")]).with_view(unchanged)
  expect plan_of(loaded, `{"read_as":{"a":"b","b":"a"}}`).filters.is_empty()
}

test "words that are both an old value and an entry that was set aside are corrected as both" {
  loaded = field_of(:text, [text("a")]).with_view(:one_of([:set_aside("a")]))
  plan = plan_of(loaded, `{"read_as":{"a":"b"}}`)
  expect plan.moves.converted.values() == [:text("b")]
  expect plan.filters.get(view)?.filter
    == loaded.with_view(:one_of([text("b")])).before.filters.get(view)
  expect plan_of(loaded, `{"set_aside":["a"],"retry":true}`).filters.is_empty()
}

test "an entry's correction that can't be read is refused, though no record has its words" {
  loaded = field_of(:number, []).with_view(:one_of([:set_aside("n/a")]))
  expect plan_of(loaded, `{"read_as":{"n/a":"none"}}`).refusals == [:bad_correction]
}

test "a lack of required fields is the last refusal" {
  var loaded = field_of(:text, [text("a"), text("b"), :set_aside("c")])
  loaded.before.is_unique = true
  loaded.would_lack = [id(2)]
  expect plan_of(loaded, `{"read_as":{"b":"a"},"dismiss":["c"]}`).refusals
    == [:duplicates, :required]
}

test "words can't be in two parts, even if one names an old value and the other an item" {
  loaded = field_of(:text, [text("a"), :set_aside("a")])
  expect plan_of(loaded, `{"set_aside":["a"],"dismiss":["a"]}`) fails error.Error {
    status: 400,
    ..,
  }
}
