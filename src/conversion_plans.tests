import json
import ./conditions { Condition, Filter }
import ./plans { Refusal }

fn with_texts(texts: [Text]) -> Before {
  var held = Map<Uuid, Value>()
  for at, text in texts { held[Uuid { high: 0, low: u64(at) }] = :text(text) }
  Before {
    field_id: 1,
    is_unique: false,
    held,
    choices: [],
    link_names: Map(),
    filters: Map(),
    link_targets: Map(),
  }
}

const view = FilterId { kind: :view, id: 7 }

fn Before.with_view(self, test: Test) -> Before {
  filter = Filter { conditions: [Condition { field_id: @field_id, test }] }
  Before { ..self, filters: Map.of_pairs([(view, filter)]) }
}

fn refusals(before: Before, request: Request) -> List<Refusal> {
  make(before, request, "seed").refusals
}

test "grouped spellings are duplicates only in a unique field, and only if two records hold them" {
  before = with_texts(["A1", "a1"])
  to_choice = Request { kind: :choice }
  expect refusals(before, to_choice) == []
  expect refusals(Before { ..before, is_unique: true }, to_choice) == [:duplicates]

  named_by_a_view = with_texts(["A1"]).with_view(:one_of([:holds(:text("a1"))]))
  expect refusals(Before { ..named_by_a_view, is_unique: true }, to_choice) == []
}

test "a bad correction is the first refusal, even if no record holds its words" {
  var before = with_texts(["1", "1.0"]).with_view(:none_of([:holds(:text("n/a"))]))
  before.is_unique = true
  request = Request { kind: :number, read_as: Map.of_pairs([("n/a", "none")]) }
  expect refusals(before, request) == [:bad_correction, :duplicates]
}

test "a conversion can't take a field or a type past its quota" {
  texts = List.filled_by(10_001, n => "Room {n}")
  expect refusals(with_texts(texts[1..]), Request { kind: :choice }) == []
  expect refusals(with_texts(texts), Request { kind: :choice }) == [:too_many_targets]

  link_targets = Map.of_pairs(List.filled_by(49_999, n => (Uuid { high: 1, low: u64(n) }, "{n}")))
  to_link = Request { kind: :link, links_to: 2 }
  expect refusals(Before { ..with_texts(["7", "a"]), link_targets }, to_link) == []
  expect refusals(Before { ..with_texts(["a", "b"]), link_targets }, to_link) == [:too_many_targets]
}

test "a range's bound counts toward no quota, unless a record holds it" {
  held = Map.of_pairs(List.filled_by(10_000, n => {
    (Uuid { high: 0, low: u64(n) }, Value.number(values.Number.units(n + 1)))
  }))

  var full = Before { ..with_texts([]), held }.with_view(:at_most(:number(0)))
  full.link_targets =
    Map.of_pairs(List.filled_by(40_000, n => (Uuid { high: 1, low: u64(n) }, "Room {n}")))
  request = each(Request { kind: :choice }, Request { kind: :link, links_to: 2 })
  expect refusals(full, request) == []

  full.held[Uuid { high: 2, low: 0 }] = :number(0)
  expect refusals(full, request) == [:too_many_targets]
}

test "a search that would freeze into too long a list refuses the conversion" {
  texts = List.filled_by(200, n => "{n}" + "x".repeat(900))
  plan = make(with_texts(texts).with_view(:contains("x")), Request { kind: :number }, "seed")
  expect plan.refusals == [:filter_too_large] and plan.oversized == [view]
}

test "a frozen list is refused just when it's past the quota, however many spellings it's from" {
  // Each of these becomes the number 5.
  expect frozen_by_search(List.filled_by(300, n => " ".repeat(600 + n) + "5")).refusals == []

  long = List.filled_by(129, n => "{n}".pad_end(998, '5'))
  rewritten = frozen_by_search(long + ["5x"]).filters.get(view) else panic("it fits")
  fills_it = "5x" + "x".repeat(131_072 - json.encode(rewritten.filter).size)
  expect frozen_by_search(long + [fills_it]).refusals == []
  expect frozen_by_search(long + [fills_it + "x"]).refusals == [:filter_too_large]
}

fn frozen_by_search(texts: [Text]) -> Plan {
  make(with_texts(texts).with_view(:contains("5")), Request { kind: :number }, "seed")
}

test "a search that's kept doesn't grow, however many places it finds" {
  before = with_texts(List.filled_by(3000, n => "Room {n + 1}")).with_view(:contains("room"))
  plan = make(before, Request { kind: :link, links_to: 2 }, "seed")
  expect plan.refusals == [] and plan.created.size == 3000
  expect plan.filters.get(view) is some(rewritten)
    and not rewritten.is_frozen
    and before.filters.get(view) == some(rewritten.filter)
}

expect make(
  with_texts(["n/a"]),
  Request { kind: :choice, set_aside: Set.of(["N/A"]) },
  "seed",
) fails error.Error { status: 400, .. }
