import ./conditions { Condition }

fn with_texts(texts: [Text]) -> Before {
  var held = Map<Uuid, Value>()
  for at, text in texts { held[Uuid { high: 0, low: u64(at) }] = :text(text) }
  Before {
    field_id: 1,
    is_unique: false,
    held,
    unheld: [],
    link_names: Map(),
    filters: Map(),
    link_targets: Map(),
  }
}

fn refusals(before: Before, request: Request) -> List<Refusal> {
  make(before, request, "seed").refusals
}

test "grouped spellings are duplicates only in a unique field, and only if two records hold them" {
  before = with_texts(["A1", "a1"])
  to_choice = Request { kind: :choice }
  expect refusals(before, to_choice) == []
  expect refusals(Before { ..before, is_unique: true }, to_choice) == [:duplicates]

  named_by_a_view = Before { ..with_texts(["A1"]), is_unique: true, unheld: [:text("a1")] }
  expect refusals(named_by_a_view, to_choice) == []
}

test "a conversion can't take a field or a type past its quota" {
  texts = List.filled_by(10_001, n => "Room {n}")
  expect refusals(with_texts(texts[1..]), Request { kind: :choice }) == []
  expect refusals(with_texts(texts), Request { kind: :choice }) == [:too_many_targets]

  link_targets = Map.of_pairs(List.filled_by(49_999, n => (Uuid { high: 1, low: u64(n) }, "{n}")))
  to_link = Request { kind: :link, links_to: 2 }
  expect refusals(Before { ..with_texts(["7", "a"]), link_targets }, to_link) == []
  expect refusals(Before { ..with_texts(["a", "b"]), link_targets }, to_link) == [:too_many_targets]
}

test "a search that would freeze into too long a list refuses the conversion" {
  id = FilterId { kind: :view, id: 7 }
  search = Filter { conditions: [Condition { field_id: 1, test: :contains("x") }] }
  texts = List.filled_by(200, n => "{n}" + "x".repeat(900))
  before = Before { ..with_texts(texts), filters: Map.of_pairs([(id, search)]) }
  plan = make(before, Request { kind: :number }, "seed")
  expect plan.refusals == [:filter_too_large] and plan.oversized == [id]
}

expect make(
  with_texts(["n/a"]),
  Request { kind: :choice, set_aside: Set.of(["N/A"]) },
  "seed",
) fails error.Error { status: 400, .. }
