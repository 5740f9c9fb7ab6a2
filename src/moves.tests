fn id(low: u64) -> Uuid { Uuid { high: 0, low } }

const to_numbers = Mapping {
  outcomes: Map.of_pairs([
    (:text("5"), :becomes(:number(5))),
    (:text("5.0"), :becomes(:number(5))),
    (:text(" N/A "), :set_aside(:not_a_number)),
  ]),
  old_names: Map(),
}

fn move_texts(first: Str, second: Str) -> Moves {
  move_all(Map.of_pairs([(id(1), :text(first)), (id(2), :text(second))]), to_numbers)
}

test "a value that won't convert keeps its spaces and case" {
  moves = move_texts("5", " N/A ")
  expect moves.converted == Map.of_pairs([(id(1), :number(5))])
  expect moves.set_aside == Map.of_pairs([(id(2), Kept { words: " N/A ", reason: :not_a_number })])
}

expect has_duplicates(move_texts("5", "5.0").converted)
expect not has_duplicates(move_texts(" N/A ", " N/A ").converted)
