const grouped = Mapping {
  outcomes: Map.of_pairs([
    (:text("Room 1"), :becomes(:choice("Room 1"))),
    (:text("room-1"), :becomes(:choice("Room 1"))),
    (:text("Attic"), :becomes(:choice("Attic"))),
    (:text("room?"), :set_aside(:requested)),
  ]),
  old_names: Map(),
}

fn to_choices() -> FoldedMapping { FoldedMapping(grouped) }

fn text(words: Str) -> Cell { :holds(:text(words)) }
fn choice(label: Str) -> Cell { :holds(:choice(label)) }

expect rewrite(:one_of([text("room-1"), text("Room 1"), :empty]), to_choices())
  == :one_of([choice("Room 1"), :empty])

expect rewrite(:none_of([text("room?"), :set_aside("older")]), to_choices())
  == :none_of([:set_aside("room?"), :set_aside("older")])

expect rewrite(:contains("ROOM"), to_choices()) == :one_of([choice("Room 1"), :set_aside("room?")])
expect rewrite(:contains("cellar"), to_choices()) == :one_of([])

test "only a search or a range on the converted field freezes a filter" {
  filter = Filter {
    conditions: [
      Condition { field_id: 1, test: :one_of([text("Attic")]) },
      Condition { field_id: 2, test: :contains("att") },
    ],
  }

  expect rewrite_filter(filter, 1, to_choices(), Set()) is :fits(Rewritten { is_frozen: false, .. })
  expect rewrite_filter(filter, 2, to_choices(), Set()) is :fits(Rewritten { is_frozen: true, .. })
  expect rewrite_filter(filter, 2, to_choices(), Set.of(["att"]))
    == :fits(Rewritten { filter, is_frozen: false })
}
