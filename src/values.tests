fn sent(kind: Kind, text: Str) -> Text? {
  tree = json.Tree.read_json(text) else panic("the test's JSON is valid")
  from_json(kind, tree).map(value => value.stored())
}

expect sent(:text, `" as typed "`) == " as typed "
expect sent(:number, "1.50") == "1.5"
expect sent(:number, "1e3") == "1000"
expect sent(:number, "-0.0") == "0"
expect sent(:date, `"2027-03-01"`) == "2027-03-01"

test "a value that doesn't fit its kind is refused, and never rounded or cut" {
  (kind, text): (Kind, Text) = each(
    (:text, `"  "`),
    (:text, `"\u0000"`),
    (:text, "5"),
    (:text, json.quote("x".repeat(1001))),
    (:number, `"5"`),
    (:number, "0.0000001"),
    (:number, "1e13"),
    (:date, `"2027-02-30"`),
    (:date, `"+12027-02-01"`),
    (:link, `"00000000-0000-4000-8000-000000000000"`),
    (:link, `{"id":5}`),
  )

  expect sent(kind, text) is none
}

test "a number reads back from the database and from JSON" (number: Number) {
  value: Value = :number(number)
  expect from_stored(:number, value.stored()) == value
  expect from_json(:number, value.to_json(Map())) == value
}

test "a link shows its record's name, and can be sent back as it's shown" (id: Uuid) {
  shown = Value.link(id).to_json(Map.of_pairs([(id, "Attic")]))
  expect shown.at("name").text() == "Attic"
  expect from_json(:link, shown) == Value.link(id)
}
