import server/scenarios { TestClient }
import ./scene {
  add_choice, add_rule, names_in, new_field, new_member, new_org, new_record, new_type, new_view,
  request_conversion, stock, with_server,
}

with scenarios

test "a preview lists the groups and the values that won't convert, and changes nothing" {
  with_server(() => {
    ann = new_org("ann")
    bo = new_member(ann, "bo")
    ids = stock(ann, "Place", "text", ["Room 1", "room-1", "Room 1", "???"])
    _ = new_view(bo, 1, `{"op":"one_of","field":"Place","values":["Cellar"]}`)

    request = `{"kind":"choice","set_aside":["???"]}`
    expect bo.post("/fields/1/conversion-preview", request).status() == 403
    report = ann.post("/fields/1/conversion-preview", request)
    expect report.int_at("converted") == 3 and report.int_at("set_aside") == 1
    expect report.json_at("groups.0")
      == `{"becomes":"Cellar","is_new":true,"spellings":[{"words":"Cellar","records":0}]}`
    expect report.json_at("groups.1.spellings")
      == `[{"words":"Room 1","records":2},{"words":"room-1","records":1}]`
    expect report.json_at("wont_convert") == `[{"words":"???","records":1,"reason":"requested"}]`
    expect report.json_at("rewritten") == `[{"kind":"view","id":1,"is_frozen":false}]`

    expect ann.get("/types/1/fields").text_at("items.0.kind") == "text"
    expect ann.get("/records/{ids[1]}").text_at("values.Place") == "room-1"
  })
}

test "a field can't be converted to what it is, or to a link into another organization" {
  with_server(() => {
    ann = new_org("ann")
    _ = stock(ann, "Place", "text", ["Vault"])
    theirs = new_type(new_org("rival"), "Places")
    expect ann.post("/fields/1/conversion-preview", `{"kind":"text"}`).status() == 409
    to_theirs = "\{\"kind\":\"link\",\"links_to\":{theirs}}"
    expect ann.post("/fields/1/conversion-preview", to_theirs).text_at("field") == "links_to"
  })
}

test "a preview doesn't promise a correction that can't be stored" {
  with_server(() => {
    ann = new_org("ann")
    _ = stock(ann, "Place", "text", ["Vault"])
    request = `{"kind":"choice","read_as":{"Vault":"a\u0000b"}}`
    expect ann.post("/fields/1/conversion-preview", request).status() == 400
  })
}

test "free text becomes a pick list and then a link, and a view and a rule follow it" {
  with_server(() => {
    ann = new_org("ann")
    bo = new_member(ann, "bo")
    ids = stock(ann, "Place", "text", ["Warehouse", "warehouse ", "WH", "Attic", " ??? "])
    _ = new_field(ann, 1, `{"name":"Serial","kind":"text"}`)
    in_warehouse = `{"op":"one_of","field":"Place","values":["WH"]}`
    exact = new_view(bo, 1, in_warehouse)
    search = new_view(bo, 1, `{"op":"contains","field":"Place","value":"att"}`)
    add_rule(ann, "Serial", in_warehouse)

    to_choice = `{"kind":"choice","read_as":{"WH":"Warehouse"},"set_aside":[" ??? "]}`
    previewed = ann.post("/fields/1/conversion-preview", to_choice)
    expect request_conversion(bo, to_choice).status() == 403
    expect request_conversion(ann, to_choice).json_at("report") == previewed.body
    expect bo.get("/fields/1/choices").json_at("items")
      == `[{"label":"Attic"},{"label":"Warehouse"}]`
    expect bo.get("/records/{ids[2]}").text_at("values.Place") == "Warehouse"
    expect bo.get("/views/{search}").json_at("is_frozen") == "false"
    expect bo.get("/views/{exact}").json_at("is_frozen") == "false"

    places = new_type(ann, "Places")
    attic = new_record(ann, places, "ATTIC")
    expect request_conversion(ann, "\{\"kind\":\"link\",\"links_to\":{places}}").status() == 201
    expect names_in(bo.get("/types/{places}/records")) == "ATTIC Warehouse"
    expect bo.get("/records/{ids[3]}").text_at("values.Place.id") == attic
    expect bo.get("/fields/1/choices").int_at("items.size") == 0

    expect names_in(bo.get("/views/{exact}/records")) == "A B C"
    expect names_in(bo.get("/views/{search}/records")) == "D"
    expect bo.get("/views/{search}").json_at("is_frozen") == "false"
    expect names_in(bo.get("/rules/1/records")) == "A B C"
    warehouse = bo.get("/records/{ids[0]}").json_at("values")
    expect bo.patch("/records/{ids[3]}", "\{\"values\":{warehouse}}").text_at("code") == "required"

    kept = bo.get("/fields/1/review")
    expect kept.int_at("items.size") == 1 and kept.text_at("items.0.words") == " ??? "
    history = bo.get("/fields/1/conversions")
    expect history.int_at("items.0.old_values") == 5 and history.int_at("items.1.old_values") == 4
  })
}

test "a conversion that would make duplicates in a unique field is refused, and names them" {
  with_server(() => {
    ann = new_org("ann")
    ids = stock(ann, "Place", "text", ["1200", "1,200.0", "7"])
    _ = ann.patch("/fields/1", `{"is_unique":true}`)

    refused = request_conversion(ann, `{"kind":"number"}`)
    expect refused.status() == 409 and refused.text_at("code") == "duplicates"
    expect refused.int_at("report.duplicates.size") == 1
    expect refused.json_at("report.duplicates.0.record_ids") == json.encode(ids[..2].sorted())
    expect ann.get("/records/{ids[1]}").text_at("values.Place") == "1,200.0"
    expect ann.get("/fields/1/conversions").int_at("items.size") == 0

    expect request_conversion(ann, `{"kind":"number","set_aside":["1,200.0"]}`).status() == 201
    expect ann.patch("/records/{ids[2]}", `{"values":{"Place":1200}}`).text_at("code")
      == "duplicates"
  })
}

test "a full stop or a hyphen after a letter's dot, vowel sign or tone mark doesn't hide a duplicate" {
  (one, other): (Text, Text) = each(
    ("ACME LTD. ŞTİ.", "ACME LTD. ŞTİ"),
    ("ATÖLYESİ-1", "ATÖLYESİ 1"),
    ("कमरा-1", "कमरा 1"),
    ("ห้องที่-1", "ห้องที่ 1"),
  )

  with_server(() => {
    ann = new_org("ann")
    _ = stock(ann, "Place", "text", [one, other])
    expect ann.patch("/fields/1", `{"is_unique":true}`).status() == 204
    refused = request_conversion(ann, `{"kind":"choice"}`)
    expect refused.status() == 409 and refused.text_at("code") == "duplicates"
  })
}

test "a Turkish i in another case, or a missing space, makes another spelling" {
  (one, other): (Text, Text) = each(("İZMİR", "İzmir"), ("KAPI", "Kapı"), ("Room1", "Room 1"))
  with_server(() => {
    ann = new_org("ann")
    _ = stock(ann, "Place", "text", [one, other])
    expect ann.patch("/fields/1", `{"is_unique":true}`).status() == 204
    _ = scene.convert(ann, `{"kind":"choice"}`)
    expect ann.get("/fields/1/choices").int_at("items.size") == 2
  })
}

test "an unused choice that won't convert is in the report, but not in the review list" {
  with_server(() => {
    ann = new_org("ann")
    _ = stock(ann, "Place", "choice", ["101"])
    add_choice(ann, "Spare")
    expect scene.convert(ann, `{"kind":"number"}`).json_at("report.wont_convert")
      == `[{"words":"Spare","records":0,"reason":"not_a_number"}]`
    expect ann.get("/fields/1/review").json_at("items") == "[]"

    _ = scene.convert(ann, `{"kind":"choice"}`)
    expect ann.get("/fields/1/choices").json_at("items") == `[{"label":"101"}]`
  })
}

test "a link to the field's own type creates records, which may join that type's views" {
  with_server(() => {
    ann = new_org("ann")
    _ = stock(ann, "Boss", "text", ["Zed"])
    _ = new_record(ann, 1, "B")
    _ = new_view(ann, 1, `{"op":"one_of","field":"Boss","values":[null]}`)
    expect names_in(ann.get("/views/1/records")) == "B"

    _ = scene.convert(ann, `{"kind":"link","links_to":1}`)
    expect ann.get("/views/1").json_at("is_frozen") == "false"
    expect names_in(ann.get("/views/1/records")) == "B Zed"
  })
}

test "a conversion to a link ignores another organization's record of the same name" {
  with_server(() => {
    (ann, rival) = (new_org("ann"), new_org("rival"))
    ids = stock(ann, "Place", "text", ["Vault"])
    vault = new_record(rival, new_type(rival, "Places"), "Vault")
    places = new_type(ann, "Places")
    expect request_conversion(ann, "\{\"kind\":\"link\",\"links_to\":{places}}").status() == 201
    ours = ann.get("/types/{places}/records").text_at("items.0.id")
    expect ours != vault and ann.get("/records/{ids[0]}").text_at("values.Place.id") == ours
  })
}

test "a view or a rule is marked frozen once a search or a range in it has become a list" {
  (kind, condition, new_kind, freezes): (Text, Text, Text, Bool) = each(
    ("text", `"op":"contains","value":"1"`, "number", true),
    ("choice", `"op":"contains","value":"1"`, "date", true),
    ("text", `"op":"contains","value":"1"`, "choice", false),
    ("number", `"op":"at_least","value":1`, "choice", true),
    ("date", `"op":"at_most","value":"2027-01-01"`, "choice", true),
    ("number", `"op":"one_of","values":[1]`, "choice", false),
    ("text", `"op":"none_of","values":["1"]`, "choice", false),
  )

  with_server(() => {
    ann = new_org("ann")
    equipment = new_type(ann, "Equipment")
    _ = new_field(ann, equipment, "\{\"name\":\"Size\",\"kind\":\"{kind}\"}")
    _ = new_field(ann, equipment, `{"name":"Notes","kind":"text"}`)
    filter = "\{\"field\":\"Size\",{condition}}," + `{"field":"Notes","op":"contains","value":"x"}`
    _ = new_view(ann, equipment, filter)
    add_rule(ann, "Notes", filter)

    expect request_conversion(ann, "\{\"kind\":\"{new_kind}\"}").json_at("report.rewritten")
      == "[\{\"kind\":\"rule\",\"id\":1,\"is_frozen\":{freezes}},"
        + "\{\"kind\":\"view\",\"id\":1,\"is_frozen\":{freezes}}]"
    expect frozen_marks(ann) == "{freezes} {freezes}"

    // The mark outlasts a conversion that only finds a list, and goes when the view is saved again.
    expect request_conversion(ann, `{"kind":"text"}`).status() == 201
    expect frozen_marks(ann) == "{freezes} {freezes}"
    expect ann.put("/views/1", `{"name":"All","filter":[]}`).status() == 200
    expect frozen_marks(ann) == "false {freezes}"
  })
}

// View 1's, and then rule 1's.
fn frozen_marks(ann: TestClient) -> Text {
  rules = ann.get("/types/1/rules")
  "{ann.get("/views/1").json_at("is_frozen")} {rules.json_at("items.0.is_frozen")}"
}

// ## Decimal marks

// What each record shows of Place: its value, or else why it was set aside and its words.
fn places_of(ann: TestClient, ids: [Text]) -> List<Text> {
  ids.map(id => {
    detail = ann.get("/records/{id}")
    if detail.int_at("set_aside.size") == 0 { return detail.json_at("values.Place") }
    expect detail.json_at("values") == "\{}"
    "{detail.text_at("set_aside.0.reason")}: {detail.text_at("set_aside.0.words")}"
  })
}

const mixed_prices: [Str] = [
  "1.200", "1,200", "-12.345", "950", "0.125", "1234.567", "1,200.50", "1,200,000", "12,50",
]

test "a text that could be either of two numbers is set aside, and keeps its words" {
  with_server(() => {
    ann = new_org("ann")
    ids = stock(ann, "Place", "text", mixed_prices)
    previewed = ann.post("/fields/1/conversion-preview", `{"kind":"number"}`)
    expect request_conversion(ann, `{"kind":"number"}`).json_at("report") == previewed.body
    expect places_of(ann, ids[..3])
      == ["ambiguous_number: 1.200", "ambiguous_number: 1,200", "ambiguous_number: -12.345"]
    expect places_of(ann, ids[3..])
      == ["950", "0.125", "1234.567", "1200.5", "1200000", "not_a_number: 12,50"]
    expect previewed.int_at("converted") == 5 and previewed.int_at("set_aside") == 4
    expect ann.get("/fields/1/review").int_at("items.size") == 4
  })
}

test "with a decimal point, a comma only separates thousands" {
  with_server(() => {
    ann = new_org("ann")
    ids = stock(ann, "Place", "text", mixed_prices)
    expect request_conversion(ann, `{"kind":"number","decimal_mark":"point"}`).status() == 201
    expect places_of(ann, ids[..3]) == ["1.2", "1200", "-12.345"]
    expect places_of(ann, ids[3..])
      == ["950", "0.125", "1234.567", "1200.5", "1200000", "not_a_number: 12,50"]
  })
}

test "with a decimal comma, a point only separates thousands" {
  with_server(() => {
    ann = new_org("ann")
    ids = stock(ann, "Place", "text", [
      "1.200", "1,200", "12,50", "-1.200,50", ",5", "1.200.000", "1.5", "0.125", "1,200.50",
    ])

    request = `{"kind":"number","decimal_mark":"comma"}`
    previewed = ann.post("/fields/1/conversion-preview", request)
    expect request_conversion(ann, request).json_at("report") == previewed.body
    expect places_of(ann, ids[..6]) == ["1200", "1.2", "12.5", "-1200.5", "0.5", "1200000"]
    expect places_of(ann, ids[6..])
      == ["not_a_number: 1.5", "not_a_number: 0.125", "not_a_number: 1,200.50"]

    // Numbers are still turned into words with a point.
    expect request_conversion(ann, `{"kind":"text","decimal_mark":"comma"}`).status() == 201
    expect ann.get("/records/{ids[3]}").text_at("values.Place") == "-1200.5"
  })
}

test "an unknown decimal mark gets 400, whatever the new kind" {
  with_server(() => {
    ann = new_org("ann")
    _ = stock(ann, "Place", "text", ["1.200"])
    for route in ["conversion-preview", "conversions"] {
      for kind in ["number", "choice"] {
        for mark in [`"dot"`, `"Point"`, `","`, `""`, "1", "true", `["comma"]`] {
          reply = ann.post("/fields/1/{route}", "\{\"kind\":\"{kind}\",\"decimal_mark\":{mark}}")
          expect reply.status() == 400 and reply.text_at("field") == "decimal_mark"
        }
      }
    }
  })
}

test "a decimal mark has no effect on a conversion to another kind" {
  with_server(() => {
    ann = new_org("ann")
    _ = stock(ann, "Place", "text", ["1.200", "1,200", "1200", "14.03.2027"])
    for kind in [`"kind":"date"`, `"kind":"choice"`, `"kind":"link","links_to":1`] {
      plain = ann.post("/fields/1/conversion-preview", "\{{kind}}")
      expect plain.status() == 200
      for mark in ["point", "comma"] {
        request = "\{{kind},\"decimal_mark\":\"{mark}\"}"
        expect ann.post("/fields/1/conversion-preview", request).body == plain.body
      }
    }
  })
}

test "the decimal mark decides what's a duplicate, and a view follows a doubtful number aside" {
  with_server(() => {
    ann = new_org("ann")
    ids = stock(ann, "Place", "text", ["1.200", "1200"])
    expect ann.patch("/fields/1", `{"is_unique":true}`).status() == 204
    _ = new_view(ann, 1, `{"op":"one_of","field":"Place","values":["1.200"]}`)

    refused = request_conversion(ann, `{"kind":"number","decimal_mark":"comma"}`)
    expect refused.status() == 409 and refused.text_at("code") == "duplicates"
    expect request_conversion(ann, `{"kind":"number","decimal_mark":"dot"}`).status() == 400
    expect places_of(ann, ids) == [`"1.200"`, `"1200"`]
    expect ann.get("/views/1").json_at("filter.0.values") == `["1.200"]`

    expect request_conversion(ann, `{"kind":"number"}`).status() == 201
    expect ann.get("/views/1").json_at("filter.0.values") == `[{"set_aside":"1.200"}]`
    expect names_in(ann.get("/views/1/records")) == "A"
  })
}

test "a correction is read with the same decimal mark as the rest" {
  with_server(() => {
    ann = new_org("ann")
    ids = stock(ann, "Place", "text", ["$1,200"])
    request = `"kind":"number","read_as":{"$1,200":"1,200"}`
    expect ann.post("/fields/1/conversion-preview", "\{{request}}").json_at("wont_convert")
      == `[{"words":"$1,200","records":1,"reason":"ambiguous_number"}]`

    with_comma = "\{{request},\"decimal_mark\":\"comma\"}"
    expect ann.post("/fields/1/conversion-preview", with_comma).text_at("groups.0.becomes") == "1.2"
    expect request_conversion(ann, "\{{request},\"decimal_mark\":\"point\"}").status() == 201
    expect places_of(ann, ids) == ["1200"]
  })
}

test "words that were once a number need a decimal mark too" {
  between = each(`{"kind":"text"}`, `{"kind":"choice"}`, `{"kind":"link","links_to":1}`)
  with_server(() => {
    ann = new_org("ann")
    _ = new_field(ann, new_type(ann, "Equipment"), `{"name":"Place","kind":"number"}`)
    drill = new_record(ann, 1, "Drill", `"Place":1.125`)
    expect request_conversion(ann, between).status() == 201
    expect request_conversion(ann, `{"kind":"number"}`).status() == 201
    expect places_of(ann, [drill]) == ["ambiguous_number: 1.125"]
  })
}

// ## The bounds of ranges

// Place is a number, which records A, B and C hold as 101, 105 and 120. View 1 asks for those from
// 100 to 110.5, and type 2 is Rooms.
fn stock_rooms(ann: TestClient) {
  for name in ["Equipment", "Rooms"] { _ = new_type(ann, name) }
  _ = new_field(ann, 1, `{"name":"Place","kind":"number"}`)
  for (name, room) in [("A", 101), ("B", 105), ("C", 120)] {
    _ = new_record(ann, 1, name, "\"Place\":{room}")
  }

  from = `{"op":"at_least","field":"Place","value":100}`
  to = `{"op":"at_most","field":"Place","value":110.5}`
  _ = new_view(new_member(ann, "bo"), 1, "{from},{to}")
}

test "a range's bounds don't become records or choices" {
  is_link = each(true, false)
  kind: Str = if is_link { `"kind":"link","links_to":2` } else { `"kind":"choice"` }
  with_server(() => {
    ann = new_org("ann")
    stock_rooms(ann)
    expect request_conversion(ann, "\{{kind},\"set_aside\":[\"110.5\"]}").status() == 400
    expect request_conversion(ann, "\{{kind}}").status() == 201
    if is_link {
      expect names_in(ann.get("/types/2/records")) == "101 105 120"
    } else {
      expect ann.get("/fields/1/choices").json_at("items")
        == `[{"label":"101"},{"label":"105"},{"label":"120"}]`
    }

    expect ann.get("/views/1").json_at("is_frozen") == "true"
    expect names_in(ann.get("/views/1/records")) == "A B"
  })
}

test "whatever the new kind, a bound isn't in the report or a list, and can't be named" {
  kind = each(`"kind":"text"`, `"kind":"date"`, `"kind":"choice"`, `"kind":"link","links_to":2`)
  with_server(() => {
    ann = new_org("ann")
    stock_rooms(ann)
    for route in ["conversion-preview", "conversions"] {
      for (input, named) in [("set_aside", `["110.5"]`), ("read_as", `{"100":"101"}`)] {
        reply = ann.post("/fields/1/{route}", "\{{kind},\"{input}\":{named}}")
        expect reply.status() == 400 and reply.text_at("field") == input
      }
    }

    reply = request_conversion(ann, "\{{kind}}")
    expect reply.int_at("report.groups.size") + reply.int_at("report.wont_convert.size") == 3
    view = ann.get("/views/1")
    expect view.int_at("filter.0.values.size") == 3 and view.int_at("filter.1.values.size") == 2
    expect names_in(ann.get("/views/1/records")) == "A B"
  })
}

test "a bound is an old value if a list on the same field names it" {
  op = each("one_of", "none_of")
  with_server(() => {
    ann = new_org("ann")
    stock_rooms(ann)
    _ = new_field(ann, 1, `{"name":"Weight","kind":"number"}`)
    _ = new_view(
      ann,
      1,
      "\{\"op\":\"{op}\",\"field\":\"Place\",\"values\":[100]},"
        + `{"op":"one_of","field":"Weight","values":[110.5]}`,
    )

    expect request_conversion(ann, `{"kind":"choice"}`).status() == 201
    expect ann.get("/fields/1/choices").json_at("items")
      == `[{"label":"100"},{"label":"101"},{"label":"105"},{"label":"120"}]`
    expect ann.get("/views/1").json_at("filter.0.values") == `["100","101","105","120"]`
    expect ann.get("/views/1").json_at("filter.1.values") == `["100","101","105"]`
  })
}

test "a range that no old value passes is frozen into an empty list" {
  with_server(() => {
    ann = new_org("ann")
    _ = new_field(ann, new_type(ann, "Equipment"), `{"name":"Due","kind":"date"}`)
    _ = new_field(ann, 1, `{"name":"Serial","kind":"text"}`)
    _ = new_record(ann, 1, "Drill", `"Due":"2027-03-01"`)
    add_rule(ann, "Serial", `{"op":"at_least","field":"Due","value":"2028-01-01"}`)

    reply = request_conversion(ann, `{"kind":"choice"}`)
    expect reply.json_at("report.rewritten") == `[{"kind":"rule","id":1,"is_frozen":true}]`
    expect not reply.contains("2028-01-01")
    expect ann.get("/fields/1/choices").json_at("items") == `[{"label":"2027-03-01"}]`
    rules = ann.get("/types/1/rules")
    expect rules.json_at("items.0.when") == `[{"op":"one_of","field":"Due","values":[]}]`
    expect rules.json_at("items.0.is_frozen") == "true"
    expect names_in(ann.get("/rules/1/records")) == ""
  })
}
