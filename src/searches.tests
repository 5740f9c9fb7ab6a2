// Searches of pick lists and links, in views, rules and one-off searches.
import json
import tasks
import server/scenarios { Reply, TestClient }
import ./scene {
  add_choice, add_records, add_rule, convert, link_to, named, names_in, new_field, new_link_field,
  new_member, new_org, new_record, new_type, new_view, with_server,
}

with scenarios

// Type 1 is Equipment, whose field 1 is Location and field 2 is Serial. Type 2 is Places.
fn new_office(kind: Str) -> TestClient {
  ann = new_org("ann")
  (equipment, places) = (new_type(ann, "Equipment"), new_type(ann, "Places"))
  _ = if kind == "link" {
    new_link_field(ann, equipment, "Location", places)
  } else {
    new_field(ann, equipment, json.object().put("name", "Location").put("kind", kind).finish())
  }

  _ = new_field(ann, equipment, `{"name":"Serial","kind":"text"}`)
  ann
}

fn containing(part: Str) -> Text {
  json.object().put("op", "contains").put("field", "Location").put("value", part).finish()
}

fn search(ann: TestClient, part: Str) -> Reply {
  ann.post("/types/1/search", "\{\"filter\":[{containing(part)}]}")
}

// Adds view 1, and rule 1, which requires this field of the same records.
fn save_search(ann: TestClient, part: Str, required: Str = "Serial") {
  _ = new_view(ann, 1, containing(part))
  add_rule(ann, required, containing(part))
}

fn shown(ann: TestClient) -> Text { names_in(ann.get("/views/1/records")) }

test "a search of a pick list covers choices that are added later" {
  with_server(() => {
    ann = new_office("choice")
    _ = add_records(ann, ["Room 1", "Storeroom", "Lab"])
    _ = new_record(ann, 1, "D")
    expect names_in(search(ann, "ROOM")) == "A B"

    save_search(ann, "ROOM")
    add_choice(ann, "Room 202")
    refused = ann.post("/types/1/records", `{"name":"E","values":{"Location":"Room 202"}}`)
    expect refused.status() == 400 and refused.text_at("field") == "Serial"
    with_serial = `{"name":"E","values":{"Location":"Room 202","Serial":"S1"}}`
    expect ann.post("/types/1/records", with_serial).status() == 201
    expect shown(ann) == "A B E"
  })
}

test "a search of a link follows its record's name, and doesn't refuse a renaming" {
  with_server(() => {
    ann = new_office("link")
    [room, lab, yard] =
      ["Room 1", "Lab", "Yard"].map(name => new_record(ann, 2, name)) else panic("there are three")
    _ = new_record(ann, 1, "Drill", link_to("Location", room) + `,"Serial":"S1"`)
    saw = new_record(ann, 1, "Saw", link_to("Location", lab))
    heater = new_record(ann, 1, "Room heater", link_to("Location", yard))
    save_search(ann, "room")
    expect shown(ann) == "Drill"

    expect ann.patch("/records/{lab}", named("Clean room")).status() == 200
    expect shown(ann) == "Drill Saw"
    expect names_in(ann.get("/rules/1/records")) == "Saw"
    expect ann.get("/records/{saw}").json_at("missing") == `["Serial"]`
    expect ann.get("/records/{heater}").json_at("missing") == "[]"
    to_lab = "\{\"values\":\{{link_to("Location", lab)}}}"
    expect ann.patch("/records/{heater}", to_lab).text_at("code") == "required"

    expect ann.patch("/records/{room}", named("Office")).status() == 200
    expect shown(ann) == "Saw"
  })
}

test "any member can rename a place out of a rule's search" {
  with_server(() => {
    ann = new_office("link")
    bo = new_member(ann, "bo")
    room = new_record(ann, 2, "Room 1")
    add_rule(ann, "Serial", containing("room"))
    drill = "\{\"name\":\"Drill\",\"values\":\{{link_to("Location", room)}}}"
    expect bo.post("/types/1/records", drill).status() == 400
    expect bo.patch("/records/{room}", named("R1")).status() == 200
    expect bo.post("/types/1/records", drill).status() == 201
  })
}

test "a search for a plain i misses a capital one with a dot" {
  with_server(() => {
    ann = new_office("text")
    _ = add_records(ann, ["İzmir", "Izmir"])
    _ = new_view(ann, 1, containing("izmir"))
    expect shown(ann) == "B"
  })
}

test "a record that links to itself can't be renamed into a rule that it doesn't meet" {
  with_server(() => {
    ann = new_office("text")
    _ = convert(ann, `{"kind":"link","links_to":1}`)
    lab = new_record(ann, 1, "Lab")
    _ = new_record(ann, 1, "Saw", link_to("Location", lab))
    expect ann.patch("/records/{lab}", "\{\"values\":\{{link_to("Location", lab)}}}").status()
      == 200
    save_search(ann, "room")

    expect ann.patch("/records/{lab}", named("Clean room")).text_at("code") == "required"
    expect shown(ann) == ""
    with_serial = `{"name":"Clean room","values":{"Serial":"S1"}}`
    expect ann.patch("/records/{lab}", with_serial).status() == 200
    expect names_in(ann.get("/rules/1/records")) == "Saw"
  })
}

test "a write that races a renaming is judged by the name that's saved before it" {
  with_server(() => {
    ann = new_office("link")
    bo = new_member(ann, "bo")
    lab = new_record(ann, 2, "Lab")
    save_search(ann, "room")
    saw = "\{\"name\":\"Saw\",\"values\":\{{link_to("Location", lab)}}}"
    (renamed, added) = simulate(
      only: [],
      () => tasks.all(
        () => ann.patch("/records/{lab}", named("Clean room")).status(),
        () => bo.post("/types/1/records", saw).status(),
      ),
    )

    expect renamed == 200 and (added, shown(ann)) is (201, "Saw") | (400, "")
    expect names_in(ann.get("/rules/1/records")) == shown(ann)
  })
}

test "whatever the kind, a search is for a text, which needn't be a label or a name" {
  kind = each("text", "choice", "link")
  with_server(() => {
    ann = new_office(kind)
    ids = add_records(ann, ["Room 1"])
    expect search(ann, "x".repeat(1000)).int_at("items.size") == 0
    expect search(ann, "room-1").int_at("items.size") == 0
    for value in [`" "`, "1", "null", "\{\"id\":\"{ids[0]}\"}", json.quote("x".repeat(1001))] {
      condition = "\{\"op\":\"contains\",\"field\":\"Location\",\"value\":{value}}"
      refused = ann.post("/types/1/search", "\{\"filter\":[{condition}]}")
      expect refused.status() == 400 and refused.contains("must be text")
    }
  })
}

test "a conversion to a number freezes a search of any kind, and it stays frozen" {
  kind = each("text", "choice", "link")
  with_server(() => {
    ann = new_office(kind)
    _ = add_records(ann, ["101", "102", "205"])
    _ = new_view(ann, 1, containing("10"))
    expect convert(ann, `{"kind":"number"}`).json_at("report.rewritten.0.is_frozen") == "true"
    expect ann.get("/views/1").json_at("filter")
      == `[{"op":"one_of","field":"Location","values":[101,102]}]`
    expect search(ann, "10").status() == 400

    _ = convert(ann, `{"kind":"choice"}`)
    expect ann.get("/views/1").json_at("filter")
      == `[{"op":"one_of","field":"Location","values":["101","102"]}]`
    expect ann.get("/views/1").json_at("is_frozen") == "true"
  })
}

test "a cleanup leaves a search as it is, and a dismissal is judged by it" {
  kind = each("choice", "link")
  with_server(() => {
    ann = new_office(kind)
    ids = add_records(ann, ["Room 1", "Rm 5"])
    price = new_field(ann, 1, `{"name":"Price","kind":"text"}`)
    expect ann.patch("/records/{ids[0]}", `{"values":{"Price":"5"}}`).status() == 200
    expect ann.patch("/records/{ids[1]}", `{"values":{"Price":"n/a"}}`).status() == 200
    expect ann.post("/fields/{price}/conversions", `{"kind":"number"}`).status() == 201
    save_search(ann, "room", required: "Price")
    dismissal = `{"dismiss":["n/a"]}`
    expect ann.post("/fields/{price}/cleanup-preview", dismissal).json_at("would_lack") == "[]"

    renamed = ann.post("/fields/1/cleanups", `{"read_as":{"Rm 5":"Room 5"}}`)
    expect renamed.json_at("report.rewritten") == "[]"
    expect shown(ann) == "A B"

    refused = ann.post("/fields/{price}/cleanups", dismissal)
    expect refused.status() == 409 and refused.text_at("code") == "required"
    expect refused.json_at("report.would_lack") == json.encode(ids[1..])
    expect ann.post("/review/1/dismiss", "").text_at("code") == "required"

    // Words that are waiting don't pass.
    expect ann.post("/fields/1/cleanups", `{"set_aside":["Room 5"]}`).status() == 201
    expect shown(ann) == "A"
    expect ann.post("/fields/{price}/cleanups", dismissal).status() == 201
  })
}

// ## Keeping a search

const to_link: Str = `{"kind":"link","links_to":2}`

// Converts the field, and returns whether that froze view 1 and rule 1, which have to agree.
fn is_frozen_by(ann: TestClient, body: Str) -> Bool {
  previewed = ann.post("/fields/1/conversion-preview", body)
  expect convert(ann, body).json_at("report") == previewed.body

  (view, rules) = (ann.get("/views/1"), ann.get("/types/1/rules"))
  mark = view.json_at("is_frozen")
  expect previewed.json_at("rewritten")
    == "[\{\"kind\":\"rule\",\"id\":1,\"is_frozen\":{mark}},\{\"kind\":\"view\",\"id\":1,\"is_frozen\":{mark}}]"
  expect rules.json_at("items.0.is_frozen") == mark
  expect rules.json_at("items.0.when") == view.json_at("filter")
  expect names_in(ann.get("/rules/1/records")) == shown(ann)
  expect view.text_at("filter.0.op") == if mark == "true" { "one_of" } else { "contains" }
  mark == "true"
}

test "a search is kept through a pick list, a link and a text" {
  with_server(() => {
    ann = new_office("text")
    _ = add_records(ann, ["Room 1", "room-1", "Lab"])
    save_search(ann, "room")
    for body in [`{"kind":"choice"}`, to_link, `{"kind":"text"}`] {
      expect not is_frozen_by(ann, body)
      expect ann.get("/views/1").json_at("filter") == "[{containing("room")}]"
      expect shown(ann) == "A B"
    }
  })
}

test "a search is frozen just if keeping it would lose a record, or gain one that isn't grouped" {
  kind = each(`"kind":"choice"`, `"kind":"link","links_to":2`)
  (part, more, is_frozen, found): (Text, Text, Bool, Text) = each(
    ("room", `"set_aside":["Room ?"]`, true, "A B C"),
    ("room", `"read_as":{"Room ?":"Unknown"}`, true, "A B C"),
    ("room", `"read_as":{"Rm 5":"Room 5"}`, true, "A B C"),
    ("room", `"read_as":{"Room 1":"Office","room-1":"Office"}`, true, "A B C"),
    ("room", `"read_as":{"Room ?":"Rm 5"}`, true, "A B C D"),
    ("room-1", `"set_aside":[]`, true, "A B"),
    ("old lab", `"set_aside":[]`, true, ""),  // The label has one space.
    ("room", `"set_aside":["Rm 5"]`, false, "A B C"),
    ("room", `"read_as":{"Room ?":"Storeroom"}`, false, "A B C"),
    ("room", `"read_as":{"Rm 5":"Room 1"}`, false, "A B C D"),
    ("room 1", `"set_aside":[]`, false, "A B"),
    ("room", `"set_aside":["Roomm"]`, false, "A B C"),  // No record holds it.
  )

  with_server(() => {
    ann = new_office("text")
    _ = add_records(ann, ["Room 1", "room-1", "Room ?", "Rm 5", "Old  lab"])
    save_search(ann, part)
    _ = new_view(ann, 1, `{"op":"one_of","field":"Location","values":["Roomm"]}`)
    reply = convert(ann, "\{{kind},{more}}")
    expect reply.json_at("report.rewritten.0.is_frozen") == "{is_frozen}"
    expect ann.get("/views/1").json_at("is_frozen") == "{is_frozen}"
    expect shown(ann) == found and names_in(ann.get("/rules/1/records")) == found
  })
}

test "a search that's kept has to suit the places that there already are" {
  (places, is_frozen): (List<Text>, Bool) = each(
    (["ROOM 1"], false),
    (["Room-1"], true),
    (["Room 1", "Room 1"], true),  // The value is set aside.
  )

  with_server(() => {
    ann = new_office("text")
    _ = add_records(ann, ["Room 1", "Lab"])
    for name in places { _ = new_record(ann, 2, name) }
    save_search(ann, "room 1")
    expect is_frozen_by(ann, to_link) == is_frozen
    expect shown(ann) == "A"
  })
}

test "each search is kept or frozen by itself, and a frozen view stays marked" {
  with_server(() => {
    ann = new_office("text")
    _ = add_records(ann, ["Room 1", "Room ?", "Lab 1"])
    _ = new_view(ann, 1, "{containing("room")},{containing("1")}")
    _ = convert(ann, `{"kind":"choice","set_aside":["Room ?"]}`)
    expect convert(ann, to_link).json_at("report.rewritten.0.is_frozen") == "false"

    view = ann.get("/views/1")
    expect view.text_at("filter.0.op") == "one_of" and view.json_at("filter.1") == containing("1")
    expect view.json_at("is_frozen") == "true" and shown(ann) == "A"
  })
}

test "a search is frozen if grouping would take a record out of it" {
  (locations, part, body, label): (List<Text>, Text, Text, Text) = each(
    (
      ["WH", "WH", "Warehouse"],
      "wh",
      `{"kind":"choice","read_as":{"WH":"Warehouse"}}`,
      "Warehouse",
    ),
    (["Room 1", "room-1", "room-1"], "room 1", `{"kind":"choice"}`, "room-1"),
  )

  with_server(() => {
    ann = new_office("text")
    _ = add_records(ann, locations.map(location => location[..]))
    save_search(ann, part)
    expect is_frozen_by(ann, body)
    expect ann.get("/views/1").json_at("filter.0.values") == "[\"{label}\"]"
    expect shown(ann) == "A B C"
  })
}

test "a spelling that only another view names doesn't let a search lose its records" {
  with_server(() => {
    ann = new_office("text")
    _ = add_records(ann, ["Room 1", "Room 1", "Room 1"])
    _ = new_record(ann, 2, "Room-1")
    save_search(ann, "room 1")
    _ = new_view(ann, 1, `{"op":"one_of","field":"Location","values":["Room-1"]}`)
    _ = convert(ann, to_link)
    expect ann.get("/views/1").json_at("is_frozen") == "true" and shown(ann) == "A B C"
  })
}

test "a search is kept if grouping only brings records into it" {
  with_server(() => {
    ann = new_office("text")
    _ = add_records(ann, ["Room 5", "Rm 5"])
    save_search(ann, "room")
    expect not is_frozen_by(ann, `{"kind":"choice","read_as":{"Rm 5":"Room 5"}}`)
    expect shown(ann) == "A B"
  })
}
