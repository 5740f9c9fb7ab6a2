import server/scenarios { TestClient }
import ./scene { new_field, new_member, new_org, new_record, new_type, new_view, with_server }

with scenarios

// Type 1 is Equipment, whose field 1 is a text called Place. Returns the ids of its records, which
// are named A, B and so on.
fn stock_office(ann: TestClient, places: [Str]) -> List<Text> {
  equipment = new_type(ann, "Equipment")
  _ = new_field(ann, equipment, `{"name":"Place","kind":"text"}`)
  List.filled_by(places.size, at => {
    new_record(ann, equipment, "{Char(u8('A' + at))}", "\"Place\":{json.quote(places[at])}")
  })
}

test "a preview lists the groups and the values that won't convert, and changes nothing" {
  with_server(() => {
    ann = new_org("ann")
    bo = new_member(ann, "bo")
    ids = stock_office(ann, ["Room 1", "room-1", "Room 1", "???"])
    _ = new_view(bo, 1, `{"op":"one_of","field":"Place","values":["Cellar"]}`)

    request = `{"kind":"choice","set_aside":["???"]}`
    expect bo.post("/fields/1/conversion-preview", request).status() == 403
    report = ann.post("/fields/1/conversion-preview", request)
    expect report.int_at("converted") == 3 and report.int_at("set_aside") == 1
    expect report.json_at("groups.0")
      == `{"becomes":"Cellar","is_new":true,"spellings":[{"words":"Cellar","records":0}]}`
    expect report.json_at("groups.1.spellings")
      == `[{"words":"Room 1","records":2},{"words":"room-1","records":1}]`
    expect report.json_at("wont_convert") == `[{"words":"???","records":1,"reason":"requested"}]`
    expect report.json_at("rewritten") == `[{"kind":"view","id":1,"is_frozen":false}]`

    expect ann.get("/types/1/fields").text_at("items.0.kind") == "text"
    expect ann.get("/records/{ids[1]}").text_at("values.Place") == "room-1"
  })
}

test "a field can't be converted to what it is, or to a link into another organization" {
  with_server(() => {
    ann = new_org("ann")
    _ = stock_office(ann, ["Vault"])
    theirs = new_type(new_org("rival"), "Places")
    expect ann.post("/fields/1/conversion-preview", `{"kind":"text"}`).status() == 409
    to_theirs = "\{\"kind\":\"link\",\"links_to\":{theirs}}"
    expect ann.post("/fields/1/conversion-preview", to_theirs).text_at("field") == "links_to"
  })
}
