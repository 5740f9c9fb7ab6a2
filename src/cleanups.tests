import json
import server/scenarios { Reply, TestClient }
import ./scene { new_field, new_org, new_record, new_type, new_view, with_server }

with scenarios

// Type 1 is Equipment, and its field 1 has this name and kind. Returns the ids of its records,
// which are named A, B and so on.
fn stock(ann: TestClient, name: Str, kind: Str, texts: [Str]) -> List<Text> {
  body = json.object().put("name", name).put("kind", kind).finish()
  _ = new_field(ann, new_type(ann, "Equipment"), body)
  List.filled_by(texts.size, at => {
    if kind == "choice" { add_choice(ann, texts[at]) }
    new_record(ann, 1, "{Char(u8('A' + at))}", "\"{name}\":{json.quote(texts[at])}")
  })
}

fn add_choice(ann: TestClient, label: Str) {
  _ = ann.post("/fields/1/choices", json.object().put("label", label).finish())
}

fn convert(ann: TestClient, body: Str) {
  expect ann.post("/fields/1/conversions", body).status() == 201
}

test "a preview covers just the named words, and lists them once even if they're also waiting" {
  with_server(() => {
    ann = new_org("ann")
    _ = stock(ann, "Price", "text", ["1.125", "1.1250", "5", "6", "n/a"])
    convert(ann, `{"kind":"number"}`)
    _ = new_view(ann, 1, `{"op":"one_of","field":"Price","values":[5]}`)
    _ = new_view(ann, 1, `{"op":"one_of","field":"Price","values":[6]}`)

    report = ann.post("/fields/1/cleanup-preview", `{"read_as":{"1.125":"9","6":"six"}}`)
    expect report.int_at("converted") == 2 and report.int_at("set_aside") == 1
    expect report.json_at("groups")
      == `[{"becomes":"9","is_new":false,"spellings":[{"words":"1.125","records":2}]}]`
    expect report.json_at("wont_convert") == `[{"words":"6","records":1,"reason":"not_a_number"}]`
    expect report.json_at("rewritten") == `[{"kind":"view","id":2,"is_frozen":false}]`
  })
}
