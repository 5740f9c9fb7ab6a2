import server/scenarios { TestClient }
import ./scene {
  add_rule, names_in, new_field, new_org, new_record, new_type, new_view, with_server,
}

with scenarios

// Converts Price to a number, which sets aside the prices of Saw and Vise. Returns their ids.
fn convert_prices(ann: TestClient, before_converting: fn()) -> (Text, Text) {
  equipment = new_type(ann, "Equipment")
  _ = new_field(ann, equipment, `{"name":"Price","kind":"text"}`)
  _ = new_record(ann, equipment, "Drill", `"Price":"90"`)
  saw = new_record(ann, equipment, "Saw", `"Price":" About 9\n€ "`)
  vise = new_record(ann, equipment, "Vise", `"Price":"n/a"`)
  _ = new_record(ann, equipment, "Wrench")
  before_converting()
  expect ann.post("/fields/1/conversions", `{"kind":"number"}`).status() == 201
  (saw, vise)
}

test "a record's detail shows what was set aside, until a new value replaces it" {
  with_server(() => {
    ann = new_org("ann")
    (saw, _) = convert_prices(ann, () => {})
    detail = ann.get("/records/{saw}")
    expect detail.json_at("values") == "\{}" and detail.int_at("set_aside.size") == 1
    expect detail.text_at("set_aside.0.field") == "Price"
    expect detail.text_at("set_aside.0.words") == " About 9\n€ "
    expect detail.text_at("set_aside.0.reason") == "not_a_number"

    // A client that sends back each field that it saw as empty mustn't settle anything.
    expect ann.patch("/records/{saw}", `{"values":{"Price":null}}`).body == detail.body

    expect ann.patch("/records/{saw}", `{"values":{"Price":9}}`).json_at("set_aside") == "[]"
    expect ann.get("/fields/1/review").int_at("items.size") == 1
    expect ann.get("/fields/1/review?status=replaced").text_at("items.0.words") == " About 9\n€ "
  })
}

test "each item in the review list has its record's current name" {
  with_server(() => {
    ann = new_org("ann")
    (saw, vise) = convert_prices(ann, () => {})
    first = ann.get("/fields/1/review?limit=1")
    second = ann.get("/fields/1/review?after={first.text_at("next")}")
    listed = Map.of([first, second], page => {
      (page.text_at("items.0.record_id"), page.text_at("items.0.record_name"))
    })

    expect listed == Map.of_pairs([(saw, "Saw"), (vise, "Vise")])

    expect ann.patch("/records/{saw}", `{"name":"Jigsaw","values":{"Price":9}}`).status() == 200
    expect ann.get("/fields/1/review?status=replaced").text_at("items.0.record_name") == "Jigsaw"
  })
}

test "views still find a value that's set aside, even after another conversion" {
  with_server(() => {
    ann = new_org("ann")
    _ = convert_prices(ann, () => {
      _ = new_view(ann, 1, `{"op":"contains","field":"Price","value":"9"}`)
      _ = new_view(ann, 1, `{"op":"none_of","field":"Price","values":["n/a"]}`)
      _ = new_view(ann, 1, `{"op":"one_of","field":"Price","values":[null]}`)
    })

    expected: List<Text> = ["Drill Saw", "Drill Saw Wrench", "Wrench"]
    expect List.filled_by(3, at => names_in(ann.get("/views/{at + 1}/records"))) == expected
    shown = ann.get("/views/2").json_at("filter")
    expect shown == `[{"op":"none_of","field":"Price","values":[{"set_aside":"n/a"}]}]`
    expect ann.put("/views/2", "\{\"name\":\"Again\",\"filter\":{shown}}").json_at("filter")
      == shown

    expect ann.post("/fields/1/conversions", `{"kind":"choice"}`).status() == 201
    expect List.filled_by(3, at => names_in(ann.get("/views/{at + 1}/records"))) == expected
    expect ann.get("/fields/1/review").int_at("items.size") == 2
  })
}

test "a value that's set aside fills a required field, so it can't just be dismissed" {
  with_server(() => {
    ann = new_org("ann")
    (_, vise) = convert_prices(ann, () => add_rule(ann, "Price"))
    expect names_in(ann.get("/rules/1/records")) == "Wrench"
    expect ann.get("/records/{vise}").json_at("missing") == "[]"

    item = ann.get("/records/{vise}").int_at("set_aside.0.id")
    expect ann.post("/review/{item}/dismiss", "").text_at("code") == "required"
    _ = ann.delete("/rules/1")
    expect ann.post("/review/{item}/dismiss", "").status() == 204
    expect ann.post("/review/{item}/dismiss", "").text_at("code") == "already_settled"
    expect ann.get("/records/{vise}").json_at("set_aside") == "[]"
    expect ann.get("/fields/1/review?status=dismissed").text_at("items.0.words") == "n/a"
  })
}

test "views don't tell apart two values that were set aside with the same words" {
  with_server(() => {
    ann = new_org("ann")
    _ = convert_prices(ann, () => {})
    expect ann.post("/fields/1/conversions", `{"kind":"text"}`).status() == 201
    _ = new_record(ann, 1, "Axe", `"Price":"n/a"`)
    _ = new_view(ann, 1, `{"op":"one_of","field":"Price","values":["n/a"]}`)
    expect names_in(ann.get("/views/1/records")) == "Axe"

    expect ann.post("/fields/1/conversions", `{"kind":"number"}`).status() == 201
    expect names_in(ann.get("/views/1/records")) == "Axe Vise"
  })
}
