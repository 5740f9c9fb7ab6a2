import tasks
import server/scenarios
import ./scene { new_field, new_org, new_type, with_server }

with scenarios

test "a pick list has one choice for each group of spellings" {
  with_server(() => {
    ann = new_org("ann")
    equipment = new_type(ann, "Equipment")
    place = new_field(ann, equipment, `{"name":"Place","kind":"choice"}`)
    expect ann.post("/fields/{place}/choices", `{"label":"Room 1"}`).status() == 201
    expect ann.post("/fields/{place}/choices", `{"label":"Attic"}`).status() == 201
    expect ann.post("/fields/{place}/choices", `{"label":"room-1"}`).text_at("code") == "name_taken"
    expect ann.get("/fields/{place}/choices").json_at("items")
      == `[{"label":"Attic"},{"label":"Room 1"}]`

    notes = new_field(ann, equipment, `{"name":"Notes","kind":"text"}`)
    expect ann.post("/fields/{notes}/choices", `{"label":"Attic"}`).text_at("code") == "wrong_kind"
  })
}

test "of two equivalent choices that are added at once, just one is saved" {
  with_server(() => {
    ann = new_org("ann")
    _ = new_field(ann, new_type(ann, "Equipment"), `{"name":"Place","kind":"choice"}`)
    bodies: List<Text> = [`{"label":"कमरा-1"}`, `{"label":"कमरा 1"}`]
    statuses = simulate(only: [], () => {
      tasks.map(bodies, body => ann.post("/fields/1/choices", body).status())
    })

    expect statuses.sorted() == [201, 409]
  })
}
