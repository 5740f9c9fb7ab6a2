import server/scenarios
import ./scene { new_field, new_type, new_member, new_org, new_record, with_server }

with scenarios

test "an administrator defines types and fields, which every member sees" {
  with_server(() => {
    ann = new_org("ann")
    bo = new_member(ann, "bo")
    equipment = new_type(ann, "Equipment")
    _ = new_field(ann, equipment, `{"name":"Serial","kind":"text","is_unique":true}`)

    expect bo.get("/types").text_at("items.0.name") == "Equipment"
    expect bo.get("/types/{equipment}/fields").json_at("items.0")
      == `{"id":1,"type_id":1,"name":"Serial","kind":"text","is_unique":true}`
    expect bo.post("/types", `{"name":"Vans"}`).status() == 403
    expect bo.post("/types/{equipment}/fields", `{"name":"Due","kind":"date"}`).status() == 403
    expect ann.post("/types", `{"name":"Equipment"}`).text_at("code") == "name_taken"
    again = ann.post("/types/{equipment}/fields", `{"name":"Serial","kind":"date"}`)
    expect again.text_at("code") == "name_taken"
  })
}

test "a link field needs one of the organization's own types" {
  with_server(() => {
    (ann, rival) = (new_org("ann"), new_org("rival"))
    (ours, theirs) = (new_type(ann, "Equipment"), new_type(rival, "Equipment"))
    for body in [
      `{"name":"Part of","kind":"link"}`,
      "\{\"name\":\"Part of\",\"kind\":\"link\",\"links_to\":{theirs}}",
      "\{\"name\":\"Part of\",\"kind\":\"text\",\"links_to\":{ours}}",
    ] {
      expect ann.post("/types/{ours}/fields", body).text_at("field") == "links_to"
    }

    expect ann.get("/types/{theirs}/fields").status() == 404
  })
}

test "a field can be renamed, and marked unique once it has no duplicates" {
  with_server(() => {
    ann = new_org("ann")
    equipment = new_type(ann, "Equipment")
    serial = new_field(ann, equipment, `{"name":"Serial","kind":"text"}`)
    _ = new_field(ann, equipment, `{"name":"Notes","kind":"text"}`)
    drill = new_record(ann, equipment, "Drill", `"Serial":"A1"`)
    saw = new_record(ann, equipment, "Saw", `"Serial":"A1"`)

    expect ann.patch("/fields/{serial}", `{"name":"Notes"}`).text_at("code") == "name_taken"
    expect ann.patch("/fields/{serial}", `{"is_unique":true}`).text_at("code") == "duplicates"
    expect ann.patch("/records/{saw}", `{"values":{"Serial":"a1"}}`).status() == 200
    expect ann.patch("/fields/{serial}", `{"name":"Tag","is_unique":true}`).status() == 204
    expect ann.get("/records/{drill}").json_at("values") == `{"Tag":"A1"}`
    expect ann.patch("/records/{saw}", `{"values":{"Tag":"A1"}}`).text_at("code") == "duplicates"
  })
}

test "the list of a type's fields isn't paged" {
  with_server(() => {
    ann = new_org("ann")
    equipment = new_type(ann, "Equipment")
    for name in ["Place", "Serial", "Notes"] {
      _ = new_field(ann, equipment, "\{\"name\":\"{name}\",\"kind\":\"text\"}")
    }

    listed = ann.get("/types/{equipment}/fields?limit=1")
    expect listed.int_at("items.size") == 3 and not listed.body.contains(`"next"`)
  })
}
