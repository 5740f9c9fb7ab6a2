import tasks
import server/scenarios
import ./scene { link_to, new_field, new_link_field, new_org, new_record, new_type, with_server }

with scenarios

test "a record holds each kind of value, and its detail resolves its links" {
  with_server(() => {
    ann = new_org("ann")
    (equipment, places) = (new_type(ann, "Equipment"), new_type(ann, "Places"))
    _ = new_field(ann, equipment, `{"name":"Notes","kind":"text"}`)
    _ = new_field(ann, equipment, `{"name":"Price","kind":"number"}`)
    _ = new_field(ann, equipment, `{"name":"Due","kind":"date"}`)
    state = new_field(ann, equipment, `{"name":"State","kind":"choice"}`)
    _ = ann.post("/fields/{state}/choices", `{"label":"In use"}`)
    _ = new_link_field(ann, equipment, "Place", places)
    attic = new_record(ann, places, "Attic")

    plain = `"Notes":" old ","Price":12.5,"Due":"2027-04-01"`
    drill =
      new_record(ann, equipment, "Drill", "{plain},\"State\":\"IN USE\",{link_to("Place", attic)}")
    expect ann.patch("/records/{attic}", `{"name":"Loft"}`).status() == 200
    expect ann.get("/records/{drill}").json_at("values")
      == "\{{plain},\"State\":\"In use\",\"Place\":\{\"id\":\"{attic}\",\"name\":\"Loft\"}}"

    edited = ann.patch("/records/{drill}", `{"values":{"Notes":null,"Place":null,"Price":3}}`)
    expect edited.json_at("values") == `{"Price":3,"Due":"2027-04-01","State":"In use"}`
    for (field, value) in [("State", `"Lost"`), ("Price", `"3"`), ("Color", `"red"`)] {
      refused = ann.patch("/records/{drill}", "\{\"values\":\{\"Due\":null,\"{field}\":{value}}}")
      expect refused.status() == 400 and refused.text_at("field") == field
    }

    expect ann.get("/records/{drill}").body == edited.body
  })
}

test "a link points only at an existing record of its own organization and type" {
  with_server(() => {
    (ann, rival) = (new_org("ann"), new_org("rival"))
    (equipment, places) = (new_type(ann, "Equipment"), new_type(ann, "Places"))
    _ = new_link_field(ann, equipment, "Place", places)
    attic = new_record(ann, places, "Attic")
    drill = new_record(ann, equipment, "Drill", link_to("Place", attic))
    vault = new_record(rival, new_type(rival, "Places"), "Vault")

    for target in [vault, drill] {
      expect ann.patch("/records/{drill}", "\{\"values\":\{{link_to("Place", target)}}}").status()
        == 400
    }

    expect rival.delete("/records/{attic}").status() == 404
    expect ann.delete("/records/{attic}").text_at("code") == "in_use"
    expect ann.delete("/records/{drill}").status() == 204
    expect ann.delete("/records/{attic}").status() == 204
  })
}

test "when two records take a unique value at once, only one gets it" {
  with_server(() => {
    ann = new_org("ann")
    equipment = new_type(ann, "Equipment")
    _ = new_field(ann, equipment, `{"name":"Serial","kind":"text","is_unique":true}`)
    body = `{"name":"Drill","values":{"Serial":"A1"}}`
    replies = tasks.map_index(2, _ => ann.post("/types/{equipment}/records", body))
    expect replies.map(reply => reply.status()).sorted() == [201, 409]

    // The record that has the value can be saved with it again.
    winner = replies.first_where(reply => reply.status() == 201) else panic("one was added")
    expect ann.patch("/records/{winner.text_at("id")}", body).status() == 200
  })
}
