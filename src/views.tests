import server/scenarios
import ./scene {
  link_to, names_in, new_field, new_link_field, new_member, new_org, new_record, new_type, new_view,
  with_server,
}

with scenarios

test "everyone can use a view, and only its author or an administrator changes it" {
  with_server(() => {
    ann = new_org("ann")
    (bo, cy) = (new_member(ann, "bo"), new_member(ann, "cy"))
    equipment = new_type(ann, "Equipment")
    price = new_field(ann, equipment, `{"name":"Price","kind":"number"}`)
    _ = new_record(bo, equipment, "Drill", `"Price":90`)
    _ = new_record(bo, equipment, "Saw", `"Price":10`)
    id = new_view(bo, equipment, `{"op":"at_least","field":"Price","value":50}`)

    _ = ann.patch("/fields/{price}", `{"name":"Cost"}`)
    expect names_in(cy.get("/views/{id}/records")) == "Drill"
    expect cy.get("/types/{equipment}/views").json_at("items.0.filter")
      == `[{"op":"at_least","field":"Cost","value":50}]`

    everything = `{"name":"All","filter":[]}`
    expect cy.put("/views/{id}", everything).status() == 403
    expect cy.delete("/views/{id}").status() == 403
    expect bo.put("/views/{id}", everything).text_at("name") == "All"
    expect names_in(cy.get("/views/{id}/records")) == "Drill Saw"
    expect ann.delete("/views/{id}").status() == 204
  })
}

test "a view names only the organization's own records, which can't be deleted from under it" {
  with_server(() => {
    (ann, rival) = (new_org("ann"), new_org("rival"))
    bo = new_member(ann, "bo")
    (equipment, places) = (new_type(ann, "Equipment"), new_type(ann, "Places"))
    _ = new_link_field(ann, equipment, "Place", places)
    attic = new_record(ann, places, "Attic")
    vault = new_record(rival, new_type(rival, "Places"), "Vault")

    expect bo.post("/types/{equipment}/views", "\{\"name\":\"V\",\"filter\":[{is_at(vault)}]}")
        .status()
      == 400
    id = new_view(bo, equipment, is_at(attic))
    expect bo.get("/views/{id}").text_at("filter.0.values.0.name") == "Attic"
    expect ann.delete("/records/{attic}").text_at("code") == "in_use"

    // A member's views leave with them.
    expect ann.delete("/members/{bo.get("/views/{id}").int_at("author_id")}").status() == 204
    expect ann.delete("/records/{attic}").status() == 204
  })
}

fn is_at(record_id: Str) -> Text {
  `{"op":"one_of","field":"Place","values":[{"id":"` + record_id + `"}]}`
}
