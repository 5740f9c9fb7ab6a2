import server/scenarios
import ./scene { names_in, new_field, new_member, new_org, new_record, new_type, with_server }

with scenarios

const serial_in_warehouse: Str =
  `{"field":"Serial","when":[{"op":"one_of","field":"Place","values":["Warehouse"]}]}`

test "a write can't leave a required field empty, but an older record can still be edited" {
  with_server(() => {
    ann = new_org("ann")
    bo = new_member(ann, "bo")
    equipment = new_type(ann, "Equipment")
    _ = new_field(ann, equipment, `{"name":"Place","kind":"text"}`)
    _ = new_field(ann, equipment, `{"name":"Serial","kind":"text"}`)
    older = new_record(bo, equipment, "Older", `"Place":"Warehouse"`)

    expect bo.post("/types/{equipment}/rules", serial_in_warehouse).status() == 403
    id = ann.post("/types/{equipment}/rules", serial_in_warehouse).int_at("id")
    expect bo.get("/types/{equipment}/rules").text_at("items.0.when.0.values.0") == "Warehouse"
    expect names_in(bo.get("/rules/{id}/records")) == "Older"
    expect bo.patch("/records/{older}", `{"name":"Old"}`).json_at("missing") == `["Serial"]`

    to_warehouse = `{"name":"Drill","values":{"Place":"Warehouse"}}`
    refused = bo.post("/types/{equipment}/records", to_warehouse)
    expect refused.text_at("code") == "required" and refused.text_at("field") == "Serial"
    drill = new_record(bo, equipment, "Drill", `"Place":"Van"`)
    expect bo.patch("/records/{drill}", to_warehouse).text_at("code") == "required"

    expect bo.patch("/records/{older}", `{"values":{"Serial":"A1"}}`).json_at("missing") == "[]"
    expect bo.patch("/records/{older}", `{"values":{"Serial":null}}`).text_at("code") == "required"
    expect ann.delete("/rules/{id}").status() == 204
    expect bo.patch("/records/{drill}", to_warehouse).status() == 200
  })
}

test "a rule with no conditions applies to every new record" {
  with_server(() => {
    ann = new_org("ann")
    equipment = new_type(ann, "Equipment")
    _ = new_field(ann, equipment, `{"name":"Serial","kind":"text"}`)
    _ = ann.post("/types/{equipment}/rules", `{"field":"Serial"}`)
    expect ann.post("/types/{equipment}/records", `{"name":"Drill"}`).text_at("code") == "required"
    expect names_in(ann.get("/types/{equipment}/records")) == ""
  })
}
