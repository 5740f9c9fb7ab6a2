import server/scenarios { TestClient }
import ./scene { names_in, new_field, new_org, new_record, new_type, with_server }

with scenarios

fn stock_office(ann: TestClient) {
  equipment = new_type(ann, "Equipment")
  _ = new_field(ann, equipment, `{"name":"Place","kind":"text"}`)
  _ = new_field(ann, equipment, `{"name":"Price","kind":"number"}`)
  _ = new_field(ann, equipment, `{"name":"Due","kind":"date"}`)
  _ = new_record(ann, equipment, "Drill", `"Place":"École 5%","Price":9,"Due":"2027-01-31"`)
  _ = new_record(ann, equipment, "Saw", `"Place":"Attic","Price":10.5,"Due":"0999-02-01"`)
  _ = new_record(ann, equipment, "Vise")
}

test "a search finds the records that pass all of its conditions" {
  with_server(() => {
    ann = new_org("ann")
    stock_office(ann)
    for (filter, expected) in [
      ("", "Drill Saw Vise"),
      (`{"field":"Place","op":"one_of","values":["Attic","Cellar"]}`, "Saw"),
      (`{"field":"Place","op":"one_of","values":["attic"]}`, ""),
      (`{"field":"Place","op":"one_of","values":[]}`, ""),
      (`{"field":"Place","op":"one_of","values":[null,"Attic"]}`, "Saw Vise"),
      (`{"field":"Place","op":"none_of","values":["Attic"]}`, "Drill Vise"),
      (`{"field":"Place","op":"none_of","values":[null]}`, "Drill Saw"),
      (`{"field":"Place","op":"contains","value":"éCOLE"}`, "Drill"),
      (`{"field":"Place","op":"contains","value":"%"}`, "Drill"),
      (`{"field":"Price","op":"one_of","values":[10.50]}`, "Saw"),
      (`{"field":"Price","op":"at_least","value":10.5}`, "Saw"),
      (`{"field":"Price","op":"at_most","value":9}`, "Drill"),
      (`{"field":"Due","op":"at_least","value":"2027-01-31"}`, "Drill"),
      (`{"field":"Due","op":"at_most","value":"2027-01-30"}`, "Saw"),
      (
        `{"field":"Price","op":"at_least","value":1},{"field":"Price","op":"at_most","value":10}`,
        "Drill",
      ),
    ] {
      expect names_in(ann.post("/types/1/search", "\{\"filter\":[{filter}]}")) == expected
    }
  })
}

test "a condition has to suit its field" {
  with_server(() => {
    ann = new_org("ann")
    stock_office(ann)
    for filter in [
      `{"field":"Price","op":"contains","value":"1"}`,
      `{"field":"Due","op":"contains","value":"2027-01-31"}`,
      `{"field":"Place","op":"at_least","value":"A"}`,
      `{"field":"Due","op":"one_of","values":["soon"]}`,
      `{"field":"Color","op":"one_of","values":[]}`,
      List.filled(11, `{"field":"Due","op":"one_of","values":[]}`).join(","),
    ] {
      expect ann.post("/types/1/search", "\{\"filter\":[{filter}]}").status() == 400
    }
  })
}
