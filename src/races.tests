// Conversions and cleanups that race with other requests, meet faults, or are sent twice.
import tasks
import server/scenarios { TestClient, wait }
import ./scene {
  link_to, names_in, new_field, new_link_field, new_member, new_org, new_record, new_type,
  stock_prices, to_number, with_server,
}

with scenarios

test "a value that's written during a conversion is either converted or refused" {
  with_server(() => {
    ann = new_org("ann")
    bo = new_member(ann, "bo")
    drill = stock_prices(ann)
    (converted, edited) = simulate(
      only: [],
      () => tasks.all(
        () => ann.post("/fields/1/conversions", to_number).status(),
        () => bo.patch("/records/{drill}", `{"values":{"Price":"55"}}`).status(),
      ),
    )

    expect converted == 201
    price = ann.get("/records/{drill}").json_at("values.Price")
    expect (edited == 200 and price == "55") or (edited == 400 and price == "1200")
  })
}

test "a view that's saved during a conversion is either rewritten or refused" {
  with_server(() => {
    ann = new_org("ann")
    bo = new_member(ann, "bo")
    _ = stock_prices(ann)
    view = `{"name":"V","filter":[{"op":"contains","field":"Price","value":"2"}]}`
    (_, added) = simulate(
      only: [],
      () => tasks.all(
        () => ann.post("/fields/1/conversions", to_number),
        () => bo.post("/types/1/views", view).status(),
      ),
    )

    if added == 201 {
      expect names_in(bo.get("/views/2/records")) == "Drill"
    } else {
      expect added == 400 and bo.get("/types/1/views").int_at("items.size") == 1
    }
  })
}

test "when two administrators make the same conversion at once, it happens once" {
  with_server(() => {
    ann = new_org("ann")
    admins = [ann, new_member(ann, "bo", "admin")]
    _ = stock_prices(ann)
    statuses = simulate(only: [], () => {
      tasks.map(admins, admin => admin.post("/fields/1/conversions", to_number).status())
    })

    expect statuses.sorted() == [201, 409]
    expect ann.get("/fields/1/review").int_at("items.size") == 1
  })
}

test "a record that's deleted while a conversion, a value and a view link to it leaves no dead link" {
  with_server(() => {
    ann = new_org("ann")
    bo = new_member(ann, "bo")
    (equipment, places) = (new_type(ann, "Equipment"), new_type(ann, "Places"))
    _ = new_field(ann, equipment, `{"name":"Place","kind":"text"}`)
    _ = new_link_field(ann, equipment, "Home", places)
    attic = new_record(ann, places, "Attic")
    drill = new_record(ann, equipment, "Drill", `"Place":"attic"`)
    at_home = "\{\"op\":\"one_of\",\"field\":\"Home\",\"values\":[\{\"id\":\"{attic}\"}]}"

    statuses = simulate(only: [], () => {
      tasks.map_index(4, at => match at {
        0 => ann.post("/fields/1/conversions", `{"kind":"link","links_to":2}`).status()
        1 => bo.delete("/records/{attic}").status()
        2 => bo.patch("/records/{drill}", "\{\"values\":\{{link_to("Home", attic)}}}").status()
        else => bo.post("/types/1/views", "\{\"name\":\"V\",\"filter\":[{at_home}]}").status()
      })
    })

    // If the record went first, the conversion makes another.
    place = ann.get("/records/{drill}").text_at("values.Place.id")
    if place == attic {
      expect statuses == [201, 409, 200, 201]
    } else {
      expect statuses == [201, 204, 400, 400]
    }

    expect ann.get("/types/2/records").int_at("items.size") == 1
    expect ann.get("/records/{place}").status() == 200
  })
}

test "whatever fails, a conversion happens completely or not at all" {
  set_time_limit(5m)
  with_server(() => {
    ann = new_org("ann")
    drill = stock_prices(ann)
    reply = simulate(() => ann.post("/fields/1/conversions", to_number))

    // A conversion goes on after its client is cut off, and mustn't commit between the reads below.
    wait(1m)

    is_converted = ann.get("/types/1/fields").text_at("items.0.kind") == "number"
    if reply.end is :status(201) { expect is_converted }
    expect ann.get("/records/{drill}").json_at("values.Price")
      == if is_converted { "1200" } else { `"1,200"` }
    expect ann.get("/fields/1/review").contains("n/a") == is_converted
    expect names_in(ann.get("/views/1/records")) == "Drill Saw"
  })
}

test "a late retry doesn't convert a field again, or add a second record" {
  with_server(() => {
    ann = new_org("ann")
    _ = stock_prices(ann)
    (first, second) =
      (ann.with_header("idempotency-key", "1"), ann.with_header("idempotency-key", "2"))
    expect first.post("/fields/1/conversions", to_number).status() == 201
    expect ann.post("/fields/1/conversions", `{"kind":"text"}`).status() == 201
    expect first.post("/fields/1/conversions", to_number).text_at("code") == "already_done"
    expect ann.get("/types/1/fields").text_at("items.0.kind") == "text"

    expect new_record(second, 1, "Vise") == new_record(second, 1, "Vise")
  })
}

// Makes Price a unique pick list, with Drill's as its one choice and Saw's waiting.
fn stock_pick_list(ann: TestClient) -> Text {
  drill = stock_prices(ann)
  expect ann.patch("/fields/1", `{"is_unique":true}`).status() == 204
  expect ann.post("/fields/1/conversions", `{"kind":"choice","set_aside":["n/a"]}`).status() == 201
  drill
}

const rename_prices: Str = `{"read_as":{"1,200":"Dear","n/a":"Free"}}`

test "cleanups, edits and a new view at once leave no duplicate and no removed choice" {
  with_server(() => {
    ann = new_org("ann")
    bo = new_member(ann, "bo", "admin")
    _ = stock_pick_list(ann)
    _ = ann.post("/fields/1/choices", `{"label":"Free"}`)
    view = `{"name":"V","filter":[{"op":"one_of","field":"Price","values":["1,200"]}]}`
    statuses = simulate(only: [], () => {
      tasks.map_index(4, at => match at {
        0 => ann.post("/fields/1/cleanups", rename_prices).status()
        1 => bo.post("/fields/1/cleanups", rename_prices).status()
        2 => bo.post("/types/1/records", `{"name":"Vise","values":{"Price":"Free"}}`).status()
        else => bo.post("/types/1/views", view).status()
      })
    })

    free =
      ann.post("/types/1/search", `{"filter":[{"op":"one_of","field":"Price","values":["Free"]}]}`)
    if statuses[2] == 201 {
      expect statuses[..2] == [409, 409] and names_in(free) == "Vise"
    } else {
      expect statuses[..3].sorted() == [201, 400, 409] and names_in(free) == "Saw"
    }

    if statuses[3] == 201 {
      expect names_in(ann.get("/views/2/records")) == "Drill"
    } else {
      expect statuses[2..] == [409, 400]
    }
  })
}

test "whatever fails, a cleanup happens completely or not at all" {
  set_time_limit(5m)
  with_server(() => {
    ann = new_org("ann")
    drill = stock_pick_list(ann)
    reply = simulate(() => ann.post("/fields/1/cleanups", rename_prices))
    wait(1m)

    is_done = ann.get("/fields/1/conversions").int_at("items.size") == 2
    if reply.end is :status(201) { expect is_done }
    expect ann.get("/records/{drill}").text_at("values.Price")
      == if is_done { "Dear" } else { "1,200" }
    expect ann.get("/fields/1/choices").json_at("items")
      == if is_done { `[{"label":"Dear"},{"label":"Free"}]` } else { `[{"label":"1,200"}]` }
    expect ann.get("/fields/1/review").contains("n/a") != is_done
    expect names_in(ann.get("/views/1/records")) == "Drill Saw"
  })
}

test "a late retry doesn't swap two values back" {
  with_server(() => {
    ann = new_org("ann")
    drill = stock_prices(ann)
    (keyed, swapped) =
      (ann.with_header("idempotency-key", "1"), `{"read_as":{"1,200":"n/a","n/a":"1,200"}}`)
    expect keyed.post("/fields/1/cleanups", swapped).status() == 201
    expect keyed.post("/fields/1/cleanups", swapped).text_at("code") == "already_done"
    expect ann.get("/records/{drill}").text_at("values.Price") == "n/a"
  })
}
