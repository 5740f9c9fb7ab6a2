// Tests of the whole server: races, faults, the database's own rules, and who can reach what.
import tasks
import server/access_test { Customer }
import server/request_search
import server/scenarios { Reply, TestClient, wait }
import server/test_db
import server/two_worlds
import ./scene {
  after, holding_lock, link_to, names_in, new_field, new_link_field, new_member, new_org,
  new_record, new_type, new_view, with_server,
}

with scenarios

const to_number: Str = `{"kind":"number","decimal_mark":"point"}`

// Field 1 is Price, a text that view 1 tests. Returns the id of the record whose price converts.
fn stock_office(ann: TestClient) -> Text {
  equipment = new_type(ann, "Equipment")
  _ = new_field(ann, equipment, `{"name":"Price","kind":"text"}`)
  _ = new_view(ann, equipment, `{"op":"one_of","field":"Price","values":["1,200","n/a"]}`)
  _ = new_record(ann, equipment, "Saw", `"Price":"n/a"`)
  new_record(ann, equipment, "Drill", `"Price":"1,200"`)
}

// ## Races and faults

test "a value that's written during a conversion is either converted or refused" {
  with_server(() => {
    ann = new_org("ann")
    bo = new_member(ann, "bo")
    drill = stock_office(ann)
    (converted, edited) = simulate(
      only: [],
      () => tasks.all(
        () => ann.post("/fields/1/conversions", to_number).status(),
        () => bo.patch("/records/{drill}", `{"values":{"Price":"55"}}`).status(),
      ),
    )

    expect converted == 201
    price = ann.get("/records/{drill}").json_at("values.Price")
    expect (edited == 200 and price == "55") or (edited == 400 and price == "1200")
  })
}

test "a view that's saved during a conversion is either rewritten or refused" {
  with_server(() => {
    ann = new_org("ann")
    bo = new_member(ann, "bo")
    _ = stock_office(ann)
    view = `{"name":"V","filter":[{"op":"contains","field":"Price","value":"2"}]}`
    (_, added) = simulate(
      only: [],
      () => tasks.all(
        () => ann.post("/fields/1/conversions", to_number),
        () => bo.post("/types/1/views", view).status(),
      ),
    )

    if added == 201 {
      expect names_in(bo.get("/views/2/records")) == "Drill"
    } else {
      expect added == 400 and bo.get("/types/1/views").int_at("items.size") == 1
    }
  })
}

test "when two administrators make the same conversion at once, it happens once" {
  with_server(() => {
    ann = new_org("ann")
    admins = [ann, new_member(ann, "bo", "admin")]
    _ = stock_office(ann)
    statuses = simulate(only: [], () => {
      tasks.map(admins, admin => admin.post("/fields/1/conversions", to_number).status())
    })

    expect statuses.sorted() == [201, 409]
    expect ann.get("/fields/1/review").int_at("items.size") == 1
  })
}

test "a record that's deleted while a conversion, a value and a view link to it leaves no dead link" {
  with_server(() => {
    ann = new_org("ann")
    bo = new_member(ann, "bo")
    (equipment, places) = (new_type(ann, "Equipment"), new_type(ann, "Places"))
    _ = new_field(ann, equipment, `{"name":"Place","kind":"text"}`)
    _ = new_link_field(ann, equipment, "Home", places)
    attic = new_record(ann, places, "Attic")
    drill = new_record(ann, equipment, "Drill", `"Place":"attic"`)
    at_home = "\{\"op\":\"one_of\",\"field\":\"Home\",\"values\":[\{\"id\":\"{attic}\"}]}"

    statuses = simulate(only: [], () => {
      tasks.map_index(4, at => match at {
        0 => ann.post("/fields/1/conversions", `{"kind":"link","links_to":2}`).status()
        1 => bo.delete("/records/{attic}").status()
        2 => bo.patch("/records/{drill}", "\{\"values\":\{{link_to("Home", attic)}}}").status()
        else => bo.post("/types/1/views", "\{\"name\":\"V\",\"filter\":[{at_home}]}").status()
      })
    })

    // If the record went first, the conversion makes another.
    place = ann.get("/records/{drill}").text_at("values.Place.id")
    if place == attic {
      expect statuses == [201, 409, 200, 201]
    } else {
      expect statuses == [201, 204, 400, 400]
    }

    expect ann.get("/types/2/records").int_at("items.size") == 1
    expect ann.get("/records/{place}").status() == 200
  })
}

test "whatever fails, a conversion happens completely or not at all" {
  set_time_limit(5m)
  with_server(() => {
    ann = new_org("ann")
    drill = stock_office(ann)
    reply = simulate(() => ann.post("/fields/1/conversions", to_number))

    // A conversion goes on after its client is cut off, and mustn't commit between the reads below.
    wait(1m)

    is_converted = ann.get("/types/1/fields").text_at("items.0.kind") == "number"
    if reply.end is :status(201) { expect is_converted }
    expect ann.get("/records/{drill}").json_at("values.Price")
      == if is_converted { "1200" } else { `"1,200"` }
    expect ann.get("/fields/1/review").contains("n/a") == is_converted
    expect names_in(ann.get("/views/1/records")) == "Drill Saw"
  })
}

test "a late retry doesn't convert a field again, or add a second record" {
  with_server(() => {
    ann = new_org("ann")
    _ = stock_office(ann)
    (first, second) =
      (ann.with_header("idempotency-key", "1"), ann.with_header("idempotency-key", "2"))
    expect first.post("/fields/1/conversions", to_number).status() == 201
    expect ann.post("/fields/1/conversions", `{"kind":"text"}`).status() == 201
    expect first.post("/fields/1/conversions", to_number).text_at("code") == "already_done"
    expect ann.get("/types/1/fields").text_at("items.0.kind") == "text"

    expect new_record(second, 1, "Vise") == new_record(second, 1, "Vise")
  })
}

// Makes Price a unique pick list, with Drill's as its one choice and Saw's waiting.
fn stock_pick_list(ann: TestClient) -> Text {
  drill = stock_office(ann)
  expect ann.patch("/fields/1", `{"is_unique":true}`).status() == 204
  expect ann.post("/fields/1/conversions", `{"kind":"choice","set_aside":["n/a"]}`).status() == 201
  drill
}

const rename_prices: Str = `{"read_as":{"1,200":"Dear","n/a":"Free"}}`

test "cleanups, edits and a new view at once leave no duplicate and no removed choice" {
  with_server(() => {
    ann = new_org("ann")
    bo = new_member(ann, "bo", "admin")
    _ = stock_pick_list(ann)
    _ = ann.post("/fields/1/choices", `{"label":"Free"}`)
    view = `{"name":"V","filter":[{"op":"one_of","field":"Price","values":["1,200"]}]}`
    statuses = simulate(only: [], () => {
      tasks.map_index(4, at => match at {
        0 => ann.post("/fields/1/cleanups", rename_prices).status()
        1 => bo.post("/fields/1/cleanups", rename_prices).status()
        2 => bo.post("/types/1/records", `{"name":"Vise","values":{"Price":"Free"}}`).status()
        else => bo.post("/types/1/views", view).status()
      })
    })

    free =
      ann.post("/types/1/search", `{"filter":[{"op":"one_of","field":"Price","values":["Free"]}]}`)
    if statuses[2] == 201 {
      expect statuses[..2] == [409, 409] and names_in(free) == "Vise"
    } else {
      expect statuses[..3].sorted() == [201, 400, 409] and names_in(free) == "Saw"
    }

    if statuses[3] == 201 {
      expect names_in(ann.get("/views/2/records")) == "Drill"
    } else {
      expect statuses[2..] == [409, 400]
    }
  })
}

test "whatever fails, a cleanup happens completely or not at all" {
  set_time_limit(5m)
  with_server(() => {
    ann = new_org("ann")
    drill = stock_pick_list(ann)
    reply = simulate(() => ann.post("/fields/1/cleanups", rename_prices))
    wait(1m)

    is_done = ann.get("/fields/1/conversions").int_at("items.size") == 2
    if reply.end is :status(201) { expect is_done }
    expect ann.get("/records/{drill}").text_at("values.Price")
      == if is_done { "Dear" } else { "1,200" }
    expect ann.get("/fields/1/choices").json_at("items")
      == if is_done { `[{"label":"Dear"},{"label":"Free"}]` } else { `[{"label":"1,200"}]` }
    expect ann.get("/fields/1/review").contains("n/a") != is_done
    expect names_in(ann.get("/views/1/records")) == "Drill Saw"
  })
}

test "a late retry doesn't swap two values back" {
  with_server(() => {
    ann = new_org("ann")
    drill = stock_office(ann)
    (keyed, swapped) =
      (ann.with_header("idempotency-key", "1"), `{"read_as":{"1,200":"n/a","n/a":"1,200"}}`)
    expect keyed.post("/fields/1/cleanups", swapped).status() == 201
    expect keyed.post("/fields/1/cleanups", swapped).text_at("code") == "already_done"
    expect ann.get("/records/{drill}").text_at("values.Price") == "n/a"
  })
}

// ## Sharing the server

test "writes that wait for one organization's conversion don't hold up another" {
  with_server(() => {
    (ann, rival) = (new_org("ann"), new_org("rival"))
    drill = stock_office(ann)
    (_, converted, edits, seen) = tasks.all(
      () => holding_lock("lock table conversion in share mode", 2500ms),
      () => after(100ms, () => ann.post("/fields/1/conversions", to_number).status()),
      () => after(500ms, () => {
        tasks.map_index(20, _ => ann.patch("/records/{drill}", `{"name":"Drill"}`).status())
      }),
      () => after(1s, () => rival.with_timeout(500ms).get("/types")),
    )

    expect seen.end is :status(200)
    expect converted == 201 and edits.all(status => status == 200)
  })
}

test "whichever of its requests are slow, and whoever sends them, an organization leaves room" {
  (method, path, body, status): (Text, Text, Text, Int) = each(
    ("GET", "/views/1/records", "", 200),
    ("POST", "/types/1/search", `{"filter":[]}`, 200),
    ("POST", "/fields/1/conversion-preview", to_number, 200),
    ("POST", "/fields/1/cleanup-preview", `{}`, 200),
    ("POST", "/types/1/records", `{"name":"Vise"}`, 201),
  )

  with_server(() => {
    (ann, rival) = (new_org("ann"), new_org("rival").with_timeout(500ms))
    _ = stock_office(ann)
    admins = List.filled_by(20, at => new_member(ann, "admin {at}", "admin"))
    (_, statuses, (seen, added)) = tasks.all(
      () => holding_lock("lock table field", 2500ms),
      () => after(100ms, () => tasks.map(admins, admin => admin.call(method, path, body).status())),
      () => after(1s, () => (rival.get("/types"), rival.post("/types", `{"name":"Places"}`))),
    )

    expect seen.end is :status(200) and added.end is :status(201)
    expect statuses.all(each_status => each_status == status)
  })
}

// ## Who can reach what

fn set_up_customer(name: Str) -> Customer {
  admin = new_org(name)

  // The access test replaces the token of the first member that it finds, so that's a spare.
  _ = new_member(admin, "{name} spare")
  member = new_member(admin, "{name} member")
  (equipment, places) = (new_type(admin, "{name} equipment"), new_type(admin, "{name} places"))
  _ = new_link_field(admin, equipment, "Place", places)
  state = new_field(admin, equipment, `{"name":"State","kind":"text"}`)
  attic = new_record(member, places, "{name} attic")
  drill = new_record(member, equipment, "{name} drill", link_to("Place", attic))
  _ = new_field(admin, equipment, `{"name":"Price","kind":"number","is_unique":true}`)
  _ = member.patch("/records/{drill}", "\{\"values\":\{\"State\":\"{name} worn\",\"Price\":5}}")
  _ = new_record(member, equipment, "{name} saw", "\"State\":\"{name} lost\"")
  in_attic = "\{\"op\":\"one_of\",\"field\":\"Place\",\"values\":[\{\"id\":\"{attic}\"}]}"

  // It copies the first of these, which still work once it has renamed or converted a field.
  for filter in ["", in_attic] {
    view = new_view(member, equipment, filter)
    replaced = member.put("/views/{view}", "\{\"name\":\"{name} view\",\"filter\":[{filter}]}")
    expect replaced.status() == 200
  }

  _ = member.post("/types/{equipment}/search", "\{\"filter\":[{in_attic}]}")
  _ = admin.post("/types/{equipment}/rules", `{"field":"Place"}`)

  to_choice = "\{\"kind\":\"choice\",\"set_aside\":[\"{name} lost\"]}"
  _ = admin.post("/fields/{state}/conversion-preview", `{"kind":"date"}`)
  _ = admin.post("/fields/{state}/conversions", to_choice)
  _ = admin.post("/fields/{state}/choices", "\{\"label\":\"{name} new\"}")

  // The access test sends these again, so none may use up the words that it or another names.
  (worn, new, lost) = ("\"{name} worn\"", "\"{name} new\"", "\"{name} lost\"")
  unchanged = "\{\"read_as\":\{{worn}:{worn},{new}:{new}},\"retry\":true}"
  for (route, body, status) in [
    ("cleanup-preview", "\{\"set_aside\":[{worn},{new}],\"dismiss\":[{lost}]}", 200),
    ("cleanup-preview", unchanged, 200),
    ("cleanups", unchanged, 201),
  ] {
    expect admin.post("/fields/{state}/{route}", body).status() == status
  }

  for list in ["review", "choices", "conversions"] { _ = member.get("/fields/{state}/{list}") }
  _ = admin.post("/fields/{state}/conversion-preview", "\{\"kind\":\"link\",\"links_to\":{places}}")

  Customer {
    people: [admin, member],
    never_changes: [
      ([member], "select id, role, token_hash::text from member"),
      ([member], "select * from record_type"),
      ([member], "select * from field"),
      ([member], "select * from choice"),
      ([member], "select * from required_rule"),
      ([member], "select * from conversion"),
    ],
  }
}

// The access test copies requests that worked, so this sends some that it can't make up.
fn set_up_more_forms(name: Str) -> Customer {
  customer = set_up_customer(name)
  admin = customer.people[0]
  vans = new_type(admin, "{name} vans")
  notes = new_field(admin, vans, `{"name":"Notes","kind":"text"}`)
  _ = new_field(admin, vans, `{"name":"Due","kind":"date"}`)
  _ = new_field(admin, vans, `{"name":"Color","kind":"choice"}`)
  _ = new_link_field(admin, vans, "Tows", vans)
  first = new_record(admin, vans, "{name} van", `"Notes":"dented","Due":"2027-04-01"`)
  _ = new_record(admin, vans, "{name} truck", `"Notes":"rusty",` + link_to("Tows", first))
  _ = new_record(admin, vans, "{name} bus", `"Notes":"new"`)
  _ = new_record(admin, vans, "{name} cab", `"Notes":"sold"`)

  by_hand = `{"kind":"choice","read_as":{"new":"New","rusty":"Old"},"set_aside":["dented","sold"]}`
  expect admin.post("/fields/{notes}/conversion-preview", by_hand).status() == 200
  customer
}

// This finds each route by itself, and fails if one organization can see or change another's data,
// or a member can do an administrator's work.
test "each route keeps organizations apart" {
  set_time_limit(10m)
  access_test.run(with_server, set_up_more_forms, [:untested("/orgs/*")], read_rows: test_db.rows)
}

// The access test can't make these requests.
test "no filter, and no page's cursor, reaches another organization" {
  with_server(() => {
    (ann, rival) = (new_org("ann"), new_org("rival"))
    for admin in [ann, rival] {
      vans = new_type(admin, "Vans")
      _ = new_link_field(admin, vans, "Tows", vans)
      _ = new_field(admin, vans, `{"name":"Notes","kind":"text"}`)
      _ = new_field(admin, vans, `{"name":"Seats","kind":"number"}`)
      _ = new_view(admin, vans, "")
    }

    same = `"Notes":"dented","Seats":2`
    (own, theirs) = (new_record(ann, 1, "Van", same), new_record(rival, 2, "Secret", same))
    _ = new_record(rival, 2, "Tractor", "{same},{link_to("Tows", new_record(rival, 2, "Van"))}")
    expect ann.patch("/records/{own}", "\{\"values\":\{{link_to("Tows", own)}}}").status() == 200
    made_up = "00000000-0000-4000-8000-000000000000"
    for op in ["one_of", "none_of"] {
      expect send_filter(ann, 1, links(op, own, own)).all(reply => reply.status() < 300)
      refusals = send_filter(ann, 1, links(op, own, theirs))
      expect refusals.all(reply => reply.status() == 400)
      expect refusals.map(reply => reply.body)
        == send_filter(ann, 1, links(op, own, made_up)).map(reply => reply.body)
    }

    for condition in [
      `{"op":"one_of","field":"Notes","values":["dented",null]}`,
      `{"op":"none_of","field":"Notes","values":["new",null]}`,
      `{"op":"contains","field":"Notes","value":"dent"}`,
      `{"op":"contains","field":"Tows","value":"van"}`,
      `{"op":"at_least","field":"Seats","value":1}`,
      `{"op":"at_most","field":"Seats","value":3}`,
    ] {
      expect names_in(send_filter(ann, 1, condition)[0]) == "Van"
      expect send_filter(ann, 2, condition).all(reply => reply.status() == 404)
    }

    expect rival.get("/views/2").json_at("filter") == "[]"
    cursor = rival.post("/types/2/search?limit=1", `{"filter":[]}`).text_at("next")
    expect names_in(ann.post("/types/1/search?after={cursor}", `{"filter":[]}`)) == "Van"
    expect ann.post("/types/2/search?after={cursor}", `{"filter":[]}`).status() == 404
  })
}

fn links(op: Str, one: Str, other: Str) -> Text {
  "\{\"op\":\"{op}\",\"field\":\"Tows\",\"values\":[\{\"id\":\"{one}\"},\{\"id\":\"{other}\"}]}"
}

// Sends it to each route that takes a filter. `id` is of both a type and its view.
fn send_filter(admin: TestClient, id: Int, condition: Str) -> List<Reply> {
  view = "\{\"name\":\"View\",\"filter\":[{condition}]}"
  [
    admin.post("/types/{id}/search", "\{\"filter\":[{condition}]}"),
    admin.post("/types/{id}/views", view),
    admin.put("/views/{id}", view),
    admin.post("/types/{id}/rules", "\{\"field\":\"Notes\",\"when\":[{condition}]}"),
  ]
}

// Whoever sends these is an administrator of `stock_office`, and each of them would work.
fn writes_by_admin(drill: Str) -> List<(Text, Text, Text)> {
  [
    ("POST", "/members", `{"name":"Back door","role":"admin"}`),
    ("POST", "/members/1/token", ""),
    ("DELETE", "/members/1", ""),
    ("POST", "/fields/1/conversions", to_number),
    ("POST", "/fields/1/cleanups", `{"set_aside":["n/a"]}`),
    ("PATCH", "/records/{drill}", `{"name":"Mine"}`),
    ("DELETE", "/records/{drill}", ""),
    ("DELETE", "/views/1", ""),
  ]
}

test "however someone loses access, a write of theirs that was waiting its turn is refused" {
  (method, suffix, done): (Text, Text, Int) = each(("POST", "/token", 201), ("DELETE", "", 204))
  with_server(() => {
    ann = new_org("ann")
    for at, write in writes_by_admin(stock_office(ann)) {
      leaver = new_member(ann, "leaver", "admin")

      // Ann's request takes the organization's lock, and is held up until the other is behind it.
      (_, revoked, written) = tasks.all(
        () => holding_lock("lock table member in share mode", 2s),
        () => after(500ms, () => ann.call(method, "/members/{at + 2}{suffix}", "").status()),
        () => after(1s, () => leaver.call(write.0, write.1, write.2).status()),
      )

      expect (write, revoked, written) == (write, done, 401)
    }
  })
}

// Each write is tried in two worlds of its own, which is slow. The access test above covers these.
const writes_without_values: List<Text> = [
  "POST /orgs",
  "POST /orgs/:id/admins",
  "POST /members",
  "POST /members/:id/token",
  "DELETE /members/:id",
  "POST /types",
  "POST /types/:type_id/fields",
  "PATCH /fields/:id",
  "DELETE /records/:id",
  "DELETE /views/:id",
  "DELETE /rules/:id",
  "POST /review/:id/dismiss",
]

// Ids are numbered across organizations, so both worlds add the same number of each thing.
test "no reply to another organization depends on the words that a field holds or set aside" {
  set_time_limit(20m)
  two_worlds.run(with_server, except: writes_without_values, worlds => {
    (ann, rival) = orgs_with_places()
    _ = worlds.secretly_either(
      owner: ann,
      outsiders: [rival],
      () => link_places(ann, "Vault", "Safe"),
      () => link_places(ann, "Shed", "Yard"),
    )

    // The rival guesses the words, in a unique field, a view, a conversion, a pick list and a
    // cleanup.
    _ = new_record(rival, 2, "Place", `"Place":"Vault"`)
    _ = new_view(rival, 2, `{"op":"one_of","field":"Place","values":["Vault"]}`)
    _ = rival.post("/fields/1/conversion-preview", `{"kind":"text","set_aside":["Vault"]}`)
    _ = rival.post("/fields/2/conversions", `{"kind":"link","links_to":2}`)
    _ = rival.post("/fields/2/conversions", `{"kind":"choice"}`)
    _ = rival.post("/fields/2/choices", `{"label":"Safe"}`)
    for field in [1, 2] { _ = rival.post("/fields/{field}/cleanups", vault_as_safe) }
  })
}

const vault_as_safe: Str = `{"read_as":{"Vault":"Safe"}}`

// The test above makes up its own previews of cleanups. It takes several times as long with these
// in its scene, since it tries each pair of the scene's words in `read_as`.
test "a cleanup's preview is the same whether or not it guesses another organization's words" {
  (linked, kept): (Text, Text) = each(("Vault", "Safe"), ("Safe", "Vault"), ("Shed", "Yard"))
  conversion: Text = each(`{"kind":"link","links_to":2}`, `{"kind":"choice"}`)
  with_server(() => {
    (ann, rival) = orgs_with_places()
    expect link_places(ann, linked, kept).status() == 201
    _ = new_record(rival, 2, "Place", `"Place":"Vault"`)
    expect rival.post("/fields/2/conversions", conversion).status() == 201

    theirs = rival.post("/fields/1/cleanup-preview", vault_as_safe)
    expect theirs.status() == 404
    expect theirs.body == rival.post("/fields/99/cleanup-preview", vault_as_safe).body

    expect rival.post("/fields/2/cleanup-preview", vault_as_safe).body
      == `{"refusals":[],"converted":1,"set_aside":0,"groups":[{"becomes":"Safe","is_new":true,`
        + `"spellings":[{"words":"Vault","records":1}]}],"wont_convert":[],"duplicates":[],`
        + `"rewritten":[],"oversized":[],"dismissed":0,"would_lack":[]}`
    for guess in [
      `{"read_as":{"Safe":"Vault"}}`,
      `{"set_aside":["Safe"]}`,
      `{"dismiss":["Safe"]}`,
    ] {
      expect rival.post("/fields/2/cleanup-preview", guess).status() == 400
    }
  })
}

// The same goes for a search, since the sweep tries many more variations of one that works.
test "a search is the same whether or not it guesses another organization's words" {
  (linked, kept): (Text, Text) = each(("Vault", "Safe"), ("Safe", "Vault"), ("Shed", "Yard"))
  with_server(() => {
    (ann, rival) = orgs_with_places()
    expect link_places(ann, linked, kept).status() == 201
    _ = new_record(rival, 2, "Van", `"Place":"Vault"`)

    for conversion in [`{"kind":"link","links_to":2}`, `{"kind":"choice"}`, `{"kind":"text"}`] {
      expect rival.post("/fields/2/conversions", conversion).status() == 201
      for (words, found) in [("Vault", "Van"), ("Safe", "")] {
        guess = "\{\"filter\":[\{\"op\":\"contains\",\"field\":\"Place\",\"value\":\"{words}\"}]}"
        expect names_in(rival.post("/types/2/search", guess)) == found
        theirs = rival.post("/types/1/search", guess)
        expect theirs.status() == 404 and theirs.body == rival.post("/types/99/search", guess).body
      }
    }
  })
}

// Ann's type and field are number 1, and the rival's are number 2.
fn orgs_with_places() -> (TestClient, TestClient) {
  (ann, rival) = (new_org("ann"), new_org("rival"))
  for admin in [ann, rival] {
    _ = new_field(
      admin,
      new_type(admin, "Place"),
      `{"name":"Place","kind":"text","is_unique":true}`,
    )
  }

  (ann, rival)
}

// Makes one word a linked record, and sets the other aside.
fn link_places(ann: TestClient, linked: Str, kept: Str) -> Reply {
  for words in [linked, kept] { _ = new_record(ann, 1, "Place", "\"Place\":\"{words}\"") }
  ann.post(
    "/fields/1/conversions",
    "\{\"kind\":\"link\",\"links_to\":1,\"set_aside\":[\"{kept}\"]}",
  )
}

test "no sequence of requests gets a 500" (seed: request_search.Seed) {
  set_time_limit(10m)
  request_search.run(with_server, seed, set_up_customer, requests: 150)
}
