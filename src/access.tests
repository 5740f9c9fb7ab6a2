// Who can reach what: other organizations, plain members, and people who have lost their access.
import tasks
import server/access_test { Customer }
import server/scenarios { Reply, TestClient }
import server/test_db
import server/two_worlds
import ./customers { set_up_customer }
import ./scene {
  after, holding_lock, link_to, names_in, new_field, new_link_field, new_member, new_org,
  new_record, new_type, new_view, stock_prices, to_number, with_server,
}

with scenarios

// The access test copies requests that worked, so this sends some that it can't make up.
fn set_up_more_forms(name: Str) -> Customer {
  customer = set_up_customer(name)
  admin = customer.people[0]
  vans = new_type(admin, "{name} vans")
  notes = new_field(admin, vans, `{"name":"Notes","kind":"text"}`)
  _ = new_field(admin, vans, `{"name":"Due","kind":"date"}`)
  _ = new_field(admin, vans, `{"name":"Color","kind":"choice"}`)
  _ = new_link_field(admin, vans, "Tows", vans)
  first = new_record(admin, vans, "{name} van", `"Notes":"dented","Due":"2027-04-01"`)
  _ = new_record(admin, vans, "{name} truck", `"Notes":"rusty",` + link_to("Tows", first))
  _ = new_record(admin, vans, "{name} bus", `"Notes":"new"`)
  _ = new_record(admin, vans, "{name} cab", `"Notes":"sold"`)

  by_hand = `{"kind":"choice","read_as":{"new":"New","rusty":"Old"},"set_aside":["dented","sold"]}`
  expect admin.post("/fields/{notes}/conversion-preview", by_hand).status() == 200
  customer
}

// This finds each route by itself, and fails if one organization can see or change another's data,
// or a member can do an administrator's work.
test "each route keeps organizations apart" {
  set_time_limit(10m)
  access_test.run(with_server, set_up_more_forms, [:untested("/orgs/*")], read_rows: test_db.rows)
}

// The access test can't make these requests.
test "no filter, and no page's cursor, reaches another organization" {
  with_server(() => {
    (ann, rival) = (new_org("ann"), new_org("rival"))
    for admin in [ann, rival] {
      vans = new_type(admin, "Vans")
      _ = new_link_field(admin, vans, "Tows", vans)
      _ = new_field(admin, vans, `{"name":"Notes","kind":"text"}`)
      _ = new_field(admin, vans, `{"name":"Seats","kind":"number"}`)
      _ = new_view(admin, vans, "")
    }

    same = `"Notes":"dented","Seats":2`
    (own, theirs) = (new_record(ann, 1, "Van", same), new_record(rival, 2, "Secret", same))
    _ = new_record(rival, 2, "Tractor", "{same},{link_to("Tows", new_record(rival, 2, "Van"))}")
    expect ann.patch("/records/{own}", "\{\"values\":\{{link_to("Tows", own)}}}").status() == 200
    made_up = "00000000-0000-4000-8000-000000000000"
    for op in ["one_of", "none_of"] {
      expect send_filter(ann, 1, links(op, own, own)).all(reply => reply.status() < 300)
      refusals = send_filter(ann, 1, links(op, own, theirs))
      expect refusals.all(reply => reply.status() == 400)
      expect refusals.map(reply => reply.body)
        == send_filter(ann, 1, links(op, own, made_up)).map(reply => reply.body)
    }

    for condition in [
      `{"op":"one_of","field":"Notes","values":["dented",null]}`,
      `{"op":"none_of","field":"Notes","values":["new",null]}`,
      `{"op":"contains","field":"Notes","value":"dent"}`,
      `{"op":"contains","field":"Tows","value":"van"}`,
      `{"op":"at_least","field":"Seats","value":1}`,
      `{"op":"at_most","field":"Seats","value":3}`,
    ] {
      expect names_in(send_filter(ann, 1, condition)[0]) == "Van"
      expect send_filter(ann, 2, condition).all(reply => reply.status() == 404)
    }

    expect rival.get("/views/2").json_at("filter") == "[]"
    cursor = rival.post("/types/2/search?limit=1", `{"filter":[]}`).text_at("next")
    expect names_in(ann.post("/types/1/search?after={cursor}", `{"filter":[]}`)) == "Van"
    expect ann.post("/types/2/search?after={cursor}", `{"filter":[]}`).status() == 404
  })
}

fn links(op: Str, one: Str, other: Str) -> Text {
  "\{\"op\":\"{op}\",\"field\":\"Tows\",\"values\":[\{\"id\":\"{one}\"},\{\"id\":\"{other}\"}]}"
}

// Sends it to each route that takes a filter. `id` is of both a type and its view.
fn send_filter(admin: TestClient, id: Int, condition: Str) -> List<Reply> {
  view = "\{\"name\":\"View\",\"filter\":[{condition}]}"
  [
    admin.post("/types/{id}/search", "\{\"filter\":[{condition}]}"),
    admin.post("/types/{id}/views", view),
    admin.put("/views/{id}", view),
    admin.post("/types/{id}/rules", "\{\"field\":\"Notes\",\"when\":[{condition}]}"),
  ]
}

// Whoever sends these is an administrator of `stock_prices`, and each of them would work.
fn writes_by_admin(drill: Str) -> List<(Text, Text, Text)> {
  [
    ("POST", "/members", `{"name":"Back door","role":"admin"}`),
    ("POST", "/members/1/token", ""),
    ("DELETE", "/members/1", ""),
    ("POST", "/fields/1/conversions", to_number),
    ("POST", "/fields/1/cleanups", `{"set_aside":["n/a"]}`),
    ("PATCH", "/records/{drill}", `{"name":"Mine"}`),
    ("DELETE", "/records/{drill}", ""),
    ("DELETE", "/views/1", ""),
  ]
}

test "however someone loses access, a write of theirs that was waiting its turn is refused" {
  (method, suffix, done): (Text, Text, Int) = each(("POST", "/token", 201), ("DELETE", "", 204))
  with_server(() => {
    ann = new_org("ann")
    for at, write in writes_by_admin(stock_prices(ann)) {
      leaver = new_member(ann, "leaver", "admin")

      // Ann's request takes the organization's lock, and is held up until the other is behind it.
      (_, revoked, written) = tasks.all(
        () => holding_lock("lock table member in share mode", 2s),
        () => after(500ms, () => ann.call(method, "/members/{at + 2}{suffix}", "").status()),
        () => after(1s, () => leaver.call(write.0, write.1, write.2).status()),
      )

      expect (write, revoked, written) == (write, done, 401)
    }
  })
}

// Each write is tried in two worlds of its own, which is slow. The access test above covers these.
const writes_without_values: List<Text> = [
  "POST /orgs",
  "POST /orgs/:id/admins",
  "POST /members",
  "POST /members/:id/token",
  "DELETE /members/:id",
  "POST /types",
  "POST /types/:type_id/fields",
  "PATCH /fields/:id",
  "DELETE /records/:id",
  "DELETE /views/:id",
  "DELETE /rules/:id",
  "POST /review/:id/dismiss",
]

// Ids are numbered across organizations, so both worlds add the same number of each thing.
test "no reply to another organization depends on the words that a field holds or set aside" {
  set_time_limit(20m)
  two_worlds.run(with_server, except: writes_without_values, worlds => {
    (ann, rival) = orgs_with_places()
    _ = worlds.secretly_either(
      owner: ann,
      outsiders: [rival],
      () => link_places(ann, "Vault", "Safe"),
      () => link_places(ann, "Shed", "Yard"),
    )

    // The rival guesses the words, in a unique field, a view, a conversion, a pick list and a
    // cleanup.
    _ = new_record(rival, 2, "Place", `"Place":"Vault"`)
    _ = new_view(rival, 2, `{"op":"one_of","field":"Place","values":["Vault"]}`)
    _ = rival.post("/fields/1/conversion-preview", `{"kind":"text","set_aside":["Vault"]}`)
    _ = rival.post("/fields/2/conversions", `{"kind":"link","links_to":2}`)
    _ = rival.post("/fields/2/conversions", `{"kind":"choice"}`)
    _ = rival.post("/fields/2/choices", `{"label":"Safe"}`)
    for field in [1, 2] { _ = rival.post("/fields/{field}/cleanups", vault_as_safe) }
  })
}

const vault_as_safe: Str = `{"read_as":{"Vault":"Safe"}}`

// The test above makes up its own previews of cleanups. It takes several times as long with these
// in its scene, since it tries each pair of the scene's words in `read_as`.
test "a cleanup's preview is the same whether or not it guesses another organization's words" {
  (linked, kept): (Text, Text) = each(("Vault", "Safe"), ("Safe", "Vault"), ("Shed", "Yard"))
  conversion: Text = each(`{"kind":"link","links_to":2}`, `{"kind":"choice"}`)
  with_server(() => {
    (ann, rival) = orgs_with_places()
    expect link_places(ann, linked, kept).status() == 201
    _ = new_record(rival, 2, "Place", `"Place":"Vault"`)
    expect rival.post("/fields/2/conversions", conversion).status() == 201

    theirs = rival.post("/fields/1/cleanup-preview", vault_as_safe)
    expect theirs.status() == 404
    expect theirs.body == rival.post("/fields/99/cleanup-preview", vault_as_safe).body

    expect rival.post("/fields/2/cleanup-preview", vault_as_safe).body
      == `{"refusals":[],"converted":1,"set_aside":0,"groups":[{"becomes":"Safe","is_new":true,`
        + `"spellings":[{"words":"Vault","records":1}]}],"wont_convert":[],"duplicates":[],`
        + `"rewritten":[],"oversized":[],"dismissed":0,"would_lack":[]}`
    for guess in [
      `{"read_as":{"Safe":"Vault"}}`,
      `{"set_aside":["Safe"]}`,
      `{"dismiss":["Safe"]}`,
    ] {
      expect rival.post("/fields/2/cleanup-preview", guess).status() == 400
    }
  })
}

// The same goes for a search, since the sweep tries many more variations of one that works.
test "a search is the same whether or not it guesses another organization's words" {
  (linked, kept): (Text, Text) = each(("Vault", "Safe"), ("Safe", "Vault"), ("Shed", "Yard"))
  with_server(() => {
    (ann, rival) = orgs_with_places()
    expect link_places(ann, linked, kept).status() == 201
    _ = new_record(rival, 2, "Van", `"Place":"Vault"`)

    for conversion in [`{"kind":"link","links_to":2}`, `{"kind":"choice"}`, `{"kind":"text"}`] {
      expect rival.post("/fields/2/conversions", conversion).status() == 201
      for (words, found) in [("Vault", "Van"), ("Safe", "")] {
        guess = "\{\"filter\":[\{\"op\":\"contains\",\"field\":\"Place\",\"value\":\"{words}\"}]}"
        expect names_in(rival.post("/types/2/search", guess)) == found
        theirs = rival.post("/types/1/search", guess)
        expect theirs.status() == 404 and theirs.body == rival.post("/types/99/search", guess).body
      }
    }
  })
}

// Ann's type and field are number 1, and the rival's are number 2.
fn orgs_with_places() -> (TestClient, TestClient) {
  (ann, rival) = (new_org("ann"), new_org("rival"))
  for admin in [ann, rival] {
    _ = new_field(
      admin,
      new_type(admin, "Place"),
      `{"name":"Place","kind":"text","is_unique":true}`,
    )
  }

  (ann, rival)
}

// Makes one word a linked record, and sets the other aside.
fn link_places(ann: TestClient, linked: Str, kept: Str) -> Reply {
  for words in [linked, kept] { _ = new_record(ann, 1, "Place", "\"Place\":\"{words}\"") }
  ann.post(
    "/fields/1/conversions",
    "\{\"kind\":\"link\",\"links_to\":1,\"set_aside\":[\"{kept}\"]}",
  )
}
