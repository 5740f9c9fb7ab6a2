// Helpers for the tests that run the real server beside an empty database, on a simulated network
// and clock.
import json
import sql
import tasks
import server/db { Schema }
import server/scenarios { Reply, TestClient, as_user }
import server/test_db
import ./database
import ./main

const operator_token: Str = "the operator's token for tests"

pub fn with_server(scene: fn()) {
  test_db.run(
    main.main,
    database.Migrations.steps,
    settings: ["OPERATOR_TOKEN={operator_token}"],
    scene,
  )
}

// Starts on a database that has had only its first migrations, and holds these rows.
pub fn with_old_rows(steps: Int, rows: Sql, scene: fn()) {
  test_db.run(
    main.main,
    database.Migrations.steps[..steps],
    settings: ["OPERATOR_TOKEN={operator_token}"],
    inserts: [rows],
    scene,
  )
}

pub fn with_token(name: Str, token: Str) -> TestClient {
  as_user(name).with_header("authorization", "Bearer {token}")
}

pub fn operator() -> TestClient { with_token("operator", operator_token) }

pub fn named(name: Str) -> Text { json.object().put("name", name).finish() }

// Adds an organization, and returns its administrator.
pub fn new_org(name: Str) -> TestClient {
  id = operator().post("/orgs", named(name)).int_at("id")
  with_token(name, operator().post("/orgs/{id}/admins", named(name)).text_at("token"))
}

pub fn new_member(admin: TestClient, name: Str, role: Str = "member") -> TestClient {
  body = json.object().put("name", name).put("role", role).finish()
  with_token(name, admin.post("/members", body).text_at("token"))
}

pub fn new_type(admin: TestClient, name: Str) -> Int {
  admin.post("/types", named(name)).int_at("id")
}

pub fn new_field(admin: TestClient, type_id: Int, body: Str) -> Int {
  admin.post("/types/{type_id}/fields", body).int_at("id")
}

pub fn new_link_field(admin: TestClient, type_id: Int, name: Str, links_to: Int) -> Int {
  body = json.object().put("name", name).put("kind", "link").put("links_to", links_to).finish()
  new_field(admin, type_id, body)
}

// `values` is the inside of a JSON object, such as `"Price":5`. Returns the record's id.
pub fn new_record(member: TestClient, type_id: Int, name: Str, values: Str = "") -> Text {
  body = "\{\"name\":{json.quote(name)},\"values\":\{{values}}}"
  member.post("/types/{type_id}/records", body).text_at("id")
}

pub fn link_to(field: Str, record_id: Str) -> Text { "\"{field}\":\{\"id\":\"{record_id}\"}" }

// The names on a page, with spaces between them.
pub fn names_in(page: Reply) -> Text {
  List.filled_by(page.int_at("items.size"), at => page.text_at("items.{at}.name")).join(" ")
}

// `filter` is the inside of a JSON list of conditions.
pub fn new_view(member: TestClient, type_id: Int, filter: Str) -> Int {
  member.post("/types/{type_id}/views", "\{\"name\":\"View\",\"filter\":[{filter}]}").int_at("id")
}

// ## The first type, and its first field

// Adds type 1, Equipment, whose field 1 has this name and kind. Then it calls `add_records`.
pub fn stock(admin: TestClient, field: Str, kind: Str, words: [Str]) -> List<Text> {
  body = json.object().put("name", field).put("kind", kind).finish()
  _ = new_field(admin, new_type(admin, "Equipment"), body)
  add_records(admin, words)
}

// Adds records named A, B and so on, which have these words in field 1, and returns their ids. A
// pick list gets a choice for each different label, and each link gets a record of its own.
pub fn add_records(admin: TestClient, words: [Str]) -> List<Text> {
  listed = admin.get("/types/1/fields")
  (field, kind) = (listed.text_at("items.0.name"), listed.text_at("items.0.kind"))
  List.filled_by(words.size, at => {
    if kind == "choice" and not words[..at].has(words[at]) { add_choice(admin, words[at]) }
    value = if kind == "link" {
      link_to(field, new_record(admin, listed.int_at("items.0.links_to"), words[at]))
    } else {
      "\"{field}\":{json.quote(words[at])}"
    }

    new_record(admin, 1, "{Char(u8('A' + at))}", value)
  })
}

pub fn add_choice(admin: TestClient, label: Str) {
  body = json.object().put("label", label).finish()
  expect admin.post("/fields/1/choices", body).status() == 201
}

// `when` is the inside of a JSON list of conditions.
pub fn add_rule(admin: TestClient, required: Str, when: Str = "") {
  body = "\{\"field\":\"{required}\",\"when\":[{when}]}"
  expect admin.post("/types/1/rules", body).status() == 201
}

pub fn request_conversion(admin: TestClient, body: Str) -> Reply {
  admin.post("/fields/1/conversions", body)
}

// This one has to be saved.
pub fn convert(admin: TestClient, body: Str) -> Reply {
  reply = request_conversion(admin, body)
  expect reply.status() == 201
  reply
}

// Field 1 is Price, a text that view 1 tests. Returns the id of the record whose price converts.
pub fn stock_prices(ann: TestClient) -> Text {
  equipment = new_type(ann, "Equipment")
  _ = new_field(ann, equipment, `{"name":"Price","kind":"text"}`)
  _ = new_view(ann, equipment, `{"op":"one_of","field":"Price","values":["1,200","n/a"]}`)
  _ = new_record(ann, equipment, "Saw", `"Price":"n/a"`)
  new_record(ann, equipment, "Drill", `"Price":"1,200"`)
}

pub const to_number: Str = `{"kind":"number","decimal_mark":"point"}`

// ## Timing

// Holds up the requests that need this statement's lock, as a long conversion would.
pub fn holding_lock(statement: Sql, time: Duration) {
  with db.Pool = db.new_pool(), db.Db = test_db.of_scene() {
    db.transaction_no_retry(tx => {
      _ = tx.execute_and_count(db.unchecked(statement))
      _ = tasks.sleep(time)
    })
  }
}

pub fn after<R: Owned>(delay: Duration, f: fn() -> R) -> R {
  _ = tasks.sleep(delay)
  f()
}
