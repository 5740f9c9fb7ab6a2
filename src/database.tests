// These go around the routes, to show that the database itself keeps the rules.
import sql
import server/scenarios { TestClient }
import server/test_db
import ./scene {
  add_rule, link_to, new_field, new_link_field, new_org, new_record, new_type, new_view,
  with_server,
}

with scenarios

// Returns why the database refused the statement, or "saved".
fn attempt(statement: Sql) -> Text {
  with db.Pool = db.new_pool(), db.Db = test_db.of_scene() {
    db.transaction(tx => tx.execute(db.unchecked(statement))) catch e { return "{e.detail()}" }
  }

  "saved"
}

test "the database refuses a link into another organization, and a duplicate" {
  with_server(() => {
    (ann, rival) = (new_org("ann"), new_org("rival"))
    equipment = new_type(ann, "Equipment")
    _ = new_link_field(ann, equipment, "Part of", equipment)
    _ = new_field(ann, equipment, `{"name":"Serial","kind":"text","is_unique":true}`)
    drill = new_record(ann, equipment, "Drill", `"Serial":"A1"`)
    _ = new_record(ann, equipment, "Bit", `"Serial":"A2",` + link_to("Part of", drill))
    vault = new_record(rival, new_type(rival, "Places"), "Vault")

    expect attempt("update field_value set value = {vault} where kind = 'link'")
      .contains("link_stays_in_org")
    expect attempt("update field_value set value = 'A1' where kind = 'text'")
      .contains("no_duplicates")
    expect attempt("update field_value set value = 'A3' where value = 'A2'") == "saved"
  })
}

test "the database refuses a link to a record of another type, however it would come about" {
  with_server(() => {
    ann = new_org("ann")
    (equipment, places) = (new_type(ann, "Equipment"), new_type(ann, "Places"))
    _ = new_link_field(ann, equipment, "Place", places)
    (attic, cellar) = (new_record(ann, places, "Attic"), new_record(ann, places, "Cellar"))
    drill = new_record(ann, equipment, "Drill", link_to("Place", attic))
    saw = new_record(ann, equipment, "Saw")

    expect add_link(saw, drill).contains("link_has_its_type")
    expect attempt("update field_value set value = {saw}").contains("link_has_its_type")
    expect attempt("update field set links_to = {equipment}").contains("links_follow_their_field")
    expect attempt("update record set type_id = {equipment}").contains("record_keeps_its_type")

    expect attempt("update field_value set value = {cellar}") == "saved"
    expect add_link(saw, attic) == "saved"
  })
}

fn add_link(record_id: Str, target: Str) -> Text {
  attempt("""
    insert into field_value (org_id, record_id, field_id, kind, is_unique, value)
    values (1, {record_id}::uuid, 1, 'link', false, {target})
    """)
}

test "the database refuses a conversion that loses a value, and a change to what was kept" {
  with_server(() => {
    ann = new_org("ann")
    equipment = new_type(ann, "Equipment")
    _ = new_field(ann, equipment, `{"name":"Price","kind":"text"}`)
    _ = new_field(ann, equipment, `{"name":"Notes","kind":"text"}`)
    _ = new_record(ann, equipment, "Saw", `"Price":"n/a"`)
    vise = new_record(ann, equipment, "Vise")

    // Its fingerprint is right, and its count isn't.
    expect attempt("""
      insert into conversion (org_id, field_id, from_kind, to_kind, old_values, set_aside, fingerprint)
      select 1, 1, 'text', 'number', 2, 0,
        ('x' || md5(record_id || ' holds ' || value))::bit(64)::bigint
      from field_value
      """)
      .contains("conversion_keeps_each_value")

    expect ann.post("/fields/1/conversions", `{"kind":"number"}`).status() == 201
    expect attempt("update field set kind = 'text' where id = 1").contains("kind_changes_by")
    expect attempt("update field set kind = 'date' where id = 2").contains("kind_changes_by")
    expect attempt("update review_item set words = 'N/A'").contains("review_keeps_its_words")
    expect attempt("update review_item set record_id = {vise}::uuid").contains("review_stays_on")
    expect attempt("update review_item set field_id = 2").contains("review_stays_on")
  })
}

// Each of these changes a row as a conversion saves it, as a slip in the server would.
table Slip                | saved_in: Str | change: Str {
  nothing                 | "field_value" | "null"
  value_on_another_record | "field_value" | "if new.value = '1' then new.record_id := unpriced; end if"
  swapped_values          | "field_value" | "new.value := 3 - new.value::int"
  value_dropped           | "field_value" | "if new.value = '1' then return null; end if"
  item_on_another_record  | "review_item" | "if new.words = 'a' then new.record_id := unpriced; end if"
  swapped_items           | "review_item" | "new.words := translate(new.words, 'ab', 'ba')"
  item_reworded           | "review_item" | "new.words := upper(new.words)"
  item_already_settled    | "review_item" | "new.status := 'dismissed'"
}

test "the database refuses a conversion that gives a record anything but its own value" {
  slip = each(Slip.all)
  with_server(() => {
    ann = new_org("ann")
    _ = new_field(ann, new_type(ann, "Equipment"), `{"name":"Price","kind":"text"}`)
    for price in ["1", "2", "a", "b"] { _ = new_record(ann, 1, price, "\"Price\":\"{price}\"") }
    _ = new_record(ann, 1, "Unpriced")
    before = ann.get("/types/1/records").body
    plant(slip.saved_in, slip.change)

    since = scenarios.checkpoint()
    reply = ann.post("/fields/1/conversions", `{"kind":"number"}`)
    if slip is :nothing {
      expect reply.status() == 201
    } else {
      expect reply.status() == 500 and since.was_logged("conversion_keeps_each_value")
      expect ann.get("/types/1/records").body == before
    }
  })
}

test "the database refuses a cleanup that gives a record anything but what was planned" {
  (saved_in, change, rule): (Text, Text, Text) = each(
    ("field_value", "new.value := '9'", "conversion_keeps_each_value"),
    ("field_value", "delete from field_value where value = '2'", "conversion_keeps_each_value"),
    ("review_item", "new.words := 'one'", "conversion_keeps_each_value"),
    (
      "review_item",
      "update review_item set status = 'open' where words = 'a'",
      "cleanup_keeps_other",
    ),
    (
      "review_item",
      "update review_item set status = 'open' where words = 'b'",
      "cleanup_keeps_other",
    ),
    (
      "review_item",
      "update review_item set status = 'dismissed' where words = 'c'",
      "cleanup_keeps_other",
    ),
  )

  with_server(() => {
    ann = new_org("ann")
    _ = new_field(ann, new_type(ann, "Equipment"), `{"name":"Price","kind":"text"}`)
    for price in ["1", "2", "a", "b", "c"] {
      _ = new_record(ann, 1, price, "\"Price\":\"{price}\"")
    }

    expect ann.post("/fields/1/conversions", `{"kind":"number"}`).status() == 201
    before = ann.get("/types/1/records").body
    plant(saved_in, change)

    since = scenarios.checkpoint()
    reply =
      ann.post("/fields/1/cleanups", `{"read_as":{"a":"3"},"set_aside":["1"],"dismiss":["b"]}`)
    expect reply.status() == 500 and since.was_logged(rule)
    expect ann.get("/types/1/records").body == before
  })
}

fn plant(saved_in: Str, change: Str) {
  expect attempt("""
    create function plant(saved_in text, change text) returns void language plpgsql as $plant$
    begin
      execute format($$
        create function slip() returns trigger language plpgsql as $slip$
        declare unpriced uuid := (select id from record where name = 'Unpriced');
        begin %s; return new; end $slip$;
        create trigger slip before insert on %I for each row execute function slip()
        $$, change, saved_in);
    end $plant$
    """)
    == "saved"
  expect attempt("select plant({saved_in}, {change})") == "saved"
}

// ## Views and rules

type Holder = view | rule

// Saves a filter on type 1, whose field Notes a rule requires.
fn save_filter(ann: TestClient, holder: Holder, condition: Str) {
  _ = new_field(ann, 1, `{"name":"Notes","kind":"text"}`)
  match holder {
    :view => _ = new_view(ann, 1, condition)
    :rule => add_rule(ann, "Notes", condition)
  }
}

// Edits the JSON that the server saved.
fn replace_in_filter(holder: Holder, found: Str, put: Str) -> Text {
  edited: sql.Fragment<Holder> = "replace(saved_filter::text, {found}, {put})::jsonb"
  match holder {
    :view => attempt("update saved_view set saved_filter = {edited}")
    :rule => attempt("update required_rule set saved_filter = {edited}")
  }
}

test "the database refuses a filter that links to another organization, another type or nothing" {
  (holder, op) = (each(Holder.all), each("one_of", "none_of"))
  with_server(() => {
    (ann, rival) = (new_org("ann"), new_org("rival"))
    (equipment, places) = (new_type(ann, "Equipment"), new_type(ann, "Places"))
    _ = new_link_field(ann, equipment, "Place", places)
    (attic, cellar) = (new_record(ann, places, "Attic"), new_record(ann, places, "Cellar"))
    drill = new_record(ann, equipment, "Drill")
    vault = new_record(rival, new_type(rival, "Places"), "Vault")
    values = "[null,\{\"id\":\"{attic}\"}]"
    save_filter(ann, holder, "\{\"field\":\"Place\",\"op\":\"{op}\",\"values\":{values}}")

    for target in [vault, drill, "00000000-0000-4000-8000-000000000000"] {
      expect replace_in_filter(holder, attic, target).contains("filters_fit")
    }

    expect attempt("delete from record where name = 'Attic'").contains("filters_fit")
    expect attempt("update field set links_to = 1 where id = 1").contains("filters_fit")
    expect ann.delete("/records/{attic}").text_at("code") == "in_use"

    // It can't be copied to another organization either.
    expect attempt("""
      insert into saved_view (org_id, type_id, author_id, name, saved_filter)
      select 2, 3, 2, 'Copy', saved_filter from any_filter
      """)
      .contains("filters_fit")

    expect replace_in_filter(holder, attic, cellar) == "saved"
    expect attempt("delete from record where name = 'Attic'") == "saved"
  })
}

test "the database refuses a change of kind that leaves a view or a rule as it was" {
  holder = each(Holder.all)
  (kind, condition, new_kind) = each(
    ("text", `"op":"one_of","values":["5"]`, "number"),
    ("text", `"op":"contains","value":"5"`, "number"),
    ("choice", `"op":"contains","value":"5"`, "date"),
    ("number", `"op":"at_least","value":5`, "date"),
    ("number", `"op":"at_most","value":5`, "date"),
    ("date", `"op":"none_of","values":["2027-03-01"]`, "text"),
  )

  with_server(() => {
    ann = new_org("ann")
    _ = new_field(ann, new_type(ann, "Equipment"), "\{\"name\":\"Size\",\"kind\":\"{kind}\"}")
    save_filter(ann, holder, "\{\"field\":\"Size\",{condition}}")
    expect attempt("update field set kind = {new_kind} where id = 1").contains("filters_fit")
    expect ann.post("/fields/1/conversions", "\{\"kind\":\"{new_kind}\"}").status() == 201
  })
}

test "the database refuses a filter that names a choice which its field lacks" {
  holder = each(Holder.all)
  with_server(() => {
    ann = new_org("ann")
    _ = new_field(ann, new_type(ann, "Equipment"), `{"name":"State","kind":"choice"}`)
    for label in ["Worn", "Lost"] {
      _ = ann.post("/fields/1/choices", "\{\"label\":\"{label}\"}")
    }

    save_filter(ann, holder, `{"field":"State","op":"one_of","values":["Worn"]}`)
    expect replace_in_filter(holder, "Worn", "Sold").contains("filters_fit")
    expect replace_in_filter(holder, "Worn", "Lost") == "saved"
  })
}

test "the database refuses a cleanup that leaves a filter naming a removed choice" {
  holder = each(Holder.all)
  with_server(() => {
    ann = new_org("ann")
    _ = new_field(ann, new_type(ann, "Equipment"), `{"name":"State","kind":"choice"}`)
    for label in ["Worn", "Lost"] {
      _ = ann.post("/fields/1/choices", "\{\"label\":\"{label}\"}")
    }

    save_filter(ann, holder, `{"field":"State","op":"one_of","values":["Lost"]}`)
    plant("choice", "delete from choice where label = 'Lost'")
    since = scenarios.checkpoint()
    expect ann.post("/fields/1/cleanups", `{"read_as":{"Worn":"Used"}}`).status() == 400
    expect since.was_logged("filters_fit")
  })
}
