// These go around the routes, to show that the database itself keeps the rules.
import sql
import server/scenarios
import server/test_db
import ./scene { link_to, new_field, new_link_field, new_org, new_record, new_type, with_server }

with scenarios

// Returns why the database refused the statement, or "saved".
fn attempt(statement: Sql) -> Text {
  with db.Pool = db.new_pool(), db.Db = test_db.of_scene() {
    db.transaction(tx => tx.execute(db.unchecked(statement))) catch e { return "{e.detail()}" }
  }

  "saved"
}

test "the database refuses a link into another organization, and a duplicate" {
  with_server(() => {
    (ann, rival) = (new_org("ann"), new_org("rival"))
    equipment = new_type(ann, "Equipment")
    _ = new_link_field(ann, equipment, "Part of", equipment)
    _ = new_field(ann, equipment, `{"name":"Serial","kind":"text","is_unique":true}`)
    drill = new_record(ann, equipment, "Drill", `"Serial":"A1"`)
    _ = new_record(ann, equipment, "Bit", `"Serial":"A2",` + link_to("Part of", drill))
    vault = new_record(rival, new_type(rival, "Places"), "Vault")

    expect attempt("update field_value set value = {vault} where kind = 'link'")
      .contains("link_stays_in_org")
    expect attempt("update field_value set value = 'A1' where kind = 'text'")
      .contains("no_duplicates")
    expect attempt("update field_value set value = 'A3' where value = 'A2'") == "saved"
  })
}

test "the database refuses a link to a record of another type, however it would come about" {
  with_server(() => {
    ann = new_org("ann")
    (equipment, places) = (new_type(ann, "Equipment"), new_type(ann, "Places"))
    _ = new_link_field(ann, equipment, "Place", places)
    (attic, cellar) = (new_record(ann, places, "Attic"), new_record(ann, places, "Cellar"))
    drill = new_record(ann, equipment, "Drill", link_to("Place", attic))
    saw = new_record(ann, equipment, "Saw")

    expect add_link(saw, drill).contains("link_has_its_type")
    expect attempt("update field_value set value = {saw}").contains("link_has_its_type")
    expect attempt("update field set links_to = {equipment}").contains("links_follow_their_field")
    expect attempt("update record set type_id = {equipment}").contains("record_keeps_its_type")

    expect attempt("update field_value set value = {cellar}") == "saved"
    expect add_link(saw, attic) == "saved"
  })
}

fn add_link(record_id: Str, target: Str) -> Text {
  attempt("""
    insert into field_value (org_id, record_id, field_id, kind, is_unique, value)
    values (1, {record_id}::uuid, 1, 'link', false, {target})
    """)
}

test "the database refuses a conversion that loses a value, and a change to what was kept" {
  with_server(() => {
    ann = new_org("ann")
    equipment = new_type(ann, "Equipment")
    _ = new_field(ann, equipment, `{"name":"Price","kind":"text"}`)
    _ = new_record(ann, equipment, "Saw", `"Price":"n/a"`)

    expect attempt("""
      insert into conversion (org_id, field_id, from_kind, to_kind, old_values, set_aside)
      values (1, 1, 'text', 'number', 2, 0)
      """)
      .contains("conversion_loses_nothing")

    expect ann.post("/fields/1/conversions", `{"kind":"number"}`).status() == 201
    expect attempt("update review_item set words = 'N/A'").contains("review_keeps_its_words")
  })
}
