import sql
import server/scenarios
import server/test_db
import ./scene {
  named, names_in, operator, with_token, new_field, new_org, new_record, new_type, with_old_rows,
  with_server,
}

with scenarios

// The migrations of the last build that could only search texts.
const old_steps = 26

const old_rows: Sql = """
  insert into org (name) values ('ann'), ('rival');
  insert into record_type (org_id, name) values (1, 'Equipment'), (1, 'Places'), (2, 'Vans');
  insert into field (org_id, type_id, name, kind, links_to, is_unique) values
    (1, 1, 'Room', 'choice', null, false), (1, 1, 'Place', 'link', 2, false),
    (2, 3, 'Color', 'choice', null, true);
  insert into choice (org_id, field_id, label, spelling_key) values
    (1, 1, 'ΟΔΟΣ', 'οδοσ'), (2, 3, 'Red', 'red');
  insert into record (org_id, id, type_id, name) values
    (1, md5('drill')::uuid, 1, 'Drill'), (1, md5('place')::uuid, 2, 'Straße'),
    (2, md5('van')::uuid, 3, 'VAN');
  insert into field_value (org_id, record_id, field_id, kind, is_unique, value) values
    (1, md5('drill')::uuid, 1, 'choice', false, 'ΟΔΟΣ'),
    (1, md5('drill')::uuid, 2, 'link', false, md5('place')::uuid),
    (2, md5('van')::uuid, 3, 'choice', true, 'Red')
  """

fn folded_words() -> Text {
  rows = test_db.rows("""
    select folded_name from record union all select folded from field_value where kind = 'choice'
    order by 1
    """)
  rows.map(row => row[0] else "NULL").join(" ")
}

test "every organization's names and labels from an older build are folded as the server starts" {
  with_old_rows(old_steps, old_rows, () => {
    expect folded_words() == "drill red strasse van οδοσ"

    ann = with_token("ann", operator().post("/orgs/1/admins", named("ann")).text_at("token"))
    search = `{"filter":[{"op":"contains","field":"Room","value":"οδος"},`
      + `{"op":"contains","field":"Place","value":"STRASSE"}]}`
    expect names_in(ann.post("/types/1/search", search)) == "Drill"
  })
}

test "each write of a name or a label folds it, so that the next start has nothing to do" {
  with_server(() => {
    ann = new_org("ann")
    (equipment, _) = (new_type(ann, "Equipment"), new_type(ann, "Places"))
    _ = new_field(ann, equipment, `{"name":"Place","kind":"text"}`)
    drill = new_record(ann, equipment, "Drill", `"Place":"Attic"`)
    expect ann.post("/fields/1/conversions", `{"kind":"choice"}`).status() == 201
    expect folded_words() == "attic drill"

    expect ann.patch("/records/{drill}", `{"name":"SAW"}`).status() == 200
    expect ann.post("/fields/1/conversions", `{"kind":"link","links_to":2}`).status() == 201
    expect ann.post("/fields/1/cleanups", `{"read_as":{"Attic":"Loft"}}`).status() == 201
    expect folded_words() == "attic loft saw"
  })
}
