import json
import sql
import server/scenarios { TestClient }
import server/test_db
import ./scene {
  named, names_in, operator, with_token, new_field, new_org, new_record, new_type, new_view,
  with_old_rows, with_server,
}

with scenarios

// The migrations of the last build that could only search texts.
const old_steps = 26

const old_rows: Sql = """
  insert into org (name) values ('ann'), ('rival');
  insert into record_type (org_id, name) values (1, 'Equipment'), (1, 'Places'), (2, 'Vans');
  insert into field (org_id, type_id, name, kind, links_to, is_unique) values
    (1, 1, 'Room', 'choice', null, false), (1, 1, 'Place', 'link', 2, false),
    (2, 3, 'Color', 'choice', null, true);
  insert into choice (org_id, field_id, label, spelling_key) values
    (1, 1, 'ΟΔΟΣ', 'οδοσ'), (2, 3, 'Red', 'red');
  insert into record (org_id, id, type_id, name) values
    (1, md5('drill')::uuid, 1, 'Drill'), (1, md5('place')::uuid, 2, 'Straße'),
    (2, md5('van')::uuid, 3, 'VAN');
  insert into field_value (org_id, record_id, field_id, kind, is_unique, value) values
    (1, md5('drill')::uuid, 1, 'choice', false, 'ΟΔΟΣ'),
    (1, md5('drill')::uuid, 2, 'link', false, md5('place')::uuid),
    (2, md5('van')::uuid, 3, 'choice', true, 'Red')
  """

fn folded_words() -> Text {
  rows = test_db.rows("""
    select folded_name from record union all select folded from field_value where kind = 'choice'
    order by 1
    """)
  rows.map(row => row[0] else "NULL").join(" ")
}

test "every organization's names and labels from an older build are folded as the server starts" {
  with_old_rows(old_steps, old_rows, () => {
    expect folded_words() == "drill red strasse van οδοσ"

    ann = admin_of(1)
    search = `{"filter":[{"op":"contains","field":"Room","value":"οδος"},`
      + `{"op":"contains","field":"Place","value":"STRASSE"}]}`
    expect names_in(ann.post("/types/1/search", search)) == "Drill"
  })
}

test "each write of a name or a label folds it, so that the next start has nothing to do" {
  with_server(() => {
    ann = new_org("ann")
    (equipment, _) = (new_type(ann, "Equipment"), new_type(ann, "Places"))
    _ = new_field(ann, equipment, `{"name":"Place","kind":"text"}`)
    drill = new_record(ann, equipment, "Drill", `"Place":"Attic"`)
    expect ann.post("/fields/1/conversions", `{"kind":"choice"}`).status() == 201
    expect folded_words() == "attic drill"

    expect ann.patch("/records/{drill}", `{"name":"SAW"}`).status() == 200
    expect ann.post("/fields/1/conversions", `{"kind":"link","links_to":2}`).status() == 201
    expect ann.post("/fields/1/cleanups", `{"read_as":{"Attic":"Loft"}}`).status() == 201
    expect folded_words() == "attic loft saw"
  })
}

// ## The keys of choices

// The migrations of the last build that didn't count a letter's marks as part of it.
const steps_before_marks = 30

// Field 1 has one spelling of a firm. Field 2 has two, which that build kept apart, and so does the
// rival's field 3. Each "i" in a key is followed by a combining dot.
const old_choices: Sql = """
  insert into org (name) values ('ann'), ('rival');
  insert into record_type (org_id, name) values (1, 'Equipment'), (2, 'Vans');
  insert into field (org_id, type_id, name, kind, is_unique) values
    (1, 1, 'Maker', 'choice', false), (1, 1, 'Seller', 'choice', false),
    (2, 2, 'Seller', 'choice', false);
  insert into choice (org_id, field_id, label, spelling_key) values
    (1, 1, 'ACME LTD. ŞTİ.', 'acme ltd. şti̇.'),
    (1, 2, 'ACME LTD. ŞTİ.', 'acme ltd. şti̇.'), (1, 2, 'ACME LTD. ŞTİ', 'acme ltd. şti̇'),
    (2, 3, 'ATÖLYESİ-1', 'atölyesi̇-1'), (2, 3, 'ATÖLYESİ 1', 'atölyesi̇ 1')
  """

const with_stop: Text = "ACME LTD. ŞTİ."
const without_stop: Text = "ACME LTD. ŞTİ"

fn admin_of(org: Int) -> TestClient {
  with_token("admin {org}", operator().post("/orgs/{org}/admins", named("Admin")).text_at("token"))
}

// Adds a record with this spelling, and returns the label of the choice that it gets.
fn choice_for(admin: TestClient, type_id: Int, field: Str, spelling: Str) -> Text {
  id = new_record(admin, type_id, "Drill", "\"{field}\":{json.quote(spelling)}")
  admin.get("/records/{id}").text_at("values.{field}")
}

test "an older build's choice is accepted in any spelling that's equivalent now" {
  with_old_rows(steps_before_marks, old_choices, () => {
    ann = admin_of(1)
    for spelling in [with_stop, without_stop] {
      expect choice_for(ann, 1, "Maker", spelling) == with_stop
      added = ann.post("/fields/1/choices", json.object().put("label", spelling).finish())
      expect added.text_at("code") == "name_taken"
    }
  })
}

test "two of its choices that are equivalent now both stay, and each keeps its own spellings" {
  with_old_rows(steps_before_marks, old_choices, () => {
    (ann, rival) = (admin_of(1), admin_of(2))
    expect ann.get("/fields/2/choices").int_at("items.size") == 2
    for label in [with_stop, without_stop] {
      for spelling in [label, " " + label.replace("ACME", "Acme ")] {
        expect choice_for(ann, 1, "Seller", spelling) == label
      }

      view = new_view(ann, 1, "\{\"op\":\"one_of\",\"field\":\"Seller\",\"values\":[\"{label}\"]}")
      expect ann.get("/views/{view}").text_at("filter.0.values.0") == label
    }

    expect choice_for(rival, 2, "Seller", "ATÖLYESİ-1") == "ATÖLYESİ-1"
    expect choice_for(rival, 2, "Seller", "ATÖLYESİ_1") == "ATÖLYESİ 1"
  })
}

test "a cleanup tells those two apart as well, and can merge them either way" {
  (kept, merged) = each((with_stop, without_stop), (without_stop, with_stop))
  with_old_rows(steps_before_marks, old_choices, () => {
    ann = admin_of(1)
    for label in ["A", "B"] {
      expect ann.post("/fields/2/choices", json.object().put("label", label).finish()).status()
        == 201
    }

    ids = ["A", "B"].map(label => new_record(ann, 1, "Saw", "\"Seller\":\"{label}\""))
    apart = "\{\"read_as\":\{\"A\":\"{kept}\",\"B\":\"{merged}\"}}"
    expect ann.post("/fields/2/cleanups", apart).status() == 201
    expect ids.map(id => ann.get("/records/{id}").text_at("values.Seller")) == [kept, merged]

    expect ann.post("/fields/2/cleanups", "\{\"read_as\":\{\"{merged}\":\"{kept}\"}}").status()
      == 201
    expect ann.get("/fields/2/choices").json_at("items") == "[\{\"label\":\"{kept}\"}]"
    expect ann.get("/records/{ids[1]}").text_at("values.Seller") == kept
    expect choice_for(ann, 1, "Seller", merged) == kept
  })
}
