// The entries of a pick list. A choice is known by its label, in any equivalent spelling.
import error
import json { Json }
import sql { Row }
import server/db { Page, Tx }
import server/http
import server/owned
import server/row
import server/verbs { Verbs }
import ./access { Admin, Identity, Member }
import ./fields
import ./names { Name }
import ./quotas
import ./spelling

pub fn add_routes(edit router: http.Router<Identity>) {
  router.change("POST /fields/:id/choices", add_choice)
  router.query("GET /fields/:id/choices", list_choices)
}

data Choice is Json, Row { label: Text }
data NewChoice is Json { label: Name }

fn add_choice(admin: Admin, edit tx: Tx, id: Int, new: NewChoice) -> http.Response {
  field = fields.find(edit tx, admin.member, id)
  if field.kind is not :choice {
    fail error.conflict("That field isn't a pick list.", code: "wrong_kind")
  }

  count = row.required(tx.one<Int>("select count(*) from {admin.choices()} where field_id = {id}"))
  quotas.check_room(count, quotas.choices_per_field, "choices in a field")
  added = tx.execute_and_count("""
    insert into {admin.choices()} (field_id, label, spelling_key)
    values ({id}, {new.label}, {spelling.key(new.label)})
    on conflict (org_id, field_id, spelling_key) do nothing
    """)
  if added == 0 {
    fail error.conflict("There's an equivalent choice.", code: "name_taken")
  }

  http.empty(201)
}

data ChoiceRow is Row { field_id: Int, label: Text, spelling_key: Text }

pub fn add_all(edit tx: Tx, admin: Admin, field_id: Int, labels: [Text]) {
  rows = labels.map(label => ChoiceRow { field_id, label, spelling_key: spelling.key(label) })
  _ = tx.insert_all(admin.choices(), rows)
}

fn list_choices(member: Member, edit tx: Tx, id: Int, paging: owned.Wanted<1000>) -> Page<Choice> {
  field = fields.find(edit tx, member, id)
  tx.page<Choice>(member.choices().where("field_id = {field.id}"), "label", paging.page())
}
