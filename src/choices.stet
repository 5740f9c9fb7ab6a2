// The entries of a pick list. A choice is known by its label, in any equivalent spelling.
import error
import json { Json }
import sql { Row }
import server/db { Page, Tx }
import server/http
import server/owned
import server/row
import server/verbs { Verbs }
import ./access { Admin, Identity, Member }
import ./fields
import ./names { Name }
import ./quotas
import ./spelling

pub fn add_routes(edit router: http.Router<Identity>) {
  router.change("POST /fields/:id/choices", add_choice)
  router.query("GET /fields/:id/choices", list_choices)
}

data Choice is Json, Row { label: Text }
data NewChoice is Json { label: Name }

fn add_choice(admin: Admin, edit tx: Tx, id: Int, new: NewChoice) -> http.Response {
  field = fields.find(edit tx, admin.member, id)
  if field.kind is not :choice {
    fail error.conflict("That field isn't a pick list.", code: "wrong_kind")
  }

  count = row.required(tx.one<Int>("select count(*) from {admin.choices()} where field_id = {id}"))
  quotas.check_room(count, quotas.choices_per_field, "choices in a field")
  equivalent = tx.one<Text>("""
    select label from {admin.choices()}
    where field_id = {id} and current_key = {spelling.key(new.label)} limit 1
    """)
  if equivalent is not none {
    fail error.conflict("There's an equivalent choice.", code: "name_taken")
  }

  add_all(edit tx, admin, id, [new.label])
  http.empty(201)
}

data ChoiceRow is Row { field_id: Int, label: Text, spelling_key: Text, current_key: Text }

pub fn add_all(edit tx: Tx, admin: Admin, field_id: Int, labels: [Text]) {
  rows = labels.map(label => {
    key = spelling.key(label)
    ChoiceRow { field_id, label, spelling_key: key, current_key: key }
  })

  _ = tx.insert_all(admin.choices(), rows)
}

fn list_choices(member: Member, edit tx: Tx, id: Int, paging: owned.Wanted<1000>) -> Page<Choice> {
  field = fields.find(edit tx, member, id)
  tx.page<Choice>(member.choices().where("field_id = {field.id}"), "label", paging.page())
}
