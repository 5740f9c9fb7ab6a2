// The operator adds organizations and their administrators, who add the other members.
import error
import json { Json }
import sql { Row }
import server/auth
import server/db { Page, Tx }
import server/http { Created, Staff }
import server/owned
import server/row
import server/verbs { Verbs }
import ./access { Admin, Identity, Member, Role }
import ./names { Name }
import ./quotas

pub fn add_routes(edit router: http.Router<Identity>) {
  router.change("POST /orgs", add_org)
  router.query("GET /members", list_members)
  router.change("DELETE /members/:id", remove_member)

  // A token is never stored, so a retry can't be sent the same one.
  router.change("POST /orgs/:id/admins", add_admin)
  router.change("POST /members", add_member)
  router.change("POST /members/:id/token", replace_token, key: :ignored)
}

data Named is Json { name: Name }
data Added is Json, Row { id: Int }

fn add_org(operator: Staff<Identity>, edit tx: Tx, new: Named) -> Created<Added> {
  orgs = access.all_orgs(operator)
  added = tx.execute_one<Added>("insert into {orgs} (name) values ({new.name}) returning id")
  Created(row.required(added))
}

fn add_admin(operator: Staff<Identity>, edit tx: Tx, id: Int, new: Named) -> http.Response {
  org = error.found(tx.find<Added>(access.all_orgs(operator), id))
  token = auth.new_token()
  added = row.required(tx.execute_one<Added>("""
    insert into {access.all_members(operator)} (org_id, name, role, token_hash)
    values ({org.id}, {new.name}, {Role.admin}, {token.hash}) returning id
    """))
  http.json(201, json.encode(added)).with_token("token", token)
}

data NewMember is Json { name: Name, role: Role }

fn add_member(admin: Admin, edit tx: Tx, new: NewMember) -> http.Response {
  count = row.required(tx.one<Int>("select count(*) from {admin.members()}"))
  quotas.check_room(count, quotas.members_per_org, "members")

  token = auth.new_token()
  added = row.required(tx.execute_one<Added>("""
    insert into {admin.members()} (name, role, token_hash)
    values ({new.name}, {new.role}, {token.hash}) returning id
    """))
  http.json(201, json.encode(added)).with_token("token", token)
}

// The member's last token stops working.
fn replace_token(admin: Admin, edit tx: Tx, id: Int) -> http.Response {
  token = auth.new_token()
  tx.must_change("update {admin.members()} set token_hash = {token.hash} where id = {id}")
  http.json_with_token(201, "token", token)
}

data Person is Json, Row { id: Int, name: Text, role: Role }

fn list_members(member: Member, edit tx: Tx, paging: owned.Wanted<100>) -> Page<Person> {
  tx.page<Person>(member.members(), "id", paging.page())
}

fn remove_member(admin: Admin, edit tx: Tx, id: Int) {
  _ = error.found(tx.find<Person>(admin.members(), id))
  if tx.execute_and_count("delete from {admin.other_members()} where id = {id}") == 0 {
    fail error.conflict("You can't remove yourself.", code: "own_membership")
  }
}
