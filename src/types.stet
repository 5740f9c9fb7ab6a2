// Record types, such as Equipment or Location. Each has its own fields and records.
import error
import json { Json }
import sql { Row }
import server/db { Page, Tx }
import server/http { Created }
import server/owned
import server/row
import server/row_ids { Id }
import server/verbs { Verbs }
import ./access { Admin, Identity, Member, Types }
import ./names { Name }
import ./quotas

pub fn add_routes(edit router: http.Router<Identity>) {
  router.change("POST /types", add_type)
  router.query("GET /types", list_types)
}

data RecordType is Json, Row { id: Id<Types>, name: Text }

// Fails with 404 unless the member's organization has this type.
pub fn check_exists(edit tx: Tx, member: Member, type_id: Int) {
  _ = error.found(tx.find<RecordType>(member.types(), type_id))
}

data NewType is Json { name: Name }

fn add_type(admin: Admin, edit tx: Tx, new: NewType) -> Created<RecordType> {
  count = row.required(tx.one<Int>("select count(*) from {admin.types()}"))
  quotas.check_room(count, quotas.types_per_org, "types")
  added = tx.execute_one<RecordType>("""
    insert into {admin.types()} (name) values ({new.name})
    on conflict (org_id, name) do nothing returning *
    """)
  Created(added else fail names.taken())
}

fn list_types(member: Member, edit tx: Tx, paging: owned.Wanted<100>) -> Page<RecordType> {
  tx.page<RecordType>(member.types(), "id", paging.page())
}
