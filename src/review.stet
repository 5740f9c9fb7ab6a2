// The review list, where a conversion keeps the values that it couldn't convert.
import json { Json }
import sql { Row }
import uuid { Uuid }
import server/db { Page, Tx }
import server/http
import server/owned
import server/verbs { Verbs }
import ./access { Admin, Member }
import ./fields
import ./grouping { Reason }
import ./moves { Kept }

pub fn add_routes(edit router: http.Router<Text>) {
  router.query("GET /fields/:id/review", list_items)
}

data NewItem is Row {
  conversion_id: Int,
  record_id: Uuid,
  field_id: Int,
  words: Text,
  reason: Reason,
}

pub fn add_all(
  edit tx: Tx,
  admin: Admin,
  conversion_id: Int,
  field_id: Int,
  kept: Map<Uuid, Kept>,
) {
  items = kept.map((record_id, each) => {
    NewItem { conversion_id, record_id, field_id, words: each.words, reason: each.reason }
  })

  _ = tx.insert_all(admin.member.review_items(), items)
}

pub data Item {
  id: Int,
  conversion_id: Int,
  record_id: Uuid,
  field_id: Int,
  words: Text,
  reason: Reason,
}

pub Item is Json, Row

fn list_items(member: Member, edit tx: Tx, id: Int, paging: owned.Wanted<1000>) -> Page<Item> {
  field = fields.find(edit tx, member, id)
  tx.page<Item>(member.review_items().where("field_id = {field.id}"), "id", paging.page())
}
