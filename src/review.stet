// The review list, where a conversion keeps the values that it couldn't convert. Settling an
// item changes only its status, so its words stay for as long as its record does.
import error
import format
import json { Json }
import sql { Row }
import uuid { Uuid }
import server/db { Page, Tx }
import server/http
import server/owned
import server/verbs { Verbs }
import ./access { Admin, Identity, Member, ReviewItems }
import ./fields
import ./grouping { Reason }
import ./moves { Kept }
import ./records { Record }

pub fn add_routes(edit router: http.Router<Identity>) {
  router.query("GET /fields/:id/review", list_items)
  router.change("POST /review/:id/dismiss", dismiss)
}

pub type Status = open | replaced | dismissed
pub Status is Json, Row

data NewItem is Row {
  conversion_id: Int,
  record_id: Uuid,
  field_id: Int,
  words: Text,
  reason: Reason,
}

pub fn add_all(
  edit tx: Tx,
  admin: Admin,
  conversion_id: Int,
  field_id: Int,
  kept: Map<Uuid, Kept>,
) {
  items = kept.map((record_id, each) => {
    NewItem { conversion_id, record_id, field_id, words: each.words, reason: each.reason }
  })

  _ = tx.insert_all(admin.member.review_items(), items)
}

pub data Item {
  id: Int,
  conversion_id: Int,
  record_id: Uuid,
  field_id: Int,
  words: Text,
  reason: Reason,
  status: Status,
}

pub Item is Json, Row

pub fn open_items(member: Member) -> sql.Writable<ReviewItems> {
  member.review_items().where("status = {Status.open}")
}

pub fn open_on_record(edit tx: Tx, member: Member, record_id: Uuid) -> List<Item> {
  tx.all<Item>("select * from {open_items(member)} where record_id = {record_id} order by field_id")
}

// A field's open items, by record id.
pub fn waiting_in(edit tx: Tx, member: Member, field_id: Int) -> Map<Uuid, Kept> {
  items = tx.all<Item>(
    "select * from {open_items(member)} where field_id = {field_id} order by record_id"
  )
  Map.of(items, item => (item.record_id, Kept { words: item.words, reason: item.reason }))
}

// Settles any item for this field of the record, which has been given a new value.
pub fn mark_replaced(edit tx: Tx, member: Member, record_id: Uuid, field_id: Int) {
  tx.execute("""
    update {open_items(member)} set status = {Status.replaced}
    where record_id = {record_id} and field_id = {field_id}
    """)
}

// Changes any open items that these records have in this field.
pub fn update_all(
  edit tx: Tx,
  admin: Admin,
  field_id: Int,
  record_ids: [Uuid],
  change: sql.Assign<ReviewItems>,
) {
  tx.execute("""
    update {open_items(admin.member)} set {change}
    where field_id = {field_id} and {records.is_among(record_ids)}
    """)
}

data NamedItem { item: format.Flat<Item>, record_name: Text }
NamedItem is Json, Row

data Wanted is http.Query { status: Status = :open }

fn list_items(
  member: Member,
  edit tx: Tx,
  id: Int,
  wanted: Wanted,
  paging: owned.Wanted<1000>,
) -> Page<NamedItem> {
  field = fields.find(edit tx, member, id)
  items = member.review_items().where("field_id = {field.id} and status = {wanted.status}")
  named: sql.Rows<NamedItem> = """
    select *, (select name from {member.records()} where record.id = review_item.record_id) as record_name
    from {items}
    """
  tx.page<NamedItem>(named, "id", paging.page())
}

// This leaves the field empty, so the rules apply as they do to any other edit.
fn dismiss(member: Member, edit tx: Tx, id: Int) {
  item = error.found(tx.find<Item>(member.review_items(), id))
  if item.status is not :open {
    fail error.conflict("It's already settled.", code: "already_settled")
  }

  record = tx.find<Record>(member.records(), item.record_id) else panic("an item has a record")
  missing_before = records.missing_fields(edit tx, member, record)
  tx.must_change("update {member.review_items()} set status = {Status.dismissed} where id = {id}")
  records.check_required(edit tx, member, record, excused: missing_before)
}
