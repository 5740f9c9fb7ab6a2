// Records. Each has a name, and may have a value in each of its type's fields.
import error
import json { Json }
import sql { Row }
import uuid { Uuid }
import server/db { Page, Tx }
import server/http { Created }
import server/owned
import server/row
import server/verbs { Verbs }
import ./access { Identity, Member }
import ./conditions { Cell, Filter }
import ./field_values
import ./fields { Field }
import ./filters { JsonCondition }
import ./grouping { Reason }
import ./names { Name }
import ./quotas
import ./replies { Saved, saved }
import ./review
import ./rules

pub fn add_routes(edit router: http.Router<Identity>) {
  router.change_then("POST /types/:type_id/records", add_record, show_added)
  router.query("GET /types/:type_id/records", list_records)
  router.query("POST /types/:type_id/search", search)
  router.query("GET /records/:id", show_record)
  router.change_then("PATCH /records/:id", edit_record, find_detail)
  router.change("DELETE /records/:id", delete_record)
}

pub data Record is Row { id: Uuid, type_id: Int, name: Text }

// Tests a row's `record_id` against a long list. `is true` makes Postgres hash the list. With a
// join, or with `= any` in a plan that it has kept, it can go through the whole list for each row.
pub fn is_among(ids: [Uuid]) -> sql.Fragment<Record> {
  "(record_id in (select unnest({ids}::uuid[]))) is true"
}

// Values go by their fields' names. In a request, a null clears one.
type JsonValues = Map<Text, json.Tree>

// ## Reading

pub type Paging = owned.Wanted<100>

pub data Summary is Json { id: Uuid, name: Text, values: JsonValues }

// Adds their values to some records of one type, and resolves their links.
fn summarize(edit tx: Tx, member: Member, its_fields: [Field], records: [Record]) -> List<Summary> {
  held = field_values.of_records(edit tx, member, records.map(record => record.id))
  link_names = field_values.link_names(edit tx, member, held.map(each => each.value))
  records.map(record => {
    var shown = JsonValues()
    for each in held {
      if each.record_id != record.id { continue }
      shown[fields.with_id(its_fields, each.field_id).name] = each.value.to_json(link_names)
    }

    Summary { id: record.id, name: record.name, values: shown }
  })
}

pub fn page(
  edit tx: Tx,
  member: Member,
  type_id: Int,
  filter: Filter,
  paging: Paging,
) -> Page<Summary> {
  its_fields = fields.of_type(edit tx, member, type_id)
  matching = filters.matching(member, type_id, its_fields, filter)
  found = tx.page<Record>(matching, "name, id", paging.page())
  Page { items: summarize(edit tx, member, its_fields, found.items), next: found.next }
}

fn list_records(member: Member, edit tx: Tx, type_id: Int, paging: Paging) -> Page<Summary> {
  page(edit tx, member, type_id, Filter { conditions: [] }, paging)
}

data Search is Json { filter: List<JsonCondition> }

fn search(
  member: Member,
  edit tx: Tx,
  type_id: Int,
  sent: Search,
  paging: Paging,
) -> Page<Summary> {
  filter = filters.read(edit tx, member, type_id, sent.filter)
  page(edit tx, member, type_id, filter, paging)
}

data Detail {
  id: Uuid,
  type_id: Int,
  name: Text,
  values: JsonValues,
  set_aside: List<SetAside>,
  missing: List<Text>,
}

Detail is Json

// An open item of the review list.
data SetAside { id: Int, field: Text, words: Text, reason: Reason }

// The ids of the fields that the rules require of this record, and that it lacks.
pub fn missing_fields(edit tx: Tx, member: Member, record: Record) -> Set<Int> {
  its_rules = rules.of_type(edit tx, member, record.type_id)
  if its_rules.is_empty() { return Set() }
  held = field_values.of_records(edit tx, member, [record.id])
  var cells = Map.of(held, each => (each.field_id, Cell.holds(each.value)))
  for item in review.open_on_record(edit tx, member, record.id) {
    cells[item.field_id] = :set_aside(item.words)
  }

  searched = rules.searched_fields(its_rules)
  to_name = held.filter(each => searched.has(each.field_id)).map(each => each.value)
  rules.missing_fields(its_rules, cells, field_values.link_names(edit tx, member, to_name))
}

fn find_detail(member: Member, edit tx: Tx, id: Uuid) -> Detail? {
  record = try tx.find<Record>(member.records(), id)
  its_fields = fields.of_type(edit tx, member, record.type_id)
  summary = summarize(edit tx, member, its_fields, [record])[0]
  missing = missing_fields(edit tx, member, record)
  Detail {
    id,
    type_id: record.type_id,
    name: record.name,
    values: summary.values,
    set_aside: review.open_on_record(edit tx, member, id).map(item => SetAside {
      id: item.id,
      field: fields.with_id(its_fields, item.field_id).name,
      words: item.words,
      reason: item.reason,
    }),
    missing: missing.map(field_id => copy fields.with_id(its_fields, field_id).name),
  }
}

fn show_record(member: Member, edit tx: Tx, id: Uuid) -> Detail {
  error.found(find_detail(member, edit tx, id))
}

fn show_added(member: Member, edit tx: Tx, id: Uuid) -> Created<Detail>? {
  Created(try find_detail(member, edit tx, id))
}

// ## Writing

data NewRow is Row { id: Uuid, type_id: Int, name: Text, folded_name: Text }

fn new_row(record: Record) -> NewRow {
  folded_name = conditions.folded(record.name)
  NewRow { id: record.id, type_id: record.type_id, name: record.name, folded_name }
}

pub fn add_all(edit tx: Tx, member: Member, all: [Record]) {
  _ = tx.insert_all(member.records(), all.map(new_row))
}

data NewRecord is Json { name: Name, values: JsonValues = Map() }

fn add_record(member: Member, edit tx: Tx, type_id: Int, new: NewRecord) -> Saved<Uuid> {
  its_fields = fields.of_type(edit tx, member, type_id)
  count = tx.one<Int>("select count(*) from {member.records()} where type_id = {type_id}")
  quotas.check_room(row.required(count), quotas.records_per_type, "records of a type")

  record = Record { id: uuid.v4(Random.bytes(16)), type_id, name: new.name }
  tx.insert(member.records(), new_row(record))
  set_values(edit tx, member, record.id, its_fields, new.values)
  check_required(edit tx, member, record, excused: Set())
  saved(record.id)
}

data Changes { name: Name? = none, values: JsonValues = Map() }
Changes is Json { null_is_none = false }

fn edit_record(member: Member, edit tx: Tx, id: Uuid, changes: Changes) -> Saved<Uuid> {
  record = error.found(tx.find<Record>(member.records(), id))

  // This comes before the renaming, since the record may link to itself.
  missing_before = missing_fields(edit tx, member, record)
  if changes.name is some(name) {
    tx.must_change("""
      update {member.records()} set name = {name}, folded_name = {conditions.folded(name)}
      where id = {id}
      """)
  }

  its_fields = fields.of_type(edit tx, member, record.type_id)
  set_values(edit tx, member, id, its_fields, changes.values)
  check_required(edit tx, member, record, excused: missing_before)
  saved(id)
}

fn set_values(edit tx: Tx, member: Member, id: Uuid, its_fields: [Field], sent: JsonValues) {
  for name, tree in sent {
    field = fields.named(its_fields, name)
    if tree is :null {
      field_values.set(edit tx, member, id, field, none)
    } else {
      value = field_values.read_sent(edit tx, member, field, [tree])[0]
      field_values.set(edit tx, member, id, field, value)
      review.mark_replaced(edit tx, member, id, field.id)
    }
  }
}

// Fails if the record, as it's now been written, lacks a required field that isn't excused.
pub fn check_required(edit tx: Tx, member: Member, record: Record, excused: Set<Int>) {
  for field_id in missing_fields(edit tx, member, record) {
    if excused.has(field_id) { continue }
    field = fields.find(edit tx, member, field_id)
    fail error.with_field(error.bad_request("is required", code: "required"), field.name)
  }
}

fn delete_record(member: Member, edit tx: Tx, id: Uuid) {
  linker = tx.one<Uuid>("""
    select record_id from {member.field_values()} where link = {id} and record_id <> {id} limit 1
    """)
  if linker is not none {
    fail error.conflict("Another record links to it.", code: "in_use")
  }

  if filters.is_named(edit tx, member, id) {
    fail error.conflict("A saved filter names it.", code: "in_use")
  }

  tx.execute("delete from {member.field_values()} where record_id = {id}")
  tx.must_change("delete from {member.records()} where id = {id}")
}
