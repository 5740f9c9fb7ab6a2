// The values that records hold, as they're checked, stored and loaded.
import error
import json
import sql { Row }
import uuid { Uuid }
import server/db { Tx }
import ./access { Member }
import ./conditions
import ./fields { Field }
import ./spelling
import ./values { Kind, LinkNames, Value }

// Reads what a client sent for a field, or fails with 400. A choice comes back in its own spelling.
pub fn read_sent(edit tx: Tx, member: Member, field: Field, sent: [json.Tree]) -> List<Value> {
  given = sent.map(tree => values.from_json(field.kind, tree) else fail misfit(field))
  match field.kind {
    :text | :number | :date => given
    :choice => find_choices(edit tx, member, field, given)
    :link => {
      check_links(edit tx, member, field, given)
      given
    }
  }
}

pub fn misfit(field: Field) -> error.Error {
  error.with_field(error.bad_request("{values.expected_json(field.kind)}"), field.name)
}

data Choice is Row { current_key: Text, label: Text }

fn find_choices(edit tx: Tx, member: Member, field: Field, given: [Value]) -> List<Value> {
  keys = given.map(value => spelling.key(value.stored()))
  found = tx.all<Choice>("""
    select current_key, label from {member.choices()}
    where field_id = {field.id} and current_key = any({keys}::text[])
    """)
  var labels = Map<Text, List<Text>>()
  for choice in found {
    labels.get_or_insert(choice.current_key, []).push(choice.label)
  }

  List.filled_by(given.size, at => {
    label = spelling.closest(given[at].stored(), labels.get(keys[at]) else [])
    Value.choice(label else fail misfit(field))
  })
}

// Another organization's record gets the same answer as one that doesn't exist.
fn check_links(edit tx: Tx, member: Member, field: Field, given: [Value]) {
  ids = linked_ids(given)
  found = tx.all<Uuid>("""
    select id from {member.records()} where type_id = {field.links_to} and id = any({ids}::uuid[])
    """)
  if found.size != ids.size { fail misfit(field) }
}

fn linked_ids(all: [Value]) -> List<Uuid> {
  Set.of(all.filter_map(value => if value is :link(id) { some(id) } else { none })).keys()
}

data Named is Row { id: Uuid, name: Text }

pub fn link_names(edit tx: Tx, member: Member, all: [Value]) -> LinkNames {
  ids = linked_ids(all)
  if ids.is_empty() { return Map() }
  found = tx.all<Named>("select id, name from {member.records()} where id = any({ids}::uuid[])")
  Map.of(found, record => (record.id, record.name))
}

// The names of all of a type's records, if a field links to one.
pub fn names_of_type(edit tx: Tx, member: Member, links_to: Int?) -> LinkNames {
  type_id = links_to else return Map()
  found = tx.all<Named>("select id, name from {member.records()} where type_id = {type_id}")
  Map.of(found, record => (record.id, record.name))
}

pub data Held { record_id: Uuid, field_id: Int, value: Value }
data HeldRow is Row { record_id: Uuid, field_id: Int, kind: Kind, value: Text }

pub fn of_records(edit tx: Tx, member: Member, record_ids: [Uuid]) -> List<Held> {
  rows = tx.all<HeldRow>("""
    select record_id, field_id, kind, value from {member.field_values()}
    where record_id = any({record_ids}::uuid[]) order by field_id
    """)
  rows.map(row => Held {
    record_id: row.record_id,
    field_id: row.field_id,
    value: values.from_stored(row.kind, row.value),
  })
}

// All of a field's values, by record id.
pub fn of_field(edit tx: Tx, member: Member, field: Field) -> Map<Uuid, Value> {
  rows = tx.all<HeldRow>("""
    select record_id, field_id, kind, value from {member.field_values()} where field_id = {field.id}
    order by record_id
    """)
  Map.of(rows, row => (row.record_id, values.from_stored(row.kind, row.value)))
}

data NewRow is Row {
  record_id: Uuid,
  field_id: Int,
  kind: Kind,
  is_unique: Bool,
  value: Text,
  folded: Text?,
}

fn new_row(record_id: Uuid, field: Field, value: Value) -> NewRow {
  NewRow {
    record_id,
    field_id: field.id,
    kind: field.kind,
    is_unique: field.is_unique,
    value: value.stored(),
    folded: if value is :text(text) | :choice(text) { conditions.folded(text) } else { none },
  }
}

pub fn add_all(edit tx: Tx, member: Member, field: Field, by_record: Map<Uuid, Value>) {
  rows = by_record.map((record_id, value) => new_row(record_id, field, value))
  _ = tx.insert_all(member.field_values(), rows)
}

// Gives the record this value in place of any that it had, or clears the field.
pub fn set(edit tx: Tx, member: Member, record_id: Uuid, field: Field, value: Value?) {
  tx.execute("""
    delete from {member.field_values()} where record_id = {record_id} and field_id = {field.id}
    """)
  new = value else return

  // The unique index would refuse this too, but couldn't say which field it was.
  if field.is_unique and is_held(edit tx, member, field, new) {
    taken = error.conflict("another record has this value", code: "duplicates")
    fail error.with_field(taken, field.name)
  }

  tx.insert(member.field_values(), new_row(record_id, field, new))
}

fn is_held(edit tx: Tx, member: Member, field: Field, value: Value) -> Bool {
  tx.one<Uuid>("""
    select record_id from {member.field_values()}
    where is_unique and field_id = {field.id} and value = {value.stored()}
    """)
    is not none
}
