// The fields that an organization defines for each of its record types.
import error
import json { Json }
import sql { Row }
import server/db { Tx }
import server/http { Created }
import server/verbs { Verbs }
import ./access { Admin, Fields, Identity, Member }
import ./names { Name }
import ./quotas
import ./types
import ./values { Kind }

pub fn add_routes(edit router: http.Router<Identity>) {
  router.change("POST /types/:type_id/fields", add_field)
  router.query("GET /types/:type_id/fields", list_fields)

  // Marking a field unique changes each of its values.
  router.with(
    http.Options { time_limit: 2m },
    group => group.change("PATCH /fields/:id", edit_field),
  )
}

// Only a link has `links_to`, which is the type of the records that it may point at.
pub data Field { id: Int, type_id: Int, name: Text, kind: Kind, links_to: Int?, is_unique: Bool }
pub Field is Row
pub Field is Json

// Fails with 404 if the member's organization doesn't have the type.
pub fn of_type(edit tx: Tx, member: Member, type_id: Int) -> List<Field> {
  types.check_exists(edit tx, member, type_id)
  tx.all<Field>("select * from {member.fields()} where type_id = {type_id} order by id")
}

pub fn find(edit tx: Tx, member: Member, id: Int) -> Field {
  error.found(tx.find<Field>(member.fields(), id))
}

// Finds the field that a request names, or fails with 400.
pub fn named(all: [Field], name: Str) -> read Field {
  all.first_where(field => field.name == name)
    else fail error.with_field(error.bad_request("isn't one of this type's fields"), name)
}

pub fn with_id(all: [Field], id: Int) -> read Field {
  all.first_where(field => field.id == id) else panic("a stored field id is one of its type's")
}

pub fn check_link_target(edit tx: Tx, member: Member, kind: Kind, links_to: Int?) {
  if (kind is :link) != (links_to is not none) {
    fail error.with_field(
      error.bad_request("is needed for a link, and only for a link"),
      "links_to",
    )
  }

  if links_to is some(type_id) {
    types.check_exists(edit tx, member, type_id) catch error.Error { status: 404, .. } {
      fail error.with_field(error.bad_request("isn't one of your types"), "links_to")
    }
  }
}

data NewField is Json { name: Name, kind: Kind, links_to: Int? = none, is_unique: Bool = false }
data Added is Json, Row { id: Int }

fn add_field(admin: Admin, edit tx: Tx, type_id: Int, new: NewField) -> Created<Added> {
  existing = of_type(edit tx, admin.member, type_id)
  quotas.check_room(existing.size, quotas.fields_per_type, "fields in a type")
  check_link_target(edit tx, admin.member, new.kind, new.links_to)
  added = tx.execute_one<Added>("""
    insert into {admin.fields()} (type_id, name, kind, links_to, is_unique)
    values ({type_id}, {new.name}, {new.kind}, {new.links_to}, {new.is_unique})
    on conflict (org_id, type_id, name) do nothing returning id
    """)
  Created(added else fail names.taken())
}

data FieldList is Json { items: List<Field> }

fn list_fields(member: Member, edit tx: Tx, type_id: Int) -> FieldList {
  FieldList { items: of_type(edit tx, member, type_id) }
}

data Changes { name: Name? = none, is_unique: Bool? = none }
Changes is Json { null_is_none = false }

// A field's kind isn't changed here, since that takes a conversion.
fn edit_field(admin: Admin, edit tx: Tx, id: Int, changes: Changes) {
  field = find(edit tx, admin.member, id)
  if changes.name is some(name) {
    siblings = of_type(edit tx, admin.member, field.type_id)
    if siblings.any(other => other.id != id and other.name == name) { fail names.taken() }
    tx.must_change("update {admin.fields()} set name = {name} where id = {id}")
  }

  if changes.is_unique is some(is_unique) {
    if is_unique and has_duplicates(edit tx, admin.member, id) {
      fail error.conflict("Some records have the same value in this field.", code: "duplicates")
    }

    tx.must_change("update {admin.fields()} set is_unique = {is_unique} where id = {id}")
  }
}

fn has_duplicates(edit tx: Tx, member: Member, id: Int) -> Bool {
  tx.one<Text>("""
    select value from {member.field_values()} where field_id = {id}
    group by value having count(*) > 1 limit 1
    """)
    is not none
}
