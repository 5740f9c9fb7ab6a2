// Filters as clients write them, and as SQL.
import error
import json { Json }
import sql
import uuid { Uuid }
import server/db { Tx }
import ./access { FieldValues, Member, Records, ReviewItems }
import ./conditions { Cell, Condition, Filter, Test }
import ./field_values
import ./fields { Field }
import ./review
import ./values { LinkNames, Value }

// ## JSON

// A condition names its field, and its values are written as a record's are. In a list, a null
// stands for an empty field, and {"set_aside": words} for a value that's waiting for review.
pub type JsonCondition =
  | one_of(Several)
  | none_of(Several)
  | contains(Single)
  | at_least(Single)
  | at_most(Single)

pub JsonCondition is Json { tag = :member("op") }

pub data Several { field: Text, values: List<json.Tree> }
pub data Single { field: Text, value: json.Tree }

fn JsonCondition.field_name(self) -> Str {
  match self {
    :one_of(several) | :none_of(several) => several.field
    :contains(single) | :at_least(single) | :at_most(single) => single.field
  }
}

// Fails with 400 unless each condition suits its field, and names only things that exist.
pub fn read(edit tx: Tx, member: Member, type_id: Int, sent: [JsonCondition]) -> Filter {
  its_fields = fields.of_type(edit tx, member, type_id)
  if sent.size > conditions.max_conditions { fail too_large() }
  filter = Filter {
    conditions: sent.map(each => {
      field = fields.named(its_fields, each.field_name())
      Condition { field_id: field.id, test: read_test(edit tx, member, field, each) }
    }),
  }

  if not filter.fits_quota() { fail too_large() }
  filter
}

fn too_large() -> error.Error {
  error.bad_request("A filter can have up to 10 conditions, and 128 KB.", code: "filter_too_large")
}

fn read_test(edit tx: Tx, member: Member, field: Field, sent: JsonCondition) -> Test {
  match sent {
    :one_of(several) => :one_of(read_cells(edit tx, member, field, several.values))
    :none_of(several) => :none_of(read_cells(edit tx, member, field, several.values))
    :contains(single) if field.kind.is_searchable() => {
      :contains(read_one(Field { ..field, kind: :text }, single).stored())
    }
    :at_least(single) if field.kind is :number | :date => :at_least(read_one(field, single))
    :at_most(single) if field.kind is :number | :date => :at_most(read_one(field, single))
    else => fail error.with_field(error.bad_request("can't be tested in that way"), field.name)
  }
}

fn read_one(field: Field, sent: Single) -> Value {
  values.from_json(field.kind, sent.value) else fail field_values.misfit(field)
}

fn read_cells(edit tx: Tx, member: Member, field: Field, sent: [json.Tree]) -> List<Cell> {
  var cells = List<Cell>(), to_read = List<json.Tree>()
  for tree in sent {
    if tree is :null {
      cells.push(:empty)
    } else if tree.get("set_aside") is some(:text(words)) {
      cells.push(:set_aside(words))
    } else {
      to_read.push(tree)
    }
  }

  field_values.read_sent(edit tx, member, field, to_read).map(value => Cell.holds(value)) + cells
}

pub fn show(
  edit tx: Tx,
  member: Member,
  its_fields: [Field],
  filter: Filter,
) -> List<JsonCondition> {
  listed = filter.conditions.flat_map(condition => condition.test.listed())
  link_names = field_values.link_names(edit tx, member, listed)
  filter.conditions.map(condition => {
    show_test(fields.with_id(its_fields, condition.field_id).name, condition.test, link_names)
  })
}

fn show_test(field: Str, test: Test, link_names: LinkNames) -> JsonCondition {
  match test {
    :one_of(cells) => :one_of(Several { field, values: show_cells(cells, link_names) })
    :none_of(cells) => :none_of(Several { field, values: show_cells(cells, link_names) })
    :contains(part) => :contains(Single { field, value: :text(part) })
    :at_least(bound) => :at_least(Single { field, value: bound.to_json(link_names) })
    :at_most(bound) => :at_most(Single { field, value: bound.to_json(link_names) })
  }
}

fn show_cells(cells: [Cell], link_names: LinkNames) -> List<json.Tree> {
  cells.map(cell => match cell {
    :empty => json.Tree.null
    :holds(value) => value.to_json(link_names)
    :set_aside(words) => json.from_members([("set_aside", :text(words))])
  })
}

// ## SQL

// Whether a saved filter names this record.
pub fn is_named(edit tx: Tx, member: Member, record_id: Uuid) -> Bool {
  tx.one<Int>("""
    select id from (
      select id, saved_filter from {member.views()}
      union all select id, saved_filter from {member.rules()}) saved
    where jsonb_path_query_array(saved_filter, '$.**.link') @> to_jsonb({record_id}::text) limit 1
    """)
    is not none
}

// The records of a type that pass the filter, just as `Test.matches` would find them.
pub fn matching(
  member: Member,
  type_id: Int,
  its_fields: [Field],
  filter: Filter,
) -> sql.Rows<Records> {
  var rows = member.records().read_only().where("type_id = {type_id}")
  for condition in filter.conditions {
    rows =
      rows.where(to_sql(member, fields.with_id(its_fields, condition.field_id), condition.test))
  }

  rows
}

fn to_sql(member: Member, field: Field, test: Test) -> sql.Where<Records> {
  id = field.id
  match test {
    :one_of(cells) => is_one_of(member, id, cells)
    :none_of(cells) => "not ({is_one_of(member, id, cells)})"
    :contains(part) => {
      wanted = conditions.folded(part)
      match field.links_to {
        some(type_id) => links_to_words(member, id, type_id, wanted)
        none => has_value(member, id, "strpos(held.folded, {wanted}) > 0")
      }
    }
    :at_least(:number(bound)) => has_value(member, id, "held.number >= {bound}")
    :at_most(:number(bound)) => has_value(member, id, "held.number <= {bound}")
    :at_least(date) => has_value(member, id, "held.value >= {date.stored()}")
    :at_most(date) => has_value(member, id, "held.value <= {date.stored()}")
  }
}

fn is_one_of(member: Member, id: Int, cells: [Cell]) -> sql.Where<Records> {
  stored = conditions.values_in(cells).map(value => value.stored())
  var test = has_value(member, id, "held.value = any({stored}::text[])")

  words = conditions.set_aside_in(cells)
  if not words.is_empty() {
    test = "({test} or {has_item(member, id, "item.words = any({words}::text[])")})"
  }

  if cells.has(:empty) {
    test = "({test} or not ({has_value(member, id, "true")} or {has_item(member, id, "true")}))"
  }

  test
}

// In these two, `offset 0` makes Postgres look up each record's row by its id. Left to choose a
// join, it can read the whole field for each record when its statistics are out of date.
fn has_value(member: Member, field_id: Int, test: sql.Fragment<FieldValues>) -> sql.Where<Records> {
  """
    exists (select 1 from (
      select * from {member.field_values()} own
      where own.record_id = record.id and own.field_id = {field_id} offset 0) held
    where {test})
    """
}

fn has_item(member: Member, field_id: Int, test: sql.Fragment<ReviewItems>) -> sql.Where<Records> {
  """
    exists (select 1 from (
      select * from {review.open_items(member)} own where own.record_id = record.id offset 0) item
    where item.field_id = {field_id} and {test})
    """
}

// The linked type's names are searched once, and `is true` makes Postgres hash the ids that it
// finds. Looking up each link's name would take twice as long.
fn links_to_words(member: Member, field_id: Int, type_id: Int, wanted: Str) -> sql.Where<Records> {
  """
    ((select own.link from {member.field_values()} own
      where own.record_id = record.id and own.field_id = {field_id})
    in (select linked.id from {member.records()} linked
      where linked.type_id = {type_id} and strpos(linked.folded_name, {wanted}) > 0)) is true
    """
}
