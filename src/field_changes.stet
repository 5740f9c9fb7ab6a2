// What the routes of conversions and cleanups share, so an edit here affects both: their limits,
// their replies, loading a field, and saving the parts of a plan that are alike.
import json { Json }
import sql { Row }
import server/db { Tx }
import server/http
import ./access { Admin, Member }
import ./choices
import ./conditions { Filter }
import ./field_values
import ./fields { Field }
import ./plans { Before, FilterId, FilterKind, Refusal, Rewritten }
import ./records { Record }
import ./reports { Report }
import ./values { Value }

// Each of these requests works on all of a field's values at once.
pub const cpu_limit = 30s
pub const limits = http.Options { time_limit: 5m, cpu: cpu_limit, memory: 1 << 30 }

// ## Replies

data Done is Json { id: Int, report: Report }
data Refused is Json { error: Text, code: Refusal, report: Report }

pub fn done(id: Int, take report: Report) -> http.Response {
  http.json(201, json.encode(Done { id, report }))
}

pub fn refused(code: Refusal, take report: Report) -> http.Response {
  http.json(409, json.encode(Refused { error: code.message, code, report }))
}

// ## Loading

// `links_to` is the type that the field will link to, if any.
pub fn load_field(edit tx: Tx, member: Member, field: Field, links_to: Int?) -> Before {
  Before {
    field_id: field.id,
    is_unique: field.is_unique,
    held: field_values.of_field(edit tx, member, field),
    choices: tx.all<Text>("select label from {member.choices()} where field_id = {field.id}"),
    link_names: field_values.names_of_type(edit tx, member, field.links_to),
    filters: filters_on(edit tx, member, field),
    link_targets: field_values.names_of_type(edit tx, member, links_to),
  }
}

data SavedFilter is Row { kind: FilterKind, id: Int, saved_filter: json.AsText<Filter> }

fn filters_on(edit tx: Tx, member: Member, field: Field) -> Map<FilterId, Filter> {
  var saved = tx.all<SavedFilter>("""
    select 'view' as kind, id, saved_filter from {member.views()} where type_id = {field.type_id}
    union all
    select 'rule', id, saved_filter from {member.rules()} where type_id = {field.type_id}
    order by kind, id
    """)
  saved.retain(each => each.saved_filter.value.conditions.any(test => test.field_id == field.id))
  Map.of(saved, each => (FilterId { kind: each.kind, id: each.id }, each.saved_filter.value))
}

// ## Saving

pub fn save_targets(edit tx: Tx, admin: Admin, field: Field, created: Map<Value, Text>) {
  var labels = List<Text>(), new_records = List<Record>()
  for target, name in created {
    if target is :link(id) {
      type_id = field.links_to else panic("only a link field has records as its targets")
      new_records.push(Record { id, type_id, name })
    } else {
      labels.push(name)
    }
  }

  choices.add_all(edit tx, admin, field.id, labels)
  records.add_all(edit tx, admin.member, new_records)
}

pub fn save_filter(edit tx: Tx, admin: Admin, which: FilterId, rewritten: Rewritten) {
  (filter, is_frozen) = (json.AsText(rewritten.filter), rewritten.is_frozen)
  match which.kind {
    :view => tx.must_change("""
      update {admin.views()} set saved_filter = {filter}, is_frozen = is_frozen or {is_frozen}
      where id = {which.id}
      """)
    :rule => tx.must_change("""
      update {admin.rules()} set saved_filter = {filter}, is_frozen = is_frozen or {is_frozen}
      where id = {which.id}
      """)
  }
}
