// Changing a field's kind. plans.stet decides what happens, and this module loads what it needs.
import error
import json
import sql { Row }
import server/db { Tx }
import server/http
import server/verbs { Verbs }
import ./access { Admin, Member }
import ./conditions { Filter }
import ./field_values
import ./fields { Field }
import ./grouping { Request }
import ./plans { Before, FilterId, FilterKind }
import ./reports { Report }
import ./values { Value }

// A conversion works on all of a field's values at once.
pub const cpu_limit = 30s

pub fn add_routes(edit router: http.Router<Text>) {
  router.with(http.Options { time_limit: 5m, cpu: cpu_limit, memory: 1 << 30 }, group => {
    group.query("POST /fields/:id/conversion-preview", preview)
  })
}

fn preview(admin: Admin, edit tx: Tx, id: Int, request: Request) -> Report {
  field = fields.find(edit tx, admin.member, id)
  before = load(edit tx, admin.member, field, request)

  // A report doesn't show the ids of new records, so any seed will do.
  reports.of(before, plans.make(before, request, seed: []))
}

// ## Loading

fn load(edit tx: Tx, member: Member, field: Field, request: Request) -> Before {
  fields.check_link_target(edit tx, member, request.kind, request.links_to)
  if field.kind == request.kind and field.links_to == request.links_to {
    fail error.conflict("The field is already of that kind.", code: "wrong_kind")
  }

  held = field_values.of_field(edit tx, member, field)
  filters = filters_on(edit tx, member, field)
  labels = tx.all<Text>("select label from {member.choices()} where field_id = {field.id}")
  var unheld = Set.of(labels.map(label => Value.choice(label)))
  for _, filter in filters {
    for condition in filter.conditions {
      if condition.field_id == field.id { unheld.extend(condition.test.operands()) }
    }
  }

  Before {
    field_id: field.id,
    is_unique: field.is_unique,
    held,
    unheld: unheld.keys(),
    link_names: field_values.names_of_type(edit tx, member, field.links_to),
    filters,
    link_targets: field_values.names_of_type(edit tx, member, request.links_to),
  }
}

data SavedFilter is Row { kind: FilterKind, id: Int, saved_filter: json.AsText<Filter> }

fn filters_on(edit tx: Tx, member: Member, field: Field) -> Map<FilterId, Filter> {
  var saved = tx.all<SavedFilter>("""
    select 'view' as kind, id, saved_filter from {member.views()} where type_id = {field.type_id}
    union all
    select 'rule', id, saved_filter from {member.rules()} where type_id = {field.type_id}
    order by kind, id
    """)
  saved.retain(each => each.saved_filter.value.conditions.any(test => test.field_id == field.id))
  Map.of(saved, each => (FilterId { kind: each.kind, id: each.id }, each.saved_filter.value))
}
