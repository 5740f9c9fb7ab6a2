// Changing a field's kind. conversion_plans.stet decides what happens, and this module loads and
// saves it.
import error
import json { Json }
import sql { Row }
import server/db { Page, Tx }
import server/http
import server/owned
import server/row
import server/verbs { Verbs }
import ./access { Admin, Identity, Member }
import ./conversion_plans { Request }
import ./field_changes
import ./field_values
import ./fields { Field }
import ./moves { Mapping }
import ./plans { Before, Plan }
import ./reports { Report }
import ./review
import ./values { Kind }

pub fn add_routes(edit router: http.Router<Identity>) {
  router.with(field_changes.limits, group => {
    group.query("POST /fields/:id/conversion-preview", preview)
    group.change("POST /fields/:id/conversions", convert)
  })

  router.query("GET /fields/:id/conversions", list_conversions)
}

// An organization may send several of these at once, so they're planned off the server's cores.
fn preview(admin: Admin, edit tx: Tx, id: Int, request: Request, call: http.Request) -> Report {
  field = fields.find(edit tx, admin.member, id)
  before = load(edit tx, admin.member, field, request)

  // A report doesn't show the ids of new records, so any seed will do.
  call.compute(() => reports.of(before, conversion_plans.make(before, request, seed: [])))
}

// This is one transaction, and the organization's other writes wait for it.
fn convert(admin: Admin, edit tx: Tx, id: Int, request: Request) -> http.Response {
  // What's saved is the plan for this request, and is the one that the report is of.
  claim before save(_, _, _, saved_field, saved) {
    saved_field.kind == request.kind
      and saved_field.links_to == request.links_to
      and any conversion_plans.make(planned_from, asked, _) returned made {
        identical(asked, request)
          and identical(made, saved)
          and any reports.of(reported_from, reported) returned _ {
            identical(reported_from, planned_from) and identical(reported, saved)
          }
      }
  }

  // A plan that isn't refused is saved.
  claim after conversion_plans.make(_, _, _) returned made {
    if made.refusals.is_empty() { save called }
  }

  field = fields.find(edit tx, admin.member, id)
  before = load(edit tx, admin.member, field, request)
  plan = conversion_plans.make(before, request, Random.bytes(32))
  report = reports.of(before, plan)
  if plan.refusals.first() is some(code) { return field_changes.refused(code, report) }

  converted = Field { ..field, kind: request.kind, links_to: request.links_to }
  field_changes.done(save(edit tx, admin, field.kind, converted, plan), report)
}

data Conversion {
  id: Int,
  from_kind: Kind,
  to_kind: Kind,
  old_values: Int,
  set_aside: Int,
  created_at: Moment,
}

Conversion is Json, Row

fn list_conversions(
  member: Member,
  edit tx: Tx,
  id: Int,
  paging: owned.Wanted<100>,
) -> Page<Conversion> {
  field = fields.find(edit tx, member, id)
  listed: sql.Rows<Conversion> = """
    select id, from_kind, to_kind, coalesce(named_values, old_values) as old_values, set_aside, created_at
    from {member.conversions()} where field_id = {field.id}
    """
  tx.page<Conversion>(listed, "id", paging.page())
}

// ## Loading

fn load(edit tx: Tx, member: Member, field: Field, request: Request) -> Before {
  fields.check_link_target(edit tx, member, request.kind, request.links_to)
  if field.kind == request.kind and field.links_to == request.links_to {
    fail error.conflict("The field is already of that kind.", code: "wrong_kind")
  }

  field_changes.load_field(edit tx, member, field, request.links_to)
}

// ## Saving

// `field` is as it will be. Returns the conversion's id.
fn save(edit tx: Tx, admin: Admin, old_kind: Kind, field: Field, plan: Plan) -> Int {
  proved require plan.refusals.is_empty()

  // The database won't commit unless what's put back or set aside agrees with these.
  expected = fingerprint(edit tx, admin.member, field.id, plan.mapping)
  old_values =
    tx.execute_and_count("delete from {admin.member.field_values()} where field_id = {field.id}")
  tx.must_change("""
    update {admin.fields()} set kind = {field.kind}, links_to = {field.links_to}
    where id = {field.id}
    """)
  id = row.required(tx.execute_one<Int>("""
    insert into {admin.conversions()}
      (field_id, from_kind, to_kind, old_values, set_aside, fingerprint)
    values ({field.id}, {old_kind}, {field.kind}, {old_values}, {plan.moves.set_aside.size},
      {expected}::text::numeric)
    returning id
    """))

  tx.execute("delete from {admin.choices()} where field_id = {field.id}")
  field_changes.save_targets(edit tx, admin, field, plan.created)
  field_values.add_all(edit tx, admin.member, field, plan.moves.converted)
  review.add_all(edit tx, admin, id, field.id, plan.moves.set_aside)
  for filter_id, rewritten in plan.filters {
    field_changes.save_filter(edit tx, admin, filter_id, rewritten)
  }

  id
}

// A sum of hashes, one for each record with what it should have after the conversion. It's worked
// out from the stored rows and not from the plan's moves, so it also checks how those were loaded.
fn fingerprint(edit tx: Tx, member: Member, field_id: Int, mapping: Mapping) -> Text {
  var new_by_old = Map<Text, Text>()
  for value, outcome in mapping.outcomes {
    if outcome is :becomes(new) { new_by_old[value.stored()] = new.stored() }
  }

  row.required(tx.one<Text>("""
    select coalesce(sum(('x' || md5(record_id || coalesce(
      ' holds ' || ((select {json.AsText(new_by_old)}::jsonb) ->> value),
      ' keeps ' || case
        when link is null then value
        else (select name from {member.records()} where record.id = field_value.link)
      end)))::bit(64)::bigint), 0)::text
    from {member.field_values()} where field_id = {field_id}
    """))
}
