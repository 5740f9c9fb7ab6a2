// Merging, renaming and settling a field's values, without changing its kind. cleanup_plans.stet
// decides what happens, and this module loads and saves it.
import codec
import json
import sha256
import sql { Row }
import uuid { Uuid }
import server/db { Tx }
import server/http
import server/row
import server/verbs { Verbs }
import ./access { Admin, Identity, Member }
import ./cleanup_plans { Cleanup }
import ./cleanup_requests { Loaded, Request }
import ./dismissals
import ./field_changes
import ./field_values
import ./fields { Field }
import ./grouping { Reason }
import ./moves { Kept, Mapping }
import ./records
import ./reports { Report }
import ./review { Status }

pub fn add_routes(edit router: http.Router<Identity>) {
  router.with(field_changes.limits, group => {
    group.query("POST /fields/:id/cleanup-preview", preview)
    group.change("POST /fields/:id/cleanups", clean_up)
  })
}

// Like a conversion's preview, this is planned off the server's cores, and needs no seed.
fn preview(admin: Admin, edit tx: Tx, id: Int, request: Request, call: http.Request) -> Report {
  field = fields.find(edit tx, admin.member, id)
  loaded = load(edit tx, admin.member, field, request)
  call.compute(() => reports.of_cleanup(loaded, cleanup_plans.make(loaded, request, seed: [])))
}

// This is one transaction, and the organization's other writes wait for it.
fn clean_up(admin: Admin, edit tx: Tx, id: Int, request: Request) -> http.Response {
  // What's saved is the plan for this request, and is the one that the report is of.
  claim before save(_, _, _, _, _, saved) {
    any cleanup_plans.make(planned_from, asked, _) returned made {
      identical(asked, request)
        and identical(made, saved)
        and any reports.of_cleanup(reported_from, reported) returned _ {
          identical(reported_from, planned_from) and identical(reported, saved)
        }
    }
  }

  // A plan that isn't refused is saved.
  claim after cleanup_plans.make(_, _, _) returned made {
    if made.plan.refusals.is_empty() { save called }
  }

  field = fields.find(edit tx, admin.member, id)
  loaded = load(edit tx, admin.member, field, request)
  cleanup = cleanup_plans.make(loaded, request, Random.bytes(32))
  report = reports.of_cleanup(loaded, cleanup)
  if cleanup.plan.refusals.first() is some(code) { return field_changes.refused(code, report) }
  field_changes.done(save(edit tx, admin, field, loaded, request, cleanup), report)
}

fn load(edit tx: Tx, member: Member, field: Field, request: Request) -> Loaded {
  waiting = review.waiting_in(edit tx, member, field.id)
  Loaded {
    kind: field.kind,
    before: field_changes.load_field(edit tx, member, field, field.links_to),
    would_lack: dismissals.would_lack(edit tx, member, field, request.dismissed(waiting)),
    waiting,
  }
}

// ## Saving

// Returns the cleanup's id among the field's conversions.
fn save(
  edit tx: Tx,
  admin: Admin,
  field: Field,
  loaded: Loaded,
  request: Request,
  cleanup: Cleanup,
) -> Int {
  proved require cleanup.plan.refusals.is_empty()

  // The database won't commit unless the field's values and open items agree with these.
  plan = cleanup.plan
  expected = fingerprints(edit tx, admin.member, field.id, request, plan.mapping)
  id = row.required(tx.execute_one<Int>("""
    insert into {admin.conversions()}
      (field_id, from_kind, to_kind, named_values, set_aside, old_values, fingerprint, still_waiting)
    values ({field.id}, {field.kind}, {field.kind},
      {plan.moves.converted.size + plan.moves.set_aside.size}, {plan.moves.set_aside.size},
      {expected.old_values}, {expected.fingerprint}::text::numeric, {expected.still_waiting}::text::numeric)
    returning id
    """))

  // Everything that's named goes before anything is added, so that two values can swap.
  tx.execute("""
    delete from {admin.member.field_values()} where field_id = {field.id}
      and {records.is_among(plan.moves.converted.keys() + plan.moves.set_aside.keys())}
    """)
  remove_choices(edit tx, admin, field.id, cleanup.removed_choices)
  field_changes.save_targets(edit tx, admin, field, plan.created)
  field_values.add_all(edit tx, admin.member, field, plan.moves.converted)
  save_items(edit tx, admin, id, loaded, cleanup)
  for which, rewritten in plan.filters {
    field_changes.save_filter(edit tx, admin, which, rewritten)
  }

  id
}

data Fingerprints is Row { old_values: Int, fingerprint: Text, still_waiting: Text }

// Like a conversion's, these are worked out from the stored rows and not from the plan's moves.
fn fingerprints(
  edit tx: Tx,
  member: Member,
  field_id: Int,
  request: Request,
  mapping: Mapping,
) -> Fingerprints {
  // A retry may name 50 MB of words. So waiting words are sent as their digest, and what they
  // become as "" if it's just the same.
  var if_held = Map<Text, Text>(), if_waiting = Map<Text, Text>()
  for text, outcome in mapping.outcomes {
    words = text.stored()
    if request.names_old(words) {
      if_held[words] = if outcome is :becomes(new) {
        " holds {new.stored()}"
      } else {
        " keeps {words}"
      }
    }

    if outcome is :becomes(new) {
      if_waiting[codec.hex(sha256.sha256(words))] = if new == text { "" } else { new.stored() }
    }
  }

  row.required(tx.one<Fingerprints>("""
    select count(fate) as old_values,
      coalesce(sum(('x' || md5(record_id || fate))::bit(64)::bigint), 0)::text as fingerprint,
      coalesce(sum(('x' || md5(record_id::text))::bit(64)::bigint) filter (where fate is null), 0)::text
        as still_waiting
    from (
      select record_id, coalesce(
        (select {json.AsText(if_held)}::jsonb) ->> case
          when link is null then value
          else (select name from {member.records()} where record.id = field_value.link)
        end,
        ' holds ' || value) as fate
      from {member.field_values()} where field_id = {field_id}
      union all
      select record_id, ' holds ' || case becomes when '' then words else becomes end
      from (
        select record_id, words, (select {json.AsText(if_waiting)}::jsonb)
          ->> encode(sha256(convert_to(words, 'UTF8')), 'hex') as becomes
        from {review.open_items(member)} where field_id = {field_id}
          and words not in (select unnest({request.dismiss.keys()}::text[]))) waiting) fates
    """))
}

fn remove_choices(edit tx: Tx, admin: Admin, field_id: Int, labels: [Text]) {
  if labels.is_empty() { return }
  tx.execute(
    "delete from {admin.choices()} where field_id = {field_id} and label = any({labels}::text[])"
  )

  // This has the database check that no view or rule still names one of them.
  tx.must_change("update {admin.fields()} set kind = kind where id = {field_id}")
}

fn save_items(edit tx: Tx, admin: Admin, cleanup_id: Int, loaded: Loaded, cleanup: Cleanup) {
  moved = cleanup.plan.moves
  field_id = loaded.before.field_id
  var added = Map<Uuid, Kept>(), by_new_reason = Map<Reason, List<Uuid>>()
  for record, kept in moved.set_aside {
    match loaded.waiting.get(record) {
      none => added[record] = kept
      some(item) => if item.reason != kept.reason {
        by_new_reason.get_or_insert(kept.reason, []).push(record)
      }
    }
  }

  replaced = loaded.waiting.keys().filter(record => moved.converted.has(record))
  review.update_all(edit tx, admin, field_id, replaced, "status = {Status.replaced}")
  review.update_all(edit tx, admin, field_id, cleanup.dismissed, "status = {Status.dismissed}")
  for reason, record_ids in by_new_reason {
    review.update_all(edit tx, admin, field_id, record_ids, "reason = {reason}")
  }

  review.add_all(edit tx, admin, cleanup_id, field_id, added)
}
