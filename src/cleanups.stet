// Merging, renaming and settling a field's values, without changing its kind. cleanup_plans.stet
// decides what happens, and this module loads and saves it.
import server/db { Tx }
import server/http
import server/verbs { Verbs }
import ./access { Admin, Identity, Member }
import ./cleanup_plans { Loaded, Request }
import ./conversions
import ./fields { Field }
import ./reports { Report }
import ./review

pub fn add_routes(edit router: http.Router<Identity>) {
  router.with(conversions.limits, group => {
    group.query("POST /fields/:id/cleanup-preview", preview)
  })
}

// Like a conversion's preview, this is planned off the server's cores, and needs no seed.
fn preview(admin: Admin, edit tx: Tx, id: Int, request: Request, call: http.Request) -> Report {
  field = fields.find(edit tx, admin.member, id)
  loaded = load(edit tx, admin.member, field)
  call.compute(
    () => reports.of_cleanup(loaded.before, cleanup_plans.make(loaded, request, seed: []))
  )
}

fn load(edit tx: Tx, member: Member, field: Field) -> Loaded {
  Loaded {
    kind: field.kind,
    before: conversions.load_field(edit tx, member, field, field.links_to),
    waiting: review.waiting_in(edit tx, member, field.id),
  }
}
