// A record keeper whose fields can change type. Any number of copies can share the database.
// NOTES.md lists the rules that must always hold, and README.md says what checks each of them.

import cores
import keys
import settings
import system
import server/config
import server/db { Db }
import server/http
import server/slots
import ./access { Identity }
import ./choices
import ./cleanups
import ./conversions
import ./database
import ./field_changes
import ./fields
import ./orgs
import ./records
import ./review
import ./rules
import ./turns
import ./types
import ./upgrade
import ./views

fn add_routes(edit router: http.Router<Identity>) {
  orgs.add_routes(edit router)
  fields.add_routes(edit router)
  types.add_routes(edit router)
  choices.add_routes(edit router)
  records.add_routes(edit router)
  views.add_routes(edit router)
  rules.add_routes(edit router)
  conversions.add_routes(edit router)
  cleanups.add_routes(edit router)
  review.add_routes(edit router)
  router.health("/healthz", () => true)
}

// HOSTS lists the names that the server answers to, and DATABASE_URL names the database.
pub fn main() {
  system.private_file_modes()
  host = settings.host("HOST") else "127.0.0.1"
  port = settings.port("PORT") else 8080
  operator_token =
    Keys.get("OPERATOR_TOKEN") else fail config.invalid("OPERATOR_TOKEN", "it isn't set")
  if not keys.has_min_size(operator_token, 16) {
    fail config.invalid("OPERATOR_TOKEN", "it's under 16 bytes, so it could be guessed")
  }

  http_config = http.Config { max_body: turns.max_body, staff_role: access.operator_rank }

  // Check the settings first, since a migration can't be undone.
  http_config.validate(host)

  // Read committed is enough, since each write first locks its organization (access.Member).
  var opened = db.open_from_settings(db.all_read_committed())

  // A transaction sits idle while a conversion or a cleanup is planned.
  opened.idle_transaction_timeout = field_changes.cpu_limit
  opened.migrate<database.Migrations>()
  with Db = opened {
    upgrade.fold_old_words()
    upgrade.rekey_old_choices()
  }

  with slots.Slots = slots.SlotTable.new() {
    cores.each(config.core_count(port), _ => {
      with Db = opened {
        http.serve(
          host,
          port,
          http_config,
          request => access.sign_in(request, operator_token),
          http.json_errors,
          add_routes,
          order: turns.ByOrg {},
        )
      }
    })
  }
}
