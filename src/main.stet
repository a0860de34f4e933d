// Shed Event Audit: stores under-frequency events, grades each stage of load shedding, and serves
// compliance reports. Any number of copies can share the database. NOTES.md lists the rules that
// must always hold.

import cores
import keys
import settings
import system
import server/compression
import server/config
import server/db { Db }
import server/http
import ./access
import ./accounts
import ./changes
import ./database
import ./events
import ./recordings
import ./regions
import ./reports
import ./withdrawals

// Stages are only changed by the function that records it, and records are only written for it.
claim never uses access.LockedRegion.stages_to_change except [regions.change_scheme]
claim never uses access.LockedRegion.changes_to_add except [changes.add_record]
claim never uses changes.add_record except [regions.change_scheme]

// Events are only moved by the two functions that write an entry, and entries only by those.
claim never uses access.LockedRegion.events_to_move except [
  recordings.set_aside,
  recordings.put_back,
]

claim never uses access.LockedRegion.withdrawn_to_move except [
  recordings.set_aside,
  recordings.put_back,
]

claim never uses recordings.set_aside except [events.withdraw_in]
claim never uses recordings.put_back except [events.restore_in]
claim never uses access.LockedRegion.withdrawals_to_add except [withdrawals.add_entry]
claim never uses withdrawals.add_entry except [events.withdraw_in, events.restore_in]

fn add_routes(edit router: http.Router<access.Bearer>) {
  // Every route needs a token, but for the health check, which shows nothing.
  claim before http.Router.adds(_, route, _) {
    route.entry is :credential or route.text == "GET /healthz"
  }

  // Each write can be repeated safely without a key, since the tables refuse a second copy.
  router.ignore_idempotency_keys()

  accounts.add_routes(edit router)
  regions.add_routes(edit router)
  events.add_routes(edit router)
  reports.add_routes(edit router)
  router.health("/healthz", () => true)
}

// HOSTS lists the names that the server answers to, and DATABASE_URL names the database.
fn main() {
  system.private_file_modes()  // so that this machine's other users can't read what it saves
  host = settings.host("HOST") else "127.0.0.1"
  port = settings.port("PORT") else 8080
  admin_token = Keys.get("ADMIN_TOKEN") else fail config.invalid("ADMIN_TOKEN", "it isn't set")
  if not keys.has_min_size(admin_token, 16) {
    fail config.invalid("ADMIN_TOKEN", "it's under 16 bytes, so it could be guessed")
  }

  http_config = http.Config { max_body: 65_536 }

  // Check the settings first, since a migration can't be undone.
  http_config.validate(host)

  // Writes take turns by locking their region (see access.stet). If they were serializable instead,
  // a steady flow of uploads could make a long re-grading start over indefinitely.
  var opened = db.open_from_settings(db.all_read_committed())
  opened.migrate<database.Migrations>()

  // Up to four cores serve requests. They share what's created above, and the database's
  // connections. Each has its own copy of anything that's created inside this call.
  cores.each(config.core_count(port), _ => {
    with Db = opened {
      http.serve(
        host,
        port,
        http_config,
        request => access.sign_in(request, admin_token),
        http.json_errors,
        add_routes,
        order: compression.Gzipped(access.RefusingEndedTokens {}),
      )
    }
  })
}
