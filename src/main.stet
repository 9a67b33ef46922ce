// Follows wafers back through their lots, to find the carrier or station that the scratched ones
// have in common. Any number of copies can share the database. AGENTS.md says what's in each
// folder, and NOTES.md lists what must always hold.

import cores
import keys
import semaphore
import settings
import system
import server/config
import server/db { Db, Tx }
import server/http
import ./access { Role }
import ./database
import ./routes/accounts
import ./routes/analyses
import ./routes/exposures
import ./routes/handlings
import ./routes/inspections
import ./routes/journeys
import ./routes/moves
import ./routes/suspects

fn add_routes(edit router: http.Router<Text>) {
  accounts.add_routes(edit router)
  moves.add_routes(edit router)
  handlings.add_routes(edit router)
  inspections.add_routes(edit router)
  journeys.add_routes(edit router)
  suspects.add_routes(edit router)
  exposures.add_routes(edit router)
  router.health("/healthz", () => true)
}

// HOSTS lists the names that the server answers to, and DATABASE_URL names the database.
pub fn main() {
  system.private_file_modes()  // so that this machine's other users can't read what it saves
  host = settings.host("HOST") else "127.0.0.1"
  port = settings.port("PORT") else 8080
  admin_token = Keys.get("ADMIN_TOKEN") else fail config.invalid("ADMIN_TOKEN", "it isn't set")
  if not keys.has_min_size(admin_token, 16) {
    fail config.invalid("ADMIN_TOKEN", "it's under 16 bytes, so it could be guessed")
  }

  http_config = http.Config { max_body: 2 << 20, staff_role: Int(Role.staff) }

  // Check the settings first, since a migration can't be undone.
  http_config.validate(host)

  // Transactions behave as if they ran one at a time, across all copies of the server. So what a
  // handler has checked is still true when it commits.
  var opened = db.open_from_settings(db.all_serializable())
  opened.migrate<database.Migrations>()

  // Up to four cores serve requests. They share what's created above, and the database's
  // connections. Each has its own copy of anything that's created inside this call.
  with analyses.Analyses = semaphore.Semaphore.new(analyses.at_once) {
    cores.each(config.core_count(port), _ => {
      with Db = opened {
        http.serve(
          host,
          port,
          http_config,
          request => access.sign_in(request, admin_token),
          http.json_errors,
          add_routes,
        )
      }
    })
  }
}
