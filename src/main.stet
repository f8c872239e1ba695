// A log of titration runs, served over HTTP from Postgres. Any number of copies can share the
// database. NOTES.md lists the rules that must always hold, and README.md says what checks them.

import cores
import keys
import settings
import system
import server/config
import server/db { Db }
import server/http
import ./access { Role }
import ./accounts
import ./database
import ./determination_routes
import ./determination_sheet
import ./determination_store
import ./determination_view
import ./run_routes
import ./run_store
import ./run_view
import ./run_sheet

// Only these functions write to the database.
claim never uses Db.write except [
  run_store.save,
  determination_store.create,
  determination_store.update,
  accounts.add_account,
  accounts.replace_token,
]

fn add_routes(edit router: http.Router<Text>) {
  accounts.add_routes(edit router)
  run_routes.add_routes(edit router)
  run_view.add_routes(edit router)
  run_sheet.add_routes(edit router)
  determination_routes.add_routes(edit router)
  determination_view.add_routes(edit router)
  determination_sheet.add_routes(edit router)
  router.health("/healthz", () => true)
}

// HOSTS lists the names that the server answers to, and DATABASE_URL names the database.
fn main() {
  system.private_file_modes()  // so that this machine's other users can't read what it saves
  host = settings.host("HOST") else "127.0.0.1"
  port = settings.port("PORT") else 8080
  admin_token = Keys.get("ADMIN_TOKEN") else fail config.invalid("ADMIN_TOKEN", "it isn't set")
  if not keys.has_min_size(admin_token, 16) {
    fail config.invalid("ADMIN_TOKEN", "it's under 16 bytes, so it could be guessed")
  }

  http_config = http.Config { max_body: 65_536, staff_role: Int(Role.instructor) }

  // Check the settings first, since a migration can't be undone.
  http_config.validate(host)

  // Every change is to one run or one determination, whose changes take turns under its lock,
  // across all copies of the server. So a class that works side by side needs no stricter
  // isolation.
  var opened = db.open_from_settings(db.all_read_committed())
  opened.migrate<database.Migrations>()

  // Up to four cores serve requests. They share what's created above, and the database's
  // connections. Each has its own copy of anything that's created inside this call.
  cores.each(config.core_count(port), _ => {
    with Db = opened {
      http.serve(
        host,
        port,
        http_config,
        request => access.sign_in(request, admin_token),
        http.json_errors,
        add_routes,
      )
    }
  })
}
