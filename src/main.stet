// Reprint or Wait: tells a publisher whether a book needs a reprint, or will be refilled by
// returns. Any number of copies can share the database. NOTES.md lists the rules that must always
// hold, and README.md says what checks each.

import cores
import keys
import settings
import system
import server/config
import server/db { Db, Tx }
import server/http
import ./access { Role }
import ./accounts
import ./catalog
import ./database
import ./fade_settings
import ./movements
import ./reports
import ./reprints
import ./study
import ./titles
import ./views

// Publishers or shops may use these, on their own records. Any other route has to be for staff.
const open_routes: List<Text> = [
  "GET /shops",
  "GET /shops/:shop_id/reports/:week",
  "PUT /shops/:shop_id/reports/:week",
  "DELETE /shops/:shop_id/reports/:week",
  "GET /titles",
  "GET /titles/:id",
  "PATCH /titles/:id",
  "GET /titles/:id/movements",
  "GET /titles/:id/reprint",
  "PUT /titles/:id/reprint",
  "DELETE /titles/:id/reprint",
  "GET /titles/:id/fade",
  "PUT /titles/:id/fade",
  "DELETE /titles/:id/fade",
  "GET /titles/:id/holdings",
  "GET /titles/:id/projection",
  "GET /projections",
]

fn add_routes(edit router: http.Router<Text>) {
  claim before http.Router.adds(_, route, _) {
    route.entry is :staff
      or (route.entry is :credential and open_routes.has(route.text))
      or route.text == "GET /healthz"
  }

  accounts.add_routes(edit router)
  catalog.add_routes(edit router)
  titles.add_routes(edit router)
  movements.add_routes(edit router)
  reports.add_routes(edit router)
  reprints.add_routes(edit router)
  fade_settings.add_routes(edit router)
  views.add_routes(edit router)
  router.background(study.run)
  router.health("/healthz", () => true)
}

// HOSTS lists the names that the server answers to, and DATABASE_URL names the database.
fn main() {
  system.private_file_modes()  // so that this machine's other users can't read what it saves
  host = settings.host("HOST") else "127.0.0.1"
  port = settings.port("PORT") else 8080
  admin_token = Keys.get("ADMIN_TOKEN") else fail config.invalid("ADMIN_TOKEN", "it isn't set")
  if not keys.has_min_size(admin_token, 16) {
    fail config.invalid("ADMIN_TOKEN", "it's under 16 bytes, so it could be guessed")
  }

  http_config = http.Config { max_body: 65_536, staff_role: Int(Role.staff) }

  // Check the settings first, since a migration can't be undone.
  http_config.validate(host)

  // Many shops report the same titles at once, so writers take turns by locking a title's row,
  // where serializable transactions would keep starting again.
  var opened = db.open_from_settings(db.all_read_committed())
  opened.migrate<database.Migrations>()

  // Up to four cores serve requests. They share what's created above, and the database's
  // connections.
  cores.each(config.core_count(port), _ => {
    with Db = opened {
      http.serve(
        host,
        port,
        http_config,
        request => access.sign_in(request, admin_token),
        http.json_errors,
        add_routes,
      )
    }
  })
}
