// An etcher's register of plates, editions and numbered sheets. Any number of copies can share the
// database. NOTES.md lists the rules that must always hold.

import cores
import keys
import settings
import server/config
import server/db { Db }
import server/http
import ./access { Role }
import ./accounts
import ./database
import ./editions
import ./history
import ./plates
import ./prints
import ./privacy
import ./register
import ./sheets
import ./statements
import ./tokens { Caller }

// Only these functions write to the database. The claim can't see which tables they write: editions
// and sheets are left to the first because access.stet only gives them out for reading.
claim never uses Db.write except [
  register.record,
  accounts.add_account,
  accounts.set_commission,
  accounts.replace_token,
  accounts.revoke_token,
  plates.add_plate,
  plates.retitle_plate,
  plates.rework,
  statements.add_payment,
]

// Only the route that destroys a sheet asks the book to, and only for the sheet in its path. So no
// other can do it in passing, to get a replacement through.
claim never uses sheets.mark_destroy_request except [sheets.add_destroy_route]

claim before register.record(_, _, _, change) inside db.change {
  if change is :on_sheet(id, :destroy) { sheets.mark_destroy_request(id) called }
}

// Likewise, no other route can bring a sheet back in passing.
claim never uses sheets.mark_restore_request except [sheets.add_restore_route]

claim before register.record(_, _, _, change) inside db.change {
  if change is :on_sheet(id, :restore) { sheets.mark_restore_request(id) called }
}

// Whoever the library lets in as staff acts as the etcher (`callers.as_dealer`).
claim before http.serve(config: served) {
  every role: Role { (Int(role) >= served.staff_role) == (role is :etcher) }
}

fn add_routes(edit router: http.Router<Caller>) {
  accounts.add_routes(edit router)
  plates.add_routes(edit router)
  editions.add_routes(edit router)
  sheets.add_routes(edit router)
  history.add_routes(edit router)
  statements.add_routes(edit router)
  prints.add_routes(edit router)
  router.health("/healthz", () => true)
}

// HOSTS lists the names that the server answers to, and DATABASE_URL names the database.
fn main() {
  host = settings.host("HOST") else "127.0.0.1"
  port = settings.port("PORT") else 8080
  etcher_token = Keys.get("ETCHER_TOKEN") else fail config.invalid("ETCHER_TOKEN", "it isn't set")
  if not keys.has_min_size(etcher_token, 16) {
    fail config.invalid("ETCHER_TOKEN", "it's under 16 bytes, so it could be guessed")
  }

  http_config = http.Config { max_body: 65_536, staff_role: Int(Role.etcher) }

  // Check the settings first, since a migration can't be undone.
  http_config.validate(host)

  // A change takes a lock before it checks anything, so changes wait their turn instead of failing.
  var opened = db.open_from_settings(db.all_read_committed())
  opened.migrate<database.Migrations>()

  cores.each(config.core_count(port), _ => {
    with Db = opened {
      http.serve(
        host,
        port,
        http_config,
        request => tokens.sign_in(request, etcher_token),
        http.json_errors,
        add_routes,
      )
    }
  })
}
