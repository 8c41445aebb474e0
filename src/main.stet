// A service that spreads a contract's price over its lines, and tracks what has been earned apart
// from what has been billed. Any number of copies can share the database. NOTES.md lists the rules
// that must always hold, and README.md says what keeps each of them.

import cores
import keys
import settings
import system
import server/config
import server/db { Db, Tx }
import server/http
import ./access { Account, Role }
import ./accounts
import ./amendment_routes
import ./close_routes
import ./contract_routes
import ./database
import ./invoice_routes
import ./work_routes

// Whatever route asks for a table of the books to write to has first had the caller's role checked
// and taken the lock, in that same transaction.
claim before access.contracts_to_write(_) inside db.change { is_turn_of(:finance) }
claim before access.lines_to_write(_) inside db.change { is_turn_of(:finance) }
claim before access.amendments_to_write(_) inside db.change { is_turn_of(:finance) }
claim before access.invoices_to_write(_) inside db.change { is_turn_of(:finance) }
claim before access.closes_to_write(_) inside db.change { is_turn_of(:finance) }
claim before access.closed_contracts_to_write(_) inside db.change { is_turn_of(:finance) }
claim before access.closed_lines_to_write(_) inside db.change { is_turn_of(:finance) }
claim before access.records_to_write(_) inside db.change { is_turn_of(:delivery) }

// `take_turn` holds the caller's token too, and so does a write to the accounts.
claim before access.accounts_to_write(_) inside db.change { access.hold_token returned _ }

spec fn is_turn_of(role: Role) -> Bool { access.take_turn(_, _, role) returned _ }

fn add_routes(edit router: http.Router<Account>) {
  accounts.add_routes(edit router)
  contract_routes.add_routes(edit router)
  amendment_routes.add_routes(edit router)
  work_routes.add_routes(edit router)
  invoice_routes.add_routes(edit router)
  close_routes.add_routes(edit router)
  router.health("/healthz", () => true)
}

// HOSTS lists the names that the server answers to, and DATABASE_URL names the database.
fn main() {
  system.private_file_modes()  // so that this machine's other users can't read what it saves
  host = settings.host("HOST") else "127.0.0.1"
  port = settings.port("PORT") else 8080
  admin_token = Keys.get("ADMIN_TOKEN") else fail config.invalid("ADMIN_TOKEN", "it isn't set")
  if not keys.has_min_size(admin_token, 16) {
    fail config.invalid("ADMIN_TOKEN", "it's under 16 bytes, so it could be guessed")
  }

  http_config = http.Config { max_body: 1 << 20, staff_role: Int(Role.admin) }

  // Check the settings first, since a migration can't be undone.
  http_config.validate(host)

  // Writers take turns at a lock (access.take_turn). Serializable transactions wouldn't do, since a
  // close reads every contract, and would have to start again after each write that overlapped it.
  var opened = db.open_from_settings(db.all_read_committed())
  opened.migrate<database.Migrations>()

  // Up to four cores serve requests. They share what's created above, and the database's
  // connections. Each has its own copy of anything that's created inside this call.
  cores.each(config.core_count(port), _ => {
    with Db = opened {
      http.serve(
        host,
        port,
        http_config,
        request => access.sign_in(request, admin_token),
        http.json_errors,
        add_routes,
      )
    }
  })
}
