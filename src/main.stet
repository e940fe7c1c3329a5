// Finds a main and a backup circuit for a business, with no duct, entrance or exchange in common.
// Any number of copies of the server can share the database. NOTES.md lists the rules that must
// always hold, and README.md says what keeps each of them.

import cores
import keys
import settings
import system
import server/config
import server/db { Db, Tx }
import server/http
import ./access { Role, User }
import ./accounts
import ./addresses
import ./circuits
import ./customers
import ./database
import ./facilities
import ./moves
import ./orders
import ./quotes
import ./reroutes

// The database doesn't know which risks a request accepted, or who is writing. So a new route
// mustn't get round the check on an order, or use a planner's reach into orders for anything else.
claim never uses access.Salesperson.orders except [
  orders.place_order,
  orders.cancel_order,
  moves.move_order,
]

claim never uses access.Salesperson.moves except [moves.move_order]

claim never uses access.Planner.rerouted_orders except [
  reroutes.save_standing,
  reroutes.save_worsened,
  reroutes.end_acceptance,
]

fn add_routes(edit router: http.Router<User>) {
  claim never uses access.address_keys  // It takes no caller, so no route may reach it.

  accounts.add_routes(edit router)
  facilities.add_routes(edit router)
  addresses.add_routes(edit router)
  circuits.add_routes(edit router)
  customers.add_routes(edit router)
  orders.add_routes(edit router)
  moves.add_routes(edit router)
  quotes.add_routes(edit router)
  reroutes.add_routes(edit router)
  router.health("/healthz", () => true)
}

// HOSTS lists the names that the server answers to, and DATABASE_URL names the database.
fn main() {
  system.private_file_modes()  // so that this machine's other users can't read what it saves
  host = settings.host("HOST") else "127.0.0.1"
  port = settings.port("PORT") else 8080
  admin_token = Keys.get("ADMIN_TOKEN") else fail config.invalid("ADMIN_TOKEN", "it isn't set")
  if not keys.has_min_size(admin_token, 16) {
    fail config.invalid("ADMIN_TOKEN", "it's under 16 bytes, so it could be guessed")
  }

  // Every caller is staff, and a page of orders on the longest paths takes a tenth of a second.
  http_config = http.Config { max_body: 65_536, cpu: 1s, staff_role: Int(Role.admin) }

  // Check the settings first, since a migration can't be undone.
  http_config.validate(host)

  // Transactions behave as if they ran one at a time, across all copies of the server. So what a
  // handler has checked is still true when it commits.
  var opened = db.open_from_settings(db.all_serializable())
  opened.migrate<database.Migrations>()
  with Db = opened { addresses.renew_keys() }

  // Up to four cores serve requests. They share what's created above, and the database's
  // connections. Each has its own copy of anything that's created inside this call.
  cores.each(config.core_count(port), _ => {
    with Db = opened {
      http.serve(
        host,
        port,
        http_config,
        request => access.sign_in(request, admin_token),
        http.json_errors,
        add_routes,
      )
    }
  })
}
