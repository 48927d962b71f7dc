// A purchasing service that pools departments' requests into supplier orders. Any number of copies
// can share the database. NOTES.md lists the rules that must always hold.

import cores
import keys
import runs
import settings
import system
import server/config
import server/db { Db, Tx }
import server/http
import server/slots { Slots }
import ./access { Credential, Role }
import ./accounts
import ./cases
import ./closing
import ./database
import ./decisions
import ./deliveries
import ./departments
import ./items
import ./orders
import ./reports
import ./requests
import ./rescheduling
import ./reviews
import ./routes { Listing, Routes }
import ./screening { Screening }
import ./stock
import ./suppliers
import ./tracing
import ./write_offs

fn add_routes(edit router: any Routes of Credential) {
  departments.add_routes(edit router)
  accounts.add_routes(edit router)
  suppliers.add_routes(edit router)
  items.add_routes(edit router)
  requests.add_routes(edit router)
  decisions.add_routes(edit router)
  rescheduling.add_routes(edit router)
  orders.add_routes(edit router)
  cases.add_routes(edit router)
  deliveries.add_routes(edit router)
  reports.add_routes(edit router)
  closing.add_routes(edit router)
  stock.add_routes(edit router)
  write_offs.add_routes(edit router)
}

// Code that adds a handler needs a scope, even though a listing keeps none.
fn list_routes() -> Listing {
  runs.scope(() => {
    var listing = Listing()
    add_routes(edit listing)
    listing
  })
}

fn set_up(edit router: http.Router<Credential>) {
  add_routes(edit router)
  router.background(reviews.run_daily)
  router.health("/healthz", () => true)
}

// HOSTS lists the names that the server answers to, and DATABASE_URL names the database.
fn main() {
  system.private_file_modes()  // so that this machine's other users can't read what it saves
  host = settings.host("HOST") else "127.0.0.1"
  port = settings.port("PORT") else 8080
  admin_token = Keys.get("ADMIN_TOKEN") else fail config.invalid("ADMIN_TOKEN", "it isn't set")
  if not keys.has_min_size(admin_token, 16) {
    fail config.invalid("ADMIN_TOKEN", "it's under 16 bytes, so it could be guessed")
  }

  http_config = http.Config { max_body: screening.max_body, staff_role: Int(Role.admin) }

  // Check the settings first, since a migration can't be undone.
  http_config.validate(host)

  // Writes may have half of the connections that transactions can use, which is all but two.
  connections = settings.int("SQL_POOL", min: 1) else 16
  max_writes = max((connections - 2) / 2, 1)

  // What a handler has checked is still true when it commits because of locks.stet. A serializable
  // transaction would be run again after a conflict, and a large order would lose every time.
  var opened = db.open_from_settings(db.all_read_committed())
  opened.migrate<database.Migrations>()

  // Up to four cores serve requests. They share what's created above, and the database's
  // connections. Each has its own copy of anything that's created inside this call.
  with Slots = slots.SlotTable.new() {
    cores.each(config.core_count(port), _ => {
      with Db = opened {
        http.serve(
          host,
          port,
          http_config,
          request => access.sign_in(request, admin_token),
          http.json_errors,
          set_up,
          order: Screening { listing: list_routes(), max_writes },
        )
      }
    })
  }
}
