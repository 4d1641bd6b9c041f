// The Move That Lost pools solitaire players' explored positions, and shows where a game slipped
// away. Any number of copies can share the database. NOTES.md lists the rules that must always
// hold.

import cores
import keys
import settings
import system
import server/config
import server/db { Db }
import server/http
import ./access { Identity, Role }
import ./accounts
import ./database
import ./hints
import ./history
import ./attempts
import ./uploads
import ./deals
import ./wanted

// A lock ends with its transaction, so a LockedDeal mustn't be carried into another.
claim before access.writable_positions(deal) inside db.bulk_transaction {
  any access.lock_deal(_, _, _) returned locked { locked.id == deal.id }
}

claim before access.writable_moves(deal) inside db.bulk_transaction {
  any access.lock_deal(_, _, _) returned locked { locked.id == deal.id }
}

claim before access.writable_outlooks(deal) inside db.bulk_transaction {
  any access.lock_deal(_, _, _) returned locked { locked.id == deal.id }
}

fn add_routes(edit router: http.Router<Identity>) {
  // No write takes a key. REFERENCE.md says what sending each one again does.
  router.ignore_idempotency_keys()
  accounts.add_routes(edit router)
  deals.add_routes(edit router)
  uploads.add_routes(edit router)
  attempts.add_routes(edit router)
  hints.add_routes(edit router)
  history.add_routes(edit router)
  wanted.add_routes(edit router)
  router.health("/healthz", () => true)
}

// HOSTS lists the names that the server answers to, and DATABASE_URL names the database.
fn main() {
  system.private_file_modes()  // so that this machine's other users can't read what it saves
  host = settings.host("HOST") else "127.0.0.1"
  port = settings.port("PORT") else 8080
  admin_token = Keys.get("ADMIN_TOKEN") else fail config.invalid("ADMIN_TOKEN", "it isn't set")
  if not keys.has_min_size(admin_token, 16) {
    fail config.invalid("ADMIN_TOKEN", "it's under 16 bytes, so it could be guessed")
  }

  http_config = http.Config { max_body: 65_536, staff_role: Int(Role.operator) }

  // Check the settings first, since a migration can't be undone.
  http_config.validate(host)

  // Everyone uploads to the same daily deal, so serializable transactions would keep conflicting.
  // They wait their turn at `access.lock_deal` instead.
  var opened = db.open_from_settings(db.all_read_committed())
  opened.migrate<database.Migrations>()

  // Up to four cores serve requests. They share what's created above, and the database's
  // connections.
  cores.each(config.core_count(port), _ => {
    with Db = opened {
      http.serve(
        host,
        port,
        http_config,
        request => access.sign_in(request, admin_token),
        http.json_errors,
        add_routes,
      )
    }
  })
}
