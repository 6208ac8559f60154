// A pronunciation dictionary that merges and splits a dialect's sounds. Any number of copies of the
// server can share the database. NOTES.md lists the rules that must always hold.

import cores
import keys
import settings
import system
import server/config
import server/db { Db, Tx }
import server/http
import server/slots { Slots }
import ./access { Role }
import ./accounts
import ./applying
import ./copies
import ./corrections
import ./database
import ./dialects
import ./errors
import ./imports
import ./limits
import ./previews
import ./queries
import ./recordings
import ./words

fn add_routes(edit router: http.Router<Text>) {
  accounts.add_routes(edit router)
  dialects.add_routes(edit router)
  copies.add_routes(edit router)
  words.add_routes(edit router)
  corrections.add_routes(edit router)
  imports.add_routes(edit router)
  recordings.add_routes(edit router)
  previews.add_routes(edit router)
  applying.add_routes(edit router)
  router.health("/healthz", () => true)
}

// HOSTS lists the names that the server answers to, and DATABASE_URL names the database.
pub fn main() {
  system.private_file_modes()  // so that this machine's other users can't read what it saves
  host = settings.host("HOST") else "127.0.0.1"
  port = settings.port("PORT") else 8080
  admin_token = Keys.get("ADMIN_TOKEN") else fail config.invalid("ADMIN_TOKEN", "it isn't set")
  if not keys.has_min_size(admin_token, 16) {
    fail config.invalid("ADMIN_TOKEN", "it's under 16 bytes, so it could be guessed")
  }

  http_config = http.Config { max_body: limits.max_body, staff_role: Int(Role.admin) }

  // Check the settings first, since a migration can't be undone.
  http_config.validate(host)

  // Each write first takes its dialect's lock (access.begin_edit). At serializable, a rewrite of a
  // whole dictionary would instead be run again whenever it met a small edit.
  var opened = db.open_from_settings(db.all_read_committed())

  // Rewriting a batch of the longest words takes half of the usual 3 s between two statements.
  opened.idle_transaction_timeout = 30s
  opened.migrate<database.Migrations>()

  // Up to four cores serve requests. They share what's created above, and the database's
  // connections. Each has its own copy of anything that's created inside this call.
  with Slots = slots.SlotTable.new() {
    cores.each(config.core_count(port), _ => {
      with Db = opened {
        http.serve(
          host,
          port,
          http_config,
          request => access.sign_in(request, admin_token),
          errors.respond,
          add_routes,
          order: queries.KnownNamesOnly {},
        )
      }
    })
  }
}
