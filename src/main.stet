// A Samoan course that teaches with sentences which have one new word. Any number of copies can
// share the database. NOTES.md lists the rules that must always hold, and README.md says what
// checks each. database.stet has the tables, and access.stet says who may do what.

import cores
import keys
import settings
import system
import server/config
import server/db { Db, Tx }
import server/http
import ./access { Role }
import ./accounts
import ./database
import ./dictionary
import ./gaps
import ./lessons
import ./questions
import ./reviews
import ./sentences
import ./starters

fn add_routes(edit router: http.Router<access.Login>) {
  // No write needs a key. One that's sent twice meets a unique index or a revision, or does no
  // harm.
  router.ignore_idempotency_keys()
  accounts.add_routes(edit router)
  dictionary.add_routes(edit router)
  reviews.add_routes(edit router)
  starters.add_routes(edit router)

  // This raises the limit on CPU time from the usual 250 ms, and has nothing to do with waiting.
  // These routes need it, and the others of their modules just share it:
  // - GET /lesson, /gaps, /reachable and /starters/suggested go over the whole course.
  // - POST /questions goes over the whole dictionary.
  // - POST /sentences and PUT /sentences/:id go over every translation of their words.
  router.with(http.Options { cpu: 2s }, group => {
    sentences.add_routes(edit group)
    questions.add_routes(edit group)
    lessons.add_routes(edit group)
    gaps.add_routes(edit group)
  })

  router.health("/healthz", () => true)
}

// HOSTS lists the names that the server answers to, and DATABASE_URL names the database.
pub fn main() {
  system.private_file_modes()  // so that this machine's other users can't read what it saves
  host = settings.host("HOST") else "127.0.0.1"
  port = settings.port("PORT") else 8080
  admin_token = Keys.get("ADMIN_TOKEN") else fail config.invalid("ADMIN_TOKEN", "it isn't set")
  if not keys.has_min_size(admin_token, 16) {
    fail config.invalid("ADMIN_TOKEN", "it's under 16 bytes, so it could be guessed")
  }

  http_config = http.Config { max_body: 65_536, staff_role: Int(Role.admin) }

  // Check the settings first, since a migration can't be undone.
  http_config.validate(host)

  // Writes are kept apart by the locks in turns.stet. A serializable one wouldn't see what was
  // saved while it waited for those.
  var opened = db.open_from_settings(db.all_read_committed())
  opened.migrate<database.Migrations>()

  // Up to four cores serve requests. They share what's created above, and the database's
  // connections.
  cores.each(config.core_count(port), _ => {
    with Db = opened {
      http.serve(
        host,
        port,
        http_config,
        request => access.sign_in(request, admin_token),
        http.json_errors,
        add_routes,
      )
    }
  })
}
