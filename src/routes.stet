// The server's routes.
import server/backend
import server/http
import ./account
import ./account_mail
import ./answers
import ./batch
import ./catalog
import ./desk
import ./folders
import ./importing
import ./keeper_mail
import ./listing
import ./overview
import ./pasting
import ./people
import ./question_mail
import ./reset
import ./state { database }
import ./suggestions
import ./unmailed
import ./waiting

// To keep one user from filling the server, add `calls_per_tenant` (`stet doc OVERLOAD`).
pub fn config() -> http.Config {
  http.Config {
    logged_params: ["id"],  // The log shows each mutation's id, so it mustn't be a secret.
  }
}

// This has room for 5,000 lines whose cells are all as long as they may be.
const max_sheet_bytes = 16_000_000

// A batch brings its preview back. This has room for 5,000 folders whose path, description and
// reason for being left out are as long as they may be, in characters that JSON has to escape.
const max_batch_bytes = 25_000_000

// A batch or a scan holds the whole trails of up to 5,000 folders as it writes them.
const max_bulk_memory = 2 << 30

// A file's add_routes serves its queries and mutations.
pub fn add(edit router: backend.Router) {
  account.add_routes(edit router)
  answers.add_routes(edit router)
  router.with(
    http.Options { max_body: max_batch_bytes, memory: max_bulk_memory },
    group => batch.add_routes(edit group),
  )
  catalog.add_routes(edit router)
  desk.add_routes(edit router)
  folders.add_routes(edit router)
  router.with(
    http.Options { max_body: max_sheet_bytes, memory: max_bulk_memory },
    group => importing.add_routes(edit group),
  )
  listing.add_routes(edit router)
  overview.add_routes(edit router)
  router.with(http.Options { max_body: max_sheet_bytes }, group => pasting.add_routes(edit group))
  people.add_routes(edit router)
  reset.add_routes(edit router)
  suggestions.add_routes(edit router)
  unmailed.add_routes(edit router)
  waiting.add_routes(edit router)
  backend.add_sign_out(edit router, database)
  router.background(() => account_mail.send_codes(database))
  router.background(() => account_mail.send_links(database))
  router.background(() => question_mail.run_schedule())
  router.background(() => question_mail.run_queue())
  router.background(() => keeper_mail.run_queue())
}

// Says who sent each request.
pub fn identify(request: backend.Credentials) -> backend.Identity {
  backend.identify(request, database.members())
}
