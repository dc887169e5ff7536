// The server's routes.
import server/backend
import server/http
import ./account
import ./account_mail
import ./baselines
import ./dam
import ./drain_record
import ./drains
import ./guidance
import ./logbook
import ./overview
import ./people
import ./reset
import ./reporting
import ./review_queue
import ./reviewing
import ./rounds
import ./spreadsheet
import ./state { database }

// To keep one user from filling the server, add `calls_per_tenant` (`stet doc OVERLOAD`).
pub fn config() -> http.Config {
  http.Config {
    logged_params: ["id"],  // The log shows each mutation's id, so it mustn't be a secret.
  }
}

// A verdict sends back up to 1,000 readings, each with its own note and its round's.
const verdict_limits = http.Options { max_body: 8_000_000 }

// A file's add_routes serves its queries and mutations.
pub fn add(edit router: backend.Router) {
  account.add_routes(edit router)
  baselines.add_routes(edit router)
  dam.add_routes(edit router)
  drain_record.add_routes(edit router)
  drains.add_routes(edit router)
  guidance.add_routes(edit router)
  logbook.add_routes(edit router)
  overview.add_routes(edit router)
  people.add_routes(edit router)
  reporting.add_routes(edit router)
  reset.add_routes(edit router)
  review_queue.add_routes(edit router)
  router.with(verdict_limits, group => reviewing.add_routes(edit group))
  rounds.add_routes(edit router)
  spreadsheet.add_route(edit router)
  backend.add_sign_out(edit router, database)
  router.background(() => account_mail.send_links(database))
}

// Says who sent each request.
pub fn identify(request: backend.Credentials) -> backend.Identity {
  backend.identify(request, database.members())
}
