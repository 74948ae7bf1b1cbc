// The server's routes.
import server/backend
import server/http
import ./account
import ./account_mail
import ./choosing
import ./corrections
import ./entries
import ./people
import ./records
import ./reporting
import ./reset
import ./shortlists
import ./state { database }
import ./timeline
import ./tournaments
import ./turn_mail
import ./turns

// To keep one user from filling the server, add `calls_per_tenant` (`stet doc OVERLOAD`).
pub fn config() -> http.Config {
  http.Config {
    logged_params: ["id"],  // The log shows each mutation's id, so it mustn't be a secret.
  }
}

// A file's add_routes serves its queries and mutations.
pub fn add(edit router: backend.Router) {
  account.add_routes(edit router)
  choosing.add_routes(edit router)
  corrections.add_routes(edit router)
  entries.add_routes(edit router)
  people.add_routes(edit router)
  records.add_routes(edit router)
  reporting.add_routes(edit router)
  reset.add_routes(edit router)
  shortlists.add_routes(edit router)
  timeline.add_routes(edit router)
  tournaments.add_routes(edit router)
  backend.add_sign_out(edit router, database)
  turns.add_jobs(edit router)
  router.background(turn_mail.send_all)
  router.background(() => account_mail.send_codes(database))
  router.background(() => account_mail.send_links(database))
}

// Says who sent each request.
pub fn identify(request: backend.Credentials) -> backend.Identity {
  backend.identify(request, database.members())
}
