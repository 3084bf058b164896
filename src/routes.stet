// The server's routes.
import server/backend
import server/http
import ./account
import ./account_mail
import ./drafting
import ./invitation_mail
import ./inviting
import ./listings
import ./people
import ./reset
import ./results_mail
import ./running
import ./state { database }
import ./tasting
import ./trial_page
import ./volunteering

// To keep one user from filling the server, add `calls_per_tenant` (`stet doc OVERLOAD`).
pub fn config() -> http.Config {
  http.Config {
    logged_params: ["id"],  // The log shows each mutation's id, so it mustn't be a secret.
  }
}

// A file's add_routes serves its queries and mutations.
pub fn add(edit router: backend.Router) {
  account.add_routes(edit router)
  drafting.add_routes(edit router)
  inviting.add_routes(edit router)
  listings.add_routes(edit router)
  people.add_routes(edit router)
  reset.add_routes(edit router)
  running.add_routes(edit router)
  tasting.add_routes(edit router)
  trial_page.add_routes(edit router)
  volunteering.add_routes(edit router)
  backend.add_sign_out(edit router, database)
  router.background(() => account_mail.send_codes(database))
  router.background(() => account_mail.send_links(database))
  router.background(() => running.close_at_deadlines())
  router.background(() => results_mail.send_queued())
  router.background(() => invitation_mail.send_queued())
}

// Says who sent each request.
pub fn identify(request: backend.Credentials) -> backend.Identity {
  backend.identify(request, database.members())
}
