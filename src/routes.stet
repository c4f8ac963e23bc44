// The server's routes.
import server/backend
import server/http
import ./account
import ./account_mail
import ./deliveries
import ./drafts
import ./harvests
import ./offers
import ./overview
import ./people
import ./profile
import ./record
import ./report
import ./reset
import ./seasons
import ./state { database }
import ./villages
import ./waiting

// To keep one user from filling the server, add `calls_per_tenant` (`stet doc OVERLOAD`).
pub fn config() -> http.Config {
  http.Config {
    logged_params: ["id"],  // The log shows each mutation's id, so it mustn't be a secret.
  }
}

// A file's add_routes serves its queries and mutations.
pub fn add(edit router: backend.Router) {
  account.add_routes(edit router)
  deliveries.add_routes(edit router)
  drafts.add_routes(edit router)
  harvests.add_routes(edit router)
  offers.add_routes(edit router)
  overview.add_routes(edit router)
  people.add_routes(edit router)
  profile.add_routes(edit router)
  record.add_routes(edit router)
  report.add_routes(edit router)
  reset.add_routes(edit router)
  seasons.add_routes(edit router)
  villages.add_routes(edit router)
  waiting.add_routes(edit router)
  backend.add_sign_out(edit router, database)
  router.background(() => account_mail.send_codes(database))
  router.background(() => account_mail.send_links(database))
}

// Says who sent each request.
pub fn identify(request: backend.Credentials) -> backend.Identity {
  backend.identify(request, database.members())
}
