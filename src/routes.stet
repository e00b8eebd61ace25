// The server's routes.
import server/backend
import server/http
import ./account
import ./account_mail
import ./board
import ./herds
import ./history
import ./moves
import ./paddocks
import ./people
import ./plan_requests
import ./plans
import ./quotes
import ./requests
import ./reset
import ./seasons
import ./state { database }
import ./stay_mail
import ./stays

// To keep one user from filling the server, add `calls_per_tenant` (`stet doc OVERLOAD`).
pub fn config() -> http.Config {
  http.Config {
    logged_params: ["id"],  // The log shows each mutation's id, so it mustn't be a secret.
  }
}

// A file's add_routes serves its queries and mutations.
pub fn add(edit router: backend.Router) {
  account.add_routes(edit router)
  board.add_routes(edit router)
  herds.add_routes(edit router)
  history.add_routes(edit router)
  moves.add_routes(edit router)
  paddocks.add_routes(edit router)
  people.add_routes(edit router)
  plan_requests.add_routes(edit router)
  plans.add_routes(edit router)
  quotes.add_routes(edit router)
  requests.add_routes(edit router)
  reset.add_routes(edit router)
  seasons.add_routes(edit router)
  stays.add_routes(edit router)
  backend.add_sign_out(edit router, database)
  router.background(() => account_mail.send_codes(database))
  router.background(() => account_mail.send_links(database))
  router.background(() => stay_mail.send_all())
}

// Says who sent each request.
pub fn identify(request: backend.Credentials) -> backend.Identity {
  backend.identify(request, database.members())
}
