// The server's routes.
import server/backend
import server/http
import ./account
import ./account_mail
import ./board
import ./hosting
import ./knockouts
import ./people
import ./planning
import ./profiles
import ./reset
import ./rulings
import ./schedule
import ./seasons
import ./state { database }
import ./story

// Nothing limits how many calls one account has open. To keep one from filling the server, set
// `calls_per_tenant` here, and any more than that get 429.
pub fn config() -> http.Config {
  http.Config {
    logged_params: ["id"],  // The log shows each mutation's id, so it mustn't be a secret.
  }
}

// A file's add_routes serves its queries and mutations.
pub fn add(edit router: backend.Router) {
  account.add_routes(edit router)
  board.add_routes(edit router)
  hosting.add_routes(edit router)
  knockouts.add_routes(edit router)
  people.add_routes(edit router)
  planning.add_routes(edit router)
  profiles.add_routes(edit router)
  reset.add_routes(edit router)
  rulings.add_routes(edit router)
  schedule.add_routes(edit router)
  seasons.add_routes(edit router)
  story.add_routes(edit router)
  backend.add_sign_out(edit router, database)
  router.background(() => account_mail.send_codes(database))
  router.background(() => account_mail.send_links(database))
}

// Says who sent each request.
pub fn identify(request: backend.Credentials) -> backend.Identity {
  backend.identify(request, database.members())
}
