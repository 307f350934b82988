// The server's routes.
import settings
import server/backend
import server/http
import server/verbs { Verbs }
import ./account
import ./account_mail
import ./board
import ./choices
import ./deadlines
import ./leaving
import ./lobby
import ./matches
import ./people
import ./rematch
import ./reset
import ./standbys
import ./state { database }
import ./time_route

pub fn config() -> http.Config {
  http.Config {
    logged_params: ["id"],  // The log shows each mutation's id, so it mustn't be a secret.

    // This is for each account. Without it, someone could find a match by trying codes.
    calls_per_tenant_per_second: settings.int("CALLS_PER_SECOND", 1, 1_000_000) else 50,
  }
}

// A file's add_routes serves its queries and mutations.
pub fn add(edit router: backend.Router) {
  account.add_routes(edit router)
  board.add_routes(edit router)
  choices.add_routes(edit router)
  leaving.add_routes(edit router)
  lobby.add_routes(edit router)
  matches.add_routes(edit router)
  people.add_routes(edit router)
  rematch.add_routes(edit router)
  reset.add_routes(edit router)
  standbys.add_routes(edit router)
  router.read("GET /server_time", time_route.serve)
  backend.add_sign_out(edit router, database)
  deadlines.keep(edit router)
  router.background(() => account_mail.send_codes(database))
  router.background(() => account_mail.send_links(database))
}

// Says who sent each request.
pub fn identify(request: backend.Credentials) -> backend.Identity {
  backend.identify(request, database.members())
}
