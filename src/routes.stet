// The server's routes.
import server/backend
import server/http
import ./account
import ./account_mail
import ./asking
import ./board
import ./confirmations
import ./manuals
import ./people
import ./progress
import ./reader
import ./reset
import ./sentences
import ./sign_offs
import ./state { database }
import ./taking_off
import ./team
import ./threads

// To keep one user from filling the server, add `calls_per_tenant` (`stet doc OVERLOAD`).
pub fn config() -> http.Config {
  http.Config {
    logged_params: ["id"],  // The log shows each mutation's id, so it mustn't be a secret.
  }
}

// A file's add_routes serves its queries and mutations.
pub fn add(edit router: backend.Router) {
  account.add_routes(edit router)
  asking.add_routes(edit router)
  board.add_routes(edit router)
  confirmations.add_routes(edit router)
  manuals.add_routes(edit router)
  people.add_routes(edit router)
  progress.add_routes(edit router)
  reader.add_routes(edit router)
  reset.add_routes(edit router)
  sentences.add_routes(edit router)
  sign_offs.add_routes(edit router)
  taking_off.add_routes(edit router)
  team.add_routes(edit router)
  threads.add_routes(edit router)
  backend.add_sign_out(edit router, database)
  router.background(() => account_mail.send_codes(database))
  router.background(() => account_mail.send_links(database))
}

// Says who sent each request.
pub fn identify(request: backend.Credentials) -> backend.Identity {
  backend.identify(request, database.members())
}
