// The server's routes.
import server/backend
import server/http
import ./account
import ./account_mail
import ./answers
import ./board
import ./days
import ./doubts
import ./families
import ./feats
import ./games
import ./history
import ./household
import ./people
import ./reminders
import ./reset
import ./state { database }

// To keep one user from filling the server, add `calls_per_tenant` (`stet doc OVERLOAD`).
pub fn config() -> http.Config {
  http.Config {
    logged_params: ["id"],  // The log shows each mutation's id, so it mustn't be a secret.
  }
}

// A file's add_routes serves its queries and mutations.
pub fn add(edit router: backend.Router) {
  account.add_routes(edit router)
  answers.add_routes(edit router)
  board.add_routes(edit router)
  days.add_routes(edit router)
  doubts.add_routes(edit router)
  families.add_routes(edit router)
  feats.add_routes(edit router)
  games.add_routes(edit router)
  history.add_routes(edit router)
  household.add_routes(edit router)
  people.add_routes(edit router)
  reminders.add_routes(edit router)
  reset.add_routes(edit router)
  backend.add_sign_out(edit router, database)
  router.background(() => account_mail.send_codes(database))
  router.background(() => account_mail.send_links(database))
  reminders.add_jobs(edit router)
}

// Says who sent each request.
pub fn identify(request: backend.Credentials) -> backend.Identity {
  backend.identify(request, database.members())
}
