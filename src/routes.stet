// The server's routes.
import server/backend
import server/http
import ./account
import ./account_mail
import ./actions
import ./adoptions
import ./board
import ./checks
import ./comments
import ./equipment
import ./lessons
import ./people
import ./progress
import ./readings
import ./replies
import ./reset
import ./state { database }
import ./to_do
import ./unit_replies
import ./units

// To keep one user from filling the server, add `calls_per_tenant` (`stet doc OVERLOAD`).
pub fn config() -> http.Config {
  http.Config {
    logged_params: ["id"],  // The log shows each mutation's id, so it mustn't be a secret.
  }
}

// A file's add_routes serves its queries and mutations.
pub fn add(edit router: backend.Router) {
  account.add_routes(edit router)
  actions.add_routes(edit router)
  adoptions.add_routes(edit router)
  board.add_routes(edit router)
  checks.add_routes(edit router)
  comments.add_routes(edit router)
  equipment.add_routes(edit router)
  lessons.add_routes(edit router)
  people.add_routes(edit router)
  progress.add_routes(edit router)
  readings.add_routes(edit router)
  replies.add_routes(edit router)
  reset.add_routes(edit router)
  to_do.add_routes(edit router)
  unit_replies.add_routes(edit router)
  units.add_routes(edit router)
  backend.add_sign_out(edit router, database)
  router.background(() => account_mail.send_codes(database))
  router.background(() => account_mail.send_links(database))
}

// Says who sent each request.
pub fn identify(request: backend.Credentials) -> backend.Identity {
  backend.identify(request, database.members())
}
