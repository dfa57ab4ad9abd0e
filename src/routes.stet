// The server's routes.
import server/backend
import server/http
import ./account
import ./account_mail
import ./borrowing
import ./desk
import ./earlier_notices
import ./holdings
import ./journals
import ./libraries
import ./notice_sending
import ./notices
import ./pasting
import ./people
import ./progress
import ./readers
import ./requests
import ./reset
import ./sample
import ./state { database }

// To keep one user from filling the server, add `calls_per_tenant` (`stet doc OVERLOAD`).
pub fn config() -> http.Config {
  http.Config {
    logged_params: ["id"],  // The log shows each mutation's id, so it mustn't be a secret.
  }
}

// A file's add_routes serves its queries and mutations.
pub fn add(edit router: backend.Router) {
  account.add_routes(edit router)
  borrowing.add_routes(edit router)
  desk.add_routes(edit router)
  holdings.add_routes(edit router)
  journals.add_routes(edit router)
  libraries.add_routes(edit router)
  notices.add_routes(edit router)
  pasting.add_routes(edit router)
  people.add_routes(edit router)
  progress.add_routes(edit router)
  readers.add_routes(edit router)
  requests.add_routes(edit router)
  reset.add_routes(edit router)
  sample.add_routes(edit router)
  backend.add_sign_out(edit router, database)
  router.background(() => account_mail.send_codes(database))
  router.background(() => account_mail.send_links(database))
  router.background(() => notice_sending.send_queued())
  router.background(() => earlier_notices.requeue())
}

// Says who sent each request.
pub fn identify(request: backend.Credentials) -> backend.Identity {
  backend.identify(request, database.members())
}
