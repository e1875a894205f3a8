// The server's routes.
import server/backend
import server/http
import ./account
import ./account_mail
import ./book
import ./cases
import ./disagreements
import ./editions
import ./guidance
import ./people
import ./related
import ./repeats
import ./reset
import ./review_queue
import ./reviews
import ./rulings
import ./state { database }

// To keep one user from filling the server, add `calls_per_tenant` (`stet doc OVERLOAD`).
pub fn config() -> http.Config {
  http.Config {
    logged_params: ["id"],  // The log shows each mutation's id, so it mustn't be a secret.
  }
}

// A file's add_routes serves its queries and mutations.
pub fn add(edit router: backend.Router) {
  account.add_routes(edit router)
  book.add_routes(edit router)
  cases.add_routes(edit router)
  disagreements.add_routes(edit router)
  editions.add_routes(edit router)
  guidance.add_routes(edit router)
  people.add_routes(edit router)
  related.add_routes(edit router)
  repeats.add_routes(edit router)
  reset.add_routes(edit router)
  review_queue.add_routes(edit router)
  reviews.add_routes(edit router)
  rulings.add_routes(edit router)
  backend.add_sign_out(edit router, database)
  router.background(() => account_mail.send_links(database))
}

// Says who sent each request.
pub fn identify(request: backend.Credentials) -> backend.Identity {
  backend.identify(request, database.members())
}
