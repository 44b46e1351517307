// The server's routes.
import server/backend
import server/http
import server/verbs { Verbs }
import ./account
import ./bales
import ./buyers
import ./example
import ./grades
import ./gradings
import ./items
import ./ledger
import ./lookup
import ./month
import ./overviews
import ./people
import ./photos
import ./piles
import ./prices
import ./questions
import ./sales
import ./stock
import ./state { database }

pub fn config() -> http.Config {
  http.Config {
    logged_params: ["id"],  // The log shows each mutation's id, so it mustn't be a secret.
  }
}

// A file's add_routes serves its queries and mutations.
pub fn add(edit router: backend.Router) {
  account.add_routes(edit router)
  bales.add_routes(edit router)
  buyers.add_routes(edit router)
  example.add_routes(edit router)
  grades.add_routes(edit router)
  gradings.add_routes(edit router)
  items.add_routes(edit router)
  ledger.add_routes(edit router)
  lookup.add_routes(edit router)
  month.add_routes(edit router)
  overviews.add_routes(edit router)
  people.add_routes(edit router)
  photos.add_routes(edit router)
  router.stream("GET /photos/:id", photos.send)
  piles.add_routes(edit router)
  prices.add_routes(edit router)
  questions.add_routes(edit router)
  sales.add_routes(edit router)
  stock.add_routes(edit router)
  backend.add_sign_out(edit router, database)
}

// Says who sent each request.
pub fn identify(request: backend.Credentials) -> backend.Identity {
  backend.identify(request, database.members())
}
