// The server's routes.
import server/backend
import server/http
import ./account
import ./account_mail
import ./catalog
import ./counter
import ./finder
import ./people
import ./pieces
import ./reservations
import ./reset
import ./sample
import ./state { database }
import ./stock
import ./themes

pub fn config() -> http.Config {
  http.Config {
    logged_params: ["id"],  // The log shows each mutation's id, so it mustn't be a secret.
  }
}

// A file's add_routes serves its queries and mutations.
pub fn add(edit router: backend.Router) {
  account.add_routes(edit router)
  catalog.add_routes(edit router)
  counter.add_routes(edit router)
  finder.add_routes(edit router)
  people.add_routes(edit router)
  pieces.add_routes(edit router)
  reservations.add_routes(edit router)
  reset.add_routes(edit router)
  sample.add_routes(edit router)
  stock.add_routes(edit router)
  themes.add_routes(edit router)
  backend.add_sign_out(edit router, database)
  router.background(() => account_mail.send_codes(database))
  router.background(() => account_mail.send_links(database))
}

// Says who sent each request.
pub fn identify(request: backend.Credentials) -> backend.Identity {
  backend.identify(request, database.members())
}
