// The server's routes.
import server/backend
import server/http
import ./account
import ./account_mail
import ./agencies
import ./candidates
import ./employer
import ./entries
import ./fees
import ./hires
import ./history
import ./merges
import ./people
import ./reset
import ./state { database }
import ./statements
import ./submissions

pub fn config() -> http.Config {
  http.Config {
    logged_params: ["id"],  // The log shows ids, and never a statement's address.
  }
}

// A file's add_routes serves its queries and mutations.
pub fn add(edit router: backend.Router) {
  account.add_routes(edit router)
  agencies.add_routes(edit router)
  candidates.add_routes(edit router)
  employer.add_routes(edit router)
  entries.add_routes(edit router)
  fees.add_routes(edit router)
  hires.add_routes(edit router)
  history.add_routes(edit router)
  merges.add_routes(edit router)
  people.add_routes(edit router)
  reset.add_routes(edit router)
  statements.add_routes(edit router)
  submissions.add_routes(edit router)
  backend.add_sign_out(edit router, database)
  router.background(() => account_mail.send_links(database))
}

// Says who sent each request.
pub fn identify(request: backend.Credentials) -> backend.Identity {
  backend.identify(request, database.members())
}
