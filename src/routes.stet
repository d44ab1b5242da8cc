// The server's routes.
import server/backend
import server/http
import ./account
import ./account_mail
import ./changes
import ./engineers
import ./impact
import ./increases
import ./outcomes
import ./overview
import ./parts
import ./people
import ./plans
import ./reset
import ./state { database }

pub fn config() -> http.Config {
  http.Config {
    logged_params: ["id"],  // The log shows each mutation's id, so it mustn't be a secret.
  }
}

// A file's add_routes serves its queries and mutations.
pub fn add(edit router: backend.Router) {
  account.add_routes(edit router)
  changes.add_routes(edit router)
  impact.add_routes(edit router)
  outcomes.add_routes(edit router)
  overview.add_routes(edit router)
  people.add_routes(edit router)
  plans.add_routes(edit router)
  reset.add_routes(edit router)

  // A change to a limit judges all of its tests again. For one engineer's 5,000, if each needs all
  // 20 increases on every line, that takes about the usual limit of 10 s.
  router.with(http.Options { cpu: 25s }, group => {
    engineers.add_routes(edit group)
    increases.add_routes(edit group)
    parts.add_routes(edit group)
  })

  backend.add_sign_out(edit router, database)
  router.background(() => account_mail.send_links(database))
  router.background(() => increases.remove_when_over())
}

// Says who sent each request.
pub fn identify(request: backend.Credentials) -> backend.Identity {
  backend.identify(request, database.members())
}
