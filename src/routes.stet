// The server's routes.
import system
import server/backend
import server/http
import ./account
import ./account_mail
import ./addenda
import ./contractors
import ./decisions
import ./duplicates
import ./follow_ups
import ./forecast
import ./parts
import ./people
import ./price_check
import ./projects
import ./quotes
import ./reset
import ./revisions
import ./state { database }
import ./undoing

// To keep one user from filling the server, add `calls_per_tenant` (`stet doc OVERLOAD`).
pub fn config() -> http.Config {
  http.Config {
    logged_params: ["id"],  // The log shows each mutation's id, so it mustn't be a secret.
  }
}

// A file's add_routes serves its queries and mutations.
pub fn add(edit router: backend.Router) {
  account.add_routes(edit router)
  addenda.add_routes(edit router)
  contractors.add_routes(edit router)
  decisions.add_routes(edit router)
  duplicates.add_routes(edit router)
  follow_ups.add_routes(edit router)
  forecast.add_routes(edit router)
  parts.add_routes(edit router)
  price_check.add_routes(edit router)
  projects.add_routes(edit router)
  quotes.add_routes(edit router)
  reset.add_routes(edit router)
  revisions.add_routes(edit router)
  undoing.add_routes(edit router)

  // Disabling someone saves all of their projects together, and mustn't fail because they have
  // many.
  router.with(http.Options { memory: system.no_limit }, staff => people.add_routes(edit staff))
  backend.add_sign_out(edit router, database)
  router.background(() => account_mail.send_links(database))
}

// Says who sent each request.
pub fn identify(request: backend.Credentials) -> backend.Identity {
  backend.identify(request, database.members())
}
