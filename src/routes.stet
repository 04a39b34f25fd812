// The server's routes.
import system
import server/backend
import server/http
import ./account
import ./account_mail
import ./berths
import ./channel
import ./log
import ./people
import ./port
import ./port_zone
import ./reports
import ./reset
import ./sample
import ./ships
import ./state { database }
import ./surveys
import ./voiding

// To keep one user from filling the server, add `calls_per_tenant` (`stet doc OVERLOAD`).
pub fn config() -> http.Config {
  http.Config {
    logged_params: ["id"],  // The log shows each mutation's id, so it mustn't be a secret.
  }
}

// A file's add_routes serves its queries and mutations.
pub fn add(edit router: backend.Router) {
  account.add_routes(edit router)
  berths.add_routes(edit router)
  channel.add_routes(edit router)
  log.add_routes(edit router)
  people.add_routes(edit router)
  port_zone.add_routes(edit router)
  reports.add_routes(edit router)
  reset.add_routes(edit router)
  sample.add_routes(edit router)
  ships.add_routes(edit router)

  // These go through all of a stretch's reports, and are how a flood of those is cleared.
  router.with(http.Options { memory: system.no_limit, cpu: 60s }, group => {
    port.add_routes(edit group)
    surveys.add_routes(edit group)
    voiding.add_routes(edit group)
  })

  backend.add_sign_out(edit router, database)
  router.background(() => account_mail.send_links(database))
}

// Says who sent each request.
pub fn identify(request: backend.Credentials) -> backend.Identity {
  backend.identify(request, database.members())
}
