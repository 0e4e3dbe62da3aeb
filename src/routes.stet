// The server's routes.
import server/backend
import server/http
import ./account
import ./account_mail
import ./catalog
import ./chronologies
import ./comparisons
import ./importing
import ./maintainers
import ./objects
import ./pasting
import ./people
import ./readings
import ./reigns
import ./reset
import ./rulers
import ./samples
import ./shelves
import ./spreadsheet
import ./state { database }
import ./timeline

// To keep one user from filling the server, add `calls_per_tenant` (`stet doc OVERLOAD`).
pub fn config() -> http.Config {
  http.Config {
    logged_params: ["id"],  // The log shows each mutation's id, so it mustn't be a secret.
  }
}

// A file's add_routes serves its queries and mutations.
pub fn add(edit router: backend.Router) {
  account.add_routes(edit router)
  catalog.add_routes(edit router)
  chronologies.add_routes(edit router)
  comparisons.add_routes(edit router)
  maintainers.add_routes(edit router)
  objects.add_routes(edit router)
  pasting.add_routes(edit router)
  people.add_routes(edit router)
  readings.add_routes(edit router)
  reigns.add_routes(edit router)
  reset.add_routes(edit router)
  rulers.add_routes(edit router)
  samples.add_routes(edit router)
  shelves.add_routes(edit router)
  timeline.add_routes(edit router)

  // The download holds every record and place, and copies them as it sorts them.
  router.with(http.Options { memory: 1 << 30 }, group => spreadsheet.add_route(edit group))

  // Even a small file may correct 10,000 long records, each of which is held before and after.
  router.with(http.Options { memory: 1 << 30 }, group => importing.add_routes(edit group))
  backend.add_sign_out(edit router, database)
  router.background(() => account_mail.send_links(database))
}

// Says who sent each request.
pub fn identify(request: backend.Credentials) -> backend.Identity {
  backend.identify(request, database.members())
}
