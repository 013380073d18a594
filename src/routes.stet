// The server's routes.
import server/backend
import server/http
import ./account
import ./account_mail
import ./attendance
import ./bookings
import ./contacts
import ./desk
import ./handovers
import ./late_steps
import ./news_mail
import ./parties
import ./places
import ./people
import ./records
import ./reset
import ./state { database }

pub fn config() -> http.Config {
  http.Config {
    logged_params: ["id"],  // The log shows each mutation's id, so it mustn't be a secret.
  }
}

// A file's add_routes serves its queries and mutations.
pub fn add(edit router: backend.Router) {
  account.add_routes(edit router)
  attendance.add_routes(edit router)
  bookings.add_routes(edit router)
  contacts.add_routes(edit router)
  desk.add_routes(edit router)
  handovers.add_routes(edit router)
  late_steps.add_routes(edit router)
  parties.add_routes(edit router)
  people.add_routes(edit router)
  places.add_routes(edit router)
  records.add_routes(edit router)
  reset.add_routes(edit router)
  backend.add_sign_out(edit router, database)
  router.background(() => account_mail.send_codes(database))
  router.background(() => account_mail.send_links(database))
  router.background(() => news_mail.send_queued())
}

// Says who sent each request.
pub fn identify(request: backend.Credentials) -> backend.Identity {
  backend.identify(request, database.members())
}
