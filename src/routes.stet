// The server's routes.
import server/backend
import server/http
import ./account
import ./account_mail
import ./admission
import ./book
import ./calendar
import ./contact
import ./notice_sending
import ./outings
import ./partners
import ./people
import ./planning
import ./plots
import ./profiles
import ./reports
import ./reset
import ./state { database }
import ./training
import ./welcomes

pub fn config() -> http.Config {
  http.Config {
    logged_params: ["id"],  // The log shows each mutation's id, so it mustn't be a secret.
  }
}

// A file's add_routes serves its queries and mutations.
pub fn add(edit router: backend.Router) {
  account.add_routes(edit router)
  admission.add_routes(edit router)
  book.add_routes(edit router)
  calendar.add_routes(edit router)
  contact.add_routes(edit router)
  outings.add_routes(edit router)
  partners.add_routes(edit router)
  people.add_routes(edit router)
  planning.add_routes(edit router)
  plots.add_routes(edit router)
  profiles.add_routes(edit router)
  reports.add_routes(edit router)
  reset.add_routes(edit router)
  training.add_routes(edit router)
  backend.add_sign_out(edit router, database)
  router.background(() => account_mail.send_codes(database))
  router.background(() => account_mail.send_links(database))
  router.background(() => notice_sending.send_all())
  router.background(() => welcomes.send_all())
}

// Says who sent each request.
pub fn identify(request: backend.Credentials) -> backend.Identity {
  backend.identify(request, database.members())
}
