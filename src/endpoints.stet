// What the server answers, and its work in the background. Stet's guides call this file
// routes.stet, but here a route is the performer's way between her shows.
import server/backend
import server/http
import ./account
import ./account_mail
import ./asks
import ./choices
import ./date_book
import ./drives
import ./halls
import ./history
import ./holds
import ./itinerary
import ./lapses
import ./letters
import ./outbox
import ./people
import ./reset
import ./sample
import ./shows
import ./state { database }
import ./tours
import ./vacancies
import ./volunteers

pub fn config() -> http.Config {
  http.Config {
    logged_params: ["id"],  // The log shows each mutation's id, so it mustn't be a secret.
  }
}

// A file's add_routes serves its queries and mutations.
pub fn add(edit router: backend.Router) {
  account.add_routes(edit router)
  asks.add_routes(edit router)
  choices.add_routes(edit router)
  date_book.add_routes(edit router)
  drives.add_routes(edit router)
  halls.add_routes(edit router)
  history.add_routes(edit router)
  holds.add_routes(edit router)
  itinerary.add_routes(edit router)
  people.add_routes(edit router)
  reset.add_routes(edit router)
  sample.add_routes(edit router)
  shows.add_routes(edit router)
  tours.add_routes(edit router)
  vacancies.add_routes(edit router)
  volunteers.add_routes(edit router)
  backend.add_sign_out(edit router, database)
  router.background(() => account_mail.send_codes(database))
  router.background(() => account_mail.send_links(database))
  router.background(() => lapses.watch_for_midnights())
  router.background(() => outbox.follow_history())
  router.background(() => letters.send_all())
}

// Says who sent each request.
pub fn identify(request: backend.Credentials) -> backend.Identity {
  backend.identify(request, database.members())
}
