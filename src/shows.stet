// Reserving, moving and cancelling a hall's night. Each is one change to the store, so of two halls
// that book at once, the second is checked against the first.
import calls
import time { Date }
import server/backend { Tx, User }
import ./access
import ./booking
import ./history
import ./reasons
import ./route { Shows }
import ./state { Happening, Notes, State }
import ./terms { Place }

// `held` is the night that the person saw the hall as having, which this gives up.
export mutation reserve(
  user: User,
  edit db: State,
  edit tx: Tx,
  tour_id: Text,
  hall: Place,
  date: Date,
  held: Date?,
) {
  tour = access.tour_for_hall(db, user, tour_id, hall)
  var shows = db.shows_of(tour_id)
  check_holds(shows, hall, held)
  night = date.day_number()
  booking.reserve(tour.terms, edit shows, hall, night, tour.today(tx.now)) catch obstacle {
    fail calls.invalid(reasons.explain(tour, obstacle))
  }

  db.shows.put(tour_id, shows)
  what: Happening = if held is some(left) {
    :moved(left.day_number(), night)
  } else {
    :booked(night)
  }

  history.record(edit db, edit tx, tour_id, tour, hall, what)
}

// A hall can't be made to hold a show, so this goes through whatever journey it leaves.
export mutation cancel(
  user: User,
  edit db: State,
  edit tx: Tx,
  tour_id: Text,
  hall: Place,
  date: Date,
  reason: Notes,
) {
  tour = access.tour_for_hall(db, user, tour_id, hall)
  var shows = db.shows_of(tour_id)
  night = date.day_number()
  if shows.get(night) != hall { fail calls.invalid(changed_meanwhile) }
  if night < tour.today(tx.now) { fail calls.invalid("That show has already taken place.") }

  _ = shows.swap_remove(night)
  db.shows.put(tour_id, shows)
  history.record(edit db, edit tx, tour_id, tour, hall, :cancelled(night, reason))
}

const changed_meanwhile =
  "Someone else has just changed this hall's booking. Have another look, and try again."

// Without this, a volunteer whose screen is out of date would move a night that they hadn't seen.
fn check_holds(shows: Shows, hall: Place, held: Date?) {
  if route.night_of(shows, hall) != held.map(date => Int(date.day_number())) {
    fail calls.invalid(changed_meanwhile)
  }
}
