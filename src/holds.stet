// Holding a night for a hall, until it's confirmed or released.
import calls
import time { Date }
import server/backend { Tx, User }
import ../share/wording
import ./access
import ./booking
import ./history
import ./reasons
import ./route
import ./shows
import ./state { SavedHold, State, Tour }
import ./terms { Night, Place, Terms, date_of }

// What a volunteer's hold is given, and she's offered. It's none once the tour has begun.
pub fn usual_last_day(tour: Terms, today: Night) -> Night? {
  if today < tour.leaves { min(today + 14, tour.leaves - 1) } else { none }
}

// Only the performer may choose a `last_day`. Returns the one that the hold was given.
export mutation make(
  user: User,
  edit db: State,
  edit tx: Tx,
  tour_id: Text,
  hall: Place,
  date: Date,
  last_day: Date?,
) -> Date {
  tour = access.tour_for_hall(db, user, tour_id, hall)
  if last_day is not none { _ = access.own_tour(db, user, tour_id) }

  (night, today) = (date.day_number(), tour.today(tx.now))
  usual = usual_last_day(tour.terms, today)
    else fail calls.invalid("A night can't be held once the tour has begun.")
  until = if last_day is some(chosen) { Int(chosen.day_number()) } else { usual }
  check_last_day(tour.terms, until, today)

  (booked, holds) = (db.shows_of(tour_id), db.holds_of(tour_id, today))
  if route.night_of(booked, hall) is not none {
    fail calls.invalid("{tour.name_of(hall)} already has a night.")
  }

  if db.hold_of(tour_id, hall, today) is not none {
    fail calls.invalid("{tour.name_of(hall)} already holds a night.")
  }

  if booking.obstacle(tour.terms, booked, holds, hall, night, today, maybe_at: []) is some(found) {
    fail calls.invalid(reasons.explain(tour, found))
  }

  history.check_has_room(db, user, tour_id, tour, hall)
  db.holds.put((tour_id, hall), SavedHold { night, last_day: until })
  history.record(edit db, edit tx, tour_id, tour, hall, :hold(:made, night, until))
  date_of(until)
}

fn check_last_day(tour: Terms, last_day: Night, today: Night) {
  if not today <= last_day < tour.leaves {
    latest = wording.day(date_of(tour.leaves - 1))
    fail calls.invalid("Choose a last day from today to {latest}, before you leave home.")
  }
}

export mutation confirm(
  user: User,
  edit db: State,
  edit tx: Tx,
  tour_id: Text,
  hall: Place,
  date: Date,
) {
  tour = access.tour_for_hall(db, user, tour_id, hall)
  _ = seen_hold(db, tour_id, hall, date, tour.today(tx.now))
  shows.reserve(user, edit db, edit tx, tour_id, hall, date, held: none)
}

export mutation release(
  user: User,
  edit db: State,
  edit tx: Tx,
  tour_id: Text,
  hall: Place,
  date: Date,
) {
  tour = access.tour_for_hall(db, user, tour_id, hall)
  hold = seen_hold(db, tour_id, hall, date, tour.today(tx.now))
  tx.allow_when_full()
  db.holds.remove((tour_id, hall))
  history.record(edit db, edit tx, tour_id, tour, hall, :hold(:released, hold.night, hold.last_day))
}

// Without this, someone whose screen is out of date could end a hold that they hadn't seen.
fn seen_hold(db: State, tour_id: Str, hall: Place, date: Date, today: Night) -> SavedHold {
  if db.hold_of(tour_id, hall, today) is some(hold) and hold.night == date.day_number() {
    return hold
  }

  fail calls.invalid("This hall no longer holds that night. Have another look.")
}
