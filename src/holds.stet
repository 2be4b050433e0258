// Holding a night for a hall, until it's confirmed, is released or lapses.
import calls { Edit }
import time { Date }
import server/backend { Tx, User }
import server/saved_state
import ../share/wording
import ./access
import ./booking
import ./history { has_room }
import ./hold_rules
import ./lapses
import ./promises
import ./prospects { Holds }
import ./reasons
import ./route { Shows }
import ./shows { tour_spoken_for }
import ./state { SavedHold, State, Tour }
import ./terms { Night, Place, Terms, date_of }
import ./whereabouts

// What a volunteer's hold is given, and she's offered. It's none once the tour has begun.
pub fn usual_last_day(terms: Terms, today: Night) -> Night? {
  if today < terms.leaves { min(today + 14, terms.leaves - 1) } else { none }
}

// Only the performer may choose a `last_day`. Returns the one that the hold was given.
export mutation make(
  user: User,
  edit db: State,
  edit tx: Tx,
  tour_id: Text,
  hall: Place,
  date: Date,
  last_day: Date?,
) -> Date {
  spec wanted = date.day_number()

  // Before the tour, a hall that's waiting for a night can hold any that fits, while the history
  // has room.
  claim if tour_spoken_for(old db, user.id, tour_id, hall) is some(tour)
      and (old db).holds.row((tour_id, hall)) is none
      and promises.are_within_dates(tour.terms, (old db).shows_of(tour_id)) {
    (day, was) = (tour.today(old tx.now), (old db).shows_of(tour_id))
    succeeds
      == (day < tour.terms.leaves
        and (if last_day is some(chosen) {
          user.id == tour.performer_id and day <= chosen.day_number() < tour.terms.leaves
        })
        and promises.has_only(was, hall, none)
        and promises.may_have(
          tour.terms,
          was,
          (old db).holds_of(tour_id, day),
          hall,
          wanted,
          day,
          [],
        )
        and has_room(old db, user.id, tour_id, tour, hall))
  }

  // It never replaces a hold, and it has the last day that she chose, or else the usual one.
  claim if succeeds and db.tours.row(tour_id) is some(tour) {
    day = tour.today(old tx.now)
    (old db).hold_of(tour_id, hall, day) is none
      and db.holds.row((tour_id, hall)) is some(hold)
      and hold.night == wanted
      and hold.last_day == (last_day?.day_number() else min(day + 14, tour.terms.leaves - 1))
  }

  tour = access.tour_for_hall(db, user, tour_id, hall)
  if last_day is not none { _ = access.own_tour(db, user, tour_id) }

  (night, today) = (date.day_number(), tour.today(tx.now))
  usual = usual_last_day(tour.terms, today)
    else fail calls.invalid("A night can't be held once the tour has begun.")
  until = if last_day is some(chosen) { Int(chosen.day_number()) } else { usual }
  check_last_day(tour.terms, until, today)

  if db.hold_of(tour_id, hall, today) is not none {
    fail calls.invalid("{tour.name_of(hall)} already holds a night.")
  }

  check_is_open(tour, db.shows_of(tour_id), db.holds_of(tour_id, today), hall, night, today)
  lapses.note_if_lapsed(edit db, edit tx, tour_id, tour, hall)
  history.check_has_room(db, user, tour_id, tour, hall)
  db.holds.put((tour_id, hall), new_hold(tour, night, until, since: tx.new_id()))
  history.record(edit db, edit tx, tour_id, tour, hall, :hold(:made, night, until))
  date_of(until)
}

// She's still at home, so there's nowhere else that she may be.
fn check_is_open(
  tour: Tour,
  booked: Shows,
  others: Holds,
  hall: Place,
  night: Night,
  today: Night,
) {
  proved require tour.halls.has(hall) and every _, hold in others { hold.hall != hall }
  claim if succeeds {
    hold_rules.may_hold(tour, booked, others, hall, night, today)
  }

  claim if promises.are_within_dates(tour.terms, booked) {
    succeeds
      == (promises.has_only(booked, hall, none)
        and promises.may_have(tour.terms, booked, others, hall, night, today, []))
  }

  if route.night_of(booked, hall) is not none {
    fail calls.invalid("{tour.name_of(hall)} already has a night.")
  }

  if booking.obstacle(tour.terms, booked, others, hall, night, today, maybe_at: []) is some(found) {
    fail calls.invalid(reasons.explain(tour, found))
  }
}

export mutation set_last_day(
  user: User,
  edit db: State,
  edit tx: Tx,
  tour_id: Text,
  hall: Place,
  date: Date,
  change: Edit<Date>,
) -> Date {
  tour = access.own_tour(db, user, tour_id)
  today = tour.today(tx.now)
  hold = seen_hold(db, tour_id, hall, date, today)
  chosen = change.over(date_of(hold.last_day))
  until = chosen.day_number()
  if until == hold.last_day { return chosen }

  check_last_day(tour.terms, until, today)
  history.check_has_room(db, user, tour_id, tour, hall)
  db.holds.put((tour_id, hall), new_hold(tour, hold.night, until, since: hold.since))
  history.record(edit db, edit tx, tour_id, tour, hall, :hold(:changed, hold.night, until))
  chosen
}

fn new_hold(tour: Tour, night: Night, last_day: Night, since: Text) -> SavedHold {
  SavedHold { night, last_day, lapses_at: tour.midnight_after(last_day), since }
}

fn check_last_day(terms: Terms, last_day: Night, today: Night) {
  if not today <= last_day < terms.leaves {
    latest = wording.day(date_of(terms.leaves - 1))
    fail calls.invalid("Choose a last day from today to {latest}, before you leave home.")
  }
}

export mutation confirm(
  user: User,
  edit db: State,
  edit tx: Tx,
  tour_id: Text,
  hall: Place,
  date: Date,
) {
  spec was = (old db).shows_of(tour_id)
  spec wanted = date.day_number()

  // It's checked against the booked shows alone, however full the history is.
  claim if tour_spoken_for(old db, user.id, tour_id, hall) is some(tour)
      and (old db).holds_of(tour_id, tour.today(old tx.now)).get(wanted)?.hall == hall
      and promises.has_only(was, hall, none)
      and promises.are_within_dates(tour.terms, was) {
    day = tour.today(old tx.now)
    maybe_at = whereabouts.places(old db, tour_id, tour, day)
    succeeds == promises.fits_shows(tour.terms, was, hall, wanted, day, maybe_at)
  }

  claim if succeeds { saved_state.Tx.allow_when_full called }

  tour = access.tour_for_hall(db, user, tour_id, hall)
  _ = seen_hold(db, tour_id, hall, date, tour.today(tx.now))
  shows.reserve(user, edit db, edit tx, tour_id, hall, date, held: none)
}

export mutation release(
  user: User,
  edit db: State,
  edit tx: Tx,
  tour_id: Text,
  hall: Place,
  date: Date,
) {
  // They can always release it while it lasts.
  claim if tour_spoken_for(old db, user.id, tour_id, hall) is some(tour) {
    succeeds
      == ((old db).hold_of(tour_id, hall, tour.today(old tx.now))?.night == date.day_number())
  }

  claim if succeeds {
    db.holds.row((tour_id, hall)) is none
      and db.holds.differs_only_at((old db).holds, (tour_id, hall))
  }

  claim if succeeds { saved_state.Tx.allow_when_full called }

  tour = access.tour_for_hall(db, user, tour_id, hall)
  hold = seen_hold(db, tour_id, hall, date, tour.today(tx.now))
  tx.allow_when_full()
  db.holds.remove((tour_id, hall))
  history.record(edit db, edit tx, tour_id, tour, hall, :hold(:released, hold.night, hold.last_day))
}

// Without this, someone whose screen is out of date could end a hold that they hadn't seen.
fn seen_hold(db: State, tour_id: Str, hall: Place, date: Date, today: Night) -> SavedHold {
  if db.hold_of(tour_id, hall, today) is some(hold) and hold.night == date.day_number() {
    return hold
  }

  fail calls.invalid("This hall no longer holds that night. Have another look.")
}
