// Reserving, moving and cancelling a hall's night. Each is one change to the store, so of two halls
// that book at once, the second is checked against the first.
import calls
import time { Date }
import server/backend { Tx, User }
import server/saved_state
import ./access
import ./booking
import ./history
import ./lapses
import ./promises
import ./reasons
import ./route { Shows }
import ./snapshot { Snapshot }
import ./state { Happening, Notes, State, Tour }
import ./terms { Night, Place }
import ./warnings
import ./whereabouts

// `held` isn't a hold, but the call's name for the booked night that the person saw the hall as
// having, which this gives up. A booking also ends any hold that the hall has, and booking that
// hold's night is how it's confirmed.
export mutation reserve(
  user: User,
  edit db: State,
  edit tx: Tx,
  tour_id: Text,
  hall: Place,
  date: Date,
  held: Date?,
) {
  spec was = (old db).shows_of(tour_id)
  spec wanted = date.day_number()

  // Whoever speaks for the hall, and has an up-to-date screen, is given any night that fits while
  // the history has room. Confirming a hold needs no room.
  claim if tour_spoken_for(old db, user.id, tour_id, hall) is some(tour)
      and promises.has_only(was, hall, held?.day_number())
      and promises.are_within_dates(tour.terms, was) {
    day = tour.today(old tx.now)
    succeeds
      == (promises.may_have(
        tour.terms,
        was,
        (old db).holds_of(tour_id, day),
        hall,
        wanted,
        day,
        whereabouts.places(old db, tour_id, tour, day),
      )
        and ((old db).hold_of(tour_id, hall, day)?.night == wanted
          or history.has_room(old db, user.id, tour_id, tour, hall)))
  }

  claim if succeeds and (old db).is_valid() { db.is_valid() }
  claim if succeeds { promises.is_booking(was, db.shows_of(tour_id), hall, wanted) }
  claim if succeeds {
    db.holds.row((tour_id, hall)) is none
      and db.holds.differs_only_at((old db).holds, (tour_id, hall))
  }

  // It adds to this tour's history, and to no other, as the store's rules need to know.
  claim if succeeds {
    db.history.count_in(:under(tour_id)) > (old db).history.count_in(:under(tour_id))
  }

  claim every key: (Text, Text) {
    key.0 == tour_id or identical(db.history.row(key), (old db).history.row(key))
  }

  tour = access.tour_for_hall(db, user, tour_id, hall)
  (night, booked) = (date.day_number(), held?.day_number())
  check_night(db.shows_of(tour_id), hall, booked)
  on_hold = db.hold_of(tour_id, hall, tour.today(tx.now))?.night
  if on_hold == night {
    tx.allow_when_full()
  } else {
    history.check_has_room(db, user, tour_id, tour, hall)
  }

  shows = Snapshot(db, tour_id, tour, tx.now).with_booking(hall, night) catch obstacle {
    fail calls.invalid(reasons.explain(tour, obstacle))
  }

  db.shows.put(tour_id, shows)
  lapses.note_if_lapsed(edit db, edit tx, tour_id, tour, hall)
  if on_hold is not none { db.holds.remove((tour_id, hall)) }
  what: Happening = if booked is some(left) {
    :moved(left, night)
  } else if on_hold is some(other) and other != night {
    :booked_instead(night, other)
  } else {
    :booked(night)
  }

  history.record(edit db, edit tx, tour_id, tour, hall, what)
}

// A hall can't be made to put on a show, so this goes through whatever journey it leaves.
export mutation cancel(
  user: User,
  edit db: State,
  edit tx: Tx,
  tour_id: Text,
  hall: Place,
  date: Date,
  reason: Notes,
) {
  spec was = (old db).shows_of(tour_id)
  spec freed = date.day_number()

  // They can always cancel, up to the day of the show, and that frees just the one night.
  claim if tour_spoken_for(old db, user.id, tour_id, hall) is some(tour)
      and was.get(freed) == hall {
    succeeds == (tour.today(old tx.now) <= freed)
  }

  claim if succeeds {
    every night: Night {
      db.shows_of(tour_id).get(night) == if night == freed { none } else { was.get(night) }
    }
  }

  claim if succeeds { saved_state.Tx.allow_when_full called }

  tour = access.tour_for_hall(db, user, tour_id, hall)
  var shows = db.shows_of(tour_id)
  (night, today) = (date.day_number(), tour.today(tx.now))
  if shows.get(night) != hall { fail calls.invalid(changed_meanwhile) }
  if night < today { fail calls.invalid("That show has already taken place.") }

  tx.allow_when_full()
  _ = shows.swap_remove(night)
  standing = db.holds_of(tour_id, today)
  at_risk = warnings.put_at_risk(tour.terms, db.shows_of(tour_id), shows, standing)
  db.shows.put(tour_id, shows)
  history.record(edit db, edit tx, tour_id, tour, hall, :cancelled(night, reason), at_risk: at_risk)
}

// The tour, if it has this hall and the user is its performer or one of the hall's volunteers.
pub spec fn tour_spoken_for(db: State, user_id: Str, tour_id: Str, hall: Place) -> Tour? {
  tour = try db.tours.row(tour_id)
  is_theirs =
    tour.performer_id == user_id or db.volunteers.row((tour_id, hall, user_id)) is not none
  if is_theirs and tour.halls.has(hall) { tour } else { none }
}

const changed_meanwhile =
  "Someone else has just changed this hall's booking. Have another look, and try again."

// Without this, a volunteer whose screen is out of date would move a night that they hadn't seen.
fn check_night(shows: Shows, hall: Place, booked: Night?) {
  claim if promises.has_only(shows, hall, booked) { succeeds }

  if route.night_of(shows, hall) != booked { fail calls.invalid(changed_meanwhile) }
}
