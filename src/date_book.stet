// The performer's calendar: who has each night, and who could have the rest.
import calls
import time { Date }
import server/backend { Now, Tx, User }
import ./access
import ./booking
import ./choices { Availability }
import ./held_nights { CheckedHold }
import ./history
import ./holds { usual_last_day }
import ./legs { Legs }
import ./route { Changes }
import ./snapshot { Snapshot }
import ./state { State }
import ./terms { Night, Place, date_of }

// It's flagged if the route flags the journey to it.
pub data Show { hall: Place, name: Text, legs: Legs, may_cancel: Bool, is_flagged: Bool }

pub type Use = show(Show) | held(CheckedHold) | night_off | passed | free(takers: Int)

pub data Entry { key date: Date, use: Use }

pub data DateBook { hall_count: Int, entries: List<Entry> }

// A hall that has no night or hold, and whether it could have the one that was asked about.
// `hold_until` is the last day that she's offered, unless the tour has begun.
pub data Candidate { key hall: Place, name: Text, availability: Availability, hold_until: Date? }

export query calendar(user: User, db: State, now: Now, tour_id: Text) -> DateBook {
  tour = access.own_tour(db, user, tour_id)
  snapshot = Snapshot(db, tour_id, tour, now)
  changes = history.changes(db, user, tour_id, tour)
  waiting = waiting_halls(snapshot)
  entries = tour.terms.nights()
    .map(night => Entry { date: date_of(night), use: use_of(snapshot, changes, waiting, night) })

  DateBook { hall_count: tour.halls.size, entries }
}

fn use_of(snapshot: Snapshot, changes: Changes, waiting: [Place], night: Night) -> Use {
  Snapshot { tour, shows, holds, today, .. } = snapshot
  if shows.get(night) is some(hall) {
    // A booked show's journeys don't lose days as time passes.
    whole = booking.visit(tour.terms, shows, hall, night, today: tour.terms.leaves - 1)
    return :show(Show {
      hall,
      name: tour.name_of(hall),
      legs: Legs {
        arrival: legs.booked(tour, whole.arrival, changes),
        onward: legs.booked(tour, whole.onward, changes),
      },
      may_cancel: night >= today,
      is_flagged: whole.arrival.as_learned(changes).is_problem(tour.terms, today),
    })
  }

  if held_nights.check(tour, shows, holds, night) is some(hold) { return :held(hold) }
  if tour.terms.nights_off.has(night) { return :night_off }
  if night <= today { return :passed }
  :free(waiting.count(hall => snapshot.obstacle(hall, night) is none))
}

fn waiting_halls(snapshot: Snapshot) -> List<Place> {
  claim every hall: Place { result.has(hall) == snapshot.is_waiting(hall) }

  Snapshot { tour, shows, holds, .. } = snapshot
  tour.hall_numbers().filter(hall => {
    route.night_of(shows, hall) is none and holds.all((_, hold) => hold.hall != hall)
  })
}

export query candidates(
  user: User,
  db: State,
  now: Now,
  tour_id: Text,
  date: Date,
) -> List<Candidate> {
  tour = access.own_tour(db, user, tour_id)
  candidates_for(Snapshot(db, tour_id, tour, now), date.day_number())
}

pub fn candidates_for(snapshot: Snapshot, night: Night) -> List<Candidate> {
  // These are just the halls that have no night or hold, and each is offered this one just when it
  // fits.
  claim every hall: Place {
    if snapshot.is_waiting(hall) {
      any candidate in result { candidate.hall == hall }
    }
  }

  claim every candidate in result {
    snapshot.is_waiting(candidate.hall)
      and if snapshot.is_within_dates() {
        (candidate.availability is :open(_)) == snapshot.may_have(candidate.hall, night)
      }
  }

  waiting_halls(snapshot).map(hall => Candidate {
    hall,
    name: snapshot.tour.name_of(hall),
    availability: choices.availability(snapshot, hall, night),
    hold_until: usual_last_day(snapshot.tour.terms, snapshot.today).map(date_of),
  })
}

// A night off can't be booked, but its day still counts for driving.
export mutation set_night_off(
  user: User,
  edit db: State,
  edit tx: Tx,
  tour_id: Text,
  date: Date,
  is_off: Bool,
) {
  var tour = access.own_tour(db, user, tour_id)
  night = date.day_number()
  if not tour.terms.leaves <= night < tour.terms.returns {
    fail calls.invalid("That night isn't part of the tour.")
  }

  if db.shows_of(tour_id).get(night) is some(hall) {
    fail calls.invalid("{tour.name_of(hall)} has that night.")
  }

  if db.holds_of(tour_id, tour.today(tx.now)).get(night) is some(hold) {
    fail calls.invalid("{tour.name_of(hold.hall)} holds that night.")
  }

  if is_off {
    _ = tour.terms.nights_off.add(night)
  } else {
    _ = tour.terms.nights_off.swap_remove(night)
  }

  db.tours.put(tour_id, tour)
}
