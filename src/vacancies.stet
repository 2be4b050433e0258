// The nights that cancellations have left empty, with the journey that each leaves and the halls
// that could fill it.
import time { Date }
import server/backend { Now, User }
import ./access
import ./asks { AskStatus }
import ./date_book { Candidate }
import ./held_nights { HeldNight }
import ./history { Cancellation }
import ./legs { Leg }
import ./promises
import ./route { Changes, Stop }
import ./snapshot { Snapshot }
import ./state { State }
import ./terms { Night, Place, date_of }

pub data Vacancy {
  key date: Date,
  hall_name: Text,
  reason: Text,
  new_journey: Leg?,  // This is none if the tour has no shows left.
  others: List<Candidate>,
  hold: HeldNight?,
  asks: Map<Place, AskStatus>,  // for each of the others that could fill the night
}

export query list(user: User, db: State, now: Now, tour_id: Text) -> List<Vacancy> {
  tour = access.own_tour(db, user, tour_id)
  snapshot = Snapshot(db, tour_id, tour, now)
  cancelled = history.unfilled_cancellations(db, user, tour_id)
  changes = history.changes(db, user, tour_id, tour)
  with_volunteers = asks.halls_with_volunteers(db, tour_id, tour)
  tour.terms.nights().filter_map(night => {
    cancellation = try cancelled.get(night)
    if night < snapshot.today or tour.terms.nights_off.has(night) { return none }
    some(vacancy(snapshot, changes, cancellation, night, hall => {
      asks.status(db, cancellation.id, hall, with_volunteers)
    }))
  })
}

fn vacancy(
  snapshot: Snapshot,
  changes: Changes,
  cancellation: Cancellation,
  night: Night,
  ask_status: fn(Place) -> AskStatus,
) -> Vacancy {
  // The journey that's rechecked is the one across the night, and it's said to fit just when it
  // does.
  claim every from: Stop {
    every to: Stop {
      if not snapshot.shows.is_empty()
          and promises.is_journey(snapshot.tour.terms, snapshot.shows, from, to)
          and from.night < night < to.night {
        result.new_journey is some(leg)
          and leg.from == snapshot.tour.name_of(from.place)
          and leg.to == snapshot.tour.name_of(to.place)
          and leg.fits == promises.has_time(snapshot.tour.terms, changes, from, to)
      }
    }
  }

  // Those who could fill it are just the other halls that have no night or hold, and may have this
  // one.
  claim every hall: Place {
    (any other in result.others { other.hall == hall })
      == (hall != cancellation.hall and snapshot.is_waiting(hall))
  }

  claim if snapshot.is_within_dates() {
    every other in result.others {
      (other.availability is :open(_)) == snapshot.may_have(other.hall, night)
    }
  }

  Snapshot { tour, shows, holds, .. } = snapshot
  journey = route.journey_across(tour.terms, shows, night)
  candidates = date_book.candidates_for(snapshot, night)
  others = candidates.filter(candidate => candidate.hall != cancellation.hall)
  fillers = others.filter_map(it => if it.availability is :open(_) { some(it.hall) } else { none })
  Vacancy {
    date: date_of(night),
    hall_name: cancellation.hall_name,
    reason: cancellation.reason,
    new_journey: if shows.is_empty() { none } else { legs.booked(tour, journey, changes) },
    others,
    hold: holds.get(night).map(hold => HeldNight(tour, night, hold)),
    asks: Map.of(fillers, hall => (hall, ask_status(hall))),
  }
}
