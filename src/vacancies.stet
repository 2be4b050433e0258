// The nights that cancellations have left empty, with the journey that each leaves and the halls
// that could fill it.
import time { Date }
import server/backend { Now, User }
import ./access
import ./asks { AskStatus }
import ./date_book { Candidate }
import ./held_nights { HeldNight }
import ./history
import ./legs { Leg }
import ./promises
import ./prospects { Holds }
import ./route { Changes, Shows, Stop }
import ./state { State, Tour }
import ./terms { Night, Place, date_of }
import ./whereabouts

pub data Vacancy {
  key date: Date,
  hall_name: Text,
  reason: Text,
  new_journey: Leg?,  // This is none if the tour has no shows left.
  others: List<Candidate>,
  hold: HeldNight?,
  asks: Map<Place, AskStatus> = Map(),  // for each of the others that could fill the night
}

// `id` is that of its line of the history.
pub data Cancellation { id: Text, hall: Place, hall_name: Text, reason: Text }

export query list(user: User, db: State, now: Now, tour_id: Text) -> List<Vacancy> {
  tour = access.own_tour(db, user, tour_id)
  (shows, today) = (db.shows_of(tour_id), tour.today(now))
  cancelled = unfilled_cancellations(db, user, tour_id)
  changes = history.changes(db, user, tour_id, tour)
  holds = db.holds_of(tour_id, today)
  maybe_at = whereabouts.places(db, tour_id, tour, today)
  with_volunteers = asks.halls_with_volunteers(db, tour_id, tour)
  tour.terms.nights().filter_map(night => {
    cancellation = try cancelled.get(night)
    if night < today or tour.terms.nights_off.has(night) { return none }

    var notice = vacancy(tour, shows, holds, changes, cancellation, night, today, maybe_at)
    fillers =
      notice.others.filter_map(it => if it.availability is :open(_) { some(it.hall) } else { none })
    notice.asks =
      Map.of(fillers, hall => (hall, asks.status(db, cancellation.id, hall, with_volunteers)))
    some(notice)
  })
}

fn vacancy(
  tour: Tour,
  shows: Shows,
  holds: Holds,
  changes: Changes,
  cancellation: Cancellation,
  night: Night,
  today: Night,
  maybe_at: [Place],
) -> Vacancy {
  // The journey that's rechecked is the one across the night, and it's said to fit just when it
  // does.
  claim every from: Stop {
    every to: Stop {
      if not shows.is_empty()
          and promises.is_journey(tour.terms, shows, from, to)
          and from.night < night < to.night {
        result.new_journey is some(leg)
          and leg.from == tour.name_of(from.place)
          and leg.to == tour.name_of(to.place)
          and leg.fits == promises.has_time(tour.terms, changes, from, to)
      }
    }
  }

  // Those who could fill it are just the other halls that have no night or hold, and may have this
  // one.
  claim every hall: Place {
    (any other in result.others { other.hall == hall })
      == (hall != cancellation.hall
        and tour.halls.has(hall)
        and promises.is_waiting(shows, holds, hall))
  }

  claim if promises.are_within_dates(tour.terms, shows) {
    every other in result.others {
      (other.availability is :open(_))
        == promises.may_have(tour.terms, shows, holds, other.hall, night, today, maybe_at)
    }
  }

  journey = route.journey_across(tour.terms, shows, night)
  candidates = date_book.candidates_for(tour, shows, holds, night, today, maybe_at)
  others = candidates.filter(candidate => candidate.hall != cancellation.hall)
  prove every other in others {
    any candidate in candidates { identical(candidate, other) }
  }

  Vacancy {
    date: date_of(night),
    hall_name: cancellation.hall_name,
    reason: cancellation.reason,
    new_journey: if shows.is_empty() { none } else { legs.booked(tour, journey, changes) },
    others,
    hold: holds.get(night).map(hold => HeldNight(tour, night, hold)),
  }
}

// The nights that have been cancelled, and not booked since.
pub fn unfilled_cancellations(db: State, user: User, tour_id: Text) -> Map<Night, Cancellation> {
  var found = Map<Night, Cancellation>()
  for row in db.history.all().under(tour_id) {
    stored = row.value()
    event = access.own(user, stored) else continue
    match event.what {
      :cancelled(night, reason) => found[night] = Cancellation {
        id: row.key().1,
        hall: event.hall,
        hall_name: event.hall_name,
        reason,
      }
      :booked(night) | :booked_instead(night, _) | :moved(_, night) => _ = found.swap_remove(night)
      :hold(_, _, _) | :asked(_, _) => {}
    }
  }

  found
}
