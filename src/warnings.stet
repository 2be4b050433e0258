// The holds that a cancellation puts at risk. They're saved in its line of the history, since the
// driving times may have changed by the time that anyone is emailed.
import ./held_nights
import ./night_set { NightSet }
import ./promises { is_in_reach }
import ./prospects { Holds }
import ./reasons
import ./route { Shows, Stop }
import ./state { Event, State, Tour }
import ./terms { Place, Terms }

// `why` is a journey that doesn't fit.
pub data Warning { hall: Place, summary: Text, why: Text }

// `was` and `now` are the shows before the cancellation, and after it.
pub fn put_at_risk(terms: Terms, was: Shows, now: Shows, holds: Holds) -> NightSet {
  claim if every night, _ in holds {
    terms.leaves <= night < terms.returns and not was.has(night) and not now.has(night)
  } {
    every night, _ in holds {
      result.has(night)
        == (is_in_reach(terms, was, holds, night) and not is_in_reach(terms, now, holds, night))
    }
  }

  var found = NightSet {}
  for night, hold in holds {
    stop = Stop { night, place: hold.hall }
    if prospects.misfit_at(terms, was, holds, stop) is none
        and prospects.misfit_at(terms, now, holds, stop) is not none {
      found.add(night)
    }
  }

  found
}

// Where each hold that this line put at risk is, by hall. It leaves out a later hold on that night.
pub fn holds_in(db: State, tour_id: Str, line_id: Str, event: Event) -> List<Stop> {
  if event.at_risk.is_empty() { return [] }

  var found = List<Stop>()
  for row in db.holds.all().under(tour_id) {
    hold = row.value()
    if event.at_risk.has(hold.night) and hold.since < line_id {
      found.push(Stop { night: hold.night, place: row.key().1 })
    }
  }

  found
}

// Of those holds, each that's still standing and at risk.
pub fn about(
  db: State,
  tour_id: Str,
  tour: Tour,
  line_id: Str,
  event: Event,
  now: Moment,
) -> List<Warning> {
  (shows, holds) = (db.shows_of(tour_id), db.holds_of(tour_id, tour.today(now)))
  holds_in(db, tour_id, line_id, event).filter_map(stop => {
    if holds.get(stop.night)?.hall != stop.place { return none }
    why = try held_nights.check(tour, shows, holds, stop.night)?.risk
    some(Warning { hall: stop.place, summary: "{reasons.hold_on(tour, stop)} is at risk", why })
  })
}
