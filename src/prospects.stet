// The nights that are held, and the journeys that she may have, as each is confirmed or not.
import ./promises { is_free_between, may_stop_at }
import ./route { Journey, Shows, Stop }
import ./terms { Night, Place, Terms }

pub data Hold { hall: Place, last_day: Night }

// A tour's holds that haven't lapsed, by night. There are none once it has begun, so no journey
// here has lost any days.
pub type Holds = Map<Night, Hold>

pub fn without(holds: Holds, hall: Place) -> Holds {
  claim every night: Night {
    result.get(night) == if holds.get(night)?.hall == hall { none } else { holds.get(night) }
  }

  var others = copy holds
  others.retain((_, hold) => hold.hall != hall)
  others
}

// The shows as they'd be if every hold were confirmed.
pub fn all_confirmed(shows: Shows, holds: Holds) -> Shows {
  claim every night: Night { result.has(night) == (shows.has(night) or holds.has(night)) }

  var all = copy shows
  for night, hold in holds { all[night] = hold.hall }
  all
}

// Each stop that may be her last before this night: the booked one, and any hold since.
fn stops_before(terms: Terms, shows: Shows, holds: Holds, night: Night) -> List<Stop> {
  claim if terms.leaves <= night < terms.returns {
    every stop in result {
      stop.night < night
        and is_free_between(shows, stop.night, night)
        and may_stop_at(terms, shows, holds, stop.night) == stop.place
    }
  }

  claim every first: Night {
    if first < night < terms.returns
        and is_free_between(shows, first, night)
        and may_stop_at(terms, shows, holds, first) is some(place) {
      result.has(Stop { night: first, place })
    }
  }

  booked = route.stop_before(terms, shows, night)
  [booked] + held_between(holds, booked.night, night)
}

fn stops_after(terms: Terms, shows: Shows, holds: Holds, night: Night) -> List<Stop> {
  claim if terms.leaves <= night < terms.returns {
    every stop in result {
      stop.night > night
        and is_free_between(shows, night, stop.night)
        and may_stop_at(terms, shows, holds, stop.night) == stop.place
    }
  }

  claim every last: Night {
    if terms.leaves <= night < last
        and is_free_between(shows, night, last)
        and may_stop_at(terms, shows, holds, last) is some(place) {
      result.has(Stop { night: last, place })
    }
  }

  booked = route.stop_after(terms, shows, night)
  [booked] + held_between(holds, night, booked.night)
}

fn held_between(holds: Holds, first: Night, last: Night) -> List<Stop> {
  claim every stop: Stop {
    result.has(stop) == (first < stop.night < last and holds.get(stop.night)?.hall == stop.place)
  }

  var found = List<Stop>()
  for night, hold in holds {
    invariant every stop: Stop {
      found.has(stop)
        == (first < stop.night < last
          and holds.get(stop.night)?.hall == stop.place
          and not _rest.has(stop.night))
    }

    if first < night < last { found.push(Stop { night, place: hold.hall }) }
  }

  found
}

// Each journey that she may have to this stop, or on from it.
pub fn journeys_at(terms: Terms, shows: Shows, holds: Holds, stop: Stop) -> List<Journey> {
  claim if terms.leaves <= stop.night < terms.returns
      and may_stop_at(terms, shows, holds, stop.night) == stop.place {
    every journey in result {
      may_stop_at(terms, shows, holds, journey.from.night) == journey.from.place
        and may_stop_at(terms, shows, holds, journey.to.night) == journey.to.place
    }
  }

  claim every other: Night {
    if terms.leaves <= stop.night < terms.returns
        and may_stop_at(terms, shows, holds, other) is some(place) {
      there = Stop { night: other, place }
      (if promises.may_go(shows, holds, other, stop.night) {
        result.has(Journey { from: there, to: stop })
      })
        and (if promises.may_go(shows, holds, stop.night, other) {
          result.has(Journey { from: stop, to: there })
        })
    }
  }

  stops_before(terms, shows, holds, stop.night).map(from => Journey { from, to: stop })
    + stops_after(terms, shows, holds, stop.night).map(to => Journey { from: stop, to })
}

// A journey between these stops that a hold is at one end of, and that doesn't fit.
fn misfit(terms: Terms, holds: Holds, starts: [Stop], ends: [Stop]) -> Journey? {
  claim (result is none) == every from in starts {
    every to in ends {
      not (holds.has(from.night) or holds.has(to.night)) or Journey { from, to }.fits(terms)
    }
  }

  for from in starts {
    for to in ends {
      journey = Journey { from, to }
      if (holds.has(from.night) or holds.has(to.night)) and not journey.fits(terms) {
        return journey
      }
    }
  }

  none
}

// A journey to or from this stop that she may have because of a hold, and couldn't make.
pub fn misfit_at(terms: Terms, shows: Shows, holds: Holds, stop: Stop) -> Journey? {
  claim if terms.leaves <= stop.night < terms.returns
      and may_stop_at(terms, shows, holds, stop.night) == stop.place {
    (result is none) == promises.is_in_reach(terms, shows, holds, stop.night)
  }

  misfit(terms, holds, stops_before(terms, shows, holds, stop.night), [stop])
    else misfit(terms, holds, [stop], stops_after(terms, shows, holds, stop.night))
}

// The same, for the journeys across a night with no show.
pub fn misfit_across(terms: Terms, shows: Shows, holds: Holds, night: Night) -> Journey? {
  claim if terms.leaves <= night < terms.returns and not shows.has(night) {
    (result is none) == promises.may_cross(terms, shows, holds, night)
  }

  starts = stops_before(terms, shows, holds, night)
  misfit(terms, holds, starts, stops_after(terms, shows, holds, night))
}

// The holds in the run that this night is in, if all of them are confirmed.
pub fn held_in_run(shows: Shows, holds: Holds, night: Night) -> List<Stop> {
  var before = night, after = night
  while shows.has(before) or holds.has(before) { before -= 1 }
  while shows.has(after) or holds.has(after) { after += 1 }
  held_between(holds, before, after).sorted_by(stop => stop.night)
}

pub fn held_ends(holds: Holds, journey: Journey) -> List<Stop> {
  [journey.from, journey.to].filter(stop => holds.has(stop.night))
}
