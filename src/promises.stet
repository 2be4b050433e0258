// The rules, as the claims use them. They're stated over every night, and don't use the searches or
// sums in route.stet or show_rules.stet, so a slip there can't change both.
import ./booking
import ./prospects { Holds }
import ./route { Changes, Shows, Stop }
import ./state { Tour, sample_title }
import ./terms { Night, Place, Terms, home }

pub spec fn place_on(terms: Terms, shows: Shows, night: Night) -> Place? {
  if night == terms.leaves - 1 or night == terms.returns { return home }
  if terms.leaves <= night < terms.returns { shows.get(night) } else { none }
}

// She has no show between these nights.
pub spec fn is_free_between(shows: Shows, first: Night, last: Night) -> Bool {
  every night: Night {
    if first < night < last { not shows.has(night) }
  }
}

// She goes straight from one of these stops to the other.
pub spec fn is_journey(terms: Terms, shows: Shows, from: Stop, to: Stop) -> Bool {
  from.night < to.night
    and is_free_between(shows, from.night, to.night)
    and place_on(terms, shows, from.night) == from.place
    and place_on(terms, shows, to.night) == to.place
}

pub spec fn can_drive(terms: Terms, from: Place, to: Place, days: Int) -> Bool {
  from == to or (terms.drive(from, to) is some(minutes) and minutes <= days * terms.daily_minutes)
}

// She goes straight from one of these nights' stops to the other's, and can't do it in time.
pub spec fn is_stranded(terms: Terms, shows: Shows, first: Night, last: Night) -> Bool {
  first < last
    and is_free_between(shows, first, last)
    and place_on(terms, shows, first) is some(from)
    and place_on(terms, shows, last) is some(to)
    and not can_drive(terms, from, to, last - first)
}

// A change to this night would have changed the journey. For the way home, that's any later night.
pub spec fn bears_on(from: Stop, to: Stop, night: Night) -> Bool {
  from.night < night and (night <= to.night or to.place == home)
}

// She can drive between these stops, even if she only sets off after each change that bears on it.
pub spec fn has_time(terms: Terms, changes: Changes, from: Stop, to: Stop) -> Bool {
  can_drive(terms, from.place, to.place, to.night - from.night) and every night, day in changes {
    if bears_on(from, to, night) {
      can_drive(terms, from.place, to.place, to.night - min(day, to.night))
    }
  }
}

// She had the same journey between these nights in `was`.
pub spec fn had_journey(terms: Terms, was: Shows, now: Shows, first: Night, last: Night) -> Bool {
  is_free_between(was, first, last)
    and place_on(terms, was, first) == place_on(terms, now, first)
    and place_on(terms, was, last) == place_on(terms, now, last)
}

// She goes straight from one of these nights' stops to the other's, and can't do it if she only
// drives on the days after `day`.
pub spec fn is_late(terms: Terms, shows: Shows, first: Night, last: Night, day: Night) -> Bool {
  first < last
    and is_free_between(shows, first, last)
    and place_on(terms, shows, first) is some(from)
    and place_on(terms, shows, last) is some(to)
    and not can_drive(terms, from, to, last - max(first, day))
}

// She can make the journey that she's on during this night, on the days after `day`.
pub spec fn can_cross(terms: Terms, shows: Shows, night: Night, day: Night) -> Bool {
  every first: Night {
    every last: Night {
      if first < night < last { not is_late(terms, shows, first, last, day) }
    }
  }
}

// She can make each journey that she didn't have before, without setting off until tomorrow.
pub spec fn new_journeys_fit(terms: Terms, was: Shows, now: Shows, today: Night) -> Bool {
  every first: Night {
    every last: Night {
      had_journey(terms, was, now, first, last) or not is_late(terms, now, first, last, today)
    }
  }
}

// She goes straight from her last stop, whose night has passed, to her next. From one of the places
// where she may be, she can't get there if she sets off tomorrow.
pub spec fn may_be_late(
  terms: Terms,
  shows: Shows,
  first: Night,
  last: Night,
  today: Night,
  maybe_at: [Place],
) -> Bool {
  first < today <= last
    and is_free_between(shows, first, last)
    and place_on(terms, shows, first) is not none
    and place_on(terms, shows, last) is some(to)
    and any place in maybe_at { not can_drive(terms, place, to, last - today) }
}

// If she has a new next stop, she can get there from wherever she may be.
pub spec fn next_stop_fits(
  terms: Terms,
  was: Shows,
  now: Shows,
  today: Night,
  maybe_at: [Place],
) -> Bool {
  every first: Night {
    every last: Night {
      had_journey(terms, was, now, first, last)
        or not may_be_late(terms, now, first, last, today, maybe_at)
    }
  }
}

pub spec fn is_run(shows: Shows, first: Night, last: Night) -> Bool {
  every night: Night {
    if first <= night <= last { shows.has(night) }
  }
}

// Starting on `first`, she has one more show in a row than her limit.
pub spec fn is_overworked(terms: Terms, shows: Shows, first: Night) -> Bool {
  is_run(shows, first, first + terms.shows_in_a_row)
}

// This night isn't one of too many shows in a row.
pub spec fn is_rested(terms: Terms, shows: Shows, night: Night) -> Bool {
  every first: Night {
    if first <= night <= first + terms.shows_in_a_row { not is_overworked(terms, shows, first) }
  }
}

// The hall has been given the night in place of any that it had, and nothing else has changed.
pub spec fn is_booking(was: Shows, now: Shows, hall: Place, night: Night) -> Bool {
  now.get(night) == hall and every other: Night {
    if other != night {
      now.get(other) == if was.get(other) == hall { none } else { was.get(other) }
    }
  }
}

pub spec fn are_within_dates(terms: Terms, shows: Shows) -> Bool {
  every night, _ in shows { terms.leaves <= night < terms.returns }
}

// The hall has this night and no other, or has none if this is none.
pub spec fn has_only(shows: Shows, hall: Place, booked: Night?) -> Bool {
  (if booked is some(night) { shows.get(night) == hall })
    and every night, taken_by in shows { taken_by != hall or booked == night }
}

// The hall has no night, and no hold.
pub spec fn is_waiting(shows: Shows, holds: Holds, hall: Place) -> Bool {
  has_only(shows, hall, none) and every _, hold in holds { hold.hall != hall }
}

// All that the booked shows ask of a booking or a move. `with_show` is proved to be `is_booking`.
pub spec fn fits_shows(
  terms: Terms,
  shows: Shows,
  hall: Place,
  night: Night,
  today: Night,
  maybe_at: [Place],
) -> Bool {
  proposed = booking.with_show(shows, hall, night)
  terms.leaves <= night < terms.returns
    and today < night
    and not terms.nights_off.has(night)
    and not shows.has(night)
    and every other, taken_by in shows { taken_by != hall or today <= other }
    and is_rested(terms, proposed, night)
    and new_journeys_fit(terms, shows, proposed, today)
    and next_stop_fits(terms, shows, proposed, today, maybe_at)
}

// Where she is on this night, if any hold on it is confirmed.
pub spec fn may_stop_at(terms: Terms, shows: Shows, holds: Holds, night: Night) -> Place? {
  if place_on(terms, shows, night) is some(place) { return place }
  if terms.leaves <= night < terms.returns { holds.get(night)?.hall } else { none }
}

// One of these nights is held, and she may come to go straight from one to the other.
pub spec fn may_go(shows: Shows, holds: Holds, first: Night, last: Night) -> Bool {
  first < last and is_free_between(shows, first, last) and (holds.has(first) or holds.has(last))
}

// If she does, she can't do it in time.
pub spec fn may_be_stranded(
  terms: Terms,
  shows: Shows,
  holds: Holds,
  first: Night,
  last: Night,
) -> Bool {
  may_go(shows, holds, first, last)
    and may_stop_at(terms, shows, holds, first) is some(from)
    and may_stop_at(terms, shows, holds, last) is some(to)
    and not can_drive(terms, from, to, last - first)
}

// No hold can leave her stranded on the way to this night, or on from it.
pub spec fn is_in_reach(terms: Terms, shows: Shows, holds: Holds, night: Night) -> Bool {
  every other: Night {
    not may_be_stranded(terms, shows, holds, other, night)
      and not may_be_stranded(terms, shows, holds, night, other)
  }
}

// Nor on any journey across it.
pub spec fn may_cross(terms: Terms, shows: Shows, holds: Holds, night: Night) -> Bool {
  every first: Night {
    every last: Night {
      if first < night < last { not may_be_stranded(terms, shows, holds, first, last) }
    }
  }
}

// This is `is_overworked`, with every hold confirmed.
pub spec fn may_be_overworked(terms: Terms, shows: Shows, holds: Holds, first: Night) -> Bool {
  every night: Night {
    if first <= night <= first + terms.shows_in_a_row { shows.has(night) or holds.has(night) }
  }
}

pub spec fn stays_rested(terms: Terms, shows: Shows, holds: Holds, night: Night) -> Bool {
  every first: Night {
    if first <= night <= first + terms.shows_in_a_row {
      not may_be_overworked(terms, shows, holds, first)
    }
  }
}

// All that other halls' holds ask of taking this night, which turns `was` into `now`.
pub spec fn fits_holds(terms: Terms, was: Shows, now: Shows, others: Holds, night: Night) -> Bool {
  not others.has(night)
    and stays_rested(terms, now, others, night)
    and is_in_reach(terms, now, others, night)
    and every first: Night {
      every last: Night {
        is_free_between(was, first, last) or not may_be_stranded(terms, now, others, first, last)
      }
    }
}

// All that the rules ask of a hold, a booking or a move. Booking a night that the hall holds is
// confirming it.
pub spec fn may_have(
  terms: Terms,
  shows: Shows,
  holds: Holds,
  hall: Place,
  night: Night,
  today: Night,
  maybe_at: [Place],
) -> Bool {
  opaque

  (proposed, others) = (booking.with_show(shows, hall, night), prospects.without(holds, hall))
  fits_shows(terms, shows, hall, night, today, maybe_at)
    and (holds.get(night)?.hall == hall or fits_holds(terms, shows, proposed, others, night))
}

// She can't make the journey between these nights, though she could by the dates and limits in
// `was`. Only a journey from home or back to it changes its length with the dates.
pub spec fn is_spoiled(was: Terms, now: Terms, shows: Shows, first: Night, last: Night) -> Bool {
  is_stranded(now, shows, first, last)
    and place_on(now, shows, first) is some(from)
    and place_on(now, shows, last) is some(to)
    and can_drive(
      was,
      from,
      to,
      (if to == home { was.returns } else { last })
        - (if from == home { was.leaves - 1 } else { first }),
    )
}

pub spec fn spoils_no_journey(was: Terms, now: Terms, shows: Shows) -> Bool {
  every first: Night {
    every last: Night { not is_spoiled(was, now, shows, first, last) }
  }
}

// This is `is_spoiled`, for a journey that she may have because of a hold.
pub spec fn may_be_spoiled(
  was: Terms,
  now: Terms,
  shows: Shows,
  holds: Holds,
  first: Night,
  last: Night,
) -> Bool {
  may_be_stranded(now, shows, holds, first, last)
    and may_stop_at(now, shows, holds, first) is some(from)
    and may_stop_at(now, shows, holds, last) is some(to)
    and can_drive(
      was,
      from,
      to,
      (if to == home { was.returns } else { last })
        - (if from == home { was.leaves - 1 } else { first }),
    )
}

pub spec fn spoils_no_hold(was: Terms, now: Terms, shows: Shows, holds: Holds) -> Bool {
  every first: Night {
    every last: Night { not may_be_spoiled(was, now, shows, holds, first, last) }
  }
}

// She had time for the journey between these stops by `was`, counting only the days after she
// learned of it, and she hasn't by `now`.
pub spec fn loses_time(was: Terms, now: Terms, changes: Changes, from: Stop, to: Stop) -> Bool {
  set_off = if from.place == home { Stop { night: was.leaves - 1, place: home } } else { from }
  arrived = if to.place == home { Stop { night: was.returns, place: home } } else { to }
  set_off.night < arrived.night
    and has_time(was, changes, set_off, arrived)
    and not has_time(now, changes, from, to)
}

pub spec fn leaves_time(was: Terms, now: Terms, shows: Shows, changes: Changes) -> Bool {
  every from: Stop {
    every to: Stop {
      if not shows.is_empty() and is_journey(now, shows, from, to) {
        not loses_time(was, now, changes, from, to)
      }
    }
  }
}

// The tour may have her perform or drive on this day.
pub spec fn is_away(tour: Tour, day: Night) -> Bool {
  tour.title != sample_title and tour.terms.leaves <= day <= tour.terms.returns
}

pub spec fn are_on_tour(tour: Tour, shows: Shows) -> Bool {
  are_within_dates(tour.terms, shows) and every night, hall in shows {
    tour.halls.has(hall) and not tour.terms.nights_off.has(night)
  }
}

pub spec fn keep_run_limit(terms: Terms, shows: Shows) -> Bool {
  every first: Night { not is_overworked(terms, shows, first) }
}

pub spec fn have_a_hall_each(shows: Shows) -> Bool {
  every night, hall in shows {
    every other, taken_by in shows { taken_by != hall or other == night }
  }
}

// What's always true of a tour's shows.
pub spec fn are_in_order(tour: Tour, shows: Shows) -> Bool {
  are_on_tour(tour, shows) and keep_run_limit(tour.terms, shows) and have_a_hall_each(shows)
}
