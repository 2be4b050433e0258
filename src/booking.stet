// Deciding whether a hall can have a night.
import ./promises { are_within_dates, had_journey, is_late, is_overworked, is_stranded, may_have }
import ./prospects { Hold, Holds }
import ./route { Journey, Shows, Stop }
import ./terms { Night, Place, Terms }

pub type Obstacle =
  | outside_tour
  | too_late
  | already_played
  | night_off
  | taken(hall: Place)
  | too_many_in_a_row(shows: Int)
  | cannot_arrive(Journey)
  | cannot_go_on(Journey)
  | cannot_bypass(Journey)     // across the night that a move would leave empty
  | may_be_elsewhere(Journey)  // to her next stop, from a place that she may have set off for
  | held(Hold)
  | run_with_holds(holds: List<Stop>, shows: Int)
  | journey_with_holds(holds: List<Stop>, journey: Journey)

// The journeys to a show and on from it.
pub data Visit { arrival: Journey, onward: Journey }

// The journeys that she'd have if the hall booked the night today.
pub fn visit(terms: Terms, shows: Shows, hall: Place, night: Night, today: Night) -> Visit {
  show = Stop { night, place: hall }
  Visit {
    arrival: Journey { from: route.stop_before(terms, shows, night), to: show }.learned_on(today),
    onward: Journey { from: show, to: route.stop_after(terms, shows, night) },
  }
}

pub fn without(shows: Shows, hall: Place) -> Shows {
  var others = copy shows
  others.retain((_, other) => other != hall)
  others
}

// The shows as they'd be if the hall had the night, in place of any other.
pub fn with_show(shows: Shows, hall: Place, night: Night) -> Shows {
  claim promises.is_booking(shows, result, hall, night)

  var proposed = without(shows, hall)
  proposed[night] = hall
  proposed
}

// Returns why the hall can't have the night, or none if it can. A hall that already has a night
// would give that one up, and so would one that holds another. `maybe_at` is where she may be,
// other than at her last stop.
pub fn obstacle(
  terms: Terms,
  shows: Shows,
  holds: Holds,
  hall: Place,
  night: Night,
  today: Night,
  maybe_at: [Place],
) -> Obstacle? {
  spec fits = may_have(terms, shows, holds, hall, night, today, maybe_at)
  claim if result is none { fits }
  claim if are_within_dates(terms, shows) and fits { result is none }

  if holds.get(night) is some(hold) and hold.hall != hall { return :held(hold) }
  if show_obstacle(terms, shows, hall, night, today, maybe_at) is some(found) { return found }

  // Confirming a hold is checked against the booked shows alone.
  if holds.is_empty() or holds.has(night) { return none }
  proposed = with_show(shows, hall, night)
  hold_obstacle(terms, shows, proposed, prospects.without(holds, hall), hall, night)
}

// The night has to fit however the other halls' holds turn out.
fn hold_obstacle(
  terms: Terms,
  shows: Shows,
  proposed: Shows,
  others: Holds,
  hall: Place,
  night: Night,
) -> Obstacle? {
  proved require promises.is_booking(shows, proposed, hall, night)
  proved require terms.leaves <= night < terms.returns and not others.has(night)
  proved require not shows.has(night)
  claim if result is none { promises.fits_holds(terms, shows, proposed, others, night) }
  claim if are_within_dates(terms, shows)
      and promises.fits_holds(terms, shows, proposed, others, night) {
    result is none
  }

  if route.overlong_run(terms, prospects.all_confirmed(proposed, others), night) is some(run) {
    return :run_with_holds(prospects.held_in_run(proposed, others, night), run)
  }

  if prospects.misfit_at(terms, proposed, others, Stop { night, place: hall }) is some(journey) {
    return :journey_with_holds(prospects.held_ends(others, journey), journey)
  }

  for left, taken_by in shows {
    invariant every other, its_hall in shows {
      if its_hall == hall and not _rest.has(other) and terms.leaves <= other < terms.returns {
        promises.may_cross(terms, proposed, others, other)
      }
    }

    if taken_by == hall and prospects.misfit_across(terms, proposed, others, left) is some(bypass) {
      return :journey_with_holds(prospects.held_ends(others, bypass), bypass)
    }
  }

  none
}

fn show_obstacle(
  terms: Terms,
  shows: Shows,
  hall: Place,
  night: Night,
  today: Night,
  maybe_at: [Place],
) -> Obstacle? {
  spec fits = promises.fits_shows(terms, shows, hall, night, today, maybe_at)
  claim if result is none { fits }
  claim if are_within_dates(terms, shows) and fits { result is none }

  if not terms.leaves <= night < terms.returns { return :outside_tour }
  if shows.get(night) is some(taken_by) { return :taken(taken_by) }
  if night <= today { return :too_late }
  if terms.nights_off.has(night) { return :night_off }
  if shows.any((other, taken_by) => taken_by == hall and other < today) { return :already_played }

  proposed = with_show(shows, hall, night)
  if route.overlong_run(terms, proposed, night) is some(run) { return :too_many_in_a_row(run) }

  if journey_obstacle(terms, shows, proposed, hall, night, today) is some(found) { return found }
  next_stop_obstacle(terms, shows, proposed, today, maybe_at)
}

// A booking makes new journeys to its show and on from it, and across any night that it gives up.
fn journey_obstacle(
  terms: Terms,
  shows: Shows,
  proposed: Shows,
  hall: Place,
  night: Night,
  today: Night,
) -> Obstacle? {
  proved require promises.is_booking(shows, proposed, hall, night) and not shows.has(night)
  proved require terms.leaves <= night < terms.returns and today < night
  proved require every other, taken_by in shows { taken_by != hall or today <= other }
  claim if result is none { promises.new_journeys_fit(terms, shows, proposed, today) }
  claim if are_within_dates(terms, shows)
      and promises.new_journeys_fit(terms, shows, proposed, today) {
    result is none
  }

  Visit { arrival, onward } = visit(terms, proposed, hall, night, today)
  spec before = route.stop_before(terms, proposed, night).night
  prove not had_journey(terms, shows, proposed, before, night)
  prove arrival.fits(terms) != is_late(terms, proposed, before, night, today)
  prove not had_journey(terms, shows, proposed, night, onward.to.night)
  prove onward.fits(terms) != is_late(terms, proposed, night, onward.to.night, today)
  if not arrival.fits(terms) { return :cannot_arrive(arrival) }
  if not onward.fits(terms) { return :cannot_go_on(onward) }

  for left, taken_by in shows {
    invariant every other, its_hall in shows {
      if its_hall == hall and not _rest.has(other) {
        promises.can_cross(terms, proposed, other, today)
      }
    }

    if taken_by != hall { continue }
    bypass = route.journey_across(terms, proposed, left).learned_on(today)
    spec from = route.stop_before(terms, proposed, left).night
    prove if are_within_dates(terms, shows) {
      not had_journey(terms, shows, proposed, from, bypass.to.night)
        and (bypass.fits(terms) or is_late(terms, proposed, from, bypass.to.night, today))
    }

    if not bypass.fits(terms) { return :cannot_bypass(bypass) }
  }

  none
}

// If she'd have a new next stop, she has to be able to get there from wherever she may be.
fn next_stop_obstacle(
  terms: Terms,
  shows: Shows,
  proposed: Shows,
  today: Night,
  maybe_at: [Place],
) -> Obstacle? {
  proved require today < terms.returns
  proved require every night: Night {
    if night < today { proposed.get(night) == shows.get(night) }
  }

  claim (result is none) == promises.next_stop_fits(terms, shows, proposed, today, maybe_at)

  if today < terms.leaves { return none }
  next = route.stop_after(terms, proposed, today - 1)
  if next == route.stop_after(terms, shows, today - 1) { return none }

  spec last = route.stop_before(terms, proposed, today).night
  for place in maybe_at {
    journey = Journey { from: Stop { night: today, place }, to: next }
    prove journey.fits(terms)
      or promises.may_be_late(terms, proposed, last, next.night, today, maybe_at)
    if not journey.fits(terms) { return :may_be_elsewhere(journey) }
  }

  none
}

// Gives the hall the night, in place of any that it had.
pub fn reserve(
  terms: Terms,
  edit shows: Shows,
  holds: Holds,
  hall: Place,
  night: Night,
  today: Night,
  maybe_at: [Place],
) {
  // A night is given just when it fits.
  claim if are_within_dates(terms, old shows) {
    succeeds == may_have(terms, old shows, holds, hall, night, today, maybe_at)
  }

  claim if fails { shows == old shows } else { shows.get(night) == hall }
  claim if succeeds {
    today < night and terms.leaves <= night < terms.returns and not terms.nights_off.has(night)
  }

  // No other hall gains or loses a night, and this hall is left with just one.
  claim every other, taken_by in old shows { taken_by == hall or shows.get(other) == taken_by }
  claim every other, taken_by in shows { taken_by == hall or (old shows).get(other) == taken_by }
  claim if succeeds {
    every other, taken_by in shows { taken_by != hall or other == night }
  }

  // A show that has been played stays where it was.
  claim every other, taken_by in old shows { other >= today or shows.get(other) == taken_by }

  // She can get to the new show and on from it.
  claim if succeeds {
    every other: Night {
      not is_stranded(terms, shows, other, night) and not is_stranded(terms, shows, night, other)
    }
  }

  // Anywhere on the tour, a booking never causes a journey that she can't make, or too many shows
  // in a row.
  claim every first: Night {
    every last: Night {
      if is_stranded(terms, shows, first, last) { is_stranded(terms, old shows, first, last) }
    }
  }

  claim every first: Night {
    if is_overworked(terms, shows, first) { is_overworked(terms, old shows, first) }
  }

  // Nor does it ever ask her to drive on a day that has already gone by.
  claim promises.new_journeys_fit(terms, old shows, shows, today)

  // Or send her to a new next stop that she can't reach from a place where she may be.
  claim promises.next_stop_fits(terms, old shows, shows, today, maybe_at)

  if obstacle(terms, shows, holds, hall, night, today, maybe_at) is some(found) { fail found }
  shows = with_show(shows, hall, night)
}
