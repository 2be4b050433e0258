// The tests that state/holds.stet puts each change through. Like those in show_rules.stet, they
// look only at what would be saved, and share no search with the booking code.
import ./promises
import ./prospects { Holds }
import ./route { Shows }
import ./show_rules { can_drive }
import ./state { Tour }
import ./terms { Night, Place, Terms, home }

fn may_stop_at(terms: Terms, shows: Shows, holds: Holds, night: Night) -> Place? {
  claim result == promises.may_stop_at(terms, shows, holds, night)

  if night == terms.leaves - 1 or night == terms.returns { return home }
  if not terms.leaves <= night < terms.returns { return none }
  shows.get(night) else holds.get(night)?.hall
}

fn is_free_between(shows: Shows, first: Night, last: Night) -> Bool {
  claim result == promises.is_free_between(shows, first, last)

  shows.all((night, _) => not first < night < last)
}

// Each night on which she may have a stop.
fn stop_nights(terms: Terms, shows: Shows, holds: Holds) -> List<Night> {
  claim every night: Night {
    if promises.may_stop_at(terms, shows, holds, night) is not none { result.has(night) }
  }

  [terms.leaves - 1, terms.returns] + shows.keys() + holds.keys()
}

fn may_be_stranded(terms: Terms, shows: Shows, holds: Holds, first: Night, last: Night) -> Bool {
  claim result == promises.may_be_stranded(terms, shows, holds, first, last)

  first < last
    and (holds.has(first) or holds.has(last))
    and may_stop_at(terms, shows, holds, first) is some(from)
    and may_stop_at(terms, shows, holds, last) is some(to)
    and not can_drive(terms, from, to, last - first)
    and is_free_between(shows, first, last)
}

fn may_be_overworked(terms: Terms, shows: Shows, holds: Holds, first: Night) -> Bool {
  claim result == promises.may_be_overworked(terms, shows, holds, first)

  for night in first..=first + terms.shows_in_a_row {
    if not shows.has(night) and not holds.has(night) { return false }
  }

  true
}

fn stays_rested(terms: Terms, shows: Shows, holds: Holds, night: Night) -> Bool {
  claim result == promises.stays_rested(terms, shows, holds, night)

  for first in night - terms.shows_in_a_row..=night {
    if may_be_overworked(terms, shows, holds, first) { return false }
  }

  true
}

// This tries every pair of stops.
pub fn fits_holds(terms: Terms, was: Shows, now: Shows, others: Holds, night: Night) -> Bool {
  claim result == promises.fits_holds(terms, was, now, others, night)

  nights = stop_nights(terms, now, others)
  not others.has(night)
    and stays_rested(terms, now, others, night)
    and nights.all(first => nights.all(last => {
      not may_be_stranded(terms, now, others, first, last)
        or (first != night and last != night and is_free_between(was, first, last))
    }))
}

// Whether a hall that's waiting for a night could book this one, however the holds turn out.
pub fn may_hold(
  tour: Tour,
  shows: Shows,
  holds: Holds,
  hall: Place,
  night: Night,
  today: Night,
) -> Bool {
  var confirmed = copy shows
  confirmed[night] = hall
  is_offered(tour, hall, night)
    and shows.all((other, taken_by) => other != night and taken_by != hall)
    and show_rules.new_journeys_fit(tour.terms, shows, confirmed, today)
    and fits_holds(tour.terms, shows, confirmed, holds, night)
}

fn is_offered(tour: Tour, hall: Place, night: Night) -> Bool {
  tour.halls.has(hall)
    and tour.terms.leaves <= night < tour.terms.returns
    and not tour.terms.nights_off.has(night)
}

// Whether each hold that had a place in the tour as it was still has one.
pub fn keeps_room(was: Tour, now: Tour, shows: Shows, holds: Holds) -> Bool {
  holds.all((night, hold) => {
    (is_offered(now, hold.hall, night) or not is_offered(was, hold.hall, night))
      and (hold.last_day < now.terms.leaves or hold.last_day >= was.terms.leaves)
      and (now.terms.shows_in_a_row == was.terms.shows_in_a_row
        or stays_rested(now.terms, shows, holds, night))
  })
}

pub fn spoils_no_journey(was: Terms, now: Terms, shows: Shows, holds: Holds) -> Bool {
  claim result == promises.spoils_no_hold(was, now, shows, holds)

  nights = stop_nights(now, shows, holds)
  nights.all(first => nights.all(last => {
    if not may_be_stranded(now, shows, holds, first, last) { return true }
    from = may_stop_at(now, shows, holds, first) else panic("it's a stop")
    to = may_stop_at(now, shows, holds, last) else panic("it's a stop")
    set_off = if from == home { was.leaves - 1 } else { first }
    arrived = if to == home { was.returns } else { last }
    not can_drive(was, from, to, arrived - set_off)
  }))
}
