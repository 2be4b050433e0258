// The tests that state/shows.stet puts each change to a tour's shows through. They look only at
// what would be saved, so they hold whichever mutation made the change. They share no search or sum
// with route.stet or booking.stet, so one slip can't both make a bad booking and let it be saved.
import ./promises
import ./route { Shows }
import ./state { Tour }
import ./terms { Night, Place, Terms, home }

// Whether each show that's in `these` and not in `those` passes the test.
pub fn all_missing(these: Shows, those: Shows, passes: fn(Night, Place) -> Bool) -> Bool {
  these.all((night, hall) => those.get(night) == hall or passes(night, hall))
}

pub fn only_cancels(was: Shows, now: Shows) -> Bool { all_missing(now, was, (_, _) => false) }

pub fn can_drive(terms: Terms, from: Place, to: Place, days: Int) -> Bool {
  from == to or (terms.drive(from, to) is some(minutes) and minutes <= days * terms.daily_minutes)
}

// This walks the whole tour, so it finds a new journey wherever the change has made one.
pub fn new_journeys_fit(terms: Terms, was: Shows, now: Shows, today: Night) -> Bool {
  claim result == promises.new_journeys_fit(terms, was, now, today)

  var first = terms.leaves - 1, from = home, is_new = false
  for night in terms.leaves..terms.returns {
    invariant first < night and promises.place_on(terms, now, first) == from
    invariant promises.is_free_between(now, first, night)
    invariant is_new
      != (promises.place_on(terms, was, first) == from
        and promises.is_free_between(was, first, night))
    invariant every start: Night {
      every end: Night {
        if end < night and promises.is_late(terms, now, start, end, today) {
          promises.had_journey(terms, was, now, start, end)
        }
      }
    }

    is_changed = was.get(night) != now.get(night)
    is_new = is_new or is_changed
    to = now.get(night) else continue
    if is_new and not can_drive(terms, from, to, night - max(first, today)) { return false }

    (first, from, is_new) = (night, to, is_changed)
  }

  fits = can_drive(terms, from, home, terms.returns - max(first, today))
  fits or not is_new
}

pub fn next_stop_fits(
  terms: Terms,
  was: Shows,
  now: Shows,
  today: Night,
  maybe_at: [Place],
) -> Bool {
  claim result == promises.next_stop_fits(terms, was, now, today, maybe_at)

  if not terms.leaves <= today <= terms.returns { return true }

  var first = today - 1, last = today
  while first >= terms.leaves and not now.has(first) {
    invariant terms.leaves - 1 <= first < today and promises.is_free_between(now, first, today)

    first -= 1
  }

  while last < terms.returns and not now.has(last) {
    invariant today <= last <= terms.returns and promises.is_free_between(now, first, last)

    last += 1
  }

  to = if last == terms.returns { home } else { now.get(last) else panic("it has a show") }
  is_new = differ_within(was, now, max(first, terms.leaves), min(last, terms.returns - 1))
  fits = maybe_at.all(place => can_drive(terms, place, to, last - today))
  prove is_new != promises.had_journey(terms, was, now, first, last)
  prove fits != promises.may_be_late(terms, now, first, last, today, maybe_at)
  fits or not is_new
}

fn differ_within(was: Shows, now: Shows, first: Night, last: Night) -> Bool {
  claim result == (any night: Night { first <= night <= last and was.get(night) != now.get(night) })

  for night in first..=last {
    if was.get(night) != now.get(night) { return true }
  }

  false
}

pub fn has_same_limits(was: Terms, now: Terms) -> Bool {
  (was.leaves, was.returns, was.daily_minutes) == (now.leaves, now.returns, now.daily_minutes)
}

pub fn spoils_no_journey(was: Terms, now: Terms, shows: Shows) -> Bool {
  claim result == promises.spoils_no_journey(was, now, shows)

  var first = now.leaves - 1, from = home
  for night in now.leaves..=now.returns {
    invariant first < night and promises.place_on(now, shows, first) == from
    invariant promises.is_free_between(shows, first, night)
    invariant every start: Night {
      every end: Night {
        end >= night or not promises.is_spoiled(was, now, shows, start, end)
      }
    }

    to = if night == now.returns { home } else { shows.get(night) else continue }
    set_off = if from == home { was.leaves - 1 } else { first }
    arrived = if to == home { was.returns } else { night }
    if can_drive(was, from, to, arrived - set_off) and not can_drive(now, from, to, night - first) {
      prove promises.is_spoiled(was, now, shows, first, night)
      return false
    }

    (first, from) = (night, to)
  }

  true
}

pub fn keeps_the_past(was: Shows, now: Shows, today: Night) -> Bool {
  all_missing(now, was, (night, _) => night > today)
    and all_missing(was, now, (night, _) => night >= today)
}

pub fn are_on_tour(tour: Tour, shows: Shows) -> Bool {
  claim result == promises.are_on_tour(tour, shows)

  shows.all((night, hall) => {
    tour.halls.has(hall)
      and tour.terms.leaves <= night < tour.terms.returns
      and not tour.terms.nights_off.has(night)
  })
}

pub fn keep_run_limit(tour: Tour, shows: Shows) -> Bool {
  claim result == promises.keep_run_limit(tour.terms, shows)

  shows.all((first, _) => has_a_rest(tour.terms, shows, first))
}

fn has_a_rest(terms: Terms, shows: Shows, first: Night) -> Bool {
  claim result != promises.is_overworked(terms, shows, first)

  for night in first..=first + terms.shows_in_a_row {
    if not shows.has(night) { return true }
  }

  false
}

pub fn have_a_hall_each(shows: Shows) -> Bool {
  claim result == promises.have_a_hall_each(shows)

  shows.all((night, hall) => shows.all((other, taken_by) => taken_by != hall or other == night))
}
