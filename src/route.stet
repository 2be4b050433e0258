// The performer's way from home, through her shows, and home again.
import json { Json }
import ./promises
import ./terms { Night, Place, Terms, home }

// The hall that has each night. Being a Map, it can't hold two shows on one night.
pub type Shows = Map<Night, Place>

// The day on which each night was last booked or given up.
pub type Changes = Map<Night, Night>

// When a hall gave up one night, took another, or both.
pub data Shift { at: Moment, hall: Place, from: Night?, to: Night? }

pub fn Shift.undo(self, edit shows: Shows) {
  if @to is some(night) { _ = shows.swap_remove(night) }
  if @from is some(night) { shows[night] = @hall }
}

// Where she is on a night. Home is her stop on the night before she leaves, and on the night that
// she's back.
pub data Stop { night: Night, place: Place }

pub data Journey { from: Stop, to: Stop }

pub Stop is Json { is_saved = true }
pub Journey is Json { is_saved = true }

pub fn stop_before(terms: Terms, shows: Shows, night: Night) -> Stop {
  claim if terms.leaves <= night <= terms.returns {
    result.night < night
      and promises.place_on(terms, shows, result.night) == result.place
      and promises.is_free_between(shows, result.night, night)
  }

  var latest = Stop { night: terms.leaves - 1, place: home }
  for other, hall in shows {
    if latest.night < other < night { latest = Stop { night: other, place: hall } }
  }

  latest
}

pub fn stop_after(terms: Terms, shows: Shows, night: Night) -> Stop {
  claim if terms.leaves - 1 <= night < terms.returns {
    result.night > night
      and promises.place_on(terms, shows, result.night) == result.place
      and promises.is_free_between(shows, night, result.night)
  }

  var earliest = Stop { night: terms.returns, place: home }
  for other, hall in shows {
    if night < other < earliest.night { earliest = Stop { night: other, place: hall } }
  }

  earliest
}

// The journey that she's on during a night with no show.
pub fn journey_across(terms: Terms, shows: Shows, night: Night) -> Journey {
  Journey { from: stop_before(terms, shows, night), to: stop_after(terms, shows, night) }
}

// Every journey of the tour, in order. With no shows, she has nowhere to go.
pub fn journeys(terms: Terms, shows: Shows) -> List<Journey> {
  claim if promises.are_within_dates(terms, shows) {
    every journey in result { promises.is_journey(terms, shows, journey.from, journey.to) }
  }

  claim every from: Stop {
    every to: Stop {
      if not shows.is_empty()
          and promises.are_within_dates(terms, shows)
          and promises.is_journey(terms, shows, from, to) {
        result.has(Journey { from, to })
      }
    }
  }

  if shows.is_empty() { return [] }
  (shows.keys().sorted() + [terms.returns]).map(night => Journey {
    from: stop_before(terms, shows, night),
    to: Stop { night, place: shows.get(night) else home },
  })
}

// She can drive on each free day, and on the day that she arrives.
pub fn Journey.days(self) -> Int { @to.night - @from.night }

// Days that have gone by can't be spent on a journey that she didn't know about. So one that she
// learns of on `day` starts no earlier than the morning after.
pub fn Journey.learned_on(self, day: Night) -> Journey {
  Journey { from: Stop { ..@from, night: max(@from.night, day) }, to: @to }
}

// A journey that's in the book dates from the last change to any of its nights. The way home also
// dates from any change after it, since she can bring her return forward.
pub fn Journey.as_learned(self, changes: Changes) -> Journey {
  claim result.to == @to and result.from.place == @from.place
  claim every terms: Terms {
    if @from.night < @to.night {
      result.fits(terms) == promises.has_time(terms, changes, @from, @to)
    }
  }

  var day = @from.night
  for night, changed in changes {
    invariant every other, other_day in changes {
      _rest.has(other) or not promises.bears_on(@from, @to, other) or other_day <= day
    }

    invariant day == @from.night or any other, other_day in changes {
      promises.bears_on(@from, @to, other) and other_day == day
    }

    if @from.night < night and (night <= @to.night or @to.place == home) { day = max(day, changed) }
  }

  @learned_on(min(day, @to.night))
}

// The same journey, if she leaves home and is due back on this tour's dates.
pub fn Journey.on_dates_of(self, terms: Terms) -> Journey {
  Journey {
    from: if @from.place == home { Stop { night: terms.leaves - 1, place: home } } else { @from },
    to: if @to.place == home { Stop { night: terms.returns, place: home } } else { @to },
  }
}

pub fn Journey.minutes(self, terms: Terms) -> Int? {
  if @from.place == @to.place { return 0 }
  Int(try terms.drive(@from.place, @to.place))
}

pub fn Journey.allowance(self, terms: Terms) -> Int { @days() * terms.daily_minutes }

pub fn Journey.fits(self, terms: Terms) -> Bool {
  @minutes(terms) is some(minutes) and minutes <= @allowance(terms)
}

// Once she has arrived, there's nothing to be done about a journey that didn't fit.
pub fn Journey.is_problem(self, terms: Terms, today: Night) -> Bool {
  @to.night >= today and not @fits(terms)
}

// Returns the length of the run that this night's show is in, if that's over her limit.
pub fn overlong_run(terms: Terms, shows: Shows, night: Night) -> Int? {
  claim if shows.has(night) { (result is none) == promises.is_rested(terms, shows, night) }

  var first = night, last = night
  while shows.has(first - 1) { first -= 1 }
  while shows.has(last + 1) { last += 1 }
  if last - first < terms.shows_in_a_row { return none }

  prove if shows.has(night) {
    promises.is_overworked(terms, shows, max(first, night - terms.shows_in_a_row))
  }

  last - first + 1
}

pub fn night_of(shows: Shows, hall: Place) -> Night? {
  claim match result {
    some(night) => shows.get(night) == hall
    none => every _, other in shows { other != hall }
  }

  for night, other in shows {
    if other == hall { return night }
  }

  none
}
