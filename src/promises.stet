// The booking rules, as the claims in booking.stet use them. They're stated over every night, and
// don't use route.stet's searches or sums, so a slip there can't change both.
import ./route { Shows }
import ./terms { Night, Place, Terms, home }

pub spec fn place_on(tour: Terms, shows: Shows, night: Night) -> Place? {
  if night == tour.leaves - 1 or night == tour.returns { return home }
  if tour.leaves <= night < tour.returns { shows.get(night) } else { none }
}

// She has no show between these nights.
pub spec fn is_free_between(shows: Shows, first: Night, last: Night) -> Bool {
  every night: Night {
    if first < night < last { not shows.has(night) }
  }
}

pub spec fn can_drive(tour: Terms, from: Place, to: Place, days: Int) -> Bool {
  from == to or (tour.drive(from, to) is some(minutes) and minutes <= days * tour.daily_minutes)
}

// She goes straight from one of these nights' stops to the other's, and can't do it in time.
pub spec fn is_stranded(tour: Terms, shows: Shows, first: Night, last: Night) -> Bool {
  first < last
    and is_free_between(shows, first, last)
    and place_on(tour, shows, first) is some(from)
    and place_on(tour, shows, last) is some(to)
    and not can_drive(tour, from, to, last - first)
}

// Starting on `first`, she has one more show in a row than her limit.
pub spec fn is_overworked(tour: Terms, shows: Shows, first: Night) -> Bool {
  every night: Night {
    if first <= night <= first + tour.shows_in_a_row { shows.has(night) }
  }
}

pub spec fn has_one_night_at_most(shows: Shows, hall: Place) -> Bool {
  every night, holder in shows {
    every other, other_holder in shows {
      if holder == hall and other_holder == hall { night == other }
    }
  }
}
