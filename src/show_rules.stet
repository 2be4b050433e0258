// The tests that `State.rules` puts each change to a tour's shows through. They look only at what
// would be saved, so they hold whichever mutation made the change.
import ./booking
import ./route { Shows }
import ./state { Tour }
import ./terms { Night, Place, Terms }

// Whether each show that's in `these` and not in `those` passes the test.
pub fn all_missing(these: Shows, those: Shows, passes: fn(Night, Place) -> Bool) -> Bool {
  these.all((night, hall) => those.get(night) == hall or passes(night, hall))
}

pub fn new_shows_fit(tour: Terms, was: Shows, now: Shows, today: Night) -> Bool {
  all_missing(now, was, (night, hall) => {
    visit = booking.visit(tour, now, hall, night, today)
    visit.arrival.fits(tour) and visit.onward.fits(tour)
  })
}

pub fn keeps_the_past(was: Shows, now: Shows, today: Night) -> Bool {
  all_missing(now, was, (night, _) => night > today)
    and all_missing(was, now, (night, _) => night >= today)
}

pub fn are_on_tour(tour: Tour, shows: Shows) -> Bool {
  shows.all((night, hall) => {
    tour.halls.has(hall)
      and tour.terms.leaves <= night < tour.terms.returns
      and not tour.terms.nights_off.has(night)
  })
}

pub fn keep_run_limit(tour: Tour, shows: Shows) -> Bool {
  shows.all((night, _) => route.overlong_run(tour.terms, shows, night) is none)
}

pub fn have_a_hall_each(shows: Shows) -> Bool {
  shows.all((night, hall) => shows.all((other, holder) => holder != hall or other == night))
}
