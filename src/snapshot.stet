// How a tour stands today, which is all that decides whether a hall can have a night.
import ./booking { Obstacle }
import ./promises
import ./prospects { Holds }
import ./route { Shows }
import ./state { State, Tour }
import ./terms { Night, Place }
import ./whereabouts

pub data Snapshot {
  tour: read Tour,
  shows: Shows,
  holds: Holds,  // those that haven't lapsed
  today: Night,
  maybe_at: List<Place>,  // where she may be, other than at her last stop
}

pub fn Snapshot.new(db: State, tour_id: Str, tour: Tour, now: Moment) -> Snapshot {
  today = tour.today(now)
  maybe_at = whereabouts.places(db, tour_id, tour, today)
  Snapshot {
    tour,
    shows: db.shows_of(tour_id),
    holds: db.holds_of(tour_id, today),
    today,
    maybe_at,
  }
}

// Returns why the hall can't have the night, or none if it can.
pub fn Snapshot.obstacle(self, hall: Place, night: Night) -> Obstacle? {
  booking.obstacle(@tour.terms, @shows, @holds, hall, night, @today, @maybe_at)
}

// The shows as they'd be with the hall on this night. It fails with the obstacle, if there is one.
pub fn Snapshot.with_booking(self, hall: Place, night: Night) -> Shows {
  var shows = copy @shows
  booking.reserve(@tour.terms, edit shows, @holds, hall, night, @today, @maybe_at)
  shows
}

// The rest is for claims.
pub spec fn Snapshot.may_have(self, hall: Place, night: Night) -> Bool {
  promises.may_have(@tour.terms, @shows, @holds, hall, night, @today, @maybe_at)
}

pub spec fn Snapshot.is_waiting(self, hall: Place) -> Bool {
  @tour.halls.has(hall) and promises.is_waiting(@shows, @holds, hall)
}

pub spec fn Snapshot.is_within_dates(self) -> Bool {
  promises.are_within_dates(@tour.terms, @shows)
}
