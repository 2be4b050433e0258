// Where the performer may be, once the night of her last stop has passed. The app can't know, so it
// allows for each place that she may have set off for.
import ./access
import ./route { Shows }
import ./state { State, Tour }
import ./terms { Night, Place, home }

// Each place that has been her next stop since that night, the latest first, apart from halls that
// she has removed. This starts from today's shows, and undoes one line of the history at a time.
pub fn places(db: State, tour_id: Str, tour: Tour, today: Night) -> List<Place> {
  if today < tour.terms.leaves { return [] }

  var shows = db.shows_of(tour_id)
  (last, zone) = (route.stop_before(tour.terms, shows, today).night, tour.zone())
  var found: List<Place> = [place_after(shows, last)]
  for row in db.history.all().under(tour_id).reversed() {
    shift = access.shift_in(row.value()) else continue
    if zone.to_local(shift.at).date.day_number() <= last { break }
    shift.undo(edit shows)
    next = place_after(shows, last)
    if not found.has(next) { found.push(next) }
  }

  found.filter(place => place == home or tour.halls.has(place))
}

// Unlike `route.stop_after`, this counts a show that lay beyond the date she's now due home.
fn place_after(shows: Shows, night: Night) -> Place {
  var next = Int.max_value(), place = home
  for other, hall in shows {
    if night < other < next { (next, place) = (other, hall) }
  }

  place
}
