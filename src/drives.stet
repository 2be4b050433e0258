// The driving times, which the performer enters for one place at a time.
import calls { Edit }
import server/backend { User }
import ./access
import ./state { State, Tour }
import ./terms { Minutes, Place, home }

pub data Drive { key to: Place, minutes: Minutes? }

// The drives from one place to each of the others.
pub data Signpost { key place: Place, name: Text, drives: List<Drive> }

fn places(tour: Tour) -> List<Place> { [home] + tour.hall_numbers() }

pub fn drives_from(tour: Tour, place: Place) -> List<Drive> {
  others = places(tour).filter(other => other != place)
  others.map(to => Drive { to, minutes: tour.terms.drive(place, to) })
}

export query signposts(user: User, db: State, tour_id: Text) -> List<Signpost> {
  tour = access.own_tour(db, user, tour_id)
  places(tour)
    .map(place => Signpost { place, name: tour.name_of(place), drives: drives_from(tour, place) })
}

// A longer time is saved even if a booked journey then doesn't fit, since refusing it wouldn't
// shorten the road.
export mutation save(
  user: User,
  edit db: State,
  tour_id: Text,
  place: Place,
  change: Edit<List<Drive>>,
) -> List<Drive> {
  var tour = access.own_tour(db, user, tour_id)
  known = places(tour)
  for drive in change.over(drives_from(tour, place)) {
    if not known.has(place) or not known.has(drive.to) or drive.to == place {
      fail calls.invalid("A drive has to be between two of this tour's places.")
    }

    tour.terms.set_drive(place, drive.to, drive.minutes)
  }

  db.tours.put(tour_id, tour)
  drives_from(tour, place)
}
