// Who may see and do what. Queries and mutations get their rows from these functions, and don't
// test the user themselves.
import calls
import server/backend { User }
import ./state { State, Tour }
import ./terms { Place }

// The tours that the user performs, by id.
pub fn own_tours(db: State, user: User) -> Map<Text, Tour> {
  db.tours.all_with_key(it => it.performer, user.id).to_map()
}

pub fn own_tour(db: State, user: User, tour_id: Str) -> Tour {
  if db.tours.get(tour_id) is some(tour) and tour.performer_id == user.id { return tour }
  fail calls.not_found("That isn't one of your tours.")
}

// The same, for a change to one of the tour's halls.
pub fn own_tour_with(db: State, user: User, tour_id: Str, hall: Place) -> Tour {
  tour = own_tour(db, user, tour_id)
  if not tour.halls.has(hall) { fail calls.not_found("That hall is no longer on the tour.") }
  tour
}
