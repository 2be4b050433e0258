// Who may see and do what. Queries and mutations get their rows from these functions, and don't
// test the user themselves.
import server/backend { User }
import ./state { State, Tour }

// The tours that the user performs, by id.
pub fn own_tours(db: State, user: User) -> Map<Text, Tour> {
  db.tours.all_with_key(it => it.performer, user.id).to_map()
}
