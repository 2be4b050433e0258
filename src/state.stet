// What the server saves, and the rules that it follows. Rows are held in memory, and each change is
// synced to a log on disk before the reply is sent.
import time
import tzdata
import unicode
import server/members
import server/saved_state
import server/store
import ./roles { Role }
import ./terms { Night, Place, Terms, home }

// A form shows the message that follows each `where`.
pub type UserName = Text
  where not it.is_blank() and it.char_count() <= 100, "Enter a name of up to 100 characters."

pub type Title = Text
  where not it.is_blank() and it.char_count() <= 80, "Enter a name of up to 80 characters."

pub type Notes = Text where it.char_count() <= 2_000, "Keep this to 2,000 characters."

pub data Hall { name: Title }

pub data Tour {
  performer_id: Text,
  title: Title,
  notes: Notes,
  time_zone: Text,
  terms: Terms,
  halls: Map<Place, Hall> = Map(),
  last_hall: Place = home,  // A removed hall's number is never used again.
}

pub data TourIndexes { performer: store.Index<Text> }

pub TourIndexes is store.Indexes<Text, Tour> {
  fn add_keys(edit self, _id: Text, tour: Tour) { @performer.add(tour.performer_id) }
}

pub fn Tour.name_of(self, place: Place) -> Text {
  if place == home { "Home" } else { @halls.get(place)?.name else "A former hall" }
}

// The halls, in alphabetical order.
pub fn Tour.hall_numbers(self) -> List<Place> {
  @halls.keys().sorted_by(hall => unicode.name_key(@name_of(hall)))
}

// A zone that isn't known counts as UTC.
pub fn Tour.today(self, now: Moment) -> Night {
  (tzdata.load(@time_zone)?.to_local(now).date else time.date(now)).day_number()
}

pub type State {
  // By user id. Show these to others, and not email addresses.
  pub names: store.Table<Text, UserName> = store.Table(),
  pub tours: store.Table<Text, Tour, store.InMemory, TourIndexes> = store.Table(),  // by id
}

pub State is store.Tables

pub const database = saved_state.Database<State>.new()

// Users sign in with an email address that they've shown is theirs. Their session is in a cookie.
pub const store_options: saved_state.Options = saved_state.Options {
  members: members.Options {
    token_transport: :cookie,
    names: :confirmed_emails,
    // So that an admin who leaves can be removed by another. Any admin can then demote or disable
    // the rest, so say that in your README.
    top_role: Role.admin.rank(),
  },
}

pub State is saved_state.Stored {
  keeps_members = true
  keeps_jobs = true
  staff_role = Role.staff.rank()  // The lowest rank for an export that takes `Staff`.

  // This runs after every change, whichever mutation, job or sign-up made it. If a rule is broken,
  // nothing is saved. To add a rule, copy one of these, and test it in state.tests.
  fn rules(before: State, after: State, edit tx: saved_state.Tx) {
    // A new table won't compile until it's listed here. Give it a rule, or write `name: _`.
    State { names, tours } = after

    only_own_name = names.all_changes(before.names, (member_id, _, _) => member_id == tx.user_id)
    tx.guard_rule(
      "only staff can set someone else's name",
      only_own_name or tx.role >= Role.staff.rank(),
    )

    only_own_tours = tours.all_old_rows(before.tours, tour => tour.performer_id == tx.user_id)
      and tours.all_new_values(before.tours, tour => tour.performer_id, id => id == tx.user_id)
    kept_own_tours = tx.keeps_rule("only its performer sets up a tour", only_own_tours)
    proved require kept_own_tours
  }
}
