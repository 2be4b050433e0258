// What the server saves, and the rules that it follows. Rows are held in memory, and each change is
// synced to a log on disk before the reply is sent.
import time
import tzdata
import unicode
import server/members
import server/private_rows { Private }
import server/saved_state
import server/store
import ./roles { Role }
import ./terms { Night, Place, Terms, home }

// A form shows the message that follows each `where`.
pub type UserName = Text
  where not it.is_blank() and it.char_count() <= 100, "Enter a name of up to 100 characters."

pub type Title = Text
  where not it.is_blank() and it.char_count() <= 80, "Enter a name of up to 80 characters."

pub type Notes = Text where it.char_count() <= 2_000, "Keep this to 2,000 characters."

pub data Hall { name: Title }

pub data Tour {
  performer_id: Text,
  title: Title,
  notes: Notes,
  time_zone: Text,
  terms: Terms,
  halls: Map<Place, Hall> = Map(),
  last_hall: Place = home,  // A removed hall's number is never used again.
}

pub data TourIndexes { performer: store.Index<Text> }

pub TourIndexes is store.Indexes<Text, Tour> {
  fn add_keys(edit self, _id: Text, tour: Tour) { @performer.add(tour.performer_id) }
}

pub fn Tour.name_of(self, place: Place) -> Text {
  if place == home { "Home" } else { @halls.get(place)?.name else "A former hall" }
}

// The halls, in alphabetical order.
pub fn Tour.hall_numbers(self) -> List<Place> {
  @halls.keys().sorted_by(hall => unicode.name_key(@name_of(hall)))
}

// A zone that isn't known counts as UTC.
pub fn Tour.today(self, now: Moment) -> Night {
  (tzdata.load(@time_zone)?.to_local(now).date else time.date(now)).day_number()
}

// The tour's id, the hall's number and the volunteer's user id.
pub type VolunteerKey = (Text, Place, Text)

pub data Volunteer { email: Text }

pub data VolunteerIndexes { user: store.Index<Text> }

pub VolunteerIndexes is store.Indexes<VolunteerKey, Private<Volunteer>> {
  fn add_keys(edit self, key: VolunteerKey, _row: Private<Volunteer>) { @user.add(key.2) }
}

// Each private row belongs to its tour's performer.
pub type State {
  // By user id. Show these to others, and not email addresses.
  pub names: store.Table<Text, UserName> = store.Table(),
  pub tours: store.Table<Text, Tour, store.InMemory, TourIndexes> = store.Table(),  // by id

  // The code in each hall's link, by the tour's id and the hall's number.
  pub link_codes: store.Table<(Text, Place), Private<Text>> = store.Table(),
  pub volunteers: store.Table<VolunteerKey, Private<Volunteer>, store.InMemory, VolunteerIndexes> =
    store.Table(),
}

pub State is store.Tables

pub fn State.is_performer(self, user_id: Str, tour_id: Str) -> Bool {
  @tours.get(tour_id)?.performer_id == user_id
}

pub fn State.speaks_for(self, user_id: Str, tour_id: Str, hall: Place) -> Bool {
  @is_performer(user_id, tour_id) or @volunteers.has((tour_id, hall, user_id))
}

pub const database = saved_state.Database<State>.new()

// Users sign in with an email address that they've shown is theirs. Their session is in a cookie.
pub const store_options: saved_state.Options = saved_state.Options {
  members: members.Options {
    token_transport: :cookie,
    names: :confirmed_emails,
    // So that an admin who leaves can be removed by another. Any admin can then demote or disable
    // the rest, so say that in your README.
    top_role: Role.admin.rank(),
  },
}

pub State is saved_state.Stored {
  keeps_members = true
  keeps_jobs = true
  staff_role = Role.staff.rank()  // The lowest rank for an export that takes `Staff`.

  // This runs after every change, whichever mutation, job or sign-up made it. If a rule is broken,
  // nothing is saved. To add a rule, copy one of these, and test it in state.tests.
  fn rules(before: State, after: State, edit tx: saved_state.Tx) {
    // A new table won't compile until it's listed here. Give it a rule, or write `name: _`.
    State { names, tours, link_codes, volunteers } = after

    only_own_name = names.all_changes(before.names, (member_id, _, _) => member_id == tx.user_id)
    tx.guard_rule(
      "only staff can set someone else's name",
      only_own_name or tx.role >= Role.staff.rank(),
    )

    only_own_tours = tours.all_old_rows(before.tours, tour => tour.performer_id == tx.user_id)
      and tours.all_new_values(before.tours, tour => tour.performer_id, id => id == tx.user_id)
    kept_own_tours = tx.keeps_rule("only its performer sets up a tour", only_own_tours)
    proved require kept_own_tours

    only_own_links = link_codes.all_changes(before.link_codes, (key, _, _) => {
      before.is_performer(tx.user_id, key.0)
    })

    kept_own_links = tx.keeps_rule("only the performer changes a hall's link", only_own_links)
    proved require kept_own_links

    join_themselves = volunteers.all_changes(before.volunteers, (key, _, row) => {
      key.2 == tx.user_id or (row is none and before.is_performer(tx.user_id, key.0))
    })

    kept_volunteers = tx.keeps_rule(
      "volunteers add themselves, and only they or the performer remove them",
      join_themselves,
    )
    proved require kept_volunteers
  }
}
