// How volunteers come to book for a hall. The performer sends them its link, and they join by it.
import server/backend { Tx, User }
import server/private_rows { Private }
import server/saved_state
import ./access
import ./account
import ./state { State, Volunteer }
import ./terms { Place }
import ./tours { Details }

pub data Contact { key user_id: Text, name: Text, email: Text }

pub data Invitation { performer: Text, hall: Text, tour: Details }

// This is empty for anyone but the performer.
pub fn contacts(db: State, user: User, tour_id: Str, hall: Place) -> List<Contact> {
  var found = List<Contact>()
  for row in db.volunteers.all().under((Text(tour_id), hall)) {
    (user_id, stored) = (row.key().2, row.value())
    email = access.own(user, stored)?.email else continue
    found.push(Contact { user_id, name: account.name_of(db, user_id), email })
  }

  found
}

// This is empty for anyone but the performer.
pub fn link_code(db: State, user: User, tour_id: Str, hall: Place) -> Text {
  stored = db.link_codes.get((tour_id, hall)) else return ""
  access.own(user, stored) else ""
}

export query invitation(
  _user: User,
  db: State,
  tour_id: Text,
  hall: Place,
  code: Text,
) -> Invitation {
  tour = access.tour_by_link(db, tour_id, hall, code)
  Invitation {
    performer: account.name_of(db, tour.performer_id),
    hall: tour.name_of(hall),
    tour: tours.details_of(tour),
  }
}

export mutation join(
  user: User,
  edit db: State,
  edit tx: Tx,
  tour_id: Text,
  hall: Place,
  code: Text,
) {
  tour = access.tour_by_link(db, tour_id, hall, code)
  email = tx.members.get(user.id)?.name else ""
  if db.volunteers.has((tour_id, hall, user.id)) { return }
  volunteer = Volunteer { email, since: tx.new_id() }
  db.volunteers.put((tour_id, hall, user.id), Private(tour.performer_id, volunteer))
}

// The old link stops working, and those who have joined stay.
export mutation replace_link(user: User, edit db: State, edit tx: Tx, tour_id: Text, hall: Place) {
  // She has to be able to shut someone out, even on a full server.
  claim if succeeds { saved_state.Tx.allow_when_full called }

  _ = access.own_tour_with(db, user, tour_id, hall)
  tx.allow_when_full()
  db.link_codes.put((tour_id, hall), Private(user.id, tx.new_id()))
}

// This replaces the link too, or they could just join again.
export mutation remove(
  user: User,
  edit db: State,
  edit tx: Tx,
  tour_id: Text,
  hall: Place,
  user_id: Text,
) {
  replace_link(user, edit db, edit tx, tour_id, hall)
  db.volunteers.remove((tour_id, hall, user_id))
}

// Unlike being removed, this leaves the hall's link as it is.
export mutation leave(user: User, edit db: State, edit tx: Tx, tour_id: Text, hall: Place) {
  // A volunteer can always leave, even on a full server, and that changes nothing else.
  claim succeeds == ((old db).volunteers.row((tour_id, hall, user.id)) is not none)
  claim if succeeds { db.volunteers.row((tour_id, hall, user.id)) is none }
  claim if succeeds { saved_state.Tx.allow_when_full called }
  claim db.volunteers.differs_only_at((old db).volunteers, (tour_id, hall, user.id))
  claim identical(db, State { ..old db, volunteers: db.volunteers })

  access.check_is_volunteer(db, user, tour_id, hall)
  tx.allow_when_full()
  db.volunteers.remove((tour_id, hall, user.id))
}
