// The halls that a performer hopes to visit.
import calls { Edit }
import fields
import time { Date }
import unicode
import server/backend { Now, Tx, User }
import server/private_rows { Private }
import ./access
import ./drives
import ./lapses
import ./outbox
import ./route
import ./state { Hall, State, Title, Tour }
import ./terms { Place, date_of }
import ./volunteers { Contact }

// Each hall needs a driving time to every other, so this is already 1,830 of those.
const max_halls = 60

pub data ListedHall {
  key number: Place,
  name: Title,
  night: Date?,
  on_hold: Date?,
  missing_times: Int,
  link_code: Text,
  volunteers: List<Contact>,
}

pub ListedHall is fields.Fields

export query list(user: User, db: State, now: Now, tour_id: Text) -> List<ListedHall> {
  tour = access.own_tour(db, user, tour_id)
  today = tour.today(now)
  tour.hall_numbers().map(number => ListedHall {
    number,
    name: tour.name_of(number),
    night: route.night_of(db.shows_of(tour_id), number).map(date_of),
    on_hold: db.hold_of(tour_id, number, today).map(hold => date_of(hold.night)),
    missing_times: drives.drives_from(tour, number).count(drive => drive.minutes is none),
    link_code: volunteers.link_code(db, user, tour_id, number),
    volunteers: volunteers.contacts(db, user, tour_id, number),
  })
}

export mutation add(user: User, edit db: State, edit tx: Tx, tour_id: Text, name: Title) -> Place {
  var tour = access.own_tour(db, user, tour_id)
  number = add_to(edit tour, name)
  db.tours.put(tour_id, tour)
  db.link_codes.put((tour_id, number), Private(user.id, tx.new_id()))
  number
}

// The caller saves the tour, and gives the hall a link.
pub fn add_to(edit tour: Tour, name: Title) -> Place {
  if tour.halls.size >= max_halls { fail calls.invalid("A tour can have up to 60 halls.") }

  number = tour.last_hall + 1
  check_name_is_free(tour, number, name)
  tour.last_hall = number
  tour.halls[number] = Hall { name }
  number
}

export mutation rename(
  user: User,
  edit db: State,
  tour_id: Text,
  hall: Place,
  change: Edit<Title>,
) -> Title {
  var tour = access.own_tour_with(db, user, tour_id, hall)
  name = change.over(tour.name_of(hall))
  check_name_is_free(tour, hall, name)
  tour.halls[hall] = Hall { name }
  db.tours.put(tour_id, tour)
  name
}

export mutation remove(user: User, edit db: State, edit tx: Tx, tour_id: Text, hall: Place) {
  var tour = access.own_tour_with(db, user, tour_id, hall)
  if route.night_of(db.shows_of(tour_id), hall) is not none {
    fail calls.invalid("{tour.name_of(hall)} can't be removed while it has a night.")
  }

  if db.holds_of(tour_id, tour.today(tx.now)).any((_, hold) => hold.hall == hall) {
    fail calls.invalid("{tour.name_of(hall)} can't be removed while it holds a night.")
  }

  // A lapse is news too, so it's noted first.
  lapses.note_if_lapsed(edit db, edit tx, tour_id, tour, hall)
  if outbox.has_waiting(db, tx, tour_id, hall) {
    fail calls.invalid(
      "An email about {tour.name_of(hall)} has yet to be sent to one of its volunteers. "
        + "You can wait until it has gone, or tell them yourself and remove them first."
    )
  }

  for key in db.volunteers.all().under((tour_id, hall)).keys() {
    db.volunteers.remove((tour_id, hall, key.2))
  }

  db.link_codes.remove((tour_id, hall))
  _ = tour.halls.swap_remove(hall)
  tour.terms.drives.retain((road, _) => road.0 != hall and road.1 != hall)
  db.tours.put(tour_id, tour)
}

fn check_name_is_free(tour: Tour, hall: Place, name: Str) {
  wanted = unicode.name_key(name)
  if tour.halls.any((number, other) => number != hall and unicode.name_key(other.name) == wanted) {
    fail calls.invalid("This tour already has a hall with that name.")
  }
}
