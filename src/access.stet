// Who may see and do what. Queries and mutations get their rows from these functions, and don't
// test the user themselves.
import calls
import sha256
import server/backend { User }
import server/private_rows { Private }
import ./route { Shift }
import ./state { Event, State, Tour, VolunteerKey }
import ./terms { Place }

// The tours that the user performs, by id.
pub fn own_tours(db: State, user: User) -> Map<Text, Tour> {
  db.tours.all_with_key(it => it.performer, user.id).to_map()
}

pub fn own_tour(db: State, user: User, tour_id: Str) -> Tour {
  if db.tours.get(tour_id) is some(tour) and tour.performer_id == user.id { return tour }
  fail calls.not_found("That isn't one of your tours.")
}

// The same, for a change to one of the tour's halls.
pub fn own_tour_with(db: State, user: User, tour_id: Str, hall: Place) -> Tour {
  tour = own_tour(db, user, tour_id)
  if not tour.halls.has(hall) { fail calls.not_found("That hall is no longer on the tour.") }
  tour
}

// The tour, for its performer or for one of this hall's volunteers.
pub fn tour_for_hall(db: State, user: User, tour_id: Str, hall: Place) -> Tour {
  if db.speaks_for(user.id, tour_id, hall)
      and db.tours.get(tour_id) is some(tour)
      and tour.halls.has(hall) {
    return tour
  }

  fail calls.not_found("That isn't one of your halls.")
}

// The tour, for someone who has this hall's link.
pub fn tour_by_link(db: State, tour_id: Str, hall: Place, code: Str) -> Tour {
  if opens_link(db, tour_id, hall, code) and db.tours.get(tour_id) is some(tour) { return tour }
  fail calls.not_found("That link no longer works. Ask the performer for a new one.")
}

pub fn opens_link(db: State, tour_id: Str, hall: Place, code: Str) -> Bool {
  stored = db.link_codes.get((tour_id, hall)) else return false
  stored.read(private_rows.read_as(stored.owner)) is some(saved)
    and sha256.constant_time_eq(saved.bytes, code.bytes)
}

// The tour and the number of each hall that the user volunteers for.
pub fn own_halls(db: State, user: User) -> List<(Text, Place)> {
  claim every hall in result { db.volunteers.row((hall.0, hall.1, user.id)) is not none }

  db.volunteers.all_with_key(it => it.user, user.id).keys().map(key => (key.0, key.1))
}

pub fn is_volunteer(db: State, user: User, tour_id: Str, hall: Place) -> Bool {
  db.volunteers.has((tour_id, hall, user.id))
}

pub fn check_is_volunteer(db: State, user: User, tour_id: Str, hall: Place) {
  if not is_volunteer(db, user, tour_id, hall) {
    fail calls.not_found("That isn't one of your halls.")
  }
}

// Returns none if the row is someone else's.
pub fn own<T>(user: User, stored: Private<T>) -> read T? {
  from stored

  claim if result is not none { stored.owner == user.id }

  stored.read(private_rows.read_as(user.id))
}

// The part of a line of the history that volunteers could have watched on their calendars. It
// leaves out who made the change, and why. It's none for a hold or an ask, which move no show.
pub fn shift_in(stored: Private<Event>) -> Shift? {
  event = stored.read(private_rows.read_as(stored.owner)) else panic("its owner can read it")
  match event.what {
    :booked(night) | :booked_instead(night, _) => Shift {
      at: event.at,
      hall: event.hall,
      from: none,
      to: night,
    }
    :moved(from, to) => Shift { at: event.at, hall: event.hall, from, to }
    :cancelled(night, _) => Shift { at: event.at, hall: event.hall, from: night, to: none }
    :hold(_, _, _) | :asked(_, _) => none
  }
}

// A line of the history, as its hall's volunteers are told of it.
pub fn without_reason(stored: Private<Event>) -> Event {
  event = stored.read(private_rows.read_as(stored.owner)) else panic("its owner can read it")
  what = if event.what is :cancelled(night, _) { :cancelled(night, "") } else { event.what }
  Event { ..event, what }
}

// The cancellation's id and the hall that was asked, if this line of the history is an ask.
pub fn ask_in(stored: Private<Event>) -> (Text, Place)? {
  event = without_reason(stored)
  if event.what is :asked(_, cancellation_id) { (cancellation_id, event.hall) } else { none }
}

// Whether they're a volunteer, and have been since before this line of the history.
pub fn has_volunteered_since(db: State, key: VolunteerKey, line_id: Str) -> Bool {
  stored = db.volunteers.get(key) else return false
  stored.read(private_rows.read_as(stored.owner)) is some(volunteer) and volunteer.since < line_id
}
