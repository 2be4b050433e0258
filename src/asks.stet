// Asking a hall to fill a cancelled night. An ask is only a line of the history, which its hall's
// volunteers are emailed about as they are any other.
import calls
import time { Date }
import server/backend { Tx, User }
import ./access
import ./date_book
import ./history
import ./promises
import ./snapshot { Snapshot }
import ./state { State, Tour }
import ./terms { Night, Place }
import ./whereabouts

pub type AskStatus = offered | asked | no_volunteer

// For a hall that could fill the night.
pub fn status(
  db: State,
  cancellation_id: Text,
  hall: Place,
  with_volunteers: Set<Place>,
) -> AskStatus {
  if db.history.count_by(it => it.ask, (cancellation_id, hall)) > 0 { return :asked }
  if with_volunteers.has(hall) { :offered } else { :no_volunteer }
}

// She isn't emailed about her own asks, so she doesn't count.
pub fn halls_with_volunteers(db: State, tour_id: Text, tour: Tour) -> Set<Place> {
  claim every hall: Place { result.has(hall) == has_volunteer(db, tour_id, tour, hall) }

  keys = db.volunteers.all().under(tour_id).keys()
  others = keys.filter(key => key.2 != tour.performer_id)
  prove every key in others {
    db.volunteers.row((tour_id, key.1, key.2)) is not none
      and has_volunteer(db, tour_id, tour, key.1)
  }

  Set.of(others.map(key => key.1))
}

export mutation ask(
  user: User,
  edit db: State,
  edit tx: Tx,
  tour_id: Text,
  hall: Place,
  date: Date,
) {
  spec wanted = date.day_number()

  // She can ask any other hall that could fill a cancelled night, once, if it has someone to email
  // and her history has room.
  claim if (old db).tours.row(tour_id) is some(tour)
      and promises.are_within_dates(tour.terms, (old db).shows_of(tour_id)) {
    succeeds
      == (user.id == tour.performer_id
        and history.unfilled_cancellations(old db, user, tour_id).get(wanted) is some(freed)
        and hall != freed.hall
        and may_fill(old db, tour_id, tour, hall, wanted, tour.today(old tx.now))
        and (old db).history.count_by(it => it.ask, (freed.id, hall)) == 0
        and has_volunteer(old db, tour_id, tour, hall)
        and (old db).history.count_by(it => it.performer, user.id) < 10_000)
  }

  // It changes nothing but the history, and uses none of the hall's share of that.
  claim identical(db, State { ..old db, history: db.history })
  claim db.history.count_by(it => it.hall, (tour_id, hall))
    == (old db).history.count_by(it => it.hall, (tour_id, hall))

  // Any new line is about this hall and night, so no other hall's volunteers are emailed. It's
  // also left out when the places where she may be are worked out.
  claim every key: (Text, Text) {
    if (old db).history.row(key) is none and db.history.row(key) is some(line) {
      event = access.without_reason(line)
      key.0 == tour_id
        and event.hall == hall
        and event.what is :asked(asked_for, _)
        and asked_for == wanted
        and access.shift_in(line) is none
    }
  }

  tour = access.own_tour_with(db, user, tour_id, hall)
  (night, name) = (date.day_number(), tour.name_of(hall))
  cancelled = history.unfilled_cancellations(db, user, tour_id)
  cancellation = cancelled.get(night)
    else fail calls.invalid("That night isn't waiting to be filled. Have another look.")
  if hall == cancellation.hall or not could_fill(Snapshot(db, tour_id, tour, tx.now), hall, night) {
    fail calls.invalid("{name} couldn't fill that night. Have another look.")
  }

  match status(db, cancellation.id, hall, halls_with_volunteers(db, tour_id, tour)) {
    :asked => fail calls.invalid("{name} has already been asked.")
    :no_volunteer => fail calls.invalid("{name} has no volunteer to email.")
    :offered => {}
  }

  if history.is_full(db, tour) {
    fail calls.invalid("Your account is full, so no more halls can be asked.")
  }

  history.record(edit db, edit tx, tour_id, tour, hall, :asked(night, cancellation.id))
}

fn could_fill(snapshot: Snapshot, hall: Place, night: Night) -> Bool {
  claim if snapshot.is_within_dates() {
    result == (snapshot.is_waiting(hall) and snapshot.may_have(hall, night))
  }

  candidates = date_book.candidates_for(snapshot, night)
  candidates.any(candidate => candidate.hall == hall and candidate.availability is :open(_))
}

// This reads the store for itself, so that a slip in a Snapshot can't change it too.
spec fn may_fill(
  db: State,
  tour_id: Text,
  tour: Tour,
  hall: Place,
  night: Night,
  today: Night,
) -> Bool {
  (shows, holds) = (db.shows_of(tour_id), db.holds_of(tour_id, today))
  maybe_at = whereabouts.places(db, tour_id, tour, today)
  tour.halls.has(hall)
    and promises.is_waiting(shows, holds, hall)
    and promises.may_have(tour.terms, shows, holds, hall, night, today, maybe_at)
}

spec fn has_volunteer(db: State, tour_id: Text, tour: Tour, hall: Place) -> Bool {
  any user_id: Text {
    user_id != tour.performer_id and db.volunteers.row((tour_id, hall, user_id)) is not none
  }
}
