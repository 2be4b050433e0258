// Asking a hall to fill a cancelled night. An ask is only a line of the history, which its hall's
// volunteers are emailed about as they are any other.
import calls
import time { Date }
import server/backend { Tx, User }
import ./access
import ./date_book
import ./history
import ./state { State, Tour }
import ./terms { Night, Place }
import ./vacancies
import ./whereabouts

pub type AskStatus = offered | asked | no_volunteer

// For a hall that could fill the night.
pub fn status(
  db: State,
  cancellation_id: Text,
  hall: Place,
  with_volunteers: Set<Place>,
) -> AskStatus {
  if db.history.count_by(it => it.ask, (cancellation_id, hall)) > 0 { return :asked }
  if with_volunteers.has(hall) { :offered } else { :no_volunteer }
}

// She isn't emailed about her own asks, so she doesn't count.
pub fn halls_with_volunteers(db: State, tour_id: Text, tour: Tour) -> Set<Place> {
  keys = db.volunteers.all().under(tour_id).keys()
  Set.of(keys.filter(key => key.2 != tour.performer_id).map(key => key.1))
}

export mutation ask(
  user: User,
  edit db: State,
  edit tx: Tx,
  tour_id: Text,
  hall: Place,
  date: Date,
) {
  tour = access.own_tour_with(db, user, tour_id, hall)
  (night, name) = (date.day_number(), tour.name_of(hall))
  cancelled = vacancies.unfilled_cancellations(db, user, tour_id)
  cancellation = cancelled.get(night)
    else fail calls.invalid("That night isn't waiting to be filled. Have another look.")
  if hall == cancellation.hall
      or not could_fill(db, tour_id, tour, hall, night, tour.today(tx.now)) {
    fail calls.invalid("{name} couldn't fill that night. Have another look.")
  }

  match status(db, cancellation.id, hall, halls_with_volunteers(db, tour_id, tour)) {
    :asked => fail calls.invalid("{name} has already been asked.")
    :no_volunteer => fail calls.invalid("{name} has no volunteer to email.")
    :offered => {}
  }

  if history.is_full(db, tour) {
    fail calls.invalid("Your account is full, so no more halls can be asked.")
  }

  history.record(edit db, edit tx, tour_id, tour, hall, :asked(night, cancellation.id))
}

fn could_fill(
  db: State,
  tour_id: Text,
  tour: Tour,
  hall: Place,
  night: Night,
  today: Night,
) -> Bool {
  (shows, holds) = (db.shows_of(tour_id), db.holds_of(tour_id, today))
  maybe_at = whereabouts.places(db, tour_id, tour, today)
  candidates = date_book.candidates_for(tour, shows, holds, night, today, maybe_at)
  candidates.any(candidate => candidate.hall == hall and candidate.availability is :open(_))
}
