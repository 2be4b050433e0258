// Finds the changes that the performer and the volunteers have to be told of, and queues their
// letters.
//
// A booking or a cancellation saves only its line of the history. A full server only takes very
// small changes, and a job or even an index key beside it would leave less room for a reason. So
// the history is the outbox, and this follows it.
import json { Json }
import tasks
import server/jobs { Queue }
import server/private_rows { Private }
import server/rules
import server/saved_state { Tx }
import ./access
import ./route { Journey, Shift }
import ./state { database, Event, State, VolunteerKey }
import ./terms { Place }
import ./warnings

// It only names its line of the history, so a reason is never copied out of its private row. `left`
// is the journey that a cancellation left, unless that was the last show. With no `volunteer_id`,
// it's for the performer.
pub data Letter {
  tour_id: Text,
  line_id: Text,
  left: Journey?,
  volunteer_id: Text? = none,
  warned_hall: Place? = none,  // for a warning that the line put this hall's hold at risk
}

pub Letter is Json { is_saved = true }

pub data Letters {}

pub Letters is Queue {
  name = "letters"
  Value = Letter
}

// On a full server, letters stop using the store's reserve once this many are waiting, which leaves
// it for cancellations. The rest wait in the history.
const max_in_reserve = 100

// Call this before serving. What happened before the first release that sent someone letters isn't
// news to them.
pub fn open() {
  if not database.state().told_through.0.is_empty() { return }
  database.change(rules.no_caller(), (db, tx) => {
    tx.allow_when_full()
    if db.queued_through.is_empty() { db.queued_through = tx.new_id() }
    db.told_through = (tx.new_id(), "")
  })
}

// Runs until the server stops.
pub fn follow_history() {
  var seen: Text = min(database.state().queued_through, database.state().told_through.0)
  loop {
    found = look_from(database.state(), seen)
    for (tour_id, line_id) in found.news {
      for volunteer_id in yet_to_tell(database.state(), tour_id, line_id) {
        queue(tour_id, line_id, volunteer_id)
      }

      for (hall, volunteer_id) in yet_to_warn(database.state(), tour_id, line_id) {
        queue_warning(tour_id, line_id, hall, volunteer_id)
      }
    }

    seen = found.newest

    // Each look goes through every tour, so a busy server's changes are taken a second at a time.
    if tasks.sleep(1s) is not :woke { return }
    more = database.watch(db => db.history.size() != found.history_size)
    if not more.key.wait_until(() => more.is_due()) { return }
  }
}

// `news` has the keys of the lines that someone has yet to be told of, oldest first.
data Look { news: List<(Text, Text)>, newest: Text, history_size: Int }

// A line's id sorts after all earlier ones, whichever tour they're in. This includes `seen` itself,
// since a crash may have left some of its letters unqueued.
fn look_from(db: State, seen: Text) -> Look {
  var news = List<(Text, Text)>(), newest = copy seen
  for tour in db.tours.all() {
    tour_id = tour.key()
    for row in db.history.all().under(tour_id).from((tour_id, seen)) {
      line_id = row.key().1
      if line_id > newest { newest = line_id }
      if not yet_to_tell(db, tour_id, line_id).is_empty()
          or not yet_to_warn(db, tour_id, line_id).is_empty() {
        news.push((tour_id, line_id))
      }
    }
  }

  Look { news: news.sorted_by(key => key.1[..]), newest, history_size: db.history.size() }
}

// The `volunteer_id` of each letter about this line that hasn't been queued, in order.
fn yet_to_tell(db: State, tour_id: Text, line_id: Text) -> List<Text?> {
  line = db.history.get((tour_id, line_id)) else panic("the history is never rewritten")
  event = access.without_reason(line)
  var found = List<Text?>()
  if event.user_id != line.owner { found.push(none) }
  for id in readers(db, tour_id, line_id, line, event.hall) { found.push(id) }
  found.filter(volunteer_id => not is_queued(db, line_id, volunteer_id))
}

// The hall and the volunteer of each warning about this line that hasn't been queued, in order.
fn yet_to_warn(db: State, tour_id: Text, line_id: Text) -> List<(Place, Text)> {
  line = db.history.get((tour_id, line_id)) else panic("the history is never rewritten")
  var found = List<(Place, Text)>()
  for hold in warnings.holds_in(db, tour_id, line_id, access.without_reason(line)) {
    for id in readers(db, tour_id, line_id, line, hold.place) {
      if (line_id, hold.place, id) > db.warned_through { found.push((hold.place, id)) }
    }
  }

  found
}

// Those of a hall's volunteers who may be emailed about this line. If she volunteers for one of her
// own halls, the performer's letter is enough.
fn readers(
  db: State,
  tour_id: Text,
  line_id: Text,
  line: Private<Event>,
  hall: Place,
) -> List<Text> {
  by = access.without_reason(line).user_id
  keys = db.volunteers.all().under((tour_id, hall)).keys().filter(key => {
    key.2 != by and key.2 != line.owner and access.has_volunteered_since(db, key, line_id)
  })

  keys.map(key => key.2)
}

fn is_queued(db: State, line_id: Text, volunteer_id: Text?) -> Bool {
  id = volunteer_id else return line_id <= db.queued_through
  (line_id, id) <= db.told_through
}

// Each letter is a change of its own, so that a full server takes it however many there are.
fn queue(tour_id: Text, line_id: Text, volunteer_id: Text?) {
  may_use_reserve = database.jobs().count(Letters {}) < max_in_reserve
  database.change(rules.no_caller(), (db, tx) => {
    if is_queued(db, line_id, volunteer_id) { return }
    if may_use_reserve { tx.allow_when_full() }
    if volunteer_id is some(id) {
      Letters {}.add(edit tx, id, Letter { tour_id, line_id, left: none, volunteer_id })
      db.told_through = (line_id, id)
      return
    }

    line = db.history.get((tour_id, line_id)) else panic("the history is never rewritten")
    left = journey_left(db, tour_id, line_id, access.shift_in(line))
    Letters {}.add(edit tx, line.owner, Letter { tour_id, line_id, left, volunteer_id })
    db.queued_through = line_id
  })
}

fn queue_warning(tour_id: Text, line_id: Text, hall: Place, volunteer_id: Text) {
  may_use_reserve = database.jobs().count(Letters {}) < max_in_reserve
  database.change(rules.no_caller(), (db, tx) => {
    if (line_id, hall, volunteer_id) <= db.warned_through { return }
    if may_use_reserve { tx.allow_when_full() }
    warning = Letter { tour_id, line_id, left: none, volunteer_id, warned_hall: hall }
    Letters {}.add(edit tx, volunteer_id, warning)
    db.warned_through = (line_id, hall, volunteer_id)
  })
}

// The book may have changed again by now, so this undoes the later lines.
fn journey_left(db: State, tour_id: Text, line_id: Text, shift: Shift?) -> Journey? {
  (some(night), none) = (shift?.from, shift?.to) else return none
  var shows = db.shows_of(tour_id)
  for row in db.history.all().under(tour_id).after((tour_id, line_id)).reversed() {
    if access.shift_in(row.value()) is some(later) { later.undo(edit shows) }
  }

  tour = db.tours.get(tour_id) else panic("a tour is never deleted")
  if shows.is_empty() { none } else { route.journey_across(tour.terms, shows, night) }
}

// Whether one of the hall's volunteers is owed an email about it that the relay hasn't taken.
// This is for a hall with no hold, so a warning doesn't count, and won't be sent.
pub fn has_waiting(db: State, tx: Tx, tour_id: Text, hall: Place) -> Bool {
  for row in db.history.all().under(tour_id).from((tour_id, db.told_through.0)) {
    if access.without_reason(row.value()).hall == hall
        and yet_to_tell(db, tour_id, row.key().1).any(volunteer_id => volunteer_id is not none) {
      return true
    }
  }

  for key in db.volunteers.all().under((tour_id, hall)).keys() {
    if has_queued(db, tx, key) { return true }
  }

  false
}

// A queue only shows each person's first letter, so this takes theirs from a copy of it.
fn has_queued(db: State, tx: Tx, volunteer: VolunteerKey) -> Bool {
  (tour_id, hall, user_id) = volunteer
  var dry_run = copy tx
  while Letters {}.first_for(dry_run, user_id) is some(job) {
    letter = job.value
    if letter.volunteer_id == user_id
        and letter.warned_hall is none
        and db.history.get((tour_id, letter.line_id)) is some(line)
        and access.without_reason(line).hall == hall
        and access.has_volunteered_since(db, volunteer, letter.line_id) {
      return true
    }

    // allow(lost-edit): the real queue has to keep the letter.
    Letters {}.cancel(edit dry_run, job)
  }

  false
}
