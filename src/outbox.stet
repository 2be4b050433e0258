// Finds the changes that the performer has to be told of, and queues a letter for each.
//
// A booking or a cancellation saves nothing for its letter. A full server only takes very small
// changes, and a job or even an index key beside it would leave less room for a reason. So the
// history is the outbox, and this follows it.
import json { Json }
import tasks
import server/jobs { Queue }
import server/rules
import ./access
import ./route { Journey, Shift }
import ./state { database, State }

// It only names its line of the history, so a reason is never copied out of its private row. `left`
// is the journey that a cancellation left, unless that was the last show.
pub data Letter { tour_id: Text, line_id: Text, left: Journey? }

pub Letter is Json { is_saved = true }

pub data Letters {}

pub Letters is Queue {
  name = "letters"
  Value = Letter
}

// On a full server, letters stop using the store's reserve once this many are waiting, which leaves
// it for cancellations. The rest wait in the history.
const max_in_reserve = 100

// Call this before serving. What happened before the first release that sent letters isn't news.
pub fn open() {
  if not database.state().queued_through.is_empty() { return }
  database.change(rules.no_caller(), (db, tx) => {
    tx.allow_when_full()
    db.queued_through = tx.new_id()
  })
}

// Runs until the server stops.
pub fn follow_history() {
  var seen = copy database.state().queued_through
  loop {
    found = look_after(database.state(), seen)
    for (tour_id, line_id) in found.news { queue(tour_id, line_id) }
    seen = found.newest

    // Each look goes through every tour, so a busy server's changes are taken a second at a time.
    if tasks.sleep(1s) is not :woke { return }
    more = database.watch(db => db.history.size() != found.history_size)
    if not more.key.wait_until(() => more.is_due()) { return }
  }
}

// `news` has the keys of the lines that aren't the performer's own, oldest first.
data Look { news: List<(Text, Text)>, newest: Text, history_size: Int }

// A line's id sorts after all earlier ones, whichever tour they're in.
fn look_after(db: State, seen: Text) -> Look {
  var news = List<(Text, Text)>(), newest = copy seen
  for booked in db.shows.all() {
    tour_id = booked.key()
    for row in db.history.all().under(tour_id).after((tour_id, seen)) {
      line_id = row.key().1
      if line_id > newest { newest = line_id }
      if not access.is_by_performer(row.value()) { news.push((tour_id, line_id)) }
    }
  }

  Look { news: news.sorted_by(key => key.1[..]), newest, history_size: db.history.size() }
}

fn queue(tour_id: Text, line_id: Text) {
  may_use_reserve = database.jobs().count(Letters {}) < max_in_reserve
  database.change(rules.no_caller(), (db, tx) => {
    if line_id <= db.queued_through { return }
    if may_use_reserve { tx.allow_when_full() }
    line = db.history.get((tour_id, line_id)) else panic("the history is never rewritten")
    left = journey_left(db, tour_id, line_id, access.shift_in(line))
    Letters {}.add(edit tx, line.owner, Letter { tour_id, line_id, left })
    db.queued_through = line_id
  })
}

// The book may have changed again by now, so this undoes the later lines.
fn journey_left(db: State, tour_id: Text, line_id: Text, shift: Shift?) -> Journey? {
  (some(night), none) = (shift?.from, shift?.to) else return none
  var shows = db.shows_of(tour_id)
  for row in db.history.all().under(tour_id).after((tour_id, line_id)).reversed() {
    if access.shift_in(row.value()) is some(later) { later.undo(edit shows) }
  }

  tour = db.tours.get(tour_id) else panic("a tour is never deleted")
  if shows.is_empty() { none } else { route.journey_across(tour.terms, shows, night) }
}
