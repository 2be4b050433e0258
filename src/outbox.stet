// Finds the changes that the performer and the volunteers have to be told of, and queues their
// letters.
//
// A booking or a cancellation saves only its line of the history. A full server only takes very
// small changes, and a job or even an index key beside it would leave less room for a reason. So
// the history is the outbox, and this follows it.
import json { Json }
import tasks
import server/jobs { Queue }
import server/private_rows { Private }
import server/rules
import server/saved_state { Tx }
import ./access
import ./route { Journey, Shift }
import ./state { database, Event, State, VolunteerKey }
import ./terms { Place }
import ./warnings

// Who a letter is for, and what it tells them about its line of the history.
pub type Kind =
  | to_performer
  | to_volunteer(user_id: Text)          // of a change to their own hall
  | warning(hall: Place, user_id: Text)  // to a volunteer, that their hall's hold is at risk

// It only names its line of the history, so a reason is never copied out of its private row. `left`
// is the journey that a cancellation left. Only hers has that, and not if it was the last show.
pub data Letter { tour_id: Text, line_id: Text, kind: Kind, left: Journey? }

// A letter as the queue saves it. Only the next two functions know this form, which is kept so that
// earlier releases and this one can send each other's letters.
pub type SavedLetter {
  tour_id: Text,
  line_id: Text,
  left: Journey?,
  volunteer_id: Text? = none,
  warned_hall: Place? = none,
}

pub SavedLetter is Json { is_saved = true }

fn Letter.saved(self) -> SavedLetter {
  claim result.letter() == self

  saved = SavedLetter { tour_id: @tour_id, line_id: @line_id, left: @left }
  match @kind {
    :to_performer => saved
    :to_volunteer(user_id) => SavedLetter { ..saved, volunteer_id: user_id }
    :warning(hall, user_id) => SavedLetter { ..saved, volunteer_id: user_id, warned_hall: hall }
  }
}

pub fn SavedLetter.letter(self) -> Letter {
  kind: Kind = match (@volunteer_id, @warned_hall) {
    (none, _) => :to_performer
    (some(user_id), none) => :to_volunteer(user_id)
    (some(user_id), some(hall)) => :warning(hall, user_id)
  }

  Letter { tour_id: @tour_id, line_id: @line_id, kind, left: @left }
}

pub data Letters {}

pub Letters is Queue {
  name = "letters"
  Value = SavedLetter
}

// On a full server, letters stop using the store's reserve once this many are waiting, which leaves
// it for cancellations. The rest wait in the history.
const max_in_reserve = 100

// Call this before serving. What happened before the first release that sent someone letters isn't
// news to them, so their mark starts from now. Hers may already be set, since her letters came in
// an earlier release than volunteers'. The mark for warnings can start from the beginning, since no
// line from before warnings has any holds in its `at_risk`.
pub fn open() {
  if not database.state().volunteer_mark.0.is_empty() { return }
  database.change(rules.no_caller(), (db, tx) => {
    tx.allow_when_full()
    if db.performer_mark.is_empty() { db.performer_mark = tx.new_id() }
    db.volunteer_mark = (tx.new_id(), "")
  })
}

// Runs until the server stops.
pub fn follow_history() {
  // A line's warnings are queued straight after its other letters, so neither of these two marks
  // has gone beyond a line that's still owed one.
  var seen: Text = min(database.state().performer_mark, database.state().volunteer_mark.0)
  loop {
    found = look_from(database.state(), seen)
    for (tour_id, line_id) in found.news {
      for kind in yet_to_queue(database.state(), tour_id, line_id) { queue(tour_id, line_id, kind) }
    }

    seen = found.newest

    // Each look goes through every tour, so a busy server's changes are taken a second at a time.
    if tasks.sleep(1s) is not :woke { return }
    more = database.watch(db => db.history.size() != found.history_size)
    if not more.key.wait_until(() => more.is_due()) { return }
  }
}

// `news` has the keys of the lines that someone has yet to be told of, oldest first.
data Look { news: List<(Text, Text)>, newest: Text, history_size: Int }

// A line's id sorts after all earlier ones, whichever tour they're in. This includes `seen` itself,
// since a crash may have left some of its letters unqueued.
fn look_from(db: State, seen: Text) -> Look {
  var news = List<(Text, Text)>(), newest = copy seen
  for tour in db.tours.all() {
    tour_id = tour.key()
    for row in db.history.all().under(tour_id).from((tour_id, seen)) {
      line_id = row.key().1
      if line_id > newest { newest = line_id }
      if not yet_to_queue(db, tour_id, line_id).is_empty() { news.push((tour_id, line_id)) }
    }
  }

  Look { news: news.sorted_by(key => key.1[..]), newest, history_size: db.history.size() }
}

// The letters about this line that haven't been queued, in the order that their marks go by.
fn yet_to_queue(db: State, tour_id: Text, line_id: Text) -> List<Kind> {
  line = db.history.get((tour_id, line_id)) else panic("the history is never rewritten")
  event = access.without_reason(line)
  var owed = List<Kind>()
  if event.user_id != line.owner { owed.push(:to_performer) }
  for id in readers(db, tour_id, line_id, line, event.hall) { owed.push(:to_volunteer(id)) }
  for hold in warnings.holds_in(db, tour_id, line_id, event) {
    for id in readers(db, tour_id, line_id, line, hold.place) {
      owed.push(:warning(hold.place, id))
    }
  }

  owed.filter(kind => not is_queued(db, line_id, kind))
}

// Those of a hall's volunteers who may be emailed about this line. If she volunteers for one of her
// own halls, the performer's letter is enough.
fn readers(
  db: State,
  tour_id: Text,
  line_id: Text,
  line: Private<Event>,
  hall: Place,
) -> List<Text> {
  by = access.without_reason(line).user_id
  keys = db.volunteers.all().under((tour_id, hall)).keys().filter(key => {
    key.2 != by and key.2 != line.owner and access.has_volunteered_since(db, key, line_id)
  })

  keys.map(key => key.2)
}

fn is_queued(db: State, line_id: Text, kind: Kind) -> Bool {
  match kind {
    :to_performer => line_id <= db.performer_mark
    :to_volunteer(user_id) => (line_id, user_id) <= db.volunteer_mark
    :warning(hall, user_id) => (line_id, hall, user_id) <= db.warning_mark
  }
}

fn mark_queued(edit db: State, line_id: Text, kind: Kind) {
  match kind {
    :to_performer => db.performer_mark = line_id
    :to_volunteer(user_id) => db.volunteer_mark = (line_id, user_id)
    :warning(hall, user_id) => db.warning_mark = (line_id, hall, user_id)
  }
}

// Each letter is a change of its own, so that a full server takes it however many there are.
fn queue(tour_id: Text, line_id: Text, kind: Kind) {
  may_use_reserve = database.jobs().count(Letters {}) < max_in_reserve
  database.change(rules.no_caller(), (db, tx) => {
    if is_queued(db, line_id, kind) { return }
    if may_use_reserve { tx.allow_when_full() }
    match kind {
      :to_performer => {
        line = db.history.get((tour_id, line_id)) else panic("the history is never rewritten")
        left = journey_left(db, tour_id, line_id, access.shift_in(line))
        Letters {}.add(edit tx, line.owner, Letter { tour_id, line_id, kind, left }.saved())
      }
      :to_volunteer(user_id) | :warning(_, user_id) =>
        Letters {}.add(edit tx, user_id, Letter { tour_id, line_id, kind, left: none }.saved())
    }

    mark_queued(edit db, line_id, kind)
  })
}

// The book may have changed again by now, so this undoes the later lines.
fn journey_left(db: State, tour_id: Text, line_id: Text, shift: Shift?) -> Journey? {
  (some(night), none) = (shift?.from, shift?.to) else return none
  var shows = db.shows_of(tour_id)
  for row in db.history.all().under(tour_id).after((tour_id, line_id)).reversed() {
    if access.shift_in(row.value()) is some(later) { later.undo(edit shows) }
  }

  tour = db.tours.get(tour_id) else panic("a tour is never deleted")
  if shows.is_empty() { none } else { route.journey_across(tour.terms, shows, night) }
}

// Whether one of the hall's volunteers is owed an email about it that the relay hasn't taken.
// This is for a hall with no hold, so a warning doesn't count, and won't be sent.
pub fn has_waiting(db: State, tx: Tx, tour_id: Text, hall: Place) -> Bool {
  for row in db.history.all().under(tour_id).from((tour_id, db.volunteer_mark.0)) {
    if access.without_reason(row.value()).hall == hall
        and yet_to_queue(db, tour_id, row.key().1).any(kind => kind is :to_volunteer(_)) {
      return true
    }
  }

  for key in db.volunteers.all().under((tour_id, hall)).keys() {
    if is_in_queue(db, tx, key) { return true }
  }

  false
}

// A queue only shows each person's first letter, so this takes theirs from a copy of it.
fn is_in_queue(db: State, tx: Tx, volunteer: VolunteerKey) -> Bool {
  (tour_id, hall, user_id) = volunteer
  var dry_run = copy tx
  while Letters {}.first_for(dry_run, user_id) is some(job) {
    letter = job.value.letter()
    if letter.kind == :to_volunteer(user_id)
        and db.history.get((tour_id, letter.line_id)) is some(line)
        and access.without_reason(line).hall == hall
        and access.has_volunteered_since(db, volunteer, letter.line_id) {
      return true
    }

    // allow(lost-edit): the real queue has to keep the letter.
    Letters {}.cancel(edit dry_run, job)
  }

  false
}
