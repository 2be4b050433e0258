// The record of who booked, moved, cancelled, held and asked, which only the performer reads.
import calls
import server/backend { Tx, User }
import server/private_rows { Private }
import ../share/wording
import ./access
import ./account
import ./night_set { NightSet }
import ./route { Changes }
import ./state { Event, Happening, SavedHold, State, Tour }
import ./terms { Night, Place, date_of }

// `person` is empty for a lapse.
pub data Line { key id: Text, at: Moment, person: Text, summary: Text, reason: Text }

// `next` is what to pass as `before` for the following page, if there is one.
pub data Lines { lines: List<Line>, next: Text? }

const page_size = 50

pub spec fn has_room(db: State, user_id: Str, tour_id: Text, tour: Tour, hall: Place) -> Bool {
  db.history.count_by(it => it.performer, tour.performer_id) < 10_000
    and (user_id == tour.performer_id or db.history.count_by(it => it.hall, (tour_id, hall)) < 50)
}

pub fn is_full(db: State, tour: Tour) -> Bool {
  db.history.count_by(it => it.performer, tour.performer_id) >= state.max_history_lines
}

// A booking, a move and a new or changed hold have to pass this. A cancellation doesn't, and nor
// does confirming or releasing a hold.
pub fn check_has_room(db: State, user: User, tour_id: Text, tour: Tour, hall: Place) {
  claim if db.tours.row(tour_id)?.performer_id == tour.performer_id {
    succeeds == has_room(db, user.id, tour_id, tour, hall)
  }

  if is_full(db, tour) {
    fail calls.invalid("The performer's account is full, so no more nights can be booked or held.")
  }

  if not db.is_performer(user.id, tour_id)
      and db.history.count_by(it => it.hall, (tour_id, hall)) >= state.max_lines_by_hall {
    fail calls.invalid("This hall's night has changed too often. Ask the performer to book it.")
  }
}

pub fn record(
  edit db: State,
  edit tx: Tx,
  tour_id: Str,
  tour: Tour,
  hall: Place,
  what: Happening,
  at_risk: NightSet = NightSet {},
) {
  // An ask doesn't count toward its hall's quota.
  claim if what is :asked(_, _) {
    db.history.count_by(it => it.hall, (Text(tour_id), hall))
      == (old db).history.count_by(it => it.hall, (Text(tour_id), hall))
  }

  claim what is :asked(_, _) or state.has_no_new_ask(old db, db)

  hall_name = tour.name_of(hall)
  event = Event { at: tx.now, user_id: tx.user_id, hall, hall_name, what, at_risk }
  db.history.insert((tour_id, tx.new_id()), Private(tour.performer_id, event))
}

pub fn record_lapse(
  edit db: State,
  edit tx: Tx,
  tour_id: Str,
  tour: Tour,
  hall: Place,
  hold: SavedHold,
) {
  claim state.has_no_new_ask(old db, db)

  what = Happening.hold(:lapsed, hold.night, hold.last_day)
  event = Event { at: hold.lapses_at, user_id: "", hall, hall_name: tour.name_of(hall), what }
  db.history.insert((tour_id, tx.new_id()), Private(tour.performer_id, event))
}

// This is empty for anyone but the performer.
pub fn changes(db: State, user: User, tour_id: Str, tour: Tour) -> Changes {
  var latest = Map<Night, Moment>()
  for row in db.history.all().under(tour_id) {
    stored = row.value()
    event = access.own(user, stored) else continue
    match event.what {
      :booked(night) | :booked_instead(night, _) | :cancelled(night, _) => latest[night] = event.at
      :moved(from, to) => (latest[from], latest[to]) = (event.at, event.at)
      :hold(_, _, _) | :asked(_, _) => {}
    }
  }

  zone = tour.zone()
  Map.of(latest.map((night, at) => (night, Int(zone.to_local(at).date.day_number()))), pair => pair)
}

// `id` is that of its line of the history.
pub data Cancellation { id: Text, hall: Place, hall_name: Text, reason: Text }

// The nights that have been cancelled, and not booked since.
pub fn unfilled_cancellations(db: State, user: User, tour_id: Text) -> Map<Night, Cancellation> {
  var found = Map<Night, Cancellation>()
  for row in db.history.all().under(tour_id) {
    stored = row.value()
    event = access.own(user, stored) else continue
    match event.what {
      :cancelled(night, reason) => found[night] = Cancellation {
        id: row.key().1,
        hall: event.hall,
        hall_name: event.hall_name,
        reason,
      }
      :booked(night) | :booked_instead(night, _) | :moved(_, night) => _ = found.swap_remove(night)
      :hold(_, _, _) | :asked(_, _) => {}
    }
  }

  found
}

fn day(night: Night) -> Text { wording.day(date_of(night)) }

pub fn summary(event: Event) -> Text {
  match event.what {
    :booked(night) => "{event.hall_name} is booked for {day(night)}"
    :moved(from, to) => "{event.hall_name} has moved from {day(from)} to {day(to)}"
    :cancelled(night, _) => "{event.hall_name} on {day(night)} is cancelled"
    :booked_instead(night, held) =>
      "{event.hall_name} is booked for {day(night)}, which ends its hold on {day(held)}"
    :hold(step, night, last_day) => match step {
      :made => "{event.hall_name} holds {day(night)} until {day(last_day)}"
      :changed => "{event.hall_name}'s hold on {day(night)} now lasts until {day(last_day)}"
      :released => "{event.hall_name}'s hold on {day(night)} is released"
      :lapsed => "{event.hall_name}'s hold on {day(night)} has lapsed"
    }
    :asked(night, _) => "{event.hall_name} is asked to fill {day(night)}"
  }
}

// The newest comes first.
export query recent(user: User, db: State, tour_id: Text, before: Text?) -> Lines {
  _ = access.own_tour(db, user, tour_id)
  newest_first = db.history.all().under(tour_id).reversed()
  page = newest_first.page(before else "", page_size, (key, stored) => {
    event = try access.own(user, stored)
    some(Line {
      id: key.1,
      at: event.at,
      person: account.name_of(db, event.user_id),
      summary: summary(event),
      reason: if event.what is :cancelled(_, reason) { reason } else { "" },
    })
  })

  Lines { lines: page.items, next: page.next }
}
