// A tour's history, which is also where asks are kept.
part of state

pub type HoldStep = made | changed | released | lapsed

// Confirming a hold is `booked`. An ask has the id of its cancellation's line, and not a copy.
pub type Happening =
  | booked(Night)
  | moved(from: Night, to: Night)
  | cancelled(night: Night, reason: Notes)
  | hold(step: HoldStep, night: Night, last_day: Night)
  | booked_instead(night: Night, of_held: Night)
  | asked(night: Night, cancellation_id: Text)

// This keeps the hall's name, so that it still makes sense if the hall is removed. Nobody makes
// a hold lapse, so that has an empty `user_id`.
pub data Event {
  at: Moment,
  user_id: Text,
  hall: Place,
  hall_name: Text,
  what: Happening,
  at_risk: NightSet = NightSet {},  // the holds that a cancellation put at risk
}

pub data HistoryIndexes {
  performer: store.Index<Text>,
  hall: store.Index<(Text, Place)>,  // the lines that count toward a hall's quota
  ask: store.Index<(Text, Place)>,   // by the cancellation's id and the hall that was asked
}

pub HistoryIndexes is store.Indexes<(Text, Text), Private<Event>> {
  fn add_keys(edit self, key: (Text, Text), row: Private<Event>) {
    @performer.add(row.owner)
    event = row.read_for_index(@hall)
    if event.what is :asked(_, cancellation_id) {
      @ask.add((cancellation_id, event.hall))
    } else {
      @hall.add((key.0, event.hall))
    }
  }
}

fn keep_history_rules(before: State, after: State, edit tx: saved_state.Tx) {
  State { tours, shows, holds, history, .. } = after

  history_is_fixed = history.all_old_rows(before.history, _ => false)
  kept_history = tx.keeps_rule("the history is never rewritten", history_is_fixed)
  proved require kept_history

  // The notices, and the day on which she learned of each journey, are read from the history.
  is_recorded = shows.all_changes(
    before.shows,
    (id, _, _) => history.count_under(id) > before.history.count_under(id),
  )
  kept_record = tx.keeps_rule("each change to a tour's shows is in its history", is_recorded)
  proved require kept_record

  // A new time zone only changes the moment at which a hold lapses.
  holds_are_recorded = holds.all_changes(before.holds, (key, was, now) => {
    history.count_under(key.0) > before.history.count_under(key.0)
      or (tours.get(key.0)?.time_zone != before.tours.get(key.0)?.time_zone
        and (was?.night, was?.last_day) == (now?.night, now?.last_day))
  })

  kept_hold_record = tx.keeps_rule("each change to a hold is in the history", holds_are_recorded)
  proved require kept_hold_record
}

// The two rules for asks look at every new line of the history. So to prove them, the functions
// that add lines in history.stet claim this of every other kind.
pub spec fn has_no_new_ask(before: State, after: State) -> Bool {
  every key: (Text, Text) {
    if after.history.row(key) is some(line) and access.ask_in(line) is not none {
      identical(before.history.row(key), after.history.row(key))
    }
  }
}

fn keep_ask_rules(before: State, after: State, edit tx: saved_state.Tx) {
  State { tours, shows, holds, history, .. } = after

  only_her_asks = history.all_changes(before.history, (key, _, row) => {
    ask = access.ask_in(row else return true) else return true
    before.is_performer(tx.user_id, key.0) and history.count_by(it => it.ask, ask) <= 1
  })

  kept_her_asks =
    tx.keeps_rule("only the performer asks a hall, and once for each cancellation", only_her_asks)
  proved require kept_her_asks

  asks_change_nothing = history.all_changes(before.history, (_, _, row) => {
    access.ask_in(row else return true) is none
      or (tours.all_changes(before.tours, (_, _, _) => false)
        and shows.all_changes(before.shows, (_, _, _) => false)
        and holds.all_changes(before.holds, (_, _, _) => false))
  })

  kept_unchanged = tx.keeps_rule("an ask changes no night, hold or set-up", asks_change_nothing)
  proved require kept_unchanged
}
