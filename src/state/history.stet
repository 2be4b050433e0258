// A tour's history, which is also where asks are kept.
part of state

pub type HoldStep = made | changed | released | lapsed

// Confirming a hold is `booked`. An ask has the id of its cancellation's line, and not a copy.
pub type Happening =
  | booked(Night)
  | moved(from: Night, to: Night)
  | cancelled(night: Night, reason: Notes)
  | hold(step: HoldStep, night: Night, last_day: Night)
  | booked_instead(night: Night, of_held: Night)
  | asked(night: Night, cancellation_id: Text)

// This keeps the hall's name, so that it still makes sense if the hall is removed. Nobody makes
// a hold lapse, so that has an empty `user_id`.
pub data Event {
  at: Moment,
  user_id: Text,
  hall: Place,
  hall_name: Text,
  what: Happening,
  at_risk: NightSet = NightSet {},  // the holds that a cancellation put at risk
}

pub data HistoryIndexes {
  performer: store.Index<Text>,
  hall: store.Index<(Text, Place)>,  // the lines that count toward a hall's quota
  ask: store.Index<(Text, Place)>,   // by the cancellation's id and the hall that was asked
}

pub HistoryIndexes is store.Indexes<(Text, Text), Private<Event>> {
  fn add_keys(edit self, key: (Text, Text), row: Private<Event>) {
    @performer.add(row.owner)
    event = row.read_for_index(@hall)
    if event.what is :asked(_, cancellation_id) {
      @ask.add((cancellation_id, event.hall))
    } else {
      @hall.add((key.0, event.hall))
    }
  }
}
