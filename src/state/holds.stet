// A tour's held nights.
part of state

// `lapses_at` is her midnight after the last day. The row stays until its lapse has been noted.
// `since` is an id from when it was made, as a volunteer's is from when they joined.
pub data SavedHold { night: Night, last_day: Night, lapses_at: Moment, since: Text = "" }

pub data HoldIndexes { lapses: store.Due }

pub HoldIndexes is store.Indexes<(Text, Place), SavedHold> {
  fn add_keys(edit self, _key: (Text, Place), hold: SavedHold) { @lapses.add(hold.lapses_at) }
}

// A hold is over once its last day is, whether or not its lapse has been noted.
pub fn State.holds_of(self, tour_id: Str, today: Night) -> Holds {
  claim every night, hold in result {
    @hold_of(tour_id, hold.hall, today) is some(saved)
      and (saved.night, saved.last_day) == (night, hold.last_day)
  }

  claim every hall: Place {
    if @hold_of(tour_id, hall, today) is some(saved) { result.has(saved.night) }
  }

  var found = Map<Night, Hold>()
  rows = @holds.all().under(tour_id).to_map()
  for key, hold in rows {
    invariant every other, saved in rows {
      _rest.has(other) or saved.last_day < today or found.has(saved.night)
    }

    if today <= hold.last_day {
      found[hold.night] = Hold { hall: key.1, last_day: hold.last_day }
    }
  }

  found
}

pub fn State.hold_of(self, tour_id: Str, hall: Place, today: Night) -> SavedHold? {
  hold = try @holds.get((tour_id, hall))
  if today <= hold.last_day { hold } else { none }
}
