// A tour's held nights. What a new zone does to them is in state/zones.stet, and their lines and
// limits are in state/history.stet and state/quotas.stet.
part of state

// `lapses_at` is her midnight after the last day. The row stays until its lapse has been noted.
// `since` is an id from when it was made, as a volunteer's is from when they joined.
pub data SavedHold { night: Night, last_day: Night, lapses_at: Moment, since: Text = "" }

pub data HoldIndexes { lapses: store.Due }

pub HoldIndexes is store.Indexes<(Text, Place), SavedHold> {
  fn add_keys(edit self, _key: (Text, Place), hold: SavedHold) { @lapses.add(hold.lapses_at) }
}

// A hold is over once its last day is, whether or not its lapse has been noted.
pub fn State.holds_of(self, tour_id: Str, today: Night) -> Holds {
  claim every night, hold in result {
    @hold_of(tour_id, hold.hall, today) is some(saved)
      and (saved.night, saved.last_day) == (night, hold.last_day)
  }

  claim every hall: Place {
    if @hold_of(tour_id, hall, today) is some(saved) { result.has(saved.night) }
  }

  var found = Map<Night, Hold>()
  rows = @holds.all().under(tour_id).to_map()
  for key, hold in rows {
    invariant every other, saved in rows {
      _rest.has(other) or saved.last_day < today or found.has(saved.night)
    }

    if today <= hold.last_day {
      found[hold.night] = Hold { hall: key.1, last_day: hold.last_day }
    }
  }

  found
}

pub fn State.hold_of(self, tour_id: Str, hall: Place, today: Night) -> SavedHold? {
  hold = try @holds.get((tour_id, hall))
  if today <= hold.last_day { hold } else { none }
}

fn keep_hold_rules(before: State, after: State, edit tx: saved_state.Tx) {
  State { tours, shows, holds, .. } = after

  // A hold that has lapsed is nobody's, so anyone may clear its row away.
  only_own_holds = holds.all_changes(before.holds, (key, _, row) => {
    tour = tours.get(key.0) else return false
    match (before.hold_of(key.0, key.1, tour.today(tx.now)), row) {
      (none, none) => true
      (some(was), some(now)) => before.is_performer(tx.user_id, key.0) and now.night == was.night
      else => before.speaks_for(tx.user_id, key.0, key.1)
    }
  })

  kept_own_holds = tx.keeps_rule(
    "no hall makes or ends another's hold, and only the performer changes one",
    only_own_holds,
  )
  proved require kept_own_holds

  last_days_are_in_time = holds.all_changes(before.holds, (key, _, row) => {
    hold = row else return true
    tour = tours.get(key.0) else return false
    tour.today(tx.now) <= hold.last_day < tour.terms.leaves
  })

  kept_last_days =
    tx.keeps_rule("a hold's last day is from today until before she leaves", last_days_are_in_time)
  proved require kept_last_days

  new_holds_fit = holds.all_changes(before.holds, (key, _, row) => {
    hold = row else return true
    tour = tours.get(key.0) else return false
    (id, hall, today) = (key.0, key.1, tour.today(tx.now))
    before.hold_of(id, hall, today) is not none
      or hold_rules.may_hold(
        tour,
        after.shows_of(id),
        before.holds_of(id, today),
        hall,
        hold.night,
        today,
      )
  })

  kept_new_holds = tx.keeps_rule("a new hold fits however the others turn out", new_holds_fit)
  proved require kept_new_holds

  holds_are_heeded = shows.all_changes(before.shows, (id, _, _) => {
    tour = tours.get(id) else return false
    (was, now, today) = (before.shows_of(id), after.shows_of(id), tour.today(tx.now))
    standing = before.holds_of(id, today)
    show_rules.all_missing(now, was, (night, hall) => {
      after.hold_of(id, hall, today) is none
        and (standing.is_empty()
          or standing.get(night)?.hall == hall
          or hold_rules.fits_holds(tour.terms, was, now, prospects.without(standing, hall), night))
    })
  })

  kept_heeded = tx.keeps_rule(
    "a booking ends its hall's hold, and either confirms that or fits however the others turn out",
    holds_are_heeded,
  )
  proved require kept_heeded

  set_up_keeps_holds = tours.all_changes(before.tours, (id, old_tour, new_tour) => {
    (some(was), some(now)) = (old_tour, new_tour) else return true
    (booked, standing) = (before.shows_of(id), before.holds_of(id, was.today(tx.now)))
    hold_rules.keeps_room(was, now, booked, standing)
      and (show_rules.has_same_limits(was.terms, now.terms)
        or hold_rules.spoils_no_journey(was.terms, now.terms, booked, standing))
  })

  kept_set_up =
    tx.keeps_rule("of a tour's set-up, only a driving time can spoil a hold", set_up_keeps_holds)
  proved require kept_set_up
}
