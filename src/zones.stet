// Changing a tour's time zone, for `tours.update`.
import calls
import tzdata
import server/backend { Tx }
import ../share/wording
import ./lapses { has_only_new_lapses }
import ./reasons
import ./route { Stop }
import ./state { SavedHold, State, Tour }
import ./terms { Night, Place, date_of }

part zone_proofs

pub type ZoneName = Text where it.size <= 64

pub fn shown(tour: Tour) -> ZoneName {
  if tzdata.load(tour.time_zone) is none { "UTC" } else { tour.time_zone }
}

// A saved zone that isn't known is shown as UTC, so getting that back isn't a change. Any other has
// to be one that's listed, or a slip would move her midnight to UTC's without a word.
pub fn chosen(saved: Tour, wanted: ZoneName?) -> Text {
  if wanted == shown(saved) { return saved.time_zone }
  if wanted is some(name) and tzdata.load(name) is not none { return name }
  fail calls.invalid("Choose a time zone from the list.", field: "time_zone")
}

pub fn check_has_not_begun(saved: Tour, tour: Tour, now: Moment) {
  if max(saved.today(now), tour.today(now)) >= min(saved.terms.leaves, tour.terms.leaves) {
    why = "The time zone can't be changed once the tour has begun, in either zone."
    fail calls.invalid(why, field: "time_zone")
  }
}

// Call this with the old zone. A lapsed hold's last day may not be over in the new one, so it would
// come back if its row were left.
pub fn clear_lapsed_holds(edit db: State, edit tx: Tx, tour_id: Text, tour: Tour) {
  claim tx.now == old tx.now and tx.user_id == old tx.user_id and tx.role == old tx.role
  claim identical(db, State { ..old db, holds: db.holds, history: db.history })
  claim has_only_new_lapses(old db, db, tour_id)
  claim every key: (Text, Place) {
    db.holds.row(key)
      == if key.0 == tour_id {
        (old db).hold_of(tour_id, key.1, tour.today(old tx.now))
      } else {
        (old db).holds.row(key)
      }
  }

  today = tour.today(tx.now)
  rows = db.holds.all().under(tour_id).to_map()
  for key, hold in rows {
    invariant is_same_change(old tx, tx) and has_cleared(old db, db, tour_id, today, _rest)

    if today <= hold.last_day { continue }
    prove key == (tour_id, key.1)
    lapses.note_if_lapsed(edit db, edit tx, tour_id, tour, key.1)
  }
}

// Has each hold lapse at midnight in the tour's new zone, or refuses if that has passed.
pub fn reset_midnights(edit db: State, tour_id: Text, tour: Tour, today: Night) {
  claim identical(db, State { ..old db, holds: db.holds })
  claim db.holds.count_in(:under(tour_id)) == (old db).holds.count_in(:under(tour_id))
  claim if succeeds {
    every key: (Text, Place) {
      if key.0 == tour_id and (old db).holds.row(key) is some(hold) {
        today <= hold.last_day < tour.terms.leaves
          and db.holds.row(key)
            == SavedHold { ..hold, lapses_at: tour.midnight_after(hold.last_day) }
      } else {
        db.holds.row(key) == (old db).holds.row(key)
      }
    }
  }

  rows = db.holds.all().under(tour_id).to_map()
  for key, hold in rows {
    invariant has_reset(old db, db, tour_id, tour, today, _rest)

    check_still_stands(tour, key.1, hold, today)
    db.holds.put(key, SavedHold { ..hold, lapses_at: tour.midnight_after(hold.last_day) })
  }
}

fn check_still_stands(tour: Tour, hall: Place, hold: SavedHold, today: Night) {
  if hold.last_day >= tour.terms.leaves { panic("a hold's last day is before she leaves") }
  if hold.last_day < today {
    name = reasons.hold_on(tour, Stop { night: hold.night, place: hall })
    day = wording.day(date_of(hold.last_day))
    why = "{name} lasts until {day}, which is already over in that time zone."
    fail calls.invalid(why, field: "time_zone")
  }
}
