// Noting that a hold has lapsed, which removes its row and adds a line to the history. The hold
// ends at her midnight whether or not that has been done.
import server/backend { Tx }
import server/jobs
import ./access
import ./history
import ./state { database, State, Tour }
import ./terms { Place }

// Runs until the server stops.
pub fn watch_for_midnights() {
  jobs.when_due(database, db => db.holds.times(it => it.lapses), at_midnight)
}

fn at_midnight(edit db: State, edit tx: Tx, key: (Text, Place)) {
  tour = db.tours.get(key.0) else panic("a tour is never deleted")
  tx.allow_when_full()
  note_if_lapsed(edit db, edit tx, key.0, tour, key.1)
}

// A change that replaces or removes a hall's row calls this first, in case the watch is behind.
pub fn note_if_lapsed(edit db: State, edit tx: Tx, tour_id: Text, tour: Tour, hall: Place) {
  claim has_only_new_lapses(old db, db, tour_id)
  claim db.holds.row((tour_id, hall)) == (old db).hold_of(tour_id, hall, tour.today(old tx.now))
  claim db.holds.differs_only_at((old db).holds, (tour_id, hall))

  hold = db.holds.get((tour_id, hall)) else return
  if tour.today(tx.now) <= hold.last_day { return }

  db.holds.remove((tour_id, hall))
  history.record_lapse(edit db, edit tx, tour_id, tour, hall, hold)
}

// The history has gained one line for each of this tour's holds that has gone, and no other. That's
// how the store's rules for the history, its quota and asks are proved of a lapse.
pub spec fn has_only_new_lapses(before: State, after: State, tour_id: Text) -> Bool {
  gained = after.history.count_in(:under(tour_id)) - before.history.count_in(:under(tour_id))
  gained >= 0
    and gained == before.holds.count_in(:under(tour_id)) - after.holds.count_in(:under(tour_id))
    and (every key: (Text, Place) { gained > 0 or after.holds.row(key) == before.holds.row(key) })
    and every key: (Text, Text) {
      identical(after.history.row(key), before.history.row(key))
        or (gained > 0
          and key.0 == tour_id
          and before.history.row(key) is none
          and after.history.row(key) is some(line)
          and access.ask_in(line) is none)
    }
}
