// The invariants of the two loops in zones.stet. Each is its function's claims, for the holds so
// far. The functions write those out, since the store's rules weren't proved of `tours.update` when
// they named one of these instead.
part of zones

// The holds that a loop has yet to come to.
type Rest = SpecMap<(Text, Place), SavedHold>

spec fn is_same_change(before: Tx, after: Tx) -> Bool {
  after.now == before.now and after.user_id == before.user_id and after.role == before.role
}

// The tour's lapsed holds have become lines of the history, and nothing else has changed.
spec fn has_cleared(before: State, after: State, tour_id: Text, today: Night, rest: Rest) -> Bool {
  identical(after, State { ..before, holds: after.holds, history: after.history })
    and has_only_new_lapses(before, after, tour_id)
    and every key: (Text, Place) {
      after.holds.row(key)
        == if key.0 == tour_id and not rest.has(key) {
          before.hold_of(tour_id, key.1, today)
        } else {
          before.holds.row(key)
        }
    }
}

// Each of the tour's holds is still standing, and now lapses at midnight in the tour's zone.
spec fn has_reset(
  before: State,
  after: State,
  tour_id: Text,
  tour: Tour,
  today: Night,
  rest: Rest,
) -> Bool {
  identical(after, State { ..before, holds: after.holds })
    and after.holds.count_in(:under(tour_id)) == before.holds.count_in(:under(tour_id))
    and every key: (Text, Place) {
      if key.0 == tour_id and not rest.has(key) and before.holds.row(key) is some(hold) {
        today <= hold.last_day < tour.terms.leaves
          and after.holds.row(key)
            == SavedHold { ..hold, lapses_at: tour.midnight_after(hold.last_day) }
      } else {
        after.holds.row(key) == before.holds.row(key)
      }
    }
}
