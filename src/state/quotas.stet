// How much an account and a hall may save.
part of state

// Anyone can join, and tours and their history are kept for good, so an account has a quota.
pub const max_tours = 200
pub const max_history_lines = 10_000

// This keeps one hall's volunteers from using up the performer's quota.
pub const max_lines_by_hall = 50

fn keep_quota_rules(before: State, after: State, edit tx: saved_state.Tx) {
  State { tours, shows, holds, history, .. } = after

  tours_in_quota = tours.all_new_values(
    before.tours,
    tour => tour.performer_id,
    id => tours.count_by(it => it.performer, id) <= max_tours,
  )
  kept_tour_quota = tx.keeps_rule("a performer's tours stay within her quota", tours_in_quota)
  proved require kept_tour_quota

  // Each booking is only cancelled once, and each hold only ends once, so those need no limit.
  lines_in_quota = history.all_changes(before.history, (key, _, row) => {
    line = row else return true
    history.count_by(it => it.performer, line.owner) <= max_history_lines
      or after.shows_of(key.0).size < before.shows_of(key.0).size
      or holds.count_under(key.0) < before.holds.count_under(key.0)
  })

  kept_line_quota =
    tx.keeps_rule("only a cancellation or a hold's end adds to a full history", lines_in_quota)
  proved require kept_line_quota

  halls_in_quota = shows.all_changes(before.shows, (id, _, _) => {
    before.is_performer(tx.user_id, id)
      or show_rules.all_missing(after.shows_of(id), before.shows_of(id), (night, hall) => {
        before.history.count_by(it => it.hall, (id, hall)) < max_lines_by_hall
          or (tours.get(id) is some(tour)
            and before.hold_of(id, hall, tour.today(tx.now))?.night == night)
      })
  })

  kept_hall_quota = tx.keeps_rule("volunteers only book within their hall's quota", halls_in_quota)
  proved require kept_hall_quota

  holds_in_quota = holds.all_changes(before.holds, (key, _, row) => {
    row is none
      or before.is_performer(tx.user_id, key.0)
      or before.history.count_by(it => it.hall, key) < max_lines_by_hall
  })

  kept_hold_quota = tx.keeps_rule("volunteers only hold within their hall's quota", holds_in_quota)
  proved require kept_hold_quota
}
