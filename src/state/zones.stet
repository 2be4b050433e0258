// A tour's time zone, which says when each of its days ends.
part of state

// A zone that isn't known counts as UTC.
pub fn Tour.zone(self) -> Zone { tzdata.load(@time_zone) else Zone.new_utc() }

pub fn Tour.today(self, now: Moment) -> Night { @zone().to_local(now).date.day_number() }

pub fn Tour.midnight_after(self, day: Night) -> Moment { @zone().start_of_day(date_of(day + 1)) }

fn keep_zone_rules(before: State, after: State, edit tx: saved_state.Tx) {
  // Another zone could bring back a night that has passed.
  zones_stay = after.tours.all_changes(before.tours, (_, old_tour, new_tour) => {
    was = old_tour else return true
    now = new_tour else return false
    now.time_zone == was.time_zone
      or (was.today(tx.now) < was.terms.leaves and now.today(tx.now) < was.terms.leaves)
  })

  kept_zones =
    tx.keeps_rule("a tour is never deleted, and keeps its time zone once it has begun", zones_stay)
  proved require kept_zones

  holds_follow_zone = after.tours.all_changes(before.tours, (id, old_tour, new_tour) => {
    (some(was), some(now)) = (old_tour, new_tour) else return true
    now.time_zone == was.time_zone or before.holds.all().under(id).to_map().all((key, hold) => {
      kept = after.hold_of(id, key.1, now.today(tx.now))
      if hold.last_day < was.today(tx.now) { return kept is none }
      kept == SavedHold { ..hold, lapses_at: now.midnight_after(hold.last_day) }
    })
  })

  kept_following = tx.keeps_rule(
    "a new time zone moves each hold's lapse, and neither ends one nor brings one back",
    holds_follow_zone,
  )
  proved require kept_following
}
