// A tour's booked nights. How they have to fit the holds is in state/holds.stet, and their lines
// and limits are in state/history.stet and state/quotas.stet.
part of state

pub fn State.shows_of(self, tour_id: Str) -> Shows { @shows.get(tour_id) else Map() }

fn keep_show_rules(before: State, after: State, edit tx: saved_state.Tx) {
  State { tours, shows, .. } = after

  only_own_nights = shows.all_changes(before.shows, (id, _, _) => {
    (was, now) = (before.shows_of(id), after.shows_of(id))
    show_rules.all_missing(was, now, (_, hall) => before.speaks_for(tx.user_id, id, hall))
      and show_rules.all_missing(now, was, (_, hall) => before.speaks_for(tx.user_id, id, hall))
  })

  kept_own_nights = tx.keeps_rule("no hall changes another's night", only_own_nights)
  proved require kept_own_nights

  past_is_kept = shows.all_changes(before.shows, (id, _, _) => {
    tour = tours.get(id) else return false
    show_rules.keeps_the_past(before.shows_of(id), after.shows_of(id), tour.today(tx.now))
  })

  kept_past = tx.keeps_rule("a night that has passed is never changed", past_is_kept)
  proved require kept_past

  journeys_fit = shows.all_changes(before.shows, (id, _, _) => {
    tour = tours.get(id) else return false
    (was, now) = (before.shows_of(id), after.shows_of(id))
    show_rules.only_cancels(was, now)
      or show_rules.new_journeys_fit(tour.terms, was, now, tour.today(tx.now))
  })

  kept_journeys = tx.keeps_rule("each journey that a booking or a move makes fits", journeys_fit)
  proved require kept_journeys

  next_stops_fit = shows.all_changes(before.shows, (id, _, _) => {
    tour = tours.get(id) else return false
    (was, now, today) = (before.shows_of(id), after.shows_of(id), tour.today(tx.now))
    if show_rules.only_cancels(was, now) { return true }
    maybe_at = whereabouts.places(before, id, tour, today)
    show_rules.next_stop_fits(tour.terms, was, now, today, maybe_at)
  })

  kept_next_stops =
    tx.keeps_rule("she can reach a new next stop from wherever she may be", next_stops_fit)
  proved require kept_next_stops

  // A corrected driving time may spoil one, since refusing it wouldn't shorten the road.
  limits_fit = tours.all_changes(before.tours, (id, old_tour, new_tour) => {
    (some(was), some(now)) = (old_tour, new_tour) else return true
    show_rules.has_same_limits(was.terms, now.terms)
      or show_rules.spoils_no_journey(was.terms, now.terms, after.shows_of(id))
  })

  kept_limits = tx.keeps_rule("new dates or limits never spoil a journey that fits", limits_fit)
  proved require kept_limits
}

// These are true of every saved show, so they're also tested when a new release starts.
fn check_show_invariants(before: State, after: State, edit checks: saved_state.Checks) {
  checks.guard_rule(
    "every show is at one of the tour's halls, on a night that's offered",
    changed_tours_pass(before, after, show_rules.are_on_tour),
  )
  checks.guard_rule(
    "there are never too many shows in a row",
    changed_tours_pass(before, after, show_rules.keep_run_limit),
  )
  checks.guard_rule(
    "a hall has one night at most",
    changed_tours_pass(before, after, (_, shows) => show_rules.have_a_hall_each(shows)),
  )
}

fn State.has_valid_shows(self) -> Bool {
  claim if result { @is_valid() }

  @shows.all().to_map().all((id, shows) => {
    tour = @tours.get(id) else return shows.is_empty()
    show_rules.are_on_tour(tour, shows)
      and show_rules.keep_run_limit(tour, shows)
      and show_rules.have_a_hall_each(shows)
  })
}

pub spec fn State.is_valid(self) -> Bool {
  every id: Text {
    if @shows.row(id) is some(shows) and not shows.is_empty() {
      @tours.row(id) is some(tour) and promises.are_in_order(tour, shows)
    }
  }
}

pub proof fn new_state_is_valid() { claim State {}.is_valid() }

// A rule about a tour and its shows can be broken by a change to either.
fn changed_tours_pass(before: State, after: State, passes: fn(Tour, Shows) -> Bool) -> Bool {
  after.tours.all_changes(before.tours, (id, _, _) => tour_passes(after, id, passes))
    and after.shows.all_changes(before.shows, (id, _, _) => tour_passes(after, id, passes))
}

fn tour_passes(db: State, tour_id: Str, passes: fn(Tour, Shows) -> Bool) -> Bool {
  shows = db.shows_of(tour_id)
  if db.tours.get(tour_id) is some(tour) { passes(tour, shows) } else { shows.is_empty() }
}
