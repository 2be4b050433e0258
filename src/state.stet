// What the server saves, and the rules that it follows. Rows are held in memory, and each change is
// synced to a log on disk before the reply is sent. Each subject has a part of its own, in state/.
import tzdata
import unicode
import zone { Zone }
import server/members
import server/private_rows { Private }
import server/saved_state
import server/store
import ./access
import ./hold_rules
import ./night_set { NightSet }
import ./promises
import ./prospects { Hold, Holds }
import ./roles { Role }
import ./route { Shows }
import ./show_rules
import ./terms { Night, Place, Terms, date_of, home }
import ./whereabouts

part state/tours, state/zones, state/overlaps, state/volunteers
part state/shows, state/holds, state/history, state/quotas

// A form shows the message that follows each `where`.
pub type UserName = Text
  where not it.is_blank() and it.char_count() <= 100, "Enter a name of up to 100 characters."

// Each private row belongs to its tour's performer.
pub type State {
  // By user id. Show these to others, and not email addresses.
  pub names: store.Table<Text, UserName> = store.Table(),
  pub tours: store.Table<Text, Tour, store.InMemory, TourIndexes> = store.Table(),  // by id
  pub shows: store.Table<Text, Shows> = store.Table(),  // by the tour's id

  // By the tour's id and the hall's number. Each has its own row, so that ending one is a change
  // that's small enough for a full server.
  pub holds: store.Table<(Text, Place), SavedHold, store.InMemory, HoldIndexes> = store.Table(),

  // By the tour's id and then the event's, so oldest first.
  pub history: store.Table<(Text, Text), Private<Event>, store.InMemory, HistoryIndexes> =
    store.Table(),

  // The code in each hall's link, by the tour's id and the hall's number.
  pub link_codes: store.Table<(Text, Place), Private<Text>> = store.Table(),
  pub volunteers: store.Table<VolunteerKey, Private<Volunteer>, store.InMemory, VolunteerIndexes> =
    store.Table(),

  // Each kind of letter is queued in order, and has a mark at the last one that was. Hers go by the
  // line's id, and volunteers' by that and their own. Warnings have the hold's hall in between.
  pub performer_mark: Text = "",
  pub volunteer_mark: (Text, Text) = ("", ""),
  pub warning_mark: (Text, Place, Text) = ("", home, ""),
}

pub State is store.Tables {
  performer_mark as "queued_through"
  volunteer_mark as "told_through"
  warning_mark as "warned_through"
}

pub const database = saved_state.Database<State>.new()

// Users sign in with an email address that they've shown is theirs. Their session is in a cookie.
pub const store_options: saved_state.Options = saved_state.Options {
  members: members.Options {
    token_transport: :cookie,
    names: :confirmed_emails,
    // So that an admin who leaves can be removed by another. Any admin can then demote or disable
    // the rest.
    top_role: Role.admin.rank(),
  },
  // Each mutation's reply is kept on the disk for a day, and may have a tour's notes in it.
  max_idempotency_keys_per_caller: 10_000,
}

pub State is saved_state.Stored {
  keeps_members = true
  keeps_jobs = true
  staff_role = Role.staff.rank()  // The lowest rank for an export that takes `Staff`.

  // This runs after every change, whichever mutation, job or sign-up made it. If a rule is broken,
  // nothing is saved. To add a rule, copy one of these, and test it in state.tests.
  fn rules(before: State, after: State, edit tx: saved_state.Tx) {
    // A new table won't compile until it's listed here. Give it a rule, or write `name: _`.
    State {
      names,
      tours,
      shows,
      holds,
      history,
      link_codes,
      volunteers,
      performer_mark: _,
      volunteer_mark: _,
      warning_mark: _,
    } = after

    only_own_name = names.all_changes(before.names, (member_id, _, _) => member_id == tx.user_id)
    tx.guard_rule(
      "only staff can set someone else's name",
      only_own_name or tx.role >= Role.staff.rank(),
    )

    only_own_tours = tours.all_old_rows(before.tours, tour => tour.performer_id == tx.user_id)
      and tours.all_new_values(before.tours, tour => tour.performer_id, id => id == tx.user_id)
    kept_own_tours = tx.keeps_rule("only its performer sets up a tour", only_own_tours)
    proved require kept_own_tours

    // Another zone could bring back a night that has passed.
    zones_stay = tours.all_changes(before.tours, (_, old_tour, new_tour) => {
      was = old_tour else return true
      now = new_tour else return false
      now.time_zone == was.time_zone
        or (was.today(tx.now) < was.terms.leaves and now.today(tx.now) < was.terms.leaves)
    })

    kept_zones = tx.keeps_rule(
      "a tour is never deleted, and keeps its time zone once it has begun",
      zones_stay,
    )
    proved require kept_zones

    holds_follow_zone = tours.all_changes(before.tours, (id, old_tour, new_tour) => {
      (some(was), some(now)) = (old_tour, new_tour) else return true
      now.time_zone == was.time_zone or before.holds.all().under(id).to_map().all((key, hold) => {
        kept = after.hold_of(id, key.1, now.today(tx.now))
        if hold.last_day < was.today(tx.now) { return kept is none }
        kept == SavedHold { ..hold, lapses_at: now.midnight_after(hold.last_day) }
      })
    })

    kept_following = tx.keeps_rule(
      "a new time zone moves each hold's lapse, and neither ends one nor brings one back",
      holds_follow_zone,
    )
    proved require kept_following

    only_own_links = link_codes.all_changes(before.link_codes, (key, _, _) => {
      after.is_performer(tx.user_id, key.0)
    })

    kept_own_links = tx.keeps_rule("only the performer changes a hall's link", only_own_links)
    proved require kept_own_links

    join_themselves = volunteers.all_changes(before.volunteers, (key, _, row) => {
      key.2 == tx.user_id or (row is none and before.is_performer(tx.user_id, key.0))
    })

    kept_volunteers = tx.keeps_rule(
      "volunteers add themselves, and only they or the performer remove them",
      join_themselves,
    )
    proved require kept_volunteers

    history_is_fixed = history.all_old_rows(before.history, _ => false)
    kept_history = tx.keeps_rule("the history is never rewritten", history_is_fixed)
    proved require kept_history

    // The notices, and the day on which she learned of each journey, are read from the history.
    is_recorded = shows.all_changes(
      before.shows,
      (id, _, _) => history.count_under(id) > before.history.count_under(id),
    )
    kept_record = tx.keeps_rule("each change to a tour's shows is in its history", is_recorded)
    proved require kept_record

    only_own_nights = shows.all_changes(before.shows, (id, _, _) => {
      (was, now) = (before.shows_of(id), after.shows_of(id))
      show_rules.all_missing(was, now, (_, hall) => before.speaks_for(tx.user_id, id, hall))
        and show_rules.all_missing(now, was, (_, hall) => before.speaks_for(tx.user_id, id, hall))
    })

    kept_own_nights = tx.keeps_rule("no hall changes another's night", only_own_nights)
    proved require kept_own_nights

    past_is_kept = shows.all_changes(before.shows, (id, _, _) => {
      tour = tours.get(id) else return false
      show_rules.keeps_the_past(before.shows_of(id), after.shows_of(id), tour.today(tx.now))
    })

    kept_past = tx.keeps_rule("a night that has passed is never changed", past_is_kept)
    proved require kept_past

    journeys_fit = shows.all_changes(before.shows, (id, _, _) => {
      tour = tours.get(id) else return false
      (was, now) = (before.shows_of(id), after.shows_of(id))
      show_rules.only_cancels(was, now)
        or show_rules.new_journeys_fit(tour.terms, was, now, tour.today(tx.now))
    })

    kept_journeys = tx.keeps_rule("each journey that a booking or a move makes fits", journeys_fit)
    proved require kept_journeys

    next_stops_fit = shows.all_changes(before.shows, (id, _, _) => {
      tour = tours.get(id) else return false
      (was, now, today) = (before.shows_of(id), after.shows_of(id), tour.today(tx.now))
      if show_rules.only_cancels(was, now) { return true }
      maybe_at = whereabouts.places(before, id, tour, today)
      show_rules.next_stop_fits(tour.terms, was, now, today, maybe_at)
    })

    kept_next_stops =
      tx.keeps_rule("she can reach a new next stop from wherever she may be", next_stops_fit)
    proved require kept_next_stops

    // A corrected driving time may spoil one, since refusing it wouldn't shorten the road.
    limits_fit = tours.all_changes(before.tours, (id, old_tour, new_tour) => {
      (some(was), some(now)) = (old_tour, new_tour) else return true
      show_rules.has_same_limits(was.terms, now.terms)
        or show_rules.spoils_no_journey(was.terms, now.terms, after.shows_of(id))
    })

    kept_limits = tx.keeps_rule("new dates or limits never spoil a journey that fits", limits_fit)
    proved require kept_limits

    // A hold that has lapsed is nobody's, so anyone may clear its row away.
    only_own_holds = holds.all_changes(before.holds, (key, _, row) => {
      tour = tours.get(key.0) else return false
      match (before.hold_of(key.0, key.1, tour.today(tx.now)), row) {
        (none, none) => true
        (some(was), some(now)) => before.is_performer(tx.user_id, key.0) and now.night == was.night
        else => before.speaks_for(tx.user_id, key.0, key.1)
      }
    })

    kept_own_holds = tx.keeps_rule(
      "no hall makes or ends another's hold, and only the performer changes one",
      only_own_holds,
    )
    proved require kept_own_holds

    // A new time zone only changes the moment at which a hold lapses.
    holds_are_recorded = holds.all_changes(before.holds, (key, was, now) => {
      history.count_under(key.0) > before.history.count_under(key.0)
        or (tours.get(key.0)?.time_zone != before.tours.get(key.0)?.time_zone
          and (was?.night, was?.last_day) == (now?.night, now?.last_day))
    })

    kept_hold_record = tx.keeps_rule("each change to a hold is in the history", holds_are_recorded)
    proved require kept_hold_record

    last_days_are_in_time = holds.all_changes(before.holds, (key, _, row) => {
      hold = row else return true
      tour = tours.get(key.0) else return false
      tour.today(tx.now) <= hold.last_day < tour.terms.leaves
    })

    kept_last_days = tx.keeps_rule(
      "a hold's last day is from today until before she leaves",
      last_days_are_in_time,
    )
    proved require kept_last_days

    new_holds_fit = holds.all_changes(before.holds, (key, _, row) => {
      hold = row else return true
      tour = tours.get(key.0) else return false
      (id, hall, today) = (key.0, key.1, tour.today(tx.now))
      before.hold_of(id, hall, today) is not none
        or hold_rules.may_hold(
          tour,
          after.shows_of(id),
          before.holds_of(id, today),
          hall,
          hold.night,
          today,
        )
    })

    kept_new_holds = tx.keeps_rule("a new hold fits however the others turn out", new_holds_fit)
    proved require kept_new_holds

    holds_are_heeded = shows.all_changes(before.shows, (id, _, _) => {
      tour = tours.get(id) else return false
      (was, now, today) = (before.shows_of(id), after.shows_of(id), tour.today(tx.now))
      standing = before.holds_of(id, today)
      show_rules.all_missing(now, was, (night, hall) => {
        after.hold_of(id, hall, today) is none
          and (standing.is_empty()
            or standing.get(night)?.hall == hall
            or hold_rules.fits_holds(
              tour.terms,
              was,
              now,
              prospects.without(standing, hall),
              night,
            ))
      })
    })

    kept_heeded = tx.keeps_rule(
      "a booking ends its hall's hold, and either confirms that or fits however the others turn out",
      holds_are_heeded,
    )
    proved require kept_heeded

    set_up_keeps_holds = tours.all_changes(before.tours, (id, old_tour, new_tour) => {
      (some(was), some(now)) = (old_tour, new_tour) else return true
      (booked, standing) = (before.shows_of(id), before.holds_of(id, was.today(tx.now)))
      hold_rules.keeps_room(was, now, booked, standing)
        and (show_rules.has_same_limits(was.terms, now.terms)
          or hold_rules.spoils_no_journey(was.terms, now.terms, booked, standing))
    })

    kept_set_up =
      tx.keeps_rule("of a tour's set-up, only a driving time can spoil a hold", set_up_keeps_holds)
    proved require kept_set_up

    only_her_asks = history.all_changes(before.history, (key, _, row) => {
      ask = access.ask_in(row else return true) else return true
      before.is_performer(tx.user_id, key.0) and history.count_by(it => it.ask, ask) <= 1
    })

    kept_her_asks =
      tx.keeps_rule("only the performer asks a hall, and once for each cancellation", only_her_asks)
    proved require kept_her_asks

    asks_change_nothing = history.all_changes(before.history, (_, _, row) => {
      access.ask_in(row else return true) is none
        or (tours.all_changes(before.tours, (_, _, _) => false)
          and shows.all_changes(before.shows, (_, _, _) => false)
          and holds.all_changes(before.holds, (_, _, _) => false))
    })

    kept_unchanged = tx.keeps_rule("an ask changes no night, hold or set-up", asks_change_nothing)
    proved require kept_unchanged

    // A booking is only checked against its own tour's shows, which is enough if tours are apart.
    tours_are_apart = tours.all_changes(before.tours, (id, old_tour, new_tour) => {
      tour = new_tour else return true
      if old_tour is some(was)
          and was.title == tour.title
          and show_rules.has_same_limits(was.terms, tour.terms) {
        return true
      }

      stays_apart(before, after, id, tour)
    })

    kept_apart = tx.keeps_rule("a performer's tours never come to overlap", tours_are_apart)
    proved require kept_apart

    tours_in_quota = tours.all_new_values(
      before.tours,
      tour => tour.performer_id,
      id => tours.count_by(it => it.performer, id) <= max_tours,
    )
    kept_tour_quota = tx.keeps_rule("a performer's tours stay within her quota", tours_in_quota)
    proved require kept_tour_quota

    // Each booking is only cancelled once, and each hold only ends once, so those need no limit.
    lines_in_quota = history.all_changes(before.history, (key, _, row) => {
      line = row else return true
      history.count_by(it => it.performer, line.owner) <= max_history_lines
        or after.shows_of(key.0).size < before.shows_of(key.0).size
        or holds.count_under(key.0) < before.holds.count_under(key.0)
    })

    kept_line_quota =
      tx.keeps_rule("only a cancellation or a hold's end adds to a full history", lines_in_quota)
    proved require kept_line_quota

    halls_in_quota = shows.all_changes(before.shows, (id, _, _) => {
      before.is_performer(tx.user_id, id)
        or show_rules.all_missing(after.shows_of(id), before.shows_of(id), (night, hall) => {
          before.history.count_by(it => it.hall, (id, hall)) < max_lines_by_hall
            or (tours.get(id) is some(tour)
              and before.hold_of(id, hall, tour.today(tx.now))?.night == night)
        })
    })

    kept_hall_quota =
      tx.keeps_rule("volunteers only book within their hall's quota", halls_in_quota)
    proved require kept_hall_quota

    holds_in_quota = holds.all_changes(before.holds, (key, _, row) => {
      row is none
        or before.is_performer(tx.user_id, key.0)
        or before.history.count_by(it => it.hall, key) < max_lines_by_hall
    })

    kept_hold_quota =
      tx.keeps_rule("volunteers only hold within their hall's quota", holds_in_quota)
    proved require kept_hold_quota

    // No mutation can break the invariants below.
    if not tx.skips_proof {
      proved require if before.is_valid() { after.is_valid() }
    }
  }

  fn invariants(before: State, after: State, edit checks: saved_state.Checks) {
    checks.guard_rule(
      "every show is at one of the tour's halls, on a night that's offered",
      changed_tours_pass(before, after, show_rules.are_on_tour),
    )
    checks.guard_rule(
      "there are never too many shows in a row",
      changed_tours_pass(before, after, show_rules.keep_run_limit),
    )
    checks.guard_rule(
      "a hall has one night at most",
      changed_tours_pass(before, after, (_, shows) => show_rules.have_a_hall_each(shows)),
    )

    // A start goes from no rows to any at all, and a proof can't follow the guards above through
    // that. So this tests the same things in a way that it can follow.
    in_order = before.shows.size() > 0 or after.has_valid_shows()
    checks.guard_rule("the stored shows are in order", in_order)
    if checks.have_passed() and in_order {
      proved require if before.is_valid() { after.is_valid() }
    }
  }
}
