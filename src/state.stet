// What the server saves, and the rules that it follows. Rows are held in memory, and each change is
// synced to a log on disk before the reply is sent.
import tzdata
import unicode
import zone { Zone }
import server/members
import server/private_rows { Private }
import server/saved_state
import server/store
import ./access
import ./hold_rules
import ./night_set { NightSet }
import ./promises
import ./prospects { Hold, Holds }
import ./roles { Role }
import ./route { Shows }
import ./show_rules
import ./terms { Night, Place, Terms, date_of, home }
import ./whereabouts

// A form shows the message that follows each `where`.
pub type UserName = Text
  where not it.is_blank() and it.char_count() <= 100, "Enter a name of up to 100 characters."

pub type Title = Text
  where not it.is_blank() and it.char_count() <= 80, "Enter a name of up to 80 characters."

pub type Notes = Text where it.char_count() <= 2_000, "Keep this to 2,000 characters."

pub data Hall { name: Title }

pub data Tour {
  performer_id: Text,
  title: Title,
  notes: Notes,
  time_zone: Text,
  terms: Terms,
  halls: Map<Place, Hall> = Map(),
  last_hall: Place = home,  // A removed hall's number is never used again.
}

pub data TourIndexes { performer: store.Index<Text> }

pub TourIndexes is store.Indexes<Text, Tour> {
  fn add_keys(edit self, _id: Text, tour: Tour) { @performer.add(tour.performer_id) }
}

pub fn Tour.name_of(self, place: Place) -> Text {
  if place == home { "Home" } else { @halls.get(place)?.name else "A former hall" }
}

// The halls, in alphabetical order.
pub fn Tour.hall_numbers(self) -> List<Place> {
  @halls.keys().sorted_by(hall => unicode.name_key(@name_of(hall)))
}

// A zone that isn't known counts as UTC.
pub fn Tour.zone(self) -> Zone { tzdata.load(@time_zone) else Zone.new_utc() }

pub fn Tour.today(self, now: Moment) -> Night { @zone().to_local(now).date.day_number() }

pub fn Tour.midnight_after(self, day: Night) -> Moment { @zone().start_of_day(date_of(day + 1)) }

// A tour is made up for as long as it has this name, which its halls are shown too.
pub const sample_title = "The Lighthouse Keeper (sample)"

// Whether both tours need her on some day, for a show or for driving. A sample never does.
pub fn Tour.overlaps(self, other: Tour) -> Bool {
  claim result == (any day: Night { promises.is_away(self, day) and promises.is_away(other, day) })

  day = max(@terms.leaves, other.terms.leaves)
  is_shared = @title != sample_title
    and other.title != sample_title
    and day <= min(@terms.returns, other.terms.returns)
  prove is_shared == (promises.is_away(self, day) and promises.is_away(other, day))
  is_shared
}

// The tour's id, the hall's number and the volunteer's user id.
pub type VolunteerKey = (Text, Place, Text)

// `since` is an id from when they joined, so it sorts before those of later lines of the history.
pub data Volunteer { email: Text, since: Text = "" }

pub data VolunteerIndexes { user: store.Index<Text> }

pub VolunteerIndexes is store.Indexes<VolunteerKey, Private<Volunteer>> {
  fn add_keys(edit self, key: VolunteerKey, _row: Private<Volunteer>) { @user.add(key.2) }
}

// `lapses_at` is her midnight after the last day. The row stays until its lapse has been noted.
// `since` is an id from when it was made, as a volunteer's is from when they joined.
pub data SavedHold { night: Night, last_day: Night, lapses_at: Moment, since: Text = "" }

pub data HoldIndexes { lapses: store.Due }

pub HoldIndexes is store.Indexes<(Text, Place), SavedHold> {
  fn add_keys(edit self, _key: (Text, Place), hold: SavedHold) { @lapses.add(hold.lapses_at) }
}

pub type HoldStep = made | changed | released | lapsed

// Confirming a hold is `booked`. An ask has the id of its cancellation's line, and not a copy.
pub type Happening =
  | booked(Night)
  | moved(from: Night, to: Night)
  | cancelled(night: Night, reason: Notes)
  | hold(step: HoldStep, night: Night, last_day: Night)
  | booked_instead(night: Night, of_held: Night)
  | asked(night: Night, cancellation_id: Text)

// This keeps the hall's name, so that it still makes sense if the hall is removed. Nobody makes
// a hold lapse, so that has an empty `user_id`.
pub data Event {
  at: Moment,
  user_id: Text,
  hall: Place,
  hall_name: Text,
  what: Happening,
  at_risk: NightSet = NightSet {},  // the holds that a cancellation put at risk
}

pub data HistoryIndexes {
  performer: store.Index<Text>,
  hall: store.Index<(Text, Place)>,  // the lines that count toward a hall's quota
  ask: store.Index<(Text, Place)>,   // by the cancellation's id and the hall that was asked
}

pub HistoryIndexes is store.Indexes<(Text, Text), Private<Event>> {
  fn add_keys(edit self, key: (Text, Text), row: Private<Event>) {
    @performer.add(row.owner)
    event = row.read_for_index(@hall)
    if event.what is :asked(_, cancellation_id) {
      @ask.add((cancellation_id, event.hall))
    } else {
      @hall.add((key.0, event.hall))
    }
  }
}

// Anyone can join, and tours and their history are kept for good, so an account has a quota.
pub const max_tours = 200
pub const max_history_lines = 10_000

// This keeps one hall's volunteers from using up the performer's quota.
pub const max_lines_by_hall = 50

// Each private row belongs to its tour's performer.
pub type State {
  // By user id. Show these to others, and not email addresses.
  pub names: store.Table<Text, UserName> = store.Table(),
  pub tours: store.Table<Text, Tour, store.InMemory, TourIndexes> = store.Table(),  // by id
  pub shows: store.Table<Text, Shows> = store.Table(),  // by the tour's id

  // By the tour's id and the hall's number. Each has its own row, so that ending one is a change
  // that's small enough for a full server.
  pub holds: store.Table<(Text, Place), SavedHold, store.InMemory, HoldIndexes> = store.Table(),

  // By the tour's id and then the event's, so oldest first.
  pub history: store.Table<(Text, Text), Private<Event>, store.InMemory, HistoryIndexes> =
    store.Table(),

  // The code in each hall's link, by the tour's id and the hall's number.
  pub link_codes: store.Table<(Text, Place), Private<Text>> = store.Table(),
  pub volunteers: store.Table<VolunteerKey, Private<Volunteer>, store.InMemory, VolunteerIndexes> =
    store.Table(),

  // Each kind of letter is queued in order, and has a mark at the last one that was. Hers go by the
  // line's id, and volunteers' by that and their own. Warnings have the hold's hall in between.
  pub performer_mark: Text = "",
  pub volunteer_mark: (Text, Text) = ("", ""),
  pub warning_mark: (Text, Place, Text) = ("", home, ""),
}

pub State is store.Tables {
  performer_mark as "queued_through"
  volunteer_mark as "told_through"
  warning_mark as "warned_through"
}

pub fn State.shows_of(self, tour_id: Str) -> Shows { @shows.get(tour_id) else Map() }

// A hold is over once its last day is, whether or not its lapse has been noted.
pub fn State.holds_of(self, tour_id: Str, today: Night) -> Holds {
  claim every night, hold in result {
    @hold_of(tour_id, hold.hall, today) is some(saved)
      and (saved.night, saved.last_day) == (night, hold.last_day)
  }

  claim every hall: Place {
    if @hold_of(tour_id, hall, today) is some(saved) { result.has(saved.night) }
  }

  var found = Map<Night, Hold>()
  rows = @holds.all().under(tour_id).to_map()
  for key, hold in rows {
    invariant every other, saved in rows {
      _rest.has(other) or saved.last_day < today or found.has(saved.night)
    }

    if today <= hold.last_day {
      found[hold.night] = Hold { hall: key.1, last_day: hold.last_day }
    }
  }

  found
}

pub fn State.hold_of(self, tour_id: Str, hall: Place, today: Night) -> SavedHold? {
  hold = try @holds.get((tour_id, hall))
  if today <= hold.last_day { hold } else { none }
}

pub fn State.is_performer(self, user_id: Str, tour_id: Str) -> Bool {
  @tours.get(tour_id)?.performer_id == user_id
}

pub fn State.speaks_for(self, user_id: Str, tour_id: Str, hall: Place) -> Bool {
  @is_performer(user_id, tour_id) or @volunteers.has((tour_id, hall, user_id))
}

// An earlier release let tours overlap, and those that do can still be changed.
pub fn State.tours_overlap(self, tour_id: Str, other_id: Str) -> Bool {
  @tours.get(tour_id) is some(tour) and @tours.get(other_id) is some(other) and tour.overlaps(other)
}

pub const database = saved_state.Database<State>.new()

// Users sign in with an email address that they've shown is theirs. Their session is in a cookie.
pub const store_options: saved_state.Options = saved_state.Options {
  members: members.Options {
    token_transport: :cookie,
    names: :confirmed_emails,
    // So that an admin who leaves can be removed by another. Any admin can then demote or disable
    // the rest.
    top_role: Role.admin.rank(),
  },
  // Each mutation's reply is kept on the disk for a day, and may have a tour's notes in it.
  max_idempotency_keys_per_caller: 10_000,
}

pub State is saved_state.Stored {
  keeps_members = true
  keeps_jobs = true
  staff_role = Role.staff.rank()  // The lowest rank for an export that takes `Staff`.

  // This runs after every change, whichever mutation, job or sign-up made it. If a rule is broken,
  // nothing is saved. To add a rule, copy one of these, and test it in state.tests.
  fn rules(before: State, after: State, edit tx: saved_state.Tx) {
    // A new table won't compile until it's listed here. Give it a rule, or write `name: _`.
    State {
      names,
      tours,
      shows,
      holds,
      history,
      link_codes,
      volunteers,
      performer_mark: _,
      volunteer_mark: _,
      warning_mark: _,
    } = after

    only_own_name = names.all_changes(before.names, (member_id, _, _) => member_id == tx.user_id)
    tx.guard_rule(
      "only staff can set someone else's name",
      only_own_name or tx.role >= Role.staff.rank(),
    )

    only_own_tours = tours.all_old_rows(before.tours, tour => tour.performer_id == tx.user_id)
      and tours.all_new_values(before.tours, tour => tour.performer_id, id => id == tx.user_id)
    kept_own_tours = tx.keeps_rule("only its performer sets up a tour", only_own_tours)
    proved require kept_own_tours

    // Another zone could bring back a night that has passed.
    zones_stay = tours.all_changes(before.tours, (_, old_tour, new_tour) => {
      was = old_tour else return true
      now = new_tour else return false
      now.time_zone == was.time_zone
        or (was.today(tx.now) < was.terms.leaves and now.today(tx.now) < was.terms.leaves)
    })

    kept_zones = tx.keeps_rule(
      "a tour is never deleted, and keeps its time zone once it has begun",
      zones_stay,
    )
    proved require kept_zones

    holds_follow_zone = tours.all_changes(before.tours, (id, old_tour, new_tour) => {
      (some(was), some(now)) = (old_tour, new_tour) else return true
      now.time_zone == was.time_zone or before.holds.all().under(id).to_map().all((key, hold) => {
        kept = after.hold_of(id, key.1, now.today(tx.now))
        if hold.last_day < was.today(tx.now) { return kept is none }
        kept == SavedHold { ..hold, lapses_at: now.midnight_after(hold.last_day) }
      })
    })

    kept_following = tx.keeps_rule(
      "a new time zone moves each hold's lapse, and neither ends one nor brings one back",
      holds_follow_zone,
    )
    proved require kept_following

    only_own_links = link_codes.all_changes(before.link_codes, (key, _, _) => {
      after.is_performer(tx.user_id, key.0)
    })

    kept_own_links = tx.keeps_rule("only the performer changes a hall's link", only_own_links)
    proved require kept_own_links

    join_themselves = volunteers.all_changes(before.volunteers, (key, _, row) => {
      key.2 == tx.user_id or (row is none and before.is_performer(tx.user_id, key.0))
    })

    kept_volunteers = tx.keeps_rule(
      "volunteers add themselves, and only they or the performer remove them",
      join_themselves,
    )
    proved require kept_volunteers

    history_is_fixed = history.all_old_rows(before.history, _ => false)
    kept_history = tx.keeps_rule("the history is never rewritten", history_is_fixed)
    proved require kept_history

    // The notices, and the day on which she learned of each journey, are read from the history.
    is_recorded = shows.all_changes(
      before.shows,
      (id, _, _) => history.count_under(id) > before.history.count_under(id),
    )
    kept_record = tx.keeps_rule("each change to a tour's shows is in its history", is_recorded)
    proved require kept_record

    only_own_nights = shows.all_changes(before.shows, (id, _, _) => {
      (was, now) = (before.shows_of(id), after.shows_of(id))
      show_rules.all_missing(was, now, (_, hall) => before.speaks_for(tx.user_id, id, hall))
        and show_rules.all_missing(now, was, (_, hall) => before.speaks_for(tx.user_id, id, hall))
    })

    kept_own_nights = tx.keeps_rule("no hall changes another's night", only_own_nights)
    proved require kept_own_nights

    past_is_kept = shows.all_changes(before.shows, (id, _, _) => {
      tour = tours.get(id) else return false
      show_rules.keeps_the_past(before.shows_of(id), after.shows_of(id), tour.today(tx.now))
    })

    kept_past = tx.keeps_rule("a night that has passed is never changed", past_is_kept)
    proved require kept_past

    journeys_fit = shows.all_changes(before.shows, (id, _, _) => {
      tour = tours.get(id) else return false
      (was, now) = (before.shows_of(id), after.shows_of(id))
      show_rules.only_cancels(was, now)
        or show_rules.new_journeys_fit(tour.terms, was, now, tour.today(tx.now))
    })

    kept_journeys = tx.keeps_rule("each journey that a booking or a move makes fits", journeys_fit)
    proved require kept_journeys

    next_stops_fit = shows.all_changes(before.shows, (id, _, _) => {
      tour = tours.get(id) else return false
      (was, now, today) = (before.shows_of(id), after.shows_of(id), tour.today(tx.now))
      if show_rules.only_cancels(was, now) { return true }
      maybe_at = whereabouts.places(before, id, tour, today)
      show_rules.next_stop_fits(tour.terms, was, now, today, maybe_at)
    })

    kept_next_stops =
      tx.keeps_rule("she can reach a new next stop from wherever she may be", next_stops_fit)
    proved require kept_next_stops

    // A corrected driving time may spoil one, since refusing it wouldn't shorten the road.
    limits_fit = tours.all_changes(before.tours, (id, old_tour, new_tour) => {
      (some(was), some(now)) = (old_tour, new_tour) else return true
      show_rules.has_same_limits(was.terms, now.terms)
        or show_rules.spoils_no_journey(was.terms, now.terms, after.shows_of(id))
    })

    kept_limits = tx.keeps_rule("new dates or limits never spoil a journey that fits", limits_fit)
    proved require kept_limits

    // A hold that has lapsed is nobody's, so anyone may clear its row away.
    only_own_holds = holds.all_changes(before.holds, (key, _, row) => {
      tour = tours.get(key.0) else return false
      match (before.hold_of(key.0, key.1, tour.today(tx.now)), row) {
        (none, none) => true
        (some(was), some(now)) => before.is_performer(tx.user_id, key.0) and now.night == was.night
        else => before.speaks_for(tx.user_id, key.0, key.1)
      }
    })

    kept_own_holds = tx.keeps_rule(
      "no hall makes or ends another's hold, and only the performer changes one",
      only_own_holds,
    )
    proved require kept_own_holds

    // A new time zone only changes the moment at which a hold lapses.
    holds_are_recorded = holds.all_changes(before.holds, (key, was, now) => {
      history.count_under(key.0) > before.history.count_under(key.0)
        or (tours.get(key.0)?.time_zone != before.tours.get(key.0)?.time_zone
          and (was?.night, was?.last_day) == (now?.night, now?.last_day))
    })

    kept_hold_record = tx.keeps_rule("each change to a hold is in the history", holds_are_recorded)
    proved require kept_hold_record

    last_days_are_in_time = holds.all_changes(before.holds, (key, _, row) => {
      hold = row else return true
      tour = tours.get(key.0) else return false
      tour.today(tx.now) <= hold.last_day < tour.terms.leaves
    })

    kept_last_days = tx.keeps_rule(
      "a hold's last day is from today until before she leaves",
      last_days_are_in_time,
    )
    proved require kept_last_days

    new_holds_fit = holds.all_changes(before.holds, (key, _, row) => {
      hold = row else return true
      tour = tours.get(key.0) else return false
      (id, hall, today) = (key.0, key.1, tour.today(tx.now))
      before.hold_of(id, hall, today) is not none
        or hold_rules.may_hold(
          tour,
          after.shows_of(id),
          before.holds_of(id, today),
          hall,
          hold.night,
          today,
        )
    })

    kept_new_holds = tx.keeps_rule("a new hold fits however the others turn out", new_holds_fit)
    proved require kept_new_holds

    holds_are_heeded = shows.all_changes(before.shows, (id, _, _) => {
      tour = tours.get(id) else return false
      (was, now, today) = (before.shows_of(id), after.shows_of(id), tour.today(tx.now))
      standing = before.holds_of(id, today)
      show_rules.all_missing(now, was, (night, hall) => {
        after.hold_of(id, hall, today) is none
          and (standing.is_empty()
            or standing.get(night)?.hall == hall
            or hold_rules.fits_holds(
              tour.terms,
              was,
              now,
              prospects.without(standing, hall),
              night,
            ))
      })
    })

    kept_heeded = tx.keeps_rule(
      "a booking ends its hall's hold, and either confirms that or fits however the others turn out",
      holds_are_heeded,
    )
    proved require kept_heeded

    set_up_keeps_holds = tours.all_changes(before.tours, (id, old_tour, new_tour) => {
      (some(was), some(now)) = (old_tour, new_tour) else return true
      (booked, standing) = (before.shows_of(id), before.holds_of(id, was.today(tx.now)))
      hold_rules.keeps_room(was, now, booked, standing)
        and (show_rules.has_same_limits(was.terms, now.terms)
          or hold_rules.spoils_no_journey(was.terms, now.terms, booked, standing))
    })

    kept_set_up =
      tx.keeps_rule("of a tour's set-up, only a driving time can spoil a hold", set_up_keeps_holds)
    proved require kept_set_up

    only_her_asks = history.all_changes(before.history, (key, _, row) => {
      ask = access.ask_in(row else return true) else return true
      before.is_performer(tx.user_id, key.0) and history.count_by(it => it.ask, ask) <= 1
    })

    kept_her_asks =
      tx.keeps_rule("only the performer asks a hall, and once for each cancellation", only_her_asks)
    proved require kept_her_asks

    asks_change_nothing = history.all_changes(before.history, (_, _, row) => {
      access.ask_in(row else return true) is none
        or (tours.all_changes(before.tours, (_, _, _) => false)
          and shows.all_changes(before.shows, (_, _, _) => false)
          and holds.all_changes(before.holds, (_, _, _) => false))
    })

    kept_unchanged = tx.keeps_rule("an ask changes no night, hold or set-up", asks_change_nothing)
    proved require kept_unchanged

    // A booking is only checked against its own tour's shows, which is enough if tours are apart.
    tours_are_apart = tours.all_changes(before.tours, (id, old_tour, new_tour) => {
      tour = new_tour else return true
      if old_tour is some(was)
          and was.title == tour.title
          and show_rules.has_same_limits(was.terms, tour.terms) {
        return true
      }

      stays_apart(before, after, id, tour)
    })

    kept_apart = tx.keeps_rule("a performer's tours never come to overlap", tours_are_apart)
    proved require kept_apart

    tours_in_quota = tours.all_new_values(
      before.tours,
      tour => tour.performer_id,
      id => tours.count_by(it => it.performer, id) <= max_tours,
    )
    kept_tour_quota = tx.keeps_rule("a performer's tours stay within her quota", tours_in_quota)
    proved require kept_tour_quota

    // Each booking is only cancelled once, and each hold only ends once, so those need no limit.
    lines_in_quota = history.all_changes(before.history, (key, _, row) => {
      line = row else return true
      history.count_by(it => it.performer, line.owner) <= max_history_lines
        or after.shows_of(key.0).size < before.shows_of(key.0).size
        or holds.count_under(key.0) < before.holds.count_under(key.0)
    })

    kept_line_quota =
      tx.keeps_rule("only a cancellation or a hold's end adds to a full history", lines_in_quota)
    proved require kept_line_quota

    halls_in_quota = shows.all_changes(before.shows, (id, _, _) => {
      before.is_performer(tx.user_id, id)
        or show_rules.all_missing(after.shows_of(id), before.shows_of(id), (night, hall) => {
          before.history.count_by(it => it.hall, (id, hall)) < max_lines_by_hall
            or (tours.get(id) is some(tour)
              and before.hold_of(id, hall, tour.today(tx.now))?.night == night)
        })
    })

    kept_hall_quota =
      tx.keeps_rule("volunteers only book within their hall's quota", halls_in_quota)
    proved require kept_hall_quota

    holds_in_quota = holds.all_changes(before.holds, (key, _, row) => {
      row is none
        or before.is_performer(tx.user_id, key.0)
        or before.history.count_by(it => it.hall, key) < max_lines_by_hall
    })

    kept_hold_quota =
      tx.keeps_rule("volunteers only hold within their hall's quota", holds_in_quota)
    proved require kept_hold_quota

    // No mutation can break the invariants below.
    if not tx.skips_proof {
      proved require if before.is_valid() { after.is_valid() }
    }
  }

  fn invariants(before: State, after: State, edit checks: saved_state.Checks) {
    checks.guard_rule(
      "every show is at one of the tour's halls, on a night that's offered",
      changed_tours_pass(before, after, show_rules.are_on_tour),
    )
    checks.guard_rule(
      "there are never too many shows in a row",
      changed_tours_pass(before, after, show_rules.keep_run_limit),
    )
    checks.guard_rule(
      "a hall has one night at most",
      changed_tours_pass(before, after, (_, shows) => show_rules.have_a_hall_each(shows)),
    )

    // A start goes from no rows to any at all, and a proof can't follow the guards above through
    // that. So this tests the same things in a way that it can follow.
    in_order = before.shows.size() > 0 or after.has_valid_shows()
    checks.guard_rule("the stored shows are in order", in_order)
    if checks.have_passed() and in_order {
      proved require if before.is_valid() { after.is_valid() }
    }
  }
}

// Whether the tour overlaps none of its performer's others, unless it already did.
pub fn stays_apart(before: State, after: State, id: Text, tour: Tour) -> Bool {
  claim result == every other_id: Text {
    if after.tours.row(other_id) is some(other) and other.performer_id == tour.performer_id {
      other_id == id or not tour.overlaps(other) or before.tours_overlap(id, other_id)
    }
  }

  after.tours
    .all_with_key(it => it.performer, tour.performer_id)
    .to_map()
    .all((other_id, other) => {
      other_id == id or not tour.overlaps(other) or before.tours_overlap(id, other_id)
    })
}

fn State.has_valid_shows(self) -> Bool {
  claim if result { @is_valid() }

  @shows.all().to_map().all((id, shows) => {
    tour = @tours.get(id) else return shows.is_empty()
    show_rules.are_on_tour(tour, shows)
      and show_rules.keep_run_limit(tour, shows)
      and show_rules.have_a_hall_each(shows)
  })
}

pub spec fn State.is_valid(self) -> Bool {
  every id: Text {
    if @shows.row(id) is some(shows) and not shows.is_empty() {
      @tours.row(id) is some(tour) and promises.are_in_order(tour, shows)
    }
  }
}

pub proof fn new_state_is_valid() { claim State {}.is_valid() }

// A rule about a tour and its shows can be broken by a change to either.
fn changed_tours_pass(before: State, after: State, passes: fn(Tour, Shows) -> Bool) -> Bool {
  after.tours.all_changes(before.tours, (id, _, _) => tour_passes(after, id, passes))
    and after.shows.all_changes(before.shows, (id, _, _) => tour_passes(after, id, passes))
}

fn tour_passes(db: State, tour_id: Str, passes: fn(Tour, Shows) -> Bool) -> Bool {
  shows = db.shows_of(tour_id)
  if db.tours.get(tour_id) is some(tour) { passes(tour, shows) } else { shows.is_empty() }
}
