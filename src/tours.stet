// Planning a tour: its name, its dates, its time zone and the performer's limits.
import calls { Edit }
import time { Date }
import tzdata
import server/backend { Tx, User }
import ../share/wording
import ./access
import ./history
import ./hold_rules
import ./promises
import ./prospects { Holds }
import ./reasons
import ./route { Changes, Journey, Shows, Stop }
import ./state { Notes, SavedHold, State, Title, Tour }
import ./terms { DailyMinutes, Night, Place, RunLimit, Terms, date_of }
import ./zones { ZoneName }

pub data Details {
  title: Title,
  leaves: Date,
  returns: Date,
  time_zone: ZoneName?,  // This is only none if the form's field is blank.
  daily_minutes: DailyMinutes = 180,
  shows_in_a_row: RunLimit = 3,
  notes: Notes = "",
}

pub data ListedTour { key id: Text, details: Details }

pub fn details_of(tour: Tour) -> Details {
  Details {
    title: tour.title,
    leaves: date_of(tour.terms.leaves),
    returns: date_of(tour.terms.returns),
    time_zone: zones.shown(tour),
    daily_minutes: tour.terms.daily_minutes,
    shows_in_a_row: tour.terms.shows_in_a_row,
    notes: tour.notes,
  }
}

fn terms_from(details: Details) -> Terms {
  (leaves, returns) = (details.leaves.day_number(), details.returns.day_number())
  if returns <= leaves {
    fail calls.invalid("Choose a day after you leave home.", field: "returns")
  }

  if returns - leaves > terms.max_nights {
    fail calls.invalid("A tour can last up to a year.", field: "returns")
  }

  Terms {
    leaves,
    returns,
    daily_minutes: details.daily_minutes,
    shows_in_a_row: details.shows_in_a_row,
  }
}

// The latest tour comes first.
export query mine(user: User, db: State) -> List<ListedTour> {
  claim if succeeds {
    every tour in result { db.tours.row(tour.id)?.performer_id == user.id }
  }

  var listed = List<ListedTour>()
  for id, tour in access.own_tours(db, user) {
    listed.push(ListedTour { id, details: details_of(tour) })
  }

  listed.sorted_by(tour => tour.details.leaves).reversed()
}

export query zone_names(_user: User) -> List<Text> { tzdata.names() }

// Unlike `update`, this takes a zone that the server doesn't know, which then counts as UTC. The
// sample is planned in whichever zone her browser names, and that mustn't keep her from trying it.
export mutation create(user: User, edit db: State, edit tx: Tx, details: Details) -> Text {
  tour = Tour {
    performer_id: user.id,
    title: details.title,
    notes: details.notes,
    time_zone: details.time_zone else "UTC",
    terms: terms_from(details),
  }

  if db.tours.count_by(it => it.performer, user.id) >= state.max_tours {
    fail calls.invalid("An account can have up to {state.max_tours} tours.")
  }

  check_start(tour, tx.now)
  id = tx.new_id()
  check_is_apart(db, user, id, tour)
  db.tours.insert(id, tour)
  id
}

export query one(user: User, db: State, tour_id: Text) -> Details {
  details_of(access.own_tour(db, user, tour_id))
}

export mutation update(
  user: User,
  edit db: State,
  edit tx: Tx,
  tour_id: Text,
  change: Edit<Details>,
) -> Details {
  // The store's rule counts all of a journey's days, and this only those after she learned of it.
  claim if succeeds {
    (old db).tours.row(tour_id) is some(was)
      and db.tours.row(tour_id) is some(now)
      and promises.leaves_time(
        was.terms,
        now.terms,
        db.shows_of(tour_id),
        history.changes(old db, user, tour_id, was),
      )
  }

  // In a new time zone, just the same holds are standing, and each lapses at its midnight.
  claim if succeeds
      and (old db).tours.row(tour_id) is some(was)
      and db.tours.row(tour_id) is some(now)
      and now.time_zone != was.time_zone {
    every hall: Place {
      db.hold_of(tour_id, hall, now.today(old tx.now))
        == (old db).hold_of(tour_id, hall, was.today(old tx.now))
          .map(hold => SavedHold { ..hold, lapses_at: now.midnight_after(hold.last_day) })
    }
  }

  // The rest is what the store's rules need to know.
  claim db.tours.differs_only_at((old db).tours, tour_id)
  claim if succeeds
      and (old db).tours.row(tour_id) is some(was)
      and db.tours.row(tour_id) is some(now) {
    (booked, standing) =
      ((old db).shows_of(tour_id), (old db).holds_of(tour_id, was.today(old tx.now)))
    hold_rules.keeps_room(was, now, booked, standing)
      and promises.spoils_no_hold(was.terms, now.terms, booked, standing)
  }

  claim if succeeds and db.tours.row(tour_id) is some(now) {
    state.stays_apart(old db, db, tour_id, now)
  }

  saved = access.own_tour(db, user, tour_id)
  details = change.over(details_of(saved))
  wanted = Terms {
    ..terms_from(details),
    nights_off: saved.terms.nights_off,
    drives: saved.terms.drives,
  }

  time_zone = zones.chosen(saved, details.time_zone)
  tour = Tour { ..saved, title: details.title, notes: details.notes, time_zone, terms: wanted }
  if time_zone != saved.time_zone { zones.check_has_not_begun(saved, tour, tx.now) }
  if wanted.leaves != saved.terms.leaves { check_start(tour, tx.now) }
  check_is_apart(db, user, tour_id, tour)

  shows = db.shows_of(tour_id)
  check_keeps_shows(tour, shows)
  check_keeps_journeys(saved, tour, shows, history.changes(db, user, tour_id, saved))
  check_keeps_holds(saved, tour, shows, db.holds_of(tour_id, saved.today(tx.now)))
  db.tours.put(tour_id, tour)
  if time_zone != saved.time_zone {
    zones.clear_lapsed_holds(edit db, edit tx, tour_id, saved)
    zones.reset_midnights(edit db, tour_id, tour, tour.today(tx.now))
  }

  details
}

fn check_start(tour: Tour, now: Moment) {
  if tour.terms.leaves < tour.today(now) {
    fail calls.invalid("That day has already passed.", field: "leaves")
  }
}

fn check_is_apart(db: State, user: User, tour_id: Str, tour: Tour) {
  claim succeeds == every other_id: Text {
    if db.tours.row(other_id) is some(other) and other.performer_id == user.id {
      other_id == tour_id or not tour.overlaps(other) or db.tours_overlap(tour_id, other_id)
    }
  }

  for other_id, other in access.own_tours(db, user) {
    if other_id != tour_id and tour.overlaps(other) and not db.tours_overlap(tour_id, other_id) {
      dates = wording.span(date_of(other.terms.leaves), date_of(other.terms.returns))
      fail calls.invalid(
        "Those dates overlap with {other.title}, from {dates}. Choose others, or change that tour's."
      )
    }
  }
}

fn check_keeps_shows(tour: Tour, shows: Shows) {
  claim if succeeds {
    promises.are_within_dates(tour.terms, shows) and promises.keep_run_limit(tour.terms, shows)
  }

  for night, hall in shows {
    if not tour.terms.leaves <= night < tour.terms.returns {
      day = wording.day(date_of(night))
      fail calls.invalid("{tour.name_of(hall)} has {day}, which those dates would leave out.")
    }

    if route.overlong_run(tour.terms, shows, night) is some(run) {
      fail calls.invalid("You already have {run} shows in a row.", field: "shows_in_a_row")
    }
  }
}

// A journey that already doesn't fit mustn't stop her from changing anything else. One that she
// learned of late is judged both by the days that she has for it, and by all of its days.
fn check_keeps_journeys(saved: Tour, tour: Tour, shows: Shows, changes: Changes) {
  proved require promises.are_within_dates(tour.terms, shows)
  claim if succeeds { promises.spoils_no_journey(saved.terms, tour.terms, shows) }
  claim if succeeds {
    promises.leaves_time(saved.terms, tour.terms, shows, changes)
  }

  journeys = route.journeys(tour.terms, shows)
  for done, journey in journeys {
    invariant every passed in journeys[..done] {
      not promises.is_spoiled(saved.terms, tour.terms, shows, passed.from.night, passed.to.night)
    }

    invariant every passed in journeys[..done] {
      not promises.loses_time(saved.terms, tour.terms, changes, passed.from, passed.to)
    }

    was = journey.on_dates_of(saved.terms)
    check_still_fits(saved, was.as_learned(changes), tour, journey.as_learned(changes))
    check_still_fits(saved, was, tour, journey)
  }
}

fn check_still_fits(saved: Tour, was: Journey, tour: Tour, journey: Journey) {
  claim fails == (was.fits(saved.terms) and not journey.fits(tour.terms))

  if was.fits(saved.terms) and not journey.fits(tour.terms) {
    fail calls.invalid("A booked journey would no longer fit. {reasons.shortfall(tour, journey)}")
  }
}

// What would be refused with any of the holds confirmed is refused now.
fn check_keeps_holds(saved: Tour, tour: Tour, shows: Shows, holds: Holds) {
  claim if succeeds {
    promises.spoils_no_hold(saved.terms, tour.terms, shows, holds)
  }

  claim if succeeds {
    every night, hold in holds {
      hold.last_day < tour.terms.leaves
        and tour.terms.leaves <= night < tour.terms.returns
        and promises.stays_rested(tour.terms, shows, holds, night)
    }
  }

  confirmed = prospects.all_confirmed(shows, holds)
  for night, hold in holds {
    if shows.has(night) { panic("a held night is never booked") }
    stop = Stop { night, place: hold.hall }
    name = reasons.hold_on(tour, stop)
    if tour.terms.leaves <= hold.last_day {
      day = wording.day(date_of(hold.last_day))
      fail calls.invalid("{name} lasts until {day}, so choose a later day.", field: "leaves")
    }

    if not tour.terms.leaves <= night < tour.terms.returns {
      fail calls.invalid("Those dates would leave out {name}.")
    }

    if route.overlong_run(tour.terms, confirmed, night) is some(run) {
      fail calls.invalid("With {name}, you'd have {run} shows in a row.", field: "shows_in_a_row")
    }

    check_keeps_reach(saved, tour, shows, holds, stop)
  }
}

fn check_keeps_reach(saved: Tour, tour: Tour, shows: Shows, holds: Holds, stop: Stop) {
  proved require tour.terms.leaves <= stop.night < tour.terms.returns
  proved require promises.may_stop_at(tour.terms, shows, holds, stop.night) == stop.place
  claim if succeeds {
    every other: Night {
      not promises.may_be_spoiled(saved.terms, tour.terms, shows, holds, other, stop.night)
        and not promises.may_be_spoiled(saved.terms, tour.terms, shows, holds, stop.night, other)
    }
  }

  journeys = prospects.journeys_at(tour.terms, shows, holds, stop)
  for done, journey in journeys {
    invariant every passed in journeys[..done] {
      not promises.may_be_spoiled(
        saved.terms, tour.terms, shows, holds, passed.from.night, passed.to.night,
      )
    }

    if journey.on_dates_of(saved.terms).fits(saved.terms) and not journey.fits(tour.terms) {
      why = reasons.shortfall(tour, journey)
      fail calls.invalid("{reasons.hold_on(tour, stop)} would no longer fit. {why}")
    }
  }
}
