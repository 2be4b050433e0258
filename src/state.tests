// These tests break each rule in `State.rules` on purpose. The mutations never do, so nothing else
// would notice if a rule were weakened or removed.
import ./fixtures { ash, birch, cove, dale, shows_of, valley }

fn tour_by(performer_id: Str) -> Tour {
  Tour {
    performer_id,
    title: "Spring",
    notes: "",
    time_zone: "UTC",
    terms: valley(),
    halls: Map.of([ash, birch, cove, dale], hall => (hall, Hall { name: "Hall" })),
  }
}

fn sample_state(shows: [(Night, Place)], lines: Int) -> State {
  var sample = State {}
  sample.tours.insert("spring", tour_by("mara"))
  sample.shows.insert("spring", shows_of(shows))
  add_volunteer(edit sample, "ann", ash)
  for i in 0..lines { add_line(edit sample, "{i}") }
  sample
}

fn add_line(edit db: State, id: Str, hall: Place = ash, what: Happening = :booked(10)) {
  event = Event { at: Moment.epoch(), user_id: "ann", hall, hall_name: "Hall", what }

  db.history.insert(("spring", id), Private("mara", event))
}

fn hold_on(night: Night, until: Night) -> SavedHold {
  SavedHold { night, last_day: until, lapses_at: Moment.epoch() + 24h * (until + 1) }
}

fn add_volunteer(edit db: State, user_id: Str, hall: Place) {
  db.volunteers.put(("spring", hall, user_id), Private("mara", Volunteer { email: "" }))
}

// Returns the name of the rule that this edit would break, or none if it's allowed.
fn broken_rule(
  user_id: Str,
  role: Int = 0,
  today: Night = 0,
  hour: Int = 0,
  shows: [(Night, Place)] = [(10, ash), (11, birch)],
  holds: [(Night, Place)] = [],
  last_day: Night = 7,
  lines: Int = 1,
  make_edit: fn(edit State),
) -> Text? {
  var before = sample_state(shows, lines)
  for (night, hall) in holds {
    before.holds.put(("spring", hall), hold_on(night, until: last_day))
  }

  now = Moment.epoch() + 24h * today + 1h * hour
  var after = copy before, tx = saved_state.fake_tx(user_id, now, role)
  make_edit(edit after)
  saved_state.run_rules(before, after, edit tx)
  tx.broken_rule.map(rule => "{rule}")
}

test "only staff can set someone else's name" {
  expect broken_rule("ann", db => db.names.put("ann", "Ann")) is none
  expect broken_rule("bo", db => db.names.put("ann", "Ann")) is not none
  expect broken_rule("bo", Role.staff.rank(), db => db.names.put("ann", "Ann")) is none
}

test "only its performer sets up a tour" {
  rule = "only its performer sets up a tour"
  expect broken_rule("bo", db => db.tours.put("autumn", tour_by("bo"))) is none
  expect broken_rule("bo", db => db.tours.put("autumn", tour_by("mara"))) == rule
  expect broken_rule("bo", db => db.tours.put("spring", tour_by("bo"))) == rule
  expect broken_rule("bo", Role.admin.rank(), db => db.tours.remove("spring")) == rule
}

test "a tour is never deleted, and keeps its time zone once it has begun" {
  rule = "a tour is never deleted, and keeps its time zone once it has begun"
  elsewhere = Tour { ..tour_by("mara"), time_zone: "Pacific/Honolulu" }
  autumn = Tour { ..elsewhere, terms: Terms { ..valley(), leaves: 200, returns: 210 } }
  expect broken_rule("mara", db => db.tours.put("autumn", autumn)) is none
  expect broken_rule("mara", today: 7, db => db.tours.put("spring", elsewhere)) is none
  expect broken_rule("mara", today: 8, db => db.tours.put("spring", elsewhere)) == rule
  expect broken_rule("mara", today: 7, hour: 12, db => set_zone(edit db, "Pacific/Auckland"))
    == rule
  expect broken_rule("mara", shows: [], db => db.tours.remove("spring")) == rule
}

fn set_zone(edit db: State, time_zone: Text, moves_lapses: Bool = true) {
  tour = Tour { ..tour_by("mara"), time_zone }
  db.tours.put("spring", tour)
  for key, hold in db.holds.all().to_map() {
    if moves_lapses {
      db.holds.put(key, SavedHold { ..hold, lapses_at: tour.midnight_after(hold.last_day) })
    }
  }
}

test "a new time zone moves each hold's lapse, and neither ends one nor brings one back" {
  rule = "a new time zone moves each hold's lapse, and neither ends one nor brings one back"
  (today, hour, time_zone, moves_lapses, is_allowed) = each(
    (3, 0, "Pacific/Auckland", true, true),
    (3, 0, "Pacific/Auckland", false, false),
    (3, 12, "Pacific/Auckland", true, false),
    (3, 23, "Pacific/Honolulu", true, true),
    (4, 0, "Pacific/Honolulu", true, false),
  )
  broken = broken_rule("mara", today: today, hour: hour, holds: [(14, dale)], last_day: 3, db => {
    set_zone(edit db, time_zone, moves_lapses: moves_lapses)
  })

  expect broken == if is_allowed { none } else { some(Text(rule)) }
}

test "a performer's tours never come to overlap, even on a day of driving" {
  rule = "a performer's tours never come to overlap"
  (leaves, returns, is_apart) = each(
    (1, 7, true),
    (1, 8, false),
    (10, 12, false),
    (1, 30, false),
    (18, 30, false),
    (19, 30, true),
  )
  next = Tour { ..tour_by("mara"), terms: Terms { ..valley(), leaves, returns } }
  expect broken_rule("mara", db => db.tours.put("next", next))
    == if is_apart { none } else { some(Text(rule)) }
  expect broken_rule("mara", db => db.tours.put("next", Tour { ..next, title: sample_title }))
    is none
}

test "only the performer changes a hall's link" {
  code = Private("mara", Text("known"))
  expect broken_rule("mara", db => db.link_codes.put(("spring", 1), code)) is none
  expect broken_rule("ann", db => db.link_codes.put(("spring", 1), code)) is not none
}

test "volunteers add themselves, and only they or the performer remove them" {
  expect broken_rule("bo", db => add_volunteer(edit db, "bo", 2)) is none
  expect broken_rule("mara", db => add_volunteer(edit db, "bo", 2)) is not none
  expect broken_rule(each("ann", "mara"), db => db.volunteers.remove(("spring", 1, "ann"))) is none
  expect broken_rule("bo", db => db.volunteers.remove(("spring", 1, "ann"))) is not none
}

fn set_shows(edit db: State, shows: [(Night, Place)]) {
  db.shows.put("spring", shows_of(shows))
  add_line(edit db, "new")
}

fn add_show(edit db: State, night: Night, hall: Place) {
  set_shows(edit db, [(10, ash), (11, birch), (night, hall)])
}

fn set_terms(edit db: State, terms: Terms) {
  db.tours.put("spring", Tour { ..tour_by("mara"), terms })
}

test "no hall changes another's night" {
  rule = "no hall changes another's night"
  expect broken_rule(each("ann", "mara"), db => set_shows(edit db, [(9, ash), (11, birch)])) is none
  expect broken_rule("ann", db => set_shows(edit db, [(10, ash), (12, birch)])) == rule
  expect broken_rule("ann", db => set_shows(edit db, [(11, ash)])) == rule
  expect broken_rule("ann", db => add_show(edit db, 14, dale)) == rule
}

test "a night that has passed is never changed" {
  rule = "a night that has passed is never changed"
  expect broken_rule("mara", today: 10, db => set_shows(edit db, [(11, birch)])) is none
  expect broken_rule("mara", today: 11, db => set_shows(edit db, [(11, birch)])) == rule
  expect broken_rule("mara", today: 14, db => add_show(edit db, 14, dale)) == rule
}

test "a new show can be reached, and so can the next" {
  expect broken_rule("mara", db => add_show(edit db, 15, cove)) is none
  rule = "each journey that a booking or a move makes fits"
  expect broken_rule("mara", db => add_show(edit db, 16, cove)) == rule
  expect broken_rule("mara", db => set_shows(edit db, [(10, ash), (12, cove)])) == rule
}

test "a move can't leave too long a journey, though a cancellation can" {
  rule = "each journey that a booking or a move makes fits"
  booked = [(8, ash), (13, birch), (14, cove)]
  (moved, cancelled) = ([(8, ash), (14, cove), (16, birch)], [(8, ash), (14, cove)])
  expect broken_rule("mara", today: 11, shows: booked, db => set_shows(edit db, moved)) is none
  expect broken_rule("mara", today: 12, shows: booked, db => set_shows(edit db, moved)) == rule
  expect broken_rule("mara", today: 12, shows: booked, db => set_shows(edit db, cancelled)) is none
}

test "she can reach a new next stop from wherever she may be" {
  rule = "she can reach a new next stop from wherever she may be"
  (played, early, late) = ([(9, birch)], [(9, birch), (14, cove)], [(9, birch), (15, cove)])
  expect broken_rule("mara", today: 9, shows: played, db => set_shows(edit db, early)) is none
  expect broken_rule("mara", today: 12, shows: played, db => set_shows(edit db, early)) == rule
  expect broken_rule("mara", today: 12, shows: played, db => set_shows(edit db, late)) is none

  // She's on her way to Cove, which is a long way from home, but Cove can still cancel.
  expect broken_rule("mara", today: 14, shows: early, db => set_shows(edit db, played)) is none
}

test "a journey that already doesn't fit doesn't stop a booking elsewhere" {
  broken = [(9, ash), (10, cove)]
  booked = [(9, ash), (10, cove), (13, birch)]
  expect broken_rule("mara", shows: broken, db => set_shows(edit db, booked)) is none
}

test "new dates or limits never spoil a journey that fits, though a driving time can" {
  rule = "new dates or limits never spoil a journey that fits"
  far = [(10, ash), (11, birch), (15, cove)]
  tighter = each(Terms { ..valley(), daily_minutes: 90 }, Terms { ..valley(), returns: 17 })
  expect broken_rule("mara", shows: far, db => set_terms(edit db, tighter)) == rule

  later = Terms { ..valley(), leaves: 9 }
  expect broken_rule("mara", shows: [(10, cove)], db => set_terms(edit db, later)) == rule
  expect broken_rule("mara", shows: [(11, cove)], db => set_terms(edit db, later)) is none
  expect broken_rule("mara", shows: [(9, cove)], db => set_terms(edit db, later)) is none

  var longer = valley()
  longer.set_drive(ash, birch, 900)
  expect broken_rule("mara", db => set_terms(edit db, longer)) is none
}

test "every show is at one of the tour's halls, on a night that's offered" {
  rule = "every show is at one of the tour's halls, on a night that's offered"
  narrower = each(
    Terms { ..valley(), leaves: 11 },
    Terms { ..valley(), returns: 11 },
    Terms { ..valley(), nights_off: Set.of([10]) },
  )
  expect broken_rule("mara", db => set_terms(edit db, narrower)) == rule
  expect broken_rule("mara", db => db.tours.put("spring", Tour { ..tour_by("mara"), halls: Map() }))
    == rule
}

test "there are never too many shows in a row" {
  rule = "there are never too many shows in a row"
  expect broken_rule("mara", db => add_show(edit db, 12, dale)) == rule
  expect broken_rule("mara", db => set_terms(edit db, Terms { ..valley(), shows_in_a_row: 1 }))
    == rule
}

test "a hall has one night at most" {
  expect broken_rule("ann", db => add_show(edit db, 14, ash)) == "a hall has one night at most"
}

test "the history is never rewritten" {
  expect broken_rule("mara", db => db.history.remove(("spring", "0"))) is not none
}

test "each change to a tour's shows is in its history" {
  expect broken_rule("mara", db => db.shows.put("spring", shows_of([(11, birch)])))
    == "each change to a tour's shows is in its history"
}

fn add_samples(edit db: State, count: Int) {
  for i in 0..count {
    db.tours.put("{i}", Tour { ..tour_by("mara"), title: sample_title })
  }
}

test "a performer's tours stay within her quota" {
  expect broken_rule("mara", db => add_samples(edit db, 199)) is none
  expect broken_rule("mara", db => add_samples(edit db, 200))
    == "a performer's tours stay within her quota"
}

test "only a cancellation or a hold's end adds to a full history" {
  expect broken_rule("mara", lines: 9_999, db => add_line(edit db, "new")) is none
  expect broken_rule("mara", lines: 10_000, db => add_line(edit db, "new"))
    == "only a cancellation or a hold's end adds to a full history"
  expect broken_rule("mara", lines: 10_000, db => set_shows(edit db, [(11, birch)])) is none
}

test "volunteers only book within their hall's quota" {
  moved = [(9, ash), (11, birch)]
  expect broken_rule("ann", lines: 49, db => set_shows(edit db, moved)) is none
  expect broken_rule("ann", lines: 50, db => set_shows(edit db, moved))
    == "volunteers only book within their hall's quota"
  expect broken_rule("mara", lines: 50, db => set_shows(edit db, moved)) is none
  expect broken_rule("ann", lines: 50, db => set_shows(edit db, [(11, birch)])) is none
}

fn set_hold(edit db: State, night: Night, hall: Place, until: Night = 7) {
  db.holds.put(("spring", hall), hold_on(night, until))
  add_line(edit db, "held")
}

fn end_hold(edit db: State, hall: Place) {
  db.holds.remove(("spring", hall))
  add_line(edit db, "ended")
}

test "no hall makes or ends another's hold, and only the performer changes one" {
  rule = "no hall makes or ends another's hold, and only the performer changes one"
  holds = [(9, ash), (14, dale)]
  expect broken_rule("ann", shows: [], db => set_hold(edit db, 9, ash)) is none
  expect broken_rule("ann", shows: [], db => set_hold(edit db, 9, dale)) == rule
  expect broken_rule("ann", shows: [], holds: holds, db => end_hold(edit db, ash)) is none
  expect broken_rule("ann", today: 7, shows: [], holds: holds, db => end_hold(edit db, dale))
    == rule
  expect broken_rule("", today: 8, shows: [], holds: holds, db => end_hold(edit db, dale)) is none
  expect broken_rule("ann", shows: [], holds: holds, db => set_hold(edit db, 9, ash, until: 6))
    == rule
  expect broken_rule("mara", shows: [], holds: holds, db => set_hold(edit db, 9, ash, until: 6))
    is none
  expect broken_rule("mara", shows: [], holds: holds, db => set_hold(edit db, 10, ash)) == rule
}

test "each change to a hold is in the history" {
  expect broken_rule("mara", holds: [(14, dale)], db => db.holds.remove(("spring", dale)))
    == "each change to a hold is in the history"
  postponed = SavedHold { ..hold_on(14, until: 7), lapses_at: Moment.epoch() + 24h * 9 }
  expect broken_rule("mara", holds: [(14, dale)], db => db.holds.put(("spring", dale), postponed))
    == "each change to a hold is in the history"
}

test "a hold's last day is from today until before she leaves" {
  (until, is_allowed) = each((2, false), (3, true), (7, true), (8, false))
  expect broken_rule("mara", today: 3, db => set_hold(edit db, 14, dale, until: until))
    == if is_allowed {
      none
    } else {
      some(Text("a hold's last day is from today until before she leaves"))
    }
}

test "a new hold fits however the others turn out" {
  rule = "a new hold fits however the others turn out"
  expect broken_rule("mara", db => set_hold(edit db, 15, cove)) is none
  (night, hall) = each((16, cove), (12, dale), (11, dale), (14, ash), (18, dale), (14, 9))
  expect broken_rule("mara", db => set_hold(edit db, night, hall)) == rule

  holds = [(9, ash), (10, birch)]
  expect broken_rule("mara", shows: [], holds: holds, db => set_hold(edit db, 12, cove)) is none
  for (wanted, by) in [(10, dale), (11, dale), (8, dale)] {
    expect broken_rule("mara", shows: [], holds: holds, db => set_hold(edit db, wanted, by)) == rule
  }

  expect broken_rule("mara", shows: [], holds: [(9, ash)], db => set_hold(edit db, 11, cove))
    == rule
}

test "a booking ends its hall's hold, and either confirms that or fits however the others turn out" {
  rule =
    "a booking ends its hall's hold, and either confirms that or fits however the others turn out"
  for booked in [(12, dale), (11, ash), (12, cove)] {
    expect broken_rule("mara", shows: [], holds: [(12, cove)], db => set_shows(edit db, [booked]))
      == rule
  }

  // Moving Birch away would leave Ash next to Cove.
  (was, moved) = ([(8, ash), (9, birch)], [(8, ash), (14, birch)])
  expect broken_rule("mara", shows: was, holds: [(10, cove)], db => set_shows(edit db, moved))
    == rule

  // These two holds are at risk from each other, but either can be confirmed.
  confirmed = broken_rule("mara", shows: [], holds: [(11, ash), (12, cove)], db => {
    end_hold(edit db, cove)
    set_shows(edit db, [(12, cove)])
  })

  expect confirmed is none
}

test "of a tour's set-up, only a driving time can spoil a hold" {
  rule = "of a tour's set-up, only a driving time can spoil a hold"
  holds = [(10, cove), (11, birch)]
  spoiling = each(
    Terms { ..valley(), leaves: 7 },
    Terms { ..valley(), leaves: 9 },
    Terms { ..valley(), returns: 11 },
    Terms { ..valley(), daily_minutes: 90 },
    Terms { ..valley(), shows_in_a_row: 1 },
    Terms { ..valley(), nights_off: Set.of([10]) },
  )
  expect broken_rule("mara", shows: [], holds: holds, db => set_terms(edit db, spoiling)) == rule

  emptied = Tour { ..tour_by("mara"), halls: Map() }
  expect broken_rule("mara", shows: [], holds: holds, db => db.tours.put("spring", emptied)) == rule

  var longer = valley()
  longer.set_drive(cove, birch, 900)
  expect broken_rule("mara", shows: [], holds: holds, db => set_terms(edit db, longer)) is none
}

test "the quotas hold back a new hold, but not the end of one" {
  expect broken_rule("ann", shows: [], lines: 49, db => set_hold(edit db, 9, ash)) is none
  expect broken_rule("ann", shows: [], lines: 50, db => set_hold(edit db, 9, ash))
    == "volunteers only hold within their hall's quota"
  expect broken_rule("mara", shows: [], lines: 10_000, db => set_hold(edit db, 9, ash))
    == "only a cancellation or a hold's end adds to a full history"

  night = each(9, 10)
  ended = broken_rule("ann", shows: [], holds: [(9, ash)], lines: 10_000, db => {
    end_hold(edit db, ash)
    set_shows(edit db, [(night, ash)])
  })

  expect ended
    == if night == 9 { none } else { some(Text("volunteers only book within their hall's quota")) }
}

fn add_asks(edit db: State, asks: [(Str, Place)]) {
  for i, (cancellation_id, hall) in asks {
    add_line(edit db, "ask {i}", hall: hall, what: :asked(14, cancellation_id))
  }
}

test "only the performer asks a hall, and once for each cancellation" {
  rule = "only the performer asks a hall, and once for each cancellation"
  expect broken_rule("mara", db => add_asks(edit db, [("0", ash), ("0", dale), ("1", ash)])) is none
  expect broken_rule("mara", db => add_asks(edit db, [("0", ash), ("0", ash)])) == rule
  expect broken_rule("ann", db => add_asks(edit db, [("0", ash)])) == rule
  expect broken_rule("mara", lines: 10_000, db => add_asks(edit db, [("0", ash)]))
    == "only a cancellation or a hold's end adds to a full history"
}

test "an ask changes no night, hold or set-up" {
  change = each(0..3)
  broken = broken_rule("mara", db => {
    add_asks(edit db, [("0", dale)])
    match change {
      0 => add_show(edit db, 14, dale)
      1 => set_hold(edit db, 14, dale)
      else => set_terms(edit db, Terms { ..valley(), nights_off: Set.of([14]) })
    }
  })

  expect broken == "an ask changes no night, hold or set-up"
}
