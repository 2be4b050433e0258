// These tests break each rule in `State.rules` on purpose. The mutations never do, so nothing else
// would notice if a rule were weakened or removed.

fn tour_by(performer_id: Str) -> Tour {
  Tour {
    performer_id,
    title: "Spring",
    notes: "",
    time_zone: "UTC",
    terms: Terms { leaves: 10, returns: 20, daily_minutes: 120, shows_in_a_row: 2 },
  }
}

fn sample_state() -> State {
  var sample = State {}
  sample.tours.insert("spring", tour_by("mara"))
  add_volunteer(edit sample, "ann", 1)
  sample
}

fn add_volunteer(edit db: State, user_id: Str, hall: Place) {
  db.volunteers.put(("spring", hall, user_id), Private("mara", Volunteer { email: "" }))
}

// Returns the name of the rule that this edit would break, or none if it's allowed.
fn broken_rule(user_id: Str, role: Int = 0, make_edit: fn(edit State)) -> Text? {
  before = sample_state()
  var after = copy before, tx = saved_state.fake_tx(user_id, Moment.epoch(), role)
  make_edit(edit after)
  saved_state.run_rules(before, after, edit tx)
  tx.broken_rule.map(rule => "{rule}")
}

test "only staff can set someone else's name" {
  expect broken_rule("ann", db => db.names.put("ann", "Ann")) is none
  expect broken_rule("bo", db => db.names.put("ann", "Ann")) is not none
  expect broken_rule("bo", Role.staff.rank(), db => db.names.put("ann", "Ann")) is none
}

test "only its performer sets up a tour" {
  rule = "only its performer sets up a tour"
  expect broken_rule("bo", db => db.tours.put("autumn", tour_by("bo"))) is none
  expect broken_rule("bo", db => db.tours.put("autumn", tour_by("mara"))) == rule
  expect broken_rule("bo", db => db.tours.put("spring", tour_by("bo"))) == rule
  expect broken_rule("bo", Role.admin.rank(), db => db.tours.remove("spring")) == rule
}

test "only the performer changes a hall's link" {
  code = Private("mara", Text("known"))
  expect broken_rule("mara", db => db.link_codes.put(("spring", 1), code)) is none
  expect broken_rule("ann", db => db.link_codes.put(("spring", 1), code)) is not none
}

test "volunteers add themselves, and only they or the performer remove them" {
  expect broken_rule("bo", db => add_volunteer(edit db, "bo", 2)) is none
  expect broken_rule("mara", db => add_volunteer(edit db, "bo", 2)) is not none
  expect broken_rule(each("ann", "mara"), db => db.volunteers.remove(("spring", 1, "ann"))) is none
  expect broken_rule("bo", db => db.volunteers.remove(("spring", 1, "ann"))) is not none
}
