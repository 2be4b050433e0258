// Plays random seasons through the real mutations, queries and store rules, beside a slow model.
// The model has no history. It notes the day on which each journey first appears, and each way that
// the book has stood at each step, and works out her date from a fixed offset.
import calls { Edit }
import random { Rng }
import server/backend { Tx, User }
import server/saved_state
import ../share/wording
import ./access
import ./asks { AskStatus }
import ./booking { can_be_driven, fits_any_outcome, modelled_booking, outcomes, walked_journeys }
import ./choices
import ./date_book
import ./drives { Drive }
import ./fixtures { march, spring }
import ./halls
import ./holds
import ./itinerary
import ./lapses
import ./legs
import ./prospects { Hold, Holds }
import ./route { Shows, Stop }
import ./shows
import ./state { State }
import ./terms { Night, Place, Terms, date_of, home }
import ./tours { Details }
import ./vacancies
import ./volunteers
import ./warnings

const all_halls: List<Place> = [1, 2, 3, 4, 5, 6]

const zones: List<(Text, Duration)> = [
  ("UTC", 0h),
  ("Pacific/Honolulu", -10h),
  ("Pacific/Kiritimati", 14h),
]

data Trip { from: Stop, to: Stop, learned: Night, learned_at: Moment }

data Model {
  terms: Terms,
  now: Moment,
  offset: Duration,
  today: Night,
  halls: List<Place> = all_halls,
  booked: Shows = Map(),
  books: List<(Moment, Shows)> = [],
  trips: List<Trip> = [],
  cancelled: Map<Night, Place> = Map(),
  asked: Set<(Night, Place)> = Set(),  // since the night was last cancelled
  holds: Holds = Map(),
  shaken: Set<Night> = Set(),  // holds that have been through a cancellation or a new driving time
  lapses: Int = 0,
  with_news: Set<Place> = Set(),  // halls that have a line of the history
}

fn Trip.fits(self, terms: Terms) -> Bool { can_be_driven(terms, @from, @to, @learned) }

fn Trip.days(self) -> Int { max(0, @to.night - max(@from.night, @learned)) }

fn Model.day_of(self, at: Moment) -> Night { (at + @offset).ms() / 86_400_000 }

fn Model.set_shows(edit self, wanted: Shows) {
  journeys = if wanted.is_empty() { [] } else { walked_journeys(@terms, wanted) }
  @trips = journeys.map(((from, to)) => {
    known = @trips.first_where(trip => (trip.from, trip.to) == (from, to))
    known else Trip { from, to, learned: @today, learned_at: @now }
  })

  @books.push((@now, wanted))
  @booked = wanted
}

// Her last stop whose night has passed, unless she has yet to leave home.
fn Model.last_stop(self) -> Stop? {
  walked_journeys(@terms, @booked).map(((from, _)) => from).last_where(stop => stop.night < @today)
}

// Each place that has been her next stop since the night of this one.
fn Model.next_stops(self, last: Stop) -> List<Place> {
  @books.filter(((at, _)) => @day_of(at) > last.night).map(((_, book)) => {
    next = book.keys().filter(night => night > last.night).min() else return home
    book.get(next) else panic("it's in the book")
  })
}

// Whether this would send her somewhere new that she can't reach from wherever she has got to.
fn Model.would_strand(self, wanted: Shows) -> Bool {
  last = @last_stop() else return false
  (from, to) = walked_journeys(@terms, wanted).first_where(((start, _)) => start == last)
    else panic("she goes on from her last stop")
  if walked_journeys(@terms, @booked).has((from, to)) { return false }

  @next_stops(last).any(place => {
    (place == home or @halls.has(place))
      and place != to.place
      and not can_be_driven(@terms, Stop { night: @today, place }, to, @today)
  })
}

// The shows as they'd be, or none if the hall can't have the night.
fn Model.with_booking(self, hall: Place, night: Night) -> Shows? {
  wanted = try modelled_booking(@terms, @booked, hall, night, @today)
  if not fits_any_outcome(@terms, @booked, @holds, hall, night, @today) { return none }
  if @would_strand(wanted) { none } else { wanted }
}

fn Model.night_of(self, hall: Place) -> Night? {
  @terms.nights().first_where(night => @booked.get(night) == hall)
}

fn Model.on_hold(self, hall: Place) -> Night? {
  @terms.nights().first_where(night => @holds.get(night)?.hall == hall)
}

fn Model.is_waiting(self, hall: Place) -> Bool {
  @night_of(hall) is none and @on_hold(hall) is none
}

fn Model.is_at_risk(self, night: Night) -> Bool {
  outcomes(@booked, @holds).any(book => walked_journeys(@terms, book).any(((from, to)) => {
    (from.night == night or to.night == night) and not can_be_driven(@terms, from, to, @today)
  }))
}

fn Model.may_have(self, hall: Place, night: Night) -> Bool {
  @with_booking(hall, night) is not none
}

fn Model.takers(self, night: Night) -> List<Place> {
  @halls.filter(hall => @is_waiting(hall) and @may_have(hall, night))
}

// Returns none unless the night was cancelled, and the hall could fill it.
fn Model.ask_status(self, hall: Place, night: Night) -> AskStatus? {
  canceller = try @cancelled.get(night)
  if hall == canceller or not @takers(night).has(hall) { return none }
  if @asked.has((night, hall)) { return :asked }
  if volunteers_of(hall).has("ann") { :offered } else { :no_volunteer }
}

table volunteers_of(hall: Place) -> List<Text> {
  1    => []
  2    => ["mara"]
  3    => ["mara", "ann"]
  else => ["ann"]
}

// Returns none if these dates and limits are to be refused.
fn Model.with_terms(self, terms: Terms) -> Model? {
  if terms.leaves != @terms.leaves and terms.leaves < @today { return none }
  if terms.nights().count(night => @booked.has(night)) < @booked.size { return none }

  var run = 0
  for night in terms.nights() {
    run = if @booked.has(night) { run + 1 } else { 0 }
    if run > terms.shows_in_a_row { return none }
  }

  var trips = List<Trip>()
  for i, was in @trips {
    (from, to) = walked_journeys(terms, @booked)[i]
    now = Trip { ..was, from, to }
    if was.fits(@terms) and not now.fits(terms) { return none }
    if can_be_driven(@terms, was.from, was.to, 0) and not can_be_driven(terms, from, to, 0) {
      return none
    }

    trips.push(now)
  }

  Model { ..self, terms, trips }
}

// They're also refused if they would be with any of the holds confirmed.
fn Model.holds_allow(self, terms: Terms) -> Bool {
  @holds.all((_, hold) => hold.last_day < terms.leaves) and outcomes(@booked, @holds).all(book => {
    var confirmed = copy self
    confirmed.set_shows(book)
    confirmed.with_terms(terms) is not none
  })
}

type Season { model: Model, db: State = State {}, id: Text = "", now: Moment }

fn mara() -> User { backend.fake_user("mara") }

// Returns false if the mutation refuses. Whatever it accepts has to pass the store's rules.
fn Season.accepts<E>(
  edit self,
  by: Str = "mara",
  mutation: fn(edit State, edit Tx) fails E,
) -> Bool {
  var after = copy @db, tx = saved_state.fake_tx(by, @now)
  mutation(edit after, edit tx) catch _ { return false }
  saved_state.run_rules(@db, after, edit tx)
  expect tx.broken_rule is none
  @db = after
  true
}

fn Season.pass(edit self, time: Duration) {
  @now += time
  today = @model.day_of(@now)
  @model.books.push((@now, @model.booked))
  (@model.now, @model.today) = (@now, today)
  @model.lapses += @model.holds.count((_, hold) => hold.last_day < today)
  @model.holds.retain((_, hold) => hold.last_day >= today)
}

fn Season.set_drive(edit self, from: Place, to: Place, minutes: terms.Minutes?) {
  signpost = drives.signposts(mara(), @db, @id).first_where(it => it.place == from)
  (id, saved) = (copy @id, signpost?.drives else panic("it's on the tour"))
  change =
    Edit.of(saved, saved.map(drive => if drive.to == to { Drive { to, minutes } } else { drive }))
  expect @accepts((db, _) => { _ = drives.save(mara(), edit db, id, from, change) })
  @model.terms.set_drive(from, to, minutes)
  @model.shaken = Set.of(@model.holds.keys())
}

// No email is sent in a season, so she has to remove Ann first if Ann is owed any.
fn Season.remove_hall(edit self, hall: Place) {
  id = copy @id
  if @model.is_waiting(hall) and @model.with_news.has(hall) and volunteers_of(hall).has("ann") {
    expect not @accepts((db, tx) => halls.remove(mara(), edit db, edit tx, id, hall))
    expect @accepts((db, tx) => volunteers.remove(mara(), edit db, edit tx, id, hall, "ann"))
  }

  is_removed = @accepts((db, tx) => halls.remove(mara(), edit db, edit tx, id, hall))
  expect is_removed == @model.is_waiting(hall)
  if is_removed { @model.halls.retain(other => other != hall) }
}

fn random_minutes(edit rng: Rng) -> terms.Minutes? {
  if rng.below(12) == 0 { none } else { 60 + 60 * rng.below(6) }
}

fn plan_season(edit rng: Rng, first_day: Int = 6) -> Season {
  (time_zone, offset) = zones[rng.below(zones.size)]
  (leaves, returns) = (march(8).day_number(), march(18).day_number())
  model = Model {
    terms: Terms { leaves, returns, daily_minutes: 120, shows_in_a_row: 2 },
    now: march(first_day).start_of_day(),
    offset,
    today: 0,
  }

  var season = Season { model, now: model.now }
  var tx = saved_state.fake_tx("mara", season.now)
  season.id = tours.create(mara(), edit season.db, edit tx, Details { ..spring(), time_zone })
  for hall in all_halls {
    _ = halls.add(mara(), edit season.db, edit tx, season.id, "Hall {hall}")
    code = volunteers.link_code(season.db, mara(), season.id, hall)
    for name in volunteers_of(hall) {
      volunteers.join(backend.fake_user(name), edit season.db, edit tx, season.id, hall, code)
    }
  }

  for hall in all_halls {
    for other in home..hall { season.set_drive(hall, other, random_minutes(edit rng)) }
  }

  season
}

fn Season.reserve(edit self, hall: Place, night: Night) {
  (id, booked) = (copy @id, @model.night_of(hall).map(date_of))
  wanted = @model.with_booking(hall, night)
  is_given =
    @accepts((db, tx) => shows.reserve(mara(), edit db, edit tx, id, hall, date_of(night), booked))
  expect is_given == (wanted is not none)
  @model.book(hall, night, wanted else return)
}

fn Model.book(edit self, hall: Place, night: Night, wanted: Shows) {
  @set_shows(wanted)
  _ = @with_news.add(hall)
  _ = @cancelled.swap_remove(night)
  @holds.retain((_, hold) => hold.hall != hall)
}

fn Season.hold(edit self, hall: Place, night: Night, chosen: Night?) {
  (id, date, last_date) = (copy @id, date_of(night), chosen.map(date_of))
  last_day = chosen else min(@model.today + 14, @model.terms.leaves - 1)
  is_held = @accepts((db, tx) => {
    _ = holds.make(mara(), edit db, edit tx, id, hall, date, last_date)
  })

  expect is_held
    == (@model.takers(night).has(hall) and @model.today <= last_day < @model.terms.leaves)
  if not is_held { return }
  @model.holds[night] = Hold { hall, last_day }
  _ = @model.shaken.swap_remove(night)
  _ = @model.with_news.add(hall)
}

fn Season.set_last_day(edit self, night: Night, last_day: Night) {
  (id, hold) = (copy @id, copy @model.holds.get(night) else return)
  change = Edit.of(date_of(hold.last_day), date_of(last_day))
  is_set = @accepts((db, tx) => {
    _ = holds.set_last_day(mara(), edit db, edit tx, id, hold.hall, date_of(night), change)
  })

  expect is_set == (@model.today <= last_day < @model.terms.leaves)
  if is_set { @model.holds[night] = Hold { ..hold, last_day } }
}

fn Season.confirm(edit self, hall: Place, night: Night) -> ignorable Bool {
  id = copy @id
  wanted = if @model.on_hold(hall) == night { @model.with_booking(hall, night) } else { none }
  is_given = @accepts((db, tx) => holds.confirm(mara(), edit db, edit tx, id, hall, date_of(night)))
  expect is_given == (wanted is not none)
  if wanted is some(book) { @model.book(hall, night, book) }
  is_given
}

fn Season.release(edit self, hall: Place, night: Night) {
  id = copy @id
  is_released =
    @accepts((db, tx) => holds.release(mara(), edit db, edit tx, id, hall, date_of(night)))
  expect is_released == (@model.on_hold(hall) == night)
  if is_released { _ = @model.holds.swap_remove(night) }
}

// The server does this at midnight. Here it's often days late, as on a server with no room left.
fn Season.note_lapse(edit self, hall: Place) {
  (id, tour) = (copy @id, @db.tours.get(@id) else panic("it was planned"))
  expect @accepts(by: "", (db, tx) => lapses.note_if_lapsed(edit db, edit tx, id, tour, hall))
}

// Whatever the rules for booking say, only a cancellation or a driving time can spoil a hold.
fn Season.check_holds_can_be_confirmed(self) {
  for night, hold in @model.holds {
    if not @model.shaken.has(night) { expect not @model.is_at_risk(night) }
    var tried = copy self
    tried.pass(1ms)  // A fake change's ids go by its time.
    if not @model.is_at_risk(night) { expect tried.confirm(hold.hall, night) }
  }
}

fn Season.cancel(edit self, hall: Place) {
  (id, night) = (copy @id, @model.night_of(hall) else return)
  is_cancelled =
    @accepts((db, tx) => shows.cancel(mara(), edit db, edit tx, id, hall, date_of(night), ""))
  expect is_cancelled == (night >= @model.today)
  if not is_cancelled { return }

  // Whatever the rule for notices says, no cancellation goes unannounced.
  expect vacancies.list(mara(), @db, @now, id).any(notice => notice.date == date_of(night))

  safe = @model.holds.keys().filter(held => not @model.is_at_risk(held))
  var left = copy @model.booked
  _ = left.swap_remove(night)
  @model.set_shows(left)
  expect @warned_halls()
    == safe
      .filter(held => @model.is_at_risk(held))
      .filter_map(held => @model.holds.get(held)?.hall)
      .sorted()
  @model.cancelled[night] = hall
  for other in all_halls { _ = @model.asked.swap_remove((night, other)) }
  @model.shaken = Set.of(@model.holds.keys())
}

// The halls that are to be warned because of the newest line of the history.
fn Season.warned_halls(self) -> List<Place> {
  (key, line) = copy @db.history.all().to_list().last() else panic("it has a line")
  tour = @db.tours.get(@id) else panic("it was planned")
  warnings.about(@db, @id, tour, key.1, access.without_reason(line), @now).map(it => it.hall)
}

// She mostly picks a night that has been cancelled.
fn Season.ask(edit self, edit rng: Rng, hall: Place, other_night: Night) {
  nights = @model.cancelled.keys() + [other_night]
  (id, night) = (copy @id, nights[rng.below(nights.size)])
  @pass(1ms)
  before = copy @db
  is_asked = @accepts((db, tx) => asks.ask(mara(), edit db, edit tx, id, hall, date_of(night)))
  expect is_asked == (@model.ask_status(hall, night) == :offered)
  if not is_asked { return }
  _ = @model.asked.add((night, hall))
  _ = @model.with_news.add(hall)

  // Whatever the rules for asking say, no hall's calendar changes.
  for other in @model.halls {
    expect choices.for_hall(mara(), @db, @now, id, other)
      == choices.for_hall(mara(), before, @now, id, other)
  }
}

fn Season.toggle_night_off(edit self, night: Night) {
  (id, is_off) = (copy @id, not @model.terms.nights_off.has(night))
  is_set = @accepts(
    (db, tx) => date_book.set_night_off(mara(), edit db, edit tx, id, date_of(night), is_off)
  )
  expect is_set
    == (@model.terms.nights().has(night)
      and not @model.booked.has(night)
      and not @model.holds.has(night))
  if not is_set { return }
  _ = if is_off {
    @model.terms.nights_off.add(night)
  } else {
    @model.terms.nights_off.swap_remove(night)
  }
}

fn Season.change_terms(edit self, edit rng: Rng) {
  var terms = copy @model.terms
  match rng.below(4) {
    0 => terms = Terms { ..terms, leaves: march(6 + rng.below(6)).day_number() }
    1 => terms = Terms { ..terms, returns: march(14 + rng.below(7)).day_number() }
    2 => terms.daily_minutes = 60 + 30 * rng.below(5)
    else => terms.shows_in_a_row = 1 + rng.below(3)
  }

  (id, saved) = (copy @id, tours.one(mara(), @db, @id))
  change = Edit.of(saved, Details {
    ..saved,
    leaves: date_of(terms.leaves),
    returns: date_of(terms.returns),
    daily_minutes: terms.daily_minutes,
    shows_in_a_row: terms.shows_in_a_row,
  })

  wanted = if @model.holds_allow(terms) { @model.with_terms(terms) } else { none }
  expect @accepts((db, tx) => { _ = tours.update(mara(), edit db, edit tx, id, change) })
    == (wanted is not none)
  @model = wanted else return
}

fn Season.change_zone(edit self, edit rng: Rng) {
  (time_zone, offset) = zones[rng.below(zones.size)]
  (id, saved) = (copy @id, tours.one(mara(), @db, @id))
  var wanted = Model { ..@model, offset }
  wanted.today = wanted.day_of(@now)
  wanted.trips = @model.trips.map(trip => Trip { ..trip, learned: wanted.day_of(trip.learned_at) })
  is_allowed = offset == @model.offset
    or (@model.today < @model.terms.leaves
      and wanted.today < @model.terms.leaves
      and @model.holds.all((_, hold) => wanted.today <= hold.last_day))

  change = Edit.of(saved, Details { ..saved, time_zone })
  expect @accepts((db, tx) => { _ = tours.update(mara(), edit db, edit tx, id, change) })
    == is_allowed
  if is_allowed { @model = wanted }
}

fn name_of(place: Place) -> Text {
  if place == home { "Home" } else { "Hall {place}" }
}

fn Trip.late_change(self) -> Text? {
  if @days() == @to.night - @from.night { return none }
  place = if @from.place == home { "home" } else { name_of(@from.place) }
  day = wording.full_day(date_of(@to.night - @days() + 1))
  "This journey changed late, so you're taken to set off from {place} on {day}."
}

fn Model.is_shown_as(self, trip: Trip, leg: legs.Leg) -> Bool {
  leg.late_change == trip.late_change()
    and (leg.from, leg.to, leg.days, leg.fits)
      == (name_of(trip.from.place), name_of(trip.to.place), trip.days(), trip.fits(@terms))
}

fn Season.check_route(self) {
  stages = itinerary.stages(mara(), @db, @now, @id)
  expect stages.map(stage => stage.arrives) == @model.trips.map(trip => date_of(trip.to.night))
  for i, trip in @model.trips {
    expect @model.is_shown_as(trip, stages[i].leg)
    expect (stages[i].problem is none) == (trip.fits(@model.terms) or trip.to.night < @model.today)
  }
}

fn Season.check_vacancies(self) {
  nights = @model.terms.nights().filter(night => {
    @model.cancelled.has(night) and night >= @model.today and not @model.terms.nights_off.has(night)
  })

  listed = vacancies.list(mara(), @db, @now, @id)
  expect listed.map(vacancy => vacancy.date) == nights.map(date_of)
  for i, night in nights {
    canceller = @model.cancelled.get(night) else panic("it was cancelled")
    fillers =
      listed[i].others.filter(other => other.availability is :open(_)).map(other => other.hall)
    expect listed[i].hall_name == name_of(canceller)
    expect listed[i].hold?.hall == @model.holds.get(night)?.hall
    expect fillers == @model.takers(night).filter(hall => hall != canceller)
    for hall in all_halls {
      expect listed[i].asks.get(hall) == @model.ask_status(hall, night)
    }

    match @model.trips.first_where(trip => trip.from.night < night < trip.to.night) {
      some(trip) => expect listed[i].new_journey is some(leg) and @model.is_shown_as(trip, leg)
      none => expect listed[i].new_journey is none
    }
  }
}

fn Season.check_calendars(self, hall: Place) {
  book = date_book.calendar(mara(), @db, @now, @id)
  stages = itinerary.stages(mara(), @db, @now, @id)
  offered = choices.for_hall(mara(), @db, @now, @id, hall)
  expect offered.hold?.held.date == @model.on_hold(hall).map(date_of)
  for own in choices.my_halls(backend.fake_user("ann"), @db, @now) {
    expect own.is_at_risk == (@model.on_hold(own.number) is some(held) and @model.is_at_risk(held))
  }

  expect offered.may_cancel == (@model.night_of(hall) is some(booked) and booked >= @model.today)
  for i, night in @model.terms.nights() {
    if @model.holds.get(night) is some(hold) {
      expect offered.nights[i].availability is :held(shown)
        and (shown.hall, shown.last_day) == (hold.hall, date_of(hold.last_day))
        and book.entries[i].use is :held(checked)
        and checked.held == shown
        and (checked.risk is not none) == @model.is_at_risk(night)
        and (offered.hold == checked) == (hold.hall == hall)
      continue
    }

    expect (offered.nights[i].availability is :open(_)) == @model.may_have(hall, night)
    if @model.trips.find_where(trip => trip.to.night == night) is some(at) {
      expect book.entries[i].use is :show(show)
        and show.may_cancel == (night >= @model.today)
        and show.is_flagged == (stages[at].problem is not none)
        and @model.is_shown_as(@model.trips[at], show.legs.arrival)
        and @model.is_shown_as(@model.trips[at + 1], show.legs.onward)
    } else if @model.terms.nights_off.has(night) {
      expect book.entries[i].use is :night_off
    } else {
      expect book.entries[i].use
        == if night <= @model.today { :passed } else { :free(@model.takers(night).size) }
    }
  }
}

test "every change, notice, route and calendar of a season agrees with a slow model" (seed: u32) {
  set_time_limit(120s)
  var rng = random.new(seed)
  var season = plan_season(edit rng)
  for _ in 0..80 {
    season.pass(1s + 1h * rng.below(8))
    if season.model.halls.size > 4 and rng.below(40) == 0 {
      season.remove_hall(season.model.halls[rng.below(season.model.halls.size)])
    }

    hall = season.model.halls[rng.below(season.model.halls.size)]
    night = march(7 + rng.below(13)).day_number()
    match rng.below(17) {
      0..=2 => season.cancel(hall)
      3 => season.toggle_night_off(night)
      4 => season.set_drive(hall, rng.below(hall), random_minutes(edit rng))
      5 | 6 => season.change_terms(edit rng)
      7 => season.change_zone(edit rng)
      else => season.reserve(hall, night)
    }

    season.ask(edit rng, hall, night)
    expect season.db.shows_of(season.id) == season.model.booked
    season.check_route()
    season.check_vacancies()
    season.check_calendars(hall)
  }
}

test "a season with holds agrees with a slow model, and each can be confirmed while it lasts" (
  seed: u32,
) {
  set_time_limit(120s)
  var rng = random.new(seed)
  var season = plan_season(edit rng, first_day: 2)
  for _ in 0..80 {
    season.pass(1s + 1h * rng.below(5))
    if season.model.halls.size > 4 and rng.below(30) == 0 {
      season.remove_hall(season.model.halls[rng.below(season.model.halls.size)])
      season.pass(1s)
    }

    hall = season.model.halls[rng.below(season.model.halls.size)]
    night = march(7 + rng.below(13)).day_number()
    (on_hold, last_day) =
      (season.model.on_hold(hall) else night, season.model.today + rng.below(5) - 1)
    match rng.below(35) {
      0..=3 => season.cancel(hall)
      4 => season.toggle_night_off(night)
      5 => season.set_drive(hall, rng.below(hall), random_minutes(edit rng))
      6..=8 => season.change_terms(edit rng)
      9..=11 => season.confirm(hall, on_hold)
      12 => season.release(hall, on_hold)
      13 => season.set_last_day(on_hold, last_day)
      14 => season.note_lapse(hall)
      15..=20 => season.hold(hall, night, last_day)
      21..=25 => season.hold(hall, night, none)
      26..=28 => season.change_zone(edit rng)
      else => season.reserve(hall, night)
    }

    season.ask(edit rng, hall, night)
    expect season.db.shows_of(season.id) == season.model.booked
    expect season.db.holds_of(season.id, season.model.today) == season.model.holds
    season.check_route()
    season.check_vacancies()
    season.check_calendars(hall)
    season.check_holds_can_be_confirmed()
  }

  // However late they're noted, each lapse is one line, which has its hall's name.
  for hall in all_halls {
    season.pass(1ms)
    season.note_lapse(hall)
  }

  events = season.db.history.all().values().map(access.without_reason)
  lapses = events.filter(event => event.what is :hold(:lapsed, _, _))
  expect lapses.size == season.model.lapses
  expect lapses.all(event => event.hall_name == name_of(event.hall))
}
