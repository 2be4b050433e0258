import random
import ./fixtures { ash, birch, cove, dale, shows_of, valley }
import ./terms { home }

fn open_nights(shows: Shows, hall: Place, today: Night = 1) -> List<Night> {
  List
    .filled_by(25, night => night)
    .filter(night => obstacle(valley(), shows, Map(), hall, night, today, maybe_at: []) is none)
}

test "in an empty book, a far hall leaves time for the drives from home and back" {
  expect open_nights(Map(), ash) == [8, 9, 10, 11, 12, 13, 14, 15, 16, 17]
  expect open_nights(Map(), cove) == [10, 11, 12, 13, 14, 15]
}

test "a show has to be reachable from the one before, and leave the next reachable" {
  shows = shows_of([(12, ash)])
  expect open_nights(shows, cove) == [15]
  expect obstacle(valley(), shows, Map(), cove, 14, 1, maybe_at: []) is some(:cannot_arrive(_))
  expect obstacle(valley(), shows, Map(), cove, 10, 1, maybe_at: []) is some(:cannot_go_on(_))
}

test "a show can't lengthen a run past the limit, from either end or the middle" {
  expect open_nights(shows_of([(10, ash), (11, birch)]), dale) == [8, 13, 14, 15, 16, 17]
  expect obstacle(valley(), shows_of([(10, ash), (12, birch)]), Map(), dale, 11, 1, maybe_at: [])
    == :too_many_in_a_row(3)
}

test "days that have gone by don't count as travel days" {
  expect open_nights(shows_of([(8, ash)]), cove, today: 11) == [14, 15]
  expect open_nights(shows_of([(8, ash)]), dale, today: 15) == [16, 17]
}

test "a hall's own night doesn't stand in the way of its move" {
  var shows = shows_of([(10, ash), (11, birch)])
  reserve(valley(), edit shows, Map(), ash, 12, 1, maybe_at: [])
  expect shows == shows_of([(11, birch), (12, ash)])
}

test "a hall can't move away if the halls on either side are too far apart" {
  shows = shows_of([(9, ash), (10, birch), (11, cove)])
  expect obstacle(valley(), shows, Map(), birch, 14, 1, maybe_at: []) is some(:cannot_bypass(_))
}

test "days that have gone by don't count for the journey that a move leaves" {
  shows = shows_of([(8, ash), (13, birch), (14, cove)])
  expect obstacle(valley(), shows, Map(), birch, 16, today: 11, maybe_at: []) is none
  expect obstacle(valley(), shows, Map(), birch, 16, today: 12, maybe_at: [])
      is some(:cannot_bypass(journey))
    and (journey.from.place, journey.to.place, journey.days()) == (ash, cove, 2)
}

test "a show that has been played can't be moved" {
  expect obstacle(valley(), shows_of([(9, ash)]), Map(), ash, 14, 10, maybe_at: [])
    == :already_played
}

// A slow model, which lives through the tour a day at a time.
fn can_be_toured(terms: Terms, shows: Shows) -> Bool {
  var place = home, driven = 0, run = 0
  for day in terms.leaves..=terms.returns {
    driven += terms.daily_minutes
    run = if shows.has(day) { run + 1 } else { 0 }
    if run > terms.shows_in_a_row { return false }
    if not shows.has(day) and day != terms.returns { continue }

    next = shows.get(day) else home
    needed = terms.drive(place, next) else return false
    if needed > driven { return false }
    (place, driven) = (next, 0)
  }

  true
}

test "a night is given just when the whole tour could still be driven" (seed: u32) {
  var rng = random.new(seed), shows = Map<Night, Place>()
  var terms = Terms { leaves: 8, returns: 20, daily_minutes: 60, shows_in_a_row: 1 + rng.below(3) }
  for from in 0..8 {
    for to in 0..from {
      if rng.below(10) > 0 { terms.set_drive(from, to, 30 + 30 * rng.below(5)) }
    }
  }

  for _ in 0..60 {
    (hall, night) = (1 + rng.below(7), 8 + rng.below(12))
    var wanted = copy shows
    wanted.retain((_, other) => other != hall)
    wanted[night] = hall
    expected = if not shows.has(night) and can_be_toured(terms, wanted) {
      wanted
    } else {
      copy shows
    }

    reserve(terms, edit shows, Map(), hall, night, 1, maybe_at: []) catch _ {}
    expect shows == expected
  }
}

// Each journey, as the stop that it starts from and the one that it ends at.
pub fn walked_journeys(terms: Terms, shows: Shows) -> List<(Stop, Stop)> {
  var found = List<(Stop, Stop)>(), last = Stop { night: terms.leaves - 1, place: home }
  for night in terms.leaves..=terms.returns {
    if not shows.has(night) and night != terms.returns { continue }
    next = Stop { night, place: shows.get(night) else home }
    found.push((last, next))
    last = next
  }

  found
}

// She only drives on the days after she has learned of the journey.
pub fn can_be_driven(terms: Terms, from: Stop, to: Stop, learned: Night) -> Bool {
  var to_go = Int(terms.drive(from.place, to.place) else return false)
  for day in from.night + 1..=to.night {
    if day > learned { to_go -= terms.daily_minutes }
  }

  to_go <= 0
}

// The model for a tour that's under way, or that already has a journey that doesn't fit. It returns
// the shows as they'd be, or none if the hall can't have the night.
pub fn modelled_booking(
  terms: Terms,
  shows: Shows,
  hall: Place,
  night: Night,
  today: Night,
) -> Shows? {
  is_offered = night >= terms.leaves and night < terms.returns and not terms.nights_off.has(night)
  if not is_offered or night <= today or shows.has(night) { return none }

  var wanted = Map<Night, Place>(), run = 0
  for day in terms.leaves..terms.returns {
    if shows.get(day) == hall and day < today { return none }
    if shows.get(day) is some(taken_by) and taken_by != hall { wanted[day] = taken_by }
    if day == night { wanted[day] = hall }
    run = if wanted.has(day) { run + 1 } else { 0 }
    if run > terms.shows_in_a_row { return none }
  }

  known = walked_journeys(terms, shows)
  for (from, to) in walked_journeys(terms, wanted) {
    if not known.has((from, to)) and not can_be_driven(terms, from, to, today) { return none }
  }

  wanted
}

test "on a tour under way, with nights off and cancellations, the slow model gives the same nights" (
  seed: u32,
) {
  var rng = random.new(seed), shows = Map<Night, Place>(), today = 5
  var terms = Terms { leaves: 8, returns: 22, daily_minutes: 60, shows_in_a_row: 1 + rng.below(3) }
  for _ in 0..rng.below(4) { _ = terms.nights_off.add(8 + rng.below(14)) }
  for from in 0..8 {
    for to in 0..from {
      if rng.below(10) > 0 { terms.set_drive(from, to, 30 + 30 * rng.below(8)) }
    }
  }

  while today < 23 {
    (hall, night) = (1 + rng.below(7), 7 + rng.below(16))
    match rng.below(16) {
      0 => today += 1
      1 | 2 => if night >= today { _ = shows.swap_remove(night) }
      3 => terms.set_drive(hall, rng.below(hall), 30 + 30 * rng.below(8))
      else => {
        expected = modelled_booking(terms, shows, hall, night, today) else copy shows
        reserve(terms, edit shows, Map(), hall, night, today, maybe_at: []) catch _ {}
        expect shows == expected
      }
    }
  }
}

// The shows as they'd be for each way that the holds could turn out.
pub fn outcomes(shows: Shows, holds: Holds) -> List<Shows> {
  var found: List<Shows> = [shows]
  for night, hold in holds {
    for i in 0..found.size {
      var confirmed = copy found[i]
      confirmed[night] = hold.hall
      found.push(confirmed)
    }
  }

  found
}

// The model tries the night with each outcome of the other halls' holds in turn.
pub fn fits_any_outcome(
  terms: Terms,
  shows: Shows,
  holds: Holds,
  hall: Place,
  night: Night,
  today: Night,
) -> Bool {
  is_confirming = holds.get(night)?.hall == hall
  var others = copy holds
  others.retain((_, hold) => hold.hall != hall and not is_confirming)
  outcomes(shows, others).all(it => modelled_booking(terms, it, hall, night, today) is not none)
}

fn holds_of(pairs: [(Night, Place)]) -> Holds {
  Map.of(pairs, ((night, hall)) => (night, Hold { hall, last_day: 7 }))
}

test "a move can't leave a gap on either side of a hold, or between two" {
  (booked, held) = each(
    ([(9, ash), (10, birch)].list(), [(11, cove)].list()),
    ([(10, birch), (11, cove)].list(), [(9, ash)].list()),
    ([(10, birch)].list(), [(9, ash), (11, cove)].list()),
  )
  expect obstacle(valley(), shows_of(booked), holds_of(held), birch, 14, 1, maybe_at: [])
      is some(:journey_with_holds(named, journey))
    and named.map(stop => (stop.night, stop.place)) == held
    and (journey.from.place, journey.to.place) == (ash, cove)
}

test "a night is given just when it fits however the other holds turn out" (seed: u32) {
  var rng = random.new(seed), shows = Map<Night, Place>(), holds = Map<Night, Hold>()
  var terms = Terms { leaves: 8, returns: 22, daily_minutes: 60, shows_in_a_row: 1 + rng.below(3) }
  for from in 0..8 {
    for to in 0..from {
      if rng.below(20) > 0 { terms.set_drive(from, to, 30 + 30 * rng.below(6)) }
    }
  }

  for _ in 0..120 {
    (hall, night) = (1 + rng.below(7), 7 + rng.below(16))
    fits = obstacle(terms, shows, holds, hall, night, 1, maybe_at: []) is none
    expect fits == fits_any_outcome(terms, shows, holds, hall, night, 1)

    match rng.below(12) {
      0 | 1 => shows.retain((_, other) => other != hall)
      2 => terms.set_drive(hall, rng.below(hall), 30 + 30 * rng.below(6))
      choice if fits => {
        holds.retain((_, hold) => hold.hall != hall)
        if choice < 10 and route.night_of(shows, hall) is none {
          holds[night] = Hold { hall, last_day: 7 }
        } else {
          shows = with_show(shows, hall, night)
        }
      }
      else => {}
    }
  }
}
