pub const ash: Place = 1
pub const birch: Place = 2
pub const cove: Place = 3
pub const dale: Place = 4

// She leaves on the 8th and is back on the 18th, with two hours a day and two shows in a row. Cove
// is a long way from everywhere, and nobody has said how far it is from Dale.
pub fn valley() -> Terms {
  var tour = Terms { leaves: 8, returns: 18, daily_minutes: 120, shows_in_a_row: 2 }
  tour.set_drive(home, ash, 60)
  tour.set_drive(home, birch, 120)
  tour.set_drive(home, cove, 300)
  tour.set_drive(home, dale, 90)
  tour.set_drive(ash, birch, 120)
  tour.set_drive(ash, cove, 241)
  tour.set_drive(ash, dale, 30)
  tour.set_drive(birch, cove, 100)
  tour.set_drive(birch, dale, 45)
  tour
}

pub fn shows_of(pairs: [(Night, Place)]) -> Shows { Map.of(pairs, pair => pair) }

test "the route goes from home through the shows in date order, and home again" {
  found = journeys(valley(), shows_of([(13, cove), (8, ash), (10, birch)]))
  expect found.map(it => (it.from.place, it.to.place, it.days()))
    == [(home, ash, 1), (ash, birch, 2), (birch, cove, 3), (cove, home, 5)]
  expect journeys(valley(), Map()).is_empty()
}

fn fits_in(days: Int, from: Place, to: Place) -> Bool {
  (start, end) = (Stop { night: 8, place: from }, Stop { night: 8 + days, place: to })
  Journey { from: start, to: end }.fits(valley())
}

test "a journey fits to the minute, and each free day adds a day's driving" {
  expect fits_in(1, ash, birch) and fits_in(1, birch, ash)
  expect not fits_in(2, ash, cove)
  expect fits_in(3, ash, cove)
}

test "a journey with no driving time never fits" { expect not fits_in(9, cove, dale) }

test "a night between two runs joins them" {
  shows = shows_of([(8, ash), (9, birch), (11, dale)])
  strict = Terms { ..valley(), shows_in_a_row: 1 }
  expect [10, 12, 13].map(night => overlong_run(strict, shows, night)) == [some(4), some(2), none]
}
