import ./fixtures { ash, birch, cove, dale, shows_of, valley }

test "the route goes from home through the shows in date order, and home again" {
  found = journeys(valley(), shows_of([(13, cove), (8, ash), (10, birch)]))
  expect found.map(it => (it.from.place, it.to.place, it.days()))
    == [(home, ash, 1), (ash, birch, 2), (birch, cove, 3), (cove, home, 5)]
  expect journeys(valley(), Map()).is_empty()
}

fn fits_in(days: Int, from: Place, to: Place) -> Bool {
  (start, end) = (Stop { night: 8, place: from }, Stop { night: 8 + days, place: to })
  Journey { from: start, to: end }.fits(valley())
}

test "a journey fits to the minute, and each free day adds a day's driving" {
  expect fits_in(1, ash, birch) and fits_in(1, birch, ash)
  expect not fits_in(2, ash, cove)
  expect fits_in(3, ash, cove)
}

test "a journey with no driving time never fits" { expect not fits_in(9, cove, dale) }

test "a night between two runs joins them" {
  shows = shows_of([(8, ash), (9, birch), (11, dale)])
  strict = Terms { ..valley(), shows_in_a_row: 1 }
  expect [10, 12, 13].map(night => overlong_run(strict, shows, night)) == [some(4), some(2), none]
}
