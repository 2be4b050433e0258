// A hold, as the page shows it.
import time { Date }
import ./promises
import ./prospects { Hold, Holds }
import ./reasons
import ./route { Shows, Stop }
import ./state { Tour }
import ./terms { Night, Place, date_of }

// This is on every calendar.
pub data HeldNight { date: Date, hall: Place, name: Text, last_day: Date }

// This is for the performer and the hold's own hall. `risk` says why a journey might not fit.
pub data CheckedHold { held: HeldNight, risk: Text? }

pub fn HeldNight.new(tour: Tour, night: Night, hold: Hold) -> HeldNight {
  HeldNight {
    date: date_of(night),
    hall: hold.hall,
    name: tour.name_of(hold.hall),
    last_day: date_of(hold.last_day),
  }
}

// Returns none if nobody holds the night.
pub fn check(tour: Tour, shows: Shows, holds: Holds, night: Night) -> CheckedHold? {
  // A hold is said to be at risk just when a journey to or from it might not fit.
  claim (result is none) == not holds.has(night)
  claim if result is some(checked)
      and tour.terms.leaves <= night < tour.terms.returns
      and not shows.has(night) {
    (checked.risk is none) == promises.is_in_reach(tour.terms, shows, holds, night)
  }

  hold = try holds.get(night)
  misfit = prospects.misfit_at(tour.terms, shows, holds, Stop { night, place: hold.hall })
  CheckedHold {
    held: HeldNight(tour, night, hold),
    risk: misfit.map(journey => reasons.shortfall(tour, journey)),
  }
}
