// A journey, as the page shows it.
import ./booking { Visit }
import ./reasons
import ./route { Changes, Journey }
import ./state { Tour }

pub data Leg {
  from: Text,
  to: Text,
  minutes: Int?,
  days: Int,
  allowance: Int,
  fits: Bool,
  late_change: Text? = none,  // why it has fewer days than lie between its stops
}

// The legs to a show and on from it.
pub data Legs { arrival: Leg, onward: Leg }

pub fn Leg.new(tour: Tour, journey: Journey) -> Leg {
  Leg {
    from: tour.name_of(journey.from.place),
    to: tour.name_of(journey.to.place),
    minutes: journey.minutes(tour.terms),
    days: journey.days(),
    allowance: journey.allowance(tour.terms),
    fits: journey.fits(tour.terms),
  }
}

// A journey that's in the book, by the days after she learned of it.
pub fn booked(tour: Tour, whole: Journey, changes: Changes) -> Leg {
  claim (result.late_change is not none) == (result.days < whole.to.night - whole.from.night)

  journey = whole.as_learned(changes)
  Leg {
    ..Leg(tour, journey),
    late_change: if journey == whole { none } else { reasons.late_change(tour, journey) },
  }
}

pub fn Legs.new(tour: Tour, visit: Visit) -> Legs {
  Legs { arrival: Leg(tour, visit.arrival), onward: Leg(tour, visit.onward) }
}
