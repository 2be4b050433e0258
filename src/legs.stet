// A journey, as the page shows it.
import ./booking { Visit }
import ./route { Journey }
import ./state { Tour }

pub data Leg { from: Text, to: Text, minutes: Int?, days: Int, allowance: Int, fits: Bool }

// The legs to a show and on from it.
pub data Legs { arrival: Leg, onward: Leg }

pub fn Leg.new(tour: Tour, journey: Journey) -> Leg {
  Leg {
    from: tour.name_of(journey.from.place),
    to: tour.name_of(journey.to.place),
    minutes: journey.minutes(tour.terms),
    days: journey.days(),
    allowance: journey.allowance(tour.terms),
    fits: journey.fits(tour.terms),
  }
}

pub fn Legs.new(tour: Tour, visit: Visit) -> Legs {
  Legs { arrival: Leg(tour, visit.arrival), onward: Leg(tour, visit.onward) }
}
