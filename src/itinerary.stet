// The whole tour as a list of journeys. They're worked out afresh each time, so one that a
// cancellation or a corrected driving time has spoiled shows up at once.
import time { Date }
import server/backend { Now, User }
import ./access
import ./history
import ./legs { Leg }
import ./reasons
import ./route
import ./state { State }
import ./terms { Place, date_of, home }

// `problem` says why a journey that's still to come doesn't fit.
pub data Stage { key arrives: Date, from: Place, leg: Leg, is_homeward: Bool, problem: Text? }

export query stages(user: User, db: State, now: Now, tour_id: Text) -> List<Stage> {
  tour = access.own_tour(db, user, tour_id)
  today = tour.today(now)
  changes = history.changes(db, user, tour_id, tour)
  route.journeys(tour.terms, db.shows_of(tour_id)).map(whole => {
    journey = whole.as_learned(changes)
    is_problem = journey.to.night >= today and not journey.fits(tour.terms)
    Stage {
      arrives: date_of(journey.to.night),
      from: journey.from.place,
      leg: Leg(tour, journey),
      is_homeward: journey.to.place == home,
      problem: if is_problem { reasons.shortfall(tour, journey) } else { none },
    }
  })
}
