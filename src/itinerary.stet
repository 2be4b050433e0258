// The whole tour as a list of journeys. They're worked out afresh each time, so one that a
// cancellation or a corrected driving time has spoiled shows up at once.
import time { Date }
import server/backend { Now, User }
import ./access
import ./history
import ./legs { Leg }
import ./promises
import ./reasons
import ./route { Changes, Journey, Shows, Stop }
import ./state { State, Tour }
import ./terms { Night, Place, date_of, home }

// `problem` says why a journey that's still to come doesn't fit.
pub data Stage { key arrives: Date, from: Place, leg: Leg, is_homeward: Bool, problem: Text? }

export query stages(user: User, db: State, now: Now, tour_id: Text) -> List<Stage> {
  tour = access.own_tour(db, user, tour_id)
  stages_of(tour, db.shows_of(tour_id), history.changes(db, user, tour_id, tour), tour.today(now))
}

fn stages_of(tour: Tour, shows: Shows, changes: Changes, today: Night) -> List<Stage> {
  // Every journey is listed, and is flagged just when it's still to come and she hasn't time for
  // it.
  claim every from: Stop {
    every to: Stop {
      if not shows.is_empty()
          and promises.are_within_dates(tour.terms, shows)
          and promises.is_journey(tour.terms, shows, from, to) {
        any found in result {
          found.arrives == date_of(to.night)
            and (found.problem is none)
              == (to.night < today or promises.has_time(tour.terms, changes, from, to))
        }
      }
    }
  }

  route.journeys(tour.terms, shows).map(whole => stage(tour, whole, changes, today))
}

fn stage(tour: Tour, whole: Journey, changes: Changes, today: Night) -> Stage {
  claim result.arrives == date_of(whole.to.night)
  claim if whole.from.night < whole.to.night {
    (result.problem is none)
      == (whole.to.night < today or promises.has_time(tour.terms, changes, whole.from, whole.to))
  }

  journey = whole.as_learned(changes)
  is_problem = journey.is_problem(tour.terms, today)
  Stage {
    arrives: date_of(journey.to.night),
    from: journey.from.place,
    leg: legs.booked(tour, whole, changes),
    is_homeward: journey.to.place == home,
    problem: if is_problem { reasons.shortfall(tour, journey) } else { none },
  }
}
