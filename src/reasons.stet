// Says why a hall can't have a night, in words for a volunteer or the performer.
import ../share/wording
import ./booking { Obstacle }
import ./route { Journey, Stop }
import ./state { Tour }
import ./terms { Place, date_of, home }

// A word or two, for a square on the calendar.
pub fn label(tour: Tour, obstacle: Obstacle) -> Text {
  match obstacle {
    :outside_tour | :already_played => ""
    :too_late => "Too late"
    :night_off => "Night off"
    :taken(hall) => tour.name_of(hall)
    :too_many_in_a_row(_) => "Rest night"
    :cannot_arrive(journey)
      | :cannot_go_on(journey)
      | :may_be_elsewhere(journey) => if journey.minutes(tour.terms) is none {
        "No drive time"
      } else {
        "Too far"
      }
    :cannot_bypass(_) => "Leaves a gap"
    :held(hold) => tour.name_of(hold.hall)
    :run_with_holds(holds, _) | :journey_with_holds(holds, _) => {
      "Closed by {holds.map(stop => "{tour.name_of(stop.place)}'s hold").join(" and ")}"
    }
  }
}

pub fn explain(tour: Tour, obstacle: Obstacle) -> Text {
  match obstacle {
    :outside_tour => "That night isn't part of the tour."
    :too_late => "It's too late to book that night."
    :already_played => "This hall has already had its show."
    :night_off => "The performer is keeping that night free."
    :taken(hall) => "{tour.name_of(hall)} has that night."
    :too_many_in_a_row(shows) => long_run(tour, shows)
    :cannot_arrive(journey) | :cannot_go_on(journey) => shortfall(tour, journey)
    :cannot_bypass(journey) => "Moving would leave a gap in the route. {shortfall(tour, journey)}"
    :may_be_elsewhere(journey) => "The performer may be at {in_a_sentence(tour, journey.from.place)}. {shortfall(tour, journey)}"
    :held(hold) =>
      "{tour.name_of(hold.hall)} holds that night until {wording.day(date_of(hold.last_day))}."
    :run_with_holds(holds, shows) => "{closed_by(tour, holds)} {long_run(tour, shows)}"
    :journey_with_holds(holds, journey) => "{closed_by(tour, holds)} {shortfall(tour, journey)}"
  }
}

fn long_run(tour: Tour, shows: Int) -> Text {
  "That would make {shows} shows in a row, and the limit is {tour.terms.shows_in_a_row}."
}

fn closed_by(tour: Tour, holds: [Stop]) -> Text {
  "That night is closed by {holds.map(stop => hold_on(tour, stop)).join(" and ")}."
}

pub fn hold_on(tour: Tour, stop: Stop) -> Text {
  "{tour.name_of(stop.place)}'s hold on {wording.day(date_of(stop.night))}"
}

// What's wrong with a journey that doesn't fit.
pub fn shortfall(tour: Tour, journey: Journey) -> Text {
  way = "{tour.name_of(journey.from.place)} to {tour.name_of(journey.to.place)}"
  minutes = journey.minutes(tour.terms) else return "There's no driving time yet for {way}."
  allowed = wording.duration(journey.allowance(tour.terms))
  days = journey.days().with_noun("day", "days")
  "{way} takes {wording.duration(minutes)}, and the limit for {days} is {allowed}."
}

// Tells the performer why a journey that she learned of late has so few days.
pub fn late_change(tour: Tour, journey: Journey) -> Text {
  place = in_a_sentence(tour, journey.from.place)
  day = wording.full_day(date_of(journey.from.night + 1))
  "This journey changed late, so you're taken to set off from {place} on {day}."
}

fn in_a_sentence(tour: Tour, place: Place) -> Text {
  if place == home { "home" } else { tour.name_of(place) }
}
