// Says why a hall can't have a night, in words for a volunteer or the performer.
import ../share/wording
import ./booking { Obstacle }
import ./route { Journey }
import ./state { Tour }
import ./terms { Place, date_of, home }

// A word or two, for a square on the calendar.
pub fn label(tour: Tour, obstacle: Obstacle) -> Text {
  match obstacle {
    :outside_tour | :already_played => ""
    :too_late => "Too late"
    :night_off => "Night off"
    :taken(hall) => tour.name_of(hall)
    :too_many_in_a_row(_) => "Rest night"
    :cannot_arrive(journey)
      | :cannot_go_on(journey)
      | :may_be_elsewhere(journey) => if journey.minutes(tour.terms) is none {
        "No drive time"
      } else {
        "Too far"
      }
    :cannot_bypass(_) => "Leaves a gap"
  }
}

pub fn explain(tour: Tour, obstacle: Obstacle) -> Text {
  match obstacle {
    :outside_tour => "That night isn't part of the tour."
    :too_late => "It's too late to book that night."
    :already_played => "This hall has already had its show."
    :night_off => "The performer is keeping that night free."
    :taken(hall) => "{tour.name_of(hall)} has that night."
    :too_many_in_a_row(shows) =>
      "That would make {shows} shows in a row, and the limit is {tour.terms.shows_in_a_row}."
    :cannot_arrive(journey) | :cannot_go_on(journey) => shortfall(tour, journey)
    :cannot_bypass(journey) => "Moving would leave a gap in the route. {shortfall(tour, journey)}"
    :may_be_elsewhere(journey) => "The performer may be at {in_a_sentence(tour, journey.from.place)}. {shortfall(tour, journey)}"
  }
}

// What's wrong with a journey that doesn't fit.
pub fn shortfall(tour: Tour, journey: Journey) -> Text {
  way = "{tour.name_of(journey.from.place)} to {tour.name_of(journey.to.place)}"
  minutes = journey.minutes(tour.terms) else return "There's no driving time yet for {way}."
  allowed = wording.duration(journey.allowance(tour.terms))
  days = journey.days().with_noun("day", "days")
  "{way} takes {wording.duration(minutes)}, and the limit for {days} is {allowed}."
}

// Tells the performer why a journey that she learned of late has so few days.
pub fn late_change(tour: Tour, journey: Journey) -> Text {
  place = in_a_sentence(tour, journey.from.place)
  day = wording.full_day(date_of(journey.from.night + 1))
  "This journey changed late, so you're taken to set off from {place} on {day}."
}

fn in_a_sentence(tour: Tour, place: Place) -> Text {
  if place == home { "home" } else { tour.name_of(place) }
}
