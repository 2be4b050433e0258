// Planning a tour: its name, its dates and the performer's limits.
import calls
import time { Date }
import server/backend { Tx, User }
import ./access
import ./state { Notes, State, Title, Tour }
import ./terms { DailyMinutes, RunLimit, Terms, date_of }

pub type ZoneName = Text where it.size <= 64

pub data Details {
  title: Title,
  leaves: Date,
  returns: Date,
  daily_minutes: DailyMinutes = 180,
  shows_in_a_row: RunLimit = 3,
  notes: Notes = "",
}

pub data ListedTour { key id: Text, details: Details }

pub fn details_of(tour: Tour) -> Details {
  Details {
    title: tour.title,
    leaves: date_of(tour.terms.leaves),
    returns: date_of(tour.terms.returns),
    daily_minutes: tour.terms.daily_minutes,
    shows_in_a_row: tour.terms.shows_in_a_row,
    notes: tour.notes,
  }
}

fn terms_from(details: Details) -> Terms {
  (leaves, returns) = (details.leaves.day_number(), details.returns.day_number())
  if returns <= leaves {
    fail calls.invalid("Choose a day after you leave home.", field: "returns")
  }

  if returns - leaves > terms.max_nights {
    fail calls.invalid("A tour can last up to a year.", field: "returns")
  }

  Terms {
    leaves,
    returns,
    daily_minutes: details.daily_minutes,
    shows_in_a_row: details.shows_in_a_row,
  }
}

// The latest tour comes first.
export query mine(user: User, db: State) -> List<ListedTour> {
  listed =
    access.own_tours(db, user).map((id, tour) => ListedTour { id, details: details_of(tour) })
  listed.sorted_by(tour => tour.details.leaves).reversed()
}

export mutation create(
  user: User,
  edit db: State,
  edit tx: Tx,
  time_zone: ZoneName,
  details: Details,
) -> Text {
  tour = Tour {
    performer_id: user.id,
    title: details.title,
    notes: details.notes,
    time_zone,
    terms: terms_from(details),
  }

  if tour.terms.leaves < tour.today(tx.now) {
    fail calls.invalid("That day has already passed.", field: "leaves")
  }

  id = tx.new_id()
  db.tours.insert(id, tour)
  id
}

export query one(user: User, db: State, tour_id: Text) -> Details {
  details_of(access.own_tour(db, user, tour_id))
}
