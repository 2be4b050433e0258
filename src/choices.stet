// What a volunteer sees: their halls, and the nights that each could have.
import json { Json }
import time { Date }
import server/backend { Now, User }
import ./access
import ./account
import ./booking
import ./held_nights { CheckedHold, HeldNight }
import ./holds { usual_last_day }
import ./legs { Legs }
import ./reasons
import ./route
import ./snapshot { Snapshot }
import ./state { State }
import ./terms { Night, Place, date_of }
import ./tours { Details }

pub type Availability =
  | open(Legs)
  | ours
  | taken(hall: Text)
  | held(HeldNight)
  | closed(label: Text, reason: Text)

pub data Choice { key date: Date, availability: Availability }

pub data HallChoices {
  performer: Text,
  hall: Text,
  tour: Details,
  booked: Date?,
  may_cancel: Bool,
  may_leave: Bool,  // The performer can see this without having joined.
  hold: CheckedHold?,
  hold_until: Date?,  // the last day that a new hold would have, if it can make one
  nights: List<Choice>,
}

pub data OwnHall {
  tour_id: Text,
  number: Place,
  name: Text,
  tour: Details,
  booked: Date?,
  on_hold: Date?,
  is_at_risk: Bool,
}

// The calls named a booked night `held` before there were holds, and they keep that name for it.
pub HallChoices is Json { booked as "held" }
pub OwnHall is Json { booked as "held" }

// The hall on the latest tour comes first.
export query my_halls(user: User, db: State, now: Now) -> List<OwnHall> {
  claim if succeeds {
    every hall in result {
      db.volunteers.row((hall.tour_id, hall.number, user.id)) is not none
    }
  }

  found = access.own_halls(db, user).map(((tour_id, number)) => {
    tour = access.tour_for_hall(db, user, tour_id, number)
    (shows, today) = (db.shows_of(tour_id), tour.today(now))
    on_hold = db.hold_of(tour_id, number, today)?.night
    OwnHall {
      tour_id,
      number,
      name: tour.name_of(number),
      tour: tours.details_of(tour),
      booked: route.night_of(shows, number).map(date_of),
      on_hold: on_hold.map(date_of),
      is_at_risk: on_hold is some(night)
        and held_nights.check(tour, shows, db.holds_of(tour_id, today), night)?.risk is not none,
    }
  })

  found.sorted_by(hall => hall.tour.leaves).reversed()
}

export query for_hall(user: User, db: State, now: Now, tour_id: Text, hall: Place) -> HallChoices {
  tour = access.tour_for_hall(db, user, tour_id, hall)
  snapshot = Snapshot(db, tour_id, tour, now)
  Snapshot { shows, holds, today, .. } = snapshot
  booked = route.night_of(shows, hall)
  on_hold = db.hold_of(tour_id, hall, today)?.night
  may_hold = booked is none and on_hold is none
  HallChoices {
    performer: account.name_of(db, tour.performer_id),
    hall: tour.name_of(hall),
    tour: tours.details_of(tour),
    booked: booked.map(date_of),
    may_cancel: booked is some(night) and night >= today,
    may_leave: access.is_volunteer(db, user, tour_id, hall),
    hold: if on_hold is some(night) { held_nights.check(tour, shows, holds, night) } else { none },
    hold_until: if may_hold { usual_last_day(tour.terms, today).map(date_of) } else { none },
    nights: tour.terms.nights().map(night => Choice {
      date: date_of(night),
      availability: availability(snapshot, hall, night),
    }),
  }
}

pub fn availability(snapshot: Snapshot, hall: Place, night: Night) -> Availability {
  // A night is shown as open just when it fits, unless it's the hall's own hold.
  claim if snapshot.is_within_dates() {
    (result is :open(_)) == (not snapshot.holds.has(night) and snapshot.may_have(hall, night))
  }

  Snapshot { tour, shows, holds, today, .. } = snapshot
  if holds.get(night) is some(hold) { return :held(HeldNight(tour, night, hold)) }
  match snapshot.obstacle(hall, night) {
    some(:taken(taken_by)) => if taken_by == hall { :ours } else { :taken(tour.name_of(taken_by)) }
    some(obstacle) => :closed(reasons.label(tour, obstacle), reasons.explain(tour, obstacle))
    none => {
      others = booking.without(shows, hall)
      :open(Legs(tour, booking.visit(tour.terms, others, hall, night, today)))
    }
  }
}
