// Proves that the rules for each change add up to what a hall needs of its hold. Nothing calls
// this.
import ./booking
import ./promises {
  fits_shows, has_only, is_late, is_waiting, may_be_overworked, may_be_stranded, may_have,
}
import ./prospects { Hold, Holds }
import ./route { Shows }
import ./terms { Night, Place, Terms, home }

// No held night is booked, and no hall has both.
spec fn are_apart(shows: Shows, holds: Holds) -> Bool {
  every night, hold in holds { not shows.has(night) and has_only(shows, hold.hall, none) }
}

// The night is held, and the hold isn't at risk.
spec fn is_safe(terms: Terms, shows: Shows, holds: Holds, night: Night) -> Bool {
  holds.has(night)
    and are_apart(shows, holds)
    and terms.leaves <= night < terms.returns
    and not terms.nights_off.has(night)
    and promises.stays_rested(terms, shows, holds, night)
    and promises.is_in_reach(terms, shows, holds, night)
}

pub proof fn a_safe_hold_can_be_confirmed(
  terms: Terms,
  shows: Shows,
  holds: Holds,
  hall: Place,
  night: Night,
  today: Night,
  maybe_at: [Place],
) {
  require is_safe(terms, shows, holds, night) and holds.get(night)?.hall == hall
  require today < terms.leaves and booking.with_show(shows, hall, night) returns _
  claim may_have(terms, shows, holds, hall, night, today, maybe_at)
}

// A new hold starts out safe, and leaves the others so.
pub proof fn holding_is_safe(
  terms: Terms,
  shows: Shows,
  was: Holds,
  now: Holds,
  hold: Hold,
  night: Night,
  today: Night,
) {
  require are_apart(shows, was) and is_waiting(shows, was, hold.hall)
  require may_have(terms, shows, was, hold.hall, night, today, []) and today < terms.leaves
  require every other: Night {
    now.get(other) == if other == night { hold } else { was.get(other) }
  }

  require booking.with_show(shows, hold.hall, night) returns _
  claim is_safe(terms, shows, now, night)
  claim every other: Night {
    if is_safe(terms, shows, was, other) { is_safe(terms, shows, now, other) }
  }

  // The night was checked as if it were booked.
  (booked, others) = (booking.with_show(shows, hold.hall, night), prospects.without(was, hold.hall))
  prove every other: Night { others.get(other) == was.get(other) }
  prove every other: Night {
    booked.get(other) == if other == night { hold.hall } else { shows.get(other) }
  }

  prove every first: Night {
    if may_be_overworked(terms, shows, now, first) {
      may_be_overworked(terms, booked, others, first)
    }
  }

  prove every first: Night {
    every last: Night {
      if may_be_stranded(terms, shows, now, first, last) {
        if first == night or last == night {
          may_be_stranded(terms, booked, others, first, last)
            or is_late(terms, booked, first, last, today)
        } else {
          may_be_stranded(terms, shows, was, first, last)
        }
      }
    }
  }
}

// Another hall books, moves or confirms, which ends any hold of its own.
pub proof fn booking_keeps_it_safe(
  terms: Terms,
  shows: Shows,
  holds: Holds,
  held: Night,
  hall: Place,
  night: Night,
  today: Night,
  maybe_at: [Place],
) {
  require is_safe(terms, shows, holds, held) and holds.get(held)?.hall != hall
  require may_have(terms, shows, holds, hall, night, today, maybe_at)
  claim is_safe(terms, booking.with_show(shows, hall, night), prospects.without(holds, hall), held)
}

// Another hall's hold is released, or lapses.
pub proof fn ending_another_keeps_it_safe(
  terms: Terms,
  shows: Shows,
  holds: Holds,
  held: Night,
  hall: Place,
) {
  require is_safe(terms, shows, holds, held) and holds.get(held)?.hall != hall
  claim is_safe(terms, shows, prospects.without(holds, hall), held)
}

// The store's rule for new dates or limits. No hall has home's number.
pub proof fn new_limits_keep_it_safe(
  was: Terms,
  now: Terms,
  shows: Shows,
  holds: Holds,
  held: Night,
) {
  require is_safe(was, shows, holds, held)
  require now.drives == was.drives and now.nights_off == was.nights_off
  require are_on_tour(was, shows, holds) and are_on_tour(now, shows, holds)
  require promises.stays_rested(now, shows, holds, held)
  require promises.spoils_no_hold(was, now, shows, holds)
  claim is_safe(now, shows, holds, held)

  // Only the nights of her stops at home differ.
  prove every other: Night {
    if may_be_stranded(now, shows, holds, other, held) {
      first = if other == now.leaves - 1 { was.leaves - 1 } else { other }
      may_be_stranded(was, shows, holds, first, held)
    }
  }

  prove every other: Night {
    if may_be_stranded(now, shows, holds, held, other) {
      may_be_stranded(
        was,
        shows,
        holds,
        held,
        if other == now.returns { was.returns } else { other },
      )
    }
  }
}

spec fn are_on_tour(terms: Terms, shows: Shows, holds: Holds) -> Bool {
  (every night, hall in shows { hall != home and terms.leaves <= night < terms.returns })
    and every night, hold in holds { hold.hall != home and terms.leaves <= night < terms.returns }
}

// `outcome` has the booked shows, and any of the holds. The night would be given with those booked.
pub proof fn fits_however_holds_turn_out(
  terms: Terms,
  shows: Shows,
  holds: Holds,
  outcome: Shows,
  hall: Place,
  night: Night,
  today: Night,
) {
  require are_apart(shows, holds) and today < terms.leaves
  require every _, hold in holds { hold.hall != hall }
  require every other: Night {
    outcome.get(other) == shows.get(other)
      or (holds.has(other) and outcome.get(other) == holds.get(other)?.hall)
  }

  require may_have(terms, shows, holds, hall, night, today, [])
  require booking.with_show(shows, hall, night) returns _
  require booking.with_show(outcome, hall, night) returns _
  claim fits_shows(terms, outcome, hall, night, today, [])

  (booked, others) = (booking.with_show(shows, hall, night), prospects.without(holds, hall))
  proposed = booking.with_show(outcome, hall, night)
  prove every other: Night { others.get(other) == holds.get(other) }
  prove every other: Night {
    proposed.get(other) == booked.get(other)
      or (not booked.has(other) and proposed.get(other) == others.get(other)?.hall)
  }

  prove every first: Night {
    if promises.is_overworked(terms, proposed, first) {
      may_be_overworked(terms, booked, others, first)
    }
  }

  prove every first: Night {
    every last: Night {
      if is_late(terms, proposed, first, last, today) {
        is_late(terms, booked, first, last, today)
          or may_be_stranded(terms, booked, others, first, last)
      }
    }
  }
}
