// Keeping a performer's tours apart.
part of state

// A tour is made up for as long as it has this name, which its halls are shown too.
pub const sample_title = "The Lighthouse Keeper (sample)"

// Whether both tours need her on some day, for a show or for driving. A sample never does.
pub fn Tour.overlaps(self, other: Tour) -> Bool {
  claim result == (any day: Night { promises.is_away(self, day) and promises.is_away(other, day) })

  day = max(@terms.leaves, other.terms.leaves)
  is_shared = @title != sample_title
    and other.title != sample_title
    and day <= min(@terms.returns, other.terms.returns)
  prove is_shared == (promises.is_away(self, day) and promises.is_away(other, day))
  is_shared
}

// An earlier release let tours overlap, and those that do can still be changed.
pub fn State.tours_overlap(self, tour_id: Str, other_id: Str) -> Bool {
  @tours.get(tour_id) is some(tour) and @tours.get(other_id) is some(other) and tour.overlaps(other)
}

fn keep_overlap_rules(before: State, after: State, edit tx: saved_state.Tx) {
  // A booking is only checked against its own tour's shows, which is enough if tours are apart.
  tours_are_apart = after.tours.all_changes(before.tours, (id, old_tour, new_tour) => {
    tour = new_tour else return true
    if old_tour is some(was)
        and was.title == tour.title
        and show_rules.has_same_limits(was.terms, tour.terms) {
      return true
    }

    stays_apart(before, after, id, tour)
  })

  kept_apart = tx.keeps_rule("a performer's tours never come to overlap", tours_are_apart)
  proved require kept_apart
}

// Whether the tour overlaps none of its performer's others, unless it already did.
pub fn stays_apart(before: State, after: State, id: Text, tour: Tour) -> Bool {
  claim result == every other_id: Text {
    if after.tours.row(other_id) is some(other) and other.performer_id == tour.performer_id {
      other_id == id or not tour.overlaps(other) or before.tours_overlap(id, other_id)
    }
  }

  after.tours
    .all_with_key(it => it.performer, tour.performer_id)
    .to_map()
    .all((other_id, other) => {
      other_id == id or not tour.overlaps(other) or before.tours_overlap(id, other_id)
    })
}
