// A tour's booked nights.
part of state

pub fn State.shows_of(self, tour_id: Str) -> Shows { @shows.get(tour_id) else Map() }

fn State.has_valid_shows(self) -> Bool {
  claim if result { @is_valid() }

  @shows.all().to_map().all((id, shows) => {
    tour = @tours.get(id) else return shows.is_empty()
    show_rules.are_on_tour(tour, shows)
      and show_rules.keep_run_limit(tour, shows)
      and show_rules.have_a_hall_each(shows)
  })
}

pub spec fn State.is_valid(self) -> Bool {
  every id: Text {
    if @shows.row(id) is some(shows) and not shows.is_empty() {
      @tours.row(id) is some(tour) and promises.are_in_order(tour, shows)
    }
  }
}

pub proof fn new_state_is_valid() { claim State {}.is_valid() }

// A rule about a tour and its shows can be broken by a change to either.
fn changed_tours_pass(before: State, after: State, passes: fn(Tour, Shows) -> Bool) -> Bool {
  after.tours.all_changes(before.tours, (id, _, _) => tour_passes(after, id, passes))
    and after.shows.all_changes(before.shows, (id, _, _) => tour_passes(after, id, passes))
}

fn tour_passes(db: State, tour_id: Str, passes: fn(Tour, Shows) -> Bool) -> Bool {
  shows = db.shows_of(tour_id)
  if db.tours.get(tour_id) is some(tour) { passes(tour, shows) } else { shows.is_empty() }
}
