// A tour and its halls, and who may set them up.
part of state

pub type Title = Text
  where not it.is_blank() and it.char_count() <= 80, "Enter a name of up to 80 characters."

pub type Notes = Text where it.char_count() <= 2_000, "Keep this to 2,000 characters."

pub data Hall { name: Title }

pub data Tour {
  performer_id: Text,
  title: Title,
  notes: Notes,
  time_zone: Text,
  terms: Terms,
  halls: Map<Place, Hall> = Map(),
  last_hall: Place = home,  // A removed hall's number is never used again.
}

pub data TourIndexes { performer: store.Index<Text> }

pub TourIndexes is store.Indexes<Text, Tour> {
  fn add_keys(edit self, _id: Text, tour: Tour) { @performer.add(tour.performer_id) }
}

pub fn Tour.name_of(self, place: Place) -> Text {
  if place == home { "Home" } else { @halls.get(place)?.name else "A former hall" }
}

// The halls, in alphabetical order.
pub fn Tour.hall_numbers(self) -> List<Place> {
  @halls.keys().sorted_by(hall => unicode.name_key(@name_of(hall)))
}

pub fn State.is_performer(self, user_id: Str, tour_id: Str) -> Bool {
  @tours.get(tour_id)?.performer_id == user_id
}

fn keep_tour_rules(before: State, after: State, edit tx: saved_state.Tx) {
  only_own_tours = after.tours.all_old_rows(before.tours, tour => tour.performer_id == tx.user_id)
    and after.tours.all_new_values(before.tours, tour => tour.performer_id, id => id == tx.user_id)
  kept_own_tours = tx.keeps_rule("only its performer sets up a tour", only_own_tours)
  proved require kept_own_tours
}
