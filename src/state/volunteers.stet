// A hall's link and its volunteers.
part of state

// The tour's id, the hall's number and the volunteer's user id.
pub type VolunteerKey = (Text, Place, Text)

// `since` is an id from when they joined, so it sorts before those of later lines of the history.
pub data Volunteer { email: Text, since: Text = "" }

pub data VolunteerIndexes { user: store.Index<Text> }

pub VolunteerIndexes is store.Indexes<VolunteerKey, Private<Volunteer>> {
  fn add_keys(edit self, key: VolunteerKey, _row: Private<Volunteer>) { @user.add(key.2) }
}

pub fn State.speaks_for(self, user_id: Str, tour_id: Str, hall: Place) -> Bool {
  @is_performer(user_id, tour_id) or @volunteers.has((tour_id, hall, user_id))
}
