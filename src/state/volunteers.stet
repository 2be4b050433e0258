// A hall's link and its volunteers.
part of state

// The tour's id, the hall's number and the volunteer's user id.
pub type VolunteerKey = (Text, Place, Text)

// `since` is an id from when they joined, so it sorts before those of later lines of the history.
pub data Volunteer { email: Text, since: Text = "" }

pub data VolunteerIndexes { user: store.Index<Text> }

pub VolunteerIndexes is store.Indexes<VolunteerKey, Private<Volunteer>> {
  fn add_keys(edit self, key: VolunteerKey, _row: Private<Volunteer>) { @user.add(key.2) }
}

pub fn State.speaks_for(self, user_id: Str, tour_id: Str, hall: Place) -> Bool {
  @is_performer(user_id, tour_id) or @volunteers.has((tour_id, hall, user_id))
}

fn keep_volunteer_rules(before: State, after: State, edit tx: saved_state.Tx) {
  State { link_codes, volunteers, .. } = after

  only_own_links = link_codes.all_changes(before.link_codes, (key, _, _) => {
    after.is_performer(tx.user_id, key.0)
  })

  kept_own_links = tx.keeps_rule("only the performer changes a hall's link", only_own_links)
  proved require kept_own_links

  join_themselves = volunteers.all_changes(before.volunteers, (key, _, row) => {
    key.2 == tx.user_id or (row is none and before.is_performer(tx.user_id, key.0))
  })

  kept_volunteers = tx.keeps_rule(
    "volunteers add themselves, and only they or the performer remove them",
    join_themselves,
  )
  proved require kept_volunteers
}
