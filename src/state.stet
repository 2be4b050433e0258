// What the server saves, and the rules that it follows. Rows are held in memory, and each change is
// synced to a log on disk before the reply is sent. Each subject has a part of its own, in state/.
import tzdata
import unicode
import zone { Zone }
import server/members
import server/private_rows { Private }
import server/saved_state
import server/store
import ./access
import ./hold_rules
import ./night_set { NightSet }
import ./promises
import ./prospects { Hold, Holds }
import ./roles { Role }
import ./route { Shows }
import ./show_rules
import ./terms { Night, Place, Terms, date_of, home }
import ./whereabouts

part state/tours, state/zones, state/overlaps, state/volunteers
part state/shows, state/holds, state/history, state/quotas

// A form shows the message that follows each `where`.
pub type UserName = Text
  where not it.is_blank() and it.char_count() <= 100, "Enter a name of up to 100 characters."

// Each private row belongs to its tour's performer.
pub type State {
  // By user id. Show these to others, and not email addresses.
  pub names: store.Table<Text, UserName> = store.Table(),
  pub tours: store.Table<Text, Tour, store.InMemory, TourIndexes> = store.Table(),  // by id
  pub shows: store.Table<Text, Shows> = store.Table(),  // by the tour's id

  // By the tour's id and the hall's number. Each has its own row, so that ending one is a change
  // that's small enough for a full server.
  pub holds: store.Table<(Text, Place), SavedHold, store.InMemory, HoldIndexes> = store.Table(),

  // By the tour's id and then the event's, so oldest first.
  pub history: store.Table<(Text, Text), Private<Event>, store.InMemory, HistoryIndexes> =
    store.Table(),

  // The code in each hall's link, by the tour's id and the hall's number.
  pub link_codes: store.Table<(Text, Place), Private<Text>> = store.Table(),
  pub volunteers: store.Table<VolunteerKey, Private<Volunteer>, store.InMemory, VolunteerIndexes> =
    store.Table(),

  // Each kind of letter is queued in order, and has a mark at the last one that was. Hers go by the
  // line's id, and volunteers' by that and their own. Warnings have the hold's hall in between.
  pub performer_mark: Text = "",
  pub volunteer_mark: (Text, Text) = ("", ""),
  pub warning_mark: (Text, Place, Text) = ("", home, ""),
}

pub State is store.Tables {
  performer_mark as "queued_through"
  volunteer_mark as "told_through"
  warning_mark as "warned_through"
}

pub const database = saved_state.Database<State>.new()

// Users sign in with an email address that they've shown is theirs. Their session is in a cookie.
pub const store_options: saved_state.Options = saved_state.Options {
  members: members.Options {
    token_transport: :cookie,
    names: :confirmed_emails,
    // So that an admin who leaves can be removed by another. Any admin can then demote or disable
    // the rest.
    top_role: Role.admin.rank(),
  },
  // Each mutation's reply is kept on the disk for a day, and may have a tour's notes in it.
  max_idempotency_keys_per_caller: 10_000,
}

pub State is saved_state.Stored {
  keeps_members = true
  keeps_jobs = true
  staff_role = Role.staff.rank()  // The lowest rank for an export that takes `Staff`.

  // This runs after every change, whichever mutation, job or sign-up made it. If a rule is broken,
  // nothing is saved. Each rule is with its subject in state/, and is broken on purpose in
  // state.tests.
  fn rules(before: State, after: State, edit tx: saved_state.Tx) {
    // A new table won't compile until it's listed here. Give it rules, unless it needs none.
    State {
      names,
      tours: _,
      shows: _,
      holds: _,
      history: _,
      link_codes: _,
      volunteers: _,
      performer_mark: _,
      volunteer_mark: _,
      warning_mark: _,
    } = after

    only_own_name = names.all_changes(before.names, (member_id, _, _) => member_id == tx.user_id)
    tx.guard_rule(
      "only staff can set someone else's name",
      only_own_name or tx.role >= Role.staff.rank(),
    )

    keep_tour_rules(before, after, edit tx)
    keep_zone_rules(before, after, edit tx)
    keep_overlap_rules(before, after, edit tx)
    keep_volunteer_rules(before, after, edit tx)
    keep_show_rules(before, after, edit tx)
    keep_hold_rules(before, after, edit tx)
    keep_history_rules(before, after, edit tx)
    keep_ask_rules(before, after, edit tx)
    keep_quota_rules(before, after, edit tx)

    // No mutation can break the invariants below.
    if not tx.skips_proof {
      proved require if before.is_valid() { after.is_valid() }
    }
  }

  fn invariants(before: State, after: State, edit checks: saved_state.Checks) {
    check_show_invariants(before, after, edit checks)

    // A start goes from no rows to any at all, and a proof can't follow those guards through
    // that. So this tests the same things in a way that it can follow.
    in_order = before.shows.size() > 0 or after.has_valid_shows()
    checks.guard_rule("the stored shows are in order", in_order)
    if checks.have_passed() and in_order {
      proved require if before.is_valid() { after.is_valid() }
    }
  }
}
