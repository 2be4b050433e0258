// Proves what the queries and mutations keep from those who aren't a tour's performer. Nothing
// calls this code. It calls the real exports, and doesn't ask access.stet who is entitled, or a
// mistake there would change the rule along with the code.
import calls { CallError, Edit }
import error { Error }
import time { Date }
import server/backend { Now, Tx, User }
import server/private_rows { Private }
import ./access
import ./asks
import ./choices
import ./date_book
import ./drives { Drive }
import ./halls
import ./history
import ./holds
import ./itinerary
import ./shows
import ./state { Event, Notes, State, Title }
import ./terms { Night, Place }
import ./tours { Details }
import ./vacancies
import ./volunteers
import ./whereabouts

// These three list every export that takes a tour's id. Add a case for each new one.
pub type PerformerCall =
  | details
  | update(Edit<Details>)
  | list_halls
  | add_hall(Title)
  | rename_hall(Place, Edit<Title>)
  | remove_hall(Place)
  | signposts
  | save_drives(Place, Edit<List<Drive>>)
  | replace_link(Place)
  | remove_volunteer(Place, user_id: Text)
  | calendar
  | candidates(Date)
  | set_night_off(Date, is_off: Bool)
  | set_last_day(Place, Date, Edit<Date>)
  | stages
  | vacancies
  | ask(Place, Date)
  | history(before: Text?)

pub type HallCall =
  | choices
  | reserve(Date, booked: Date?)
  | cancel(Date, reason: Notes)
  | hold(Date, last_day: Date?)
  | confirm(Date)
  | release(Date)
  | leave

pub type LinkCall = invitation | join

// A refusal can give something away too, so the proofs compare those as well.
type Outcome<T> = replied(T) | refused(CallError) | failed(Error)

fn outcome<T>(ask: fn() -> T fails CallError | Error) -> Outcome<T> {
  :replied(ask() catch failure {
    match failure {
      CallError(refusal) => return :refused(refusal)
      Error(fault) => return :failed(fault)
    }
  })
}

// The words are fixed, so they don't even say whether the tour exists.
fn is_not_found(answer: Outcome<()>, words: Text) -> ProofOnly<Bool> {
  expected: Outcome<()> = :refused(calls.not_found(words))
  proof_only(identical(answer, expected))
}

spec fn is_performer(db: State, user: User, id: Str) -> Bool {
  db.tours.row(id)?.performer_id == user.id
}

spec fn is_volunteer(db: State, user: User, id: Str, hall: Place) -> Bool {
  db.volunteers.row((id, hall, user.id)) is not none
}

spec fn is_link(db: State, id: Str, hall: Place, code: Text) -> Bool {
  db.link_codes.row((id, hall)) is some(stored) and stored == Private(stored.owner, code)
}

// This covers the tour's own volunteers, and the site's staff.
pub fn refuses_all_but_the_performer(
  user: User,
  edit db: State,
  edit tx: Tx,
  id: Text,
  call: PerformerCall,
) -> ProofOnly<Bool> fails nothing {
  proved require not is_performer(db, user, id)
  claim result

  answer = outcome(() => match call {
    :details => _ = tours.one(user, db, id)
    :update(change) => _ = tours.update(user, edit db, edit tx, id, change)
    :list_halls => _ = halls.list(user, db, tx.now, id)
    :add_hall(name) => _ = halls.add(user, edit db, edit tx, id, name)
    :rename_hall(hall, change) => _ = halls.rename(user, edit db, id, hall, change)
    :remove_hall(hall) => halls.remove(user, edit db, edit tx, id, hall)
    :signposts => _ = drives.signposts(user, db, id)
    :save_drives(place, change) => _ = drives.save(user, edit db, id, place, change)
    :replace_link(hall) => volunteers.replace_link(user, edit db, edit tx, id, hall)
    :remove_volunteer(hall, who) => volunteers.remove(user, edit db, edit tx, id, hall, who)
    :calendar => _ = date_book.calendar(user, db, tx.now, id)
    :candidates(date) => _ = date_book.candidates(user, db, tx.now, id, date)
    :set_night_off(date, is_off) =>
      date_book.set_night_off(user, edit db, edit tx, id, date, is_off)
    :set_last_day(hall, date, to) =>
      _ = holds.set_last_day(user, edit db, edit tx, id, hall, date, to)
    :stages => _ = itinerary.stages(user, db, tx.now, id)
    :vacancies => _ = vacancies.list(user, db, tx.now, id)
    :ask(hall, date) => asks.ask(user, edit db, edit tx, id, hall, date)
    :history(before) => _ = history.recent(user, db, id, before)
  })

  is_not_found(answer, "That isn't one of your tours.")
}

pub fn refuses_other_halls(
  user: User,
  edit db: State,
  edit tx: Tx,
  id: Text,
  hall: Place,
  call: HallCall,
) -> ProofOnly<Bool> fails nothing {
  proved require not is_performer(db, user, id) and not is_volunteer(db, user, id, hall)
  claim result

  answer = outcome(() => match call {
    :choices => _ = choices.for_hall(user, db, tx.now, id, hall)
    :reserve(date, booked) => shows.reserve(user, edit db, edit tx, id, hall, date, booked)
    :cancel(date, reason) => shows.cancel(user, edit db, edit tx, id, hall, date, reason)
    :hold(date, last_day) => _ = holds.make(user, edit db, edit tx, id, hall, date, last_day)
    :confirm(date) => holds.confirm(user, edit db, edit tx, id, hall, date)
    :release(date) => holds.release(user, edit db, edit tx, id, hall, date)
    :leave => volunteers.leave(user, edit db, edit tx, id, hall)
  })

  is_not_found(answer, "That isn't one of your halls.")
}

pub fn refuses_a_wrong_link(
  user: User,
  edit db: State,
  edit tx: Tx,
  id: Text,
  hall: Place,
  code: Text,
  call: LinkCall,
) -> ProofOnly<Bool> fails nothing {
  proved require not is_link(db, id, hall, code)
  claim result

  answer = outcome(() => match call {
    :invitation => _ = volunteers.invitation(user, db, id, hall, code)
    :join => volunteers.join(user, edit db, edit tx, id, hall, code)
  })

  is_not_found(answer, "That link no longer works. Ask the performer for a new one.")
}

// These may differ in every link, volunteer, email address and line of history.
spec fn look_alike(one: State, other: State) -> Bool {
  identical(one.names, other.names)
    and identical(one.tours, other.tours)
    and identical(one.shows, other.shows)
    and identical(one.holds, other.holds)
}

// A volunteer's calendar doesn't depend on any of that, except for where the history says that the
// performer may be.
pub fn calendar_keeps_secrets(
  user: User,
  one: State,
  other: State,
  now: Now,
  id: Text,
  hall: Place,
) -> ProofOnly<Bool> fails nothing {
  proved require look_alike(one, other)
  proved require is_volunteer(one, user, id, hall) and is_volunteer(other, user, id, hall)
  proved require if one.tours.row(id) is some(tour) {
    today = tour.today(now)
    identical(whereabouts.places(one, id, tour, today), whereabouts.places(other, id, tour, today))
  }

  claim result

  here = outcome(() => choices.for_hall(user, one, now, id, hall))
  there = outcome(() => choices.for_hall(user, other, now, id, hall))
  proof_only(identical(here, there))
}

// That's worked out from these shifts, which don't depend on who made a change, or why.
pub fn shift_keeps_secrets(owner: Text, event: Event, user_id: Text, reason: Notes) -> Bool {
  claim result

  what = if event.what is :cancelled(night, _) { :cancelled(night, reason) } else { event.what }
  other = Event { ..event, user_id, what }
  access.shift_in(Private(owner, event)) == access.shift_in(Private(owner, other))
}

// Nor does the line that a volunteer's email is written from depend on why a show was cancelled.
pub fn news_keeps_secrets(
  owner: Text,
  event: Event,
  night: Night,
  one: Notes,
  other: Notes,
) -> Bool {
  claim result

  here = Private(owner, Event { ..event, what: :cancelled(night, one) })
  there = Private(owner, Event { ..event, what: :cancelled(night, other) })
  access.without_reason(here) == access.without_reason(there)
}

// What a link shows doesn't depend on any link, volunteer, email address or line of history.
pub fn invitation_keeps_secrets(
  user: User,
  one: State,
  other: State,
  id: Text,
  hall: Place,
  code: Text,
) -> ProofOnly<Bool> fails nothing {
  proved require look_alike(one, other)
  proved require is_link(one, id, hall, code) and is_link(other, id, hall, code)
  claim result

  here = outcome(() => volunteers.invitation(user, one, id, hall, code))
  there = outcome(() => volunteers.invitation(user, other, id, hall, code))
  proof_only(identical(here, there))
}
