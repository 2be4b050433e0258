// The emails that tell the performer and a hall's volunteers of a line of the history.
import error
import smtp
import server/jobs { Job, Queue }
import server/mail
import server/members { Members }
import server/private_rows
import ../share/wording
import ./access
import ./account
import ./history
import ./legs
import ./mail_settings { Mailer }
import ./outbox { Letter, Letters, SavedLetter }
import ./reasons
import ./route { Journey }
import ./state { database, Event, HoldStep, State, Tour }
import ./terms { Night, Place, date_of }
import ./warnings

// Runs until the server stops. `account_mail.send_links` logs what's wrong with the settings.
pub fn send_all() {
  (mailer, site_url) = (mail_settings.mailer(), mail_settings.site_url()) catch _ { return }

  // A relay's refusal may only mean a full mailbox. One letter at a time mostly keeps each
  // person's in order.
  options = jobs.Options { give_up: :not_ever, max_concurrent_per_owner: 1 }
  Letters {}.run_calls(database, :one_peer, job => send(mailer, site_url, job), options: options)
}

// If this fails, it's called again later.
fn send(mailer: Mailer, site_url: Href, job: Job<SavedLetter>) {
  (db, accounts) = (database.state(), database.members())
  (letter, sender, now) = (job.value.letter(), mailer.sender, Clock.now())
  message = match letter.kind {
    :to_performer => write_to_performer(db, accounts, sender, site_url, letter, now)
    :to_volunteer(user_id) | :warning(_, user_id) =>
      write_to_volunteer(db, accounts, sender, site_url, letter, user_id, now) else return
  }

  with mail.Transport = mailer.relay {
    jobs.require_sent(mail.try_send(job.idempotency_key, message))
  }
}

// A line break in the subject is sent as a space.
fn write_to_performer(
  db: State,
  accounts: Members,
  sender: smtp.Address,
  site_url: Href,
  letter: Letter,
  now: Moment,
) -> smtp.Mail {
  // It goes to the account that owns the line of history, and to nobody else.
  claim if succeeds {
    db.history.row((letter.tour_id, letter.line_id)) is some(line)
      and is_only_for(accounts, line.owner, result)
  }

  tour = db.tours.get(letter.tour_id) else panic("a tour is never deleted")
  stored =
    db.history.get((letter.tour_id, letter.line_id)) else panic("the history is never rewritten")
  event = stored.read(private_rows.read_as(stored.owner)) else panic("its owner can read it")
  date_book: Href = "{site_url}/tours/{letter.tour_id}/dates"
  risks = warnings.about(db, letter.tour_id, tour, letter.line_id, event, now)
  told = [news(db, tour, event, letter.left)] + risks.map(risk => "{risk.summary}.\n{risk.why}")
  (above, below) = (without_codes(told.join("\n\n")), without_codes(reason(event)))
  smtp.Mail {
    sender: smtp.Mailbox { name: "", address: sender },
    to: [mailbox_of(accounts, stored.owner)],
    subject: without_codes("{tour.title}: {history.summary(event)}"),
    text: "{above}\n\nYour date book: {date_book}\n{below}",
  }
}

// Returns none if they're no longer a volunteer, or if a warning is no longer needed.
fn write_to_volunteer(
  db: State,
  accounts: Members,
  sender: smtp.Address,
  site_url: Href,
  letter: Letter,
  user_id: Text,
  now: Moment,
) -> smtp.Mail? {
  // It has no way to a reason, since it only opens private rows through these two.
  claim never uses private_rows.read_as except [access.without_reason, access.has_volunteered_since]

  // It goes to a volunteer of the line's hall, or for a warning the hold's, and to nobody else.
  claim if succeeds and result is some(message) {
    db.history.row((letter.tour_id, letter.line_id)) is some(line)
      and is_only_for(accounts, user_id, message)
      and if letter.kind is :warning(warned, _) {
        db.volunteers.row((letter.tour_id, warned, user_id)) is not none
      } else {
        db.volunteers.row((letter.tour_id, access.without_reason(line).hall, user_id)) is not none
      }
  }

  tour = db.tours.get(letter.tour_id) else panic("a tour is never deleted")
  stored =
    db.history.get((letter.tour_id, letter.line_id)) else panic("the history is never rewritten")
  event = access.without_reason(stored)
  hall = if letter.kind is :warning(warned, _) { warned } else { event.hall }
  if not access.has_volunteered_since(db, (letter.tour_id, hall, user_id), letter.line_id) {
    return none
  }

  words = if letter.kind is :warning(_, _) {
    try words_of_warning(db, letter, tour, event, hall, now)
  } else {
    words_of_change(db, letter, tour, event)
  }

  calendar: Href = "{site_url}/book/{letter.tour_id}/{hall}"
  smtp.Mail {
    sender: smtp.Mailbox { name: "", address: sender },
    to: [mailbox_of(accounts, user_id)],
    subject: without_addresses(without_codes("{tour.title}: {words.summary}")),
    text: "{without_addresses(without_codes(words.text))}\n\nYour hall's calendar: {calendar}\n",
  }
}

// All that differs between a volunteer's letters.
data Words { summary: Text, text: Text }

fn words_of_change(db: State, letter: Letter, tour: Tour, event: Event) -> Words {
  Words {
    summary: history.summary(event),
    text: news(db, tour, event, left: none) + vacancy(db, letter.tour_id, event),
  }
}

// It doesn't say who cancelled. Returns none if the hall's hold has ended or is safe again.
fn words_of_warning(
  db: State,
  letter: Letter,
  tour: Tour,
  event: Event,
  hall: Place,
  now: Moment,
) -> Words? {
  risks = warnings.about(db, letter.tour_id, tour, letter.line_id, event, now)
  risk = try risks.first_where(it => it.hall == hall)
  cause = "Another hall's show was cancelled at {time_of(tour, event)}."
  Words { summary: risk.summary, text: "{risk.summary}.\n{risk.why}\n{cause}" }
}

spec fn is_only_for(accounts: Members, user_id: Str, message: smtp.Mail) -> Bool {
  accounts.get(user_id) is some(person)
    and message.to is [only]
    and smtp.Address.parse_international(person.name) == only.address
    and message.cc.is_empty()
    and message.bcc.is_empty()
    and message.headers.is_empty()
}

fn mailbox_of(accounts: Members, user_id: Str) -> smtp.Mailbox {
  person = accounts.get(user_id) else panic("only an invitation can be withdrawn")
  address = smtp.Address.parse_international(person.name)
    else fail jobs.give_up(error.other("their address can't be mailed"))
  smtp.Mailbox { name: "", address }
}

// Each letter has the time, since they can arrive out of order.
fn time_of(tour: Tour, event: Event) -> Text { tour.zone().format("%H:%M on %a %-d %b", event.at) }

fn news(db: State, tour: Tour, event: Event, left: Journey?) -> Text {
  (person, when) = (account.name_of(db, event.user_id), time_of(tour, event))
  by = "{person} made this change at {when}."
  details = match event.what {
    :hold(step, _, last_day) => hold_details(step, by, wording.day(date_of(last_day)))
    :asked(_, _) => "{person} asked at {when}."
    else => by
  }

  headline = "{history.summary(event)}.\n{details}"
  journey = left else return headline
  "{headline}\n\n{recheck(tour, journey, tour.today(event.at))}"
}

// How the night came free, if this is an ask. Her notice has the reason too, but that's hers alone.
fn vacancy(db: State, tour_id: Text, event: Event) -> Text {
  :asked(_, cancellation_id) = event.what else return ""
  stored = db.history.get((tour_id, cancellation_id)) else panic("the history is never rewritten")
  cause = "The show at {access.without_reason(stored).hall_name} was cancelled."
  "\n\n{cause}\nThe night isn't held for you, so another hall may take it first."
}

fn hold_details(step: HoldStep, by: Str, last_day: Str) -> Text {
  match step {
    :made | :changed => "{by}\nIts last day is {last_day}. It lapses unless it's confirmed by then."
    :released => "{by}\nIts last day was {last_day}."
    :lapsed => "Nobody had confirmed it by midnight after its last day, {last_day}."
  }
}

// What the date book's notice says of a journey that she learned of on `day`.
fn recheck(tour: Tour, journey: Journey, day: Night) -> Text {
  leg = legs.booked(tour, journey, Map.of([journey.to.night], night => (night, day)))
  verdict = if leg.fits { "fits" } else { "doesn't fit" }
  arrives = wording.day(date_of(journey.to.night))
  var text = "That leaves {leg.from} to {leg.to}, arriving on {arrives}, which {verdict}."
  if not leg.fits {
    text.add("\n{reasons.shortfall(tour, journey.learned_on(day))}")
  }

  if leg.late_change is some(why) { text.add("\n{why}") }
  text
}

// This goes last, so that nothing in it can pass for the app's own words.
fn reason(event: Event) -> Text {
  if event.what is :cancelled(_, given) and not given.is_blank() {
    "\nThe reason that they gave:\n{given}\n"
  } else {
    ""
  }
}

const hex_digits = ascii_set("0123456789abcdef")

// Someone may paste a hall's link into a name or a reason. Its code is 32 hex digits, which may run
// into a few more, as after "%2f". A much longer run, or one with no numeral, is something else.
fn without_codes(text: Str) -> Text {
  var kept = List<u8>(), at = 0
  while at < text.size {
    end = max(at + 1, text.bytes.skip(at, hex_digits))
    run = text.bytes[at..end]
    is_code = 32 <= run.size < 64 and run.any(byte => byte.is_digit())
    if is_code { kept.extend("[code removed]") } else { kept.extend(run) }
    at = end
  }

  kept.utf8() else panic("only ASCII was replaced")
}

// Some people give their address as their name. A name such as "Arts@Ash" has no dot, and is kept.
fn without_addresses(text: Str) -> Text {
  lines = text.split('\n').list().map(line => {
    line.split(' ')
      .list()
      .map(word => if is_address(word) { "[address removed]" } else { Text(word) })
      .join(" ")
  })

  lines.join("\n")
}

fn is_address(word: Str) -> Bool {
  (_, some(host)) = word.cut('@') else return false
  host.cut('.').1 is some(rest) and not rest.is_empty()
}
