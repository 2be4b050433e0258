// The email that tells the performer of someone else's booking, move or cancellation.
import error
import smtp
import server/jobs { Job, Queue }
import server/mail
import server/members { Members }
import server/private_rows
import ../share/wording
import ./account
import ./history
import ./legs
import ./mail_settings { Mailer }
import ./outbox { Letter, Letters }
import ./reasons
import ./route { Journey }
import ./state { database, Event, State, Tour }
import ./terms { Night, date_of }

// Runs until the server stops. `account_mail.send_links` logs what's wrong with the settings.
pub fn send_all() {
  (mailer, site_url) = (mail_settings.mailer(), mail_settings.site_url()) catch _ { return }

  // A relay's refusal may only mean a full mailbox. One letter at a time mostly keeps hers in
  // order.
  options = jobs.Options { give_up: :not_ever, max_concurrent_per_owner: 1 }
  Letters {}.run_calls(database, :one_peer, job => send(mailer, site_url, job), options: options)
}

// If this fails, it's called again later.
fn send(mailer: Mailer, site_url: Href, job: Job<Letter>) {
  message = write(database.state(), database.members(), mailer.sender, site_url, job.value)
  with mail.Transport = mailer.relay {
    jobs.require_sent(mail.try_send(job.idempotency_key, message))
  }
}

// A line break in the subject is sent as a space.
fn write(
  db: State,
  accounts: Members,
  sender: smtp.Address,
  site_url: Href,
  letter: Letter,
) -> smtp.Mail {
  // It goes to the account that owns the line of history, and to nobody else.
  claim if succeeds {
    db.history.row((letter.tour_id, letter.line_id)) is some(line)
      and accounts.get(line.owner) is some(owner)
      and result.to is [only]
      and smtp.Address.parse_international(owner.name) == only.address
      and result.cc.is_empty()
      and result.bcc.is_empty()
      and result.headers.is_empty()
  }

  tour = db.tours.get(letter.tour_id) else panic("a tour is never deleted")
  stored = db.history.get((letter.tour_id, letter.line_id)) else panic("nor is its history")
  event = stored.read(private_rows.read_as(stored.owner)) else panic("its owner can read it")
  performer = accounts.get(stored.owner) else panic("only an invitation can be withdrawn")
  address = smtp.Address.parse_international(performer.name)
    else fail jobs.give_up(error.other("the performer's address can't be mailed"))

  date_book: Href = "{site_url}/tours/{letter.tour_id}/dates"
  (above, below) = (without_codes(news(db, tour, event, letter.left)), without_codes(reason(event)))
  smtp.Mail {
    sender: smtp.Mailbox { name: "", address: sender },
    to: [smtp.Mailbox { name: "", address }],
    subject: without_codes("{tour.title}: {history.summary(event)}"),
    text: "{above}\n\nYour date book: {date_book}\n{below}",
  }
}

// This has the time, since letters can arrive out of order.
fn news(db: State, tour: Tour, event: Event, left: Journey?) -> Text {
  (person, when) =
    (account.name_of(db, event.user_id), tour.zone().format("%H:%M on %a %-d %b", event.at))
  headline = "{history.summary(event)}.\n{person} made this change at {when}."
  journey = left else return headline
  "{headline}\n\n{recheck(tour, journey, tour.today(event.at))}"
}

// What the date book's notice says of a journey that she learned of on `day`.
fn recheck(tour: Tour, journey: Journey, day: Night) -> Text {
  leg = legs.booked(tour, journey, Map.of([journey.to.night], night => (night, day)))
  verdict = if leg.fits { "fits" } else { "doesn't fit" }
  arrives = wording.day(date_of(journey.to.night))
  var text = "That leaves {leg.from} to {leg.to}, arriving on {arrives}, which {verdict}."
  if not leg.fits {
    text.add("\n{reasons.shortfall(tour, journey.learned_on(day))}")
  }

  if leg.late_change is some(why) { text.add("\n{why}") }
  text
}

// This goes last, so that nothing in it can pass for the app's own words.
fn reason(event: Event) -> Text {
  if event.what is :cancelled(_, given) and not given.is_blank() {
    "\nThe reason that they gave:\n{given}\n"
  } else {
    ""
  }
}

const hex_digits = ascii_set("0123456789abcdef")

// Someone may paste a hall's link into a name or a reason. Its code is 32 hex digits, which may run
// into a few more, as after "%2f". A much longer run, or one with no numeral, is something else.
fn without_codes(text: Str) -> Text {
  var kept = List<u8>(), at = 0
  while at < text.size {
    end = max(at + 1, text.bytes.skip(at, hex_digits))
    run = text.bytes[at..end]
    is_code = 32 <= run.size < 64 and run.any(byte => byte.is_digit())
    if is_code { kept.extend("[code removed]") } else { kept.extend(run) }
    at = end
  }

  kept.utf8() else panic("only ASCII was replaced")
}
