import calls { Edit }
import tasks
import test_tabs
import server/scenarios {
  Checkpoint, OutgoingCall, becomes_true, checkpoint, kill, set_peer, start, wait,
}
import ./account { joined }
import ./fixtures { ash, birch, cove, dale, spring }
import ./inbox { mail_to, recipients, subjects_to }
import ./main { play }
import ./scenery { Valley, plan_valley, plan_whole_valley }
import ./tours { Details }
import ./volunteers

with scenarios

test "she's told once of each change that someone else makes, and of no other" with test_tabs {
  play(() => {
    tour = plan_whole_valley()
    ann = tour.volunteer("ann", ash)
    (since, tab) = (checkpoint(), ann.open_tab("/book/{tour.id}/{ash}"))
    tab.click("Tue 9 Mar: Open")
    tab.set_network(:lost_reply(1))
    tab.click("Reserve this night")
    expect becomes_true(45s, () => tab.is_visible("Tue 9 Mar is booked."))
    tab.close()
    expect ann.send(tour.reserve(ash, 18, from: 9)) fails _
    ann.send(tour.reserve(ash, 10, from: 9))
    tour.book([(dale, 12)])
    tour.mara.send(tour.reserve(dale, 13, from: 12))
    tour.mara.send(tour.cancel(ash, 10))
    wait(15m)

    expect recipients(since) == ["ann", "mara", "mara"]
    expect subjects_to(since, "mara") == [
      "Spring: Ash is booked for Tue 9 Mar",
      "Spring: Ash has moved from Tue 9 Mar to Wed 10 Mar",
    ]
    expect mail_to(since, "mara")[0].body.lines() == [
      "Ash is booked for Tue 9 Mar.",
      "ann made this change at 09:00 on Mon 1 Mar.",
      "",
      "Your date book: https://app.example/tours/{tour.id}/dates",
    ]

    restarted = checkpoint()
    kill()
    start([])
    wait(15m)
    expect recipients(restarted).is_empty()
  })
}

test "a cancellation's letter has who, why and the journey that's left, and is hers alone" {
  play(() => {
    tour = plan_whole_valley()
    (bo, _) = (tour.volunteer("bo", birch), tour.volunteer("cy", cove))
    tour.book([(ash, 8), (birch, 13), (cove, 14)])
    wait(24h * 12)
    since = checkpoint()
    bo.send(tour.cancel(birch, 13, reason: "Flooded"))
    wait(15m)

    expect recipients(since) == ["mara"]
    expect subjects_to(since, "mara") == ["Spring: Birch on Sat 13 Mar is cancelled"]
    expect mail_to(since, "mara")[0].body.lines() == [
      "Birch on Sat 13 Mar is cancelled.",
      "bo made this change at 09:00 on Sat 13 Mar.",
      "",
      "That leaves Ash to Cove, arriving on Sun 14 Mar, which doesn't fit.",
      "Ash to Cove takes 4h 1m, and the limit for 1 day is 2h.",
      "This journey changed late, so you're taken to set off from Ash on Sunday 14 March 2027.",
      "",
      "Your date book: https://app.example/tours/{tour.id}/dates",
      "",
      "The reason that they gave:",
      "Flooded",
    ]
    expect since.places_reached("Flooded") == [:mail("mara@example.com")]
  })
}

test "her letter has the journey that the cancellation left, whatever has happened since" {
  play(() => {
    tour = plan_whole_valley(time_zone: "Asia/Kathmandu")
    (bo, since) = (tour.volunteer("bo", birch), checkpoint())
    set_peer("smtp", :down)
    tour.book([(ash, 8), (birch, 13), (cove, 14)])
    bo.send(tour.cancel(birch, 13))
    tour.book([(dale, 10)])
    tour.mara.send(tour.reserve(ash, 9, from: 8))
    tour.mara.send(tour.cancel(cove, 14))
    wait(24h * 12)
    set_peer("smtp", :ok)
    wait(15m)
    expect recipients(since) == ["bo", "mara"]
    expect mail_to(since, "mara").map(it => it.body.lines()) == [
      [
        "Birch on Sat 13 Mar is cancelled.",
        "bo made this change at 14:45 on Mon 1 Mar.",
        "",
        "That leaves Ash to Cove, arriving on Sun 14 Mar, which fits.",
        "",
        "Your date book: https://app.example/tours/{tour.id}/dates",
      ],
    ]
  })
}

test "a letter outlasts a restart, and its reason can't add a recipient" {
  play(() => {
    tour = plan_whole_valley()
    (ann, since) = (tour.volunteer("ann", ash), checkpoint())
    tour.book([(ash, 9)])
    set_peer("smtp", :down)
    ann.send(tour.cancel(ash, 9, reason: "No heating.\nBcc: other@example.com"))
    expect tour.listed(ash).night is none
    wait(1m)
    kill()
    start([])
    set_peer("smtp", :ok)
    wait(15m)

    sent = mail_to(since, "mara")
    expect recipients(since) == ["ann", "mara"]
    expect since.places_reached("other@example.com") == [:mail("mara@example.com")]
    expect sent[0].body.ends_with("\nNo heating.\nBcc: other@example.com\n")
    expect not sent[0].body.contains("That leaves")
  })
}

// The fake relay puts the envelope first.
fn header_names(sent: OutgoingCall) -> List<Text> {
  lines = sent.text.cut_text("\r\n\r\n").0.lines()
  lines.filter(line => not line.starts_with(" ")).map(line => Text(line.cut(':').0))
}

// Gives the tour, Ash and a new volunteer this name. They book Ash, and cancel with this reason.
fn letters_with(tour: Valley, name: Str, reason: Str) -> List<OutgoingCall> {
  renamed = Details { ..spring(), title: name }
  _ = tour.mara.send(Server.tours.update(tour.id, Edit.of(spring(), renamed)))
  code = copy tour.listed(ash).link_code
  tour.rename(ash, name)
  ann = joined("ann", shown_as: name)
  ann.send(Server.volunteers.join(tour.id, ash, code))
  since = checkpoint()
  ann.send(tour.reserve(ash, 9))
  tour.book([(birch, 12)])
  ann.send(tour.cancel(ash, 9, reason: reason))
  wait(15m)
  expect recipients(since) == ["mara", "mara"]
  mail_to(since, "mara")
}

fn check_is_plain(sent: [OutgoingCall]) {
  envelope = "MAIL mara@example.com from app@example.com"
  expect sent.size == 2
  for letter in sent {
    expect header_names(letter).filter(name => not name.starts_with("Content-"))
      == [envelope, "Date", "From", "To", "Subject", "Message-ID", "MIME-Version"]
    expect letter.header("to") == "mara@example.com"
  }
}

test "no name or reason adds a header or a recipient, or stops the letter" {
  odd = each(
    "x\r\nBcc: other@example.com\r\n\r\ny",
    "x\r\n.\r\nRCPT TO:<other@example.com>",
    "x\n.\n\r.\ry",
    "\u{0}\u{1b}\u{7f}\u{85}\u{2028}\tx",
    "=?utf-8?q?x=0D=0ABcc:_other@example.com?=",
    "🎭".repeat(80),
  )
  play(() => {
    reason = odd.repeat(2_000 / odd.char_count())
    check_is_plain(letters_with(plan_valley(), odd, reason))
  })
}

test "no random name or reason adds a header or a recipient, or stops the letter" (
  name: state.Title,
  reason: state.Notes,
) {
  play(() => check_is_plain(letters_with(plan_valley(), name, reason)))
}

test "a hall's link is left out of her letter, even if it's pasted into a name or a reason" {
  play(() => {
    tour = plan_valley()
    code = copy tour.listed(ash).link_code
    link = "https://app.example/join/{tour.id}/{ash}/{code}"
    since = checkpoint()
    sent = letters_with(tour, "/1/{code}", "Ask Bo: {link}, or {link.replace("/", "%2f")}a")
    expect sent.size == 2 and since.places_reached(code).is_empty()
    expect sent[0].header("subject").starts_with("/1/[code removed]: /1/[code removed] ")
    expect sent.any(it => it.body.contains("Ask Bo: https://app.example/join/[code removed]/1/"))
  })
}

test "text with no code in it is kept as it is" (text: Text) {
  if text.size < 32 { expect without_codes(text) == text }
  for long in ["a".repeat(40), "1234567890".repeat(200), "Café 01632 960 123 🎭".repeat(9)] {
    expect without_codes(long) == long
  }
}

test "a letter waits for as long as the relay is down" {
  play(() => {
    tour = plan_valley()
    (ann, since) = (tour.volunteer("ann", ash), checkpoint())
    set_peer("smtp", :down)
    ann.send(tour.reserve(ash, 9))
    ann.send(tour.cancel(ash, 9))
    wait(24h * 5, jumps: 200)
    set_peer("smtp", :ok)
    wait(15m)
    expect recipients(since) == ["mara", "mara"]
    expect subjects_to(since, "mara").sorted()
      == ["Spring: Ash is booked for Tue 9 Mar", "Spring: Ash on Tue 9 Mar is cancelled"]
  })
}

// Nothing can tell whether such a relay has passed the mail on, so it has to be sent again.
test "a relay that never confirms holds nothing up, and its copies can be told from new mail" {
  play(() => {
    tour = plan_valley()
    (ann, since) = (tour.volunteer("ann", ash), checkpoint())
    set_peer("smtp", :stall)
    ann.send(tour.reserve(ash, 9))
    wait(2s)
    began = scenarios.now()
    ann.send(tour.cancel(ash, 9))
    expect scenarios.now() - began < 1_000

    wait(1h)
    set_peer("smtp", :ok)
    wait(15m)
    expect recipients(since).all(name => name == "mara")
    expect Set.of(subjects_to(since, "mara")).size == 2
    expect Set.of(mail_to(since, "mara").map(it => it.header("message-id"))).size == 2
  })
}

test "changes that are made at once, on two tours, each reach their own performer" {
  play(() => {
    (tour, other) = (plan_valley(), plan_valley("nia"))
    people = [tour.volunteer("ann", ash), other.volunteer("bo", birch), tour.volunteer("di", dale)]
    requests = [tour.reserve(ash, 9), other.reserve(birch, 10), tour.reserve(dale, 12)]
    since = checkpoint()
    simulate(only: [], () => {
      expect tasks.map_index(3, i => people[i].post_call(requests[i]).status()) == [200, 200, 200]
      wait(5s)
    })

    expect subjects_to(since, "mara").sorted()
      == ["Spring: Ash is booked for Tue 9 Mar", "Spring: Dale is booked for Fri 12 Mar"]
    expect subjects_to(since, "nia") == ["Spring: Birch is booked for Wed 10 Mar"]
    expect recipients(since).size == 3
  })
}

test "a change that was saved just before a crash is still mailed" {
  play(() => {
    tour = plan_valley()
    (ann, since) = (tour.volunteer("ann", ash), checkpoint())
    tour.book([(birch, 12)])
    ann.send(tour.reserve(ash, 9))
    scenarios.power_loss()
    expect recipients(since).is_empty()
    start([])
    wait(15m)
    expect recipients(since) == ["mara"]
    expect subjects_to(since, "mara") == ["Spring: Ash is booked for Tue 9 Mar"]
  })
}
