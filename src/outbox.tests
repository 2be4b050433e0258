// Who is told of what. letters.tests has the rest of what hers say.
import server/private_rows { Private }
import server/scenarios { Checkpoint, OutgoingCall, checkpoint, kill, set_peer, start, wait }
import ./account { joined }
import ./fixtures { ash, birch, cove }
import ./inbox { mail_to, recipients, subjects_to }
import ./main { play }
import ./scenery { plan_whole_valley }
import ./tours
import ./volunteers

with scenarios

test "a hall's volunteers are told of others' changes, until they're removed" {
  play(() => {
    tour = plan_whole_valley()
    (ann, abe) = (tour.volunteer("ann", ash), tour.volunteer("abe", ash))
    (_, since) = (tour.volunteer("bo", birch), checkpoint())
    _ = tour.mara.send(tour.hold(ash, 9))
    ann.send(tour.confirm(ash, 9))
    tour.mara.send(tour.reserve(ash, 10, from: 9))
    abe.send(tour.cancel(ash, 10, reason: "Flooded"))
    wait(15m)

    held = "Spring: Ash holds Tue 9 Mar until Sun 7 Mar"
    booked = "Spring: Ash is booked for Tue 9 Mar"
    moved = "Spring: Ash has moved from Tue 9 Mar to Wed 10 Mar"
    cancelled = "Spring: Ash on Wed 10 Mar is cancelled"
    expect subjects_to(since, "ann") == [held, moved, cancelled]
    expect subjects_to(since, "abe") == [held, booked, moved]
    expect subjects_to(since, "mara") == [booked, cancelled]
    expect recipients(since).size == 8
    expect since.places_reached("Flooded") == [:mail("mara@example.com")]
    for name in ["ann", "abe", "mara"] {
      address = "{name}@example.com"
      expect since.places_reached(address) == [:mail(address)]
    }

    expect mail_to(since, "ann")[2].body.lines() == [
      "Ash on Wed 10 Mar is cancelled.",
      "abe made this change at 09:00 on Mon 1 Mar.",
      "",
      "Your hall's calendar: https://app.example/book/{tour.id}/{ash}",
    ]

    later = checkpoint()
    set_peer("smtp", :down)
    tour.book([(ash, 12)])
    wait(1m)
    tour.remove_volunteer(ash, "abe")
    set_peer("smtp", :ok)
    wait(15m)
    expect subjects_to(later, "ann") == ["Spring: Ash is booked for Fri 12 Mar"]
    expect recipients(later).size == 1
  })
}

test "each step of a hold is mailed with its last day, and a lapse once, to both" {
  play(() => {
    tour = plan_whole_valley()
    (cy, since) = (tour.volunteer("cy", cove), checkpoint())
    _ = cy.send(tour.hold(cove, 11))
    cy.send(tour.release(cove, 11))
    _ = tour.mara.send(tour.hold(cove, 12, until: 2))
    _ = tour.mara.send(tour.set_last_day(cove, 12, from: 2, to: 3))
    wait(24h * 2)
    kill()
    wait(24h)
    start([])
    wait(15m)
    kill()
    start([])
    wait(15m)

    (by_cy, by_her) =
      ("cy made this change at 09:00 on Mon 1 Mar.", "mara made this change at 09:00 on Mon 1 Mar.")
    unless = "It lapses unless it's confirmed by then."
    lapsed = "Cove's hold on Fri 12 Mar has lapsed. Nobody had confirmed it by midnight after its last day, Wed 3 Mar."
    expect mail_to(since, "mara").map(first_paragraph) == [
      "Cove holds Thu 11 Mar until Sun 7 Mar. {by_cy} Its last day is Sun 7 Mar. {unless}",
      "Cove's hold on Thu 11 Mar is released. {by_cy} Its last day was Sun 7 Mar.",
      lapsed,
    ]
    expect mail_to(since, "cy").map(first_paragraph) == [
      "Cove holds Fri 12 Mar until Tue 2 Mar. {by_her} Its last day is Tue 2 Mar. {unless}",
      "Cove's hold on Fri 12 Mar now lasts until Wed 3 Mar. {by_her} Its last day is Wed 3 Mar. {unless}",
      lapsed,
    ]
  })
}

fn first_paragraph(sent: OutgoingCall) -> Text { sent.body.cut_text("\n\n").0.lines().join(" ") }

test "only changes since someone joined are mailed, even if they were removed and came back" {
  play(() => {
    tour = plan_whole_valley()
    (ann, abe, al) = (tour.volunteer("ann", ash), tour.volunteer("abe", ash), joined("al"))
    since = checkpoint()

    // With no wait, the letters haven't been queued yet, so the relay isn't tried.
    set_peer("smtp", :down, optional: true)
    tour.book([(ash, 9)])
    wait(each(0s, 1m))
    tour.remove_volunteer(ash, "abe")
    for person in [copy ann, copy abe, copy al, copy tour.mara] { tour.join(person, ash) }

    ann.send(tour.cancel(ash, 9))
    set_peer("smtp", :ok)
    wait(15m)
    expect subjects_to(since, "ann") == ["Spring: Ash is booked for Tue 9 Mar"]
    for name in ["abe", "al", "mara"] {
      expect subjects_to(since, name) == ["Spring: Ash on Tue 9 Mar is cancelled"]
    }
  })
}

test "a crash among a line's letters loses none of them" {
  play(() => {
    tour = plan_whole_valley()
    names = ["ann", "abe", "al", "amy"]
    for name in names { _ = tour.volunteer(name, ash) }
    wait(5s)
    since = checkpoint()
    set_peer("smtp", :down, optional: true)
    scenarios.set_disk_fault(:slow(100ms))
    tour.book([(ash, 9)])
    wait(100ms * each(0..8))
    scenarios.power_loss()
    scenarios.set_disk_fault(:ok)
    set_peer("smtp", :ok)
    start([])
    wait(15m)
    expect names.map(name => mail_to(since, name).size) == [1, 1, 1, 1]
  })
}

test "a volunteer's letter has no address or link that someone gave as a name" {
  play(() => {
    tour = plan_whole_valley()
    code = copy tour.listed(ash).link_code
    tour.change(it => tours.Details { ..it, title: "Arts@Ash (mara@example.com) {code}" })
    (_, abe) = (tour.volunteer("ann", ash), joined("abe", shown_as: "abe@example.com"))
    abe.send(Server.volunteers.join(tour.id, ash, code))
    since = checkpoint()
    abe.send(tour.reserve(ash, 9))
    wait(1m)
    expect subjects_to(since, "ann")
      == ["Arts@Ash [address removed] [code removed]: Ash is booked for Tue 9 Mar"]
    expect since.places_reached("abe@example.com") == [:mail("mara@example.com")]
  })
}

test "a change from before volunteers were emailed is only news to the performer" {
  var db = State { performer_mark: "1", volunteer_mark: ("3", "") }
  db.volunteers.put(("spring", ash, "ann"), Private("mara", state.Volunteer { email: "" }))
  for id in ["1", "2", "4"] {
    event = state.Event {
      at: Moment.epoch(),
      user_id: "abe",
      hall: ash,
      hall_name: "Ash",
      what: :booked(9),
    }

    db.history.insert(("spring", id), Private("mara", event))
  }

  expect yet_to_queue(db, "spring", "1").is_empty()
  expect yet_to_queue(db, "spring", "2") == [:to_performer]
  expect yet_to_queue(db, "spring", "4") == [:to_performer, :to_volunteer("ann")]
}

test "each kind of letter that an earlier release left waiting is read as what it was" {
  left = Journey {
    from: route.Stop { night: 8, place: ash },
    to: route.Stop { night: 16, place: cove },
  }

  (fields, kind, journey) = each<(Text, Kind, Journey?)>(
    ("", :to_performer, none),
    (`,"left":{"from":{"night":8,"place":1},"to":{"night":16,"place":3}}`, :to_performer, left),
    (`,"volunteer_id":"cal"`, :to_volunteer("cal"), none),
    (`,"volunteer_id":"cal","warned_hall":3`, :warning(cove, "cal"), none),
  )
  expect json.decode_saved<SavedLetter>(`{"tour_id":"spring","line_id":"1"` + fields + "}").letter()
    == Letter { tour_id: "spring", line_id: "1", kind, left: journey }
}
