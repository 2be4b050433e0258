import tasks
import server/scenarios { kill, start, wait }
import ./account { joined, signed_in }
import ./date_book
import ./fixtures { ash, birch, cove, dale, march }
import ./halls
import ./itinerary
import ./main { play }
import ./scenery { Valley, plan_whole_valley, set_clock }
import ./tours { Details }

with scenarios

test "no journey relies on a hold as a stop, until it's confirmed" {
  play(() => {
    tour = plan_whole_valley()
    tour.allow_in_a_row(3)
    (bo, cy) = (tour.volunteer("bo", birch), tour.volunteer("cy", cove))
    tour.book([(ash, 8)])
    _ = bo.send(tour.hold(birch, 9))
    expect tour.open_days(cove) == [11, 12, 13, 14, 15]
    too_far = "Ash to Cove takes 4h 1m, and the limit for 2 days is 4h."
    expect cy.send(tour.hold(cove, 10)) fails e and e.message == too_far
    expect cy.send(tour.reserve(cove, 10)) fails e and e.message == too_far

    bo.send(tour.confirm(birch, 9))
    expect tour.open_days(cove) == [10, 11, 12, 13, 14, 15]
  })
}

test "holds count toward shows in a row, and booking another night ends one" {
  play(() => {
    tour = plan_whole_valley()
    (ann, di) = (tour.volunteer("ann", ash), tour.volunteer("di", dale))
    _ = (ann.send(tour.hold(ash, 9)), di.send(tour.hold(dale, 10)))
    expect tour.open_days(birch) == [12, 13, 14, 15, 16, 17]
    expect tour.mara.send(tour.reserve(birch, 8)) fails e
      and e.message
        == "That night is closed by Ash's hold on Tue 9 Mar and Dale's hold on Wed 10 Mar. "
          + "That would make 3 shows in a row, and the limit is 2."
    expect ann.send(tour.hold(ash, 14)) fails e and e.message == "Ash already holds a night."

    ann.send(tour.reserve(ash, 11))
    expect tour.open_days(birch) == [8, 13, 14, 15, 16, 17]
    expect ann.send(tour.hold(ash, 14)) fails e and e.message == "Ash already has a night."
    expect ann.send(tour.confirm(ash, 9)) fails e and e.message.contains("no longer holds")
    expect tour.summaries() == [
      "Ash is booked for Thu 11 Mar, which ends its hold on Tue 9 Mar",
      "Dale holds Wed 10 Mar until Sun 7 Mar",
      "Ash holds Tue 9 Mar until Sun 7 Mar",
    ]
  })
}

test "nobody else can confirm or release a hall's hold, or have its night" {
  play(() => {
    tour = plan_whole_valley()
    (bo, cy) = (tour.volunteer("bo", birch), tour.volunteer("cy", cove))
    _ = cy.send(tour.hold(cove, 10))
    for outsider in [copy bo, joined("mal"), signed_in("admin")] {
      for request in [tour.confirm(cove, 10), tour.release(cove, 10)] {
        expect outsider.send(request) fails e and e.message == "That isn't one of your halls."
      }

      expect outsider.send(tour.hold(dale, 15)) fails e and e.kind is :not_found
    }

    for request in [tour.confirm(birch, 10), tour.release(birch, 10)] {
      expect bo.send(request) fails e and e.message.contains("no longer holds")
    }

    taken = "Cove holds that night until Sun 7 Mar."
    expect tour.mara.send(tour.reserve(birch, 10)) fails e and e.message == taken
    expect tour.mara.send(tour.hold(birch, 10)) fails e and e.message == taken
    expect cy.send(tour.release(cove, 11)) fails e and e.message.contains("no longer holds")

    cy.send(tour.release(cove, 10))
    expect cy.send(tour.confirm(cove, 10)) fails e and e.message.contains("no longer holds")
    bo.send(tour.reserve(birch, 10))
  })
}

test "a volunteer's hold lasts 14 days at most, and only she can choose its last day" {
  play(() => {
    tour = plan_whole_valley()
    tour.change(it => Details {
      ..it,
      leaves: date_of(march(31).day_number() + 5),
      returns: date_of(march(31).day_number() + 15),
    })

    (ann, date) = (tour.volunteer("ann", ash), date_of(march(31).day_number() + 6))
    expect ann.send(Server.holds.make(tour.id, ash, date, march(20))) fails e
      and e.kind is :not_found
    expect ann.send(Server.holds.make(tour.id, ash, date, none)) == march(15)
    ann.send(Server.holds.release(tour.id, ash, date))
    expect tour.mara.send(Server.holds.make(tour.id, ash, date, march(31))) == march(31)
  })
}

test "of a booking and a hold that rule each other out, just one is saved" {
  play(() => {
    tour = plan_whole_valley()
    (ann, cy) = (tour.volunteer("ann", ash), tour.volunteer("cy", cove))
    simulate(only: [], () => {
      replies = tasks.map_index(2, i => if i == 0 {
        ann.post_call(tour.reserve(ash, 11))
      } else {
        cy.post_call(tour.hold(cove, 12))
      })

      expect replies.count(reply => reply.status() == 200) == 1
      expect replies.count(reply => reply.contains("Ash to Cove takes 4h 1m")) == 1
    })
  })
}

// Leaves Dale with this many lines of history, and no night.
fn use_up_lines(tour: Valley, lines: Int) {
  tour.book([(dale, 12)])
  for i in 0..lines - 2 {
    tour.mara.send(tour.reserve(dale, 13 - i % 2, from: 12 + i % 2))
  }

  tour.mara.send(tour.cancel(dale, 12 + lines % 2))
}

test "a hall's quota holds back a new hold, but not confirming or releasing one" {
  is_confirmed = each(true, false)
  play(() => {
    tour = plan_whole_valley()
    use_up_lines(tour, 49)
    di = tour.volunteer("di", dale)
    _ = di.send(tour.hold(dale, 9))
    expect di.send(tour.reserve(dale, 10)) fails e and e.message.contains("too often")
    if is_confirmed {
      di.send(tour.confirm(dale, 9))
      expect di.send(tour.reserve(dale, 10, from: 9)) fails e and e.message.contains("too often")
    } else {
      di.send(tour.release(dale, 9))
      expect di.send(tour.hold(dale, 10)) fails e and e.message.contains("too often")
      _ = tour.mara.send(tour.hold(dale, 10))
    }
  })
}

test "a hold outlasts a restart, and can be confirmed in its last minute" {
  play(() => {
    tour = plan_whole_valley()
    (ann, cy) = (tour.volunteer("ann", ash), tour.volunteer("cy", cove))
    expect cy.send(tour.hold(cove, 12)) == march(7)
    expect tour.mara.send(Server.itinerary.stages(tour.id)).is_empty()
    expect tour.open_days(ash) == [8, 9, 15, 16, 17]
    expect ann.send(tour.reserve(ash, 11)) fails e
      and e.message.starts_with("That night is closed by Cove's hold on Fri 12 Mar.")
    ann.send(tour.reserve(ash, 9))

    kill()
    start([])
    set_clock("2027-03-08T00:00:00Z", by: -1m)
    cy.send(tour.confirm(cove, 12))
    wait(1h)
    expect tour.mara.send(Server.itinerary.stages(tour.id)).map(stage => stage.leg.to)
      == ["Ash", "Cove", "Home"]
    expect tour.summaries().first() == "Cove is booked for Fri 12 Mar"
  })
}

test "a hold lapses while the server is down, and none is made once the tour has begun" {
  play(() => {
    tour = plan_whole_valley()
    cy = tour.volunteer("cy", cove)
    expect tour.mara.send(tour.hold(cove, 12, until: 8)) fails e
      and e.message == "Choose a last day from today to Sun 7 Mar, before you leave home."
    _ = tour.mara.send(tour.hold(cove, 12, until: 3))
    wait(24h * 2)
    expect tour.mara.send(tour.reserve(ash, 12)) fails e
      and e.message == "Cove holds that night until Wed 3 Mar."

    kill()
    wait(24h)
    start([])
    expect tour.open_days(ash) == [8, 9, 10, 11, 12, 13, 14, 15, 16, 17]
    wait(15m)
    lines = tour.history()
    expect lines.size == 2
    expect (lines[0].summary, lines[0].person, "{lines[0].at}")
      == ("Cove's hold on Fri 12 Mar has lapsed", "", "2027-03-04T00:00:00.000Z")

    wait(24h * 4)
    for person in [copy cy, copy tour.mara] {
      expect person.send(tour.hold(cove, 12)) fails e
        and e.message == "A night can't be held once the tour has begun."
    }

    cy.send(tour.reserve(cove, 12))
  })
}

test "a hold lapses at her midnight, and not at anyone else's" {
  (zone, midnight) = each(
    ("Pacific/Auckland", "2027-03-03T11:00:00Z"),
    ("America/Los_Angeles", "2027-03-04T08:00:00Z"),
  )
  play(() => {
    tour = plan_whole_valley(time_zone: zone)
    _ = tour.mara.send(tour.hold(cove, 12, until: 3))
    set_clock(midnight, by: -5s)
    wait(4s)
    expect not tour.open_days(ash).has(12) and tour.summaries().size == 1
    wait(1s)
    expect tour.mara.send(tour.confirm(cove, 12)) fails e and e.message.contains("no longer holds")
    wait(1m)
    expect tour.open_days(ash).has(12) and tour.summaries().size == 2
  })
}

test "a hold lapses while the disk is full, and that's noted once" {
  play(() => {
    tour = plan_whole_valley()
    _ = tour.mara.send(tour.hold(cove, 12, until: 1))
    scenarios.set_disk_fault(:full)
    wait(16h)
    expect tour.open_days(ash).has(12)
    scenarios.set_disk_fault(:ok)
    wait(15m)
    expect tour.summaries()
      == ["Cove's hold on Fri 12 Mar has lapsed", "Cove holds Fri 12 Mar until Mon 1 Mar"]
  })
}

test "she can change a hold's last day, within the same bounds, and a volunteer can't" {
  play(() => {
    tour = plan_whole_valley()
    cy = tour.volunteer("cy", cove)
    _ = tour.mara.send(tour.hold(cove, 10, until: 2))
    wait(24h)
    expect cy.send(tour.set_last_day(cove, 10, from: 2, to: 6)) fails e and e.kind is :not_found
    for day in [1, 8] {
      expect tour.mara.send(tour.set_last_day(cove, 10, from: 2, to: day)) fails e
        and e.message.starts_with("Choose a last day")
    }

    _ = tour.mara.send(tour.set_last_day(cove, 10, from: 2, to: 2))
    _ = tour.mara.send(tour.set_last_day(cove, 10, from: 2, to: 5))
    wait(24h * 3)
    earlier: List<Text> = [
      "Cove's hold on Wed 10 Mar now lasts until Fri 5 Mar",
      "Cove holds Wed 10 Mar until Tue 2 Mar",
    ]
    expect tour.summaries() == earlier
    wait(24h)
    expect tour.summaries() == ["Cove's hold on Wed 10 Mar has lapsed"] + earlier
    expect tour.mara.send(tour.set_last_day(cove, 10, from: 5, to: 7)) fails e
      and e.message.contains("no longer holds")
  })
}

fn refusal_of(tour: Valley, wanted: fn(Details) -> Details) -> Text {
  tour.change(wanted) catch e { return e.message }
  ""
}

test "she can't set up the tour so that a hold couldn't be confirmed" {
  play(() => {
    tour = plan_whole_valley()
    cy = tour.volunteer("cy", cove)
    _ = cy.send(tour.hold(cove, 10))
    night_off = Server.date_book.set_night_off(tour.id, march(10), true)
    expect tour.mara.send(night_off) fails e and e.message == "Cove holds that night."
    expect tour.mara.send(Server.halls.remove(tour.id, cove)) fails e
      and e.message == "Cove can't be removed while it holds a night."

    spoiled = "Cove's hold on Wed 10 Mar would no longer fit."
    expect refusal_of(tour, it => Details { ..it, leaves: march(7) })
      == "Cove's hold on Wed 10 Mar lasts until Sun 7 Mar, so choose a later day."
    expect refusal_of(tour, it => Details { ..it, leaves: march(9) })
      == "{spoiled} Home to Cove takes 5h, and the limit for 2 days is 4h."
    expect refusal_of(tour, it => Details { ..it, returns: march(12) })
      == "{spoiled} Cove to Home takes 5h, and the limit for 2 days is 4h."
    expect refusal_of(tour, it => Details { ..it, daily_minutes: 90 })
      == "{spoiled} Home to Cove takes 5h, and the limit for 3 days is 4h 30m."
    expect refusal_of(tour, it => Details { ..it, returns: march(10) })
      == "Those dates would leave out Cove's hold on Wed 10 Mar."
    expect refusal_of(tour, it => Details { ..it, daily_minutes: 100 }) == ""

    cy.send(tour.release(cove, 10))
    tour.mara.send(night_off)
    tour.mara.send(Server.halls.remove(tour.id, cove))
  })
}

test "a lower limit is refused if it would spoil a journey or a run between two holds" {
  play(() => {
    tour = plan_whole_valley()
    _ = (tour.mara.send(tour.hold(ash, 11)), tour.mara.send(tour.hold(birch, 12)))
    expect refusal_of(tour, it => Details { ..it, daily_minutes: 90 })
      .ends_with("Ash to Birch takes 2h, and the limit for 1 day is 1h 30m.")
    expect refusal_of(tour, it => Details { ..it, shows_in_a_row: 1 })
      == "With Ash's hold on Thu 11 Mar, you'd have 2 shows in a row."
  })
}
