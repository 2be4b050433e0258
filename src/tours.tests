import test_tabs { css, open_tab }
import server/backend
import server/saved_state
import server/scenarios
import ./account { join_by_form, joined }
import ./fixtures { ash, birch, cove, march, spring }
import ./halls
import ./main { play }
import ./sample
import ./scenery { Valley, plan_valley }
import ./terms { home }

with scenarios

test "a performer joins and plans a tour" with test_tabs {
  play(() => {
    tab = open_tab("/")
    join_by_form(tab, "mara")
    tab.click("Plan a tour")
    tab.type("Name of the show or tour", "Spring")
    tab.type("Leave home on", "2027-03-08")
    tab.type("Back home on", "2027-03-08")
    tab.click("Start the date book")
    expect tab.is_visible("Choose a day after you leave home.")

    tab.type("Back home on", "2027-03-18")
    tab.click("Start the date book")
    tab.visit("/")
    expect tab.texts(css(".ticket h3")) == ["Spring"]
    expect tab.is_visible("Mon 8 Mar to Thu 18 Mar 2027")
  })
}

test "a tour can't start in the past, by the performer's own clock, or last over a year" {
  play(() => {
    mara = joined("mara")
    from_sunday = Details { ..spring(), leaves: Date { year: 2027, month: 2, day: 28 } }
    expect mara.send(Server.tours.create(from_sunday)) fails e
      and e.message == "That day has already passed."

    // It's still Sunday in Hawaii.
    _ = mara.send(Server.tours.create(Details { ..from_sunday, time_zone: "Pacific/Honolulu" }))

    endless = Details { ..spring(), returns: Date { year: 9999, month: 12, day: 31 } }
    expect mara.send(Server.tours.create(endless)) fails e
      and e.message == "A tour can last up to a year."
  })
}

test "new dates and limits are refused if they'd spoil a show that's booked" {
  (wanted, refusal) = each(
    (Details { ..spring(), leaves: march(10) }, "Ash has Tue 9 Mar, which those dates"),
    (Details { ..spring(), returns: march(14) }, "Cove has Sun 14 Mar, which those dates"),
    (Details { ..spring(), returns: march(16) }, "Cove to Home takes 5h"),
    (Details { ..spring(), daily_minutes: 90 }, "Ash to Birch takes 2h"),
    (Details { ..spring(), shows_in_a_row: 1 }, "You already have 2 shows in a row."),
    (Details { ..spring(), leaves: Date { year: 2027, month: 2, day: 1 } }, "already passed"),
  )
  play(() => {
    tour = plan_valley()
    tour.book([(ash, 9), (birch, 10), (cove, 14)])
    expect tour.mara.send(Server.tours.update(tour.id, Edit.of(spring(), wanted))) fails e
      and e.message.contains(refusal)
  })
}

test "a higher limit opens more nights, even while a journey doesn't fit" with test_tabs {
  play(() => {
    tour = plan_valley()
    tour.book([(ash, 13), (birch, 14)])
    tour.set_drive(ash, birch, 900)
    expect tour.mara.send(tour.reserve(cove, 8)) fails _

    tab = tour.mara.open_tab("/tours/{tour.id}/settings")
    tab.type("Most driving in a day", "5h")
    tab.click("Save changes")
    expect tab.has_text(css("hgroup"), "up to 5h of driving a day and 2 shows in a row")
    tour.mara.send(tour.reserve(cove, 8))
  })
}

test "a lower limit is refused if it only fits by the days before a late booking" {
  play(() => {
    tour = plan_valley()
    tour.set_drive(home, cove, 60)
    tour.book([(ash, 8)])
    scenarios.wait(24h * 10)
    tour.book([(cove, 14)])
    slower = Details { ..spring(), daily_minutes: 60 }
    expect tour.mara.send(Server.tours.update(tour.id, Edit.of(spring(), slower))) fails e
      and e.message.ends_with("Ash to Cove takes 4h 1m, and the limit for 3 days is 3h.")

    _ = tour.mara.send(Server.tours.update(tour.id, Edit.of(spring(), Details {
      ..slower,
      daily_minutes: 90,
    })))
  })
}

test "two halls can't get the same night by way of two of her tours" {
  play(() => {
    tour = plan_valley()
    tour.book([(ash, 10)])
    expect tour.mara.send(Server.tours.create(Details {
      ..spring(),
      title: "Ghost stories",
    })) fails e
      and e.message
        == "Those dates overlap with Spring, from Mon 8 Mar to Thu 18 Mar 2027. Choose others, or change that tour's."
  })
}

test "a tour can't be stretched over another, though a sample is never in the way" {
  play(() => {
    mara = joined("mara")
    sample_id = mara.send(Server.sample.load("UTC"))
    sample = mara.send(Server.tours.one(sample_id))
    _ = mara.send(Server.tours.create(Details { ..sample, title: "Summer" }))
    adopted = Edit.of(sample, Details { ..sample, title: "The Lighthouse Keeper" })
    expect mara.send(Server.tours.update(sample_id, adopted)) fails e
      and e.message.starts_with("Those dates overlap with Summer")

    // The sample, and so Summer, starts on the 29th.
    id = mara.send(Server.tours.create(spring()))
    (too_long, longest) =
      (Details { ..spring(), returns: march(29) }, Details { ..spring(), returns: march(28) })
    expect mara.send(Server.tours.update(id, Edit.of(spring(), too_long))) fails e
      and e.message.starts_with("Those dates overlap with Summer")
    _ = mara.send(Server.tours.update(id, Edit.of(spring(), longest)))

    // Nobody else's tours count.
    _ = joined("nia").send(Server.tours.create(spring()))
  })
}

test "tours that overlap from before that was refused can still be changed" {
  var db = State {}, tx = saved_state.fake_tx("mara", march(1).start_of_day())
  mara = backend.fake_user("mara")
  id = create(mara, edit db, edit tx, spring())
  db.tours.insert("twin", access.own_tour(db, mara, id))
  before = copy db
  _ = update(mara, edit db, edit tx, id, Edit.of(spring(), Details {
    ..spring(),
    leaves: march(9),
  }))

  saved_state.run_rules(before, db, edit tx)
  expect tx.broken_rule is none
}

test "her tours, and a volunteer's halls, are listed with the latest tour first" with test_tabs {
  play(() => {
    tour = plan_valley()
    ann = tour.volunteer("ann", ash)
    for (title, leaves, returns) in [("Late", 22, 26), ("Early", 2, 5)] {
      details = Details { ..spring(), title, leaves: march(leaves), returns: march(returns) }
      other = Valley { mara: tour.mara, id: tour.mara.send(Server.tours.create(details)) }
      other.join(ann, tour.mara.send(Server.halls.add(other.id, "Ash")))
    }

    expect tour.mara.open_tab("/").texts(css(".ticket h3")) == ["Late", "Spring", "Early"]
    expect ann.open_tab("/").texts(css(".ticket p")) == ["Late", "Spring", "Early"]
  })
}

test "an account has up to 200 tours" {
  play(() => {
    mara = joined("mara")
    for i in 0..200 {
      leaves = march(8).day_number() + 2 * i
      _ = mara.send(Server.tours.create(Details {
        ..spring(),
        leaves: date_of(leaves),
        returns: date_of(leaves + 1),
      }))
    }

    expect mara.send(Server.sample.load("UTC")) fails e
      and e.message == "An account can have up to 200 tours."
    _ = joined("nia").send(Server.sample.load("UTC"))
  })
}

test "she's asked before she leaves a new limit unsaved" with test_tabs {
  play(() => {
    tour = plan_valley()
    tab = tour.mara.open_tab("/tours/{tour.id}/settings")
    tab.type("Most shows in a row", "1")
    tab.click("Route")
    expect tab.browser_messages() == ["Leave without saving?"]

    tab.click("Save changes")
    tab.click("Route")
    expect tab.address().ends_with("/route") and tab.browser_messages().size == 1
  })
}

test "she can set her daily driving to 100 minutes" with test_tabs {
  play(() => {
    tour = plan_valley()
    tab = tour.mara.open_tab("/tours/{tour.id}/settings")
    tab.type("Most driving in a day", "1h 40m")
    tab.click("Save changes")
    expect tour.mara.send(Server.tours.one(tour.id)).daily_minutes == 100
  })
}
