import tasks
import test_tabs { css }
import server/backend
import server/saved_state
import server/scenarios { checkpoint, kill, set_peer, start, wait }
import ./account { joined }
import ./choices
import ./fixtures { ash, birch, cove, dale, march, spring }
import ./inbox { mail_to, recipients, subjects_to }
import ./main { play }
import ./scenery { plan_valley, plan_valley_as, plan_whole_valley }
import ./tours

with scenarios

test "a performer adds halls and renames one, but no two share a name" with test_tabs {
  play(() => {
    mara = joined("mara")
    tour_id = mara.send(Server.tours.create(spring()))
    tab = mara.open_tab("/tours/{tour_id}/halls")
    for name in ["Birch", "Ash", "ASH"] {
      tab.type("Name of a hall", name)
      tab.click("Add hall")
    }

    expect tab.is_visible("This tour already has a hall with that name.")
    expect tab.texts(css(".hall-name")) == ["Ash", "Birch"]

    tab.click("Manage Ash")
    tab.type("Hall's name", "Cove")
    tab.click("Rename")
    expect tab.texts(css(".hall-name")) == ["Birch", "Cove"]
  })
}

test "the history, a notice and an ask keep the name that a hall had at the time" with test_tabs {
  play(() => {
    tour = plan_whole_valley()
    _ = tour.volunteer("dee", dale)
    tour.book([(ash, 9), (birch, 12)])
    tour.mara.send(tour.cancel(birch, 12))
    tour.rename(birch, "Beech")
    tour.rename(ash, "ASH")
    expect tour.rename(cove, "beech") fails e
      and e.message == "This tour already has a hall with that name."

    (since, tab) = (checkpoint(), tour.mara.open_tab("/tours/{tour.id}/dates"))
    expect tab.is_visible("The show at Birch was cancelled.")
    expect tab.texts(css(".leg > span")) == ["ASH → Home"]
    expect tab.texts(css(".candidates b")) == ["Cove", "Dale"]
    tab.click("Ask Dale to fill Fri 12 Mar")
    wait(1m)
    expect mail_to(since, "dee").map(it => it.body.lines()[3])
      == ["The show at Birch was cancelled."]

    tour.book([(birch, 15)])
    expect tour.summaries() == [
      "Beech is booked for Mon 15 Mar",
      "Dale is asked to fill Fri 12 Mar",
      "Birch on Fri 12 Mar is cancelled",
      "Birch is booked for Fri 12 Mar",
      "Ash is booked for Tue 9 Mar",
    ]
  })
}

test "a new hall gets nothing from a removed one that had its name" {
  play(() => {
    tour = plan_whole_valley()
    (dee, old_code) = (tour.volunteer("dee", dale), tour.listed(dale).link_code)
    tour.mara.send(Server.halls.remove(tour.id, dale))
    new_dale = tour.mara.send(Server.halls.add(tour.id, "Dale"))
    expect tour.listed(new_dale).missing_times == 4 and tour.listed(new_dale).volunteers.is_empty()
    expect dee.send(Server.choices.my_halls()).is_empty()
    for hall in [dale, new_dale] {
      expect dee.send(Server.volunteers.join(tour.id, hall, old_code)) fails e
        and e.message == "That link no longer works. Ask the performer for a new one."
    }

    expect tour.mara.send(tour.reserve(new_dale, 12)) fails e
      and e.message == "There's no driving time yet for Home to Dale."
  })
}

test "a hall is removed with its volunteers and its link, unless it has a night" with test_tabs {
  play(() => {
    tour = plan_valley()
    tour.book([(ash, 9)])
    (cy, code) = (tour.volunteer("cy", cove), tour.listed(cove).link_code)
    expect tour.mara.send(Server.halls.remove(tour.id, ash)) fails e
      and e.message == "Ash can't be removed while it has a night."

    tab = tour.mara.open_tab("/tours/{tour.id}/halls")
    expect tab.texts(css("td .badge")) == ["Tue 9 Mar"] and tab.is_visible("cy")
    expect tab.texts(css("td a")) == ["All entered", "All entered", "1 to enter", "1 to enter"]
    tab.click("Manage Cove")
    tab.click("Remove this hall")
    tab.click("Remove it")
    expect tab.texts(css(".hall-name")) == ["Ash", "Birch", "Dale"]
    expect cy.send(Server.choices.my_halls()).is_empty()
    expect cy.send(Server.volunteers.join(tour.id, cove, code)) fails e and e.kind is :not_found
  })
}

test "a hall can't be removed until its volunteer has been emailed the cancellation"
    with test_tabs {
  play(() => {
    tour = plan_whole_valley()
    _ = tour.volunteer("bea", birch)
    tour.book([(birch, 12)])
    wait(1m)
    since = checkpoint()
    set_peer("smtp", :down)
    tour.mara.send(tour.cancel(birch, 12))

    refusal = "An email about Birch has yet to be sent to one of its volunteers. "
      + "You can wait until it has gone, or tell them yourself and remove them first."
    expect tour.mara.send(Server.halls.remove(tour.id, birch)) fails e and e.message == refusal
    wait(1m)
    kill()
    start([])
    tab = tour.mara.open_tab("/tours/{tour.id}/halls")
    tab.click("Manage Birch")
    tab.click("Remove this hall")
    tab.click("Remove it")
    expect tab.is_visible(refusal)
    tab.close()

    set_peer("smtp", :ok)
    wait(15m)
    expect subjects_to(since, "bea") == ["Spring: Birch on Fri 12 Mar is cancelled"]
    tour.mara.send(Server.halls.remove(tour.id, birch))
  })
}

test "only an email to one of a hall's present volunteers holds up its removal" {
  play(() => {
    tour = plan_whole_valley()
    (bea, _, _) =
      (tour.volunteer("bea", birch), tour.volunteer("dee", dale), tour.volunteer("don", dale))
    tour.book([(birch, 12), (dale, 15)])
    wait(1m)
    since = checkpoint()
    set_peer("smtp", :down)
    bea.send(tour.cancel(birch, 12))
    tour.mara.send(Server.halls.remove(tour.id, birch))

    tour.mara.send(tour.cancel(dale, 15))
    wait(each(0s, 1m))  // With no wait, the letters haven't been queued yet.
    for name in ["don", "dee"] {
      expect tour.mara.send(Server.halls.remove(tour.id, dale)) fails e
        and e.message.starts_with("An email about Dale")
      tour.remove_volunteer(dale, name)
    }

    tour.mara.send(Server.halls.remove(tour.id, dale))
    wait(1m)
    set_peer("smtp", :ok)
    wait(15m)
    expect subjects_to(since, "mara") == ["Spring: Birch on Fri 12 Mar is cancelled"]
    expect recipients(since).size == 1
  })
}

test "emails about other halls and tours don't hold up a hall's removal, and aren't lost by it" {
  play(() => {
    tour = plan_whole_valley()
    bea = tour.volunteer("bea", birch)
    own = plan_valley_as(bea)
    other = plan_valley("nia")
    tour.join(bea, ash)
    other.join(bea, birch)
    (cal, since) = (own.volunteer("cal", birch), checkpoint())
    set_peer("smtp", :down)
    tour.book([(ash, 9)])
    other.book([(birch, 10)])
    cal.send(own.reserve(birch, 11))
    wait(1m)
    tour.mara.send(Server.halls.remove(tour.id, birch))
    set_peer("smtp", :ok)
    wait(15m)
    expect subjects_to(since, "bea").sorted() == [
      "Spring: Ash is booked for Tue 9 Mar",
      "Spring: Birch is booked for Thu 11 Mar",
      "Spring: Birch is booked for Wed 10 Mar",
    ]
  })
}

test "an email that the relay hasn't confirmed holds up its hall's removal" {
  play(() => {
    tour = plan_whole_valley()
    _ = tour.volunteer("bea", birch)
    tour.book([(birch, 12)])
    wait(1m)
    set_peer("smtp", :stall)
    tour.mara.send(tour.cancel(birch, 12))
    wait(5s)
    expect tour.mara.send(Server.halls.remove(tour.id, birch)) fails e
      and e.message.starts_with("An email about Birch")
    set_peer("smtp", :ok)
  })
}

test "a removal at the same time as a cancellation doesn't lose its email" {
  play(() => {
    tour = plan_whole_valley()
    (dee, _) = (tour.volunteer("dee", dale), tour.volunteer("don", dale))
    tour.book([(dale, 15)])
    wait(1m)
    (since, removal) = (checkpoint(), Server.halls.remove(tour.id, dale))
    simulate(only: [], () => {
      _ = tasks.map_index(2, i => if i == 0 {
        dee.send(tour.cancel(dale, 15))
      } else {
        while tour.mara.post_call(removal).status() != 200 { wait(5ms) }
      })
    })

    expect subjects_to(since, "don") == ["Spring: Dale on Mon 15 Mar is cancelled"]
  })
}

test "a lapse that hasn't been noted yet holds up its hall's removal" {
  var db = State {}, tx = saved_state.fake_tx("mara", march(1).start_of_day())
  (mara, bea) = (backend.fake_user("mara"), backend.fake_user("bea"))
  id = tours.create(mara, edit db, edit tx, tours.Details { ..spring(), time_zone: "UTC" })
  hall = add(mara, edit db, edit tx, id, "Birch")
  volunteers.join(bea, edit db, edit tx, id, hall, volunteers.link_code(db, mara, id, hall))
  (night, last_day) = (march(10).day_number(), march(3).day_number())
  db.holds.put((id, hall), state.SavedHold { night, last_day, lapses_at: march(4).start_of_day() })

  tx = saved_state.fake_tx("mara", march(4).start_of_day())
  expect remove(mara, edit db, edit tx, id, hall) fails calls.CallError(e)
    and e.message.starts_with("An email about Birch")
}

test "a tour has up to 60 halls" {
  play(() => {
    tour = plan_valley()
    for number in 5..=60 {
      _ = tour.mara.send(Server.halls.add(tour.id, "Hall {number}"))
    }

    expect tour.mara.send(Server.halls.add(tour.id, "Hall 61")) fails e
      and e.message == "A tour can have up to 60 halls."
  })
}
