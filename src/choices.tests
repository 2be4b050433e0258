import test_tabs { BrowserTab, css }
import server/scenarios { becomes_true, wait }
import ./fixtures { ash, birch, cove, dale }
import ./main { play }
import ./scenery { Valley, plan_valley }

with scenarios

fn open_hall(tour: Valley, name: Str, hall: Int) -> BrowserTab {
  tour.volunteer(name, hall).open_tab("/book/{tour.id}/{hall}")
}

test "a volunteer sees the nights that fit, reserves one, moves it and gives it up" with test_tabs {
  play(() => {
    tour = plan_valley()
    tour.mara.send(tour.reserve(ash, 10))
    tab = open_hall(tour, "cy", cove)
    expect tab.texts(css(".night.open b")) == ["13", "14", "15"]
    expect tab.is_visible("3 nights fit the drive")

    tab.click("Fri 12 Mar: Too far")
    expect tab.is_visible("Ash to Cove takes 4h 1m, and the limit for 2 days is 4h.")
    expect not tab.is_visible("Reserve this night")
    tab.click("Close")

    tab.click("Sat 13 Mar: Open")
    expect tab.texts(css(".leg > span")) == ["Ash → Cove", "Cove → Home"]
    expect tab.texts(css(".leg b")) == ["4h 1m", "5h"]
    expect tab.texts(css(".leg small"))
      == ["3 days to drive it, so up to 6h", "5 days to drive it, so up to 10h"]
    tab.click("Reserve this night")
    expect tab.texts(css(".standing h2")) == ["Saturday 13 March 2027"]

    tab.click("Mon 15 Mar: Open")
    expect tab.texts(css(".leg > span")) == ["Ash → Cove", "Cove → Home"]
    tab.click("Move here from Sat 13 Mar")
    expect tab.texts(css(".night.booked b")) == ["15"]
    tab.visit("/")
    expect tab.texts(css(".ticket .badge")) == ["Monday 15 March 2027"]

    tab.back()
    tab.click("Give up this night")
    tab.click("Cancel the show")
    expect tab.is_visible("3 nights fit the drive")
  })
}

test "the calls keep the name `held` for a hall's booked night" {
  play(() => {
    tour = plan_valley()
    ann = tour.volunteer("ann", ash)
    tour.book([(ash, 9)])
    expect ann.post_call(Server.choices.for_hall(tour.id, ash)).text_at("held") == "2027-03-09"
    expect ann.post_call(Server.choices.my_halls()).text_at("0.held") == "2027-03-09"
  })
}

test "each night that's closed says why" with test_tabs {
  play(() => {
    tour = plan_valley()
    tour.book([(ash, 9), (birch, 10), (cove, 12)])

    tab = open_hall(tour, "di", dale)
    expect tab.texts(css(".night .label"))[..6]
      == ["Rest night", "Ash", "Birch", "Rest night", "Cove", "No drive time"]
    expect tab.is_visible("No night fits just now")
  })
}

test "of two halls that both see a night as open, the slower is told who has it" with test_tabs {
  play(() => {
    tour = plan_valley()
    (ann, bo) = (open_hall(tour, "ann", ash), open_hall(tour, "bo", birch))
    ann.click("Fri 12 Mar: Open")
    bo.click("Fri 12 Mar: Open")
    bo.set_network(:late_request(2s))
    bo.click("Reserve this night")
    ann.click("Reserve this night")
    expect becomes_true(10s, () => bo.is_visible("Ash has that night."))
    expect ann.texts(css(".night.booked b")) == ["12"] and bo.count(css(".night.booked")) == 0
  })
}

test "a booking whose reply is lost is confirmed, and not refused as a second one" with test_tabs {
  play(() => {
    tab = open_hall(plan_valley(), "ann", ash)
    tab.click("Fri 12 Mar: Open")
    tab.set_network(each(:lost_request(1), :lost_reply(1)))
    tab.click("Reserve this night")
    expect becomes_true(45s, () => tab.is_visible("Fri 12 Mar is booked."))
    expect tab.texts(css(".night.booked b")) == ["12"]
  })
}

test "once its show has been played, a hall is offered nothing" with test_tabs {
  play(() => {
    tour = plan_valley()
    tour.mara.send(tour.reserve(ash, 8))
    wait(24h * 8)
    tab = open_hall(tour, "ann", ash)
    expect tab.count(css(".night.open")) == 0 and not tab.is_visible("Give up this night")
  })
}

test "a volunteer holds a night, which the other halls see, and confirms it" with test_tabs {
  play(() => {
    tour = plan_valley()
    (cy, ann) = (open_hall(tour, "cy", cove), open_hall(tour, "ann", ash))
    cy.click("Fri 12 Mar: Open")
    cy.click("Hold until Sun 7 Mar")
    expect cy.texts(css(".standing h2")) == ["Friday 12 March 2027"]
    expect cy.is_visible("Confirm it by the end of Sun 7 Mar, or the hold lapses.")
    cy.click("Sat 13 Mar: Open")
    expect cy.is_visible("Reserving this night ends your hold on Fri 12 Mar.")
    expect not cy.is_visible("Hold until Sun 7 Mar")
    cy.click("Close")

    expect becomes_true(10s, () => ann.texts(css(".night.held b")) == ["12"])
    expect ann.texts(css(".night.open b")) == ["8", "9", "15", "16", "17"]
    ann.click("Fri 12 Mar: Cove holds until Sun 7 Mar")
    expect not ann.is_visible("Confirm Cove for Fri 12 Mar")
    ann.click("Close")
    ann.click("Thu 11 Mar: Closed by Cove's hold")
    expect ann.is_visible(
      "That night is closed by Cove's hold on Fri 12 Mar. "
        + "Ash to Cove takes 4h 1m, and the limit for 1 day is 2h."
    )

    cy.visit("/")
    expect cy.texts(css(".ticket .badge")) == ["Holding Friday 12 March 2027"]
    cy.back()
    cy.click("Confirm Cove for Fri 12 Mar")
    expect cy.texts(css(".night.booked b")) == ["12"] and cy.count(css(".night.held")) == 0
    expect becomes_true(10s, () => ann.is_visible("Fri 12 Mar: Cove"))
  })
}

test "a volunteer releases a hold, and is offered none once the tour has begun" with test_tabs {
  play(() => {
    tour = plan_valley()
    _ = tour.mara.send(tour.hold(ash, 12))
    tab = open_hall(tour, "ann", ash)
    tab.click("Release Ash's hold")
    tab.click("Release it")
    expect tab.is_visible("10 nights fit the drive")
    tab.close()

    wait(24h * 7)
    late = open_hall(tour, "abe", ash)
    late.click("Fri 12 Mar: Open")
    expect late.texts(css("dialog .row button")) == ["Close", "Reserve this night"]
  })
}
