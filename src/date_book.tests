import test_tabs { css }
import server/scenarios
import ./account { joined }
import ./fixtures { ash, birch, cove, dale, march, spring }
import ./main { play }
import ./scenery { plan_valley, plan_whole_valley }
import ./tours

with scenarios

test "the date book counts the halls that fit each night, and she books one" with test_tabs {
  play(() => {
    tour = plan_valley()
    tour.book([(ash, 9), (birch, 10)])
    tab = tour.mara.open_tab("/tours/{tour.id}/dates")
    labels = tab.texts(css(".night .label"))
    expect labels[..4] == ["Free day", "Ash", "Birch", "Free day"]
    expect labels[4..8].all(label => label == "2 halls fit")
    expect labels[8..] == ["1 hall fits", "1 hall fits"]
    expect tab.texts(css(".stats dd")) == ["2", "2", "6"]

    tab.click("Tue 16 Mar: 1 hall fits")
    expect tab.texts(css(".candidates small")) == [
      "45m from Birch, then 1h 30m to Home",
      "Cove to Home takes 5h, and the limit for 2 days is 4h.",
    ]
    tab.click("Book Dale for Tue 16 Mar")
    expect tab.texts(css(".leg > span")) == ["Birch → Dale", "Dale → Home"]
    expect tab.texts(css(".stats dd")) == ["3", "1", "0"]

    tab.click("Cancel this show")
    tab.click("Cancel the show")
    expect tab.texts(css(".night.booked b")) == ["9", "10"]
  })
}

test "a night off can't be booked until she offers it again" with test_tabs {
  play(() => {
    tour = plan_valley()
    (di, tab) = (tour.volunteer("di", dale), tour.mara.open_tab("/tours/{tour.id}/dates"))
    tab.click("Fri 12 Mar: 4 halls fit")
    tab.click("Take this night off")
    expect di.send(tour.reserve(dale, 12)) fails e
      and e.message == "The performer is keeping that night free."
    expect di.send(Server.date_book.set_night_off(tour.id, march(12), false)) fails e
      and e.kind is :not_found

    tab.click("Fri 12 Mar: Night off")
    tab.click("Offer this night again")
    di.send(tour.reserve(dale, 12))
    expect tour.mara.send(Server.date_book.set_night_off(tour.id, march(12), true)) fails e
      and e.message == "Dale has that night."
  })
}

test "a tour that starts on a Thursday starts in the fourth column" with test_tabs {
  play(() => {
    mara = joined("mara")
    id = mara.send(Server.tours.create(tours.Details { ..spring(), leaves: march(11) }))

    tab = mara.open_tab("/tours/{id}/dates")
    expect tab.count(css(".calendar > .blank")) == 3
    expect tab.texts(css(".night b")) == ["11", "12", "13", "14", "15", "16", "17"]
  })
}

test "a drive that she has already made isn't marked to be checked" with test_tabs {
  play(() => {
    tour = plan_valley()
    tour.book([(ash, 9), (birch, 10)])
    scenarios.wait(24h * 10)
    tour.set_drive(ash, birch, 130)
    tab = tour.mara.open_tab("/tours/{tour.id}/dates")
    expect tab.texts(css(".night .label"))[1..3] == ["Ash", "Birch"]
    expect tab.count(css(".problem")) == 0
  })
}

test "she holds nights, and her date book lists them, soonest to lapse first" with test_tabs {
  play(() => {
    tour = plan_whole_valley()
    _ = tour.volunteer("ann", ash).send(tour.hold(ash, 9))
    tab = tour.mara.open_tab("/tours/{tour.id}/dates")
    tab.click("Sun 14 Mar: 3 halls fit")
    expect tab.texts(css(".candidates b")) == ["Birch", "Cove", "Dale"]
    tab.click("Hold Sun 14 Mar for Cove")
    expect tab.value("Last day of the hold") == "2027-03-07"
    tab.type("Last day of the hold", "2027-03-08")
    tab.click("Hold the night")
    expect tab.is_visible("Choose a last day from today to Sun 7 Mar, before you leave home.")
    tab.type("Last day of the hold", "2027-03-03")
    tab.click("Hold the night")
    tab.click("Close")
    expect tab.texts(css(".hold h3")) == ["Cove, Sun 14 Mar", "Ash, Tue 9 Mar"]
    expect tab.texts(css(".night.held .label"))
      == ["Ash holds until Sun 7 Mar", "Cove holds until Wed 3 Mar"]
    expect tab.texts(css(".stats dd")) == ["0", "2", "2", "8"]

    tab.click("Change the last day of Ash's hold")
    tab.type("Last day of the hold", "2027-03-02")
    tab.click("Save the last day")
    tab.click("Close")
    expect tab.texts(css(".hold h3")) == ["Ash, Tue 9 Mar", "Cove, Sun 14 Mar"]

    tab.click("Confirm Ash for Tue 9 Mar")
    tab.click("Release Cove's hold")
    tab.click("Release it")
    expect tab.count(css(".holds")) == 0 and tab.texts(css(".night.booked b")) == ["9"]
  })
}

test "a hall with a hold isn't listed as having no night, or offered for removal" with test_tabs {
  play(() => {
    tour = plan_valley()
    _ = tour.mara.send(tour.hold(cove, 12))
    tab = tour.mara.open_tab("/tours/{tour.id}/halls")
    expect tab.is_visible("Holds Fri 12 Mar") and tab.count(css("span", text: "No night yet")) == 3
    tab.click("Manage Cove")
    expect not tab.is_visible("Remove this hall")
  })
}
