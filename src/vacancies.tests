import test_tabs { css }
import server/scenarios { becomes_true, wait }
import ./choices
import ./fixtures { ash, birch, cove, dale, march }
import ./main { play }
import ./scenery { plan_valley, plan_whole_valley }

with scenarios

test "a cancellation shows the new journey, and just the other halls that fit" with test_tabs {
  play(() => {
    tour = plan_valley()
    tour.book([(ash, 9), (birch, 10)])
    tab = tour.mara.open_tab("/tours/{tour.id}/dates")
    tour.volunteer("bo", birch).send(tour.cancel(birch, 10, reason: "Flooded."))
    expect becomes_true(15s, () => tab.is_visible("Wed 10 Mar is free again"))
    expect tab.is_visible("“Flooded.”") and tab.is_visible("The new journey fits")
    expect tab.texts(css(".leg > span")) == ["Ash → Home"]
    expect tab.texts(css(".candidates b")) == ["Dale"]

    tab.click("Book Dale for Wed 10 Mar")
    expect tab.count(css(".vacancy")) == 0 and tab.is_visible("Wed 10 Mar: Dale")
  })
}

test "a cancellation stands even if it leaves too long a drive, which is flagged" with test_tabs {
  play(() => {
    tour = plan_valley()
    tour.set_drive(ash, cove, 400)
    tour.book([(ash, 9), (birch, 10), (cove, 12)])
    tour.mara.send(tour.cancel(birch, 10))
    tab = tour.mara.open_tab("/tours/{tour.id}/dates")
    expect tab.is_visible("The new journey is too long") and tab.count(css(".candidates")) == 0
    expect tab.has_text(
      css(".problem"),
      "Ash to Cove takes 6h 40m, and the limit for 3 days is 6h.",
    )
    expect tab.texts(css(".night.trouble b")) == ["12"]

    // Once Dale has a time to Cove, it can fill the night and mend the route.
    tour.set_drive(cove, dale, 200)
    tab.reload()
    tab.click("Book Dale for Wed 10 Mar")
    expect tab.count(css(".problem")) == 0
  })
}

test "a cancellation can join two halls that have no driving time" with test_tabs {
  play(() => {
    tour = plan_valley()
    tour.book([(dale, 9), (birch, 10), (cove, 12)])
    tour.mara.send(tour.cancel(birch, 10))
    tab = tour.mara.open_tab("/tours/{tour.id}/dates")
    expect tab.is_visible("The new journey needs a driving time")
    tab.click("See the driving times")
    expect tab.is_visible("From Dale")
    tab.click("Route")
    expect tab.texts(css(".stats dd"))[0] == "6h 30m+"
  })
}

test "a cancelled night stops being offered once it's taken off or has passed" {
  play(() => {
    tour = plan_valley()
    tour.book([(ash, 9), (birch, 12)])
    for request in [tour.cancel(birch, 12), tour.cancel(ash, 9)] { tour.mara.send(request) }
    listing = Server.vacancies.list(tour.id)
    expect tour.mara.send(listing).map(it => it.date) == [march(9), march(12)]
    tour.mara.send(Server.date_book.set_night_off(tour.id, march(12), true))
    expect tour.mara.send(listing).map(it => it.date) == [march(9)]
    wait(24h * 8)
    expect tour.mara.send(listing).map(it => it.date) == [march(9)]
    wait(24h)
    expect tour.mara.send(listing).is_empty()
  })
}

test "the recheck only counts the days after the cancellation, however long ago that was" {
  (day, fits) = each((11, true), (12, false))
  play(() => {
    tour = plan_valley()
    tour.book([(ash, 8), (birch, 13), (cove, 14)])
    wait(24h * (day - 1))
    tour.mara.send(tour.cancel(birch, 13))
    wait(24h * (12 - day))
    expect tour.mara.send(Server.vacancies.list(tour.id))[0].new_journey is some(leg)
      and (leg.from, leg.to, leg.days, leg.fits) == ("Ash", "Cove", 14 - day, fits)
  })
}

test "a show that's cancelled on its day leaves a notice, and its journey is flagged"
    with test_tabs {
  play(() => {
    tour = plan_valley()
    tour.book([(ash, 8), (birch, 13), (cove, 14)])
    wait(24h * 12)
    tour.mara.send(tour.cancel(birch, 13, reason: "No power."))
    tab = tour.mara.open_tab("/tours/{tour.id}/dates")
    expect tab.has_text(css(".problem"), "Ash to Cove takes 4h 1m, and the limit for 1 day is 2h.")
    expect tab.texts(css(".night.trouble b")) == ["14"]
    expect tab.is_visible("The show at Birch was cancelled.") and tab.is_visible("“No power.”")
    expect tab.is_visible("The new journey is too long") and tab.count(css(".candidates")) == 0

    // The days that she can't drive on are still nights with no show.
    tab.click("Route")
    expect tab.texts(css(".stats dd"))[2] == "8"
  })
}

test "the flag, the notice, the show and the route say why a journey has lost days" with test_tabs {
  play(() => {
    tour = plan_whole_valley()
    bo = tour.volunteer("bo", birch)
    tour.book([(ash, 8), (birch, 13), (cove, 14)])
    wait(24h * 12)
    bo.send(tour.cancel(birch, 13, reason: "Flooded"))

    why = "This journey changed late, so you're taken to set off from Ash on Sunday 14 March 2027."
    (days, tab) = ("1 day to drive it, so up to 2h", tour.mara.open_tab("/tours/{tour.id}/dates"))
    expect tab.has_text(css(".problem"), "and the limit for 1 day is 2h. {why}")
    expect tab.texts(css(".vacancy .leg small")) == [days, why]

    tab.click("Sun 14 Mar: Cove (check the drive)")
    homeward = "4 days to drive it, so up to 8h"
    expect tab.texts(css("dialog .leg small")) == [days, why, homeward]
    tab.click("Close")

    tab.click("Route")
    expect tab.has_text(css(".problem"), why)
    expect tab.texts(css(".leg small")) == [days, days, why, homeward]
  })
}

test "a cancellation puts a hold at risk, until the night is booked again" with test_tabs {
  play(() => {
    tour = plan_whole_valley()
    tour.allow_in_a_row(3)
    (bo, cy) = (tour.volunteer("bo", birch), tour.volunteer("cy", cove))
    tour.book([(ash, 8), (birch, 9)])
    _ = cy.send(tour.hold(cove, 10))
    bo.send(tour.cancel(birch, 9))

    (hers, coves) =
      (tour.mara.open_tab("/tours/{tour.id}/dates"), cy.open_tab("/book/{tour.id}/{cove}"))
    too_far = "Ash to Cove takes 4h 1m, and the limit for 2 days is 4h."
    expect hers.texts(css(".risk")) == ["This hold is at risk. {too_far}"]
    expect coves.texts(css(".risk")) == ["This hold is at risk. {too_far}"]
    expect not bo.post_call(Server.choices.for_hall(tour.id, birch)).contains("risk")
    expect cy.send(tour.confirm(cove, 10)) fails e and e.message == too_far
    expect tour.listed(cove).on_hold == march(10)
    expect hers.count(css(".problem")) == 0 and hers.count(css(".candidates")) == 0
    expect hers.is_visible("No other hall that's waiting for a night could fill this one.")

    bo.send(tour.reserve(birch, 9))
    expect becomes_true(15s, () => hers.count(css(".risk")) + coves.count(css(".risk")) == 0)
    coves.click("Confirm Cove for Wed 10 Mar")
    expect tour.listed(cove).night == march(10)
  })
}

test "she holds a cancelled night from its notice, which stays and says so" with test_tabs {
  play(() => {
    tour = plan_valley()
    tour.book([(ash, 9), (birch, 10)])
    tour.mara.send(tour.cancel(birch, 10))
    tab = tour.mara.open_tab("/tours/{tour.id}/dates")
    tab.click("Hold Wed 10 Mar for Dale")
    tab.click("Hold the night")
    expect tab.texts(css(".vacancy h2")) == ["Wed 10 Mar is held"]
    expect tab.has_text(css(".vacancy"), "Dale holds this night until Sun 7 Mar.")
    expect tab.texts(css(".leg > span")) == ["Ash → Home"]

    tab.click("Release Dale's hold")
    tab.click("Release it")
    expect tab.texts(css(".vacancy h2")) == ["Wed 10 Mar is free again"]
    expect tab.texts(css(".candidates b")) == ["Dale"]
  })
}
