// Choosing a tour's time zone, and changing it.
import test_tabs { BrowserTab, css }
import tzdata
import server/scenarios { checkpoint, kill, start, wait }
import ./account { join_by_form, joined }
import ./fixtures { ash, birch, dale, march }
import ./inbox { recipients, subjects_to }
import ./main { play }
import ./scenery { Valley, plan_whole_valley, set_clock }
import ./tours { Details }

with scenarios

const london = "Europe/London"
const auckland = "Pacific/Auckland"
const has_begun = "The time zone can't be changed once the tour has begun, in either zone."

fn settings(tour: Valley) -> BrowserTab { tour.mara.open_tab("/tours/{tour.id}/settings") }

fn shown_zone(tour: Valley) -> Text {
  tab = settings(tour)
  zone = tab.value("Time zone")
  tab.close()
  zone
}

// Returns the screen as it is after she has pressed Save.
fn choose_zone(tour: Valley, zone: Str) -> Text {
  tab = settings(tour)
  tab.type("Time zone", zone)
  tab.click(css("[role=option]", text: zone))
  tab.click("Save changes")
  screen = tab.screen()
  tab.close()
  screen
}

fn fill_in_tour(tab: BrowserTab) {
  tab.type("Name of the show or tour", "Spring")
  tab.type("Leave home on", "2027-03-08")
  tab.type("Back home on", "2027-03-18")
}

test "a new tour is offered her browser's zone, or UTC if the server doesn't know it"
    with test_tabs {
  (browser, offered) = each((auckland, auckland), ("+05:00", "UTC"))
  play(() => {
    tab = test_tabs.open_blank_tab()
    tab.set_time_zone(browser)
    tab.visit("/")
    join_by_form(tab, "mara")
    tab.click("Plan a tour")
    expect tab.value("Time zone") == offered
    fill_in_tour(tab)
    tab.click("Start the date book")
    tab.click("Dates and limits")
    expect tab.value("Time zone") == offered
  })
}

test "she can search for a time zone, and has to choose one that's listed" with test_tabs {
  play(() => {
    tab = joined("mara").open_tab("/new-tour")
    fill_in_tour(tab)
    tab.type("Time zone", "Atlantis")
    tab.click("Start the date book")
    expect tab.address() == "/new-tour"

    tab.type("Time zone", "new york")
    expect tab.texts(css("[role=option]")) == ["America/New_York"]
    tab.click(css("[role=option]"))
    tab.click("Start the date book")
    tab.click("Dates and limits")
    expect tab.value("Time zone") == "America/New_York"
  })
}

test "the server refuses a change to a zone that it doesn't know, or to none" {
  time_zone: Text? = each(some(Text("Not/A_Zone")), none)
  play(() => {
    expect plan_whole_valley().change(it => Details { ..it, time_zone }) fails e
      and e.message == "Choose a time zone from the list."
  })
}

test "saving new dates with a new zone doesn't get round the tour's having begun" {
  (today, leaves) = each(("2027-03-09T12:00:00Z", 12), ("2027-03-05T12:00:00Z", 6))
  play(() => {
    tour = plan_whole_valley()
    set_clock(today)
    expect tour.change(it => Details { ..it, leaves: march(leaves), time_zone: auckland }) fails e
      and e.message == has_begun
  })
}

test "once her tour is in London's zone, a hall can cancel at noon on the day" with test_tabs {
  play(() => {
    tour = plan_whole_valley(time_zone: auckland)
    ann = tour.volunteer("ann", ash)
    tour.book([(ash, 9)])
    wait(1m)
    since = checkpoint()
    expect shown_zone(tour) == auckland
    expect choose_zone(tour, london).contains("Your changes are saved.")
    kill()
    start([])
    wait(15m)
    expect recipients(since).is_empty()
    expect tour.history().size == 1

    set_clock("2027-03-09T12:00:00Z")
    ann.send(tour.cancel(ash, 9))
  })
}

test "the zone can't be changed once the tour has begun by either zone" with test_tabs {
  (from, to) = each((auckland, london), (london, auckland))
  play(() => {
    tour = plan_whole_valley(time_zone: from)
    set_clock("2027-03-07T12:00:00Z")
    expect choose_zone(tour, to).contains(has_begun)
    expect shown_zone(tour) == from
  })
}

test "a new limit can be saved during the tour, even if the tour's zone isn't known"
    with test_tabs {
  (saved, shown) = each((london, london), ("Not/A_Zone", "UTC"))
  play(() => {
    tour = plan_whole_valley(time_zone: saved)
    set_clock("2027-03-10T12:00:00Z")
    tab = settings(tour)
    expect tab.value("Time zone") == shown
    tab.type("Most shows in a row", "3")
    tab.click("Save changes")
    expect tab.is_visible("Your changes are saved.")
  })
}

test "the zone can't be changed to one where a hold's last day is over" with test_tabs {
  play(() => {
    tour = plan_whole_valley()
    _ = tour.mara.send(tour.hold(birch, 10, until: 3))
    set_clock("2027-03-03T12:00:00Z")
    expect choose_zone(tour, auckland).contains(
      "Birch's hold on Wed 10 Mar lasts until Wed 3 Mar, which is already over in that time zone."
    )
    expect shown_zone(tour) == london and tour.listed(birch).on_hold == march(10)
  })
}

test "a hold lapses at the new zone's midnight, and stays lapsed" with test_tabs {
  play(() => {
    tour = plan_whole_valley()
    _ = tour.volunteer("bea", birch)
    _ = tour.mara.send(tour.hold(birch, 10, until: 3))
    wait(1m)
    since = checkpoint()
    _ = choose_zone(tour, auckland)
    set_clock("2027-03-03T11:00:00Z", by: -1m)
    wait(55s)
    expect tour.listed(birch).on_hold == march(10) and recipients(since).is_empty()

    wait(1m)
    lapsed = "Spring: Birch's hold on Wed 10 Mar has lapsed"
    expect subjects_to(since, "mara") == [lapsed] and subjects_to(since, "bea") == [lapsed]
    wait(1h)
    _ = choose_zone(tour, london)
    expect shown_zone(tour) == london and tour.listed(birch).on_hold is none
    wait(24h)
    expect recipients(since).size == 2
  })
}

test "wherever she planned it, a tour's days end at the midnight of the zone that she chooses" (
  planned: u16,
  chosen: u16,
) with test_tabs {
  set_time_limit(120s)
  names = tzdata.names()
  (from, to) = (names[Int(planned) % names.size], names[(Int(chosen) + 1) % names.size])
  zone = tzdata.load(to) else panic("it's listed")
  play(() => {
    tour = plan_whole_valley(time_zone: from)
    tour.book([(ash, 9), (dale, 10)])
    _ = tour.mara.send(tour.hold(birch, 14, until: 3))
    _ = choose_zone(tour, to)

    set_clock("{zone.start_of_day(march(4))}", by: -1s)
    expect tour.listed(birch).on_hold == march(14)
    wait(2s)
    expect tour.listed(birch).on_hold is none
    expect tour.history()[0].at == zone.start_of_day(march(4))

    set_clock("{zone.start_of_day(march(10))}", by: -1s)
    tour.mara.send(tour.cancel(ash, 9))
    set_clock("{zone.start_of_day(march(11))}")
    expect tour.mara.send(tour.cancel(dale, 10)) fails e
      and e.message == "That show has already taken place."
  })
}
