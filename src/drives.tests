import test_tabs { css }
import server/scenarios
import ./fixtures { ash, birch, cove, dale }
import ./main { play }
import ./scenery { plan_valley }

with scenarios

test "a time that's entered from one end shows from the other" with test_tabs {
  play(() => {
    tour = plan_valley()
    tab = tour.mara.open_tab("/tours/{tour.id}/drives?place={cove}")
    expect tab.texts(css("output")) == ["5h", "4h 1m", "1h 40m", ""]
    expect tab.texts(css("nav .badge")) == ["1 to enter", "1 to enter"]

    tab.type("Minutes to Dale", "0")
    tab.click("Save driving times")
    expect tab.is_visible("Enter the minutes, from 1 to 6,000.")

    tab.type("Minutes to Dale", "75")
    tab.click("Save driving times")
    tab.visit("/tours/{tour.id}/drives?place={dale}")
    expect tab.value("Minutes to Cove") == "75" and tab.count(css("nav .badge")) == 0
  })
}

test "a form that's out of date doesn't undo a time, and a drive needs two real places" {
  play(() => {
    tour = plan_valley()
    stale = copy tour.mara.send(Server.drives.signposts(tour.id))[ash].drives
    nowhere: List<Drive> = [Drive { to: each(ash, 99), minutes: 5 }]
    expect tour.mara.send(Server.drives.save(tour.id, ash, Edit.of(stale, nowhere))) fails e
      and e.message == "A drive has to be between two of this tour's places."

    tour.set_drive(birch, ash, 200)
    expect tour.mara.send(Server.drives.save(tour.id, ash, Edit.of(stale, nowhere))) fails e
      and e.code == "changed_elsewhere"
  })
}

test "she's asked before she goes on to another place with times unsaved" with test_tabs {
  play(() => {
    tour = plan_valley()
    tab = tour.mara.open_tab("/tours/{tour.id}/drives?place={cove}")
    tab.type("Minutes to Dale", "75")
    tab.click(css("nav a", text: "Ash"))
    expect tab.browser_messages() == ["Leave without saving?"]
    expect tab.is_visible("From Cove") and tab.value("Minutes to Dale") == "75"

    tab.click("Save driving times")
    tab.click(css("nav a", text: "Ash"))
    expect tab.is_visible("From Ash") and tab.browser_messages().size == 1
  })
}
