import test_tabs { css }
import server/scenarios { becomes_true, wait }
import ./fixtures { ash, birch, cove }
import ./main { play }
import ./scenery { plan_valley }

test "the route lists each journey, and flags one that a longer time spoils"
    with scenarios, test_tabs {
  play(() => {
    tour = plan_valley()
    tour.book([(cove, 13), (ash, 8), (birch, 10)])
    tab = tour.mara.open_tab("/tours/{tour.id}/route")
    expect tab.texts(css(".stop h3")) == ["Leave home", "Ash", "Birch", "Cove", "Back home"]
    expect tab.texts(css(".stop time"))
      == ["Mon 8 Mar", "Mon 8 Mar", "Wed 10 Mar", "Sat 13 Mar", "Thu 18 Mar"]
    expect tab.texts(css(".leg b")) == ["1h", "2h", "1h 40m", "5h"]
    expect tab.attribute(css("li:nth-child(4) .used"), "style") is some(style)
      and style.contains("27%")
    expect tab.texts(css(".stats dd")) == ["9h 40m", "5h", "7"]
    expect tab.count(css(".problem")) == 0

    tour.set_drive(ash, birch, 250)
    flagged =
      "Check the drive for Wed 10 Mar. Ash to Birch takes 4h 10m, and the limit for 2 days is 4h."
    expect becomes_true(15s, () => tab.has_text(css("main"), flagged))

    tab.close()
    wait(24h * 10)
    expect tour.mara.send(Server.itinerary.stages(tour.id)).all(stage => stage.problem is none)
  })
}
