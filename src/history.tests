import test_tabs { css }
import server/scenarios
import ./main { play }
import ./route { ash }
import ./scenery { plan_valley }

test "the history says who did what, newest first" with scenarios, test_tabs {
  play(() => {
    tour = plan_valley()
    ann = tour.volunteer("ann", ash)
    ann.send(tour.reserve(ash, 10))
    tour.mara.send(tour.reserve(ash, 12, held: 10))
    ann.send(tour.cancel(ash, 12, reason: "The boiler has gone."))

    tab = tour.mara.open_tab("/tours/{tour.id}/history")
    expect tab.texts(css("li b")) == [
      "Ash on Fri 12 Mar is cancelled",
      "Ash has moved from Wed 10 Mar to Fri 12 Mar",
      "Ash is booked for Wed 10 Mar",
    ]
    expect tab.texts(css("li small")).map(line => Text(line.cut(',').0)) == ["ann", "mara", "ann"]
    expect tab.texts(css("li .notes")) == ["“The boiler has gone.”"]
  })
}
