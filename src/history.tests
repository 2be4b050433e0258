import test_tabs { css }
import server/scenarios
import ./fixtures { ash, birch }
import ./main { play }
import ./scenery { plan_valley, plan_whole_valley }

test "the history says who did what, newest first" with scenarios, test_tabs {
  play(() => {
    tour = plan_valley()
    ann = tour.volunteer("ann", ash)
    ann.send(tour.reserve(ash, 10))
    tour.mara.send(tour.reserve(ash, 12, from: 10))
    ann.send(tour.cancel(ash, 12, reason: "The boiler has gone."))

    tab = tour.mara.open_tab("/tours/{tour.id}/history")
    expect tab.texts(css("li b")) == [
      "Ash on Fri 12 Mar is cancelled",
      "Ash has moved from Wed 10 Mar to Fri 12 Mar",
      "Ash is booked for Wed 10 Mar",
    ]
    expect tab.texts(css("li small")).map(line => Text(line.cut(',').0)) == ["ann", "mara", "ann"]
    expect tab.texts(css("li .notes")) == ["“The boiler has gone.”"]
  })
}

test "a hall that keeps changing its mind is stopped, and nobody else is" with scenarios {
  play(() => {
    tour = plan_valley()
    (ann, bo) = (tour.volunteer("ann", ash), tour.volunteer("bo", birch))
    for _ in 0..25 {
      ann.send(tour.reserve(ash, 10))
      ann.send(tour.cancel(ash, 10))
    }

    expect ann.send(tour.reserve(ash, 10)) fails e
      and e.message == "This hall's night has changed too often. Ask the performer to book it."
    bo.send(tour.reserve(birch, 12))
    tour.mara.send(tour.reserve(ash, 10))
    expect ann.send(tour.reserve(ash, 9, from: 10)) fails e and e.message.contains("too often")
    ann.send(tour.cancel(ash, 10))
  })
}

test "the history has 50 lines to a page, and only offers Earlier if there are more"
    with scenarios, test_tabs {
  play(() => {
    tour = plan_whole_valley()
    tour.book([(ash, 9)])
    for i in 0..49 {
      tour.mara.send(tour.reserve(ash, 10 - i % 2, from: 9 + i % 2))
    }

    tab = tour.mara.open_tab("/tours/{tour.id}/history")
    expect tab.count(css("li b")) == 50 and not tab.is_visible("Earlier")

    tour.mara.send(tour.cancel(ash, 10))
    tab.reload()
    expect tab.count(css("li b")) == 50
    expect tab.texts(css("li b"))[0] == "Ash on Wed 10 Mar is cancelled"
    tab.click("Earlier")
    expect tab.texts(css("li b")) == ["Ash is booked for Tue 9 Mar"]
    expect not tab.is_visible("Earlier")
  })
}
