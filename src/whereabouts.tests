// Once she has set off, she may be at a place that's no longer on her route.
import calls { Edit }
import test_tabs { css }
import server/scenarios { kill, start, wait }
import ./date_book
import ./fixtures { ash, birch, cove, dale, march, spring }
import ./halls
import ./itinerary
import ./main { play }
import ./scenery { Valley, plan_valley, plan_whole_valley }
import ./tours { Details }
import ./vacancies

with scenarios

test "a hall can't have a night that's too far from one that cancelled on the day" with test_tabs {
  play(() => {
    tour = plan_whole_valley()
    di = tour.volunteer("di", dale)
    tour.book([(ash, 8), (cove, 13)])
    wait(24h * 12)
    tour.mara.send(tour.cancel(cove, 13))

    too_far = "The performer may be at Cove. Cove to Dale takes 4h 10m, and the limit for"
    for person in [copy di, copy tour.mara] {
      expect person.send(tour.reserve(dale, 14)) fails e and e.message == "{too_far} 1 day is 2h."
      expect person.send(tour.reserve(dale, 15)) fails e and e.message == "{too_far} 2 days is 4h."
    }

    expect tour.open_days(dale) == [16, 17]
    kill()
    start([])
    tab = di.open_tab("/book/{tour.id}/{dale}")
    expect tab.texts(css(".night.open b")) == ["16", "17"]
    tab.click("Sun 14 Mar: Too far")
    expect tab.is_visible("{too_far} 1 day is 2h.")

    book = tour.mara.send(Server.date_book.calendar(tour.id))
    expect book.entries[14 - 8..].map(entry => entry.use)
      == [:free(1), :free(1), :free(2), :free(2)]

    tour.mara.send(Server.halls.remove(tour.id, cove))
    expect tour.open_days(dale) == [14, 15, 16, 17]
  })
}

test "she may only be at a hall that was still her next stop when her last show's night had passed" {
  // Auckland's 8 March ends at 11:00 UTC.
  (zone, hours, first_open) = each(
    ("Europe/London", 14, 14),
    ("Europe/London", 15, 16),
    ("Pacific/Auckland", 1, 14),
    ("Pacific/Auckland", 2, 16),
  )
  play(() => {
    tour = plan_whole_valley(time_zone: zone)
    tour.book([(ash, 8), (cove, 13)])
    wait(24h * 7 + 1h * hours)
    tour.mara.send(tour.cancel(cove, 13))
    wait(24h * 5 - 1h * hours)
    expect tour.open_days(dale) == [14, 15, 16, 17].filter(day => day >= first_open)
  })
}

test "after her last show, she may have driven home" {
  play(() => {
    tour = plan_whole_valley()
    tour.book([(birch, 9)])
    wait(24h * 8)
    expect tour.open_days(cove) == [10, 11, 12, 13, 14, 15]
    wait(24h * 3)
    expect tour.open_days(cove) == [15]
    expect tour.mara.send(tour.reserve(cove, 14)) fails e
      and e.message
        == "The performer may be at home. Home to Cove takes 5h, and the limit for 2 days is 4h."
  })
}

test "a cancelled night is only offered to halls near both places, until she has played again"
    with test_tabs {
  play(() => {
    tour = plan_whole_valley()
    tour.book([(ash, 8), (cove, 12)])
    wait(24h * 10)
    tour.mara.send(tour.cancel(cove, 12))
    others = copy tour.mara.send(Server.vacancies.list(tour.id))[0].others
    expect others.map(it => (it.hall, it.availability is :open(_)))
      == [(birch, true), (dale, false)]
    expect tour.mara.send(Server.date_book.candidates(tour.id, march(12)))
        .filter(it => it.hall != cove)
      == others

    tab = tour.mara.open_tab("/tours/{tour.id}/dates")
    expect tab.texts(css(".candidates b")) == ["Birch"] and tab.is_visible("Couldn't fill it: Dale")
    tab.click("Book Birch for Fri 12 Mar")
    tab.close()
    wait(24h * 2)
    tour.mara.send(tour.reserve(dale, 14))
  })
}

test "a move has to fit from where she may be, though the route goes by her last stop" {
  play(() => {
    tour = plan_whole_valley()
    tour.book([(ash, 8), (cove, 13), (dale, 17)])
    wait(24h * 12)
    tour.mara.send(tour.cancel(cove, 13))
    expect tour.mara.send(Server.itinerary.stages(tour.id)).all(stage => stage.problem is none)
    expect tour.mara.send(tour.reserve(dale, 14, from: 17)) fails e
      and e.message.starts_with("The performer may be at Cove.")
    expect tour.listed(dale).night == march(17)
    tour.mara.send(tour.reserve(dale, 16, from: 17))
  })
}

test "the journey across the night that a move leaves has to fit from where she may be" {
  play(() => {
    tour = plan_whole_valley()
    tour.book([(ash, 8), (birch, 10), (dale, 13)])
    wait(24h * 9)
    tour.set_drive(birch, dale, 361)
    expect tour.mara.send(tour.reserve(birch, 17, from: 10)) fails e
      and e.message.starts_with("The performer may be at Birch. Birch to Dale takes 6h 1m")
  })
}

test "a hall that she may be at needs a driving time, except to itself" {
  play(() => {
    tour = plan_valley()
    tour.book([(birch, 8), (cove, 11)])
    wait(24h * 10)
    tour.mara.send(tour.cancel(cove, 11))
    expect tour.mara.send(tour.reserve(dale, 17)) fails e
      and e.message == "The performer may be at Cove. There's no driving time yet for Cove to Dale."
    expect tour.open_days(cove) == [14, 15]
  })
}

test "she may still be at a hall that cancelled, if she then ends the tour before its night" {
  play(() => {
    tour = plan_whole_valley()
    tour.book([(ash, 8), (cove, 15)])
    wait(24h * 11)
    tour.mara.send(tour.cancel(cove, 15))
    shorter = Details { ..spring(), returns: march(15) }
    _ = tour.mara.send(Server.tours.update(tour.id, Edit.of(spring(), shorter)))
    expect tour.open_days(dale).is_empty()
  })
}
