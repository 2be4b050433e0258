// The performer moves a show from her date book.
import random
import test_tabs { BrowserTab, css }
import server/scenarios { becomes_true, checkpoint, wait }
import ../share/wording
import ./choices
import ./fixtures { ash, cove, dale, march }
import ./inbox { recipients, subjects_to }
import ./main { play }
import ./scenery { Valley, plan_whole_valley }
import ./vacancies

with scenarios

fn start_moving(tour: Valley, tile: Str) -> BrowserTab {
  tab = tour.mara.open_tab("/tours/{tour.id}/dates")
  tab.click(tile)
  tab.click("Move this show")
  tab
}

fn open_tiles(tab: BrowserTab) -> List<Text> { tab.texts(css(".night.open b")) }

test "she's shown where a show can go, and it's an ordinary move" with test_tabs {
  play(() => {
    tour = plan_whole_valley()
    _ = tour.volunteer("ann", ash)
    tour.book([(ash, 9), (cove, 13)])
    wait(1m)
    since = checkpoint()
    tab = start_moving(tour, "Tue 9 Mar: Ash")
    expect open_tiles(tab) == ["8", "10", "16", "17"]
    tab.click("Thu 11 Mar: Too far")
    expect tab.is_visible("Ash to Cove takes 4h 1m, and the limit for 2 days is 4h.")
    tab.click("Close")
    tab.click("Tue 9 Mar: Ash")
    expect tab.is_visible("Ash has this night.")
    tab.click("Close")

    tab.click("Wed 10 Mar: Open")
    tab.click("Move here from Tue 9 Mar")
    expect tab.address().ends_with("/dates") and tab.is_visible("Wed 10 Mar: Ash")
    tab.close()
    wait(15m)
    moved = "Ash has moved from Tue 9 Mar to Wed 10 Mar"
    lines = tour.history()
    expect lines.size == 3 and lines[0].summary == moved
    expect subjects_to(since, "ann") == ["Spring: {moved}"]
    expect recipients(since).size == 1
    expect tour.mara.send(Server.vacancies.list(tour.id)).is_empty()
    expect tour.listed(ash).volunteers.map(it => it.name) == ["ann"]
  })
}

test "if another hall takes the night first, her move is refused and the show stays"
    with test_tabs {
  play(() => {
    tour = plan_whole_valley()
    dee = tour.volunteer("dee", dale)
    tour.book([(ash, 10), (cove, 13)])
    tab = start_moving(tour, "Wed 10 Mar: Ash")
    tab.click("Mon 8 Mar: Open")
    tab.set_network(:late_request(5s))
    tab.click("Move here from Wed 10 Mar")
    dee.send(tour.reserve(dale, 8))
    tab.set_network(:ok)
    expect becomes_true(30s, () => tab.screen().contains("Dale has that night."))
    wait(10s)  // The page has sent it twice, and this lets the first arrive too.
    expect tour.listed(ash).night == march(10)
  })
}

test "she can move a hall that has 50 lines" with test_tabs {
  play(() => {
    tour = plan_whole_valley()
    ann = tour.volunteer("ann", ash)
    tour.book([(ash, 9)])
    for i in 0..49 { ann.send(tour.reserve(ash, 10 - i % 2, from: 9 + i % 2)) }
    expect ann.send(tour.reserve(ash, 11, from: 10)) fails e and e.message.contains("too often")

    tab = start_moving(tour, "Wed 10 Mar: Ash")
    tab.click("Thu 11 Mar: Open")
    tab.click("Move here from Wed 10 Mar")
    expect tour.listed(ash).night == march(11)
  })
}

test "a show that's cancelled while she's moving it isn't booked again by mistake" with test_tabs {
  play(() => {
    tour = plan_whole_valley()
    ann = tour.volunteer("ann", ash)
    tour.book([(ash, 9)])
    tab = start_moving(tour, "Tue 9 Mar: Ash")
    tab.click("Wed 10 Mar: Open")
    ann.send(tour.cancel(ash, 9))
    expect becomes_true(15s, () => tab.is_visible("Ash has no show to move."))
    expect open_tiles(tab).is_empty() and not tab.is_visible("Reserve this night")
  })
}

test "whatever a hall's calendar allows for its show, her date book offers" (seed: u32)
    with test_tabs {
  set_time_limit(120s)
  play(() => {
    var rng = random.new(seed)
    tour = plan_whole_valley()
    for _ in 0..6 {
      (hall, day) = (ash + rng.below(4), 8 + rng.below(10))
      _ = if rng.below(4) == 0 {
        tour.mara.post_call(tour.hold(hall, day))
      } else {
        tour.mara.post_call(tour.reserve(hall, day))
      }
    }

    scenarios.move_clock(24h * rng.below(15))
    for hall in ash..=dale {
      allowed = tour.mara.send(Server.choices.for_hall(tour.id, hall))
      night = allowed.booked else continue
      tab = tour.mara.open_tab("/tours/{tour.id}/dates")
      tab.click("{wording.day(night)}: {allowed.hall}")
      expect tab.is_visible("Cancel this show") == allowed.may_cancel
      expect tab.is_visible("Move this show") == allowed.may_cancel
      if allowed.may_cancel { move_at_random(edit rng, tour, tab, hall, allowed) }
      tab.close()
    }
  })
}

fn move_at_random(
  edit rng: random.Rng,
  tour: Valley,
  tab: BrowserTab,
  hall: Int,
  allowed: choices.HallChoices,
) {
  tab.click("Move this show")
  open = allowed.nights.filter(it => it.availability is :open(_)).map(it => it.date)
  expect open_tiles(tab) == open.map(date => "{date.day}")
  if open.is_empty() { return }

  wanted = open[rng.below(open.size)]
  tab.click("{wording.day(wanted)}: Open")
  tab.click(css("dialog .primary"))
  expect tour.listed(hall).night == wanted
}
