import test_tabs { css, open_tab }
import server/scenarios { checkpoint, set_peer, wait }
import ./account { join_by_form, joined, signed_in }
import ./choices
import ./fixtures { ash, birch, cove, dale, march }
import ./inbox { recipients, subjects_to }
import ./main { play }
import ./people
import ./scenery { plan_valley, plan_whole_valley }

with scenarios

test "a newcomer follows a hall's link, and the performer sees them join" with test_tabs {
  play(() => {
    tour = plan_valley()
    desk = tour.mara.open_tab("/tours/{tour.id}/halls")
    desk.click("Manage Ash")
    path = "/join/{tour.id}/{ash}/{tour.listed(ash).link_code}"
    expect desk.value("Link for volunteers").ends_with(path)
    expect desk.value("Link for volunteers").starts_with("http")

    tab = open_tab(path, browser: "phone")
    join_by_form(tab, "ann")
    expect tab.is_visible("mara would like to come to Ash with")
    tab.click("Join and see the nights")
    expect scenarios.becomes_true(15s, () => desk.is_visible("ann@example.com"))
  })
}

test "a link only opens its own hall, and only until it's replaced" {
  play(() => {
    (tour, ann) = (plan_valley(), joined("ann"))
    code = tour.listed(ash).link_code
    expect ann.send(Server.volunteers.join(tour.id, birch, code)) fails e and e.kind is :not_found
    expect ann.send(Server.volunteers.join(tour.id, 99, "")) fails e and e.kind is :not_found
    tour.mara.send(Server.volunteers.replace_link(tour.id, ash))
    expect ann.send(Server.volunteers.join(tour.id, ash, code)) fails e
      and e.message == "That link no longer works. Ask the performer for a new one."
  })
}

test "replacing a link keeps the hall's volunteers, and the new one lets others join"
    with test_tabs {
  play(() => {
    tour = plan_whole_valley()
    (ann, abe) = (tour.volunteer("ann", ash), joined("abe"))
    _ = (tour.volunteer("bea", birch), tour.volunteer("cal", cove), tour.volunteer("dee", dale))
    (since, desk) = (checkpoint(), tour.mara.open_tab("/tours/{tour.id}/halls"))
    desk.click("Manage Ash")
    old_link = desk.value("Link for volunteers")
    desk.click("Replace the link")
    new_link = desk.value("Link for volunteers")
    desk.close()
    expect new_link != old_link

    expect abe.send(Server.volunteers.join(tour.id, ash, code_in(old_link))) fails e
      and e.kind is :not_found
    abe.send(Server.volunteers.join(tour.id, ash, code_in(new_link)))
    ann.send(tour.reserve(ash, 9))
    wait(15m)
    expect recipients(since) == ["abe", "mara"]
  })
}

fn code_in(link: Str) -> Text { link.cut_last('/').1 else panic("it has a path") }

test "a volunteer whose account is disabled can't book, but is still listed and emailed" {
  play(() => {
    tour = plan_whole_valley()
    ann = tour.volunteer("ann", ash)
    ann_id = copy tour.listed(ash).volunteers[0].user_id
    signed_in("admin").send(Server.people.set_disabled(ann_id, true))
    expect ann.send(tour.reserve(ash, 9)) fails e and e.kind is :signed_out
    expect tour.listed(ash).volunteers.map(it => it.name) == ["ann"]

    since = checkpoint()
    tour.book([(ash, 9)])
    wait(15m)
    expect subjects_to(since, "ann") == ["Spring: Ash is booked for Tue 9 Mar"]
  })
}

test "a volunteer who is removed can't come back by the old link" {
  play(() => {
    tour = plan_valley()
    ann = tour.volunteer("ann", ash)
    listed = tour.listed(ash)
    tour.mara.send(Server.volunteers.remove(tour.id, ash, listed.volunteers[0].user_id))
    expect tour.listed(ash).volunteers.is_empty()
    expect ann.send(Server.volunteers.join(tour.id, ash, listed.link_code)) fails _
    expect ann.send(tour.reserve(ash, 10)) fails e and e.kind is :not_found
  })
}

test "a volunteer who leaves is treated as removed, but the link stays the same" with test_tabs {
  play(() => {
    tour = plan_whole_valley()
    (dee, don) = (tour.volunteer("dee", dale), tour.volunteer("don", dale))
    tour.book([(dale, 12)])
    wait(1m)
    (since, listed) = (checkpoint(), tour.listed(dale))
    set_peer("smtp", :down)
    tour.mara.send(tour.reserve(dale, 13, from: 12))
    wait(1m)

    tab = dee.open_tab("/book/{tour.id}/{dale}")
    tab.click("Leave this hall")
    tab.click("Cancel")
    expect tour.listed(dale).volunteers.size == 2
    tab.click("Leave this hall")
    tab.click("Leave")
    expect tab.address() == "/" and tab.count(css(".ticket")) == 0
    tab.close()
    expect dee.send(Server.choices.for_hall(tour.id, dale)) fails e and e.kind is :not_found
    expect tour.listed(dale).volunteers.map(it => it.name) == ["don"]
    expect tour.listed(dale).night == march(13)
    expect tour.history().size == 2

    dee.send(Server.volunteers.join(tour.id, dale, listed.link_code))
    set_peer("smtp", :ok)
    wait(15m)
    expect subjects_to(since, "don") == ["Spring: Dale has moved from Fri 12 Mar to Sat 13 Mar"]
    expect recipients(since).size == 1
    expect don.send(Server.volunteers.remove(tour.id, dale, listed.volunteers[0].user_id)) fails e
      and e.message == "That isn't one of your tours."
    expect tour.listed(dale).volunteers.size == 2
  })
}

test "the performer can only leave a hall that she has joined, and keeps its hold" with test_tabs {
  play(() => {
    tour = plan_valley()
    _ = tour.mara.send(tour.hold(ash, 9))
    tab = tour.mara.open_tab("/book/{tour.id}/{ash}")
    expect not tab.is_visible("Leave this hall")
    expect tour.mara.send(Server.volunteers.leave(tour.id, ash)) fails e and e.kind is :not_found
    tour.join(tour.mara, ash)
    tab.reload()
    tab.click("Leave this hall")
    tab.click("Leave")
    expect tab.texts(css(".ticket h3")) == ["Spring"]
    expect tour.listed(ash).volunteers.is_empty() and tour.listed(ash).on_hold == march(9)
  })
}
