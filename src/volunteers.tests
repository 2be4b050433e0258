import test_tabs { open_tab }
import server/scenarios
import ./account { join_by_form, joined }
import ./main { play }
import ./route { ash, birch }
import ./scenery { plan_valley }

with scenarios

test "a newcomer follows a hall's link, and the performer sees them join" with test_tabs {
  play(() => {
    tour = plan_valley()
    desk = tour.mara.open_tab("/tours/{tour.id}/halls")
    desk.click("Manage Ash")
    path = "/join/{tour.id}/{ash}/{tour.listed(ash).link_code}"
    expect desk.value("Link for volunteers").ends_with(path)
    expect desk.value("Link for volunteers").starts_with("http")

    tab = open_tab(path, browser: "phone")
    join_by_form(tab, "ann")
    expect tab.is_visible("mara would like to come to Ash with")
    tab.click("Join and see the nights")
    expect scenarios.becomes_true(15s, () => desk.is_visible("ann@example.com"))
  })
}

test "a link only opens its own hall, and only until it's replaced" {
  play(() => {
    (tour, ann) = (plan_valley(), joined("ann"))
    code = tour.listed(ash).link_code
    expect ann.send(Server.volunteers.join(tour.id, birch, code)) fails e and e.kind is :not_found
    expect ann.send(Server.volunteers.join(tour.id, 99, "")) fails e and e.kind is :not_found
    tour.mara.send(Server.volunteers.replace_link(tour.id, ash))
    expect ann.send(Server.volunteers.join(tour.id, ash, code)) fails e
      and e.message == "That link no longer works. Ask the performer for a new one."
  })
}

test "a volunteer who is removed can't come back by the old link" {
  play(() => {
    tour = plan_valley()
    ann = tour.volunteer("ann", ash)
    listed = tour.listed(ash)
    tour.mara.send(Server.volunteers.remove(tour.id, ash, listed.volunteers[0].user_id))
    expect tour.listed(ash).volunteers.is_empty()
    expect ann.send(Server.volunteers.join(tour.id, ash, listed.link_code)) fails _
    expect ann.send(tour.reserve(ash, 10)) fails e and e.kind is :not_found
  })
}
