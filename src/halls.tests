import test_tabs { css }
import server/scenarios
import ./account { joined }
import ./main { play }
import ./route { ash, cove }
import ./scenery { plan_valley }
import ./tours { spring }
import ./choices

with scenarios

test "a performer adds halls and renames one, but no two share a name" with test_tabs {
  play(() => {
    mara = joined("mara")
    tour_id = mara.send(Server.tours.create("UTC", spring()))
    tab = mara.open_tab("/tours/{tour_id}/halls")
    for name in ["Birch", "Ash", "ASH"] {
      tab.type("Name of a hall", name)
      tab.click("Add hall")
    }

    expect tab.is_visible("This tour already has a hall with that name.")
    expect tab.texts(css(".hall-name")) == ["Ash", "Birch"]

    tab.click("Manage Ash")
    tab.type("Hall's name", "Cove")
    tab.click("Rename")
    expect tab.texts(css(".hall-name")) == ["Birch", "Cove"]
  })
}

test "a hall is removed with its volunteers and its link, unless it has a night" with test_tabs {
  play(() => {
    tour = plan_valley()
    tour.book([(ash, 9)])
    (cy, code) = (tour.volunteer("cy", cove), tour.listed(cove).link_code)
    expect tour.mara.send(Server.halls.remove(tour.id, ash)) fails e
      and e.message == "Ash can't be removed while it has a night."

    tab = tour.mara.open_tab("/tours/{tour.id}/halls")
    expect tab.texts(css("td .badge")) == ["Tue 9 Mar"] and tab.is_visible("cy")
    expect tab.texts(css("td a")) == ["All entered", "All entered", "1 to enter", "1 to enter"]
    tab.click("Manage Cove")
    tab.click("Remove this hall")
    tab.click("Remove it")
    expect tab.texts(css(".hall-name")) == ["Ash", "Birch", "Dale"]
    expect cy.send(Server.choices.my_halls()).is_empty()
    expect cy.send(Server.volunteers.join(tour.id, cove, code)) fails e and e.kind is :not_found
  })
}

test "a tour has up to 60 halls" {
  play(() => {
    tour = plan_valley()
    for number in 5..=60 {
      _ = tour.mara.send(Server.halls.add(tour.id, "Hall {number}"))
    }

    expect tour.mara.send(Server.halls.add(tour.id, "Hall 61")) fails e
      and e.message == "A tour can have up to 60 halls."
  })
}
