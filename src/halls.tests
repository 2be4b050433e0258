import test_tabs { css }
import server/scenarios
import ./account { joined }
import ./main { play }
import ./tours { spring }

with scenarios

test "a performer adds halls and renames one, but no two share a name" with test_tabs {
  play(() => {
    mara = joined("mara")
    tour_id = mara.send(Server.tours.create("UTC", spring()))
    tab = mara.open_tab("/tours/{tour_id}/halls")
    for name in ["Birch", "Ash", "ASH"] {
      tab.type("Name of a hall", name)
      tab.click("Add hall")
    }

    expect tab.is_visible("This tour already has a hall with that name.")
    expect tab.texts(css(".hall-name")) == ["Ash", "Birch"]

    tab.click("Manage Ash")
    tab.type("Hall's name", "Cove")
    tab.click("Rename")
    expect tab.texts(css(".hall-name")) == ["Birch", "Cove"]
  })
}
