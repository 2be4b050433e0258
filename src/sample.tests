import test_tabs { css, open_tab }
import server/scenarios { becomes_true }
import ./account { join_by_form, joined }
import ./main { play }
import ./volunteers

test "the sample tour is ready for its halls to book" with scenarios, test_tabs {
  play(() => {
    tab = joined("mara").open_tab("/")
    tab.click("Try a sample tour")
    expect tab.texts(css(".stats dd")) == ["0", "8", "21"]

    // Only Aldbeck is within two hours of home, and only Gullhaven and Fellgarth are over six.
    expect tab.texts(css(".night .label"))[..4]
      == ["1 hall fits", "5 halls fit", "6 halls fit", "8 halls fit"]
  })
}

test "each of the sample's halls has a link of its own" with scenarios {
  play(() => {
    (mara, ann) = (joined("mara"), joined("ann"))
    id = mara.send(Server.sample.load("UTC"))
    listed = mara.send(Server.halls.list(id))
    expect Set.of(listed.map(hall => hall.link_code)).size == 8
    for hall in listed {
      ann.send(Server.volunteers.join(id, hall.number, hall.link_code))
    }
  })
}

test "README.md's example runs as it's written" with scenarios, test_tabs {
  play(() => {
    mara = open_tab("/")
    join_by_form(mara, "mara")
    mara.click("Try a sample tour")
    mara.click("Halls")
    expect mara.is_visible("Copy link for Aldbeck Institute")
    mara.click("Manage Aldbeck Institute")
    link = mara.value("Link for volunteers")
    mara.click("Done")

    ann = open_tab(
      "/join/{link.cut_text("/join/").1 else panic("it's a link")}",
      browser: "private",
    )
    join_by_form(ann, "ann")
    ann.click("Join and see the nights")
    ann.click("Tue 30 Mar: Open")
    ann.click("Reserve this night")
    ann.click("Give up this night")
    ann.click("Cancel the show")

    mara.click("Date book")
    expect becomes_true(15s, () => mara.is_visible("Tue 30 Mar is free again"))
    expect mara.texts(css(".candidates b")) == [
      "Birkrigg Memorial Hall",
      "Coldwath Reading Room",
      "Dunnerby Village Hall",
      "Hazelmoor Parish Room",
    ]
  })
}
