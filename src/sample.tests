import test_tabs { css }
import server/scenarios
import ./account { joined }
import ./main { play }
import ./volunteers

test "the sample tour is ready for its halls to book" with scenarios, test_tabs {
  play(() => {
    tab = joined("mara").open_tab("/")
    tab.click("Try a sample tour")
    expect tab.texts(css(".stats dd")) == ["0", "8", "21"]

    // Only Aldbeck is within two hours of home, and only Gullhaven and Fellgarth are over six.
    expect tab.texts(css(".night .label"))[..4]
      == ["1 hall fits", "5 halls fit", "6 halls fit", "8 halls fit"]
  })
}

test "each of the sample's halls has a link of its own" with scenarios {
  play(() => {
    (mara, ann) = (joined("mara"), joined("ann"))
    id = mara.send(Server.sample.load("UTC"))
    listed = mara.send(Server.halls.list(id))
    expect Set.of(listed.map(hall => hall.link_code)).size == 8
    for hall in listed {
      ann.send(Server.volunteers.join(id, hall.number, hall.link_code))
    }
  })
}
