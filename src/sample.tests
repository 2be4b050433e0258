import test_tabs { css }
import server/scenarios
import ./account { joined }
import ./main { play }

test "the sample tour is ready for its halls to book" with scenarios, test_tabs {
  play(() => {
    tab = joined("mara").open_tab("/")
    tab.click("Try a sample tour")
    expect tab.texts(css(".stats dd")) == ["0", "8", "21"]

    // Only Aldbeck is within two hours of home, and only Gullhaven and Fellgarth are over six.
    expect tab.texts(css(".night .label"))[..4]
      == ["1 hall fits", "5 halls fit", "6 halls fit", "8 halls fit"]
  })
}
