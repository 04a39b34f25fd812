import test_tabs { css }
import server/scenarios
import ./account { signed_in }
import ./main { play }
import ./people { invited }

with scenarios, test_tabs

test "the sample port is loaded once, and not by a pilot" {
  play(() => {
    (admin, (pilot, _)) = (signed_in("admin"), invited("pia"))
    expect not pilot.open_tab("/").is_visible("Load a sample port")
    expect pilot.send(Server.sample.load()) fails e and e.kind is :forbidden

    tab = admin.open_tab("/")
    tab.click("Load a sample port")
    tab.click("Load it")
    expect tab.texts(css(".shoal h3"))
      == ["Heron Bend", "Container Basin", "Outer Bar", "Mill Reach", "Town Channel"]
    expect admin.send(Server.sample.load()) fails e
      and e.message == "The channel has been listed already."
  })
}
