// Tests that go through every screen.
import test_tabs { css }
import server/scenarios
import ./account { signed_in }
import ./main { play }
import ./people { invited }
import ./port
import ./roles { Role }
import ./sample

with scenarios, test_tabs

test "every screen fits a phone" {
  set_time_limit(2m)
  play(() => {
    admin = signed_in("admin")
    admin.send(Server.sample.load())
    berth = copy admin.send(Server.port.chart()).berths[4]
    (tab, stretch_id) = (invited("sam", :surveyor).0.open_tab("/"), berth.stretch_id())
    tab.resize(360, 740)
    for path in [
      "/", "/berths", "/berths/{berth.id}", "/reports", "/reports/new", "/channel",
      "/channel/{stretch_id}", "/survey/{stretch_id}", "/log", "/account",
    ] {
      tab.visit(path)
      expect tab.is_visible(css(".shell > main")) and not tab.overflows_horizontally(css("html"))
    }
  })
}

test "no screen breaks when someone clicks and types at random" {
  set_time_limit(2m)
  play(() => {
    signed_in("admin").send(Server.sample.load())
    invited("sam", each(Role.pilot, Role.surveyor)).0.open_tab("/").run_random_steps(40)
  })
}
