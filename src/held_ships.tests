// What the ships that are due do to the desk. share/ranking.tests has the odd cases.
import test_tabs { BrowserTab, css }
import server/scenarios
import server/scenarios { move_clock, wait }
import ../share/ship_calls { CallDetails }
import ./main { play }
import ./reports
import ./test_port { sample_port }

with scenarios, test_tabs

const usual: List<Text> = [
  "Heron Bend", "Container Basin", "Outer Bar", "Mill Reach", "Town Channel",
]

// The requests' order, once "Survey first" and the map's numbers have been seen to follow it.
fn order(tab: BrowserTab) -> List<Text> {
  wait(5s)
  names = tab.texts(css(".shoal h3"))
  expect tab.texts(css(".stats dd"))[0] == names[0]
  for i, name in names {
    expect tab.texts(css(".stretch a[aria-label^='{name},'] .rank")) == ["{i + 1}"]
  }

  names
}

test "the stretch that holds Maren comes first, but not once she's Clear or Too deep" {
  play(() => {
    port = sample_port()
    (tab, maren) = (port.pilot.open_tab("/"), port.maren())
    expect order(tab) == usual
    id = port.add(maren)
    expect order(tab)
      == ["Container Basin", "Heron Bend", "Outer Bar", "Mill Reach", "Town Channel"]
    expect tab.texts(css(".shoal:first-child .held li"))
      == ["Holds Maren at Container North, due Mar 3, 2027, 9:00 AM"]
    port.change(id, CallDetails { ..maren, tide: each(0.4, -0.6) })
    expect order(tab) == usual and tab.count(css(".held li")) == 0
  })
}

test "requests go by their earliest ship, and each names the others that hold it" {
  play(() => {
    port = sample_port()
    (_, id) = (port.add(port.maren()), port.add(port.birk()))
    tab = port.pilot.open_tab("/")
    expect order(tab)
      == ["Heron Bend", "Mill Reach", "Container Basin", "Outer Bar", "Town Channel"]
    expect tab.texts(css(".held li")) == [
      "Holds Birk at Timber Wharf, due Mar 2, 2027, 9:00 AM also held by Mill Reach",
      "Holds Birk at Timber Wharf, due Mar 2, 2027, 9:00 AM also held by Heron Bend",
      "Holds Maren at Container North, due Mar 3, 2027, 9:00 AM",
    ]

    expect tab.texts(css(".idle h3")) == ["Town Channel"]
    port.change(id, port.call("Birk", "Timber Wharf", 72h, 9.8))
    expect order(tab)
      == ["Container Basin", "Heron Bend", "Mill Reach", "Outer Bar", "Town Channel"]
  })
}

test "an Unconfirmed ship moves no request, until a temporary depth holds her" {
  play(() => {
    port = sample_port()
    _ = port.add(port.tern())
    tab = port.pilot.open_tab("/")
    expect order(tab) == usual
    port.assess("Town Channel", 6.9)
    expect order(tab)[0] == "Town Channel"
  })
}

// A scene's tabs share the server's clock. It's package.stet that keeps the device's out of this.
test "a ship counts from 168 hours ahead until she has arrived, with no reload" {
  play(() => {
    port = sample_port()
    tab = port.pilot.open_tab("/")
    vega = port.call("Vega", "Oil Jetty", 169h, 14.3)
    _ = port.add(vega)
    expect order(tab) == usual
    expect tab.texts(css(".shoal:nth-child(3) .held li"))
      == ["Holds Vega at Oil Jetty, due Mar 8, 2027, 10:00 AM"]

    move_clock(2h)
    expect order(tab)[0] == "Outer Bar" and not tab.is_visible("Overdue")
    move_clock(190h)
    expect order(tab)[0] == "Outer Bar" and tab.is_visible("Overdue")

    phone = port.pilot.open_tab("/ships")
    expect phone.texts(css(".call :is(.badge, .why, dd)"))
      == ["Held", "Overdue", "Held by Outer Bar (14.6 m for now).", "14.8 m", "0.2 m"]
    for step in ["Mark Vega arrived", "Mark it arrived"] { phone.click(step) }
    phone.close()
    expect order(tab) == usual and tab.count(css(".held li")) == 0
  })
}

test "the planner lets a ship in once all that holds her is ticked, and says if she'd be Unconfirmed" {
  play(() => {
    port = sample_port()
    _ = (port.add(port.maren()), port.add(port.birk()), port.add(port.tern()))
    tab = port.pilot.open_tab("/")
    tab.click("Survey Heron Bend")
    expect tab.is_visible("No held ship would be let in.")
    for step in ["Survey Mill Reach", "Survey Town Channel"] { tab.click(step) }
    birk = "Birk at Timber Wharf, due Mar 2, 2027, 9:00 AM"
    expect tab.texts(css(".let-in li")) == [birk]

    _ = port.pilot.send(Server.reports.file(port.stretch_id("Long Reach"), :just_now, none, "Mud"))
    wait(5s)
    expect tab.texts(css(".let-in li")) == ["{birk} Still Unconfirmed"]
    tab.click("Survey Long Reach")
    expect tab.texts(css(".let-in li")) == [birk]
  })
}

test "with no ship expected, no request's card says held or holds, even unfolded" {
  play(() => {
    tab = sample_port().pilot.open_tab("/")
    for place in 1..=usual.size {
      fold = css(".shoal:nth-child({place}) summary")
      if tab.count(fold) > 0 { tab.click(fold) }
    }

    cards = tab.texts(css(".shoal")).join(" ").lower_ascii()
    expect cards.contains("oil jetty then shallowest at deepwater cut")
    expect cards.contains("fish quay shallowest at fish harbor")
    expect not cards.contains("held") and not cards.contains("holds")
  })
}
