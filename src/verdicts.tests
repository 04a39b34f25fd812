// Each expected call's verdict, as people see it. port.tests compares them with a plain port's.
import calls { Seen }
import test_tabs { BrowserTab, css }
import server/scenarios
import server/scenarios { wait }
import ../share/depths { Depth }
import ../share/ship_calls { CallDetails }
import ./main { play }
import ./reports
import ./ships
import ./test_port { sample_port }

with scenarios, test_tabs

// Each call's verdict, the stretches that it names, and its figures.
fn verdicts(tab: BrowserTab) -> List<Text> {
  wait(5s)
  tab.texts(css(".call :is(.verdict, .why, .figures > div)"))
}

test "the tide decides whether Maren is Clear, Held or Too deep, and exactly enough is enough" {
  play(() => {
    port = sample_port()
    (tab, maren) = (port.pilot.open_tab("/ships"), port.maren())
    expect tab.is_visible("No ship is expected.")
    id = port.add(maren)
    held = "Held by Container Basin (12.1 m for now)."
    expect verdicts(tab) == ["Held", held, "Needs 12.5 m", "Short by 0.4 m"]
    expect tab.texts(css(".due")) == ["Container North, due Mar 3, 2027, 9:00 AM"]
    port.change(id, CallDetails { ..maren, tide: 0.4 })
    expect verdicts(tab) == ["Clear", "Needs 12.1 m", "To spare 0.0 m"]
    port.change(id, CallDetails { ..maren, tide: -0.5 })
    expect verdicts(tab) == ["Held", held, "Needs 13.0 m", "Short by 0.9 m"]
    port.change(id, CallDetails { ..maren, tide: -0.6 })
    expect verdicts(tab) == [
      "Too deep",
      "Too deep for Container Basin (listed 13.0 m).",
      "Needs 13.1 m",
      "Short by 1.0 m",
    ]
  })
}

test "a ship is held by every stretch with too little water, and a berth's page has its own calls" {
  play(() => {
    port = sample_port()
    _ = (port.add(port.maren()), port.add(port.birk()))
    tab = port.pilot.open_tab("/ships")
    expect tab.texts(css(".call h3")) == ["Birk", "Maren"]
    tab.click("Timber Wharf")
    expect verdicts(tab) == [
      "Held",
      "Held by Heron Bend (9.8 m for now) and Mill Reach (10.1 m for now).",
      "Needs 10.3 m",
      "Short by 0.5 m",
    ]
  })
}

test "Tern is Unconfirmed until the report on her way has a temporary depth" {
  play(() => {
    port = sample_port()
    _ = port.add(port.tern())
    tab = port.pilot.open_tab("/ships")
    expect verdicts(tab) == [
      "Unconfirmed",
      "No temporary depth yet for a report on Town Channel (lowest reading 7.7 m).",
      "Needs 7.0 m",
      "To spare 1.5 m",
    ]

    port.assess("Town Channel", 7.4)
    expect verdicts(tab) == ["Clear", "Needs 7.0 m", "To spare 0.4 m"]
    port.assess("Town Channel", 6.9)
    expect verdicts(tab)
      == ["Held", "Held by Town Channel (6.9 m for now).", "Needs 7.0 m", "Short by 0.1 m"]
  })
}

test "Unconfirmed names each stretch, with the lowest reading that isn't counted yet" {
  play(() => {
    port = sample_port()
    _ = port.add(port.tern())
    port.assess("Town Channel", 7.4)
    (bar, town) = (port.stretch_id("Outer Bar"), port.stretch_id("Town Channel"))
    _ = port.pilot.send(Server.reports.file(bar, :just_now, none, "Mud"))
    readings: [Depth] = [8.2, 7.9, 8.0]
    for reading in readings {
      _ = port.pilot.send(Server.reports.file(town, :just_now, reading, "Mud"))
    }

    expect port.pilot.open_tab("/ships").texts(css(".why")) == [
      "No temporary depth yet for a report on Outer Bar and Town Channel (lowest reading 7.9 m).",
    ]
  })
}

test "a ship that's Too deep or Held still has its berth's warning" {
  play(() => {
    port = sample_port()
    _ = port.add(port.call("Vega", "Oil Jetty", 1h, 14.3))
    _ = port.add(port.call("Rigel", "Oil Jetty", 2h, 14.6))
    _ = port.pilot.send(
      Server.reports.file(port.stretch_id("Deepwater Cut"), :just_now, none, "Mud")
    )
    expect port.pilot.open_tab("/ships").texts(css(".call .badge"))
      == ["Held", "Report not counted yet", "Too deep", "Report not counted yet"]
  })
}

test "a berth with an expected call can be moved but not removed, and a cancelled call keeps its name" {
  play(() => {
    port = sample_port()
    maren = port.maren()
    (id, tab) = (port.add(maren), port.surveyor.open_tab("/berths/{maren.berth_id}"))
    for step in ["Edit", "Remove", "Remove it"] { tab.click(step) }
    expect tab.has_text(css("body"), "A ship is expected at this berth.")
    tab.type("Lies on", "Long Reach")
    tab.click("Save")
    expect verdicts(tab) == ["Clear", "Needs 12.5 m", "To spare 1.0 m"]
    expect verdicts(port.pilot.open_tab("/ships")) == verdicts(tab)

    port.office.send(Server.ships.cancel(id, Seen.of(maren)))
    expect verdicts(tab) == []
    for step in ["Edit", "Remove", "Remove it"] { tab.click(step) }
    expect tab.address() == "/berths" and port.chart().berths.size == 8
    tab.visit("/ships/ended")
    expect tab.texts(css(".call :is(h3, .badge, .due)"))
      == ["Maren", "Cancelled", "Container North, was due Mar 3, 2027, 9:00 AM"]
  })
}

test "calls that have ended go back page by page, from the last to end" {
  play(() => {
    port = sample_port()
    (maren, birk) = (port.maren(), port.birk())
    first = port.add(birk)
    for _ in 0..30 {
      port.office.send(Server.ships.cancel(port.add(maren), Seen.of(maren)))
    }

    wait(1s)
    port.pilot.send(Server.ships.mark_arrived(first, Seen.of(birk)))
    tab = port.pilot.open_tab("/ships/ended")
    expect tab.count(css(".call")) == 30 and tab.texts(css(".call .row"))[0] == "Birk Arrived"
    tab.click("Older calls")
    expect tab.texts(css(".call .row")) == ["Maren Cancelled"]
  })
}
