import calls { Edit, Seen }
import test_tabs { css }
import server/scenarios
import ./main { play }
import ./reports
import ./test_port { small_port }

with scenarios

test "a stretch's page tells its own story, newest first" with test_tabs {
  play(() => {
    port = small_port()
    id = port.doubt("Dock Cut", 8.0)
    port.office.send(port.assessing(id, 7.5))
    port.pilot.send(Server.reports.withdraw(port.report("Dock Cut")))
    _ = (port.report("Bar"), port.survey("Dock Cut", 8.8))
    tab = port.pilot.open_tab("/channel/{port.stretch_id("Dock Cut")}")
    expect tab.texts(css(".log p")) == [
      "sam measured 8.8 m in Dock Cut, which was listed at 9.0 m, and closed 1 report",
      "pia withdrew a report on Dock Cut",
      "pia reported shallow water in Dock Cut",
      "olga changed a temporary depth in Dock Cut from 8.0 m to 7.5 m",
      "olga set a temporary depth of 8.0 m in Dock Cut",
      "pia reported shallow water in Dock Cut",
      "olga added the berth Dry Dock on Dock Cut",
      "olga added Dock Cut, listed at 9.0 m",
    ]

    expect tab.is_visible("Measured Mar 1, 2027, 8:00 AM")
  })
}

test "each part of an edit gets a line, and a save that changes nothing gets none" {
  play(() => {
    port = small_port()
    (sam, bar_id) = (copy port.surveyor, port.stretch_id("Bar"))
    _ = sam.send(port.editing_stretch("Dock Cut", it => {
      it.name = "New Cut"
      it.parent_id = bar_id
      it.listed = 8.5
    }))

    _ = sam.send(port.editing_stretch("New Cut", _ => {}))
    _ = sam.send(port.editing_berth("Dry Dock", it => {
      it.name = "Slip"
      it.stretch_id = bar_id
    }))

    sam.send(port.removing_berth("Slip"))
    sam.send(port.removing_stretch("New Cut"))
    expect port.pilot.send(Server.log.lines(none, none)).lines[..8].map(it => it.text) == [
      "removed New Cut",
      "removed the berth Slip",
      "moved the berth Slip to Bar",
      "renamed the berth Dry Dock to Slip",
      "made New Cut lead on from Bar",
      "lowered New Cut from 9.0 m to 8.5 m",
      "renamed Dock Cut to New Cut",
      "added the berth Oil Jetty on South Reach",
    ]
  })
}

test "the log goes back page by page, for the port or for one stretch" with test_tabs {
  play(() => {
    port = small_port()
    for _ in 0..50 { _ = port.report("Bar") }
    tab = port.pilot.open_tab("/log")
    expect tab.count(css(".log li")) == 50
    tab.click("Older lines")
    expect tab.count(css(".log li")) == 7
    tab.visit("/channel/{port.stretch_id("Bar")}")
    tab.click("Older lines")
    expect tab.texts(css(".log p")) == ["olga added Bar, listed at 13.0 m"]
  })
}
