// Changing and removing stretches and berths, which is where a depth could be raised by stealth.
import calls { Edit, ExportCall, Seen }
import tasks
import test_tabs { css }
import server/scenarios
import ../share/depths { Depth }
import ./account { signed_in }
import ./berths { BerthDetails }
import ./channel { StretchDetails }
import ./main { play }
import ./test_port { TestPort, small_port }

with scenarios

fn rerouting(port: TestPort, stretch: Str, parent: Str?) -> ExportCall<StretchDetails> {
  parent_id = parent.map(it => port.stretch_id(it))
  port.editing_stretch(stretch, it => { it.parent_id = parent_id })
}

fn relisting(port: TestPort, stretch: Str, listed: Depth) -> ExportCall<StretchDetails> {
  port.editing_stretch(stretch, it => { it.listed = listed })
}

test "the office renames a stretch and lowers it, but can't raise it" with test_tabs {
  play(() => {
    port = small_port()
    tab = port.office.open_tab("/channel/{port.stretch_id("North Reach")}")
    tab.click("Edit")
    expect tab.is_disabled("Leads on from") and not tab.is_visible("Remove")
    tab.type("Name", "Ore Reach")
    tab.type("Listed depth (m)", "12.1")
    tab.click("Save")
    expect tab.is_visible("A listed depth can only be raised by entering a survey.")
    tab.type("Listed depth (m)", "11.9")
    tab.click("Save")
    expect tab.texts(css("h1")) == ["Ore Reach"] and port.depths() == [11.9, 9.0, 13.0]
  })
}

test "a form from before a survey can't put the old depth back" {
  play(() => {
    port = small_port()
    stale = relisting(port, "North Reach", 11.5)
    _ = port.survey("North Reach", 10.0)
    expect port.office.send(stale) fails e and e.code == "changed_elsewhere"
    expect port.surveyor.send(relisting(port, "North Reach", 11.5)) fails e and e.kind is :invalid
    expect port.depths()[0] == 10.0
  })
}

test "only a surveyor can move or remove a stretch or a berth" {
  play(() => {
    port = small_port()
    bar_id = port.stretch_id("Bar")
    moving_dock = port.editing_berth("Dry Dock", it => { it.stretch_id = bar_id })
    for person in [copy port.pilot, copy port.office, signed_in("admin")] {
      expect person.send(rerouting(port, "Dock Cut", none)) fails e and e.kind is :forbidden
      expect person.send(port.removing_stretch("Dock Cut")) fails e and e.kind is :forbidden
      expect person.send(moving_dock) fails e and e.kind is :forbidden
      expect person.send(port.removing_berth("Dry Dock")) fails e and e.kind is :forbidden
    }
  })
}

test "the office can't move a berth to deeper water by renaming it and listing it again"
    with test_tabs {
  play(() => {
    port = small_port()
    _ = port.doubt("Dock Cut", 6.0)
    tab = port.office.open_tab("/berths/{port.berth("Dry Dock").id}")
    tab.click("Edit")
    tab.type("Name", "Spare")
    tab.click("Save")
    tab.visit("/berths")
    tab.click("New berth")
    tab.type("Name", "Dry Dock")
    tab.type("Lies on", "Bar")
    tab.click("Add berth")
    expect port.chart().berths.map(it => "{it.name} {it.depth}")
      == ["Ore Quay 12.0", "Spare 6.0", "Oil Jetty 13.0"]
    expect tab.has_text(css("dialog"), "That used to be another place's name. Only a surveyor can")
    _ = port.surveyor.send(Server.berths.add(port.stretch_id("Bar"), "Dry Dock"))
  })
}

test "a surveyor moves a stretch and a berth, and their depths follow the new routes"
    with test_tabs {
  play(() => {
    port = small_port()
    tab = port.surveyor.open_tab("/channel/{port.stretch_id("South Reach")}")
    tab.click("Edit")
    tab.type("Leads on from", "The open sea")
    tab.click("Save")
    expect port.depths() == [12.0, 9.0, 14.0]

    tab.visit("/berths/{port.berth("Ore Quay").id}")
    tab.click("Edit")
    tab.type("Lies on", "Dock Cut")
    tab.click("Save")
    expect port.depths() == [9.0, 9.0, 14.0]
  })
}

test "a stretch can't lead on from itself or from one beyond it" {
  play(() => {
    port = small_port()
    for parent in ["Bar", "Dock Cut"] {
      expect port.surveyor.send(rerouting(port, "Bar", parent)) fails e
        and e.message == "A stretch can't lead on from itself, or from one that lies beyond it."
    }
  })
}

test "of two moves at once that would make a circle, just one is saved" {
  play(() => {
    port = small_port()
    moves = [
      rerouting(port, "North Reach", "South Reach"),
      rerouting(port, "South Reach", "North Reach"),
    ]
    simulate(only: [], () => {
      replies = tasks.map_index(2, i => port.surveyor.post_call(moves[i]))
      expect replies.count(reply => reply.status() == 200) == 1
      expect replies.all(reply => reply.status() < 500)
    })
  })
}

test "a stretch is only removed once nothing depends on it, and its reports stay on record"
    with test_tabs {
  play(() => {
    port = small_port()
    _ = port.doubt("Dock Cut", 8.0)
    expect port.surveyor.send(port.removing_stretch(each("Bar", "Dock Cut"))) fails e
      and e.message == "Move or remove the stretches and berths beyond it first."

    tab = port.surveyor.open_tab("/berths/{port.berth("Dry Dock").id}")
    for step in ["Edit", "Remove", "Remove it"] { tab.click(step) }
    expect tab.texts(css("tbody a")) == ["Oil Jetty", "Ore Quay"]
    expect port.surveyor.send(port.removing_stretch("Dock Cut")) fails e
      and e.message == "It has open reports, which a survey has to close first."

    _ = port.survey("Dock Cut", 8.5)
    tab.visit("/channel/{port.stretch_id("Dock Cut")}")
    for step in ["Edit", "Remove", "Remove it"] { tab.click(step) }
    expect tab.address() == "/channel" and port.chart().stretches.size == 3
    tab.visit("/reports/closed")
    expect tab.texts(css(".report h3")) == ["A stretch that has been removed"]
  })
}
