// The previews of a survey and a voiding, in the sample port. port.tests compares each preview with
// what then happens.
import test_tabs { BrowserTab, css }
import server/scenarios
import server/scenarios { wait }
import ../share/ship_calls { CallDetails }
import ./main { play }
import ./tab_steps { fill_in_survey }
import ./test_port { sample_port }

with scenarios, test_tabs

// ## Reports and berths

fn berths(tab: BrowserTab) -> List<Text> { tab.texts(css(".berth-preview li")) }

test "a survey of Heron Bend does what its form says, and the desk then ranks what's left" {
  play(() => {
    tab = sample_port().surveyor.open_tab("/")
    expect tab.texts(css(".shoal:first-child :is(h3, dd)")) == ["Heron Bend", "3 berths", "2.3 m"]
    tab.click("Enter a survey of Heron Bend")
    fill_in_survey(tab, "11.2")
    expect tab.texts(css(".report-preview .badge")) == ["Will close", "Will close"]
    expect berths(tab) == [
      "Grain Terminal 9.8 → 11.2 m",
      "Timber Wharf 9.8 → 10.1 m",
      "Cement Quay 9.8 → 10.1 m",
      "Dry Dock 7.5 m",
    ]

    tab.click("Save survey")
    expect tab.texts(css(".stats dd")) == ["Container Basin", "5 of 9", "3.0 m", "4"]
    expect tab.texts(css(".shoal h3"))
      == ["Container Basin", "Mill Reach", "Outer Bar", "Town Channel"]
    expect tab.texts(css(".shoal dd"))
      == ["2 berths", "1.8 m", "2 berths", "0.8 m", "1 berth", "0.4 m", "0 berths", "0.0 m"]
  })
}

test "a voiding's preview counts a report that came after the survey, and follows its depth" {
  play(() => {
    port = sample_port()
    _ = port.survey("Heron Bend", 11.2)
    id = port.doubt("Heron Bend", 9.5, ago: 0s)
    tab = port.surveyor.open_tab("/void/{port.last_survey("Heron Bend")}")
    tab.type("Why is it void?", "A slip")
    expect tab.texts(css("h2 + .change")) == ["11.2 → 11.5 m"]
    expect tab.texts(css(".report-preview .badge")) == ["Temporary 9.8 m", "Temporary 10.5 m"]
    limited = ["Grain Terminal", "Timber Wharf", "Cement Quay"]
    expect berths(tab) == limited.map(name => "{name} 9.5 m") + ["Dry Dock 7.5 m"]

    port.surveyor.send(port.assessing(id, 10.0))
    wait(5s)
    expect berths(tab) == limited.map(name => "{name} 10.0 → 9.8 m") + ["Dry Dock 7.5 m"]
    tab.click("Void survey")
    expect tab.has_text(css("body"), "has changed since")
      and port.reports_on("Heron Bend").size == 1
    tab.click("Void survey")
    expect port.reports_on("Heron Bend").size == 3 and port.berth("Grain Terminal").depth == 9.8
  })
}

test "a survey's preview warns as things stand, and a voiding's as they will stand" {
  play(() => {
    port = sample_port()
    tab = port.surveyor.open_tab("/survey/{port.stretch_id("Town Channel")}")
    fill_in_survey(tab, "8.0")
    expect tab.texts(css(".report-preview .badge")) == ["Will close"]
    expect berths(tab)[0] == "Ferry Slip Report not counted yet 8.5 → 8.0 m"
    tab.click("Save survey")
    slip = port.berth("Ferry Slip")
    expect slip.depth == 8.0 and slip.unassessed() == 0
    tab.visit("/void/{port.last_survey("Town Channel")}")
    expect berths(tab)[0] == "Ferry Slip Report not counted yet 8.0 → 8.5 m"
  })
}

test "a new report only makes a voiding stale if it changes a berth's depth or warning" {
  play(() => {
    port = sample_port()
    _ = port.survey("Town Channel", 8.0)
    voiding = port.voiding("Town Channel")
    _ = (port.report("Town Channel"), port.doubt("Town Channel", 8.0))
    expect port.surveyor.send(voiding) fails e and e.code == "changed_elsewhere"

    // The berths were warned already, and have 8.0 m either way.
    again = port.voiding("Town Channel")
    _ = (port.report("Town Channel"), port.doubt("Town Channel", 8.0))
    port.surveyor.send(again)
  })
}

// ## Ships

fn changes(tab: BrowserTab) -> List<Text> { tab.texts(css(".ship-preview :is(strong, .change)")) }

test "both previews show Maren's verdict before and after, and no change to a call makes them stale" {
  play(() => {
    port = sample_port()
    (basin, birk) = (port.stretch_id("Container Basin"), port.birk())
    _ = port.add(port.maren())
    tab = port.surveyor.open_tab("/survey/{basin}")
    fill_in_survey(tab, "12.4")
    expect changes(tab) == ["Maren", "Held → Too deep"]
    fill_in_survey(tab, "12.6", at: "2027-02-28T12:00")
    expect changes(tab) == [] and tab.is_visible("No verdict would change.")
    fill_in_survey(tab, "12.6")
    expect changes(tab) == ["Maren", "Held → Clear"]

    other = port.add(CallDetails { ..birk, berth_id: port.maren().berth_id, draft: 12.3 })
    wait(5s)
    expect changes(tab) == ["Birk", "Held → Too deep", "Maren", "Held → Clear"]
    tab.click("Save survey")
    expect tab.address() == "/"
    tab.visit("/ships")
    expect tab.texts(css(".call:last-child :is(.verdict, dd)")) == ["Clear", "12.5 m", "0.1 m"]

    tab.visit("/channel/{basin}")
    tab.click("Void last survey")
    tab.type("Why is it void?", "A slip")
    expect changes(tab) == ["Birk", "Too deep → Held", "Maren", "Clear → Held"]
    port.change(other, CallDetails { ..birk, draft: 5.0 })
    wait(5s)
    expect changes(tab) == ["Maren", "Clear → Held"]
    tab.click("Void survey")
    expect tab.address() == "/channel/{basin}"
    tab.visit("/")
    expect tab.texts(css(".shoal h3"))[0] == "Container Basin"
  })
}

test "a survey would confirm Tern if it closes her report, and voiding it would undo that" {
  play(() => {
    port = sample_port()
    town = port.stretch_id("Town Channel")
    _ = port.add(port.tern())
    tab = port.surveyor.open_tab("/survey/{town}")
    fill_in_survey(tab, "8", at: "2027-03-01T06:00")
    expect changes(tab) == []
    fill_in_survey(tab, "8")
    expect changes(tab) == ["Tern", "Unconfirmed → Clear"]
    tab.click("Save survey")
    tab.visit("/channel/{town}")
    tab.click("Void last survey")
    expect changes(tab) == ["Tern", "Clear → Unconfirmed"]
    tab.resize(360, 740)
    expect not tab.overflows_horizontally(css("html"))
  })
}
