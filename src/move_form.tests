// Moving a report from its card, and what people see afterwards. moving.tests has the refusals.
import test_tabs { BrowserTab, css }
import server/scenarios
import server/scenarios { wait }
import ./account { signed_in }
import ./main { play }
import ./test_port { TestPort, sample_port }

with scenarios, test_tabs

// Fills in the dialog for the first card, which on /reports is one that has no temporary depth.
fn choose(tab: BrowserTab, stretch: Str) {
  tab.click(css(".report:first-child button", text: "Move"))
  tab.type("Move it to", stretch)
}

fn move_first(tab: BrowserTab, stretch: Str) {
  choose(tab, stretch)
  tab.click("Move report")
  expect tab.count(css("dialog")) == 0
}

// The first card's stretch, and where it says that it was first filed.
fn first_card(tab: BrowserTab) -> List<Text> {
  tab.texts(css(".report:first-child :is(h3, .moved)"))
}

fn moves(port: TestPort) -> List<Text> {
  port.log().filter(line => line.contains("moved a report"))
}

const beyond_long_reach: List<Text> = [
  "Container North", "Container South", "Grain Terminal", "Timber Wharf", "Cement Quay", "Dry Dock",
]

test "the warning, the verdicts and the ranking follow a report, which then limits its new berths" {
  play(() => {
    port = sample_port()
    _ = port.add(port.tern())
    (depths, desk, ships) = (
      port.chart().berths.map(it => it.depth),
      port.pilot.open_tab("/"),
      port.pilot.open_tab("/ships"),
    )
    expect ships.texts(css(".verdict")) == ["Unconfirmed"]
    tab = port.office.open_tab("/reports")
    move_first(tab, "Long Reach")
    expect first_card(tab) == ["Long Reach", "First filed on Town Channel"]
    expect tab.texts(css(".report:first-child dd")) == ["13.5 m", "7.7 m", "None"]
    expect tab.is_visible("Noticed by olga, Mar 1, 2027, 7:00 AM (2 hours ago)")

    wait(5s)
    expect tab.count(css(".report")) == 6 and port.chart().berths.map(it => it.depth) == depths
    expect port.chart().berths.filter(it => it.unassessed() > 0).map(it => it.name)
      == beyond_long_reach
    expect desk.count(css(".berth.unassessed")) == 6 and ships.texts(css(".verdict")) == ["Clear"]
    expect desk.texts(css(".shoal h3"))
      == ["Heron Bend", "Container Basin", "Outer Bar", "Mill Reach", "Long Reach"]
    for stretch in ["Town Channel", "Long Reach"] {
      ships.visit("/channel/{port.stretch_id(stretch)}")
      expect ships.texts(css(".log p"))[0] == "olga moved a report from Town Channel to Long Reach"
    }

    expect tab.value("Temporary depth (m)") == "7.4"
    tab.click("Set depth")
    wait(5s)
    expect beyond_long_reach.all(name => port.berth(name).depth == 7.4)
    expect port.berth("Ferry Slip").depth == 8.5
    expect desk.texts(css(".shoal:first-child :is(h3, dd)")) == ["Long Reach", "6 berths", "16.7 m"]
  })
}

test "a temporary depth goes with its report, and holds a ship there" {
  play(() => {
    port = sample_port()
    _ = port.add(port.maren())
    tab = each(copy port.surveyor, copy port.office)
      .open_tab("/channel/{port.stretch_id("Heron Bend")}")
    tab.click(css(".report:last-child button", text: "Move"))
    expect tab.has_text(css("dialog"), "Its temporary depth of 10.5 m goes with it.")
    tab.type("Move it to", "Long Reach")
    tab.click("Move report")
    expect tab.is_visible("The report has been moved.") and tab.count(css(".report")) == 1
    expect tab.texts(css(".stats dd"))[0] == "9.8 m"
    expect ["Container North", "Container South"].all(name => port.berth(name).depth == 10.5)

    tab.click("Ships")
    expect tab.texts(css(".call :is(.verdict, .why, .figures > div)")) == [
      "Held",
      "Held by Long Reach (10.5 m for now) and Container Basin (12.1 m for now).",
      "Needs 12.5 m",
      "Short by 2.0 m",
    ]

    tab.click("Desk")
    expect tab.texts(css(".shoal h3"))
      == ["Long Reach", "Container Basin", "Heron Bend", "Outer Bar", "Mill Reach", "Town Channel"]
  })
}

test "a move doesn't close a report, and a survey and its voiding then find it on its new stretch" {
  play(() => {
    port = sample_port()
    measured_at = Clock.now() - 1h
    _ = port.surveyor.send(port.surveying("Long Reach", 13.5, measured_at))
    tab = port.office.open_tab("/reports")
    move_first(tab, "Long Reach")
    report = copy port.reports_on("Long Reach")[0]

    expect port.surveyor.send(port.surveying("Long Reach", 13.5, measured_at)).closed == 1
    expect port.office.send(port.moving(report, "Dock Cut")) fails e
      and e.message == "That report has already been closed."
    tab.click("Closed")
    expect first_card(tab) == ["Long Reach", "First filed on Town Channel"]
      and not tab.is_visible("Move")

    port.void("Long Reach")
    expect port.reports_on("Long Reach") == [report]
  })
}

test "a report can be moved again and back, and its pilot can withdraw it but not move it" {
  play(() => {
    port = sample_port()
    _ = port.report("Dock Cut", ago: 3h)
    (tab, phone) = (signed_in("admin").open_tab("/reports"), port.pilot.open_tab("/reports"))
    for stretch in ["Fish Harbor", "Deepwater Cut"] { move_first(tab, stretch) }
    expect first_card(tab) == ["Deepwater Cut", "First filed on Dock Cut"]
    wait(5s)
    expect phone.is_visible("Withdraw") and not phone.is_visible("Move")
    move_first(tab, "Dock Cut")
    expect first_card(tab) == ["Dock Cut"] and moves(port).size == 3

    report = copy port.reports_on("Dock Cut")[0]
    for step in ["Withdraw", "Withdraw it"] { phone.click(step) }
    expect port.office.send(port.moving(report, "Fish Harbor")) fails e
      and e.message == "That report has already been closed."
  })
}

test "of two people who move one report, the second is refused, whether or not their page has heard" {
  play(() => {
    port = sample_port()
    path = each(Text("/reports"), "/channel/{port.stretch_id("Town Channel")}")
    (first, second) = (port.office.open_tab(path), port.surveyor.open_tab(path))
    choose(first, "Long Reach")
    choose(second, "Dock Cut")
    if each(true, false) {
      first.click("Move report")
      wait(5s)
      second.click("Move report")
    } else {
      second.set_network(:late_request(5s))
      second.click("Move report")
      first.click("Move report")
    }

    wait(30s)
    expect second.has_text(
      css("dialog"),
      "moved or changed since you saw it, and is on Long Reach.",
    )
    expect moves(port) == ["olga moved a report from Town Channel to Long Reach"]
  })
}

test "the depth that's offered follows a move, and the office is told why it can't then move it on" {
  play(() => {
    port = sample_port()
    tab = port.office.open_tab("/berths/{port.berth("Fish Quay").id}")
    tab.click(css(".report:last-child button", text: "Move"))
    tab.type("Move it to", "Fish Harbor")
    tab.click("Move report")
    expect tab.value("Temporary depth (m)") == "5.5"
    tab.type("Temporary depth (m)", "5.0")
    tab.click("Set depth")
    tab.click(css(".report:last-child button", text: "Move"))
    tab.type("Move it to", "Dock Cut")
    tab.click("Move report")
    expect tab.has_text(
      css("dialog"),
      "would raise the depth of Fish Harbor, which only a surveyor",
    )
    expect port.berth("Fish Quay").depth == 5.0
    tab.click("Cancel")
    tab.click(css(".report:first-child button", text: "Move"))
    expect tab.value("Move it to") == ""
  })
}

test "a report is moved once, whatever the network does" {
  play(() => {
    port = sample_port()
    tab = port.office.open_tab("/reports")
    choose(tab, "Long Reach")
    tab.set_network(each(:lost_request(1), :lost_reply(1), :repeat(5s)))
    tab.click("Move report")
    wait(45s)
    expect moves(port).size == 1 and tab.count(css("dialog")) == 0
  })
}

test "a move to a stretch that has just been removed is refused, and a card says that it's gone" {
  play(() => {
    port = sample_port()
    port.add_stretch(none, "Spur", 9.0)
    _ = port.report("Spur", ago: 3h)
    tab = port.office.open_tab("/reports")
    move_first(tab, "Dock Cut")
    choose(tab, "Spur")
    port.surveyor.send(port.removing_stretch("Spur"))
    wait(5s)
    tab.click("Move report")
    expect tab.has_text(css("dialog"), "That stretch isn't in the channel any more.")
    expect moves(port).size == 1
    expect first_card(tab) == ["Dock Cut", "First filed on a stretch that has been removed"]
  })
}

test "moving a report on a phone needs no sideways scrolling, even with the widest name" {
  play(() => {
    port = sample_port()
    name = "W".repeat(40)
    port.add_stretch(none, name, 9.0)
    tab = port.surveyor.open_tab("/reports")
    tab.resize(390, 844)
    for stretch in [name, "Long Reach"] {
      choose(tab, stretch)
      expect not tab.overflows_horizontally(css("dialog"))
        and not tab.overflows_horizontally(css("html"))
      tab.click("Move report")
    }

    expect moves(port).size == 2
  })
}
