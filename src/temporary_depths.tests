import calls { Seen }
import test_tabs { css }
import server/scenarios
import server/scenarios { wait }
import ../share/depths { Depth }
import ./account { signed_in }
import ./main { play }
import ./reports
import ./test_port { bar_and_quay, small_port }

with scenarios

test "a report only warns until it has a temporary depth, which then limits the berths beyond it"
    with test_tabs {
  play(() => {
    port = small_port()
    _ = port.pilot.send(
      Server.reports.file(port.stretch_id("North Reach"), :at(Clock.now() - 1h), 10.4, "Mud")
    )
    (berths, desk) = (port.pilot.open_tab("/berths"), port.office.open_tab("/reports"))
    expect berths.texts(css("tbody tr")) == [
      "Dry Dock 9.0 m 9.0 m Dock Cut Report not counted yet",
      "Oil Jetty 13.0 m 13.0 m Bar As listed",
      "Ore Quay 12.0 m 12.0 m North Reach Report not counted yet",
    ]

    expect desk.value("Temporary depth (m)") == "10.1"
    desk.click("Set depth")
    wait(5s)
    expect desk.texts(css(".report dd")) == ["12.0 m", "10.4 m", "10.1 m"]
    expect berths.texts(css("tbody tr")) == [
      "Dry Dock 9.0 m 9.0 m Dock Cut As listed",
      "Oil Jetty 13.0 m 13.0 m Bar As listed",
      "Ore Quay 10.1 m 12.0 m North Reach Down 1.9 m",
    ]
  })
}

test "a fresh report warns on every screen, though another on its stretch has a temporary depth"
    with test_tabs {
  play(() => {
    port = small_port()
    _ = (port.doubt("North Reach", 10.0), port.report("North Reach"), port.report("North Reach"))
    tab = port.pilot.open_tab("/")
    expect tab.has_text(css(".alert"), "2 reports have no temporary depth yet")
    expect tab.texts(css(".shoal .badge")) == ["Needs a temporary depth"]
    expect tab.texts(css("g.unassessed .depth")) == ["10.0 m", "9.0 m", "10.0"]

    tab.visit("/berths")
    expect tab.texts(css("tbody tr")) == [
      "Dry Dock 9.0 m 9.0 m Dock Cut Report not counted yet",
      "Oil Jetty 13.0 m 13.0 m Bar As listed",
      "Ore Quay 10.0 m 12.0 m North Reach Down 2.0 m Report not counted yet",
    ]

    tab.click("Ore Quay")
    expect tab.texts(css("main > header .badge")) == ["Down 2.0 m", "Report not counted yet"]
    expect tab.texts(css(".profile li"))
      == ["13.0 m Bar", "10.0 m North Reach listed 12.0 m Shallowest New report"]

    tab.visit("/channel/{port.stretch_id("Bar")}")
    expect tab.texts(css(".berths-beyond li:has(.danger) a")) == ["Ore Quay", "Dry Dock"]
  })
}

test "the smallest of a stretch's temporary depths counts, whichever came first" {
  play(() => {
    port = small_port()
    _ = port.doubt("Bar", 11.5)
    _ = port.doubt("Bar", 8.5)
    _ = port.doubt("Bar", 12.5)
    expect port.depths() == [8.5, 8.5, 8.5]
  })
}

test "the office can lower a temporary depth, and only a surveyor can raise one" with test_tabs {
  play(() => {
    port = small_port()
    id = port.doubt("South Reach", 11.0)
    tab = port.office.open_tab("/reports")
    tab.click("Change temporary depth")
    tab.type("New temporary depth (m)", "11.1")
    tab.click("Set depth")
    expect tab.is_visible("Only a surveyor can raise a depth.")
    tab.type("New temporary depth (m)", "10.9")
    tab.click("Set depth")
    expect port.depths()[2] == 10.9

    port.surveyor.send(port.assessing(id, 12.0))
    expect port.depths()[2] == 12.0
    expect port.surveyor.send(port.assessing(id, 14.1)) fails e
      and e.message == "A temporary depth can't be deeper than the listed 14.0 m."
  })
}

test "only a surveyor can give a report a depth that's deeper than its reading" {
  play(() => {
    port = bar_and_quay()
    id = port.report("Bar", reading: 5.0)
    for person in [copy port.office, signed_in("admin")] {
      expect person.send(port.assessing(id, 5.1)) fails e
        and e.message == "Only a surveyor can set a depth deeper than the reading of 5.0 m."
    }

    expect port.chart().berths[0].unassessed() == 1
    port.surveyor.send(port.assessing(id, 11.0))
    port.office.send(port.assessing(id, 10.0))
    expect port.depths() == [10.0]

    port.office.send(port.assessing(port.report("Bar", reading: 5.0), 5.0))
    port.office.send(port.assessing(port.report("Bar"), 12.0))
    expect port.depths() == [5.0]
  })
}

test "the form names the reading that the office can't overrule, and the warning stays"
    with test_tabs {
  play(() => {
    port = bar_and_quay()
    _ = port.report("Bar", reading: 5.0)
    tab = port.office.open_tab("/reports")
    tab.type("Temporary depth (m)", "12.0")
    tab.click("Set depth")
    expect tab.is_visible("Only a surveyor can set a depth deeper than the reading of 5.0 m.")
    tab.visit("/berths")
    expect tab.texts(css("tbody tr")) == ["Quay 12.0 m 12.0 m Bar Report not counted yet"]
  })
}

test "a pilot can't set a temporary depth, or get rid of one by withdrawing the report"
    with test_tabs {
  play(() => {
    port = small_port()
    id = port.doubt("South Reach", 11.0)
    expect port.pilot.open_tab("/reports").count(css(".report button")) == 0
    expect port.pilot.send(port.assessing(id, 9.0)) fails e
      and e.message == "Only the survey office can set a temporary depth."
    expect port.pilot.send(Server.reports.withdraw(id)) fails e
      and e.message == "That report has a temporary depth now, so only a survey can close it."
  })
}

test "a surveyor whose screen is behind doesn't raise a depth without knowing" {
  play(() => {
    port = small_port()
    id = port.report("South Reach")
    seen = port.version_of(id)
    port.office.send(Server.reports.assess(Seen.of(seen), 10.0))
    expect port.surveyor.send(Server.reports.assess(Seen.of(seen), 11.0)) fails e
      and e.code == "changed_elsewhere"
    expect port.depths()[2] == 10.0
  })
}

test "a report that has been withdrawn can't be given a depth" {
  play(() => {
    port = small_port()
    id = port.report("South Reach")
    seen = port.version_of(id)
    port.pilot.send(Server.reports.withdraw(id))
    expect port.office.send(Server.reports.assess(Seen.of(seen), 10.0)) fails e
      and e.message == "That report has already been closed."
  })
}

test "reports that need a depth come first, each with a suggestion that could be saved"
    with test_tabs {
  play(() => {
    port = small_port()
    _ = port.doubt("South Reach", 11.0, ago: 9h)
    cases: [(Depth, Str)] = [(9.6, "9.0"), (0.2, "0.0")]
    (reading, suggested) = each(cases)
    _ = port.pilot.send(
      Server.reports.file(port.stretch_id("Dock Cut"), :at(Clock.now() - 1h), reading, "Mud")
    )
    tab = port.office.open_tab("/reports")
    expect tab.texts(css(".report h3")) == ["Dock Cut", "South Reach"]
    expect tab.value("Temporary depth (m)") == suggested
  })
}
