// The ranking as people see it. share/ranking.tests has the odd cases.
import test_tabs { css }
import server/scenarios
import server/scenarios { wait }
import ./main { play }
import ./test_port { small_port }

with scenarios, test_tabs

test "the desk ranks the requests, says what each berth would gain, and follows a survey" {
  play(() => {
    port = small_port()
    _ = (port.doubt("South Reach", 11.5), port.doubt("Dock Cut", 8.8), port.doubt("Bar", 10.0))
    _ = port.doubt("Bar", 12.0, ago: 72h)
    tab = port.pilot.open_tab("/")
    expect tab.texts(css(".stats dd")) == ["Bar", "3 of 3", "5.2 m", "4"]
    expect tab.texts(css(".shoal h3")) == ["Bar", "Dock Cut", "South Reach"]
    expect tab.texts(css(".place")) == ["1", "2", "3"]
    expect tab.texts(css(".shoal dd"))
      == ["2 berths", "3.5 m", "1 berth", "0.2 m", "0 berths", "0.0 m"]
    expect tab.is_visible("10.0 m for now, listed 13.0 m · 2 reports, first noticed 3 days ago")
    expect tab.texts(css(".limited li")) == [
      "Ore Quay then shallowest at North Reach 10.0 → 12.0 m",
      "Oil Jetty then shallowest at South Reach 10.0 → 11.5 m",
      "Dry Dock 8.8 → 9.0 m",
    ]

    tab.click(css(".shoal:first-child summary"))
    expect tab.texts(css(".shoal:first-child .others li"))
      == ["Dry Dock shallowest at Dock Cut 8.8 m"]

    _ = port.survey("Bar", 13.0)
    wait(5s)
    expect port.depths() == [12.0, 8.8, 11.5]
    expect tab.texts(css(".shoal h3")) == ["South Reach", "Dock Cut"]
    expect tab.texts(css(".stats dd")) == ["South Reach", "2 of 3", "1.7 m", "2"]
  })
}

test "two shoals that are level each name the other" {
  play(() => {
    port = small_port()
    _ = (port.doubt("North Reach", 8.0), port.doubt("Dock Cut", 8.0))
    expect port.pilot.open_tab("/").texts(css(".limited li")) == [
      "Ore Quay 8.0 → 12.0 m",
      "Dry Dock needs Dock Cut surveyed too 8.0 m",
      "Dry Dock needs North Reach surveyed too 8.0 m",
    ]
  })
}

test "a report with no temporary depth is called out, and is a request all the same" {
  play(() => {
    port = small_port()
    tab = port.surveyor.open_tab("/")
    expect tab.is_visible("No stretch is in doubt, so every berth has its listed depth.")
    expect tab.count(css(".alert")) == 0
    _ = port.report("South Reach")
    wait(5s)
    expect tab.has_text(css(".alert"), "1 report has no temporary depth yet")
    expect not port.office.open_tab("/").is_visible("Enter a survey of South Reach")
    tab.click("Enter a survey of South Reach")
    expect tab.is_visible("Survey of South Reach")
  })
}

test "the map shows each depth and rank, and picks out the route to a berth" {
  play(() => {
    port = small_port()
    _ = (port.report("South Reach"), port.doubt("North Reach", 10.0))
    tab = port.pilot.open_tab("/")
    expect tab.texts(css(".stretch text"))
      == ["Dock Cut", "9.0", "North Reach", "10.0", "1", "South Reach", "14.0", "2", "Bar", "13.0"]

    expect tab.texts(css(".berth text"))
      == ["Ore Quay", "10.0 m", "Dry Dock", "9.0 m", "Oil Jetty", "13.0 m"]
    expect tab.texts(css("g.reduced .depth")) == ["10.0 m", "10.0"]
    expect tab.texts(css("g.unassessed .depth")) == ["13.0 m", "14.0"]

    // Dock Cut is in the third column and the second row, and North Reach is half a row above it.
    expect tab.attribute(css(".bend:first-of-type"), "d") == "M 452 46 C 470 46 470 64 488 64"

    tab.hover(css(".berth text", text: "Ore Quay"))
    expect tab.texts(css("g.dim .depth")) == ["9.0 m", "13.0 m", "9.0", "14.0"]
    tab.click(css(".berth text", text: "Ore Quay"))
    expect tab.texts(css("h1")) == ["Ore Quay"]
  })
}

test "a trip to two shoals can win back more than the sum of each" {
  play(() => {
    port = small_port()
    _ = (port.doubt("Bar", 10.0), port.doubt("South Reach", 11.5))
    tab = port.pilot.open_tab("/")
    expect tab.texts(css(".shoal dd")) == ["2 berths", "3.5 m", "0 berths", "0.0 m"]
    tab.click("Survey South Reach")
    expect tab.is_visible("No berth would be any deeper.")
    tab.click("Survey Bar")
    expect tab.is_visible("Up to 5.0 m over 2 berths")
    expect tab.texts(css(".planner li")) == ["Ore Quay 10.0 → 12.0 m", "Oil Jetty 10.0 → 13.0 m"]
    tab.click("Survey South Reach")
    expect tab.is_visible("Up to 3.5 m over 2 berths")
  })
}

test "a large port's map goes below the ranking, with its long names whole" {
  play(() => {
    port = small_port()
    tab = port.pilot.open_tab("/")
    expect tab.count(css("figure + h2")) == 1
    for i in 0..12 { port.add_berth("Bar", "{i} Woodchip Terminal East") }

    wait(5s)
    expect tab.count(css("figure")) == 1 and tab.count(css(".requests + figure")) == 1
    expect tab.texts(css(".berth text"))[0] == "0 Woodchip Terminal East"
    expect tab.title() == "Which Shoal to Survey First"
  })
}

test "a desk that has lost the server says so, and then catches up" {
  play(() => {
    port = small_port()
    tab = port.pilot.open_tab("/")
    tab.set_network(:offline)
    _ = port.doubt("Bar", 8.0)
    wait(2m)
    expect tab.has_text(css("body"), "brought up to date")
    tab.set_network(:ok)
    wait(2m)
    expect tab.texts(css(".berth .depth")) == ["8.0 m", "8.0 m", "8.0 m"]
  })
}
