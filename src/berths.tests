import test_tabs { css, role }
import server/scenarios
import ./main { play }
import ./test_port { sample_port, small_port }

with scenarios

test "each berth is listed with the shallowest point on its own route" with test_tabs {
  play(() => {
    tab = small_port().pilot.open_tab("/berths")
    expect tab.texts(css("tbody tr")) == [
      "Dry Dock 9.0 m 9.0 m Dock Cut As listed",
      "Oil Jetty 13.0 m 13.0 m Bar As listed",
      "Ore Quay 12.0 m 12.0 m North Reach As listed",
    ]
  })
}

test "the office adds a berth, but not under a name that's taken" with test_tabs {
  play(() => {
    port = small_port()
    tab = port.office.open_tab("/berths")
    tab.click("New berth")
    tab.type("Name", "ore quay")
    tab.type("Lies on", "Dock Cut")
    tab.click("Add berth")
    expect tab.is_visible("There's already a berth called Ore Quay.")
    tab.type("Name", "Slipway")
    tab.click("Add berth")
    expect port.chart().berths[3].route.map(it => it.name) == ["Bar", "North Reach", "Dock Cut"]
  })
}

test "a doubled space doesn't get a second berth listed under the same name" with test_tabs {
  play(() => {
    tab = small_port().office.open_tab("/berths")
    tab.click("New berth")
    tab.type("Name", "Dry  Dock")
    tab.type("Lies on", "Bar")
    tab.click("Add berth")
    expect tab.texts(css("tbody a")) == ["Dry Dock", "Oil Jetty", "Ore Quay"]
    expect tab.is_visible("There's already a berth called Dry Dock.")
  })
}

test "a pilot can't add a berth, and nobody can add one off the channel" with test_tabs {
  play(() => {
    port = small_port()
    expect not port.pilot.open_tab("/berths").is_visible("New berth")
    expect port.pilot.send(Server.berths.add(port.stretch_id("Bar"), "Pier")) fails e
      and e.kind is :forbidden
    expect port.office.send(Server.berths.add("gone", "Pier")) fails e and e.kind is :not_found
  })
}

test "a pilot narrows the list to the berths that have the water a ship needs" with test_tabs {
  play(() => {
    port = small_port()
    _ = port.doubt("South Reach", 11.9)
    tab = port.pilot.open_tab("/berths")
    tab.type("Depth needed (m)", "12")
    expect tab.texts(css("tbody a")) == ["Ore Quay"]
    tab.type("Depth needed (m)", "12.1")
    expect tab.is_visible("No berth has that much water.")
    tab.type("Depth needed (m)", each("11.95", "11,95"))
    expect tab.texts(css("tbody a")) == ["Ore Quay"]
    tab.type("Depth needed (m)", "12 m")
    expect tab.is_visible("Enter the depth needed as a number, such as 9.85.")
  })
}

test "a berth's page draws its route to scale, with the reports on that route alone"
    with test_tabs {
  play(() => {
    port = small_port()
    _ = (port.doubt("North Reach", 7.0), port.doubt("South Reach", 5.0))
    tab = port.pilot.open_tab("/berths")
    tab.click("Dry Dock")
    expect tab.texts(css(".stats dd")) == ["7.0 m", "North Reach", "9.0 m"]
    expect tab.texts(css(".profile li"))
      == ["13.0 m Bar", "7.0 m North Reach listed 12.0 m Shallowest", "9.0 m Dock Cut"]
    expect tab.texts(css(".report h3")) == ["North Reach"]

    // The picture is 14 m tall, which is a meter more than the bar.
    for (part, share) in [
      (".shallowest .water", "50%"), (".doubtful", "35.7%"), (".profile ol", "50%"),
    ] {
      expect (tab.attribute(css(part), "style") else "").contains(share)
    }
  })
}

test "sorting by status goes by how much depth each berth has lost" with test_tabs {
  play(() => {
    port = small_port()
    _ = (port.doubt("South Reach", 10.0), port.doubt("Dock Cut", 8.5))
    tab = port.pilot.open_tab("/berths")
    tab.click(css("th button", text: "Status"))
    expect tab.texts(css("tbody a")) == ["Ore Quay", "Dry Dock", "Oil Jetty"]
  })
}

test "with every column turned off, a berth still has its usable depth and its warning"
    with test_tabs {
  play(() => {
    tab = sample_port().pilot.open_tab("/berths")
    tab.type("Depth needed (m)", "8.4")
    tab.click("Columns")
    for column in ["Usable depth", "As listed", "Shallowest point", "Status"] {
      tab.click(role(:checkbox, column))
    }

    rows = tab.texts(css("tbody tr"))
    expect rows.size == 7
    expect rows[3] == "Ferry Slip Usable 8.5 m Report not counted yet"
    expect rows[4] == "Grain Terminal Usable 9.8 m Down 1.7 m"
  })
}

// This finds the choices on the screen, so it also tries any column that's added later.
test "no choice of columns hides a shown berth's usable depth or its warning" with test_tabs {
  set_time_limit(2m)
  play(() => {
    port = sample_port()
    (tab, berths) = (port.pilot.open_tab("/berths"), port.chart().berths.sorted_by(it => it.name))
    tab.click("Columns")
    choices = tab.texts(css("main label:has([type=checkbox])"))
    expect choices.size >= 4

    // Each step turns one on or off, in an order that comes to every set of them.
    for step in 1..1 << choices.size {
      tab.click(role(:checkbox, choices[step.trailing_zeros()]))
      rows = tab.texts(css("tbody tr"))
      expect rows.size == berths.size
      for i, berth in berths {
        expect rows[i].starts_with(berth.name) and rows[i].contains(" {berth.depth} m")
        expect rows[i].contains("Report not counted yet") == (berth.unassessed() > 0)
        expect rows[i].contains("Down") == berth.route.all(it => it.listed > berth.depth)
      }
    }
  })
}
