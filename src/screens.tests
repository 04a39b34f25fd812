// Tests that go through every screen.
import calls { Seen }
import test_tabs { css }
import unicode
import server/scenarios
import server/scenarios { TestClient }
import ../share/chart { Berth, PlaceName }
import ../share/ship_calls { CallDetails }
import ./account { signed_in }
import ./main { play, play_in_zone }
import ./reports
import ./ships
import ./tab_steps { fill_in_survey, tab_in }
import ./test_port { TestPort, sample_port, small_port }

with scenarios, test_tabs

// Every screen that a surveyor can open, for this berth and the stretch that it lies on, which has
// to have been surveyed.
fn screens_about(port: TestPort, berth_name: Str) -> List<Text> {
  berth = port.berth(berth_name)
  stretch = berth.route[berth.route.size - 1]
  (stretch_id, survey_id) = (stretch.id, port.last_survey(stretch.name))
  [
    "/", "/berths", "/berths/{berth.id}", "/reports", "/reports/closed", "/reports/new", "/channel",
    "/channel/{stretch_id}", "/survey/{stretch_id}", "/void/{survey_id}", "/log", "/account",
    "/ships", "/ships/ended",
  ]
}

// A call at this berth, by a ship with the widest name.
fn widest_call(port: TestPort, berth: Str) -> CallDetails {
  port.call("W".repeat(40), berth, 10h, 9.8)
}

// Leaves one call expected at this berth, and one cancelled.
fn add_calls(port: TestPort, berth: Str) {
  call = widest_call(port, berth)
  (_, id) = (port.add(call), port.add(call))
  port.office.send(Server.ships.cancel(id, Seen.of(call)))
}

test "every screen fits a phone" {
  set_time_limit(2m)
  play(() => {
    port = sample_port()
    _ = port.survey("Mill Reach", 10.5, ago: 100h)
    add_calls(port, "Timber Wharf")
    tab = port.surveyor.open_tab("/")
    tab.resize(360, 740)
    for path in screens_about(port, "Timber Wharf") {
      tab.visit(path)
      expect tab.is_visible(css(".shell > main")) and not tab.overflows_horizontally(css("html"))
    }
  })
}

test "on a phone, a long word in a name is whole and covers no figure" {
  set_time_limit(2m)
  play(() => {
    port = sample_port()
    port.rename_stretch("Heron Bend", "Norderelbfahrwasser")
    tab = port.pilot.open_tab("/")
    tab.resize(390, 800)
    expect tab.texts(css(".stats dd"))[..2] == ["Norderelbfahrwasser", "6 of 9"]
    boxes = tab.bounding_boxes(css(".stats dd"))
    expect not tab.overflows_horizontally(css(".stats dd")) and not boxes[0].overlaps(boxes[1])
    expect boxes[0].height == boxes[1].height  // It's on one line.

    tab.visit("/berths/{port.berth("Grain Terminal").id}")
    expect tab.texts(css(".stats dd")).has("Norderelbfahrwasser")
    expect not tab.overflows_horizontally(css("html, .stats dd"))
  })
}

// Text that's wider than its box is either cut off or drawn over its neighbor. These are the boxes
// that hold text, and those that could scroll it out of sight. The map has its own tests.
const boxed_text =
  "html, h1, h2, h3, p, dd, li, td, label, dialog, [popover], .data-table, .tree, .tree-text"

test "no screen cuts off a name, or draws it over anything else" {
  set_time_limit(4m)
  (pattern, width) =
    each(("W", 390), ("W", 769), ("W", 800), ("W", 1280), ("港", 360), ("Wide name ", 360))
  name =
    PlaceName.of(unicode.first_graphemes(pattern.repeat(40), 40)) else panic("that's the limit")
  play(() => {
    port = sample_port()
    (sam, bend) = (copy port.surveyor, port.stretch_id("Heron Bend"))
    _ = port.survey("Heron Bend", 10.2, ago: 100h)
    _ = port.pilot.send(Server.reports.file(bend, :just_now, 9.0, "Mud"))
    sam.send(port.moving(port.reports_on("Heron Bend")[1], "Mill Reach"))
    port.rename_stretch("Heron Bend", name)
    port.rename_berth("Grain Terminal", name)
    add_calls(port, name)
    _ = port.add(port.call(name, name, 5h, 9.5))

    tab = sam.open_tab("/log")
    tab.resize(width, 800)
    var cramped = List<Text>()
    for path in screens_about(port, name) {
      tab.visit(path)
      if path == "/" { tab.click("Survey {name.trim()}") }
      if path.starts_with("/survey") { fill_in_survey(tab, "12", at: "2027-03-01T08:30") }

      if tab.overflows_horizontally(css(boxed_text)) { cramped.push(path) }
    }

    for (path, button) in [
      ("/berths", "Filter by Shallowest point"),
      ("/ships", css(".call:first-child button", text: "Mark arrived")),
      ("/channel/{bend}", css(".report:first-child button", text: "Move")),
    ] {
      tab.visit(path)
      tab.click(button)
      if tab.overflows_horizontally(css(boxed_text)) { cramped.push(button) }
    }

    expect cramped == []
  })
}

test "the bar fits every width, even with an admin's links" {
  play(() => {
    tab = signed_in("admin").open_tab("/ships")
    for width in [360, 767, 768, 844, 1023, 1024] {
      tab.resize(width, 740)
      expect tab.is_visible("People") and not tab.overflows_horizontally(css("html"))
    }
  })
}

test "no screen gives a berth's depth without warning of a report that isn't counted yet" {
  set_time_limit(2m)
  play(() => {
    port = small_port()
    _ = port.survey("Dock Cut", 9.0)
    _ = port.report(each("Bar", "Dock Cut"))
    _ = port.add(widest_call(port, "Dry Dock"))
    tab = port.surveyor.open_tab("/")
    unwarned = screens_about(port, "Dry Dock").filter(path => {
      tab.visit(path)

      // The log names berths too, but gives no depth for them.
      tab.has_text(css("main"), "Dry Dock")
        and path != "/log"
        and not tab.is_visible(css(".badge", text: "Report not counted yet"))
        and not tab.has_text(css("main"), "there may be less water than is shown here")
    })

    expect unwarned == []
  })
}

// The ship is Clear, and each preview would make it Too deep.
test "every screen warns once it has lost the server, and none says Clear" {
  set_time_limit(3m)
  play(() => {
    port = small_port()
    _ = (port.survey("North Reach", 9.0, ago: 2h), port.survey("North Reach", 12.0))
    _ = port.add(widest_call(port, "Ore Quay"))
    (tab, paths) = (port.surveyor.open_tab("/log"), screens_about(port, "Ore Quay"))
    var saying_clear = 0
    for path in paths {
      tab.visit(path)
      if path.starts_with("/survey") { fill_in_survey(tab, "9", at: "2027-03-01T08:30") }

      was_clear = tab.has_text(css("main"), "Clear")
      if was_clear { saying_clear += 1 }
      tab.set_network(:offline)
      scenarios.wait(2m)
      expect not tab.has_text(css("main"), "Clear") and not tab.has_text(css("main"), "To spare")
      expect tab.has_text(css("main"), "Not known") == was_clear
      expect tab.is_visible(css(".out-of-date"))
      tab.set_network(:ok)
    }

    expect saying_clear == 4
  })
}

// The survey was on another day in the port than it was on either device, or in UTC.
test "every screen gives its times in the port's zone, whatever the device's is" {
  set_time_limit(2m)
  device = each("Pacific/Pago_Pago", "Europe/Berlin")
  play_in_zone("Asia/Kathmandu", () => {
    port = small_port()
    _ = port.report("Dock Cut", ago: 30h)
    _ = (port.survey("Dock Cut", 9.0, ago: 12h), port.report("Dock Cut", ago: 150m))
    add_calls(port, "Dry Dock")
    (local, abroad) = (tab_in("Asia/Kathmandu", "sam"), tab_in(device, "sam"))
    for path in screens_about(port, "Dry Dock") {
      local.visit(path)
      abroad.visit(path)
      expect abroad.texts(css("main")) == local.texts(css("main"))

      // This is what's shown on pointing at "2 hours ago".
      if abroad.count(css("time")) > 0 {
        noticed = if path == "/reports/closed" {
          "Feb 28, 2027, 8:45 AM"
        } else {
          "Mar 1, 2027, 12:15 PM"
        }

        expect abroad.attribute(css("time"), "title") == noticed
      }

      if abroad.count(css("[type=datetime-local]")) > 0 {
        expect abroad.has_text(css(".field:has([type=datetime-local])"), "Asia/Kathmandu")
      }
    }

    abroad.visit("/channel/{port.stretch_id("Dock Cut")}")
    expect abroad.texts(css(".stats dd"))[2] == "Mar 1, 2027"
  })
}

test "no screen breaks when someone clicks and types at random" {
  set_time_limit(2m)
  play(() => {
    port = sample_port()
    add_calls(port, "Timber Wharf")
    each(copy port.pilot, copy port.surveyor).open_tab("/").run_random_steps(40)
  })
}
