// The names on the desk's map, as a real browser lays them out.
import calls { Seen }
import test_tabs { BoundingBox, BrowserTab, css, open_blank_tab }
import server/scenarios
import ../share/chart { PlaceName }
import ./main { play }
import ./ships
import ./tab_steps { sign_in_by_form }
import ./test_port { bar_and_quay, sample_port, small_port }

with scenarios, test_tabs

test "places whose names begin alike each have their whole name, beside their depth" {
  play(() => {
    port = bar_and_quay()
    port.add_stretch("Bar", "Northern Approach Channel East", 9.0)
    port.add_stretch("Bar", "Northern Approach Channel West", 11.0)
    port.add_berth("Northern Approach Channel East", "Container Terminal 1")
    port.add_berth("Northern Approach Channel West", "Container Terminal 2")
    tab = port.pilot.open_tab("/")
    expect tab.texts(css(".berth text"))
      == ["Quay", "12.0 m", "Container Terminal 1", "9.0 m", "Container Terminal 2", "11.0 m"]
    expect tab.texts(css(".stretch text")) == [
      "Northern Approach Channel East",
      "9.0",
      "Northern Approach Channel West",
      "11.0",
      "Bar",
      "12.0",
    ]
  })
}

// Each name repeats one of these. They're narrow and wide, with spaces and without.
const patterns: List<Text> = [
  "Northern Approach Channel ",
  "W",
  "m",
  "@%",
  "WWWWWWW ",
  "il ",
  "DOCK NO 8 ",
  "Щ",
  "港",
  "⸻",
  "ﷺ",
]

test "whatever the names, each is whole and on the map, and touches nothing else" {
  set_time_limit(2m)
  length = each(9, 17, 40)
  names = patterns.map(pattern => name_of(pattern, length))
  play(() => {
    port = bar_and_quay()
    var parents: List<Text> = ["Bar"]
    for i, name in names {
      port.add_stretch(parents[i / 2], name, 10.8)
      port.add_berth(name, name)
      _ = port.report(name)
      parents.push(name)
    }

    tab = port.pilot.open_tab("/")
    shown = tab.texts(css("figure a text"))
    for name in names { expect shown.count(text => text == name.trim()) == 2 }

    frame = tab.bounding_box(css("svg:has(.sea)"))
    (labels, boxes) =
      (tab.bounding_boxes(css("figure a text")), tab.bounding_boxes(css(".stretch rect")))
    expect labels.all(label => is_inside(label, frame))
    expect are_apart(labels) and are_apart(boxes + tab.bounding_boxes(css(".berth text")))
    for i, label in tab.bounding_boxes(css(".stretch rect + text")) {
      expect is_inside(label, boxes[i])
    }
  })
}

test "on a phone, the map opens with names that can be read, and pans to every berth" {
  set_time_limit(2m)
  cases: [(Int, Int, Int)] = [(390, 844, 0), (844, 390, 0), (390, 844, 30)]
  (width, height, more_berths) = each(cases)
  play(() => {
    port = sample_port()
    _ = (port.add(port.maren()), port.add(port.birk()), port.add(port.tern()))
    for i in 0..more_berths { port.add_berth("Dock Cut", "Pontoon {i}") }
    tab = phone_at("/ships", width, height)
    expect tab.texts(css(".verdict")) == ["Held", "Unconfirmed", "Held"]
    expect not tab.overflows_horizontally(css("html"))

    tab.click("Desk")
    expect name_size(tab) >= 11.0 and not tab.overflows_horizontally(css("html"))
    tab.scroll_by(css("html"), 0.0, tab.bounding_box(map_frame).y - 100.0)
    for i in 0..9 + more_berths { expect pans_to(tab, i) }
    expect name_size(tab) >= 11.0 and tab.address() == "/"
  })
}

test "on a phone, the map opens with all of the stretch to survey first in view" {
  set_time_limit(2m)
  cases: [(Int, Int, Int)] = [(390, 844, 0), (844, 390, 0), (390, 844, 30)]
  (width, height, more_berths) = each(cases)
  play(() => {
    port = sample_port()
    for i in 0..more_berths { port.add_berth("Dock Cut", "Pontoon {i}") }
    tab = phone_at("/", width, height)
    expect shows(tab, "Heron Bend") and name_size(tab) >= 11.0

    // Each ship is due before the last. Their stretches are in the middle, at the top and at the
    // bottom.
    port.assess("Town Channel", 6.9)
    vega = port.call("Vega", "Oil Jetty", 36h, 14.3)
    for (call, first) in [
      (port.maren(), "Container Basin"),
      (vega, "Outer Bar"),
      (port.tern(), "Town Channel"),
    ] {
      _ = port.add(call)
      tab.reload()
      expect shows(tab, first) and name_size(tab) >= 11.0
    }
  })
}

test "on a phone, the map opens at the sea if nothing is in doubt, and a report doesn't move it" {
  play(() => {
    port = small_port()
    tab = phone_at("/", 390, 844)
    sea = corner(tab)
    expect sea.0 == 0.0 and name_size(tab) >= 11.0
    _ = port.doubt("Dock Cut", 8.0)
    scenarios.wait(5s)
    expect tab.texts(css(".shoal h3")) == ["Dock Cut"] and corner(tab) == sea
  })
}

test "once the map is open, only the person pans it" {
  set_time_limit(2m)
  play(() => {
    port = sample_port()
    maren = port.maren()
    id = port.add(maren)
    tab = phone_at("/", 390, 844)
    tab.scroll_by(css("html"), 0.0, tab.bounding_box(map_frame).y - 100.0)
    if each(false, true) { expect pans_to(tab, 0) }
    place = corner(tab)
    port.office.send(Server.ships.cancel(id, Seen.of(maren)))
    scenarios.wait(5s)
    expect tab.texts(css(".shoal h3"))[0] == "Heron Bend" and corner(tab) == place

    // This makes the drawing larger.
    port.add_berth("Dock Cut", "W".repeat(40))
    scenarios.wait(5s)
    expect corner(tab) == place
  })
}

test "turning a phone keeps what the map shows, and a window that's widened shows it whole" {
  play(() => {
    port = sample_port()
    tab = phone_at("/", 390, 844)
    _ = port.add(port.call("Vega", "Oil Jetty", 36h, 14.3))
    scenarios.wait(5s)
    for (width, height) in [(844, 390), (390, 844)] {
      tab.resize(width, height)
      expect shows(tab, "Heron Bend") and name_size(tab) >= 11.0
    }

    tab.resize(1280, 800)
    expect tab.bounding_boxes(css("figure a"))
      .all(mark => is_inside(mark, tab.bounding_box(map_frame)))
  })
}

test "on a wide screen, the map opens whole" {
  play(() => {
    tab = sample_port().pilot.open_tab("/")
    frame = tab.bounding_box(map_frame)
    expect tab.bounding_boxes(css("figure a")).all(mark => is_inside(mark, frame))
    expect name_size(tab) >= 13.0
  })
}

const map_frame = css(".zoomable-frame")

// Signs the pilot in, on a touch screen of this size.
fn phone_at(path: Str, width: Int, height: Int) -> BrowserTab {
  tab = open_blank_tab(browser: "phone")
  tab.add_touch_screen()
  tab.resize(width, height)
  tab.visit(path)
  sign_in_by_form(tab, "pia", "a-password")
  tab
}

fn shows(tab: BrowserTab, stretch: Str) -> Bool {
  mark = tab.bounding_box(css(".stretch a[aria-label^='{stretch},']"))
  is_inside(mark, tab.bounding_box(map_frame))
}

// Where the drawing's corner is, in whole pixels from the frame's.
fn corner(tab: BrowserTab) -> (F64, F64) {
  (sea, frame) = (tab.bounding_box(css(".sea")), tab.bounding_box(map_frame))
  ((sea.x - frame.x).round(), (sea.y - frame.y).round())
}

// In pixels. The names are 13 of the drawing's units in size, and the sea is 44 of them wide.
fn name_size(tab: BrowserTab) -> F64 { 13.0 * tab.bounding_box(css(".sea")).width / 44.0 }

// Drags the map with a finger until all of that berth's name and depth show, or gives up.
fn pans_to(tab: BrowserTab, berth: Int) -> Bool {
  for _ in 0..12 {
    (frame, mark) = (tab.bounding_box(map_frame), tab.bounding_boxes(css(".berth a"))[berth])
    if is_inside(mark, frame) { return true }
    (x, y) = (frame.width / 2.0, frame.height / 2.0)
    across = frame.x + x - mark.x - mark.width / 2.0
    down = frame.y + y - mark.y - mark.height / 2.0
    tab.finger_down(map_frame, x, y)
    tab.finger_move(map_frame, x + across.clamp(-x, x), y + down.clamp(-y, y))
    scenarios.wait(500ms)  // So that it isn't flung.
    tab.finger_up()
  }

  false
}

fn name_of(pattern: Str, length: Int) -> PlaceName {
  var name = ""
  for char in pattern.repeat(length).chars {
    if name.char_count() < length { name.push_char(char) }
  }

  PlaceName.of(name) else panic("that's short enough")
}

fn is_inside(inner: BoundingBox, outer: BoundingBox) -> Bool {
  outer.x <= inner.x
    and outer.y <= inner.y
    and inner.x + inner.width <= outer.x + outer.width
    and inner.y + inner.height <= outer.y + outer.height
}

fn are_apart(boxes: [BoundingBox]) -> Bool {
  for i, box in boxes {
    if boxes[..i].any(other => box.overlaps(other)) { return false }
  }

  true
}
