// The names on the desk's map, as a real browser lays them out.
import test_tabs { BoundingBox, css }
import server/scenarios
import ../share/chart { PlaceName }
import ./berths
import ./channel
import ./main { play }
import ./small_port { bar_and_quay }

with scenarios, test_tabs

test "places whose names begin alike each have their whole name, beside their depth" {
  play(() => {
    port = bar_and_quay()
    east =
      port.office.send(Server.channel.add_stretch(port.bar, "Northern Approach Channel East", 9.0))
    west =
      port.office.send(Server.channel.add_stretch(port.bar, "Northern Approach Channel West", 11.0))
    _ = port.office.send(Server.berths.add(east, "Container Terminal 1"))
    _ = port.office.send(Server.berths.add(west, "Container Terminal 2"))
    tab = port.pilot.open_tab("/")
    expect tab.texts(css(".berth text"))
      == ["Quay", "12.0 m", "Container Terminal 1", "9.0 m", "Container Terminal 2", "11.0 m"]
    expect tab.texts(css(".stretch text")) == [
      "Northern Approach Channel East",
      "9.0",
      "Northern Approach Channel West",
      "11.0",
      "Bar",
      "12.0",
    ]
  })
}

// Each name repeats one of these. They're narrow and wide, with spaces and without.
const patterns: List<Text> = [
  "Northern Approach Channel ",
  "W",
  "m",
  "@%",
  "WWWWWWW ",
  "il ",
  "DOCK NO 8 ",
  "Щ",
  "港",
  "🚢",
  "﷽",
]

test "whatever the names, each is whole and on the map, and touches nothing else" {
  set_time_limit(2m)
  length = each(9, 17, 40)
  names = patterns.map(pattern => name_of(pattern, length))
  play(() => {
    port = bar_and_quay()
    var ids: List<Text> = [copy port.bar]
    for i, name in names {
      id = port.office.send(Server.channel.add_stretch(ids[i / 2], name, 10.8))
      _ = (port.office.send(Server.berths.add(id, name)), port.report(id))
      ids.push(id)
    }

    tab = port.pilot.open_tab("/")
    shown = tab.texts(css("figure a text"))
    for name in names { expect shown.count(text => text == name.trim()) == 2 }

    frame = tab.bounding_box(css("svg:has(.sea)"))
    (labels, boxes) =
      (tab.bounding_boxes(css("figure a text")), tab.bounding_boxes(css(".stretch rect")))
    expect labels.all(label => is_inside(label, frame))
    expect are_apart(labels) and are_apart(boxes + tab.bounding_boxes(css(".berth text")))
    for i, label in tab.bounding_boxes(css(".stretch rect + text")) {
      expect is_inside(label, boxes[i])
    }
  })
}

fn name_of(pattern: Str, length: Int) -> PlaceName {
  var name = ""
  for char in pattern.repeat(length).chars {
    if name.char_count() < length { name.push_char(char) }
  }

  PlaceName.of(name) else panic("that's short enough")
}

fn is_inside(inner: BoundingBox, outer: BoundingBox) -> Bool {
  outer.x <= inner.x
    and outer.y <= inner.y
    and inner.x + inner.width <= outer.x + outer.width
    and inner.y + inner.height <= outer.y + outer.height
}

fn are_apart(boxes: [BoundingBox]) -> Bool {
  for i, box in boxes {
    if boxes[..i].any(other => box.overlaps(other)) { return false }
  }

  true
}
