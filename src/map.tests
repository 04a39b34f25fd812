// The names on the desk's map, as a real browser lays them out.
import test_tabs { css }
import server/scenarios
import ./berths
import ./channel
import ./main { play }
import ./small_port { bar_and_quay }

with scenarios, test_tabs

test "places whose names begin alike each have their whole name, beside their depth" {
  play(() => {
    port = bar_and_quay()
    east =
      port.office.send(Server.channel.add_stretch(port.bar, "Northern Approach Channel East", 9.0))
    west =
      port.office.send(Server.channel.add_stretch(port.bar, "Northern Approach Channel West", 11.0))
    _ = port.office.send(Server.berths.add(east, "Container Terminal 1"))
    _ = port.office.send(Server.berths.add(west, "Container Terminal 2"))
    tab = port.pilot.open_tab("/")
    expect tab.texts(css(".berth text"))
      == ["Quay", "12.0 m", "Container Terminal 1", "9.0 m", "Container Terminal 2", "11.0 m"]
    expect tab.texts(css(".stretch text")) == [
      "Northern Approach Channel East",
      "9.0",
      "Northern Approach Channel West",
      "11.0",
      "Bar",
      "12.0",
    ]
  })
}
