import test_tabs { css }
import server/scenarios { anonymous }
import ./main { play }
import ./people { invited }
import ./port
import ./test_port { small_port }

with scenarios

test "the office lists a stretch from the sea, and one that leads on from it" with test_tabs {
  play(() => {
    (office, _) = invited("olga", :office)
    tab = office.open_tab("/channel")
    expect tab.is_visible("The survey office hasn't listed any stretches yet.")
    for (name, parent, depth) in [("Bar", "The open sea", "12"), ("Reach", "Bar", "10.5")] {
      tab.click("New stretch")
      tab.type("Name", name)
      tab.type("Leads on from", parent)
      tab.type("Listed depth (m)", depth)
      tab.click("Add stretch")
    }

    expect tab.texts(css("[role=treeitem][aria-level='1']")) == ["Bar 12.0 m"]
    expect tab.texts(css("[role=treeitem][aria-level='2']")) == ["Reach 10.5 m"]
  })
}

test "a stretch needs a name of its own, and a parent that exists" {
  play(() => {
    (office, _) = invited("olga", :office)
    _ = office.send(Server.channel.add_stretch(none, "Bar", 12.0))
    expect office.send(Server.channel.add_stretch(none, " BAR", 9.0)) fails e
      and e.message == "There's already a stretch called Bar."
    expect office.send(Server.channel.add_stretch("gone", "Cut", 9.0)) fails e
      and e.message == "That stretch isn't in the channel any more."
  })
}

test "a pilot can't add a stretch, and a visitor can't see one" with test_tabs {
  play(() => {
    (pilot, _) = invited("pia")
    expect not pilot.open_tab("/channel").is_visible("New stretch")
    expect pilot.send(Server.channel.add_stretch(none, "Bar", 12.0)) fails e
      and e.message == "Only the survey office can change the channel."
    expect anonymous().send(Server.port.chart()) fails e and e.kind is :signed_out
  })
}

test "a stretch's page has its own figures and reports, and the berths beyond it" with test_tabs {
  play(() => {
    port = small_port()
    _ = port.survey("North Reach", 12.2, ago: 48h)
    _ = (port.doubt("North Reach", 10.0), port.doubt("Dock Cut", 8.0))
    tab = port.pilot.open_tab("/channel")
    expect tab.texts(css("[role=treeitem]:has(.reduced)"))
      == ["North Reach 10.0 m", "Dock Cut 8.0 m"]
    tab.click(css("[role=treeitem]", text: "North Reach 10.0 m"))
    expect tab.is_visible("Leads on from Bar") and not tab.is_visible("Enter survey")
    expect tab.texts(css(".stats dd")) == ["10.0 m", "12.2 m", "Feb 27, 2027"]
    expect tab.texts(css(".report h3")) == ["North Reach"]
    expect tab.texts(css(".berths-beyond li"))
      == ["Ore Quay Down 2.2 m 10.0 m", "Dry Dock Down 1.0 m 8.0 m"]
  })
}
