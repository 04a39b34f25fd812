// Adding, changing and ending calls through the page.
import test_tabs { BrowserTab, css }
import server/scenarios
import server/scenarios { anonymous, wait }
import ../share/ship_calls { CallDetails }
import ./main { play, play_in_zone }
import ./tab_steps { tab_in }
import ./test_port { sample_port }

with scenarios, test_tabs

fn fill_in_maren(tab: BrowserTab, due_at: Str = "2027-03-03T09:00") {
  tab.click("New call")
  tab.type("Ship", "Maren")
  tab.type("Berth", "Container North")
  tab.type("When is it due?", due_at)
  tab.type("Draft (m)", "12")
}

test "the office adds a call, with the clearance that's offered and a blank tide, and changes it" {
  play(() => {
    port = sample_port()
    tab = port.office.open_tab("/ships")
    fill_in_maren(tab)
    expect tab.value("Clearance under the keel (m)") == "0.5"
      and tab.value("Tide to count on (m)") == ""
    tab.click("Add call")
    expect tab.texts(css(".call small")) == ["Draft 12.0 m · clearance 0.5 m · tide 0.0 m"]

    tab.click("Change Maren's call")
    tab.type("Berth", "Oil Jetty")
    tab.type("When is it due?", "2027-02-28T23:15")
    tab.type("Tide to count on (m)", each("-0.5", "−0.5"))
    tab.click("Save")
    expect tab.texts(css(".call :is(.due, dd)"))
      == ["Oil Jetty, due Feb 28, 2027, 11:15 PM Overdue", "13.0 m", "1.6 m"]
    tab.visit("/log")
    expect tab.texts(css(".log p + small"))[..2]
      == ["Due Feb 28, 2027, 11:15 PM", "Due Mar 3, 2027, 9:00 AM"]
  })
}

test "a call with a figure, a name or a time that doesn't fit is refused at its field" {
  play(() => {
    port = sample_port()
    tab = port.office.open_tab("/ships")
    fill_in_maren(tab)
    slips: [(Str, Str, Str)] = [
      ("Draft (m)", "0.0", "from 0.1 to 30.0"),
      ("Draft (m)", "30.1", "from 0.1 to 30.0"),
      ("Draft (m)", "9.85", "decimal"),
      ("Clearance under the keel (m)", "-0.1", "from 0.0 to 9.9"),
      ("Clearance under the keel (m)", "10", "from 0.0 to 9.9"),
      ("Tide to count on (m)", "-5.1", "from -5.0 to 20.0"),
      ("Tide to count on (m)", "20.1", "from -5.0 to 20.0"),
      ("Ship", " \u{a0}", "up to 40 characters"),
      ("Ship", "\u{200b}", "up to 40 characters"),
      ("Ship", "A name that has forty-one characters in it", "up to 40 characters"),
      ("When is it due?", "2029-03-01T09:00", "over a year from now"),
    ]
    for (field, slip, why) in slips {
      fitting = tab.value(field)
      tab.type(field, slip)
      tab.click("Add call")
      expect tab.has_text(css(".field-error"), why) and port.expected() == []
      tab.type(field, fitting)
    }

    tab.click("Add call")
    expect port.expected().size == 1
  })
}

test "a visitor sees no calls, and a pilot can only mark one arrived" {
  play(() => {
    port = sample_port()
    _ = port.add(port.maren())
    expect not anonymous().open_tab("/ships").received_text().contains("Maren")
    tab = port.pilot.open_tab("/ships")
    expect tab.texts(css("main button")) == ["Mark arrived"]
    for step in ["Mark Maren arrived", "Mark it arrived", "Arrived or cancelled"] {
      tab.click(step)
    }

    expect tab.texts(css(".call .row")) == ["Maren Arrived"] and tab.count(css("main button")) == 0
  })
}

test "the office cancels a call from its berth's page" {
  play(() => {
    port = sample_port()
    _ = port.add(port.maren())
    tab = port.office.open_tab("/berths/{port.maren().berth_id}")
    for step in ["Cancel Maren's call", "Keep it"] { tab.click(step) }
    expect port.expected().size == 1
    for step in ["Cancel Maren's call", "Cancel the call"] { tab.click(step) }
    expect tab.is_visible("No ship is expected here.")
    expect port.log()[0] == "olga cancelled Maren's call at Container North"
  })
}

test "of two people who give a call different drafts, the second is refused" {
  play(() => {
    port = sample_port()
    maren = port.maren()
    _ = port.add(maren)
    (first, second) = (port.office.open_tab("/ships"), port.surveyor.open_tab("/ships"))
    for tab in [first, second] { tab.click("Change Maren's call") }
    first.type("Draft (m)", "11.0")
    second.type("Draft (m)", "11.5")

    // The second page has had the first's change when it's pressed, or else its request is late.
    if each(true, false) {
      first.click("Save")
      wait(5s)
      second.click("Save")
    } else {
      second.set_network(:late_request(5s))
      second.click("Save")
      first.click("Save")
    }

    wait(30s)
    expect second.has_text(css("dialog"), "changed")
    expect port.expected()[0].details == CallDetails { ..maren, draft: 11.0 }
    expect port.log()[0].starts_with("olga changed")
      and port.log()[1].starts_with("olga added a call")

    // It takes more than pressing again to overrule the first.
    second.click("Save")
    expect port.expected()[0].details.draft == 11.0
    for step in ["Keep mine", "Save"] { second.click(step) }
    expect port.expected()[0].details.draft == 11.5
  })
}

test "a call whose reply is lost is added once" {
  play(() => {
    port = sample_port()
    tab = port.office.open_tab("/ships")
    fill_in_maren(tab)
    tab.set_network(:lost_reply(1), only: "/_calls/ships/add")
    tab.click("Add call")
    wait(30s)
    expect port.expected().size == 1 and tab.count(css("dialog")) == 0
  })
}

test "in the hour that the port's clocks repeat, a call is due at the earlier moment" {
  play_in_zone("Europe/Berlin", () => {
    (port, tab) = (sample_port(), tab_in("America/New_York", "olga"))
    tab.visit("/ships")
    fill_in_maren(tab, due_at: "2027-10-31T02:30")
    expect tab.has_text(css("dialog"), "Europe/Berlin")
    tab.click("Add call")
    call = copy port.expected()[0]
    expect "{call.details.due_at}" == "2027-10-31T00:30:00.000Z"
    expect tab.texts(css(".due")) == ["Container North, due Oct 31, 2027, 2:30 AM"]

    // A call can be at the later moment, if it was entered while the port had another zone.
    later = CallDetails { ..call.details, due_at: call.details.due_at + 1h }
    port.change(call.id, later)
    wait(5s)
    tab.click("Change Maren's call")
    expect tab.value("When is it due?") == "2027-10-31T02:30"
    tab.type("Draft (m)", "11")
    tab.click("Save")
    expect port.expected()[0].details == CallDetails { ..later, draft: 11.0 }
  })
}
