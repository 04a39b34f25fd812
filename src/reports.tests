import test_tabs { css, open_blank_tab }
import time
import server/scenarios
import server/scenarios { move_clock, wait }
import ./main { play, play_in_zone }
import ./tab_steps { sign_in_by_form }
import ./test_port { small_port }

with scenarios

test "a pilot reports from another time zone, and the office sees it at once" with test_tabs {
  play(() => {
    port = small_port()
    (phone, desk) = (open_blank_tab(), port.office.open_tab("/reports"))
    expect desk.is_visible("There are no open reports.")
    phone.set_time_zone("Europe/Berlin")
    phone.visit("/reports")
    sign_in_by_form(phone, "pia", "a-password")
    phone.click("Report shallow water")
    phone.type("Stretch", "North Reach")
    phone.type("When did you notice it?", "2027-03-01T07:30")
    phone.type("Your reading (m)", "10.4")
    phone.type("What did you notice?", "Stirred up mud by buoy 7")
    phone.click("Send report")
    wait(5s)
    expect desk.texts(css(".report h3")) == ["North Reach"]
    expect desk.texts(css(".report dd")) == ["12.0 m", "10.4 m", "None"]
    expect desk.is_visible("Noticed by pia, Mar 1, 2027, 7:30 AM (1 hour ago)")
  })
}

test "a report that's dated ahead is explained, and what was typed stays" with test_tabs {
  play(() => {
    port = small_port()
    tab = port.pilot.open_tab("/reports/new?stretch={port.stretch_id("Dock Cut")}")
    expect tab.value("When did you notice it?") == ""
    tab.type("When did you notice it?", "2027-03-02T08:00")
    tab.type("What did you notice?", "Touched bottom")
    tab.click("Send report")
    expect tab.is_visible("That time hasn't come yet.")
    tab.type("When did you notice it?", "2026-02-28T08:00")
    tab.click("Send report")
    expect tab.is_visible("That's over a year ago. Check the date.")
    tab.type("When did you notice it?", "2027-02-28T08:00")
    tab.click("Send report")
    expect tab.texts(css(".report h3, .remarks")) == ["Dock Cut", "Touched bottom"]
  })
}

test "a form that has been left open doesn't date its report back" with test_tabs {
  play(() => {
    port = small_port()
    tab = port.pilot.open_tab("/reports/new?stretch={port.stretch_id("Dock Cut")}")
    wait(10m + 10s)
    tab.type("What did you notice?", "Touched bottom")
    tab.click("Send report")
    expect tab.is_visible("Noticed by pia, Mar 1, 2027, 9:10 AM (now)")
  })
}

// The date jumps with no time passing on the page, as it does when a phone wakes up.
test "a page whose time is behind doesn't let an earlier survey close its report" with test_tabs {
  play(() => {
    port = small_port()
    tab = port.pilot.open_tab("/reports/new?stretch={port.stretch_id("Dock Cut")}")
    move_clock(20m)
    tab.type("What did you notice?", "Touched bottom just now")
    tab.click("Send report")
    tally = port.survey("Dock Cut", 9.0, ago: 10m)
    expect (tally.closed, tally.still_open) == (0, 1)
  })
}

// Berlin's clocks went back from 03:00 to 02:00 that night, at 01:00 UTC.
test "a survey from before the clocks went back doesn't close a report from after" with test_tabs {
  play_in_zone("Europe/Berlin", () => {
    (port, phone) = (small_port(), open_blank_tab())
    phone.set_time_zone("Europe/Berlin")
    phone.visit("/reports/new?stretch={port.stretch_id("Dock Cut")}")
    sign_in_by_form(phone, "pia", "a-password")
    phone.type("When did you notice it?", "2026-10-25T02:15")
    phone.type("What did you notice?", "Touched bottom, just after the clocks went back")
    phone.click("Send report")
    measured_at = time.parse("2026-10-25T02:40:00+02:00") else panic("that's a time")
    tally = port.survey("Dock Cut", 9.0, ago: Clock.now() - measured_at)
    expect (tally.closed, tally.still_open) == (0, 1)
  })
}

test "a report from a device whose clock is a little fast is dated when it arrived" {
  play(() => {
    port = small_port()
    _ = port.report("Bar", ago: -3m)
    expect port.open_reports()[0].noticed_at <= Clock.now()
  })
}

test "a report is filed once, whatever the network does" with test_tabs {
  play(() => {
    port = small_port()
    tab = port.pilot.open_tab("/reports/new?stretch={port.stretch_id("Bar")}")
    tab.type("What did you notice?", "Touched bottom")
    tab.set_network(each(:lost_request(1), :lost_reply(1), :repeat(5s)))
    tab.click("Send report")
    wait(45s)
    expect port.open_reports().size == 1 and tab.address() == "/reports"
  })
}

test "only whoever filed a report can withdraw it, and it stays on record" with test_tabs {
  play(() => {
    port = small_port()
    id = port.report("Bar")
    expect not port.surveyor.open_tab("/reports").is_visible("Withdraw")
    expect port.surveyor.send(Server.reports.withdraw(id)) fails e
      and e.message == "Only the person who filed a report can withdraw it."

    tab = port.pilot.open_tab("/reports")
    tab.click("Withdraw")
    tab.click("Withdraw it")
    expect tab.is_visible("There are no open reports.")
    tab.click("Closed")
    expect tab.texts(css(".report h3, .report .badge")) == ["Bar", "Withdrawn"]
  })
}

test "the second page of closed reports starts where the first ends, and has no open one" {
  play(() => {
    port = small_port()
    ids = List.filled_by(33, _ => port.report("Bar"))
    for id in ids[1..] { port.pilot.send(Server.reports.withdraw(id)) }
    first = port.pilot.send(Server.reports.closed(none))
    second = port.pilot.send(Server.reports.closed(first.next))
    expect (first.reports + second.reports).map(it => it.id) == ids[1..].reversed()
  })
}
