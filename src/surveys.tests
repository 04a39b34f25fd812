import tasks
import test_tabs { css }
import server/scenarios
import server/scenarios { kill, start, wait }
import ./account { signed_in }
import ./main { play }
import ./people { invited }
import ./reports
import ./tab_steps { fill_in_survey }
import ./test_port { small_port }

with scenarios

test "a survey lists its depth, and closes every earlier report on its own stretch" {
  play(() => {
    port = small_port()
    _ = (
      port.doubt("North Reach", 10.0),
      port.report("North Reach"),
      port.doubt("South Reach", 11.0),
    )
    expect port.survey("North Reach", 12.6) == Tally { closed: 2, still_open: 0 }
    expect port.depths() == [12.6, 9.0, 11.0]
    expect port.open_reports().map(it => it.stretch_name) == ["South Reach"]
  })
}

test "a survey can find less water than anyone feared" {
  play(() => {
    port = small_port()
    _ = port.doubt("North Reach", 10.0)
    _ = port.survey("North Reach", 8.2)
    expect port.depths() == [8.2, 8.2, 13.0]
  })
}

test "what counts is when something was noticed, and not when it was reported" {
  play(() => {
    port = small_port()
    later = port.doubt("North Reach", 11.0, ago: 30m)
    _ = port.doubt("North Reach", 10.0, ago: 5h)
    expect port.survey("North Reach", 12.5, ago: 1h) == Tally { closed: 1, still_open: 1 }
    expect port.open_reports().map(it => it.id) == [later]
    expect port.depths()[0] == 11.0
  })
}

test "a report from the very time of the measurement stays open" {
  play(() => {
    port = small_port()
    _ = port.report("North Reach")
    noticed_at = port.open_reports()[0].noticed_at
    for (measured_at, closed) in [(noticed_at, 0), (noticed_at + 1ms, 1)] {
      entering = port.surveying("North Reach", 12.0, measured_at)
      expect port.surveyor.send(entering).closed == closed
    }
  })
}

test "an older measurement is refused, and the same one can be corrected" {
  play(() => {
    (port, at) = (small_port(), Clock.now() - 1h)
    _ = port.surveyor.send(port.surveying("North Reach", 10.1, at))
    expect port.survey("North Reach", 12.5, ago: 2h) fails e
      and e.message
        == "This stretch has been measured since then, and the later measurement stands."
    _ = port.surveyor.send(port.surveying("North Reach", 11.1, at))
    expect port.depths()[0] == 11.1
  })
}

test "a measurement can't be dated ahead, to close a report that it came before" {
  play(() => {
    port = small_port()
    _ = port.report("North Reach", ago: 0s)
    expect port.survey("North Reach", 12.0, ago: each(-1m, -24h * 365_000)) fails e
      and e.message == "That time hasn't come yet."
    expect port.open_reports().size == 1
  })
}

test "nobody but a surveyor can enter a survey" {
  play(() => {
    port = small_port()
    entering = port.surveying("North Reach", 12.9, Clock.now() - 1h)
    for person in [copy port.pilot, copy port.office, signed_in("admin")] {
      expect person.send(entering) fails e and e.message == "Only a surveyor can enter a survey."
    }
  })
}

test "a survey is entered once, even if it's sent again after the server is killed" {
  play(() => {
    port = small_port()
    _ = port.doubt("North Reach", 10.0)
    same_call = port.surveyor.with_header("idempotency-key", "first-survey")
    entering = port.surveying("North Reach", 11.8, Clock.now() - 1h)
    _ = same_call.send(entering)
    kill()
    start([])
    expect same_call.send(entering) == Tally { closed: 1, still_open: 0 }
    expect port.depths() == [11.8, 9.0, 13.0]
  })
}

test "a survey is saved whole or not at all, even if the server crashes or its disk fails" {
  play(() => {
    port = small_port()
    _ = (port.doubt("North Reach", 10.0), port.doubt("North Reach", 8.0))
    entering = port.surveying("North Reach", 11.8, Clock.now() - 1h)
    _ = simulate(() => port.surveyor.post_call(entering))
    outcome = (port.depths()[0], port.open_reports().size)
    expect outcome == (8.0, 2) or outcome == (11.8, 0)
  })
}

test "of two surveys and a new report at once, one survey at most is saved, and the report stays" {
  play(() => {
    port = small_port()
    _ = port.doubt("North Reach", 10.0)
    (at, tom) = (Clock.now() - 1h, invited("tom", :surveyor).0)
    (sams, toms) =
      (port.surveying("North Reach", 11.1, at), port.surveying("North Reach", 11.2, at))
    reporting = Server.reports.file(port.stretch_id("North Reach"), :at(at + 5m), none, "Later")
    simulate(only: [], () => {
      replies = tasks.map_index(3, i => match i {
        0 => port.surveyor.post_call(sams)
        1 => tom.post_call(toms)
        else => port.pilot.post_call(reporting)
      })

      expected: Depth = match replies.map(reply => reply.status() == 200) {
        [true, false, true] => 11.1
        [false, true, true] => 11.2
        [false, false, true] => 10.0
        else => panic("both surveys were saved, or the report wasn't")
      }

      expect port.depths()[0] == expected and port.open_reports().last()?.remarks == "Later"
    })
  })
}

test "a surveyor who is demoted with the form open can't save it" {
  play(() => {
    (port, (tom, tom_id)) = (small_port(), invited("tom", :surveyor))
    entering = port.surveying("North Reach", 12.9, Clock.now() - 1h)
    signed_in("admin").send(Server.people.set_role(tom_id, :office))
    expect tom.send(entering) fails e and e.message == "Only a surveyor can enter a survey."
  })
}

// ## Through the page

test "the form shows what a survey would do, and saving it does that" with test_tabs {
  play(() => {
    port = small_port()
    _ = (port.doubt("North Reach", 8.0, ago: 5h), port.doubt("North Reach", 11.0, ago: 30m))
    _ = (port.doubt("North Reach", 11.5, ago: 20m), port.report("South Reach"))
    tab = port.surveyor.open_tab("/survey/{port.stretch_id("North Reach")}")
    expect tab.value("When was it measured?") == ""
    expect tab.texts(css(".berth-preview li")) == ["Ore Quay 8.0 m", "Dry Dock 8.0 m"]

    fill_in_survey(tab, "13.5", at: "2027-03-01T08:45")
    expect tab.is_visible("That's 1.5 m deeper than listed.")
    expect tab.texts(css(".change")) == ["8.0 → 13.0 m", "8.0 → 9.0 m"]
    fill_in_survey(tab, "13.5", at: "2027-03-01T08:00")
    expect tab.texts(css(".report-preview .badge")) == ["Will close", "Stays open", "Stays open"]
    expect tab.texts(css(".change")) == ["8.0 → 11.0 m", "8.0 → 9.0 m"]

    tab.click("Save survey")
    expect tab.is_visible("Survey saved. It closed 1 report, and left 2 open.")
    expect port.depths() == [11.0, 9.0, 13.0]
    tab.visit("/reports/closed")
    expect tab.is_visible("Measured at 13.5 m by sam, Mar 1, 2027, 8:00 AM")
  })
}

test "the form's berths are warned of a report on the way that isn't counted yet" with test_tabs {
  play(() => {
    port = small_port()
    _ = (port.doubt("North Reach", 10.0), port.report("Dock Cut"))
    tab = port.surveyor.open_tab("/survey/{port.stretch_id("North Reach")}")
    expect tab.texts(css(".berth-preview li"))
      == ["Ore Quay 10.0 m", "Dry Dock Report not counted yet 9.0 m"]
  })
}

test "a surveyor is stopped once if a report arrives while they fill in the form" with test_tabs {
  play(() => {
    port = small_port()
    _ = port.doubt("North Reach", 10.0)
    tab = port.surveyor.open_tab("/reports")
    tab.click("Enter survey")
    fill_in_survey(tab, "11.9")
    _ = port.report("North Reach", ago: 3h)
    wait(5s)
    tab.click("Save survey")
    expect tab.has_text(css("body"), "has changed since") and port.open_reports().size == 2
    tab.click("Save survey")
    expect port.open_reports().is_empty()
  })
}

test "a report that overtakes a slow survey isn't closed unseen" with test_tabs {
  play(() => {
    port = small_port()
    tab = port.surveyor.open_tab("/survey/{port.stretch_id("North Reach")}")
    fill_in_survey(tab, "11.9")
    tab.set_network(:late_request(2s))
    tab.click("Save survey")
    _ = port.report("North Reach", ago: 3h)
    wait(10s)
    expect tab.has_text(css("body"), "changed since") and port.open_reports().size == 1
  })
}

test "a depth that's out of range or too fine is explained" with test_tabs {
  play(() => {
    port = small_port()
    tab = port.surveyor.open_tab("/survey/{port.stretch_id("North Reach")}")
    for (typed, reason) in [
      ("119", "Enter a depth from 0.0 to 99.9 meters."),
      ("11.95", "Enter a plain number such as 1.5, with at most 1 decimal place."),
    ] {
      fill_in_survey(tab, typed)
      tab.click("Save survey")
      expect tab.texts(css(".field-error")) == [reason]
    }

    expect port.depths()[0] == 12.0
  })
}

test "the office isn't offered the survey form, and is told why if it opens that" with test_tabs {
  play(() => {
    port = small_port()
    _ = port.report("North Reach")
    tab = port.office.open_tab("/reports")
    expect not tab.is_visible("Enter survey")
    tab.visit("/survey/{port.stretch_id("North Reach")}")
    expect tab.is_visible("Only a surveyor can enter a survey.")
  })
}
