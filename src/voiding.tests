// Taking back a mistaken survey.
import tasks
import test_tabs { css }
import server/saved_state
import server/scenarios
import server/scenarios { wait }
import ../share/chart { Chart }
import ./account { signed_in }
import ./main { play }
import ./people { invited }
import ./surveys
import ./test_port { TestPort, bar_and_quay, small_port }

with scenarios

test "any surveyor can void a survey, nobody else can, and the log says who did and why" {
  play(() => {
    port = bar_and_quay()
    _ = (port.doubt("Bar", 9.0, ago: 4h), port.doubt("Bar", 10.0), port.survey("Bar", 12.5))
    voiding = port.voiding("Bar", reason: "It was dated late.")
    for person in [copy port.pilot, copy port.office, signed_in("admin")] {
      expect person.send(voiding) fails e and e.message == "Only a surveyor can void a survey."
    }

    invited("tom", :surveyor).0.send(voiding)
    expect port.depths() == [9.0] and port.open_reports().size == 2
    expect port.log(stretch: "Bar")[..2] == [
      "tom voided sam's survey of 12.5 m in Bar, which is now listed at 12.0 m, and reopened 2 reports. Reason: It was dated late.",
      "sam measured 12.5 m in Bar, which was listed at 12.0 m, and closed 2 reports",
    ]
  })
}

test "a reason has up to 1,000 characters, and isn't blank" {
  expect Reason.of("é".repeat(1_000)) is not none and Reason.of("e".repeat(1_001)) is none
  expect Reason.of(each("", " \n", "\u{a0}")) is none
}

test "surveys are voided from the last one back, and a lowering between them stays" {
  play(() => {
    port = bar_and_quay()
    _ = port.survey("Bar", 9.0)
    (first, measured_at) = (port.voiding("Bar"), port.stretch("Bar").measured_at)
    port.lower("Bar", 8.0)
    wait(2m)
    _ = port.survey("Bar", 11.0, ago: 1m)
    expect port.surveyor.send(first) fails e and e.message.contains("has to be voided first")
    expect port.depths() == [11.0] and measured_at is not none

    port.void("Bar")
    expect port.depths() == [8.0] and port.stretch("Bar").measured_at == measured_at
    port.void("Bar")
    expect port.depths() == [8.0] and port.stretch("Bar").measured_at is none
    expect port.surveyor.send(Server.voiding.last_survey(port.stretch_id("Bar"))) is none
  })
}

test "of two surveyors who void a survey at once, one is refused, and the survey before it stays" {
  play(() => {
    port = bar_and_quay()
    _ = (port.survey("Bar", 11.0, ago: 3h), port.survey("Bar", 6.0))
    voiding = port.voiding("Bar", reason: "Wrong stretch")
    people = [copy port.surveyor, invited("tom", :surveyor).0]
    simulate(only: [], () => {
      replies = tasks.map_index(2, i => people[i].post_call(voiding))
      expect replies.count(reply => reply.status() < 300) == 1
      expect replies.all(reply => reply.status() < 500) and port.depths() == [11.0]
    })
  })
}

test "a screen is stale once a berth's depth has changed, even through another stretch" {
  play(() => {
    port = small_port()
    _ = port.survey("North Reach", 10.0)
    voiding = port.voiding("North Reach")
    port.lower(each("North Reach", "Bar"), 9.5)
    expect port.surveyor.send(voiding) fails e and e.code == "changed_elsewhere"
  })
}

test "a survey from an earlier release can't be voided, though one after it can" {
  at = Moment.epoch() + 10_000h
  var db = State {}, tx = saved_state.fake_tx("sam", at, Role.surveyor.rank())
  db.stretches.insert("bar", Stretch {
    name: "Bar",
    parent_id: none,
    listed: 9.0,
    survey_id: "old",
  })

  db.surveys.insert("old", Survey {
    stretch_id: "bar",
    surveyor_id: "sam",
    measured_at: at - 1h,
    depth: 9.0,
  })

  before = read_chart(db)
  _ = surveys.enter(edit db, edit tx, Seen.of(surveys.current_basis(db, "bar")), 11.0, at)
  id = channel.stretch(db, "bar").survey_id else panic("it has just been surveyed")
  void(edit db, edit tx, Seen.of(current_preview(db, id)), "A slip")
  expect read_chart(db) == Chart { ..before, revision: before.revision + 2 }
  expect current_preview(db, "old") fails e
    and e.message.contains("it was entered before the desk kept the depth that a survey replaces")
}

// ## Through the page

test "a survey that was dated late is voided, and entered again with its true time" with test_tabs {
  play(() => {
    port = bar_and_quay()
    _ = port.doubt("Bar", 9.0, ago: 4h)
    later = port.doubt("Bar", 10.0, ago: 2h)
    expect port.survey("Bar", 12.5, ago: 1h).closed == 2 and port.depths() == [12.5]

    tab = port.surveyor.open_tab("/channel/{port.stretch_id("Bar")}")
    tab.click("Void last survey")
    expect tab.is_visible("Measured at 12.5 m by sam, Mar 1, 2027, 8:00 AM")
    expect tab.texts(css(".report-preview .badge")) == ["Temporary 9.0 m", "Temporary 10.0 m"]
    expect tab.texts(css(".change")) == ["12.5 → 12.0 m", "12.5 → 9.0 m"]
    tab.type("Why is it void?", "  ")
    tab.click("Void survey")
    expect tab.is_visible("Give a reason, in up to 1,000 characters.") and port.depths() == [12.5]
    tab.type("Why is it void?", "It was dated two hours late.")
    tab.click("Void survey")
    expect tab.address() == "/channel/{port.stretch_id("Bar")}"
      and not tab.is_visible("Void last survey")
    expect port.open_reports().size == 2
    expect port.stretch("Bar").listed == 12.0 and port.depths() == [9.0]

    _ = port.survey("Bar", 12.5, ago: 3h)
    expect port.open_reports().map(it => it.id) == [later] and port.depths() == [10.0]
  })
}

test "voiding brings a warning back, and a second surveyor's screen is refused" with test_tabs {
  play(() => {
    port = bar_and_quay()
    id = port.report("Bar")
    port.pilot.send(Server.reports.withdraw(port.report("Bar")))
    _ = port.survey("Bar", 6.0)
    path: Text = "/void/{port.last_survey("Bar")}"
    (first, second) = (port.surveyor.open_tab(path), invited("tom", :surveyor).0.open_tab(path))
    for tab in [first, second] { tab.type("Why is it void?", "Wrong stretch") }
    expect first.texts(css(".berth-preview li")) == ["Quay Report not counted yet 6.0 → 12.0 m"]

    second.set_network(:late_request(5s))
    second.click("Void survey")
    first.click("Void survey")
    lines = port.pilot.send(Server.log.lines(none, none))
    wait(30s)
    expect second.has_text(css("main"), "That survey has already been voided.")
    expect port.pilot.send(Server.log.lines(none, none)) == lines
    expect port.depths() == [12.0] and port.stretch("Bar").unassessed == 1
    expect port.open_reports().map(it => it.id) == [id]
  })
}

test "the log fits a phone with the longest reason" with test_tabs {
  play(() => {
    port = bar_and_quay()
    _ = port.survey("Bar", 6.0)
    reason = Reason.of("W".repeat(1_000)) else panic("that's the limit")
    port.surveyor.send(port.voiding("Bar", reason: reason))
    tab = port.pilot.open_tab("/log")
    tab.resize(360, 740)
    expect tab.has_text(css(".log"), reason) and not tab.overflows_horizontally(css("html"))
  })
}
