// Which moves of a report the server accepts, and what it logs.
import calls { ExportCall, Seen }
import tasks
import server/scenarios
import server/scenarios { TestClient }
import ./account { signed_in }
import ./main { play }
import ./reports
import ./test_port { TestPort, sample_port }

with scenarios

// Gives the reason that the call is refused, once it's been seen to change nothing.
fn refusal(port: TestPort, person: TestClient, call: ExportCall<()>) -> Text {
  before = (port.chart(), port.office.send(Server.reports.open()), port.log())
  person.send(call) catch e {
    expect (port.chart(), port.office.send(Server.reports.open()), port.log()) == before
    return e.message
  }

  "It was accepted."
}

test "a move shows once in the port's log, and once in the history of each of its stretches" {
  play(() => {
    port = sample_port()
    before = port.log()
    port.office.send(port.moving(port.reports_on("Town Channel")[0], "Long Reach"))
    line = "olga moved a report from Town Channel to Long Reach"
    expect port.log() == [Text(line)] + before
    expect ["Town Channel", "Long Reach", "Outer Bar"].map(
      on => port.log(stretch: on).count(it => it == line)
    ) == [1, 1, 0]
  })
}

test "a pilot can't move even their own report" {
  play(() => {
    port = sample_port()
    _ = port.pilot.send(Server.reports.file(port.stretch_id("Dock Cut"), :just_now, none, "Mud"))
    expect refusal(port, port.pilot, port.moving(port.reports_on("Dock Cut")[0], "Fish Harbor"))
      == "Only the survey office can move a report."
  })
}

test "a report can't be moved to the stretch that it's on, or to one that's been removed" {
  play(() => {
    port = sample_port()
    report = copy port.reports_on("Town Channel")[0]
    expect refusal(port, port.office, port.moving(report, "Town Channel"))
      == "That report is already on Town Channel."

    port.add_stretch(none, "Spur", 9.0)
    to_spur = port.moving(report, "Spur")
    port.surveyor.send(port.removing_stretch("Spur"))
    expect refusal(port, port.office, to_spur) == "That stretch isn't in the channel any more."
  })
}

// No berth would gain by Mill Reach's going, since Heron Bend is shallower, but the stretch would.
test "only a surveyor moves a report whose temporary depth is all that keeps its stretch shallow" {
  play(() => {
    port = sample_port()
    (admin, stretch) = (signed_in("admin"), each("Heron Bend", "Mill Reach"))
    moving = port.moving(port.reports_on(stretch)[0], "Fish Harbor")
    for person in [copy port.office, admin] {
      expect refusal(port, person, moving)
        == "Moving this report would raise the depth of {stretch}, which only a surveyor can do. Ask one to move it."
    }

    port.surveyor.send(moving)
    expect port.reports_on("Fish Harbor").size == 1 and port.berth("Fish Quay").depth == 5.5
  })
}

test "the office may move one of two level reports, and then not the other" {
  play(() => {
    port = sample_port()
    port.office.send(
      Server.reports.assess(Seen.of(port.reports_on("Heron Bend")[1].assessment), 9.8)
    )
    port.office.send(port.moving(port.reports_on("Heron Bend")[0], "Deepwater Cut"))
    expect (port.berth("Grain Terminal").depth, port.berth("Oil Jetty").depth) == (9.8, 9.8)
    expect refusal(port, port.office, port.moving(port.reports_on("Heron Bend")[0], "Long Reach"))
      .contains("would raise the depth of Heron Bend")
  })
}

test "a stale screen neither moves a report nor sets its depth, even once that's back where it was" {
  play(() => {
    port = sample_port()
    seen = copy port.reports_on("Town Channel")[0]
    change = each("moved", "moved back", "assessed")
    if change == "assessed" {
      port.assess("Town Channel", 7.4)
    } else {
      port.office.send(port.moving(seen, "Long Reach"))
    }

    if change == "moved back" {
      port.office.send(port.moving(port.reports_on("Long Reach")[0], "Town Channel"))
    }

    stretch = if change == "moved" { "Long Reach" } else { "Town Channel" }
    expect refusal(port, port.surveyor, port.moving(seen, "Dock Cut"))
      == "That report has been moved or changed since you saw it, and is on {stretch}. Cancel, and check it again."
    expect refusal(port, port.surveyor, Server.reports.assess(Seen.of(seen.assessment), 7.0))
      == "That didn't go through, because this has changed since you saw it. Please check it and try again."
  })
}

test "of two moves and a temporary depth at once, just one is saved" {
  play(() => {
    port = sample_port()
    (report, lines) = (copy port.reports_on("Town Channel")[0], port.log().size)
    sent = [
      port.moving(report, "Long Reach"),
      port.moving(report, "Dock Cut"),
      Server.reports.assess(Seen.of(report.assessment), 7.4),
    ]
    simulate(only: [], () => {
      replies = tasks.map_index(3, i => port.office.post_call(sent[i]))
      expect replies.count(reply => reply.status() < 300) == 1
      expect replies.all(reply => reply.status() < 500) and port.log().size == lines + 1
      expect port.chart().stretches.sum(it => it.open_reports) == 6
    })
  })
}
