import server/scenarios
import server/scenarios { kill, start }
import ./account { signed_in }
import ./main { play }
import ./small_port { small_port }

with scenarios

test "a survey lists its depth, and closes every earlier report on its own stretch" {
  play(() => {
    port = small_port()
    _ = (port.doubt(port.north, 10.0), port.report(port.north), port.doubt(port.south, 11.0))
    expect port.survey(port.north, 12.6) == Tally { closed: 2, still_open: 0 }
    expect port.depths() == [12.6, 9.0, 11.0]
    expect port.open_reports().map(it => it.stretch_name) == ["South Reach"]
  })
}

test "a survey can find less water than anyone feared" {
  play(() => {
    port = small_port()
    _ = port.doubt(port.north, 10.0)
    _ = port.survey(port.north, 8.2)
    expect port.depths() == [8.2, 8.2, 13.0]
  })
}

test "what counts is when something was noticed, and not when it was reported" {
  play(() => {
    port = small_port()
    later = port.doubt(port.north, 11.0, ago: 30m)
    _ = port.doubt(port.north, 10.0, ago: 5h)
    expect port.survey(port.north, 12.5, ago: 1h) == Tally { closed: 1, still_open: 1 }
    expect port.open_reports().map(it => it.id) == [later]
    expect port.depths()[0] == 11.0
  })
}

test "a report from the very time of the measurement stays open" {
  play(() => {
    port = small_port()
    _ = port.report(port.north)
    noticed_at = port.open_reports()[0].noticed_at
    for (measured_at, closed) in [(noticed_at, 0), (noticed_at + 1ms, 1)] {
      entering = Server.surveys.enter(port.request(port.north), 12.0, measured_at)
      expect port.surveyor.send(entering).closed == closed
    }
  })
}

test "an older measurement is refused, and the same one can be corrected" {
  play(() => {
    (port, at) = (small_port(), Clock.now() - 1h)
    _ = port.surveyor.send(Server.surveys.enter(port.request(port.north), 10.1, at))
    expect port.survey(port.north, 12.5, ago: 2h) fails e
      and e.message
        == "This stretch has been measured since then, and the later measurement stands."
    _ = port.surveyor.send(Server.surveys.enter(port.request(port.north), 11.1, at))
    expect port.depths()[0] == 11.1
  })
}

test "a measurement can't be dated ahead, to close a report that it came before" {
  play(() => {
    port = small_port()
    _ = port.report(port.north, ago: 0s)
    expect port.survey(port.north, 12.0, ago: each(-1m, -24h * 365_000)) fails e
      and e.message == "That time hasn't come yet."
    expect port.open_reports().size == 1
  })
}

test "nobody but a surveyor can enter a survey" {
  play(() => {
    port = small_port()
    entering = Server.surveys.enter(port.request(port.north), 12.9, Clock.now() - 1h)
    for person in [copy port.pilot, copy port.office, signed_in("admin")] {
      expect person.send(entering) fails e and e.message == "Only a surveyor can enter a survey."
    }
  })
}

test "a survey is entered once, even if it's sent again after the server is killed" {
  play(() => {
    port = small_port()
    _ = port.doubt(port.north, 10.0)
    same_call = port.surveyor.with_header("idempotency-key", "first-survey")
    entering = Server.surveys.enter(port.request(port.north), 11.8, Clock.now() - 1h)
    _ = same_call.send(entering)
    kill()
    start([])
    expect same_call.send(entering) == Tally { closed: 1, still_open: 0 }
    expect port.depths() == [11.8, 9.0, 13.0]
  })
}
