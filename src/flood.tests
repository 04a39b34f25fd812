// Surveys and voidings of very many reports. test/flood.mjs has 25,000, on the built server.
import calls { Seen }
import test_tabs { css }
import server/scenarios
import ../share/depths { Depth }
import ./main { play }
import ./reports
import ./tab_steps { fill_in_survey }
import ./test_port { TestPort, sample_port, small_port }

with scenarios

type FloodSize = Int where 2 <= it <= 99

// The sizes of the calls that survey North Reach and then void that.
fn sizes_sent(port: TestPort) -> List<Int> {
  entering = port.surveying("North Reach", 11.0, Clock.now() - 1h)
  _ = port.surveyor.send(entering)
  voiding = port.voiding("North Reach")
  port.surveyor.send(voiding)
  [entering.body.size, voiding.body.size]
}

// Any limit on a request would otherwise be a limit on the reports that can be closed.
test "what a survey and a voiding send only grows by the digits of their counts" (
  count: FloodSize,
) {
  play(() => {
    port = small_port()
    _ = (port.report("North Reach"), port.doubt("North Reach", 10.0))
    few = sizes_sent(port)
    for i in 0..count {
      _ = if i % 2 == 0 { port.report("North Reach") } else { port.doubt("North Reach", 10.0) }
    }

    for i, size in sizes_sent(port) { expect size <= few[i] + 16 }
  })
}

test "the previews count a very long list, and a stretch's page has its oldest" with test_tabs {
  set_time_limit(3m)
  play(() => {
    port = small_port()
    for _ in 0..500 { _ = port.report("North Reach") }
    _ = (port.doubt("North Reach", 8.0, ago: 5h), port.doubt("North Reach", 10.0, ago: 30m))
    tab = port.surveyor.open_tab("/survey/{port.stretch_id("North Reach")}")
    fill_in_survey(tab, "11.5")
    expect tab.is_visible("There are 502, which is too many to list.")
    expect tab.texts(css(".report-counts .badge")) == ["501 will close", "1 will stay open"]
    expect tab.texts(css(".change")) == ["8.0 → 10.0 m", "8.0 → 9.0 m"]

    _ = port.report("North Reach")
    scenarios.wait(5s)
    tab.click("Save survey")
    expect tab.has_text(css("body"), "has changed since") and port.open_reports().size == 503
    tab.click("Save survey")
    expect port.open_reports().size == 1

    tab.visit("/channel/{port.stretch_id("North Reach")}")
    tab.click("Void last survey")
    expect tab.is_visible("There are 502, which is too many to list.")
    expect tab.texts(css(".report-counts .badge"))
      == ["Lowest temporary depth 8.0 m", "501 with no temporary depth"]
    tab.type("Why is it void?", "A slip")
    tab.click("Void survey")
    expect tab.is_visible("These are the oldest 500 of 503. See them all")
    expect tab.count(css(".report")) == 500
      and tab.texts(css(".report:first-child .doubt dd")) == ["8.0 m"]
  })
}

test "exactly 500 reports are all listed, and one more is too many" with test_tabs {
  set_time_limit(3m)
  play(() => {
    port = sample_port()
    for _ in 0..500 { _ = port.report("Fish Harbor", ago: 3h) }
    id = port.stretch_id("Fish Harbor")
    tab = port.surveyor.open_tab("/survey/{id}")
    expect tab.count(css(".report-preview li")) == 500
    _ = port.survey("Fish Harbor", 5.5)
    tab.visit("/void/{port.last_survey("Fish Harbor")}")
    expect tab.count(css(".report-preview li")) == 500
    tab.type("Why is it void?", "A slip")
    tab.click("Void survey")
    expect tab.count(css(".report")) == 500 and not tab.has_text(css("main"), "the oldest")

    _ = port.report("Fish Harbor", ago: 3h)
    scenarios.wait(5s)
    expect tab.is_visible("These are the oldest 500 of 501. See them all")
    tab.visit("/survey/{id}")
    expect tab.is_visible("There are 501, which is too many to list.")
  })
}

type Pick = Int where 0 <= it <= 3
type Meanwhile = file(is_here: Bool) | withdraw(Pick) | assess(Pick) | move(Pick)

// All of these reports are alike but for their ids, so one can take another's place.
test "a survey is refused just when its stretch's open reports aren't those that were shown" (
  changes: List<Meanwhile>,
) {
  set_time_limit(2m)
  play(() => check_after(changes))
}

test "a survey is refused if one report has taken another's place" {
  play(() => check_after(each([Meanwhile.withdraw(0), :file(true)], [Meanwhile.move(0), :move(2)])))
}

fn check_after(changes: [Meanwhile]) {
  (port, at) = (small_port(), Clock.now() - 2h)
  (north, south) = (port.stretch_id("North Reach"), port.stretch_id("South Reach"))
  for stretch_id in [copy north, copy north, copy south, copy south] {
    _ = port.pilot.send(Server.reports.file(stretch_id, :at(at), none, "Mud"))
  }

  (entering, shown) = (port.surveying("North Reach", 11.0, at + 1h), open_in_north(port))
  for change in changes {
    open = port.open_reports().sorted_by(it => it.id)
    match change {
      :file(is_here) => {
        stretch_id = if is_here { north } else { south }
        _ = port.pilot.send(Server.reports.file(stretch_id, :at(at), none, "Mud"))
      }
      :withdraw(pick) => if open.get(pick) is some(it) and it.may_withdraw {
        port.pilot.send(Server.reports.withdraw(it.id))
      }
      :assess(pick) => if open.get(pick) is some(it) {
        port.office.send(port.assessing(it.id, 9.0))
      }
      :move(pick) => if open.get(pick) is some(it) {
        to = if it.stretch_id == north { south } else { north }
        port.surveyor.send(Server.reports.move(Seen.of(it.assessment), to))
      }
    }
  }

  present = open_in_north(port)
  if present == shown {
    expect port.surveyor.send(entering).closed == 2
  } else {
    expect port.surveyor.send(entering) fails e and e.code == "changed_elsewhere"
    expect open_in_north(port) == present
  }
}

fn open_in_north(port: TestPort) -> List<(Text, Depth?)> {
  port.reports_on("North Reach").map(it => (copy it.id, it.assessment.temporary))
}
