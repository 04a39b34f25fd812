// Taking back a mistaken survey.
import test_tabs
import server/scenarios
import ./main { play }
import ./small_port { bar_and_quay }

with scenarios

test "a survey that was dated late is voided, and entered again with its true time" with test_tabs {
  play(() => {
    port = bar_and_quay()
    _ = port.doubt(port.bar, 9.0, ago: 4h)
    later = port.doubt(port.bar, 10.0, ago: 2h)
    expect port.survey(port.bar, 12.5, ago: 1h).closed == 2 and port.depths() == [12.5]

    tab = port.surveyor.open_tab("/channel/{port.bar}")
    tab.click("Void last survey")
    tab.type("Why is it void?", "It was dated two hours late.")
    tab.click("Void survey")
    expect port.open_reports().size == 2
    expect port.chart().stretches[0].listed == 12.0 and port.depths() == [9.0]

    _ = port.survey(port.bar, 12.5, ago: 3h)
    expect port.open_reports().map(it => it.id) == [later] and port.depths() == [10.0]
  })
}
