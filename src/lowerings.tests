// Surveys of a stretch whose listed depth has been lowered by hand.
import test_tabs { css }
import server/scenarios
import server/scenarios { wait }
import ./main { play }
import ./tab_steps { fill_in_survey }
import ./test_port { bar_and_quay }

with scenarios

test "a sounding from before a lowering can't undo it, and one from after it can" {
  play(() => {
    port = bar_and_quay()
    _ = port.report("Bar", ago: 9 * 24h)
    port.lower("Bar", 7.0)
    expect port.survey("Bar", 12.0, ago: 8 * 24h).closed == 1
    expect port.depths() == [7.0]
    _ = port.survey("Bar", 6.5, ago: 7 * 24h)
    expect port.depths() == [6.5]
    wait(2m)
    _ = port.survey("Bar", 12.0, ago: 1m)
    expect port.depths() == [12.0]
  })
}

test "the form's preview and the log say which depth stands, and why" with test_tabs {
  cases: [(Str, Str, Str)] = [
    (
      "12.0",
      "7.0 m",
      "7.0 m stands, because the stretch has been lowered to that by hand since the measurement.",
    ),
    (
      "6.5",
      "7.0 → 6.5 m",
      "6.5 m stands, because it's no deeper than the 7.0 m that the stretch has been lowered to since.",
    ),
  ]
  (measured, change, why) = each(cases)
  play(() => {
    port = bar_and_quay()
    _ = port.report("Bar", ago: 9 * 24h)
    port.lower("Bar", 7.0)
    tab = port.surveyor.open_tab("/survey/{port.stretch_id("Bar")}")
    fill_in_survey(tab, measured, at: "2027-02-21T09:00")
    expect tab.texts(css(".ruling, .berth-preview li"))
      == [why, "Quay Report not counted yet {change}"]

    tab.click("Save survey")
    expect why.starts_with("{port.depths()[0]} m stands")
    tab.visit("/log")
    expect tab.texts(css(".log p"))[0]
      == "sam measured {measured} m in Bar, which was listed at 7.0 m, and closed 1 report. {why}"
    tab.visit("/reports/closed")
    expect tab.is_visible("Measured at {measured} m by sam, Feb 21, 2027, 9:00 AM")
  })
}

test "correcting a mistyped survey doesn't undo a lowering that it went below" {
  play(() => {
    port = bar_and_quay()
    port.lower("Bar", 7.0)
    _ = port.survey("Bar", 1.2)
    _ = port.survey("Bar", 12.0)
    expect port.depths() == [7.0]
  })
}
