// How the forms read a time that's typed as the port's own clocks show it. If that could be either
// of two moments, a report has to get the later and a survey the earlier, or the survey might close
// a report of something that was noticed after it.
import test_tabs { BrowserTab, css, open_blank_tab }
import tzdata
import zone { Zone }
import server/scenarios
import ./channel
import ./main { play, play_in_zone }
import ./tab_steps { fill_in_survey, tab_in }
import ./test_port { bar_and_quay, small_port }

with scenarios, test_tabs

// Lord Howe's clocks move by half an hour, Troll's by two hours, and Santiago's at midnight.
// Each port's zone comes with a device's. London's clocks change at the same moments as Berlin's.
const zone_names: List<(Text, Text)> = [
  ("Europe/Berlin", "Europe/Berlin"),
  ("Europe/Berlin", "Europe/London"),
  ("America/Santiago", "UTC"),
  ("Australia/Lord_Howe", "America/New_York"),
  ("Antarctica/Troll", "Pacific/Kiritimati"),
]

test "a survey that's typed on a laptop in another zone doesn't close a later report" {
  play_in_zone("Europe/Berlin", () => {
    scenarios.wait(2h)  // It's then noon in Berlin.
    port = bar_and_quay()
    report_by_form(tab_in("Europe/Berlin", "pia"), port.stretch_id("Bar"), "2027-03-01T10:30")
    laptop = tab_in("UTC", "sam")
    seen = laptop.texts(css(".report small"))
    survey_by_form(laptop, port.stretch_id("Bar"), "2027-03-01T10:00")
    expect port.open_reports().size == 1
    expect seen == ["Noticed by pia, Mar 1, 2027, 10:30 AM (1 hour ago)"]

    abroad = tab_in("America/New_York", "olga")
    abroad.visit("/log")
    expect abroad.texts(css(".log p + small"))
      == ["Measured Mar 1, 2027, 10:00 AM", "Noticed Mar 1, 2027, 10:30 AM"]
  })
}

test "around a change of the clocks, no report is dated early" {
  set_time_limit(2m)
  (name, device) = each(zone_names)
  play_in_zone(name, () => {
    (port, tab, clocks) = (small_port(), tab_in(device, "sam"), zone_called(name))
    for at in around_changes(clocks, [-121m, -61m, -31m, -1m, 0m, 29m, 30m, 60m, 120m]) {
      id = port.office.send(Server.channel.add_stretch(none, "Reach {at}", 9.0))
      report_by_form(tab, id, as_typed(clocks, at))
      expect port.chart().stretch(id)?.doubted_since == readings(clocks, at).max()
    }
  })
}

// This tries fewer times, since a saved survey leads to the desk, which needs a real browser.
test "around a change of the clocks, no survey is dated late" {
  set_time_limit(2m)
  (name, device) = each(zone_names)
  play_in_zone(name, () => {
    (port, tab, clocks) = (small_port(), tab_in(device, "sam"), zone_called(name))
    for at in around_changes(clocks, [0m]) {
      survey_by_form(tab, port.stretch_id("Dock Cut"), as_typed(clocks, at))
      expect port.stretch("Dock Cut").measured_at == readings(clocks, at).min()
    }
  })
}

test "while the clocks are going back, a report gets the latest moment that has come" {
  // When it's sent and when it's dated, from the change. The second is from a watch that's fast.
  cases: [(Duration, Duration)] = [(-40m, -45m), (14m, 14m), (20m, 15m)]
  (sent, dated) = each(cases)
  play_in_zone("Europe/Berlin", () => {
    clocks = zone_called("Europe/Berlin")
    going_forward = clocks.next_change(Clock.now()) else panic("they go forward in March")
    change = clocks.next_change(going_forward + 24h) else panic("they go back in October")
    scenarios.wait(change + sent - Clock.now())
    port = small_port()
    report_by_form(
      tab_in("UTC", "sam"),
      port.stretch_id("Dock Cut"),
      as_typed(clocks, change + 15m),
    )
    expect change + dated <= port.open_reports()[0].noticed_at < change + dated + 1m
  })
}

test "a time that the port's clocks skip is read as if they hadn't changed yet" {
  play_in_zone("Europe/Berlin", () => {
    (port, tab) = (bar_and_quay(), tab_in("America/New_York", "sam"))
    report_by_form(tab, port.stretch_id("Bar"), "2026-03-29T02:30")
    survey_by_form(tab, port.stretch_id("Bar"), "2026-03-29T02:30")

    // Only the device's clocks skip this one.
    report_by_form(tab, port.stretch_id("Bar"), "2026-03-08T02:30")
    tab.visit("/log")
    expect tab.texts(css(".log p + small")) == [
      "Noticed Mar 8, 2026, 2:30 AM",
      "Measured Mar 29, 2026, 3:30 AM",
      "Noticed Mar 29, 2026, 3:30 AM",
    ]
  })
}

test "the zone is UTC until it's set, and setting it moves no saved moment" {
  play(() => {
    (port, tab) = (bar_and_quay(), tab_in("Asia/Tokyo", "pia"))
    report_by_form(tab, port.stretch_id("Bar"), "2027-03-01T08:30")
    expect tab.has_text(css(".report"), "8:30 AM")
    scenarios.start(["TIME_ZONE=Europe/Berlin"])
    if each(true, false) { tab.reload() } else { scenarios.wait(30s) }
    expect tab.has_text(css(".report"), "9:30 AM")
    expect "{port.open_reports()[0].noticed_at}" == "2027-03-01T08:30:00.000Z"
  })
}

fn zone_called(name: Str) -> Zone { tzdata.load(name) else panic("there's no such zone") }

// The moments that are these offsets from the past year's two changes.
fn around_changes(clocks: Zone, offsets: [Duration]) -> List<Moment> {
  last = clocks.previous_change(Clock.now()) else panic("its clocks change")
  before = clocks.previous_change(last - 24h) else panic("they change twice a year")
  offsets.map(offset => before + offset) + offsets.map(offset => last + offset)
}

// Every moment at which the clocks show what they do at this one.
fn readings(clocks: Zone, at: Moment) -> List<Moment> {
  match clocks.to_moment(clocks.to_local(at)) {
    :ambiguous(first, second) => [first, second]
    else => [at]
  }
}

fn as_typed(clocks: Zone, at: Moment) -> Text { clocks.format("%Y-%m-%dT%H:%M", at) }

fn report_by_form(tab: BrowserTab, stretch_id: Str, noticed_at: Str) {
  tab.visit("/reports/new?stretch={stretch_id}")
  tab.type("When did you notice it?", noticed_at)
  tab.type("What did you notice?", "Touched bottom")
  tab.click("Send report")
}

fn survey_by_form(tab: BrowserTab, stretch_id: Str, measured_at: Str) {
  tab.visit("/survey/{stretch_id}")
  fill_in_survey(tab, "9", at: measured_at)
  tab.click("Save survey")
}
