// The form in which a surveyor enters a measurement. Beside it is what saving that would do, since
// a slip here could send a ship into water that's too shallow for it.
import calls
import router
import zone { LocalTime }
import widgets/toasts
import ../../share/closing { OpenReport, is_answered }
import ../../share/depths { Depth }
import ../../share/lowerings { depth_to_list, ruling }
import ../../share/preview { Prospect, after_survey, surveyed_berth }
import ../../share/verdicts { ships_on }
import ../../src/port
import ../../src/reports
import ../../src/ships
import ../../src/surveys { Basis, Tally }
import ./forms { DepthField, FormButtons }
import ./layout { Shell }
import ./port_time
import ./preview_parts { BerthChanges, ReportChanges, VerdictChanges }

view SurveyScreen(id: Text) at "/survey/{id}" in Shell {
  live basis = await Server.surveys.request(id)
  live chart = await Server.port.chart()
  live open = await Server.surveys.open_reports(id)
  live oldest = await Server.reports.oldest_on(id)
  live expected = await Server.ships.expected()
  live name = @chart.stretch(id)?.name else ""
  live decision = calls.deciding_on(@basis)
  var depth: Depth? = none

  // This has no default. If it began as the present, a survey that's entered a day late would close
  // that day's reports.
  var typed_time: LocalTime? = none
  live measured_at = @typed_time.map(typed => port_time.earliest(typed))
  live prospect = prospect_of(@basis, @open, @depth, @measured_at)

  fn enter(depth: Depth, measured_at: LocalTime) {
    tally = await Server.surveys.enter(@decision.seen, depth, port_time.earliest(measured_at))
    toasts.show(summary(tally), kind: :success)
    router.push("/")
  }

  <title>"Survey of {@name}"</title>
  <main class="flow">
    <hgroup>
      <h1>"Survey of {@name}"</h1>
      <p>
        "Listed at {@basis.listed} m"
        if @basis.last_measured_at is some(at) { ", last measured {port_time.date_time(at)}" }
      </p>
    </hgroup>
    <div class="columns survey">
      <form class="card" on.submit={await enter(form)}>
        <DepthField
          label="Least depth measured (m)"
          hint="Below chart datum, rounded down to a tenth. It becomes the listed depth, unless that has been lowered further since."
          name="depth"
          value={edit @depth}
          required
        />
        <div class="field">
          <label>
            "When was it measured?"
            <input name="measured_at" type="datetime-local" value={edit @typed_time} required/>
          </label>
          <small class="muted">"Give the time that the sounding began. {port_time.hint()}"</small>
        </div>
        if @depth is some(found) and found > @basis.listed {
          <p class="alert warning">"That's {found - @basis.listed} m deeper than listed."</p>
        }
        if (@depth, @measured_at) is (some(found), some(at))
            and ruling(found, at, @basis.lowerings) is some(why) {
          <p class="alert ruling">{why}</p>
        }
        <FormButtons label="Save survey" on.cancel={router.return_to("/")}/>
      </form>
      <div class="stack wide">
        <h2>"Open reports"</h2>
        <ReportChanges
          reports={@oldest}
          total={@basis.report_count}
          if_none="There are none on this stretch."
        >
          view badge(report) {
            if @measured_at is some(at) {
              <ClosingBadge closes={is_answered(report.noticed_at, at)}/>
            }
          }
          view counts() {
            if @measured_at is some(at) { <ClosingCounts reports={@open} measured_at={at}/> }
          }
        </ReportChanges>
        if @measured_at is some(at) and @open.any(it => not is_answered(it.noticed_at, at)) {
          <small class="muted">
            "A survey only closes what was noticed before it was measured."
          </small>
        }
        <BerthChanges berths={@chart.berths_beyond(id).map(it => surveyed_berth(it, @prospect))}/>
        if @prospect is some(prospect) {
          <VerdictChanges ships={ships_on(@chart, @expected)} prospect={prospect}/>
        }
      </div>
    </div>
  </main>
}

// This is none until both fields are filled in.
fn prospect_of(basis: Basis, open: [OpenReport], depth: Depth?, measured_at: Moment?) -> Prospect? {
  at = try measured_at
  listed = depth_to_list(try depth, at, basis.lowerings)
  after_survey(basis.stretch_id, listed, at, open)
}

fn summary(tally: Tally) -> Text {
  closed: Text = "Survey saved. It closed {tally.closed.with_noun("report", "reports")}"
  if tally.still_open == 0 { "{closed}." } else { "{closed}, and left {tally.still_open} open." }
}

view ClosingBadge(closes: Bool) {
  if closes {
    <span class="badge success">"Will close"</span>
  } else {
    <span class="badge warning">"Stays open"</span>
  }
}

view ClosingCounts(reports: [OpenReport], measured_at: Moment) {
  live closing = reports.count(report => is_answered(report.noticed_at, measured_at))

  <p class="row report-counts">
    <span class="badge success">"{@closing.with_commas()} will close"</span>
    if @closing < reports.size {
      <span class="badge warning">"{(reports.size - @closing).with_commas()} will stay open"</span>
    }
  </p>
}
