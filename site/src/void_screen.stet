// The form in which a surveyor voids a survey, beside what that would do. Its address names the
// survey and not the stretch, so that a second press can never void the one before.
import calls
import router
import widgets/toasts
import ../../share/depths { Depth }
import ../../share/preview { ReportTotals, after_voiding }
import ../../share/verdicts { ships_on }
import ../../src/port
import ../../src/ships
import ../../src/state { Reason }
import ../../src/voiding
import ./figures { DepthChange }
import ./forms { FormButtons }
import ./layout { Shell }
import ./port_time
import ./preview_parts { BerthChanges, ReportChanges, VerdictChanges }

// Only draw this for a surveyor. It's empty if the stretch has no survey left.
pub view VoidLink(stretch_id: Str) {
  live last = Server.voiding.last_survey(stretch_id)

  if @last is some(some(id)) { <a class="button" href="/void/{id}">"Void last survey"</a> }
}

view VoidScreen(id: Text) at "/void/{id}" in Shell {
  live preview = await Server.voiding.preview(id)
  live reports = await Server.voiding.closed_reports(id)
  live chart = await Server.port.chart()
  live expected = await Server.ships.expected()
  live decision = calls.deciding_on(@preview)

  fn confirm(reason: Reason) {
    stretch_id = copy @preview.stretch_id
    await Server.voiding.void(@decision.seen, reason)
    toasts.show("The survey has been voided.", kind: :success)
    router.replace("/channel/{stretch_id}")
  }

  <title>"Void a survey of {@preview.stretch_name}"</title>
  <main class="flow">
    <hgroup>
      <h1>"Void a survey of {@preview.stretch_name}"</h1>
      <p>
        "Measured at {@preview.measured} m by {@preview.surveyor}, {port_time.date_time(@preview.measured_at)}"
      </p>
    </hgroup>
    <div class="columns survey">
      <form class="card" on.submit={await confirm(form)}>
        <div>
          <label>"Why is it void?" <textarea name="reason" rows="3" required></textarea></label>
        </div>
        <p class="alert warning">
          "This can't be undone. The survey stays on record, and the log will give your name and your reason."
        </p>
        <FormButtons
          label="Void survey"
          on.cancel={router.return_to("/channel/{@preview.stretch_id}")}
        />
      </form>
      <div class="stack wide">
        <h2>"Listed depth"</h2>
        <DepthChange from={@preview.listed_from} to={@preview.listed_to}/>
        <h2>"Reports that will reopen"</h2>
        <ReportChanges
          reports={@reports}
          total={@preview.reopened.count}
          if_none="This survey closed none."
        >
          view badge(report) { <ReopeningBadge temporary={report.assessment.temporary}/> }
          view counts() { <ReopeningCounts reopened={@preview.reopened}/> }
        </ReportChanges>
        <BerthChanges berths={@preview.berths}/>
        if @chart.stretch(@preview.stretch_id) is some(stretch) {
          prospect = after_voiding(stretch, @preview.listed_to, @preview.reopened)
          <VerdictChanges ships={ships_on(@chart, @expected)} prospect={prospect}/>
        }
      </div>
    </div>
  </main>
}

view ReopeningBadge(temporary: Depth?) {
  if temporary is some(depth) {
    <span class="badge warning">"Temporary {depth} m"</span>
  } else {
    <span class="badge danger">"Needs a temporary depth"</span>
  }
}

view ReopeningCounts(reopened: ReportTotals) {
  <p class="row report-counts">
    if reopened.temporary is some(depth) {
      <span class="badge warning">"Lowest temporary depth {depth} m"</span>
    }
    if reopened.unassessed > 0 {
      <span class="badge danger">
        "{reopened.unassessed.with_commas()} with no temporary depth"
      </span>
    }
  </p>
}
