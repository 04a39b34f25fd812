// One report, with the buttons that this person may use on it.
import widgets/dialog
import ../../src/reports { ListedReport }
import ./assess_form { AssessForm }
import ./figures { Figure }
import ./port_time { Clocks, TimeAgo }

pub view ReportCard(report: ListedReport, clocks: Clocks) {
  <li class="card report" tabindex="-1">
    <div class="stack">
      <div class="row">
        <h3><a href="/channel/{report.stretch_id}">{report.stretch_name}</a></h3>
        if report.outcome is :open and report.assessment.temporary is none {
          <span class="badge danger">"Needs a temporary depth"</span>
        }
        if report.outcome is :withdrawn { <span class="badge">"Withdrawn"</span> }
      </div>
      <p class="remarks">{report.remarks}</p>
      <small class="muted">
        "Noticed by {report.reporter}, {clocks.date_time(report.noticed_at)} ("
        <TimeAgo at={report.noticed_at} clocks={clocks}/>
        ")"
      </small>
      if report.outcome is :surveyed(surveyor, measured_at, depth) {
        <p class="status success">
          "Measured at {depth} m by {surveyor}, {clocks.date_time(measured_at)}"
        </p>
      }
    </div>
    <dl class="figures">
      if report.listed is not none { <Figure label="Listed" depth={report.listed}/> }
      <Figure label="Reading" depth={report.reading}/>
      <Figure
        label="Temporary"
        depth={report.assessment.temporary}
        class.doubt={report.outcome is :open}
      />
    </dl>
    if report.may_assess or report.may_withdraw {
      <footer class="row">
        if report.may_assess { <AssessForm report={report}/> }
        if report.may_survey {
          <a class="button small" href="/survey/{report.stretch_id}">"Enter survey"</a>
        }
        if report.may_withdraw { <WithdrawButton id={report.id}/> }
      </footer>
    }
  </li>
}

view WithdrawButton(id: Str) {
  <button
    class="ghost small"
    on.click={
      detail = "It stays on record, but won't ask for a survey any more."
      if await dialog.confirm("Withdraw this report?", detail: detail, accept: "Withdraw it") {
        await Server.reports.withdraw(id)
      }
    }
  >
    "Withdraw"
  </button>
}
