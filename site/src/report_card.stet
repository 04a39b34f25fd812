// Reports' cards, each with the buttons that this person may use on it.
import widgets/dialog
import ../../share/chart { Chart }
import ../../src/port
import ../../src/reports { ShownReport }
import ./assess_form { AssessForm }
import ./figures { Figure }
import ./move_form { MoveDialog }
import ./port_time { TimeAgo }

pub view ReportCards(reports: [ShownReport]) {
  // The dialog isn't in a card, which would take it away unexplained if someone else moved or
  // closed that report first.
  var moving: (ShownReport, Chart)? = none

  fn open_dialog(take report: ShownReport) {
    chart = await Server.port.chart()
    @moving = (report, chart)
  }

  <ul class="cards">
    for report in reports {
      <ReportCard report={report} on.move={await open_dialog(report)}/>
    }
  </ul>
  if @moving is some((report, chart)) {
    <MoveDialog report={report} stretches={chart.stretches} on.close={@moving = none}/>
  }
}

view ReportCard(report: ShownReport, on.move) {
  <li class="card report" tabindex="-1">
    <div class="stack">
      <div class="row">
        <h3><a href="/channel/{report.stretch_id}">{report.stretch_name}</a></h3>
        if report.outcome is :open and report.assessment.temporary is none {
          <span class="badge danger">"Needs a temporary depth"</span>
        }
        if report.outcome is :withdrawn { <span class="badge">"Withdrawn"</span> }
      </div>
      if report.first_filed_on is some(name) {
        <small class="muted moved">"First filed on {name}"</small>
      }
      <p class="remarks">{report.remarks}</p>
      <small class="muted">
        "Noticed by {report.reporter}, {port_time.date_time(report.noticed_at)} ("
        <TimeAgo at={report.noticed_at}/>
        ")"
      </small>
      if report.outcome is :surveyed(surveyor, measured_at, depth) {
        <p class="status success">
          "Measured at {depth} m by {surveyor}, {port_time.date_time(measured_at)}"
        </p>
      }
    </div>
    <dl class="figures">
      if report.listed is not none { <Figure label="Listed" depth={report.listed}/> }
      <Figure label="Reading" depth={report.reading}/>
      <Figure
        label="Temporary"
        depth={report.assessment.temporary}
        class.doubt={report.outcome is :open}
      />
    </dl>
    if report.may_assess or report.may_move or report.may_withdraw {
      <footer class="row">
        if report.may_assess { <AssessForm report={report}/> }
        if report.may_survey {
          <a class="button small" href="/survey/{report.stretch_id}">"Enter survey"</a>
        }
        if report.may_move {
          <button class="small" on.click={await on.move()}>"Move"</button>
        }
        if report.may_withdraw { <WithdrawButton id={report.id}/> }
      </footer>
    }
  </li>
}

view WithdrawButton(id: Str) {
  <button
    class="ghost small"
    on.click={
      detail = "It stays on record, but won't ask for a survey any more."
      if await dialog.confirm("Withdraw this report?", detail: detail, accept: "Withdraw it") {
        await Server.reports.withdraw(id)
      }
    }
  >
    "Withdraw"
  </button>
}
