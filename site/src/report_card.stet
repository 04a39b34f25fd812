// One report, with the buttons that this person may use on it.
import locale
import widgets/dialog
import widgets/relative_time { RelativeTime }
import ../../src/reports { ListedReport }

pub view ReportCard(report: ListedReport) {
  <li class="card report" tabindex="-1">
    <div class="stack">
      <div class="row">
        <h3>{report.stretch_name}</h3>
        if report.outcome is :withdrawn { <span class="badge">"Withdrawn"</span> }
      </div>
      <p class="remarks">{report.remarks}</p>
      <small class="muted">
        "Noticed by {report.reporter}, {locale.date_time(report.noticed_at)} ("
        <RelativeTime at={report.noticed_at} is_past={true}/>
        ")"
      </small>
    </div>
    <dl class="figures">
      <div><dt>"Listed"</dt><dd>"{report.listed} m"</dd></div>
      <div>
        <dt>"Reading"</dt>
        <dd>
          if report.reading is some(reading) { "{reading} m" } else { "None" }
        </dd>
      </div>
    </dl>
    if report.may_withdraw {
      <footer class="row"><WithdrawButton id={report.id}/></footer>
    }
  </li>
}

view WithdrawButton(id: Str) {
  <button
    class="ghost"
    on.click={
      detail = "It stays on record, but won't ask for a survey any more."
      if await dialog.confirm("Withdraw this report?", detail: detail, accept: "Withdraw it") {
        await Server.reports.withdraw(id)
      }
    }
  >
    "Withdraw"
  </button>
}
