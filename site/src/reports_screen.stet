// The open reports, and the closed ones.
import icons { Icon }
import ../../src/reports
import ./layout { Shell }
import ./report_card { ReportCards }

view OpenReports() at "/reports" in Shell {
  live open = await Server.reports.open()

  <main class="flow">
    <ReportsHeader shows_closed={false}/>
    if @open.is_empty() { <p class="empty">"There are no open reports."</p> }
    // Those that have no temporary depth come first, since no berth's depth counts them yet.
    <ReportCards reports={@open.sorted_by(it => it.assessment.temporary is not none)}/>
  </main>
}

view ClosedReports(before: Text? = none) at "/reports/closed" in Shell {
  live page = await Server.reports.closed(before)

  <main class="flow">
    <ReportsHeader shows_closed={true}/>
    if @page.reports.is_empty() { <p class="empty">"There are no closed reports to show."</p> }
    <ReportCards reports={@page.reports}/>
    <nav class="row">
      if before is not none { <a href="/reports/closed">"Newest reports"</a> }
      if @page.next is some(next) {
        <a href="/reports/closed?before={next}" class="end">"Older reports"</a>
      }
    </nav>
  </main>
}

view ReportsHeader(shows_closed: Bool) {
  <title>"Reports"</title>
  <header>
    <h1>"Reports"</h1>
    <nav class="switch" aria-label="Which reports">
      <a href="/reports" aria-current={if not shows_closed { "page" }}>
        "Open"
      </a>
      <a href="/reports/closed" aria-current={if shows_closed { "page" }}>
        "Closed"
      </a>
    </nav>
    <a class="button primary" href="/reports/new">
      <Icon name={icons.flag}/>
      "Report shallow water"
    </a>
  </header>
}
