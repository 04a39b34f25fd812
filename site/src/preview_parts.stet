// The parts that the previews of a survey and a voiding both have.
import ../../share/preview { BerthChange, Prospect }
import ../../share/verdicts { Ship }
import ../../src/reports { ShownReport }
import ./figures { DepthChange, UncountedBadge }
import ./port_time
import ./ship_marks { ShipAndTime, VerdictBadge }

// Lists the reports, each with a `badge` for what will become of it. If only some of the `total`
// were sent, it gives `counts` in place of the list.
pub view ReportChanges(
  reports: [ShownReport],
  total: Size,
  if_none: Str,
  badge: view(ShownReport),
  counts: view(),
) {
  if reports.size < total {
    <p>"There are {total.with_commas()}, which is too many to list."</p>
    counts()
  } else {
    if reports.is_empty() { <p class="muted">{if_none}</p> }
    <ul class="list report-preview">
      for report in reports {
        <li>
          <div>
            <span class="remarks">{report.remarks}</span>
            <small>"Noticed by {report.reporter}, {port_time.date_time(report.noticed_at)}"</small>
          </div>
          badge(report)
        </li>
      }
    </ul>
  }
}

pub view BerthChanges(berths: [BerthChange]) {
  <h2>"Berths beyond it"</h2>
  if berths.is_empty() {
    <p class="muted">"No berth is reached through this stretch."</p>
  }
  <ul class="list berth-preview">
    for berth in berths {
      <li>
        <div>{berth.name}</div>
        if berth.is_warned { <UncountedBadge/> }
        <DepthChange from={berth.from} to={berth.to}/>
      </li>
    }
  </ul>
}

// These are no part of what the surveyor sends back, so a change to a call never makes their screen
// stale.
pub view VerdictChanges(ships: [Ship], prospect: Prospect) {
  live changing = ships.filter(ship => prospect.verdict(ship) != ship.verdict())

  <h2>"Ships whose verdict would change"</h2>
  if @changing.is_empty() { <p class="muted">"No verdict would change."</p> }
  <ul class="list ship-preview">
    for ship in @changing {
      <li>
        <div><ShipAndTime ship={ship}/></div>
        <span class="change">
          <VerdictBadge verdict={ship.verdict()} ship={ship}/>
          " → "
          <VerdictBadge verdict={prospect.verdict(ship)} ship={ship}/>
        </span>
      </li>
    }
  </ul>
}
