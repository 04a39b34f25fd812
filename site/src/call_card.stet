// One expected call, with its verdict.
import locale
import ../../share/chart { Stretch }
import ../../share/ship_calls { CallDetails }
import ../../share/verdicts { Ship }
import ./figures { UncountedBadge }
import ./port_time { Clocks }
import ./ship_marks { DueTime, VerdictBadge }

pub view CallCard(ship: Ship, clocks: Clocks) {
  <li class="card report call">
    <div class="stack">
      <div class="row">
        <h3>{ship.details.ship}</h3>
        <VerdictBadge verdict={ship.verdict()}/>
        if ship.berth.unassessed() > 0 { <UncountedBadge/> }
      </div>
      <p class="due">
        <a href="/berths/{ship.berth.id}">{ship.berth.name}</a>
        ", "
        <DueTime ship={ship} clocks={clocks}/>
      </p>
      if ship.verdict() is not :clear { <p class="why">{explanation(ship)}</p> }
      <CallFigures details={ship.details}/>
    </div>
    <dl class="figures">
      <div><dt>"Needs"</dt><dd>"{ship.need()} m"</dd></div>
      if ship.spare() < 0.0 {
        <div><dt>"Short by"</dt><dd class="danger">"{-ship.spare()} m"</dd></div>
      } else {
        <div><dt>"To spare"</dt><dd>"{ship.spare()} m"</dd></div>
      }
    </dl>
  </li>
}

pub view CallFigures(details: CallDetails) {
  <small class="muted">
    "Draft {details.draft} m · clearance {details.clearance} m · tide {details.tide} m"
  </small>
}

fn explanation(ship: Ship) -> Text {
  causes = ship.causes()
  match ship.verdict() {
    :too_deep => "Too deep for {locale.list(causes.map(it => "{it.name} (listed {it.listed} m)"))}."
    :held => "Held by {locale.list(causes.map(it => "{it.name} ({it.usable()} m for now)"))}."
    :unconfirmed => "No temporary depth yet for a report on {locale.list(causes.map(with_reading))}."
    :clear => ""
  }
}

fn with_reading(stretch: Stretch) -> Text {
  reading = stretch.unassessed_reading else return stretch.name
  "{stretch.name} (lowest reading {reading} m)"
}
