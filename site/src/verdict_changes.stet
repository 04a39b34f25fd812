// The part of a survey's or a voiding's preview that's about ships. It's no part of what the
// surveyor sends back, so a change to a call never makes their screen stale.
import ../../share/outlook { Prospect }
import ../../share/verdicts { Ship }
import ./port_time { Clocks }
import ./ship_marks { ShipAndTime, VerdictBadge }

pub view VerdictChanges(ships: [Ship], prospect: Prospect, clocks: Clocks) {
  live changing = ships.filter(ship => prospect.verdict(ship) != ship.verdict())

  <h2>"Ships whose verdict would change"</h2>
  if @changing.is_empty() { <p class="muted">"No verdict would change."</p> }
  <ul class="list ship-preview">
    for ship in @changing {
      <li>
        <div><ShipAndTime ship={ship} clocks={clocks}/></div>
        <span class="change">
          <VerdictBadge verdict={ship.verdict()} ship={ship}/>
          " → "
          <VerdictBadge verdict={prospect.verdict(ship)} ship={ship}/>
        </span>
      </li>
    }
  </ul>
}
