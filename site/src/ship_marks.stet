// Small parts that show a ship's verdict or its time.
import ../../share/verdicts { Ship, Verdict }
import ./port_time { Clocks }

pub view VerdictBadge(verdict: Verdict) {
  <span
    class="badge verdict"
    class.danger={verdict is :too_deep | :held}
    class.warning={verdict is :unconfirmed}
    class.success={verdict is :clear}
  >
    {verdict.title}
  </span>
}

pub view DueTime(ship: Ship, clocks: Clocks) {
  "due {clocks.date_time(ship.details.due_at)}"
  if ship.timing is :overdue {
    " "
    <span class="badge warning">"Overdue"</span>
  }
}

// Names may repeat, so a ship in a list comes with its berth and its time.
pub view ShipAndTime(ship: Ship, clocks: Clocks) {
  <span class="ship">
    <strong>{ship.details.ship}</strong>
    " at "
    <a href="/berths/{ship.berth.id}">{ship.berth.name}</a>
    ", "
    <DueTime ship={ship} clocks={clocks}/>
  </span>
}
