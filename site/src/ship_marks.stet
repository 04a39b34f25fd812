// Small parts that show a ship's verdict or its time.
import ../../share/verdicts { Ship, Verdict }
import ./in_touch { is_confirmed }
import ./port_time

// Whether this verdict, worked out from the ship's figures, is too old to show. Only Clear ever is,
// since no other would send a ship in.
pub fn is_withheld(verdict: Verdict, ship: Ship) -> Bool {
  verdict is :clear and not is_confirmed(ship.revision)
}

pub view VerdictBadge(verdict: Verdict, ship: Ship) {
  live is_known = not is_withheld(verdict, ship)

  <span
    class="badge verdict"
    class.danger={verdict is :too_deep | :held}
    class.warning={verdict is :unconfirmed}
    class.success={verdict is :clear and @is_known}
  >
    {if @is_known { verdict.title } else { "Not known" }}
  </span>
}

pub view DueTime(ship: Ship) {
  "due {port_time.date_time(ship.details.due_at)}"
  if ship.timing is :overdue {
    " "
    <span class="badge warning">"Overdue"</span>
  }
}

// Names may repeat, so a ship in a list comes with its berth and its time.
pub view ShipAndTime(ship: Ship) {
  <span class="ship">
    <strong>{ship.details.ship}</strong>
    " at "
    <a href="/berths/{ship.berth.id}">{ship.berth.name}</a>
    ", "
    <DueTime ship={ship}/>
  </span>
}
