// Ships' calls, from when one is expected to when it has arrived or been cancelled.
import calls
import server/backend { Now, Tx, User }
import ../share/ship_calls { CallDetails, ExpectedCall, timing_of }
import ./access
import ./log
import ./state { ShipCall, State }
import ./times

// Gives the soonest first, and then in the order entered. Since this takes `now`, a page that
// follows it is sent each new timing, even if nothing is saved.
export query expected(_user: User, db: State, now: Now) -> List<ExpectedCall> {
  read_expected(db, now)
}

pub fn read_expected(db: State, now: Moment) -> List<ExpectedCall> {
  db.ship_calls.all_by(it => it.due).keys().map(id => {
    call = db.ship_calls.get(id) else panic("the index has just given it")
    ExpectedCall { id, details: call.details, timing: timing_of(call.details.due_at, now) }
  })
}

// Returns the new call's id.
export mutation add(edit db: State, edit tx: Tx, details: CallDetails) -> Text {
  access.permit(tx.role, :keep_calls)
  berth = berth_name(db, details.berth_id)
  times.check_is_within_a_year(details.due_at, tx.now, "due_at")

  id = tx.new_id()
  db.ship_calls.insert(id, ShipCall { details })
  CallDetails { ship, draft, clearance, tide, .. } = details
  figures: Text = "a draft of {draft} m, a clearance of {clearance} m and a tide of {tide} m"
  record(edit db, edit tx, details, "added a call by {ship} at {berth}, with {figures}")
  id
}

fn berth_name(db: State, id: Str) -> Text {
  db.berths.get(id)?.name else fail calls.not_found("That berth isn't in the port any more.")
}

// A busy berth's calls would bury its stretch's history, so they're only in the port's log.
fn record(edit db: State, edit tx: Tx, details: CallDetails, text: Str) {
  log.record(edit db, edit tx, :call, none, text, observed_at: details.due_at)
}
