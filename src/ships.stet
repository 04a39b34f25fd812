// Ships' calls, from when one is expected to when it has arrived or been cancelled.
import calls { Edit, Seen }
import server/backend { Now, Tx, User }
import ../share/chart { PlaceName }
import ../share/ship_calls { CallDetails, Expected, ExpectedCall, timing_of }
import ./access
import ./log
import ./roles
import ./spelling
import ./state { CallOutcome, Ending, ShipCall, State }
import ./times
import ./true_chart { expected_row, is_true_call }

pub data EndedCall {
  key id: Text,
  details: CallDetails,
  berth_name: Text,
  outcome: CallOutcome,
  ended_at: Moment,
}

// `next` is what to pass as `before` for the following page, if there is one.
pub data EndedPage { calls: List<EndedCall>, next: Text? }

const page_size = 30

// Gives the soonest first, and then in the order entered. Since this takes `now`, a page that
// follows it is sent each new timing, even if nothing is saved.
export query expected(_user: User, db: State, now: Now) -> Expected {
  claim succeeds and result.calls == read_expected(db, now) and result.revision == db.revision()

  Expected { calls: read_expected(db, now), revision: db.revision() }
}

pub fn read_expected(db: State, now: Moment) -> List<ExpectedCall> {
  claim every shown in result { is_true_call(db, now, shown) }
  claim every i in 1..result.size { result[i - 1].details.due_at <= result[i].details.due_at }
  claim every id: Text {
    expected_row(db, id) is none or any shown in result { shown.id == id }
  }

  db.ship_calls.all_by(it => it.due).keys().map(id => {
    call = db.ship_calls.get(id) else panic("the index has just given it")
    ExpectedCall { id, details: call.details, timing: timing_of(call.details.due_at, now) }
  })
}

// Gives the last to end first.
export query ended(_user: User, db: State, before: Text?) -> EndedPage {
  page = db.ship_calls
    .all_by(it => it.ended)
    .reversed()
    .page(before else "", page_size, (id, call) => {
      Ending { outcome, at, berth_name } = try call.ending
      some(EndedCall { id, details: call.details, berth_name, outcome, ended_at: at })
    })

  EndedPage { calls: page.items, next: page.next }
}

// Returns the new call's id.
export mutation add(edit db: State, edit tx: Tx, details: CallDetails) -> Text {
  claim succeeds
    == (roles.with_rank(old tx.role) is not :pilot
      and not spelling.looks_blank(details.ship)
      and old db.berths.row(details.berth_id) is not none
      and old tx.now - 8760h <= details.due_at <= old tx.now + 8760h)
  claim if succeeds { expected_row(db, result) == details }

  access.permit(tx.role, :keep_calls)
  check_is_named(details)
  berth = name_of_berth(db, details.berth_id)
  times.check_is_within_a_year(details.due_at, tx.now, "due_at")

  id = tx.new_id()
  db.ship_calls.insert(id, ShipCall { details })
  CallDetails { ship, draft, clearance, tide, .. } = details
  figures: Text = "a draft of {draft} m, a clearance of {clearance} m and a tide of {tide} m"
  record(edit db, edit tx, details, "added a call by {ship} at {berth}, with {figures}")
  id
}

export mutation update(
  edit db: State,
  edit tx: Tx,
  id: Text,
  change: Edit<CallDetails>,
) -> CallDetails {
  claim if succeeds { expected_row(db, id) == result }

  access.permit(tx.role, :keep_calls)
  saved = expected_details(db, id)
  details = change.over(saved)
  if details == saved { return details }
  if details.ship != saved.ship { check_is_named(details) }
  if details.due_at != saved.due_at {
    times.check_is_within_a_year(details.due_at, tx.now, "due_at")
  }

  changes = changes_in_words(saved, details, name_of_berth(db, details.berth_id)).join(", ")
  text: Text = "changed {saved.ship}'s call at {name_of_berth(db, saved.berth_id)}: {changes}"
  db.ship_calls.put(id, ShipCall { details })
  record(edit db, edit tx, details, text)
  details
}

fn check_is_named(details: CallDetails) {
  if spelling.looks_blank(details.ship) {
    fail calls.invalid("Enter a name of up to 40 characters.", field: "ship")
  }
}

// The new time goes beside the line and not in its words, so that it's shown in the port's zone.
fn changes_in_words(was: CallDetails, now: CallDetails, berth: Str) -> List<Text> {
  var changes = List<Text>()
  if now.ship != was.ship { changes.push("the name to {now.ship}") }
  if now.berth_id != was.berth_id { changes.push("the berth to {berth}") }
  if now.due_at != was.due_at { changes.push("the time due") }
  if now.draft != was.draft {
    changes.push("the draft from {was.draft} m to {now.draft} m")
  }

  if now.clearance != was.clearance {
    changes.push("the clearance from {was.clearance} m to {now.clearance} m")
  }

  if now.tide != was.tide { changes.push("the tide from {was.tide} m to {now.tide} m") }
  changes
}

// Anyone who is signed in may do this, whatever the call's verdict.
export mutation mark_arrived(edit db: State, edit tx: Tx, id: Text, seen: Seen<CallDetails>) {
  claim succeeds == may_end(old db, id, seen.value)
  claim if succeeds { db.ship_calls.row(id)?.ending?.outcome == :arrived }

  end(edit db, edit tx, id, seen, :arrived)
}

export mutation cancel(edit db: State, edit tx: Tx, id: Text, seen: Seen<CallDetails>) {
  claim succeeds == (roles.with_rank(old tx.role) is not :pilot and may_end(old db, id, seen.value))
  claim if succeeds { db.ship_calls.row(id)?.ending?.outcome == :cancelled }

  access.permit(tx.role, :keep_calls)
  end(edit db, edit tx, id, seen, :cancelled)
}

fn end(edit db: State, edit tx: Tx, id: Str, seen: Seen<CallDetails>, outcome: CallOutcome) {
  details = expected_details(db, id)
  seen.check_unchanged(details)
  berth_name = name_of_berth(db, details.berth_id)
  db.ship_calls.put(id, ShipCall { details, ending: Ending { outcome, at: tx.now, berth_name } })
  text: Text = match outcome {
    :arrived => "marked {details.ship} arrived at {berth_name}"
    :cancelled => "cancelled {details.ship}'s call at {berth_name}"
  }

  record(edit db, edit tx, details, text)
}

fn expected_details(db: State, id: Str) -> CallDetails {
  call = db.ship_calls.get(id) else fail calls.not_found("There's no such call.")
  match call.ending?.outcome {
    none => call.details
    some(:arrived) => fail calls.invalid("That ship has already arrived.")
    some(:cancelled) => fail calls.invalid("That call has been cancelled.")
  }
}

fn name_of_berth(db: State, id: Str) -> PlaceName {
  db.berths.get(id)?.name else fail calls.not_found("That berth isn't in the port any more.")
}

// A busy berth's calls would bury its stretch's history, so they're only in the port's log.
fn record(edit db: State, edit tx: Tx, details: CallDetails, text: Str) {
  log.record(edit db, edit tx, :call, none, text, observed_at: details.due_at)
}

// ## What has to be accepted

// The call is still expected, and the person's screen is up to date.
spec fn may_end(db: State, id: Str, seen: CallDetails) -> Bool {
  expected_row(db, id) == seen and db.berths.row(seen.berth_id) is not none
}
