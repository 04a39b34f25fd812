// Who may do what. Everyone who has been invited may see the whole port, so this is only about
// changing it. `State.rules` holds the same limits again, for a mutation that forgets to ask.
import calls
import ../share/depths { Depth }
import ./roles
import ./roles { Role }
import ./state { Report }

// Each action has the words that someone gets if it isn't theirs to do.
pub table Action | refusal: Str {
  assess         | "Only the survey office can set a temporary depth."
  move_report    | "Only the survey office can move a report."
  keep_channel   | "Only the survey office can change the channel."
  keep_calls     | "Only the survey office can add, change or cancel a call."
  raise_depth    | "Only a surveyor can raise a depth."
  reroute        | "Only a surveyor can move or remove a stretch or a berth, since that could raise a depth."
  pass_on_name   | "That used to be another place's name. Only a surveyor can pass it on, since that could raise a depth."
  survey         | "Only a surveyor can enter a survey."
  void_survey    | "Only a surveyor can void a survey."
  manage_people  | "Only an admin can manage people."
}

// The first row that matches wins.
table may(role: Role, action: Action) -> Bool {
  :pilot    | _              => false
  _         | :assess or :move_report or :keep_channel or :keep_calls => true
  :surveyor | :raise_depth or :reroute or :pass_on_name or :survey or :void_survey => true
  :admin    | :manage_people => true
  _         | _              => false
}

// The page asks this, so that it offers only what the server would allow.
pub fn allowed(rank: Int) -> List<Action> {
  Action.all.filter(action => may(roles.with_rank(rank), action))
}

pub fn permit(rank: Int, action: Action) {
  // This is the table in NOTES.md, read by its rows.
  claim succeeds == match action {
    :assess | :move_report | :keep_channel | :keep_calls => roles.with_rank(rank) is not :pilot
    :raise_depth | :reroute | :pass_on_name | :survey | :void_survey => rank == Role.surveyor.rank()
    :manage_people => rank == Role.admin.rank()
  }

  if not may(roles.with_rank(rank), action) { fail calls.forbidden(action.refusal) }
}

// This is for a temporary depth that's deeper than its report's reading.
pub fn permit_overruling(rank: Int, reading: Depth) {
  claim succeeds == (rank == Role.surveyor.rank())

  if not may(roles.with_rank(rank), :raise_depth) {
    fail calls.forbidden("Only a surveyor can set a depth deeper than the reading of {reading} m.")
  }
}

// This is for moving a report whose temporary depth is all that keeps its stretch so shallow.
pub fn permit_deepening_move(rank: Int, stretch_name: Str) {
  claim succeeds == (rank == Role.surveyor.rank())

  if not may(roles.with_rank(rank), :raise_depth) {
    fail calls.forbidden(
      "Moving this report would raise the depth of {stretch_name}, which only a surveyor can do. Ask one to move it."
    )
  }
}

// Returns why this person may not withdraw the report, or none if they may.
pub fn withdrawal_refusal(user_id: Str, report: Report) -> Str? {
  if report.sighting.reporter_id != user_id {
    return "Only the person who filed a report can withdraw it."
  }

  if report.status is not :open { return "That report has already been closed." }
  if report.temporary is not none {
    return "That report has a temporary depth now, so only a survey can close it."
  }

  none
}
