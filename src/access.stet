// Who may do what. Everyone who has been invited may see the whole port, so this is only about
// changing it. `State.rules` holds the same limits again, for a mutation that forgets to ask.
import calls
import ./roles
import ./roles { Role }

// Each action has the words that someone gets if it isn't theirs to do.
pub table Action | refusal: Str {
  keep_channel   | "Only the survey office can change the channel."
  manage_people  | "Only an admin can manage people."
}

// The first row that matches wins.
table may(role: Role, action: Action) -> Bool {
  :pilot | _              => false
  _      | :keep_channel  => true
  :admin | :manage_people => true
  _      | _              => false
}

// The page asks this, so that it offers only what the server would allow.
pub fn allowed(rank: Int) -> List<Action> {
  Action.all.filter(action => may(roles.with_rank(rank), action))
}

pub fn permit(rank: Int, action: Action) {
  if not may(roles.with_rank(rank), action) { fail calls.forbidden(action.refusal) }
}
