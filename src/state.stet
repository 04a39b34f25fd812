// What the server saves. Rows are held in memory, and each change is synced to a log on disk before
// the reply is sent. rules.stet has the rules that every change has to follow.
part rules

import system
import unicode
import server/members
import server/saved_state
import server/store
import ../share/chart { PlaceName }
import ../share/depths { Depth }
import ../share/lowerings { Lowering }
import ../share/ship_calls { CallDetails }
import ./deepening
import ./roles
import ./roles { Role }
import ./spelling

// A form shows the message that follows each `where`.
pub type UserName = Text
  where not it.is_blank() and it.char_count() <= 100, "Enter a name of up to 100 characters."

// Two names have the same key if they only differ by case, extra spaces, or the characters that
// Unicode says to ignore. That's fewer than `spelling.is_invisible` knows of, and has to stay so:
// keys are saved in `name_holders`, and a name whose key changed would lose its record there.
pub fn place_key(name: Str) -> Text {
  var visible = ""
  for char in name.chars {
    if not unicode.is_default_ignorable(char) { visible.push_char(char) }
  }

  unicode.name_key(unicode.words(visible).join(" "))
}

pub type PlaceKind = stretch | berth

// A name's key in `State.name_holders`.
pub fn PlaceKind.key(self, name: Str) -> (Text, Text) { (@name, place_key(name)) }

// A length of channel. `parent_id` is the next one toward the sea, and is none if it starts there.
// `survey_id` is its latest survey that isn't void, and `lowerings` are in the order that they were
// made.
pub data Stretch {
  name: PlaceName,
  parent_id: Text?,
  listed: Depth,
  survey_id: Text? = none,
  lowerings: List<Lowering> = [],
}

pub data StretchIndexes { name: store.Index<Text>, parent: store.Index<Text> }

pub StretchIndexes is store.Indexes<Text, Stretch> {
  fn add_keys(edit self, _id: Text, stretch: Stretch) {
    @name.add(place_key(stretch.name))
    if stretch.parent_id is some(parent_id) { @parent.add(parent_id) }
  }
}

pub data Berth { name: PlaceName, stretch_id: Text }

pub data BerthIndexes { name: store.Index<Text>, stretch: store.Index<Text> }

pub BerthIndexes is store.Indexes<Text, Berth> {
  fn add_keys(edit self, _id: Text, berth: Berth) {
    @name.add(place_key(berth.name))
    @stretch.add(berth.stretch_id)
  }
}

pub type Remarks = Text
  where not it.is_blank() and it.char_count() <= 1_000,
    "Say what you noticed, in up to 1,000 characters."

// What someone reported, which never changes. `stretch_id` is where they filed it, and `reading` is
// the depth that they saw, if they have one.
pub data Sighting {
  stretch_id: Text,
  reporter_id: Text,
  noticed_at: Moment,
  reading: Depth?,
  remarks: Remarks,
}

pub type ReportStatus = open | withdrawn | surveyed(survey_id: Text)

// `temporary` is the cautious depth that the survey office has given it, and `moved_to` is the
// stretch that it was last moved to.
pub data Report {
  sighting: Sighting,
  temporary: Depth? = none,
  status: ReportStatus = :open,
  moved_to: Text? = none,
  move_count: Size = 0,
}

// The stretch that it's on now.
pub fn Report.stretch_id(self) -> Text { @moved_to else @sighting.stretch_id }

// `open_on` finds a stretch's open reports by its id, and `closed_by` those that a survey closed.
pub data ReportIndexes { open_on: store.Index<Text>, closed_by: store.Index<Text> }

pub ReportIndexes is store.Indexes<Text, Report> {
  fn add_keys(edit self, _id: Text, report: Report) {
    if report.status is :open { @open_on.add(report.stretch_id()) }
    if report.status is :surveyed(survey_id) { @closed_by.add(survey_id) }
  }
}

// How a stretch stood just before a survey was entered.
pub data Replaced { listed: Depth, survey_id: Text?, lowering_count: Size }

// `replaced` is none for a survey from a release that didn't keep it.
pub data Survey {
  stretch_id: Text,
  surveyor_id: Text,
  measured_at: Moment,
  depth: Depth,
  replaced: Replaced? = none,
}

pub type Reason = Text
  where not unicode.trim(it).is_empty() and it.char_count() <= 1_000,
    "Give a reason, in up to 1,000 characters."

pub data Voiding { surveyor_id: Text, reason: Reason }

pub type CallOutcome = arrived | cancelled

// `berth_name` is what its berth was called then, since that may later be renamed or removed.
pub data Ending { outcome: CallOutcome, at: Moment, berth_name: PlaceName }

// A call is expected until it has an `ending`.
pub data ShipCall { details: CallDetails, ending: Ending? = none }

// `due` has the expected calls by their times, and `expected_at` finds a berth's by its id. `ended`
// has the others, by when they ended.
pub data CallIndexes {
  due: store.Index<Moment>,
  expected_at: store.Index<Text>,
  ended: store.Index<Moment>,
}

pub CallIndexes is store.Indexes<Text, ShipCall> {
  fn add_keys(edit self, _id: Text, call: ShipCall) {
    if call.ending is some(ending) {
      @ended.add(ending.at)
    } else {
      @due.add(call.details.due_at)
      @expected_at.add(call.details.berth_id)
    }
  }
}

pub type Topic = channel | report | survey | call

// `observed_at` is when a report was noticed, a survey was measured or a ship is due, and `at` when
// it was entered. A line about a call has no `stretch_id`, and one about a report's move also has
// the stretch that it left.
pub data LogEntry {
  at: Moment,
  user_id: Text,
  topic: Topic,
  stretch_id: Text?,
  text: Text,
  observed_at: Moment? = none,
  left_stretch_id: Text? = none,
}

pub data LogIndexes { stretch: store.Index<Text> }

pub LogIndexes is store.Indexes<Text, LogEntry> {
  fn add_keys(edit self, _id: Text, entry: LogEntry) {
    if entry.stretch_id is some(stretch_id) { @stretch.add(stretch_id) }
    if entry.left_stretch_id is some(stretch_id) { @stretch.add(stretch_id) }
  }
}

// Each table but the last is by id. Everyone who is signed in may see all of these rows.
pub type State {
  // Show these to others, and not email addresses.
  pub names: store.Table<Text, UserName> = store.Table(),
  pub stretches: store.Table<Text, Stretch, store.InMemory, StretchIndexes> = store.Table(),
  pub berths: store.Table<Text, Berth, store.InMemory, BerthIndexes> = store.Table(),
  pub reports: store.Table<Text, Report, store.InMemory, ReportIndexes> = store.Table(),
  pub surveys: store.Table<Text, Survey> = store.Table(),
  pub voidings: store.Table<Text, Voiding> = store.Table(),  // by the survey's id
  pub ship_calls: store.Table<Text, ShipCall, store.InMemory, CallIndexes> = store.Table(),
  pub log: store.Table<Text, LogEntry, store.InMemory, LogIndexes> = store.Table(),

  // The id of the last stretch or berth to have a name, which may since have been renamed or
  // removed.
  pub name_holders: store.Table<(Text, Text), Text> = store.Table(),
}

pub State is store.Tables

// This goes up at every change to the port, since each adds a line to the log.
pub fn State.revision(self) -> Size { @log.size() }

pub fn State.last_measured_at(self, stretch: Stretch) -> Moment? {
  @surveys.get(try stretch.survey_id)?.measured_at
}

pub fn State.place_name(self, kind: PlaceKind, id: Str) -> PlaceName? {
  match kind {
    :stretch => @stretches.get(id)?.name
    :berth => @berths.get(id)?.name
  }
}

// The id of the place that has this name, or else of the last to have it, unless that's been
// removed.
pub fn State.last_called(self, kind: PlaceKind, name: Str) -> Text? {
  holders = match kind {
    :stretch => @stretches.all_with_key(it => it.name, place_key(name)).keys()
    :berth => @berths.all_with_key(it => it.name, place_key(name)).keys()
  }

  id = holders.first() else try @name_holders.get(kind.key(name))
  if @place_name(kind, id) is none { none } else { id }
}

// Whether any stretch or berth is reached through this one.
pub fn State.leads_anywhere(self, stretch_id: Str) -> Bool {
  @stretches.count_by(it => it.parent, stretch_id) > 0
    or @berths.count_by(it => it.stretch, stretch_id) > 0
}

pub fn State.is_in_doubt(self, stretch_id: Str) -> Bool {
  @reports.count_by(it => it.open_on, stretch_id) > 0
}

// Whether the stretch's listed depth, or that of an open report on it, is this or less.
pub fn State.is_as_shallow_as(self, stretch_id: Str, depth: Depth) -> Bool {
  open = @reports.all_with_key(it => it.open_on, stretch_id).values()
  @stretches.get(stretch_id) is some(stretch) and stretch.listed <= depth
    or open.any(report => report.temporary is some(limit) and limit <= depth)
}

pub fn State.expects_a_ship(self, berth_id: Str) -> Bool {
  @ship_calls.count_by(it => it.expected_at, berth_id) > 0
}

pub const database = saved_state.Database<State>.new()

// Users sign in with an email address that they've shown is theirs. Their session is in a cookie.
pub const store_options: saved_state.Options = saved_state.Options {
  members: members.Options {
    token_transport: :cookie,
    names: :confirmed_emails,
    // So that an admin who leaves can be removed by another.
    top_role: Role.admin.rank(),
  },
  // A survey closes all its reports in one change, however many there are.
  max_change_bytes: system.no_limit,
}
