// The ports that scenes start from, and what their people can do there. Each helper takes a
// stretch or a berth by its present name. One whose name ends in "ing" only makes up the call, from
// a screen that's up to date, so that a scene can choose who sends it, and when.
import calls { Edit, ExportCall, Seen }
import server/scenarios { TestClient }
import ../share/chart { Berth, Chart, PlaceName, Stretch }
import ../share/depths { Depth }
import ../share/ship_calls { CallDetails, ExpectedCall, ShipDraft, ShipName }
import ./berths { BerthDetails }
import ./channel { StretchDetails }
import ./log
import ./people { invited }
import ./port
import ./reports { ReportVersion, ShownReport }
import ./sample
import ./ships { EndedCall }
import ./state { Reason }
import ./surveys { Tally }
import ./voiding

pub data TestPort { pilot: TestClient, office: TestClient, surveyor: TestClient }

// ## The ports

fn empty_port() -> TestPort {
  office = invited("olga", :office).0
  TestPort { pilot: invited("pia").0, office, surveyor: invited("sam", :surveyor).0 }
}

// This has just Bar, listed at 12.0, and the berth Quay on it.
pub fn bar_and_quay() -> TestPort {
  made = empty_port()
  made.add_stretch(none, "Bar", 12.0)
  made.add_berth("Bar", "Quay")
  made
}

// Its depths are all different, so that a mistake shows.
//
//     sea ── Bar 13.0 ─┬─ North Reach 12.0 ─┬─ Ore Quay
//                      │                    └─ Dock Cut 9.0 ── Dry Dock
//                      └─ South Reach 14.0 ── Oil Jetty
pub fn small_port() -> TestPort {
  made = empty_port()
  made.add_stretch(none, "Bar", 13.0)
  made.add_stretch("Bar", "North Reach", 12.0)
  made.add_stretch("Bar", "South Reach", 14.0)
  made.add_stretch("North Reach", "Dock Cut", 9.0)
  made.add_berth("North Reach", "Ore Quay")
  made.add_berth("Dock Cut", "Dry Dock")
  made.add_berth("South Reach", "Oil Jetty")
  made
}

// The port of sample.stet, just loaded.
pub fn sample_port() -> TestPort {
  made = empty_port()
  made.office.send(Server.sample.load())
  made
}

// ## The channel

pub fn TestPort.chart(self) -> Chart { @pilot.send(Server.port.chart()) }

pub fn TestPort.stretch(self, name: Str) -> Stretch {
  @chart().stretches.first_where(it => it.name == name) else panic("there's no such stretch")
}

pub fn TestPort.stretch_id(self, name: Str) -> Text { @stretch(name).id }

pub fn TestPort.berth(self, name: Str) -> Berth {
  @chart().berths.first_where(it => it.name == name) else panic("there's no such berth")
}

// The berths' depths, in the order that they were added.
pub fn TestPort.depths(self) -> List<Depth> { @chart().berths.map(berth => berth.depth) }

// With no `parent`, it starts at the sea.
pub fn TestPort.add_stretch(self, parent: Str?, name: PlaceName, listed: Depth) {
  _ = @office.send(Server.channel.add_stretch(parent.map(it => @stretch_id(it)), name, listed))
}

pub fn TestPort.add_berth(self, stretch: Str, name: PlaceName) {
  _ = @office.send(Server.berths.add(@stretch_id(stretch), name))
}

fn TestPort.stretch_details(self, name: Str) -> (Text, StretchDetails) {
  shown = @stretch(name)
  (shown.id, StretchDetails { name: shown.name, parent_id: shown.parent_id, listed: shown.listed })
}

pub fn TestPort.editing_stretch(
  self,
  name: Str,
  change: fn(edit StretchDetails),
) -> ExportCall<StretchDetails> {
  (id, was) = @stretch_details(name)
  var typed = copy was
  change(edit typed)
  Server.channel.update(id, Edit.of(was, typed))
}

pub fn TestPort.removing_stretch(self, name: Str) -> ExportCall<()> {
  (id, shown) = @stretch_details(name)
  Server.channel.remove(id, Seen.of(shown))
}

fn TestPort.berth_details(self, name: Str) -> (Text, BerthDetails) {
  shown = @berth(name)
  (shown.id, BerthDetails { name: shown.name, stretch_id: shown.stretch_id() })
}

pub fn TestPort.editing_berth(
  self,
  name: Str,
  change: fn(edit BerthDetails),
) -> ExportCall<BerthDetails> {
  (id, was) = @berth_details(name)
  var typed = copy was
  change(edit typed)
  Server.berths.update(id, Edit.of(was, typed))
}

pub fn TestPort.removing_berth(self, name: Str) -> ExportCall<()> {
  (id, shown) = @berth_details(name)
  Server.berths.remove(id, Seen.of(shown))
}

// Has the office lower a stretch's listed depth by hand.
pub fn TestPort.lower(self, stretch: Str, listed: Depth) {
  _ = @office.send(@editing_stretch(stretch, it => { it.listed = listed }))
}

pub fn TestPort.rename_stretch(self, old_name: Str, name: PlaceName) {
  _ = @office.send(@editing_stretch(old_name, it => { it.name = name }))
}

pub fn TestPort.rename_berth(self, old_name: Str, name: PlaceName) {
  _ = @office.send(@editing_berth(old_name, it => { it.name = name }))
}

// ## Reports

// Has the pilot report a stretch, and returns the report's id.
pub fn TestPort.report(self, stretch: Str, ago: Duration = 2h, reading: Depth? = none) -> Text {
  id = @stretch_id(stretch)
  @pilot.send(Server.reports.file(id, :at(Clock.now() - ago), reading, "It felt shallow."))
}

// Has the pilot report a stretch, and the office give that a temporary depth.
pub fn TestPort.doubt(self, stretch: Str, depth: Depth, ago: Duration = 2h) -> Text {
  id = @report(stretch, ago: ago)
  @office.send(@assessing(id, depth))
  id
}

// These are as the pilot sees them, with the oldest first.
pub fn TestPort.open_reports(self) -> List<ShownReport> { @pilot.send(Server.reports.open()) }

// These are as the office sees them, with the oldest first.
pub fn TestPort.reports_on(self, stretch: Str) -> List<ShownReport> {
  @office.send(Server.reports.open()).filter(it => it.stretch_name == stretch)
}

pub fn TestPort.version_of(self, id: Str) -> ReportVersion {
  (@open_reports().first_where(report => report.id == id) else panic("it isn't open")).assessment
}

pub fn TestPort.assessing(self, report_id: Str, depth: Depth) -> ExportCall<()> {
  Server.reports.assess(Seen.of(@version_of(report_id)), depth)
}

// Has the office give a stretch's oldest open report this temporary depth.
pub fn TestPort.assess(self, stretch: Str, depth: Depth) {
  @office.send(Server.reports.assess(Seen.of(@reports_on(stretch)[0].assessment), depth))
}

// This one is from a screen that shows the report as it's given.
pub fn TestPort.moving(self, report: ShownReport, stretch: Str) -> ExportCall<()> {
  Server.reports.move(Seen.of(report.assessment), @stretch_id(stretch))
}

// ## Surveys and voidings

pub fn TestPort.surveying(self, stretch: Str, depth: Depth, at: Moment) -> ExportCall<Tally> {
  shown = @surveyor.send(Server.surveys.request(@stretch_id(stretch)))
  Server.surveys.enter(Seen.of(shown), depth, at)
}

pub fn TestPort.survey(self, stretch: Str, depth: Depth, ago: Duration = 1h) -> Tally {
  @surveyor.send(@surveying(stretch, depth, Clock.now() - ago))
}

// The id of the stretch's last survey that isn't void.
pub fn TestPort.last_survey(self, stretch: Str) -> Text {
  @surveyor.send(Server.voiding.last_survey(@stretch_id(stretch))) else panic("it has no survey")
}

pub fn TestPort.voiding(self, stretch: Str, reason: Reason = "A slip") -> ExportCall<()> {
  shown = @surveyor.send(Server.voiding.preview(@last_survey(stretch)))
  Server.voiding.void(Seen.of(shown), reason)
}

pub fn TestPort.void(self, stretch: Str) { @surveyor.send(@voiding(stretch)) }

// ## Calls

pub fn TestPort.call(
  self,
  ship: ShipName,
  berth: Str,
  due_in: Duration,
  draft: ShipDraft,
) -> CallDetails {
  berth_id = @berth(berth).id
  CallDetails { ship, berth_id, due_at: Clock.now() + due_in, draft, clearance: 0.5, tide: 0.0 }
}

// These are for the sample port.
pub fn TestPort.maren(self) -> CallDetails { @call("Maren", "Container North", 48h, 12.0) }
pub fn TestPort.vega(self) -> CallDetails { @call("Vega", "Oil Jetty", 24h, 13.0) }
pub fn TestPort.birk(self) -> CallDetails { @call("Birk", "Timber Wharf", 24h, 9.8) }
pub fn TestPort.tern(self) -> CallDetails { @call("Tern", "Ferry Slip", 24h, 6.5) }

// Has the office add a call, and returns its id.
pub fn TestPort.add(self, details: CallDetails) -> Text { @office.send(Server.ships.add(details)) }

// Has the office change a call, from a screen that shows `seen` or else is up to date.
pub fn TestPort.change(self, id: Str, details: CallDetails, seen: CallDetails? = none) {
  was = seen else @expected().first_where(it => it.id == id)?.details else panic("it has ended")
  _ = @office.send(Server.ships.update(id, Edit.of(was, details)))
}

pub fn TestPort.expected(self) -> List<ExpectedCall> { @pilot.send(Server.ships.expected()).calls }

pub fn TestPort.ended(self) -> List<EndedCall> { @pilot.send(Server.ships.ended(none)).calls }

// ## The log

// The newest lines, for one stretch or for the whole port. The newest comes first.
pub fn TestPort.log(self, stretch: Str? = none) -> List<Text> {
  page = @pilot.send(Server.log.lines(stretch.map(it => @stretch_id(it)), none))
  page.lines.map(line => "{line.person} {line.text}")
}
