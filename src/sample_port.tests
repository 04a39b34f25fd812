// The sample port just loaded, and the ships that scenes expect there.
import calls { Edit, ExportCall, Seen }
import server/scenarios { TestClient }
import ../share/chart { Berth, Chart, PlaceName }
import ../share/depths { Depth }
import ../share/ship_calls { CallDetails, ExpectedCall, ShipDraft, ShipName }
import ./berths { BerthDetails }
import ./channel { StretchDetails }
import ./log
import ./people { invited }
import ./port
import ./reports { ListedReport }
import ./sample
import ./ships { EndedCall }

pub data SamplePort { pilot: TestClient, office: TestClient, surveyor: TestClient }

pub fn sample_port() -> SamplePort {
  office = invited("olga", :office).0
  office.send(Server.sample.load())
  SamplePort { pilot: invited("pia").0, office, surveyor: invited("sam", :surveyor).0 }
}

pub fn SamplePort.chart(self) -> Chart { @pilot.send(Server.port.chart()) }

pub fn SamplePort.berth(self, name: Str) -> Berth {
  @chart().berths.first_where(it => it.name == name) else panic("there's no such berth")
}

pub fn SamplePort.stretch_id(self, name: Str) -> Text {
  @chart().stretches.first_where(it => it.name == name)?.id else panic("there's no such stretch")
}

pub fn SamplePort.rename_stretch(self, old_name: Str, name: PlaceName) {
  id = @stretch_id(old_name)
  shown = @chart().stretch(id) else panic("it has just been found")
  was = StretchDetails { name: shown.name, parent_id: shown.parent_id, listed: shown.listed }
  _ = @office.send(Server.channel.update(id, Edit.of(was, StretchDetails { ..was, name })))
}

pub fn SamplePort.rename_berth(self, old_name: Str, name: PlaceName) {
  shown = @berth(old_name)
  was = BerthDetails { name: shown.name, stretch_id: shown.stretch_id() }
  _ = @office.send(Server.berths.update(shown.id, Edit.of(was, BerthDetails { ..was, name })))
}

// The oldest comes first.
pub fn SamplePort.reports_on(self, stretch: Str) -> List<ListedReport> {
  @office.send(Server.reports.open()).filter(it => it.stretch_name == stretch)
}

// Has the office give a stretch's oldest open report this temporary depth.
pub fn SamplePort.assess(self, stretch: Str, depth: Depth) {
  @office.send(Server.reports.assess(Seen.of(@reports_on(stretch)[0].assessment), depth))
}

// The call that moves a report, from a screen that shows it like this.
pub fn SamplePort.moving(self, report: ListedReport, stretch: Str) -> ExportCall<()> {
  Server.reports.move(Seen.of(report.assessment), @stretch_id(stretch))
}

pub fn SamplePort.call(
  self,
  ship: ShipName,
  berth: Str,
  due_in: Duration,
  draft: ShipDraft,
) -> CallDetails {
  berth_id = @berth(berth).id
  CallDetails { ship, berth_id, due_at: Clock.now() + due_in, draft, clearance: 0.5, tide: 0.0 }
}

pub fn SamplePort.maren(self) -> CallDetails { @call("Maren", "Container North", 48h, 12.0) }
pub fn SamplePort.vega(self) -> CallDetails { @call("Vega", "Oil Jetty", 24h, 13.0) }
pub fn SamplePort.birk(self) -> CallDetails { @call("Birk", "Timber Wharf", 24h, 9.8) }
pub fn SamplePort.tern(self) -> CallDetails { @call("Tern", "Ferry Slip", 24h, 6.5) }

// Has the office add a call, and returns its id.
pub fn SamplePort.add(self, details: CallDetails) -> Text {
  @office.send(Server.ships.add(details))
}

// Has the office change a call, from a screen that shows `seen` or else is up to date.
pub fn SamplePort.change(self, id: Str, details: CallDetails, seen: CallDetails? = none) {
  was = seen else @expected().first_where(it => it.id == id)?.details else panic("it has ended")
  _ = @office.send(Server.ships.update(id, Edit.of(was, details)))
}

pub fn SamplePort.ended(self) -> List<EndedCall> { @pilot.send(Server.ships.ended(none)).calls }

pub fn SamplePort.expected(self) -> List<ExpectedCall> {
  @pilot.send(Server.ships.expected()).calls
}

// The newest line comes first.
pub fn SamplePort.log(self) -> List<Text> {
  @pilot.send(Server.log.lines(none, none)).lines.map(line => "{line.person} {line.text}")
}
