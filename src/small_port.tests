// A small port for scenes to work in, whose depths are all different, so that a mistake shows.
//
//     sea ── Bar 13.0 ─┬─ North Reach 12.0 ─┬─ Ore Quay
//                      │                    └─ Dock Cut 9.0 ── Dry Dock
//                      └─ South Reach 14.0 ── Oil Jetty
import calls { Edit, ExportCall, Seen }
import server/scenarios { TestClient }
import ../share/chart { Chart, Stretch }
import ../share/depths { Depth }
import ./berths
import ./channel { StretchDetails }
import ./people { invited }
import ./port
import ./reports { Assessment, ListedReport }
import ./surveys { Request, Tally }

pub data SmallPort {
  pilot: TestClient,
  office: TestClient,
  surveyor: TestClient,
  bar: Text,
  north: Text = "",
  south: Text = "",
  cut: Text = "",
}

pub fn small_port() -> SmallPort {
  office = invited("olga", :office).0
  bar = office.send(Server.channel.add_stretch(none, "Bar", 13.0))
  north = office.send(Server.channel.add_stretch(bar, "North Reach", 12.0))
  south = office.send(Server.channel.add_stretch(bar, "South Reach", 14.0))
  cut = office.send(Server.channel.add_stretch(north, "Dock Cut", 9.0))
  for (stretch_id, name) in [(north, "Ore Quay"), (cut, "Dry Dock"), (south, "Oil Jetty")] {
    _ = office.send(Server.berths.add(stretch_id, name))
  }

  (pilot, surveyor) = (invited("pia").0, invited("sam", :surveyor).0)
  SmallPort { pilot, office, surveyor, bar, north, south, cut }
}

// A smaller one still, which has just Bar, listed at 12.0, and the berth Quay on it.
pub fn bar_and_quay() -> SmallPort {
  office = invited("olga", :office).0
  bar = office.send(Server.channel.add_stretch(none, "Bar", 12.0))
  _ = office.send(Server.berths.add(bar, "Quay"))
  SmallPort { pilot: invited("pia").0, office, surveyor: invited("sam", :surveyor).0, bar }
}

pub fn SmallPort.chart(self) -> Chart { @pilot.send(Server.port.chart()) }

pub fn SmallPort.charted(self, stretch_id: Str) -> Stretch {
  @chart().stretch(stretch_id) else panic("it isn't charted")
}

// Those of Ore Quay, Dry Dock and Oil Jetty, which begin as 12.0, 9.0 and 13.0.
pub fn SmallPort.depths(self) -> List<Depth> { @chart().berths.map(berth => berth.depth) }

// Has the pilot report a stretch, and returns the report's id.
pub fn SmallPort.report(self, stretch_id: Str, ago: Duration = 2h, reading: Depth? = none) -> Text {
  @pilot.send(Server.reports.file(stretch_id, :at(Clock.now() - ago), reading, "It felt shallow."))
}

pub fn SmallPort.open_reports(self) -> List<ListedReport> { @pilot.send(Server.reports.open()) }

pub fn SmallPort.assessment(self, id: Str) -> Assessment {
  (@open_reports().first_where(report => report.id == id) else panic("it isn't open")).assessment
}

pub fn SmallPort.assessing(self, id: Str, depth: Depth) -> ExportCall<()> {
  Server.reports.assess(Seen.of(@assessment(id)), depth)
}

// Has the pilot report a stretch, and the office give that a temporary depth.
pub fn SmallPort.doubt(self, stretch_id: Str, depth: Depth, ago: Duration = 2h) -> Text {
  id = @report(stretch_id, ago: ago)
  @office.send(@assessing(id, depth))
  id
}

// Has the office lower a stretch's listed depth by hand.
pub fn SmallPort.lower(self, stretch_id: Str, listed: Depth) {
  was = @charted(stretch_id)
  seen = StretchDetails { name: was.name, parent_id: was.parent_id, listed: was.listed }
  change = Edit.of(seen, StretchDetails { ..seen, listed })
  _ = @office.send(Server.channel.update(stretch_id, change))
}

// A stretch and its open reports, as the surveyor sees them now.
pub fn SmallPort.request(self, stretch_id: Str) -> Seen<Request> {
  Seen.of(@surveyor.send(Server.surveys.request(stretch_id)))
}

pub fn SmallPort.survey(self, stretch_id: Str, depth: Depth, ago: Duration = 1h) -> Tally {
  @surveyor.send(Server.surveys.enter(@request(stretch_id), depth, Clock.now() - ago))
}
