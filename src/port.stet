// Reads the chart from the saved rows. A berth's depth isn't saved anywhere, but is worked out here
// for each reply, so it can't fall behind. true_chart.stet says what the claims here mean.
import server/backend { Now, User }
import ../share/chart { Berth, Chart, Route, Stretch, depth_along }
import ./state { Report, State }
import ./true_chart {
  has_depth, has_unassessed, is_clear_to, is_true_berth, is_true_chart, is_true_stretch, leads_to,
  open_on, unassessed_count,
}
import ../share/depths { Depth }

export query chart(_user: User, db: State) -> Chart {
  claim succeeds and result == read_chart(db)

  read_chart(db)
}

// A page asks for this to confirm the figures that it has.
export query revision(_user: User, db: State) -> Size { db.revision() }

// A page that follows this is sent it once a minute, and so knows when it last heard.
export query minute(_user: User, now: Now) -> Moment { now - (now - Moment.epoch()) % 1m }

pub fn read_chart(db: State) -> Chart {
  claim is_true_chart(db, result) and result.revision == db.revision()

  // A berth is never without its warning while a report on the way has no temporary depth.
  claim every shown in result.berths {
    (shown.unassessed() > 0) == any it in shown.route { has_unassessed(db, it.id) }
  }

  Chart {
    stretches: db.stretches.all().keys().map(id => stretch(db, id)),
    berths: db.berths.all().keys().map(id => berth(db, id)),
    revision: db.revision(),
  }
}

fn berth(db: State, id: Str) -> Berth {
  claim result.id == id and is_true_berth(db, result) and result.depth == depth_along(result.route)
  claim every it in result.route { is_true_stretch(db, it) }

  row = db.berths.get(id) else panic("the walk has just given it")
  route = route_to(db, row.stretch_id)
  Berth { id, name: row.name, depth: depth_along(route), route }
}

// This ends, since `State.invariants` keeps circles out of the channel.
pub fn route_to(db: State, stretch_id: Str) -> Route {
  claim leads_to(db, result, stretch_id)
  claim every it in result { is_true_stretch(db, it) }
  claim every it in result {
    has_depth(db, it.id, it.usable()) and is_clear_to(db, it.id, it.usable())
  }

  var route: List<Stretch> = [stretch(db, stretch_id)]
  while route[0].parent_id is some(parent_id) { route.insert(0, stretch(db, parent_id)) }
  route
}

fn stretch(db: State, id: Str) -> Stretch {
  claim result.id == id and is_true_stretch(db, result)
  claim has_depth(db, id, result.usable()) and is_clear_to(db, id, result.usable())

  saved = db.stretches.get(id) else panic("a stretch that's in use is never removed")
  reports = open_reports(db, id)
  Stretch {
    id,
    name: saved.name,
    parent_id: saved.parent_id,
    listed: saved.listed,
    temporary: reports.filter_map(report => report.temporary).min(),
    open_reports: reports.size,
    unassessed: reports.count(report => report.temporary is none),
    unassessed_reading: reports.filter_map(report => unassessed_reading(report)).min(),
    doubted_since: reports.map(report => report.sighting.noticed_at).min(),
    measured_at: db.last_measured_at(saved),
  }
}

fn unassessed_reading(report: Report) -> Depth? {
  if report.temporary is none { report.sighting.reading } else { none }
}

fn open_reports(db: State, stretch_id: Str) -> List<Report> {
  claim every report in result {
    any id: Text { open_on(db, id, stretch_id) == report }
  }

  claim every id: Text {
    if open_on(db, id, stretch_id) is some(report) { result.has(report) }
  }

  claim result.size == db.reports.rows_with(it => it.open_on, stretch_id).size()
  claim result.count(report => report.temporary is none) == unassessed_count(db, stretch_id)

  ids = db.reports.all_with_key(it => it.open_on, stretch_id).keys()
  ids.map(id => db.reports.get(id) else panic("the index has just given it"))
}
