// Reads the chart from the saved rows. A berth's depth isn't saved anywhere, but is worked out here
// for each reply, so it can't fall behind.
import server/backend { User }
import ../share/chart { Berth, Chart, Route, Stretch, depth_along }
import ../share/depths { Depth }
import ./state { Report, State }

export query chart(_user: User, db: State) -> Chart { read_chart(db) }

fn read_chart(db: State) -> Chart {
  claim result.berths.map(it => it.id) == db.berths.all().keys()
  claim every shown in result.berths {
    db.berths.row(shown.id) is some(saved)
      and leads_to(db, shown.route, saved.stretch_id)
      and is_smallest(db, shown.route, shown.depth)
  }

  Chart {
    stretches: db.stretches.all().keys().map(id => stretch(db, id)),
    berths: db.berths.all().keys().map(id => berth(db, id)),
  }
}

fn berth(db: State, id: Str) -> Berth {
  claim result.id == id
    and db.berths.row(id) is some(saved)
    and leads_to(db, result.route, saved.stretch_id)
  claim is_smallest(db, result.route, result.depth)

  row = db.berths.get(id) else panic("the walk has just given it")
  route = route_to(db, row.stretch_id)
  Berth { id, name: row.name, depth: depth_along(route), route }
}

// This ends, since `State.invariants` keeps circles out of the channel.
pub fn route_to(db: State, stretch_id: Str) -> Route {
  claim leads_to(db, result, stretch_id)
  claim every it in result {
    has_depth(db, it.id, it.usable()) and is_clear_to(db, it.id, it.usable())
  }

  var route: List<Stretch> = [stretch(db, stretch_id)]
  while route[0].parent_id is some(parent_id) { route.insert(0, stretch(db, parent_id)) }
  route
}

fn stretch(db: State, id: Str) -> Stretch {
  claim result.id == id and db.stretches.row(id) is some(row) and row.parent_id == result.parent_id
  claim has_depth(db, id, result.usable()) and is_clear_to(db, id, result.usable())

  saved = db.stretches.get(id) else panic("a stretch that's in use is never removed")
  reports = db.reports.all_with_key(it => it.open_on, id).values()
  Stretch {
    id,
    name: saved.name,
    parent_id: saved.parent_id,
    listed: saved.listed,
    temporary: smallest_temporary(db, id),
    open_reports: reports.size,
    unassessed: reports.count(report => report.temporary is none),
    doubted_since: reports.map(report => report.sighting.noticed_at).min(),
    measured_at: db.last_measured_at(saved),
  }
}

fn smallest_temporary(db: State, stretch_id: Str) -> Depth? {
  claim result is none or any id: Text { limit_on(db.reports.row(id), stretch_id) == result }
  claim every id: Text {
    if limit_on(db.reports.row(id), stretch_id) is some(limit) {
      result is some(depth) and depth <= limit
    }
  }

  open_ids = db.reports.all_with_key(it => it.open_on, stretch_id).keys()
  open_ids.filter_map(id => db.reports.get(id)?.temporary).min()
}

// ## What the claims mean
// These speak only of the saved rows, and use none of the code above.

// The route begins at the sea, ends with that stretch, and skips nothing on the way.
spec fn leads_to(db: State, route: [Stretch], stretch_id: Str) -> Bool {
  route.last()?.id == stretch_id and every i in 0..route.size {
    db.stretches.row(route[i].id) is some(saved)
      and if i == 0 { saved.parent_id is none } else { saved.parent_id == route[i - 1].id }
  }
}

// No stretch of the route has less than this depth, and one has exactly that.
spec fn is_smallest(db: State, route: [Stretch], depth: Depth) -> Bool {
  (every it in route { is_clear_to(db, it.id, depth) })
    and (any it in route { has_depth(db, it.id, depth) })
}

// Neither the stretch's listed depth nor that of any open report on it is less than this.
spec fn is_clear_to(db: State, stretch_id: Str, depth: Depth) -> Bool {
  db.stretches.row(stretch_id) is some(saved) and depth <= saved.listed and every id: Text {
    if limit_on(db.reports.row(id), stretch_id) is some(limit) { depth <= limit }
  }
}

// This is the stretch's listed depth, or that of an open report on it.
spec fn has_depth(db: State, stretch_id: Str, depth: Depth) -> Bool {
  db.stretches.row(stretch_id)?.listed == depth
    or any id: Text { limit_on(db.reports.row(id), stretch_id) == depth }
}

spec fn limit_on(row: Report?, stretch_id: Str) -> Depth? {
  report = try row
  if report.status is :open and report.sighting.stretch_id == stretch_id {
    report.temporary
  } else {
    none
  }
}
