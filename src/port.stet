// Reads the chart from the saved rows. A berth's depth isn't saved anywhere, but is worked out here
// for each reply, so it can't fall behind.
import server/backend { User }
import ../share/chart { Berth, Chart, Route, Stretch, depth_along }
import ./state { State }

export query chart(_user: User, db: State) -> Chart { read_chart(db) }

fn read_chart(db: State) -> Chart {
  Chart {
    stretches: db.stretches.all().keys().map(id => stretch(db, id)),
    berths: db.berths.all().map(row => berth(db, row.key(), row.value())),
  }
}

fn stretch(db: State, id: Str) -> Stretch {
  saved = db.stretches.get(id) else panic("a stretch that's in use is never removed")
  reports = db.reports.all_with_key(it => it.open_on, id).values()
  Stretch {
    id,
    name: saved.name,
    parent_id: saved.parent_id,
    listed: saved.listed,
    temporary: reports.filter_map(report => report.temporary).min(),
    open_reports: reports.size,
    unassessed: reports.count(report => report.temporary is none),
    doubted_since: reports.map(report => report.sighting.noticed_at).min(),
    measured_at: db.last_measured_at(saved),
  }
}

fn berth(db: State, id: Str, saved: state.Berth) -> Berth {
  route = route_to(db, saved.stretch_id)
  Berth { id, name: saved.name, depth: depth_along(route), route }
}

// This ends, since `State.invariants` keeps circles out of the channel.
pub fn route_to(db: State, stretch_id: Str) -> Route {
  var route: List<Stretch> = [stretch(db, stretch_id)]
  while route[0].parent_id is some(parent_id) { route.insert(0, stretch(db, parent_id)) }
  route
}
