// What it means for a chart to be true of the saved rows. This is only for proofs, and uses none of
// the code that draws up the chart, so that one slip can't change both.
import ../share/chart { Berth, Chart, Stretch, depth_along }
import ../share/depths { Depth }
import ../share/ranking { is_on_route, is_true_stake, rank }
import ../share/ship_calls { CallDetails, Expected, ExpectedCall }
import ../share/verdicts { Ship, ships_on }
import ./state { Report, State }

// It has every stretch and every berth once, and all that it says of them is true.
pub spec fn is_true_chart(db: State, chart: Chart) -> Bool {
  chart.stretches.map(it => it.id) == db.stretches.entries().map(row => row.0)
    and chart.berths.map(it => it.id) == db.berths.entries().map(row => row.0)
    and (every shown in chart.stretches { is_true_stretch(db, shown) })
    and every shown in chart.berths {
      is_true_berth(db, shown)
        and shown.depth == depth_along(shown.route)
        and every it in shown.route { is_true_stretch(db, it) }
    }
}

// ## Berths

pub spec fn is_true_berth(db: State, shown: Berth) -> Bool {
  db.berths.row(shown.id) is some(saved)
    and saved.name == shown.name
    and leads_to(db, shown.route, saved.stretch_id)
    and is_smallest(db, shown.route, shown.depth)
}

// The route begins at the sea, ends with that stretch, and skips nothing on the way.
pub spec fn leads_to(db: State, route: [Stretch], stretch_id: Str) -> Bool {
  route.last()?.id == stretch_id and every i in 0..route.size {
    db.stretches.row(route[i].id) is some(saved)
      and if i == 0 { saved.parent_id is none } else { saved.parent_id == route[i - 1].id }
  }
}

// No stretch of the route has less than this depth, and one has exactly that.
spec fn is_smallest(db: State, route: [Stretch], depth: Depth) -> Bool {
  (every it in route { is_clear_to(db, it.id, depth) })
    and (any it in route { has_depth(db, it.id, depth) })
}

// Neither the stretch's listed depth nor that of any open report on it is less than this.
pub spec fn is_clear_to(db: State, stretch_id: Str, depth: Depth) -> Bool {
  db.stretches.row(stretch_id) is some(saved) and depth <= saved.listed and every id: Text {
    if open_on(db, id, stretch_id)?.temporary is some(limit) { depth <= limit }
  }
}

// This is the stretch's listed depth, or that of an open report on it.
pub spec fn has_depth(db: State, stretch_id: Str, depth: Depth) -> Bool {
  db.stretches.row(stretch_id)?.listed == depth
    or any id: Text { open_on(db, id, stretch_id)?.temporary == depth }
}

// ## Stretches

// Each figure that's shown for the stretch is what the saved rows say.
pub spec fn is_true_stretch(db: State, shown: Stretch) -> Bool {
  db.stretches.row(shown.id) is some(saved)
    and (shown.name, shown.parent_id, shown.listed) == (saved.name, saved.parent_id, saved.listed)
    and shown.measured_at == measured_at(db, saved.survey_id)
    and shown.open_reports == db.reports.rows_with(it => it.open_on, shown.id).size()
    and shown.unassessed == unassessed_count(db, shown.id)
    and (shown.unassessed > 0) == has_unassessed(db, shown.id)
    and is_smallest_temporary(db, shown.id, shown.temporary)
    and is_lowest_reading(db, shown.id, shown.unassessed_reading)
    and is_first_doubt(db, shown.id, shown.doubted_since)
}

spec fn measured_at(db: State, survey_id: Text?) -> Moment? {
  db.surveys.row(try survey_id)?.measured_at
}

pub spec fn unassessed_count(db: State, stretch_id: Str) -> Int {
  ids = db.reports.all_with_key(it => it.open_on, stretch_id).keys()
  ids.count(id => db.reports.row(id)?.temporary is none)
}

// This doesn't go by the index, as the counts do, so it would notice a report that's left out.
pub spec fn has_unassessed(db: State, stretch_id: Str) -> Bool {
  any id: Text {
    open_on(db, id, stretch_id) is some(report) and report.temporary is none
  }
}

// It's none just if no open report on the stretch has a temporary depth.
spec fn is_smallest_temporary(db: State, stretch_id: Str, depth: Depth?) -> Bool {
  (depth is none or any id: Text { open_on(db, id, stretch_id)?.temporary == depth })
    and every id: Text {
      if open_on(db, id, stretch_id)?.temporary is some(limit) {
        depth is some(smallest) and smallest <= limit
      }
    }
}

// It's none just if no open report on the stretch has a reading and no temporary depth.
spec fn is_lowest_reading(db: State, stretch_id: Str, depth: Depth?) -> Bool {
  (depth is none or any id: Text { uncounted_reading(db, id, stretch_id) == depth })
    and every id: Text {
      if uncounted_reading(db, id, stretch_id) is some(reading) {
        depth is some(lowest) and lowest <= reading
      }
    }
}

spec fn uncounted_reading(db: State, id: Str, stretch_id: Str) -> Depth? {
  report = try open_on(db, id, stretch_id)
  if report.temporary is not none { none } else { report.sighting.reading }
}

// It's none just if the stretch has no open report.
spec fn is_first_doubt(db: State, stretch_id: Str, since: Moment?) -> Bool {
  (since is none or any id: Text { open_on(db, id, stretch_id)?.sighting.noticed_at == since })
    and every id: Text {
      if open_on(db, id, stretch_id) is some(report) {
        since is some(first) and first <= report.sighting.noticed_at
      }
    }
}

// The report that has this id, if it's open and on that stretch.
pub spec fn open_on(db: State, id: Str, stretch_id: Str) -> Report? {
  report = try db.reports.row(id)
  is_there = (report.moved_to else report.sighting.stretch_id) == stretch_id
  if report.status is :open and is_there { report } else { none }
}

// An open report is among those that one stretch's figures count, and not among any other's.
pub proof fn each_report_counts_once(db: State, id: Text, stretch_id: Text) {
  spec counted = db.reports.all_with_key(it => it.open_on, stretch_id).keys()
  claim counted.count(it => it == id) == if open_on(db, id, stretch_id) is none { 0 } else { 1 }
  claim every other: Text {
    other == stretch_id or open_on(db, id, stretch_id) is none or open_on(db, id, other) is none
  }
}

// ## Ships

// The call that has this id, unless it has arrived or been cancelled.
pub spec fn expected_row(db: State, id: Str) -> CallDetails? {
  call = try db.ship_calls.row(id)
  if call.ending is none { call.details } else { none }
}

pub spec fn is_true_call(db: State, now: Moment, shown: ExpectedCall) -> Bool {
  expected_row(db, shown.id) == shown.details
    and (shown.timing is :overdue) == (now > shown.details.due_at)
    and (shown.timing is :later) == (shown.details.due_at > now + 168h)
}

// No ship is Clear unless every stretch on the way to its berth has the depth that it needs, and
// every open report there has a temporary depth.
pub proof fn clear_is_safe(db: State, chart: Chart, calls: Expected) {
  require is_true_chart(db, chart)
  claim every ship in ships_on(chart, calls) {
    db.berths.row(ship.details.berth_id) is some(berth)
      and leads_to(db, ship.berth.route, berth.stretch_id)
      and if ship.verdict() is :clear {
        every it in ship.berth.route { is_safe_for(db, it.id, ship.details) }
      }
  }
}

spec fn is_safe_for(db: State, stretch_id: Str, call: CallDetails) -> Bool {
  keel = call.draft + call.clearance
  db.stretches.row(stretch_id) is some(saved)
    and saved.listed + call.tide >= keel
    and every id: Text {
      if open_on(db, id, stretch_id) is some(report) {
        report.temporary is some(depth) and depth + call.tide >= keel
      }
    }
}

// ## The ranking
// The page ranks whatever chart it's sent. These join its claims to the server's.

// A stretch is a survey request once if it has an open report, and otherwise isn't one.
pub proof fn each_request_comes_once(db: State, chart: Chart, ships: [Ship], id: Text) {
  require is_true_chart(db, chart)

  spec is_doubted = db.stretches.row(id) is not none
    and any report_id: Text { open_on(db, report_id, id) is not none }
  claim rank(chart, ships).count(shoal => shoal.stretch.id == id) == if is_doubted { 1 } else { 0 }

  ids = db.stretches.entries().map(row => row.0)
  prove ids.has(id) == (db.stretches.row(id) is not none)
  counts_once(ids, id)
  prove chart.stretches.count(it => it.id == id) == ids.count(it => it == id)
  prove every it in chart.stretches { it.id != id or (it.doubted_since is not none) == is_doubted }
}

proof fn counts_once(ids: [Text], id: Text) {
  require every i in 0..ids.size {
    every j in 0..i { ids[j] != ids[i] }
  }

  claim ids.count(it => it == id) == if ids.has(id) { 1 } else { 0 }

  if ids.size > 0 { counts_once(ids[..ids.size - 1], id) }
}

// What a request says of its stretch, and of each berth beyond that, comes from the saved rows.
pub proof fn each_request_is_true(db: State, chart: Chart, ships: [Ship]) {
  require is_true_chart(db, chart)
  claim every shoal in rank(chart, ships) {
    is_true_stretch(db, shoal.stretch) and every stake in shoal.stakes {
      is_true_berth(db, stake.berth) and is_true_stake(shoal.stretch, stake)
    }
  }

  prove every stretch in chart.stretches {
    every berth in chart.berths {
      if berth.route.any(it => it.id == stretch.id) { is_on_route(berth, stretch) }
    }
  } by {
    route_agrees(db, berth, stretch)
  }
}

// The chart's list and a berth's route each have their own copy of a stretch, and both are true.
proof fn route_agrees(db: State, berth: Berth, stretch: Stretch) {
  require is_true_stretch(db, stretch) and every it in berth.route { is_true_stretch(db, it) }
  claim every it in berth.route { it.id != stretch.id or it == stretch }
}
