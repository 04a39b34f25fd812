// Why nobody but a surveyor can make a berth deeper. `State.rules` has that proved of everyone
// else's changes, and the lemmas here get from the rows to the depths that people are shown.
import ../share/chart { Berth, Stretch }
import ./state { State }
import ./true_chart { is_true_berth, leads_to, open_on }

// Every berth is still there, and a true chart can't show it deeper than a true chart did before.
pub spec fn is_no_berth_deeper(before: State, after: State) -> Bool {
  (every id: Text {
    before.berths.row(id) is none or after.berths.row(id) is not none
  })
    and every was: Berth {
      every now: Berth { is_no_deeper(before, was, after, now) }
    }
}

spec fn is_no_deeper(before: State, was: Berth, after: State, now: Berth) -> Bool {
  if was.id == now.id and is_true_berth(before, was) and is_true_berth(after, now) {
    now.depth <= was.depth
  }
}

// Nothing has moved or gone, and no listed or temporary depth has gone up or been lifted.
spec fn is_no_row_raised(before: State, after: State) -> Bool {
  keeps_stretches(before, after) and keeps_berths(before, after) and keeps_limits(before, after)
}

spec fn keeps_stretches(before: State, after: State) -> Bool {
  every id: Text {
    if before.stretches.row(id) is some(was) {
      after.stretches.row(id) is some(now)
        and now.parent_id == was.parent_id
        and now.listed <= was.listed
    }
  }
}

spec fn keeps_berths(before: State, after: State) -> Bool {
  every id: Text {
    if before.berths.row(id) is some(was) { after.berths.row(id)?.stretch_id == was.stretch_id }
  }
}

spec fn keeps_limits(before: State, after: State) -> Bool {
  every id: Text {
    if before.reports.row(id) is some(was)
        and was.status is :open
        and was.temporary is some(limit) {
      open_on(after, id, was.sighting.stretch_id)?.temporary is some(now) and now <= limit
    }
  }
}

pub proof fn berths_follow_rows(before: State, after: State) {
  claim if is_no_row_raised(before, after) { is_no_berth_deeper(before, after) }

  if not is_no_row_raised(before, after) { return }
  prove every was: Berth {
    every now: Berth { is_no_deeper(before, was, after, now) }
  } by {
    berth_follows_rows(before, was, after, now)
  }
}

// The route is the same, so whatever was its shallowest point is still on it, and is no deeper.
proof fn berth_follows_rows(before: State, was: Berth, after: State, now: Berth) {
  require is_no_row_raised(before, after)
  claim is_no_deeper(before, was, after, now)

  if was.id == now.id and is_true_berth(before, was) and is_true_berth(after, now) {
    route_is_the_same(before, was.route, after, now.route, was.stretch_id())
  }
}

// This goes from the end of the route back to the sea.
proof fn route_is_the_same(before: State, was: [Stretch], after: State, now: [Stretch], end: Str) {
  require keeps_stretches(before, after)
    and leads_to(before, was, end)
    and leads_to(after, now, end)
  claim was.size == now.size and every i in 0..was.size { was[i].id == now[i].id }

  if was.size > 1 {
    route_is_the_same(before, was[..was.size - 1], after, now[..now.size - 1], was[was.size - 2].id)
  }
}
