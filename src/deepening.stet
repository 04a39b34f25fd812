// Why nobody but a surveyor can make a berth deeper. `State.rules` has that proved of everyone
// else's changes, and the lemmas here get from the rows to the depths that people are shown.
import ../share/chart { Berth, Stretch }
import ../share/depths { Depth }
import ./state { State }
import ./true_chart { is_clear_to, is_true_berth, leads_to, open_on }

// Every berth is still there, and a true chart can't show it deeper than a true chart did before.
pub spec fn is_no_berth_deeper(before: State, after: State) -> Bool {
  (every id: Text {
    before.berths.row(id) is none or after.berths.row(id) is not none
  })
    and every was: Berth {
      every now: Berth { is_no_deeper(before, was, after, now) }
    }
}

spec fn is_no_deeper(before: State, was: Berth, after: State, now: Berth) -> Bool {
  if was.id == now.id and is_true_berth(before, was) and is_true_berth(after, now) {
    now.depth <= was.depth
  }
}

// No stretch can be counted on for a depth that it couldn't be before.
pub spec fn is_no_stretch_deeper(before: State, after: State) -> Bool {
  every id: Text {
    every depth: Depth {
      if before.stretches.row(id) is not none and is_clear_to(after, id, depth) {
        is_clear_to(before, id, depth)
      }
    }
  }
}

// No stretch or berth has moved or gone, no listed depth has gone up, and each stretch is still as
// shallow as any temporary depth that it had.
spec fn is_no_row_raised(before: State, after: State) -> Bool {
  keeps_stretches(before, after) and keeps_berths(before, after) and keeps_limits(before, after)
}

spec fn keeps_stretches(before: State, after: State) -> Bool {
  every id: Text {
    if before.stretches.row(id) is some(was) {
      after.stretches.row(id) is some(now)
        and now.parent_id == was.parent_id
        and now.listed <= was.listed
    }
  }
}

spec fn keeps_berths(before: State, after: State) -> Bool {
  every id: Text {
    if before.berths.row(id) is some(was) { after.berths.row(id)?.stretch_id == was.stretch_id }
  }
}

spec fn keeps_limits(before: State, after: State) -> Bool {
  every id: Text {
    if before.reports.row(id) is some(was)
        and was.status is :open
        and was.temporary is some(limit) {
      is_as_shallow(after, was.stretch_id(), limit)
    }
  }
}

spec fn is_as_shallow(db: State, stretch_id: Str, depth: Depth) -> Bool {
  db.stretches.row(stretch_id) is some(stretch) and stretch.listed <= depth or any id: Text {
    open_on(db, id, stretch_id)?.temporary is some(limit) and limit <= depth
  }
}

pub proof fn berths_follow_rows(before: State, after: State) {
  claim if is_no_row_raised(before, after) {
    is_no_berth_deeper(before, after) and is_no_stretch_deeper(before, after)
  }

  if not is_no_row_raised(before, after) { return }
  prove every was: Berth {
    every now: Berth { is_no_deeper(before, was, after, now) }
  } by {
    berth_follows_rows(before, was, after, now)
  }
}

// The route is the same, so whatever was its shallowest point is still on it, and is no deeper.
proof fn berth_follows_rows(before: State, was: Berth, after: State, now: Berth) {
  require is_no_row_raised(before, after)
  claim is_no_deeper(before, was, after, now)

  if was.id == now.id and is_true_berth(before, was) and is_true_berth(after, now) {
    route_is_the_same(before, was.route, after, now.route, was.stretch_id())
  }
}

// This goes from the end of the route back to the sea.
proof fn route_is_the_same(before: State, was: [Stretch], after: State, now: [Stretch], end: Str) {
  require keeps_stretches(before, after)
    and leads_to(before, was, end)
    and leads_to(after, now, end)
  claim was.size == now.size and every i in 0..was.size { was[i].id == now[i].id }

  if was.size > 1 {
    route_is_the_same(before, was[..was.size - 1], after, now[..now.size - 1], was[was.size - 2].id)
  }
}
