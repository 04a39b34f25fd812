// What a berth's depth or a ship's verdict would be after surveys that haven't been made, for the
// ranking and the trip planner.
import ./chart { Route, Stretch, depth_along, listed_along }
import ./depths { Depth }
import ./verdicts { Ship, Verdict, verdict_on }

// The route's depth if one stretch could be counted on for `usable`, and the rest stayed the same.
pub fn depth_if_found(route: Route, stretch_id: Str, usable: Depth) -> Depth {
  claim every stretch in route {
    result <= if stretch.id == stretch_id { usable } else { stretch.usable() }
  }

  claim any stretch in route {
    result == if stretch.id == stretch_id { usable } else { stretch.usable() }
  }

  route.map(stretch => if stretch.id == stretch_id { usable } else { stretch.usable() }).min()
    else never
}

// The route's depth if surveys found each of these stretches to be as listed.
pub fn depth_if_cleared(route: Route, stretch_ids: [Text]) -> Depth {
  claim depth_along(route) <= result <= listed_along(route)
  claim every it in route {
    result <= if stretch_ids.has(it.id) { it.listed } else { it.usable() }
  }

  claim any it in route {
    result == if stretch_ids.has(it.id) { it.listed } else { it.usable() }
  }

  route
      .map(stretch => if stretch_ids.has(stretch.id) { stretch.listed } else { stretch.usable() })
      .min()
    else never
}

// The ship's verdict if surveys found each of these stretches to be as listed, and closed all of
// their reports.
pub fn verdict_if_cleared(ship: Ship, stretch_ids: [Text]) -> Verdict {
  spec has_water = ship.need() <= depth_if_cleared(ship.berth.route, stretch_ids)
  spec is_warned = any it in ship.berth.route { it.unassessed > 0 and not stretch_ids.has(it.id) }
  claim (result is :too_deep) == (ship.verdict() is :too_deep)
  claim (result is :unconfirmed) == (has_water and is_warned)
  claim (result is :clear) == (has_water and not is_warned)

  route = ship.berth.route.map(it => {
    if stretch_ids.has(it.id) { Stretch { ..it, temporary: none, unassessed: 0 } } else { it }
  })

  verdict_on(route, ship.need())
}

// The held ships that those surveys would give enough water.
pub fn ships_let_in(ships: [Ship], stretch_ids: [Text]) -> List<Ship> {
  claim every ship in result { ships.has(ship) }
  claim every ship in ships {
    result.has(ship)
      == (depth_along(ship.berth.route)
        < ship.need()
        <= depth_if_cleared(ship.berth.route, stretch_ids))
  }

  ships.filter(
    ship => ship.verdict() is :held and verdict_if_cleared(ship, stretch_ids) is not :held
  )
}

// Finding all the stretches that hold a ship to be as listed gives it enough water, and leaving any
// one out doesn't.
pub proof fn holders_are_just_enough(ship: Ship, surveyed_ids: [Text]) {
  require ship.verdict() is :held
  claim (ship.need() <= depth_if_cleared(ship.berth.route, surveyed_ids))
    == every holder in ship.causes() { surveyed_ids.has(holder.id) }
}
