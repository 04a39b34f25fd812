// Which shoal to survey first. A doubtful stretch is judged by the ships that it holds, and then by
// the berths that it's really limiting, and not by how shallow it is or how many berths lie beyond
// it.
import ./chart { Berth, Chart, Route, Stretch, depth_along, listed_along }
import ./depths { Meters }
import ./outlook { depth_if_found }
import ./verdicts { Ship }

// What one berth has to gain from a survey of a stretch on its route.
pub data Stake { berth: Berth, is_limited: Bool, gain: Meters }

// A stretch that has had an open report `since` then, with a stake for each berth beyond it, and
// the ships that it holds.
pub data Shoal { stretch: Stretch, since: Moment, stakes: List<Stake>, held: List<Ship> }

// Whether this stretch of the route is its shallowest point, and only because of a report. If a
// listed depth on the route is just as shallow, no survey of this stretch could help.
pub fn is_limiting(route: Route, stretch: Stretch) -> Bool {
  depth = depth_along(route)
  stretch.usable() == depth and depth < listed_along(route)
}

// How much deeper the route would be if a survey found this stretch to be as listed.
pub fn gain_from(route: Route, stretch: Stretch) -> Meters {
  depth_if_found(route, stretch.id, stretch.listed) - depth_along(route)
}

// The berth's depth if the survey goes as well as can be hoped.
pub fn Stake.best(self) -> Meters { @berth.depth + @gain }

pub fn Shoal.limited_berths(self) -> Int {
  claim result == @stakes.filter(stake => stake.is_limited).size

  @stakes.count(stake => stake.is_limited)
}

pub fn Shoal.total_gain(self) -> Meters {
  claim result.units == @stakes.sum(stake => stake.gain.units)

  @stakes.sum(stake => stake.gain)
}

// When the first ship that it holds is due, among those that are overdue or due soon.
pub fn Shoal.needed_at(self) -> Moment? {
  claim result is none
    or any ship in @held { ship.timing is not :later and result == ship.details.due_at }
  claim every ship in @held {
    ship.timing is :later or result is some(first) and first <= ship.details.due_at
  }

  @held.filter(ship => ship.timing is not :later).map(ship => ship.details.due_at).min()
}

// Returns every stretch that has an open report, with the one to survey first at the front.
pub fn rank(chart: Chart, ships: [Ship]) -> List<Shoal> {
  claim every stretch in chart.stretches {
    stretch.doubted_since is none or any shoal in result { shoal.stretch == stretch }
  }

  claim every id: Text {
    result.count(shoal => shoal.stretch.id == id)
      == chart.stretches.count(it => it.id == id and it.doubted_since is not none)
  }

  claim every shoal in result {
    chart.stretches.has(shoal.stretch) and is_true_request(chart, shoal)
  }

  claim every i in 1..result.size { goes_before(result[i - 1], result[i]) }
  claim every shoal in result {
    shoal.held == ships.filter(ship => ship.is_held_by(shoal.stretch.id))
  }

  chart.stretches.filter_map(stretch => shoal_at(chart, ships, stretch)).sorted_by(shoal => {
    needed_at = shoal.needed_at()
    (
      needed_at is none,
      needed_at else Moment.epoch(),
      -shoal.limited_berths(),
      -shoal.total_gain(),
      shoal.since,
    )
  })
}

fn shoal_at(chart: Chart, ships: [Ship], stretch: Stretch) -> Shoal? {
  claim (result is none) == (stretch.doubted_since is none)
  claim if result is some(shoal) { shoal.stretch == stretch and is_true_request(chart, shoal) }

  since = try stretch.doubted_since
  stakes = chart.berths_beyond(stretch.id).map(berth => Stake {
    berth,
    is_limited: is_limiting(berth.route, stretch),
    gain: gain_from(berth.route, stretch),
  })

  Shoal { stretch, since, stakes, held: ships.filter(ship => ship.is_held_by(stretch.id)) }
}

// ## What's proved

spec fn goes_before(first: Shoal, second: Shoal) -> Bool {
  match (first.needed_at(), second.needed_at()) {
    (some(one), some(other)) if one != other => one < other
    (some(_), none) => true
    (none, some(_)) => false
    else => goes_before_by_berths(first, second)
  }
}

spec fn goes_before_by_berths(first: Shoal, second: Shoal) -> Bool {
  if first.limited_berths() != second.limited_berths() {
    return first.limited_berths() > second.limited_berths()
  }

  if first.total_gain() != second.total_gain() { return first.total_gain() > second.total_gain() }
  first.since <= second.since
}

// It has a stake for each berth beyond its stretch, and for no other.
spec fn is_true_request(chart: Chart, shoal: Shoal) -> Bool {
  shoal.stretch.doubted_since == shoal.since
    and shoal.stakes.map(stake => stake.berth)
      == chart.berths.filter(berth => berth.route.any(it => it.id == shoal.stretch.id))
    and every stake in shoal.stakes {
      if is_on_route(stake.berth, shoal.stretch) { is_true_stake(shoal.stretch, stake) }
    }
}

// The berth agrees with its route, and the route with this stretch, as they do in a true chart.
pub spec fn is_on_route(berth: Berth, stretch: Stretch) -> Bool {
  berth.depth == depth_along(berth.route)
    and berth.route.has(stretch)
    and every it in berth.route { it.id != stretch.id or it == stretch }
}

// The berth is limited if the stretch is its shallowest point, and no listed depth on the way is as
// shallow. Its gain takes it to the smallest depth on the route once that stretch is as listed.
pub spec fn is_true_stake(stretch: Stretch, stake: Stake) -> Bool {
  (route, depth) = (stake.berth.route, stake.berth.depth)
  stake.is_limited == (stretch.usable() == depth and every it in route { depth < it.listed })
    and (every it in route { depth + stake.gain <= once_cleared(it, stretch.id) })
    and (any it in route { depth + stake.gain == once_cleared(it, stretch.id) })
}

spec fn once_cleared(stretch: Stretch, surveyed_id: Str) -> Meters {
  if stretch.id == surveyed_id { stretch.listed } else { stretch.usable() }
}

// With no ship held, the ranking goes by the berths alone.
pub proof fn only_held_ships_move_requests(chart: Chart, ships: [Ship]) {
  require every ship in ships { ship.verdict() is not :held }

  spec shoals = rank(chart, ships)
  claim every i in 1..shoals.size { goes_before_by_berths(shoals[i - 1], shoals[i]) }

  prove every shoal in shoals { shoal.needed_at() is none }
}

// A survey boat isn't sent out on a false promise.
pub proof fn gain_is_real(route: Route, stretch: Stretch) {
  require route.has(stretch) and every other in route { other.id != stretch.id or other == stretch }

  // It's never more than the report has taken from the stretch, or from the berth.
  claim 0.0 <= gain_from(route, stretch) <= stretch.listed - stretch.usable()
  claim depth_along(route) + gain_from(route, stretch) <= listed_along(route)

  // There's a gain just when the stretch is reduced, and every other on the route is deeper.
  claim (gain_from(route, stretch) > 0.0)
    == (stretch.usable() < stretch.listed
      and every other in route { other.id == stretch.id or other.usable() > stretch.usable() })
  claim if gain_from(route, stretch) > 0.0 { is_limiting(route, stretch) }
}

// A berth that has lost depth always counts toward some request, even if no survey could help
// alone.
pub proof fn no_berth_is_forgotten(route: Route) {
  claim (depth_along(route) < listed_along(route))
    == any stretch in route { is_limiting(route, stretch) }
}
