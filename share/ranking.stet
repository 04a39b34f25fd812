// Which shoal to survey first. A doubtful stretch is judged by the berths that it's really
// limiting, and not by how shallow it is or how many berths lie beyond it.
import ./chart { Berth, Chart, Route, Stretch, depth_along, listed_along }
import ./depths { Meters }
import ./outlook { depth_if_found }

// What one berth has to gain from a survey of a stretch on its route.
pub data Stake { berth: Berth, is_limited: Bool, gain: Meters }

// A stretch that has had an open report `since` then, with a stake for each berth beyond it.
pub data Shoal { stretch: Stretch, since: Moment, stakes: List<Stake> }

// Whether this stretch of the route is its shallowest point, and only because of a report. If a
// listed depth on the route is just as shallow, no survey of this stretch could help.
pub fn is_limiting(route: Route, stretch: Stretch) -> Bool {
  depth = depth_along(route)
  stretch.usable() == depth and depth < listed_along(route)
}

// How much deeper the route would be if a survey found this stretch to be as listed.
pub fn gain_from(route: Route, stretch: Stretch) -> Meters {
  depth_if_found(route, stretch.id, stretch.listed) - depth_along(route)
}

// The berth's depth if the survey goes as well as can be hoped.
pub fn Stake.best(self) -> Meters { @berth.depth + @gain }

pub fn Shoal.limited_berths(self) -> Int { @stakes.count(stake => stake.is_limited) }
pub fn Shoal.total_gain(self) -> Meters { @stakes.sum(stake => stake.gain) }

// Returns every stretch that has an open report, with the one to survey first at the front.
pub fn rank(chart: Chart) -> List<Shoal> {
  chart.stretches
    .filter_map(stretch => shoal_at(chart, stretch))
    .sorted_by(shoal => (-shoal.limited_berths(), -shoal.total_gain(), shoal.since))
}

fn shoal_at(chart: Chart, stretch: Stretch) -> Shoal? {
  since = try stretch.doubted_since
  stakes = chart.berths_beyond(stretch.id).map(berth => Stake {
    berth,
    is_limited: is_limiting(berth.route, stretch),
    gain: gain_from(berth.route, stretch),
  })

  Shoal { stretch, since, stakes }
}
