// The port as the server shows it to everyone who works there.
import ./depths { Depth }

pub type PlaceName = Text
  where not it.is_blank() and it.char_count() <= 40, "Enter a name of up to 40 characters."

// - `parent_id` is the next stretch toward the sea, and is none for one that starts there.
// - `temporary` is the smallest temporary depth of its open reports.
// - `unassessed` counts the open reports that have no temporary depth yet.
// - `unassessed_reading` is the lowest reading among those.
// - `doubted_since` is when the first of them all was noticed.
// - `measured_at` is the time of its latest survey.
pub data Stretch {
  key id: Text,
  name: PlaceName,
  parent_id: Text?,
  listed: Depth,
  temporary: Depth? = none,
  open_reports: Size = 0,
  unassessed: Size = 0,
  unassessed_reading: Depth? = none,
  doubted_since: Moment? = none,
  measured_at: Moment? = none,
}

// The stretches that a ship passes, beginning at the sea.
pub type Route = List<Stretch> where not it.is_empty()

pub data Berth { key id: Text, name: PlaceName, route: Route, depth: Depth }

// `revision` is the port's when the chart was read.
pub data Chart { stretches: List<Stretch>, berths: List<Berth>, revision: Size }

// The depth that a ship can count on in this stretch.
pub fn Stretch.usable(self) -> Depth {
  claim result <= @listed
  claim if @temporary is some(temporary) { result <= temporary }
  claim result == @listed or @temporary == result

  min(@listed, @temporary else @listed)
}

// Whether a temporary depth has taken the place of the listed one.
pub fn Stretch.is_reduced(self) -> Bool { @usable() < @listed }

// The depth that a ship can count on over a whole route.
pub fn depth_along(route: Route) -> Depth {
  claim every stretch in route { result <= stretch.usable() }
  claim any stretch in route { result == stretch.usable() }

  route.map(stretch => stretch.usable()).min() else never
}

// What the route's depth would be if it had no open reports.
pub fn listed_along(route: Route) -> Depth {
  claim every stretch in route { result <= stretch.listed }
  claim any stretch in route { result == stretch.listed }

  route.map(stretch => stretch.listed).min() else never
}

// The shallowest point of a route, or all of them if several are equal.
pub fn shallowest(route: Route) -> List<Stretch> {
  claim not result.is_empty() and every it in result { route.has(it) }
  claim every it in route {
    result.has(it) == every other in route { it.usable() <= other.usable() }
  }

  depth = depth_along(route)
  route.filter(stretch => stretch.usable() == depth)
}

pub fn Berth.stretch_id(self) -> Text { @route[@route.size - 1].id }

// The reports on the way to this berth that its depth doesn't count yet.
pub fn Berth.unassessed(self) -> Int {
  claim (result > 0) == any stretch in @route { stretch.unassessed > 0 }

  @route.sum(stretch => stretch.unassessed)
}

pub fn Berth.is_beyond(self, stretch_id: Str) -> Bool { @route.any(it => it.id == stretch_id) }

pub fn Chart.stretch(self, id: Str) -> Stretch? { @stretches.first_where(it => it.id == id) }

// The berths whose routes pass through this stretch.
pub fn Chart.berths_beyond(self, stretch_id: Str) -> List<Berth> {
  @berths.filter(berth => berth.is_beyond(stretch_id))
}
