// The port as the server shows it to everyone who works there.
import ./depths { Depth }

// `parent_id` is the next stretch toward the sea, and is none for one that starts there.
pub data Stretch { key id: Text, name: Text, parent_id: Text?, listed: Depth }

// The stretches that a ship passes, beginning at the sea.
pub type Route = List<Stretch> where not it.is_empty()

pub data Berth { key id: Text, name: Text, route: Route, depth: Depth }

pub data Chart { stretches: List<Stretch>, berths: List<Berth> }

// The shallowest point of a route. Of several that are equal, it's the first that a ship comes to.
pub fn shallowest(route: Route) -> Stretch {
  claim route.has(result)
  claim every stretch in route { result.listed <= stretch.listed }

  route.min_by(stretch => stretch.listed) else never
}

pub fn Berth.stretch_id(self) -> Text { @route[@route.size - 1].id }
