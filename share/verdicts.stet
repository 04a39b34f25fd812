// Whether there's enough water for a ship on the way to its berth.
import ./chart { Berth, Chart, Route, Stretch, depth_along, listed_along }
import ./depths { Meters }
import ./ship_calls { CallDetails, Expected, ExpectedCall, Timing }

pub table Verdict | title: Str {
  too_deep        | "Too deep"
  held            | "Held"
  unconfirmed     | "Unconfirmed"
  clear           | "Clear"
}

pub fn verdict_on(route: Route, need: Meters) -> Verdict {
  claim (result is :too_deep) == any it in route { it.listed < need }
  claim (result is :held)
    == ((every it in route { it.listed >= need }) and any it in route { it.usable() < need })
  claim (result is :clear) == every it in route { it.usable() >= need and it.unassessed == 0 }

  if listed_along(route) < need { return :too_deep }
  if depth_along(route) < need { return :held }
  if route.any(stretch => stretch.unassessed > 0) { :unconfirmed } else { :clear }
}

// An expected call, with its berth as that now stands. `revision` is the older of those that the
// call and the berth came with.
pub data Ship { key id: Text, details: CallDetails, timing: Timing, berth: Berth, revision: Size }

// A page gets the chart and the calls separately, so for a moment it may have a call whose berth is
// missing. That call has no verdict, and is left out until they agree.
pub fn ships_on(chart: Chart, expected: Expected) -> List<Ship> {
  claim every ship in result {
    chart.berths.has(ship.berth)
      and ship.berth.id == ship.details.berth_id
      and expected.calls.has(ExpectedCall {
        id: ship.id,
        details: ship.details,
        timing: ship.timing,
      })
      and ship.revision <= chart.revision
      and ship.revision <= expected.revision
  }

  claim every call in expected.calls {
    if any berth in chart.berths { berth.id == call.details.berth_id } {
      any ship in result { ship.id == call.id }
    }
  }

  revision = min(chart.revision, expected.revision)
  expected.calls.filter_map(call => {
    berth = try chart.berths.first_where(it => it.id == call.details.berth_id)
    some(Ship { id: call.id, details: call.details, timing: call.timing, berth, revision })
  })
}

pub fn Ship.need(self) -> Meters { @details.need() }

// This is negative if the ship is short of water.
pub fn Ship.spare(self) -> Meters { @berth.depth - @need() }

pub fn Ship.verdict(self) -> Verdict { verdict_on(@berth.route, @need()) }

// The stretches that its verdict names, beginning at the sea.
pub fn Ship.causes(self) -> List<Stretch> {
  claim result.is_empty() == (@verdict() is :clear)

  match @verdict() {
    :too_deep => @berth.route.filter(stretch => stretch.listed < @need())
    :held => @berth.route.filter(stretch => stretch.usable() < @need())
    :unconfirmed => @berth.route.filter(stretch => stretch.unassessed > 0)
    :clear => []
  }
}

pub fn Ship.is_held_by(self, stretch_id: Str) -> Bool {
  claim result
    == ((every it in @berth.route { it.listed >= @need() })
      and any it in @berth.route { it.id == stretch_id and it.usable() < @need() })

  @verdict() is :held and @causes().any(stretch => stretch.id == stretch_id)
}
