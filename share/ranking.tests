import ./depths { Depth }
import ./ship_calls { CallDetails, Expected, ExpectedCall, ShipDraft, timing_of }
import ./verdicts { ships_on }

// Builds a stretch that has one open report if it's given a temporary depth.
fn stretch(name: Str, listed: Depth, temporary: Depth? = none, since: Duration = 0s) -> Stretch {
  if temporary is none { return Stretch { id: name, name, parent_id: none, listed } }
  doubted_since = Moment.epoch() + since
  Stretch { id: name, name, parent_id: none, listed, temporary, open_reports: 1, doubted_since }
}

// Builds a chart with one berth at the end of each route.
fn chart_of(routes: [Route]) -> Chart {
  var chart = Chart { stretches: [], berths: [], revision: 0 }
  for i, route in routes {
    chart.berths.push(Berth { id: "{i}", name: "{i}", route, depth: depth_along(route) })
    for it in route {
      if not chart.stretches.has(it) { chart.stretches.push(it) }
    }
  }

  chart
}

fn summary(routes: [Route]) -> List<Text> {
  rank(chart_of(routes), []).map(it => "{it.stretch.name} {it.limited_berths()} {it.total_gain()}")
}

expect summary([]) == []
expect summary([[stretch("bar", 12.0)]]) == []

test "a survey wins back only as far as the next shallowest point" {
  expect summary([[stretch("bar", 14.0, 9.0), stretch("cut", 10.5)]]) == ["bar 1 1.5"]
}

test "a shoal on the way to many berths comes last if they're all shallower anyway" {
  (bar, creek) = (stretch("bar", 14.0, 10.0), stretch("creek", 8.0))
  cut = stretch("cut", 7.0, 6.8)
  expect summary([[bar, creek], [bar, creek], [bar, creek, cut]]) == ["cut 1 0.2", "bar 0 0.0"]
}

test "a shoal that's hidden behind a worse one limits nothing yet" {
  route: Route = [stretch("bar", 14.0, 10.0), stretch("reach", 13.0, 9.0)]
  expect summary([route]) == ["reach 1 1.0", "bar 0 0.0"]
}

test "a shoal that's level with a listed depth limits nothing" {
  expect summary([[stretch("bar", 14.0, 9.0), stretch("cut", 9.0)]]) == ["bar 0 0.0"]
}

test "a temporary depth that's deeper than the listed one changes nothing" {
  expect summary([[stretch("bar", 9.0, 11.0)]]) == ["bar 0 0.0"]
}

test "two shoals that are level both limit the berth, but neither wins anything alone" {
  route: Route = [stretch("bar", 14.0, 9.0), stretch("reach", 13.0, 9.0)]
  expect summary([[stretch("cut", 8.0, 5.0)], route, route])
    == ["bar 2 0.0", "reach 2 0.0", "cut 1 3.0"]
}

test "more berths come before more meters, and those before the older report" {
  wide = stretch("wide", 10.0, 9.9, since: 4h)
  deep = stretch("deep", 10.0, 5.0, since: 3h)
  (newer, older) = (stretch("newer", 10.0, 9.0, since: 2h), stretch("older", 10.0, 9.0, since: 1h))
  expect summary([[newer], [older], [deep], [wide], [wide]])
    == ["wide 2 0.2", "deep 1 5.0", "older 1 1.0", "newer 1 1.0"]
}

// Each stretch leads to one berth. With no ships they're ranked by name, since each has 1 m less to
// win than the one before. A ship is given as its berth's number, how soon it's due, and its need.
fn order_with(ships: [(Int, Duration, ShipDraft)]) -> Text {
  chart =
    chart_of([[stretch("a", 12.0, 9.0)], [stretch("b", 11.0, 9.0)], [stretch("c", 10.0, 9.0)]])
  now = Moment.epoch() + 10_000h
  calls = ships.map(((berth, due_in, draft)) => ExpectedCall {
    id: "",
    details: CallDetails {
      ship: "Maren",
      berth_id: "{berth}",
      due_at: now + due_in,
      draft,
      clearance: 0.0,
      tide: 0.0,
    },
    timing: timing_of(now + due_in, now),
  })

  rank(chart, ships_on(chart, Expected { calls, revision: 0 })).map(it => it.stretch.name).join("")
}

test "only a held ship that's overdue or due within 168 hours moves a request" {
  expect order_with([]) == "abc"
  expect order_with([(2, each(-9_000h, 0h, 168h), each(9.1, 10.0))]) == "cab"
  expect order_with([(2, each(168h + 1ms, 8_760h), 9.1)]) == "abc"
  expect order_with([(2, 1h, each(9.0, 10.1))]) == "abc"
}

test "the earliest ship decides, and not how many there are or the order that they're given in" {
  expect order_with([(1, 2h, 9.5), (1, 3h, 9.5), (2, 9h, 9.5), (2, 1h, 9.5)]) == "cba"
  expect order_with([(1, -1h, 9.5), (2, -2h, 9.5), (0, 1h, 9.5)]) == "cba"
}

test "requests whose ships are due together, or are far off, go by their berths" {
  expect order_with([(2, 1h, 9.5), (1, 1h, 9.5)]) == "bca"
  expect order_with([(2, 200h, 9.5), (1, 300h, 9.5)]) == "abc"
}
