// The port as NOTES.md describes it, in plain maps, for port.tests to compare the server with. It
// keeps its own rows, and shares no logic with the code that it checks, so don't merge the two.
import ../share/chart { Berth, Chart, PlaceName, Route, Stretch }
import ../share/depths { Depth, Meters }
import ../share/ship_calls { CallDetails }
import ./roles { Role }

// What someone asks of the server, from a screen that's up to date.
pub type Act =
  | add_stretch(parent_id: Text?, name: PlaceName, listed: Depth)
  | edit_stretch(id: Text, parent_id: Text?, name: PlaceName, listed: Depth)
  | remove_stretch(id: Text)
  | add_berth(stretch_id: Text, name: PlaceName)
  | edit_berth(id: Text, stretch_id: Text, name: PlaceName)
  | remove_berth(id: Text)
  | report(stretch_id: Text, noticed_at: Moment, reading: Depth?)
  | assess(report_id: Text, depth: Depth)
  | move_report(report_id: Text, stretch_id: Text)
  | withdraw(report_id: Text)
  | survey(stretch_id: Text, depth: Depth, measured_at: Moment)
  | void(survey_id: Text)
  | add_call(details: CallDetails)
  | edit_call(id: Text, details: CallDetails)
  | cancel_call(id: Text)
  | mark_arrived(id: Text)

pub data PlainStretch { name: PlaceName, parent_id: Text?, listed: Depth, measured_at: Moment? }
pub data PlainBerth { name: PlaceName, stretch_id: Text }
pub data PlainLowering { stretch_id: Text, at: Moment, depth: Depth }

// One person has each role, so `filer` says who it was.
pub data OpenReport {
  stretch_id: Text,
  filer: Role,
  noticed_at: Moment,
  reading: Depth?,
  temporary: Depth?,
}

// A survey that isn't void. `lowered_to` has the depths that its stretch has been given by hand
// since.
pub data PlainSurvey {
  id: Text,
  stretch_id: Text,
  stretch_before: PlainStretch,
  closed: Map<Text, OpenReport>,
  lowered_to: List<Depth> = [],
}

pub data PlainPort {
  stretches: Map<Text, PlainStretch> = Map(),
  berths: Map<Text, PlainBerth> = Map(),
  open: Map<Text, OpenReport> = Map(),
  lowerings: List<PlainLowering> = [],
  surveys: List<PlainSurvey> = [],
  expected: Map<Text, CallDetails> = Map(),  // in the order entered

  // Each name that has been shown, as it's read, with the id of the last to have it.
  stretches_called: Map<Text, Text> = Map(),
  berths_called: Map<Text, Text> = Map(),
}

// ## What people may do

pub fn PlainPort.accepts(self, role: Role, now: Moment, act: Act) -> Bool {
  (is_staff, is_surveyor, year_ago) = (role is not :pilot, role is :surveyor, now - 8760h)
  match act {
    :add_stretch(parent_id, name, _) =>
      is_staff and @is_on_channel(parent_id) and @is_free_for_stretch(role, name, "")
    :edit_stretch(id, parent_id, name, listed) => {
      was = @stretches.get(id) else return false
      may_move = is_surveyor and @is_on_channel(parent_id) and not @way_to(parent_id).has(id)
      is_staff
        and @is_free_for_stretch(role, name, id)
        and listed <= was.listed
        and (parent_id == was.parent_id or may_move)
    }
    :remove_stretch(id) => is_surveyor
      and @stretches.has(id)
      and not @stretches.any((_, it) => it.parent_id == id)
      and not @berths.any((_, it) => it.stretch_id == id)
      and @open_on(id).is_empty()
    :add_berth(stretch_id, name) =>
      is_staff and @stretches.has(stretch_id) and @is_free_for_berth(role, name, "")
    :edit_berth(id, stretch_id, name) => {
      was = @berths.get(id) else return false
      may_move = is_surveyor and @stretches.has(stretch_id)
      is_staff and @is_free_for_berth(role, name, id) and (stretch_id == was.stretch_id or may_move)
    }
    :remove_berth(id) =>
      is_surveyor and @berths.has(id) and not @expected.any((_, it) => it.berth_id == id)
    :report(stretch_id, at, _) => @stretches.has(stretch_id) and year_ago <= at and at <= now + 5m
    :assess(id, depth) => {
      report = @open.get(id) else return false
      is_cautious = match (report.temporary, report.reading) {
        (some(temporary), _) => depth <= temporary
        (none, some(reading)) => depth <= reading
        (none, none) => true
      }

      is_staff and depth <= @stretch(report.stretch_id).listed and (is_surveyor or is_cautious)
    }
    :move_report(id, stretch_id) => {
      from = @open.get(id)?.stretch_id else return false
      var without = copy self
      without.open.retain((other, _) => other != id)
      is_staff
        and @stretches.has(stretch_id)
        and stretch_id != from
        and (is_surveyor or without.water_in(from) == @water_in(from))
    }
    :withdraw(id) => @open.get(id) is some(it) and it.filer == role and it.temporary is none
    :survey(id, _, at) => {
      was = @stretches.get(id) else return false
      is_surveyor and year_ago <= at and at <= now and (was.measured_at else at) <= at
    }
    :void(id) => is_surveyor and @stretches.any((stretch_id, _) => @last_survey(stretch_id) == id)
    :add_call(details) =>
      is_staff and @berths.has(details.berth_id) and is_near(details.due_at, now)
    :edit_call(id, details) => {
      was = @expected.get(id) else return false
      is_staff
        and @berths.has(details.berth_id)
        and (details.due_at == was.due_at or is_near(details.due_at, now))
    }
    :cancel_call(id) => is_staff and @expected.has(id)
    :mark_arrived(id) => @expected.has(id)
  }
}

fn is_near(at: Moment, now: Moment) -> Bool { max(at, now) - min(at, now) <= 8760h }

// `new_id` is the id that the server gave to whatever the act added.
pub fn PlainPort.apply(edit self, role: Role, now: Moment, act: Act, new_id: Str) {
  match act {
    :add_stretch(parent_id, name, listed) => @stretches[new_id] = PlainStretch {
      name,
      parent_id,
      listed,
      measured_at: none,
    }
    :edit_stretch(id, parent_id, name, listed) => {
      if listed < @stretch(id).listed {
        @lowerings.push(PlainLowering { stretch_id: id, at: now, depth: listed })
        for edit survey in @surveys {
          if survey.stretch_id == id { survey.lowered_to.push(listed) }
        }
      }

      @stretches[id] = PlainStretch { ..@stretch(id), name, parent_id, listed }
    }
    :remove_stretch(id) => @stretches.retain((other, _) => other != id)
    :add_berth(stretch_id, name) => @berths[new_id] = PlainBerth { name, stretch_id }
    :edit_berth(id, stretch_id, name) => @berths[id] = PlainBerth { name, stretch_id }
    :remove_berth(id) => @berths.retain((other, _) => other != id)
    :report(stretch_id, at, reading) => {
      noticed_at = min(at, now)
      @open[new_id] = OpenReport { stretch_id, filer: role, noticed_at, reading, temporary: none }
    }
    :assess(id, depth) => if edit @open.get(id) is some(report) { report.temporary = depth }
    :move_report(id, stretch_id) => if edit @open.get(id) is some(report) {
      report.stretch_id = stretch_id
    }
    :withdraw(id) => @open.retain((other, _) => other != id)
    :survey(id, depth, at) => {
      var listed = depth
      for lowering in @lowerings {
        if lowering.stretch_id == id and lowering.at >= at { listed = min(listed, lowering.depth) }
      }

      var closed = copy @open
      @open.retain((_, it) => it.stretch_id != id or it.noticed_at >= at)
      closed.retain((report_id, _) => not @open.has(report_id))
      @surveys.push(PlainSurvey {
        id: new_id,
        stretch_id: id,
        stretch_before: @stretch(id),
        closed,
      })

      @stretches[id] = PlainStretch { ..@stretch(id), listed, measured_at: at }
    }
    :void(id) => {
      survey = @surveys.remove(@surveys.find_where(it => it.id == id) else panic("it was accepted"))
      var listed = survey.stretch_before.listed
      for depth in survey.lowered_to { listed = min(listed, depth) }
      measured_at = survey.stretch_before.measured_at
      @stretches[survey.stretch_id] = PlainStretch {
        ..@stretch(survey.stretch_id),
        listed,
        measured_at,
      }

      for report_id, report in survey.closed { @open[report_id] = report }
    }
    :add_call(details) => @expected[new_id] = details
    :edit_call(id, details) => @expected[id] = details
    :cancel_call(id) | :mark_arrived(id) => @expected.retain((other, _) => other != id)
  }

  for id, it in @stretches { @stretches_called[as_read(it.name)] = id }
  for id, it in @berths { @berths_called[as_read(it.name)] = id }
}

pub fn PlainPort.last_survey(self, stretch_id: Str) -> Text? {
  @surveys.last_where(it => it.stretch_id == stretch_id)?.id
}

fn PlainPort.is_on_channel(self, id: Text?) -> Bool { id is none or @stretches.has(id else "") }

fn PlainPort.is_free_for_stretch(self, role: Role, name: Str, own_id: Str) -> Bool {
  last = @stretches_called.get(as_read(name))
  is_plain(name) and @stretches.all((id, it) => {
    id == own_id or as_read(it.name) != as_read(name) and (role is :surveyor or last != id)
  })
}

fn PlainPort.is_free_for_berth(self, role: Role, name: Str, own_id: Str) -> Bool {
  last = @berths_called.get(as_read(name))
  is_plain(name) and @berths.all((id, it) => {
    id == own_id or as_read(it.name) != as_read(name) and (role is :surveyor or last != id)
  })
}

// Every generated name has Latin letters, so it may have no others.
fn is_plain(name: Str) -> Bool {
  name.replace("\u{a0}", " ").bytes.all(byte => byte is 'A'..='Z' | 'a'..='z' | '0'..='9' | ' ')
}

// What a person would read out, which is enough to tell the generated names apart.
pub fn as_read(name: Str) -> Text {
  name.lower_ascii().bytes.filter(byte => byte is 'a'..='z' | '0'..='9').utf8_lossy()
}

// ## What they should see

fn PlainPort.stretch(self, id: Str) -> PlainStretch {
  @stretches.get(id) else panic("the route is broken")
}

fn PlainPort.open_on(self, id: Str) -> List<OpenReport> {
  @open.values().filter(report => report.stretch_id == id)
}

// The ids of the stretches from the sea to this one.
fn PlainPort.way_to(self, last: Text?) -> List<Text> {
  id = last else return []
  @way_to(@stretch(id).parent_id) + [id]
}

fn PlainPort.way_to_berth(self, id: Str) -> List<Text> { @way_to(@berths.get(id)?.stretch_id) }

pub fn PlainPort.depth(self, berth_id: Str) -> Depth {
  var depth: Depth = 99.9
  for id in @way_to_berth(berth_id) { depth = min(depth, @water_in(id)) }
  depth
}

pub fn PlainPort.water_in(self, stretch_id: Str) -> Depth {
  var depth = @stretch(stretch_id).listed
  for report in @open_on(stretch_id) { depth = min(depth, report.temporary else depth) }
  depth
}

// A plain port keeps no log, so it has to be told its `revision`.
pub fn PlainPort.chart(self, revision: Size) -> Chart {
  berths = @berths.map((id, it) => {
    route = Route.of(@way_to_berth(id).map(on => @charted(on))) else panic("it's on a stretch")
    Berth { id, name: it.name, route, depth: @depth(id) }
  })

  Chart { stretches: @stretches.keys().map(id => @charted(id)), berths, revision }
}

fn PlainPort.charted(self, id: Str) -> Stretch {
  PlainStretch { name, parent_id, listed, measured_at } = @stretch(id)
  reports = @open_on(id)
  temporaries = reports.filter_map(report => report.temporary).sorted()
  Stretch {
    id,
    name,
    parent_id,
    listed,
    temporary: temporaries.first(),
    open_reports: reports.size,
    unassessed: reports.size - temporaries.size,
    unassessed_reading: reports
      .filter(it => it.temporary is none)
      .filter_map(it => it.reading)
      .sorted()
      .first(),
    doubted_since: reports.map(report => report.noticed_at).sorted().first(),
    measured_at,
  }
}

// An expected call, with its verdict and the ids of the stretches which that names.
pub data PlainShip {
  id: Text,
  due_at: Moment,
  is_overdue: Bool,
  spare: Meters,
  verdict: Text,
  named: List<Text>,
}

pub fn PlainPort.ships(self, now: Moment) -> List<PlainShip> {
  @expected.map((id, call) => @ship(id, call, now)).sorted_by(it => it.due_at)
}

// This goes report by report, and adds the tide to the water in place of working out a need.
fn PlainPort.ship(self, id: Str, call: CallDetails, now: Moment) -> PlainShip {
  (way, keel) = (@way_to_berth(call.berth_id), call.draft + call.clearance)
  findings: [(Str, List<Text>)] = [
    ("Too deep", way.filter(on => @stretch(on).listed + call.tide < keel)),
    (
      "Held",
      way.filter(
        on => @open_on(on).filter_map(it => it.temporary).any(depth => depth + call.tide < keel)
      ),
    ),
    ("Unconfirmed", way.filter(on => @open_on(on).any(it => it.temporary is none))),
  ]
  first = findings.first_where(it => not it.1.is_empty())
  PlainShip {
    id,
    due_at: call.due_at,
    is_overdue: now > call.due_at,
    spare: @depth(call.berth_id) + call.tide - keel,
    verdict: first?.0 else "Clear",
    named: first?.1 else [],
  }
}

// A survey request, with each berth beyond it, whether that's limited, and what it would gain.
// `held` has the ids of the calls that it holds.
pub data PlainRequest {
  stretch_id: Text,
  since: Moment,
  stakes: List<(Text, Bool, Meters)>,
  held: List<Text>,
}

// The usual order has the most limited berths first, then the most meters, and then the oldest
// report. Each time at which a ship is due, up to a week ahead, takes its requests out of that.
pub fn PlainPort.requests(self, now: Moment) -> List<PlainRequest> {
  ships = @ships(now)
  var usual = @stretches.keys().filter_map(id => @request(id, ships)).sorted_by(it => {
    (-it.stakes.count(stake => stake.1), -it.stakes.sum(stake => stake.2), it.since)
  })

  var first = List<PlainRequest>()
  for ship in ships {
    if ship.due_at - now > 7 * 24h { break }
    due_then = ships.filter(it => it.due_at == ship.due_at).map(it => it.id)
    first += usual.filter(request => request.held.any(id => due_then.has(id)))
    usual.retain(request => not first.has(request))
  }

  first + usual
}

// This doesn't reason about depths, but takes reports away and looks at what happens. A stretch
// limits a berth if its reports alone would cost the berth all the depth that it has lost.
fn PlainPort.request(self, id: Str, ships: [PlainShip]) -> PlainRequest? {
  since = try @open_on(id).map(report => report.noticed_at).min()
  surveyed = @keeping_reports(report => report.stretch_id != id)
  alone = @keeping_reports(report => report.stretch_id == id)
  undoubted = @keeping_reports(_ => false)
  stakes = @berths.keys().filter(berth => @way_to_berth(berth).has(id)).map(berth => {
    depth = @depth(berth)
    is_limited = depth < undoubted.depth(berth) and alone.depth(berth) == depth
    (copy berth, is_limited, surveyed.depth(berth) - depth)
  })

  held = ships.filter(it => it.verdict == "Held" and it.named.has(id)).map(it => it.id)
  PlainRequest { stretch_id: id, since, stakes, held }
}

pub fn PlainPort.keeping_reports(self, is_kept: fn(OpenReport) -> Bool) -> PlainPort {
  var port = copy self
  port.open.retain((_, report) => is_kept(report))
  port
}
