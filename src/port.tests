// Plays days at the port against the mutations themselves and against plain_port.tests. The two
// have to agree on whether each step is allowed, and on the chart and the ranking that it leaves.
import calls { Edit, Seen }
import server/saved_state
import server/saved_state { Tx }
import ../share/chart { PlaceName }
import ../share/depths { Meters }
import ../share/lowerings { depth_to_list }
import ../share/outlook { depth_if_cleared, ships_let_in, verdict_if_cleared }
import ../share/preview { BerthChange, Prospect, ReportTotals, after_survey, after_voiding }
import ../share/ranking
import ../share/ship_calls { CallDetails, Expected }
import ../share/verdicts { Ship, ships_on }
import ./berths { BerthDetails }
import ./channel { StretchDetails }
import ./plain_port { Act, PlainPort, PlainRequest, PlainShip, as_read }
import ./reports { ReportVersion }
import ./roles { Role }
import ./ships
import ./surveys
import ./voiding

// There are few depths, times and names, so that ties are common. A Pick chooses among the rows
// there have been, so it may be one that has since been closed or removed.
type Level = Int where 8 <= it <= 13
type HoursAgo = Int where 0 <= it <= 5
type StepsAgo = Int where 1 <= it <= 4
type Pick = Int where 0 <= it <= 7
type Name = fresh | like(Pick, Spelling)  // The second is one that's been used.

// These all read the same on a screen.
type Spelling =
  | capitals
  | padded
  | doubled_space
  | no_break_space
  | tabbed
  | invisible_marks
  | blank_cell
  | cyrillic_a

// The last five are on each side of the limits on how late or early a time may be.
type When =
  | ago(HoursAgo)
  | at_step(StepsAgo)
  | now
  | soon
  | just_in_time
  | too_soon
  | a_year_ago
  | too_long_ago

// The second and third are on each side of the 168 hours, and the rest of the year's limit.
type Due =
  | around_morning(HoursAgo)
  | in_a_week
  | after_a_week
  | in_a_year
  | after_a_year
  | a_year_late
  | over_a_year_late

// In an edit, none leaves that part as it is.
type Deed =
  | add_stretch(parent: Pick?, listed: Level, name: Name)
  | edit_stretch(stretch: Pick, parent: Pick?, listed: Level?, name: Name?)
  | move_to_sea(stretch: Pick)
  | remove_stretch(stretch: Pick)
  | add_berth(stretch: Pick, name: Name)
  | edit_berth(berth: Pick, stretch: Pick?, name: Name?)
  | remove_berth(berth: Pick)
  | report(stretch: Pick, noticed: When)
  | report_reading(stretch: Pick, noticed: When, reading: Level)
  | assess(report: Pick, depth: Level)
  | move_report(report: Pick, stretch: Pick)
  | withdraw(report: Pick)
  | survey(stretch: Pick, depth: Level, measured: When)
  | void(survey: Pick)
  | void_last(stretch: Pick)
  | add_call(berth: Pick, due: Due, need: Level)
  | edit_call(call: Pick, berth: Pick?, due: Due?, need: Level?)
  | cancel_call(call: Pick)
  | mark_arrived(call: Pick)

type Relisting = lower(Level) | survey(Level, StepsAgo) | old_survey(Level, HoursAgo) | void

type Handling = move(Pick, Pick) | assess(Pick, Level) | survey(Pick, Level, HoursAgo) | void(Pick)

const morning = Moment.epoch() + 10_000h

data Day {
  db: State = State {},
  plain: PlainPort = PlainPort {},
  now: Moment = morning,
  stretch_ids: List<Text> = [],
  berth_ids: List<Text> = [],
  report_ids: List<Text> = [],
  survey_ids: List<Text> = ["no such survey"],
  call_ids: List<Text> = [],
}

test "whatever people do, the server agrees with a plain port" (steps: List<(Role, Deed)>) {
  set_time_limit(2m)
  var day = day_after(opening)
  for (role, deed) in steps { _ = day.step(role, deed) }
  day.check_promises()
}

// Generated days seldom hit one exact case, such as a depth that's set to what it already is.
test "each role's every next step is accepted or refused as the plain port says" {
  set_time_limit(2m)
  (start, role) = (day_after(opening + afternoon), each(Role.all))
  for deed in deeds_to_try() {
    var day = copy start
    _ = day.step(role, deed)
  }
}

// Nor do they often keep to one stretch, where the order of these decides what's listed.
test "one stretch's surveys, lowerings and voidings agree with the plain port" (
  steps: List<Relisting>,
) {
  set_time_limit(2m)
  var day = day_after(opening)
  for step in steps {
    _ = match step {
      :lower(level) => day.step(:office, :edit_stretch(0, none, level, none))
      :survey(level, steps_ago) => day.step(:surveyor, :survey(0, level, :at_step(steps_ago)))
      :old_survey(level, hours) => day.step(:surveyor, :survey(0, level, :ago(hours)))
      :void => day.step(:surveyor, :void_last(0))
    }
  }
}

// Nor do they often move a report again and again, between its depths, surveys and voidings.
test "reports that are moved about agree with the plain port" (steps: List<(Bool, Handling)>) {
  set_time_limit(2m)
  var day = day_after(opening)
  for (is_surveyor, step) in steps {
    role = if is_surveyor { Role.surveyor } else { Role.office }
    _ = match step {
      :move(report, onto) => day.step(role, :move_report(report, onto))
      :assess(report, level) => day.step(role, :assess(report, level))
      :survey(stretch, level, hours) => day.step(:surveyor, :survey(stretch, level, :ago(hours)))
      :void(stretch) => day.step(:surveyor, :void_last(stretch))
    }
  }

  day.check_promises()
}

test "entering a survey and at once voiding it leaves the port as it was" (
  steps: List<(Role, Deed)>,
  stretch: Pick,
  depth: Level,
  when: When,
) {
  set_time_limit(2m)
  var day = day_after(opening)
  for (role, deed) in steps { _ = day.step(role, deed) }
  before = copy day.db
  if not day.step(:surveyor, :survey(stretch, depth, when)) { return }
  expect day.step(:surveyor, :void_last(stretch))

  // The warnings and the ranking are worked out from the chart and the calls alone.
  expect read_chart(day.db) == Chart { ..read_chart(before), revision: before.revision() + 2 }
  expect day.db.reports.all().values() == before.reports.all().values()
  expect day.db.ship_calls.all().values() == before.ship_calls.all().values()
}

// If the opening were refused by both, the tests above would pass on an empty port.
test "the opening of each day is accepted" {
  chart = read_chart(day_after(opening).db)
  expect chart.berths.map(it => it.depth) == [10.0, 10.0, 10.0]
  expect ranking.rank(chart, []).map(it => (it.limited_berths(), it.total_gain()))
    == [(3, 3.0), (1, 0.0), (0, 0.0)]
  expect day_after(opening).ships().map(it => it.verdict()) == [:held, :unconfirmed, :held]
}

// Each day begins with a branching channel, three berths and three reports, of which two are level.
// Three ships are expected, of which two are held.
const opening: List<(Role, Deed)> = [
  (:office, :add_stretch(none, 13, :fresh)),
  (:office, :add_stretch(0, 12, :fresh)),
  (:office, :add_stretch(0, 11, :fresh)),
  (:office, :add_stretch(1, 12, :fresh)),
  (:office, :add_berth(1, :fresh)),
  (:office, :add_berth(2, :fresh)),
  (:office, :add_berth(3, :fresh)),
  (:pilot, :report(0, :ago(3))),
  (:pilot, :report(3, :ago(1))),
  (:pilot, :report_reading(1, :ago(4), 10)),
  (:office, :assess(0, 10)),
  (:office, :assess(1, 10)),
  (:office, :add_call(1, :around_morning(0), 11)),
  (:office, :add_call(2, :in_a_year, 12)),
  (:office, :add_call(0, :in_a_week, 10)),
]

// This adds a surveyed stretch with nothing on it, a void survey, a removed stretch and berth, a
// withdrawn report, a surveyor's own reports, of which one has its reading overruled, a renamed
// stretch and berth, a cancelled and an arrived call at the removed berth, a berth with no
// call, and a report that has been moved twice.
const afternoon: List<(Role, Deed)> = [
  (:admin, :add_stretch(2, 9, :fresh)),
  (:surveyor, :survey(4, 12, :ago(4))),
  (:surveyor, :survey(4, 10, :ago(3))),
  (:surveyor, :survey(4, 13, :ago(1))),
  (:surveyor, :void_last(4)),
  (:office, :add_stretch(none, 9, :fresh)),
  (:office, :add_berth(5, :fresh)),
  (:surveyor, :survey(5, 10, :ago(3))),
  (:admin, :add_call(3, :a_year_late, 9)),
  (:surveyor, :add_call(3, :after_a_week, 13)),
  (:office, :cancel_call(3)),
  (:pilot, :mark_arrived(4)),
  (:surveyor, :remove_berth(3)),
  (:surveyor, :remove_stretch(5)),
  (:office, :report(2, :ago(2))),
  (:office, :withdraw(3)),
  (:surveyor, :report(0, :ago(1))),
  (:surveyor, :report_reading(2, :ago(5), 8)),
  (:surveyor, :assess(5, 10)),
  (:office, :edit_stretch(3, none, none, :fresh)),
  (:office, :edit_berth(1, none, :fresh)),
  (:office, :add_berth(0, :fresh)),
  (:office, :move_report(4, 1)),
  (:admin, :move_report(4, 3)),
]

fn deeds_to_try() -> List<Deed> {
  var deeds = List<Deed>()
  levels: [Level] = [8, 9, 10, 11, 12, 13]
  times: [When] = [
    :ago(1), :ago(3), :ago(4), :now, :soon, :just_in_time, :too_soon, :a_year_ago, :too_long_ago,
  ]
  dues: [Due] = [
    :in_a_week, :after_a_week, :in_a_year, :after_a_year, :a_year_late, :over_a_year_late,
  ]
  picks: [Pick] = [0, 1, 2, 3, 4, 5]
  for row in picks {
    deeds.extend([:remove_stretch(row), :remove_berth(row), :withdraw(row), :move_to_sea(row)])
    deeds.extend([:edit_stretch(row, none, none, none), :edit_berth(row, none, none), :void(row)])
    deeds.extend([:cancel_call(row), :mark_arrived(row), :edit_call(row, none, none, none)])
    for due in dues {
      deeds.extend([:add_call(row, due, 11), :edit_call(row, none, due, none)])
    }

    for spelling in Spelling.all {
      name = Name.like(row, spelling)
      deeds.extend([:edit_stretch(0, none, none, name), :edit_berth(0, none, name)])
    }

    for name in picks.map(used => Name.like(used, :capitals)) + [:fresh] {
      deeds.extend([:add_stretch(row, 13, name), :edit_stretch(row, none, none, name)])
      deeds.extend([:add_berth(row, name), :edit_berth(row, none, name)])
    }

    for onto in picks {
      deeds.extend([:edit_stretch(row, onto, none, none), :edit_berth(row, onto, none)])
      deeds.extend([:edit_call(row, onto, none, none), :move_report(row, onto)])
    }

    for level in levels {
      deeds.extend([:assess(row, level), :survey(row, level, :ago(2))])
      deeds.extend([:edit_stretch(row, none, level, none), :edit_call(row, none, none, level)])
    }

    for when in times { deeds.extend([:report(row, when), :survey(row, 11, when)]) }
  }

  deeds
}

fn day_after(steps: [(Role, Deed)]) -> Day {
  var day = Day {}
  for (role, deed) in steps { expect day.step(role, deed) }
  day
}

// Takes one step in both ports, and returns whether it was accepted.
fn Day.step(edit self, role: Role, deed: Deed) -> Bool {
  @now += 1s
  act = @act_for(deed)
  is_allowed = @plain.accepts(role, @now, act)
  var db = copy @db, tx = saved_state.fake_tx(role.name, @now, role.rank())
  new_id = perform(edit db, edit tx, act) catch _ {
    expect not is_allowed
    return false
  }

  expect is_allowed
  saved_state.run_rules(@db, db, edit tx)
  expect tx.broken_rule is none
  before = copy @plain
  @plain.apply(role, @now, act, new_id)
  @db = db
  if act is :add_stretch(..) { @stretch_ids.push(new_id) }
  if act is :add_berth(..) { @berth_ids.push(new_id) }
  if act is :report(..) { @report_ids.push(new_id) }
  if act is :survey(..) { @survey_ids.push(new_id) }
  if act is :add_call(..) { @call_ids.push(new_id) }

  @check_what_is_shown()
  for id, _ in before.berths {
    expect role is :surveyor or @plain.depth(id) <= before.depth(id)
  }

  if role is not :surveyor { @check_no_name_is_deeper(before) }
  true
}

// People know a place by its name. So that mustn't promise more water than there is at the place
// that they last knew by it, unless a surveyor has removed that one.
fn Day.check_no_name_is_deeper(self, before: PlainPort) {
  now = @plain.chart(@db.log.size())
  for shown in now.stretches {
    known_id = before.stretches_called.get(as_read(shown.name)) else continue
    if before.stretches.has(known_id) { expect shown.usable() <= before.water_in(known_id) }
  }

  for shown in now.berths {
    known_id = before.berths_called.get(as_read(shown.name)) else continue
    if before.berths.has(known_id) { expect shown.depth <= before.depth(known_id) }
  }
}

fn ships_in(db: State, now: Moment) -> List<Ship> {
  ships_on(read_chart(db), Expected {
    calls: ships.read_expected(db, now),
    revision: db.revision(),
  })
}

fn Day.ships(self) -> List<Ship> { ships_in(@db, @now) }

fn Day.check_what_is_shown(self) {
  chart = read_chart(@db)
  expect chart == @plain.chart(@db.log.size())
  expect @db.reports.all().keys().filter(id => @db.reports.get(id)?.status == :open)
    == @plain.open.keys().sorted()
  expect @plain.ships(@now) == @ships().map(ship => PlainShip {
    id: ship.id,
    due_at: ship.details.due_at,
    is_overdue: ship.timing is :overdue,
    spare: ship.spare(),
    verdict: ship.verdict().title,
    named: ship.causes().map(it => it.id),
  })

  expect @plain.requests(@now) == ranking.rank(chart, @ships()).map(shoal => PlainRequest {
    stretch_id: shoal.stretch.id,
    since: shoal.since,
    stakes: shoal.stakes.map(stake => (copy stake.berth.id, stake.is_limited, stake.gain)),
    held: shoal.held.map(ship => ship.id),
  })
}

// Carries out each request's survey, finding the listed depth, to see that the ranking told the
// truth. Then it does them one after another, to see that the trip planner did.
fn Day.check_promises(self) {
  chart = read_chart(@db)
  var trip = copy @db, visited = List<Text>()
  for shoal in ranking.rank(chart, @ships()) {
    var surveyed = copy @db
    survey_as_listed(edit surveyed, shoal.stretch, @now + 24h + 1s * visited.size)
    after = read_chart(surveyed).berths
    gains = List.filled_by(after.size, i => after[i].depth - chart.berths[i].depth)
    expect shoal.total_gain() == gains.sum()
    expect shoal.limited_berths() >= gains.count(gain => gain > 0.0)
    for stake in shoal.stakes { expect stake.best() == berth(surveyed, stake.berth.id).depth }

    survey_as_listed(edit trip, shoal.stretch, @now + 24h + 1s * visited.size)
    visited.push(shoal.stretch.id)
    expect chart.berths.map(it => depth_if_cleared(it.route, visited))
      == read_chart(trip).berths.map(it => it.depth)

    (due, then) = (@ships(), ships_in(trip, @now))
    expect due.map(ship => verdict_if_cleared(ship, visited)) == then.map(ship => ship.verdict())
    expect ships_let_in(due, visited) == due.filter(
      ship => ship.spare() < 0.0 and then.any(it => it.id == ship.id and it.spare() >= 0.0)
    )
  }
}

fn survey_as_listed(edit db: State, stretch: Stretch, now: Moment) {
  var tx = saved_state.fake_tx("sam", now, Role.surveyor.rank())
  _ = perform(edit db, edit tx, :survey(stretch.id, stretch.listed, now))
}

// ## From a deed to an act

fn Day.act_for(self, deed: Deed) -> Act {
  (stretch_names, berth_names) = (@plain.stretches_called.keys(), @plain.berths_called.keys())
  match deed {
    :add_stretch(parent, listed, name) => {
      parent_id = parent.map(it => pick(@stretch_ids, it))
      :add_stretch(parent_id, @name(name, stretch_names), Meters(listed))
    }
    :edit_stretch(choice, parent, listed, name) => {
      id = pick(@stretch_ids, choice)
      was = stretch_details(@db, id)
      :edit_stretch(
        id,
        if parent is some(other) { some(pick(@stretch_ids, other)) } else { was.parent_id },
        name.map(it => @name(it, stretch_names)) else was.name,
        if listed is some(level) { Meters(level) } else { was.listed },
      )
    }
    :move_to_sea(choice) => {
      id = pick(@stretch_ids, choice)
      was = stretch_details(@db, id)
      :edit_stretch(id, none, was.name, was.listed)
    }
    :remove_stretch(choice) => :remove_stretch(pick(@stretch_ids, choice))
    :add_berth(choice, name) => :add_berth(pick(@stretch_ids, choice), @name(name, berth_names))
    :edit_berth(choice, onto, name) => {
      id = pick(@berth_ids, choice)
      was = berth_details(@db, id)
      stretch_id = onto.map(it => pick(@stretch_ids, it)) else was.stretch_id
      :edit_berth(id, stretch_id, name.map(it => @name(it, berth_names)) else was.name)
    }
    :remove_berth(choice) => :remove_berth(pick(@berth_ids, choice))
    :report(choice, when) => :report(pick(@stretch_ids, choice), @time(when), none)
    :report_reading(choice, when, reading) =>
      :report(pick(@stretch_ids, choice), @time(when), some(Meters(reading)))
    :assess(choice, depth) => :assess(pick(@report_ids, choice), Meters(depth))
    :move_report(choice, onto) => :move_report(pick(@report_ids, choice), pick(@stretch_ids, onto))
    :withdraw(choice) => :withdraw(pick(@report_ids, choice))
    :survey(choice, depth, when) => :survey(pick(@stretch_ids, choice), Meters(depth), @time(when))
    :void(choice) => :void(pick(@survey_ids, choice))
    :void_last(choice) => :void(@plain.last_survey(pick(@stretch_ids, choice)) else "")
    :add_call(berth, due, need) =>
      :add_call(call_needing(need, pick(@berth_ids, berth), @due_at(due)))
    :edit_call(choice, berth, due, need) => {
      id = pick(@call_ids, choice)
      was = call_details(@db, id)
      berth_id = berth.map(it => pick(@berth_ids, it)) else was.berth_id
      due_at = due.map(it => @due_at(it)) else was.due_at
      :edit_call(id, need.map(it => call_needing(it, berth_id, due_at))
        else CallDetails { ..was, berth_id, due_at })
    }
    :cancel_call(choice) => :cancel_call(pick(@call_ids, choice))
    :mark_arrived(choice) => :mark_arrived(pick(@call_ids, choice))
  }
}

fn call_needing(need: Level, berth_id: Str, due_at: Moment) -> CallDetails {
  CallDetails {
    ship: "Maren",
    berth_id,
    due_at,
    draft: Meters(need) + 0.7,
    clearance: 0.5,
    tide: 1.2,
  }
}

fn Day.due_at(self, due: Due) -> Moment {
  match due {
    :around_morning(hours) => morning + 3h - 1h * hours
    :in_a_week => @now + 168h
    :after_a_week => @now + 168h + 1ms
    :in_a_year => @now + 24h * 365
    :after_a_year => @now + 24h * 365 + 1ms
    :a_year_late => @now - 24h * 365
    :over_a_year_late => @now - 24h * 365 - 1ms
  }
}

fn pick(ids: [Text], choice: Pick) -> Text { ids[choice % ids.size] }

fn Day.name(self, name: Name, used: [Text]) -> PlaceName {
  text: Text = match name {
    :like(choice, spelling) if not used.is_empty() => respell(used[choice % used.size], spelling)
    else => "Place {@db.log.size()}"
  }

  PlaceName.of(text) else panic("that's short enough")
}

// Every name is read as "place" and a number.
fn respell(name: Str, spelling: Spelling) -> Text {
  number = name.replace("place", "")
  match spelling {
    :capitals => "PLACE {number}"
    :padded => " Place {number} "
    :doubled_space => "Place  {number}"
    :no_break_space => "Place\u{a0}{number}"
    :tabbed => " Place {number}\t"
    :blank_cell => "Place {number}\u{2800}"
    :cyrillic_a => "Pl\u{430}ce {number}"
    :invisible_marks => "Pla\u{ad}ce \u{200b} {number}\u{200e}"
  }
}

fn Day.time(self, when: When) -> Moment {
  match when {
    :ago(hours) => morning - 1h * hours
    :at_step(steps) => @now - 1s * steps
    :now => @now
    :soon => @now + 1ms
    :just_in_time => @now + 5m
    :too_soon => @now + 5m + 1ms
    :a_year_ago => @now - 24h * 365
    :too_long_ago => @now - 24h * 365 - 1ms
  }
}

// Returns the id of whatever the act added, or "".
fn perform(edit db: State, edit tx: Tx, act: Act) -> Text {
  match act {
    :add_stretch(parent_id, name, listed) =>
      return channel.add_stretch(edit db, edit tx, parent_id, name, listed)
    :edit_stretch(id, parent_id, name, listed) => {
      change = Edit.of(stretch_details(db, id), StretchDetails { name, parent_id, listed })
      _ = channel.update(edit db, edit tx, id, change)
    }
    :remove_stretch(id) => channel.remove(edit db, edit tx, id, Seen.of(stretch_details(db, id)))
    :add_berth(stretch_id, name) => return berths.add(edit db, edit tx, stretch_id, name)
    :edit_berth(id, stretch_id, name) => {
      change = Edit.of(berth_details(db, id), BerthDetails { name, stretch_id })
      _ = berths.update(edit db, edit tx, id, change)
    }
    :remove_berth(id) => berths.remove(edit db, edit tx, id, Seen.of(berth_details(db, id)))
    :report(stretch_id, at, reading) =>
      return reports.file(edit db, edit tx, stretch_id, :at(at), reading, "Mud")
    :assess(id, depth) => reports.assess(edit db, edit tx, Seen.of(version_of(db, id)), depth)
    :move_report(id, stretch_id) =>
      reports.move(edit db, edit tx, Seen.of(version_of(db, id)), stretch_id)
    :withdraw(id) => reports.withdraw(edit db, edit tx, id)
    :survey(id, depth, at) => {
      (before, shown) = (copy db, surveys.current_basis(db, id))
      _ = surveys.enter(edit db, edit tx, Seen.of(shown), depth, at)
      listed = depth_to_list(depth, at, shown.lowerings)
      check_prospect(
        after_survey(id, listed, at, surveys.read_open_reports(before, id)),
        before,
        db,
      )
      return db.stretches.get(id)?.survey_id else panic("it has just been surveyed")
    }
    :void(id) => void_as_previewed(edit db, edit tx, id)
    :add_call(details) => return ships.add(edit db, edit tx, details)
    :edit_call(id, details) =>
      _ = ships.update(edit db, edit tx, id, Edit.of(call_details(db, id), details))
    :cancel_call(id) => ships.cancel(edit db, edit tx, id, Seen.of(call_details(db, id)))
    :mark_arrived(id) => ships.mark_arrived(edit db, edit tx, id, Seen.of(call_details(db, id)))
  }

  ""
}

// Voids a survey, and sees that what the surveyor was shown is just what happens.
fn void_as_previewed(edit db: State, edit tx: Tx, id: Str) {
  (before, shown) = (copy db, voiding.current_preview(db, id))
  voiding.void(edit db, edit tx, Seen.of(shown), "A slip")
  changed = db.reports.all().keys().filter(key => db.reports.get(key) != before.reports.get(key))
  expect changed == before.reports.all_with_key(it => it.closed_by, id).keys()
  depths = changed.filter_map(key => db.reports.get(key)?.temporary).sorted()
  expect shown.reopened == ReportTotals {
    count: changed.size,
    temporary: depths.first(),
    unassessed: changed.size - depths.size,
  }

  expect shown.berths == read_chart(db).berths_beyond(shown.stretch_id).map(now => BerthChange {
    id: now.id,
    name: now.name,
    from: berth(before, now.id).depth,
    to: now.depth,
    is_warned: now.unassessed() > 0,
  })

  check_prospect(
    after_voiding(stretch(before, shown.stretch_id), shown.listed_to, shown.reopened),
    before,
    db,
  )
}

// Sees that the stretch, each berth's depth and each ship's verdict have become what a preview
// said.
fn check_prospect(prospect: Prospect, before: State, after: State) {
  now = stretch(after, prospect.stretch_id)
  expect prospect.usable() == now.usable()
    and prospect.open == ReportTotals {
      count: now.open_reports,
      temporary: now.temporary,
      unassessed: now.unassessed,
    }

  expect read_chart(before).berths.map(it => prospect.depth(it))
    == read_chart(after).berths.map(it => it.depth)
  expect ships_in(before, morning).map(ship => prospect.verdict(ship))
    == ships_in(after, morning).map(ship => ship.verdict())
}

fn version_of(db: State, id: Str) -> ReportVersion {
  ReportVersion(id, db.reports.get(id) else panic("reports are never removed"))
}

fn call_details(db: State, id: Str) -> CallDetails {
  db.ship_calls.get(id)?.details else panic("calls are never removed")
}

// For a row that has gone, these two make something up, so that it's the mutation that refuses.
pub fn stretch_details(db: State, id: Str) -> StretchDetails {
  saved = db.stretches.get(id) else state.Stretch { name: "Gone", parent_id: none, listed: 9.0 }
  StretchDetails { name: saved.name, parent_id: saved.parent_id, listed: saved.listed }
}

pub fn berth_details(db: State, id: Str) -> BerthDetails {
  saved = db.berths.get(id) else state.Berth { name: "Gone", stretch_id: "" }
  BerthDetails { name: saved.name, stretch_id: saved.stretch_id }
}
