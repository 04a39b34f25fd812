// Plays generated days at the port against the mutations themselves, and checks after each step
// what would hurt people if it went wrong. The plain versions here read the saved rows, and share
// no code with what they check.
import calls { Edit, Seen }
import server/saved_state
import server/saved_state { Tx }
import ../share/chart { PlaceName }
import ../share/depths { Meters }
import ../share/ranking
import ./berths { BerthDetails }
import ./channel { StretchDetails }
import ./reports { Assessment }
import ./roles { Role }
import ./surveys

// There are few depths and times, so that ties are common. A Pick chooses among the rows there are.
type Level = Int where 8 <= it <= 13
type HoursAgo = Int where 0 <= it <= 5
type Pick = Int where 0 <= it <= 7

type Deed =
  | add_stretch(parent: Pick, listed: Level)
  | edit_stretch(stretch: Pick, parent: Pick?, listed: Level)
  | remove_stretch(stretch: Pick)
  | add_berth(stretch: Pick)
  | move_berth(berth: Pick, stretch: Pick)
  | remove_berth(berth: Pick)
  | report(stretch: Pick, noticed: HoursAgo)
  | assess(report: Pick, depth: Level)
  | withdraw(report: Pick)
  | survey(stretch: Pick, depth: Level, measured: HoursAgo)

const morning = Moment.epoch() + 1000h

test "whatever people do, the depths shown are true and only surveyors raise them" (
  steps: List<(Role, Deed)>,
) {
  set_time_limit(2m)
  var db = State {}
  for i, (role, deed) in opening + steps {
    before = copy db
    var tx = saved_state.fake_tx(role.name, morning + 1s * i, role.rank())
    perform(edit db, edit tx, deed) catch _ {
      db = before
      continue
    }

    saved_state.run_rules(before, db, edit tx)
    expect tx.broken_rule is none
    for shown in read_chart(db).berths { expect shown.depth == plain_depth(db, shown.id) }
    for id in before.berths.all().keys() {
      expect role is :surveyor or plain_depth(db, id) <= plain_depth(before, id)
    }
  }

  check_promises(db)
}

// Each day begins with a branching channel, three berths and three reports, of which two are level.
const opening: List<(Role, Deed)> = [
  (:office, :add_stretch(0, 13)), (:office, :add_stretch(0, 12)), (:office, :add_stretch(0, 11)),
  (:office, :add_stretch(1, 12)), (:office, :add_berth(1)), (:office, :add_berth(2)),
  (:office, :add_berth(3)), (:pilot, :report(0, 3)), (:pilot, :report(3, 1)),
  (:pilot, :report(1, 4)), (:office, :assess(0, 10)), (:office, :assess(1, 10)),
]

// Carries out each request's survey, finding the listed depth, to see that the ranking told the
// truth.
fn check_promises(db: State) {
  for shoal in ranking.rank(read_chart(db)) {
    var surveyed = copy db, tx = saved_state.fake_tx("sam", morning + 24h, Role.surveyor.rank())
    seen = Seen.of(surveys.current_request(db, shoal.stretch.id))
    _ = surveys.enter(edit surveyed, edit tx, seen, shoal.stretch.listed, tx.now)
    gains = db.berths.all().keys().map(id => plain_depth(surveyed, id) - plain_depth(db, id))
    expect shoal.total_gain() == gains.sum()
    expect shoal.limited_berths() >= gains.count(gain => gain > 0.0)
    for stake in shoal.stakes { expect stake.best() == plain_depth(surveyed, stake.berth.id) }
  }
}

fn plain_depth(db: State, berth_id: Str) -> Meters {
  var depth: Meters = 1000.0, next: Text? = db.berths.get(berth_id)?.stretch_id
  while copy next is some(id) {
    saved = db.stretches.get(id) else panic("the route is broken")
    depth = min(depth, saved.listed)
    for report in db.reports.all().values() {
      if report.sighting.stretch_id == id and report.status is :open {
        depth = min(depth, report.temporary else depth)
      }
    }

    next = saved.parent_id
  }

  depth
}

fn pick(ids: [Text], choice: Pick) -> Text {
  if ids.is_empty() { "" } else { ids[choice % ids.size] }
}

fn perform(edit db: State, edit tx: Tx, deed: Deed) {
  (stretch_ids, berth_ids) = (db.stretches.all().keys(), db.berths.all().keys())
  report_ids = db.reports.all().keys()
  name = PlaceName.of("Place {db.log.size()}") else panic("that's short enough")
  match deed {
    :add_stretch(parent, listed) => {
      parent_id = if stretch_ids.is_empty() { none } else { some(pick(stretch_ids, parent)) }
      _ = channel.add_stretch(edit db, edit tx, parent_id, name, Meters(listed))
    }
    :edit_stretch(choice, parent, listed) => {
      id = pick(stretch_ids, choice)
      seen = stretch_details(db, id)
      parent_id = if parent is some(other) {
        some(pick(stretch_ids, other))
      } else {
        copy seen.parent_id
      }

      change = Edit.of(seen, StretchDetails { name, parent_id, listed: Meters(listed) })
      _ = channel.update(edit db, edit tx, id, change)
    }
    :remove_stretch(choice) => {
      id = pick(stretch_ids, choice)
      channel.remove(edit db, edit tx, id, Seen.of(stretch_details(db, id)))
    }
    :add_berth(choice) => _ = berths.add(edit db, edit tx, pick(stretch_ids, choice), name)
    :move_berth(choice, onto) => {
      id = pick(berth_ids, choice)
      moved = BerthDetails { name, stretch_id: pick(stretch_ids, onto) }
      _ = berths.update(edit db, edit tx, id, Edit.of(berth_details(db, id), moved))
    }
    :remove_berth(choice) => {
      id = pick(berth_ids, choice)
      berths.remove(edit db, edit tx, id, Seen.of(berth_details(db, id)))
    }
    :report(choice, ago) =>
      _ = reports.file(edit db, edit tx, pick(stretch_ids, choice), morning - 1h * ago, none, "Mud")
    :assess(choice, depth) => {
      report_id = pick(report_ids, choice)
      seen = Seen.of(Assessment { report_id, temporary: db.reports.get(report_id)?.temporary })
      reports.assess(edit db, edit tx, seen, Meters(depth))
    }
    :withdraw(choice) => reports.withdraw(edit db, edit tx, pick(report_ids, choice))
    :survey(choice, depth, ago) => {
      seen = Seen.of(surveys.current_request(db, pick(stretch_ids, choice)))
      _ = surveys.enter(edit db, edit tx, seen, Meters(depth), morning - 1h * ago)
    }
  }
}

fn stretch_details(db: State, id: Str) -> StretchDetails {
  saved = channel.stretch(db, id)
  StretchDetails { name: saved.name, parent_id: saved.parent_id, listed: saved.listed }
}

fn berth_details(db: State, id: Str) -> BerthDetails {
  saved = db.berths.get(id) else fail calls.not_found()
  BerthDetails { name: saved.name, stretch_id: saved.stretch_id }
}

// If the opening were refused, the test above would pass on an empty port.
test "the opening of each day is accepted" {
  var db = State {}
  for i, (role, deed) in opening {
    var tx = saved_state.fake_tx(role.name, morning + 1s * i, role.rank())
    perform(edit db, edit tx, deed)
  }

  expect read_chart(db).berths.map(it => it.depth) == [10.0, 10.0, 10.0]
  expect ranking.rank(read_chart(db)).map(it => (it.limited_berths(), it.total_gain()))
    == [(3, 3.0), (1, 0.0), (0, 0.0)]
}
