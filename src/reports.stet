// Reports of shallow water, from when one is filed to when it's closed.
import calls { Seen }
import server/backend { Tx, User }
import ../share/depths { Depth }
import ./access
import ./account
import ./channel
import ./log
import ./roles
import ./roles { Role }
import ./state { Remarks, Report, Sighting, State }
import ./times
import ./times { Noticed }
import ./true_chart { open_on }

pub type Outcome = open | withdrawn | surveyed(surveyor: Text, measured_at: Moment, depth: Depth)

// A report as someone saw it when they chose to move it, or to change its temporary depth. It
// counts the moves, so that a screen is stale even if the report has gone away and come back.
pub data ReportVersion { key report_id: Text, temporary: Depth?, move_count: Size = 0 }

pub fn ReportVersion.new(id: Str, report: Report) -> ReportVersion {
  ReportVersion { report_id: id, temporary: report.temporary, move_count: report.move_count }
}

// A report as one person's screen shows it. Its `assessment` is what they send back, both to move
// it and to set its temporary depth. Renaming a field would stop the pages that are open at a
// deploy.
pub data ShownReport {
  key id: Text,
  stretch_id: Text,
  stretch_name: Text,
  first_filed_on: Text?,  // This is a stretch's name, and is none while the report is on that one.
  listed: Depth?,  // This is its stretch's listed depth, and is none once the report is closed.
  reporter: Text,
  noticed_at: Moment,
  reading: Depth?,
  remarks: Text,
  assessment: ReportVersion,
  outcome: Outcome,
  may_assess: Bool,
  may_move: Bool,
  may_survey: Bool,
  may_withdraw: Bool,
}

// `next` is what to pass as `before` for the following page, if there is one.
pub data ReportPage { reports: List<ShownReport>, next: Text? }

const page_size = 30

// The screens that a surveyor needs to clear a flood of reports list no more than this.
pub const longest_list = 500

// Gives the longest-standing first.
export query open(user: User, db: State) -> List<ShownReport> {
  db.reports
    .all_by(it => it.open_on)
    .map(row => as_shown(db, user, row.key(), row.value()))
    .sorted_by(report => report.noticed_at)
}

// Gives one stretch's open reports in the same order, up to `longest_list`.
export query oldest_on(user: User, db: State, stretch_id: Text) -> List<ShownReport> {
  var found = db.reports
    .all_with_key(it => it.open_on, stretch_id)
    .map(row => (row.value().sighting.noticed_at, row.key()))
    .sorted()
  found.truncate(longest_list)
  found.map(((_, id)) => as_shown(db, user, id, saved_report(db, id)))
}

// Gives the last to be filed first.
export query closed(user: User, db: State, before: Text?) -> ReportPage {
  page = db.reports.all().reversed().page(before else "", page_size, (id, report) => {
    if report.status is :open { none } else { some(as_shown(db, user, id, report)) }
  })

  ReportPage { reports: page.items, next: page.next }
}

pub fn as_shown(db: State, user: User, id: Str, report: Report) -> ShownReport {
  sighting = report.sighting
  stretch = db.stretches.get(report.stretch_id())
  ShownReport {
    id,
    stretch_id: report.stretch_id(),
    stretch_name: stretch?.name else "A stretch that has been removed",
    first_filed_on: first_filed_on(db, report),
    listed: if report.status is :open { stretch?.listed } else { none },
    reporter: account.name_of(db, sighting.reporter_id),
    noticed_at: sighting.noticed_at,
    reading: sighting.reading,
    remarks: sighting.remarks,
    assessment: ReportVersion(id, report),
    outcome: outcome(db, report),
    may_assess: report.status is :open and access.allowed(user.role).has(:assess),
    may_move: report.status is :open and access.allowed(user.role).has(:move_report),
    may_survey: report.status is :open and access.allowed(user.role).has(:survey),
    may_withdraw: access.withdrawal_refusal(user.id, report) is none,
  }
}

fn first_filed_on(db: State, report: Report) -> Text? {
  id = report.sighting.stretch_id
  if id == report.stretch_id() { return none }
  db.stretches.get(id)?.name else "a stretch that has been removed"
}

fn outcome(db: State, report: Report) -> Outcome {
  match report.status {
    :open => :open
    :withdrawn => :withdrawn
    :surveyed(survey_id) => {
      survey = db.surveys.get(survey_id) else panic("surveys are never removed")
      :surveyed(account.name_of(db, survey.surveyor_id), survey.measured_at, survey.depth)
    }
  }
}

// Returns the new report's id.
export mutation file(
  edit db: State,
  edit tx: Tx,
  stretch_id: Text,
  noticed: Noticed,
  reading: Depth?,
  remarks: Remarks,
) -> Text {
  claim succeeds
    == (old db.stretches.row(stretch_id) is not none
      and old tx.now - 8760h <= noticed.latest(old tx.now) <= old tx.now + 5m)
  claim if succeeds {
    db.reports.row(result) == Report {
      sighting: Sighting {
        stretch_id,
        reporter_id: old tx.user_id,
        noticed_at: min(noticed.latest(old tx.now), old tx.now),
        reading,
        remarks,
      },
    }
  }

  stretch = channel.stretch(db, stretch_id)
  entered = noticed.latest(tx.now)
  is_clock_fast = tx.now < entered and entered <= tx.now + times.clock_tolerance
  at = if is_clock_fast { tx.now } else { entered }
  times.check_is_recent(at, tx.now, "noticed_at")

  id = tx.new_id()
  sighting = Sighting { stretch_id, reporter_id: tx.user_id, noticed_at: at, reading, remarks }
  db.reports.insert(id, Report { sighting })
  text: Text = "reported shallow water in {stretch.name}"
  log.record(edit db, edit tx, :report, stretch_id, text, observed_at: at)
  id
}

// Gives a report its temporary depth, or changes that.
export mutation assess(edit db: State, edit tx: Tx, seen: Seen<ReportVersion>, depth: Depth) {
  claim succeeds == may_assess(old db, roles.with_rank(old tx.role), seen.value, depth)
  claim if succeeds { db.reports.row(seen.value.report_id)?.temporary == depth }

  access.permit(tx.role, :assess)
  id = seen.value.report_id
  var report = open_report(db, id)
  seen.check_unchanged(ReportVersion(id, report))

  // A temporary depth can be lowered to any figure, even one that's still deeper than the reading.
  is_no_deeper = report.temporary is some(current) and depth <= current
  if not is_no_deeper {
    if report.sighting.reading is some(reading) and depth > reading {
      access.permit_overruling(tx.role, reading)
    }

    if report.temporary is not none { access.permit(tx.role, :raise_depth) }
  }

  stretch = channel.stretch(db, report.stretch_id())
  if depth > stretch.listed {
    message = "A temporary depth can't be deeper than the listed {stretch.listed} m."
    fail calls.invalid(message, field: "depth")
  }

  text: Text = match report.temporary {
    none => "set a temporary depth of {depth} m in {stretch.name}"
    some(was) => "changed a temporary depth in {stretch.name} from {was} m to {depth} m"
  }

  log.record(edit db, edit tx, :report, report.stretch_id(), text)
  report.temporary = depth
  db.reports.put(id, report)
}

// For a report that was filed on the wrong stretch.
export mutation move(edit db: State, edit tx: Tx, seen: Seen<ReportVersion>, stretch_id: Text) {
  claim succeeds == may_move(old db, roles.with_rank(old tx.role), seen.value, stretch_id)
  claim if succeeds { is_moved(old db, db, seen.value.report_id, stretch_id) }
  claim if succeeds { is_move_logged(old db, db, seen.value.report_id, stretch_id) }

  access.permit(tx.role, :move_report)
  id = seen.value.report_id
  report = open_report(db, id)
  left_id = report.stretch_id()
  left = channel.stretch(db, left_id)
  stale: Text = "That report has been moved or changed since you saw it, and is on {left.name}. Cancel, and check it again."
  seen.check_unchanged(ReportVersion(id, report), message: stale)
  joined = channel.stretch(db, stretch_id)
  if stretch_id == left_id {
    fail calls.invalid("That report is already on {left.name}.", field: "stretch_id")
  }

  moved = Report { ..report, moved_to: stretch_id, move_count: report.move_count + 1 }
  db.reports.put(id, moved)

  // This looks at the stretch that it has left. A refusal takes the move back.
  if report.temporary is some(depth) and not db.is_as_shallow_as(left_id, depth) {
    access.permit_deepening_move(tx.role, left.name)
  }

  text: Text = "moved a report from {left.name} to {joined.name}"
  noticed_at = report.sighting.noticed_at
  log.record(
    edit db,
    edit tx,
    :report,
    stretch_id,
    text,
    observed_at: noticed_at,
    left_stretch_id: left_id,
  )
}

// For a report that was filed by mistake.
export mutation withdraw(edit db: State, edit tx: Tx, id: Text) {
  claim succeeds == may_withdraw(old db, old tx.user_id, id)
  claim if succeeds { db.reports.row(id)?.status == :withdrawn }

  var report = saved_report(db, id)
  if access.withdrawal_refusal(tx.user_id, report) is some(reason) { fail calls.forbidden(reason) }
  stretch_id = report.stretch_id()
  name = channel.stretch(db, stretch_id).name
  log.record(edit db, edit tx, :report, stretch_id, "withdrew a report on {name}")
  report.status = :withdrawn
  db.reports.put(id, report)
}

fn saved_report(db: State, id: Str) -> Report {
  db.reports.get(id) else fail calls.not_found("There's no such report.")
}

fn open_report(db: State, id: Str) -> Report {
  report = saved_report(db, id)
  if report.status is not :open { fail calls.invalid("That report has already been closed.") }
  report
}

// ## What has to be accepted
// A server that refused everything would keep every rule in rules.stet.

spec fn may_assess(db: State, role: Role, seen: ReportVersion, depth: Depth) -> Bool {
  db.reports.row(seen.report_id) is some(report)
    and report.status is :open
    and report.temporary == seen.temporary
    and report.move_count == seen.move_count
    and db.stretches.row(report.stretch_id()) is some(stretch)
    and depth <= stretch.listed
    and (role is :surveyor
      or role is not :pilot and depth <= (report.temporary else report.sighting.reading else depth))
}

spec fn may_move(db: State, role: Role, seen: ReportVersion, to: Str) -> Bool {
  db.reports.row(seen.report_id) is some(report)
    and report.status is :open
    and report.temporary == seen.temporary
    and report.move_count == seen.move_count
    and db.stretches.row(report.stretch_id()) is not none
    and db.stretches.row(to) is not none
    and to != report.stretch_id()
    and (role is :surveyor or role is not :pilot and not is_sole_limit(db, seen.report_id, report))
}

// Its temporary depth is less than its stretch's listed depth, and than any other there.
spec fn is_sole_limit(db: State, id: Str, report: Report) -> Bool {
  report.temporary is some(depth)
    and db.stretches.row(report.stretch_id()) is some(stretch)
    and depth < stretch.listed
    and every other: Text {
      if other != id and open_on(db, other, report.stretch_id())?.temporary is some(limit) {
        depth < limit
      }
    }
}

// The report is open on that stretch alone, with all that it had, and no other has changed, come or
// gone.
spec fn is_moved(before: State, after: State, id: Str, to: Str) -> Bool {
  before.reports.row(id) is some(was)
    and open_on(after, id, to) is some(now)
    and now.sighting == was.sighting
    and now.temporary == was.temporary
    and (every other: Text {
      other == id or after.reports.row(other) == before.reports.row(other)
    })
}

// The log has one more line, which is about both stretches.
spec fn is_move_logged(before: State, after: State, id: Str, to: Str) -> Bool {
  after.log.size() == before.log.size() + 1 and any line_id: Text {
    before.log.row(line_id) is none
      and after.log.row(line_id) is some(line)
      and line.stretch_id == to
      and line.left_stretch_id == before.reports.row(id)?.stretch_id()
  }
}

spec fn may_withdraw(db: State, user_id: Str, id: Str) -> Bool {
  db.reports.row(id) is some(report)
    and report.status is :open
    and report.temporary is none
    and report.sighting.reporter_id == user_id
    and db.stretches.row(report.stretch_id()) is not none
}
