// Entering a measured depth, which closes the reports that it answers.
import calls { Seen }
import codec
import sha256 { Sha256 }
import server/backend { Tx, User }
import ../share/closing { OpenReport, is_answered }
import ../share/depths { Depth }
import ../share/lowerings { Lowering, depth_to_list, ruling }
import ./access
import ./channel
import ./log
import ./roles { Role }
import ./state { Replaced, Report, State, Stretch, Survey }
import ./times

// All that a survey of one stretch would replace or close. The surveyor sends it back as they saw
// it, so they can't close a report that they haven't been shown. There may be too many reports to
// send, so `fingerprint` is a hash of their ids and temporary depths.
pub data Basis {
  key stretch_id: Text,
  listed: Depth,
  last_measured_at: Moment?,
  lowerings: List<Lowering>,
  report_count: Size,
  fingerprint: Text,
}

pub data Tally { closed: Int, still_open: Int }

// This has nothing to do with a survey request, which is a Shoal. Its name is its address, which
// open pages and scripts go by.
export query request(user: User, db: State, stretch_id: Text) -> Basis {
  access.permit(user.role, :survey)
  current_basis(db, stretch_id)
}

pub fn current_basis(db: State, stretch_id: Str) -> Basis {
  stretch = channel.stretch(db, stretch_id)
  Basis {
    stretch_id,
    listed: stretch.listed,
    last_measured_at: db.last_measured_at(stretch),
    lowerings: stretch.lowerings,
    report_count: db.reports.count_by(it => it.open_on, stretch_id),
    fingerprint: fingerprint(db, stretch_id),
  }
}

fn fingerprint(db: State, stretch_id: Str) -> Text {
  var hash = Sha256()
  for row in db.reports.all_with_key(it => it.open_on, stretch_id) {
    hash.add(row.key())
    hash.add(if row.value().temporary is some(depth) { " {depth}\n" } else { "\n" })
  }

  codec.hex(hash.digest())
}

// The form works out its preview from these.
export query open_reports(user: User, db: State, stretch_id: Text) -> List<OpenReport> {
  access.permit(user.role, :survey)
  read_open_reports(db, stretch_id)
}

pub fn read_open_reports(db: State, stretch_id: Str) -> List<OpenReport> {
  db.reports.all_with_key(it => it.open_on, stretch_id).map(row => {
    report = row.value()
    OpenReport { noticed_at: report.sighting.noticed_at, temporary: report.temporary }
  })
}

export mutation enter(
  edit db: State,
  edit tx: Tx,
  seen: Seen<Basis>,
  depth: Depth,
  measured_at: Moment,
) -> Tally {
  claim succeeds
    == (old tx.role == Role.surveyor.rank()
      and may_enter(old db, seen.value, measured_at, old tx.now))
  claim if succeeds { is_listed(db, seen.value.stretch_id, depth, measured_at) }

  access.permit(tx.role, :survey)
  stretch_id = seen.value.stretch_id
  seen.check_unchanged(current_basis(db, stretch_id))
  times.check_is_recent(measured_at, tx.now, "measured_at")

  stretch = channel.stretch(db, stretch_id)
  if db.last_measured_at(stretch) is some(last) and measured_at < last {
    message = "This stretch has been measured since then, and the later measurement stands."
    fail calls.invalid(message, field: "measured_at")
  }

  id = tx.new_id()
  replaced = Replaced {
    listed: stretch.listed,
    survey_id: stretch.survey_id,
    lowering_count: stretch.lowerings.size,
  }

  survey = Survey { stretch_id, surveyor_id: tx.user_id, measured_at, depth, replaced }
  db.surveys.insert(id, survey)
  listed = depth_to_list(depth, measured_at, stretch.lowerings)
  db.stretches.put(stretch_id, Stretch { ..stretch, listed, survey_id: id })
  tally = close_reports(edit db, id, survey)
  text = in_words(stretch, survey, tally)
  log.record(edit db, edit tx, :survey, stretch_id, text, observed_at: measured_at)
  tally
}

fn in_words(was: Stretch, survey: Survey, tally: Tally) -> Text {
  closed = tally.closed.with_noun("report", "reports")
  text: Text = "measured {survey.depth} m in {was.name}, which was listed at {was.listed} m, and closed {closed}"
  why = ruling(survey.depth, survey.measured_at, was.lowerings) else return text
  "{text}. {why}"
}

fn close_reports(edit db: State, survey_id: Str, survey: Survey) -> Tally {
  claim every id: Text { not is_left_open(db.reports.row(id), survey) }
  claim every id: Text {
    is_kept_or_closed(old db.reports.row(id), db.reports.row(id), survey_id, survey)
  }

  // This is the first claim again, by the index, as the rule in rules.stet reads it.
  claim every report in db.reports.all_with_key(it => it.open_on, survey.stretch_id).values() {
    report.sighting.noticed_at >= survey.measured_at
  }

  var tally = Tally { closed: 0, still_open: 0 }
  ids = db.reports.all_with_key(it => it.open_on, survey.stretch_id).keys()
  for done, id in ids {
    invariant every other: Text {
      if is_left_open(db.reports.row(other), survey) { ids[done..].has(other) }
    }

    invariant every other: Text {
      is_kept_or_closed(old db.reports.row(other), db.reports.row(other), survey_id, survey)
    }

    var report = db.reports.get(id) else panic("the index has just given it")
    if is_answered(report.sighting.noticed_at, survey.measured_at) {
      report.status = :surveyed(survey_id)
      db.reports.put(id, report)
      tally.closed += 1
    } else {
      tally.still_open += 1
    }
  }

  tally
}

// ## What the claims mean

// The surveyor's screen is up to date, and the measurement is from the past year and is the newest.
spec fn may_enter(db: State, seen: Basis, measured_at: Moment, now: Moment) -> Bool {
  db.stretches.row(seen.stretch_id) is not none
    and current_basis(db, seen.stretch_id) returns current
    and current == seen
    and now - 8760h <= measured_at
    and measured_at <= now
    and (seen.last_measured_at else measured_at) <= measured_at
}

// The rules only see the saved survey. This says that it's the one that was entered.
spec fn is_listed(db: State, stretch_id: Str, depth: Depth, measured_at: Moment) -> Bool {
  db.stretches.row(stretch_id) is some(stretch)
    and stretch.listed == depth_to_list(depth, measured_at, stretch.lowerings)
    and stretch.survey_id is some(id)
    and db.surveys.row(id)?.depth == depth
    and db.surveys.row(id)?.measured_at == measured_at
}

spec fn is_left_open(row: Report?, survey: Survey) -> Bool {
  row is some(report)
    and report.status is :open
    and report.stretch_id() == survey.stretch_id
    and report.sighting.noticed_at < survey.measured_at
}

spec fn is_kept_or_closed(was: Report?, now: Report?, survey_id: Str, survey: Survey) -> Bool {
  now == was
    or is_left_open(was, survey)
      and was is some(report)
      and now == Report { ..report, status: :surveyed(survey_id) }
}
