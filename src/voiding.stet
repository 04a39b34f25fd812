// Taking back a mistaken survey, which reopens the reports that it closed.
import calls { Seen }
import server/backend { Tx, User }
import ../share/depths { Depth }
import ../share/preview { BerthChange, ReportTotals, after_voiding, voided_berth }
import ./access
import ./account
import ./channel
import ./log
import ./port { read_chart }
import ./reports
import ./reports { ShownReport }
import ./roles { Role }
import ./state { Reason, Report, State, Stretch, Survey, Voiding }

// All that voiding a survey would do. The surveyor sends it back as they saw it, so they can't
// confirm what they haven't been shown. A closed report never changes, so the survey's id says
// which will reopen. The Prospect isn't here, or a report that changed no berth would make it
// stale.
pub data Preview {
  key survey_id: Text,
  stretch_id: Text,
  stretch_name: Text,
  surveyor: Text,
  measured_at: Moment,
  measured: Depth,
  listed_from: Depth,
  listed_to: Depth,
  reopened: ReportTotals,
  berths: List<BerthChange>,
}

// Gives the id of the stretch's last-entered survey that isn't void.
export query last_survey(user: User, db: State, stretch_id: Text) -> Text? {
  access.permit(user.role, :void_survey)
  db.stretches.get(stretch_id)?.survey_id
}

export query preview(user: User, db: State, survey_id: Text) -> Preview {
  access.permit(user.role, :void_survey)
  current_preview(db, survey_id)
}

// Gives up to `longest_list` of them. They aren't in the preview, which has to be sent back.
export query closed_reports(user: User, db: State, survey_id: Text) -> List<ShownReport> {
  access.permit(user.role, :void_survey)
  db.reports
    .all_with_key(it => it.closed_by, survey_id)
    .limit(reports.longest_list)
    .map(row => reports.as_shown(db, user, row.key(), row.value()))
}

pub fn current_preview(db: State, survey_id: Str) -> Preview {
  survey = saved_survey(db, survey_id)
  restored = stretch_without(db, survey_id, survey)
  depths = db.reports.all_with_key(it => it.closed_by, survey_id).map(row => row.value().temporary)
  (reopened, chart) = (ReportTotals(depths), read_chart(db))
  stretch = chart.stretch(survey.stretch_id) else never
  prospect = after_voiding(stretch, restored.listed, reopened)
  Preview {
    survey_id,
    stretch_id: survey.stretch_id,
    stretch_name: restored.name,
    surveyor: account.name_of(db, survey.surveyor_id),
    measured_at: survey.measured_at,
    measured: survey.depth,
    listed_from: stretch.listed,
    listed_to: restored.listed,
    reopened,
    berths: chart.berths_beyond(stretch.id).map(berth => voided_berth(berth, prospect)),
  }
}

export mutation void(edit db: State, edit tx: Tx, seen: Seen<Preview>, reason: Reason) {
  claim succeeds == (old tx.role == Role.surveyor.rank() and may_void(old db, seen.value))
  claim if succeeds { db.voidings.row(seen.value.survey_id)?.reason == reason }

  access.permit(tx.role, :void_survey)
  id = seen.value.survey_id
  seen.check_unchanged(current_preview(db, id))

  survey = saved_survey(db, id)
  restored = stretch_without(db, id, survey)
  db.stretches.put(survey.stretch_id, restored)
  db.voidings.insert(id, Voiding { surveyor_id: tx.user_id, reason })
  reopen_reports(edit db, id)
  text = in_words(seen.value, reason)
  log.record(edit db, edit tx, :survey, survey.stretch_id, text, observed_at: survey.measured_at)
}

fn in_words(done: Preview, reason: Str) -> Text {
  survey: Text = "{done.surveyor}'s survey of {done.measured} m in {done.stretch_name}"
  reopened = done.reopened.count.with_noun("report", "reports")
  "voided {survey}, which is now listed at {done.listed_to} m, and reopened {reopened}. Reason: {reason}"
}

fn saved_survey(db: State, id: Str) -> Survey {
  db.surveys.get(id) else fail calls.not_found("There's no such survey.")
}

// The survey's stretch as it would be once that's void. It fails if the survey can't be voided.
fn stretch_without(db: State, id: Str, survey: Survey) -> Stretch {
  claim if db.surveys.row(id) == survey { succeeds == is_voidable(db, id) }

  if db.voidings.has(id) { fail calls.invalid("That survey has already been voided.") }
  stretch = channel.stretch(db, survey.stretch_id)
  if stretch.survey_id != id {
    fail calls.invalid(
      "Another survey of this stretch was entered after that one, and has to be voided first."
    )
  }

  replaced = survey.replaced else fail calls.invalid(
    "That survey can't be voided, because it was entered before the desk kept the depth that a survey replaces."
  )

  lowered = stretch.lowerings[replaced.lowering_count..].map(it => it.depth).min()
  listed = min(replaced.listed, lowered else replaced.listed)
  Stretch { ..stretch, listed, survey_id: replaced.survey_id }
}

fn reopen_reports(edit db: State, survey_id: Str) {
  claim every id: Text { not is_closed_by(db.reports.row(id), survey_id) }

  ids = db.reports.all_with_key(it => it.closed_by, survey_id).keys()
  for done, id in ids {
    invariant every other: Text {
      if is_closed_by(db.reports.row(other), survey_id) { ids[done..].has(other) }
    }

    var report = db.reports.get(id) else panic("the index has just given it")
    if not db.stretches.has(report.stretch_id()) { panic("it's on the survey's stretch") }
    report.status = :open
    db.reports.put(id, report)
  }
}

// ## What the claims mean

// The survey can be voided, and the surveyor's screen is up to date.
spec fn may_void(db: State, seen: Preview) -> Bool {
  is_voidable(db, seen.survey_id)
    and current_preview(db, seen.survey_id) returns current
    and current == seen
}

spec fn is_voidable(db: State, id: Str) -> Bool {
  db.surveys.row(id) is some(survey)
    and survey.replaced is not none
    and db.voidings.row(id) is none
    and db.stretches.row(survey.stretch_id)?.survey_id == id
}

spec fn is_closed_by(row: Report?, survey_id: Str) -> Bool {
  row?.status is some(:surveyed(id)) and id == survey_id
}
