// The rules of NOTES.md that are about saved data. They run after every change, whichever mutation
// made it, and if one is broken, nothing is saved. Where a rule ends in `proved require`, it's also
// proved that no mutation breaks it. The prover only follows that line in `rules` itself, and not
// in a function that it calls, so they're in one list.
//
// The rules are under a heading for each subject. Their checks, further down, have the same
// headings in the same order, and so has state.tests, which breaks each rule on purpose.
part of state

pub State is saved_state.Stored {
  keeps_members = true
  keeps_jobs = true
  staff_role = Role.admin.rank()  // Only an admin may call an export that takes `Staff`.

  // If a change breaks several rules, the first is the one that's named.
  fn rules(before: State, after: State, edit tx: saved_state.Tx) {
    // A new table won't compile until it's listed here, as a reminder to give it rules.
    State {
      names,
      log,
      name_holders,
      stretches: _,
      berths: _,
      reports: _,
      surveys: _,
      voidings: _,
      ship_calls: _,
    } = after

    // ## Names

    tx.guard_rule(
      "only an admin can set someone else's name",
      tx.role >= Role.admin.rank()
        or names.all_changes(before.names, (id, _, _) => id == tx.user_id),
    )

    // These aren't unique indexes, or a server that had saved two such names wouldn't start.
    tx.guard_rule("no two stretches or berths are given one name", gives_free_names(before, after))
    tx.guard_rule(
      "only a surveyor passes a name on to another place",
      tx.role == Role.surveyor.rank() or passes_no_name_on(before, after),
    )

    tx.guard_rule("a new or changed name is plainly spelled", gives_plain_names(before, after))
    tx.guard_rule(
      "a name that's given up stays on record",
      records_old_names(before, after)
        and name_holders.all_changes(before.name_holders, (_, _, now) => now is not none),
    )

    // ## Pilots

    kept_pilots_channel = tx.keeps_rule(
      "a pilot can't change the channel or set a temporary depth",
      roles.with_rank(tx.role) is not :pilot or changes_no_place_or_depth(before, after),
    )
    proved require kept_pilots_channel

    kept_pilots_moves = tx.keeps_rule(
      "a pilot can't move a report",
      roles.with_rank(tx.role) is not :pilot or moves_no_report(before, after),
    )
    proved require kept_pilots_moves

    kept_pilots_calls = tx.keeps_rule(
      "a pilot can only mark a call arrived",
      roles.with_rank(tx.role) is not :pilot or only_marks_arrivals(before, after),
    )
    proved require kept_pilots_calls

    // ## Raising a depth

    kept_depths = tx.keeps_rule(
      "only a surveyor can raise a depth",
      tx.role == Role.surveyor.rank() or raises_nothing(before, after),
    )
    proved require kept_depths

    // That rule goes row by row. This is what it's for.
    if not tx.skips_proof and tx.role != Role.surveyor.rank() {
      proof deepening.berths_follow_rows(before, after)
      proved require deepening.is_no_berth_deeper(before, after)
      proved require deepening.is_no_stretch_deeper(before, after)
    }

    // ## Reports

    kept_own_reports = tx.keeps_rule(
      "a report is of what its own filer has already noticed",
      files_own_reports(before, after, tx.user_id, tx.now),
    )
    proved require kept_own_reports

    kept_on_record = tx.keeps_rule(
      "a report is never rewritten, and only voiding reopens one",
      keeps_reports(before, after),
    )
    proved require kept_on_record

    kept_moves =
      tx.keeps_rule("a move changes nothing else about a report", only_moves_reports(before, after))
    proved require kept_moves

    kept_withdrawals = tx.keeps_rule(
      "only its filer withdraws a report",
      withdraws_own_reports(before, after, tx.user_id),
    )
    proved require kept_withdrawals

    // ## Temporary depths

    kept_assessed = tx.keeps_rule(
      "only a survey gets rid of a temporary depth",
      keeps_temporary_depths(before, after),
    )
    proved require kept_assessed

    kept_cautious = tx.keeps_rule(
      "a temporary depth isn't set deeper than the listed one",
      sets_cautious_depths(before, after),
    )
    proved require kept_cautious

    kept_readings = tx.keeps_rule(
      "only a surveyor overrules a reading",
      tx.role == Role.surveyor.rank() or overrules_no_reading(before, after),
    )
    proved require kept_readings

    // ## Surveys

    kept_own_surveys = tx.keeps_rule(
      "a survey is a surveyor's own past measurement, and is final",
      adds_own_surveys(before, after, tx.user_id, tx.role, tx.now),
    )
    proved require kept_own_surveys

    kept_later_reports = tx.keeps_rule(
      "a survey only closes what was noticed on its stretch before it",
      closes_only_earlier_reports(before, after),
    )
    proved require kept_later_reports

    kept_earlier_reports = tx.keeps_rule(
      "a survey closes all that was noticed on its stretch before it",
      closes_all_earlier_reports(before, after),
    )
    proved require kept_earlier_reports

    kept_measured = tx.keeps_rule(
      "a listed depth only goes up to the newest measurement",
      lists_what_was_measured(before, after),
    )
    proved require kept_measured

    kept_listed = tx.keeps_rule(
      "a survey lists its measurement, or a later lowering",
      lists_each_measurement(before, after),
    )
    proved require kept_listed

    // ## Lowerings

    kept_lowerings = tx.keeps_rule(
      "each lowering by hand stays on record",
      records_lowerings(before, after, tx.now),
    )
    proved require kept_lowerings

    kept_lowered = tx.keeps_rule(
      "a survey doesn't undo a lowering since its measurement",
      undoes_no_lowering(before, after),
    )
    proved require kept_lowered

    // ## Voidings

    kept_replaced =
      tx.keeps_rule("a survey records what it replaces", records_replaced(before, after))
    proved require kept_replaced

    kept_own_voidings = tx.keeps_rule(
      "a voiding is a surveyor's own, and is final",
      adds_own_voidings(before, after, tx.user_id, tx.role),
    )
    proved require kept_own_voidings

    kept_restored = tx.keeps_rule(
      "voiding takes back a stretch's latest survey, and no lowering",
      restores_stretches(before, after),
    )
    proved require kept_restored

    kept_reopened = tx.keeps_rule(
      "voiding reopens all that the survey closed",
      reopens_all_reports(before, after),
    )
    proved require kept_reopened

    // ## Calls

    kept_ended = tx.keeps_rule(
      "a call ends as it stood, and then never changes",
      keeps_ended_calls(before, after, tx.now),
    )
    proved require kept_ended

    kept_due = tx.keeps_rule(
      "a time due is within a year of when it's set",
      sets_near_times(before, after, tx.now),
    )
    proved require kept_due

    kept_water = tx.keeps_rule(
      "no call changes a depth, a report or a warning",
      has_same_calls(before, after) or is_same_port(before, after),
    )
    proved require kept_water

    // ## The log

    kept_log = tx.keeps_rule("the log is never edited", log.all_old_rows(before.log, _ => false))
    proved require kept_log

    kept_own_lines = tx.keeps_rule(
      "a line of the log has its author's name and the time",
      log.all_new_values(before.log, line => line.user_id, id => id == tx.user_id)
        and log.all_new_values(before.log, line => line.at, at => at == tx.now),
    )
    proved require kept_own_lines

    kept_logged = tx.keeps_rule(
      "every change to the port is logged",
      log.size() > before.log.size()
        or is_same_port(before, after) and has_same_calls(before, after),
    )
    proved require kept_logged
  }

  // ## How the rows fit together

  // Unlike the rules above, these are also checked of the rows that another release has saved.
  fn invariants(before: State, after: State, edit checks: saved_state.Checks) {
    reach_the_sea = after.stretches.all_changes(before.stretches, (id, _, now) => {
      now is none or after.reaches_the_sea(id)
    })

    checks.guard_rule("every stretch has a route from the sea", reach_the_sea)

    are_on_the_channel =
      after.berths.all_new_values(before.berths, it => it.stretch_id, id => after.stretches.has(id))
    kept_berths = checks.keeps_rule("every berth lies on a stretch", are_on_the_channel)
    proved require kept_berths

    // Otherwise it would be in no survey request, and limit no berth.
    doubt_the_channel = after.reports.all_changes(before.reports, (_, was, now) => {
      report = now else return true
      was?.status == :open and was?.stretch_id() == report.stretch_id()
        or report.status is not :open
        or after.stretches.has(report.stretch_id())
    })

    kept_reports = checks.keeps_rule("every open report is on a stretch", doubt_the_channel)
    proved require kept_reports

    leave_nothing_behind = after.stretches.all_changes(before.stretches, (id, _, now) => {
      now is not none or not (after.leads_anywhere(id) or after.is_in_doubt(id))
    })

    kept_in_use = checks.keeps_rule("a stretch that's in use isn't removed", leave_nothing_behind)
    proved require kept_in_use

    are_due_at_berths = after.ship_calls.all_changes(before.ship_calls, (_, _, now) => {
      call = now else return true
      call.ending is not none or after.berths.has(call.details.berth_id)
    })

    kept_calls = checks.keeps_rule("every expected call is at a berth", are_due_at_berths)
    proved require kept_calls

    strand_no_ship = after.berths.all_changes(before.berths, (id, _, now) => {
      now is not none or not after.expects_a_ship(id)
    })

    kept_expecting =
      checks.keeps_rule("a berth with an expected call isn't removed", strand_no_ship)
    proved require kept_expecting
  }
}

// In each closure below, `was` is none for a row that's being added, and `now` for one that's
// removed.

// ## Names

fn gives_free_names(before: State, after: State) -> Bool {
  after.stretches.all_new_values(
    before.stretches,
    stretch => place_key(stretch.name),
    key => after.stretches.count_by(it => it.name, key) == 1,
  )
    and after.berths.all_new_values(
      before.berths,
      berth => place_key(berth.name),
      key => after.berths.count_by(it => it.name, key) == 1,
    )
}

fn passes_no_name_on(before: State, after: State) -> Bool {
  all_namings(before, after, (kind, id, _, name) => (before.last_called(kind, name) else id) == id)
}

fn gives_plain_names(before: State, after: State) -> Bool {
  after.stretches.all_new_values(
    before.stretches,
    it => it.name,
    name => spelling.place_refusal(name) is none,
  )
    and after.berths.all_new_values(
      before.berths,
      it => it.name,
      name => spelling.place_refusal(name) is none,
    )
    and after.ship_calls.all_new_values(
      before.ship_calls,
      it => it.details.ship,
      name => not spelling.looks_blank(name),
    )
}

fn records_old_names(before: State, after: State) -> Bool {
  all_namings(before, after, (kind, id, old_name, _) => {
    after.name_holders.get(kind.key(old_name else return true)) == id
  })
}

// Tests each place that's been added or renamed, by its kind, its id, and its old and new names.
fn all_namings(
  before: State,
  after: State,
  f: fn(PlaceKind, Str, PlaceName?, Str) -> Bool,
) -> Bool {
  after.stretches.all_changes(before.stretches, (id, was, now) => {
    name = now?.name else return true
    was.map(it => place_key(it.name)) == place_key(name) or f(:stretch, id, was?.name, name)
  })
    and after.berths.all_changes(before.berths, (id, was, now) => {
      name = now?.name else return true
      was.map(it => place_key(it.name)) == place_key(name) or f(:berth, id, was?.name, name)
    })
}

// ## Pilots

fn changes_no_place_or_depth(before: State, after: State) -> Bool {
  after.stretches.all_changes(before.stretches, (_, was, now) => was == now)
    and after.berths.all_changes(before.berths, (_, was, now) => was == now)
    and after.reports.all_changes(before.reports, (_, was, now) => was?.temporary == now?.temporary)
}

fn moves_no_report(before: State, after: State) -> Bool {
  after.reports.all_changes(before.reports, (_, was, now) => was?.moved_to == now?.moved_to)
}

fn only_marks_arrivals(before: State, after: State) -> Bool {
  after.ship_calls.all_changes(before.ship_calls, (_, was, now) => {
    was == now or now?.ending?.outcome == :arrived
  })
}

// ## Raising a depth

// Every route stays as it was, and no listed or temporary depth on one goes up or goes away. A
// temporary depth only leaves a stretch that's as shallow without it.
fn raises_nothing(before: State, after: State) -> Bool {
  keeps_stretches = after.stretches.all_changes(before.stretches, (_, was, now) => {
    earlier = was else return true
    now is some(later) and later.parent_id == earlier.parent_id and later.listed <= earlier.listed
  })

  keeps_berths = after.berths.all_changes(before.berths, (_, was, now) => {
    was is none or now?.stretch_id == was?.stretch_id
  })

  keeps_limits = after.reports.all_changes(before.reports, (_, was, now) => {
    earlier = was else return true
    limit = earlier.limit() else return true
    later = now else return false
    later.limit() is some(new_limit)
      and new_limit <= limit
      and (later.stretch_id() == earlier.stretch_id()
        or after.is_as_shallow_as(earlier.stretch_id(), limit))
  })

  keeps_stretches and keeps_berths and keeps_limits
}

// ## Reports

fn files_own_reports(before: State, after: State, user_id: Str, time: Moment) -> Bool {
  after.reports.all_changes(before.reports, (_, was, now) => {
    (none, some(added)) = (was, now) else return true
    added.sighting.reporter_id == user_id and added.sighting.noticed_at <= time
  })
}

fn keeps_reports(before: State, after: State) -> Bool {
  after.reports.all_changes(before.reports, (_, was, now) => {
    earlier = was else return true
    if earlier.status is :surveyed(survey_id) and is_just_voided(before, after, survey_id) {
      return now == Report { ..earlier, status: :open }
    }

    now?.sighting == earlier.sighting and (earlier.status is :open or now == was)
  })
}

// So a move doesn't close it. `keeps_reports` says that a closed one stays where it is.
fn only_moves_reports(before: State, after: State) -> Bool {
  after.reports.all_changes(before.reports, (_, was, now) => {
    (some(earlier), some(later)) = (was, now) else return true
    (later.moved_to, later.move_count) == (earlier.moved_to, earlier.move_count)
      or later == Report { ..earlier, moved_to: later.moved_to, move_count: earlier.move_count + 1 }
  })
}

fn withdraws_own_reports(before: State, after: State, user_id: Str) -> Bool {
  after.reports.all_changes(before.reports, (_, was, now) => {
    report = now else return true
    was == now or report.status is not :withdrawn or report.sighting.reporter_id == user_id
  })
}

// ## Temporary depths

// This binds surveyors too, who may raise a temporary depth but not withdraw a report that has one.
fn keeps_temporary_depths(before: State, after: State) -> Bool {
  after.reports.all_changes(before.reports, (_, was, now) => {
    was?.limit() is none or now?.limit() is not none or now?.status is some(:surveyed(_))
  })
}

fn sets_cautious_depths(before: State, after: State) -> Bool {
  after.reports.all_changes(before.reports, (_, was, now) => {
    report = now else return true
    depth = report.temporary else return true
    was?.temporary == depth
      or after.stretches.get(report.stretch_id()) is some(stretch) and depth <= stretch.listed
  })
}

// A temporary depth is only deeper than its report's reading if it was at least that deep before.
fn overrules_no_reading(before: State, after: State) -> Bool {
  after.reports.all_changes(before.reports, (_, was, now) => {
    (some(depth), some(reading)) = (now?.temporary, now?.sighting.reading) else return true
    depth <= reading or was?.temporary is some(earlier) and depth <= earlier
  })
}

// ## Surveys

fn adds_own_surveys(before: State, after: State, user_id: Str, rank: Int, time: Moment) -> Bool {
  after.surveys.all_changes(before.surveys, (_, was, now) => {
    (none, some(added)) = (was, now) else return was == now
    rank == Role.surveyor.rank() and added.surveyor_id == user_id and added.measured_at <= time
  })
}

// This compares the times itself, so that a slip in `closing.is_answered` can't hide here too.
fn closes_only_earlier_reports(before: State, after: State) -> Bool {
  after.reports.all_changes(before.reports, (_, was, now) => {
    if was == now { return true }
    report = now else return true
    :surveyed(survey_id) = report.status else return true
    survey = after.surveys.get(survey_id) else return false
    not before.surveys.has(survey_id)
      and survey.stretch_id == report.stretch_id()
      and report.sighting.noticed_at < survey.measured_at
  })
}

fn closes_all_earlier_reports(before: State, after: State) -> Bool {
  after.surveys.all_changes(before.surveys, (_, _, now) => {
    survey = now else return true
    still_open = after.reports.all_with_key(it => it.open_on, survey.stretch_id).values()
    still_open.all(report => report.sighting.noticed_at >= survey.measured_at)
  })
}

fn lists_what_was_measured(before: State, after: State) -> Bool {
  after.stretches.all_changes(before.stretches, (id, was, now) => {
    (some(earlier), some(later)) = (was, now) else return true
    if later.survey_id == earlier.survey_id and later.listed <= earlier.listed { return true }
    if loses_its_survey(before, after, id, earlier) { return true }  // See `restores_stretches`.
    survey_id = later.survey_id else return false
    survey = after.surveys.get(survey_id) else return false
    not before.surveys.has(survey_id)
      and survey.stretch_id == id
      and is_listed_by(later, survey)
      and (before.last_measured_at(earlier) else survey.measured_at) <= survey.measured_at
  })
}

// The rule above starts from a stretch that has changed, so it can't see a survey that finds less
// water, closes the reports and leaves the stretch as it was. This one starts from the survey.
fn lists_each_measurement(before: State, after: State) -> Bool {
  after.surveys.all_changes(before.surveys, (id, was, now) => {
    (none, some(survey)) = (was, now) else return true
    stretch = after.stretches.get(survey.stretch_id) else return false
    is_listed_by(stretch, survey) and stretch.survey_id == id
  })
}

// It's listed at the measured depth, or at a smaller one that it has been lowered to since.
fn is_listed_by(stretch: Stretch, survey: Survey) -> Bool {
  stretch.listed == survey.depth
    or stretch.listed < survey.depth
      and stretch.lowerings.any(it => it.at >= survey.measured_at and it.depth == stretch.listed)
}

// ## Lowerings

// A listed depth that goes down with no survey or voiding has been lowered by hand.
fn records_lowerings(before: State, after: State, time: Moment) -> Bool {
  after.stretches.all_changes(before.stretches, (id, was, now) => {
    later = now else return true
    earlier = was else return later.lowerings.is_empty()
    if later.listed < earlier.listed
        and not is_just_entered(before, after, later.survey_id)
        and not loses_its_survey(before, after, id, earlier) {
      later.lowerings == earlier.lowerings + [Lowering { at: time, depth: later.listed }]
    } else {
      later.lowerings == earlier.lowerings
    }
  })
}

fn is_just_entered(before: State, after: State, survey_id: Text?) -> Bool {
  survey_id is some(id) and after.surveys.has(id) and not before.surveys.has(id)
}

fn undoes_no_lowering(before: State, after: State) -> Bool {
  after.surveys.all_changes(before.surveys, (_, was, now) => {
    (none, some(survey)) = (was, now) else return true
    stretch = after.stretches.get(survey.stretch_id) else return true
    stretch.lowerings.all(it => it.at < survey.measured_at or stretch.listed <= it.depth)
  })
}

// ## Voidings

fn records_replaced(before: State, after: State) -> Bool {
  after.surveys.all_changes(before.surveys, (_, was, now) => {
    (none, some(survey)) = (was, now) else return true
    stretch = before.stretches.get(survey.stretch_id) else return false
    survey.replaced is some(replaced)
      and replaced.listed == stretch.listed
      and replaced.survey_id == stretch.survey_id
      and replaced.lowering_count == stretch.lowerings.size
  })
}

fn adds_own_voidings(before: State, after: State, user_id: Str, rank: Int) -> Bool {
  after.voidings.all_changes(before.voidings, (_, was, now) => {
    (none, some(added)) = (was, now) else return was == now
    rank == Role.surveyor.rank() and added.surveyor_id == user_id
  })
}

fn restores_stretches(before: State, after: State) -> Bool {
  after.voidings.all_changes(before.voidings, (id, was, now) => {
    (none, some(_)) = (was, now) else return true
    survey = before.surveys.get(id) else return false
    replaced = survey.replaced else return false
    earlier = before.stretches.get(survey.stretch_id) else return false
    later = after.stretches.get(survey.stretch_id) else return false
    since = earlier.lowerings[replaced.lowering_count..]
    earlier.survey_id == id
      and later.survey_id == replaced.survey_id
      and later.listed <= replaced.listed
      and since.all(it => later.listed <= it.depth)
      and (later.listed == replaced.listed or since.any(it => later.listed == it.depth))
  })
}

// `keeps_reports` says that no others reopen, and that these keep their temporary depths.
fn reopens_all_reports(before: State, after: State) -> Bool {
  after.voidings.all_changes(before.voidings, (id, was, now) => {
    left = after.reports.all_with_key(it => it.closed_by, id).values()
    was == now or not left.any(report => report.status is :surveyed(closer) and closer == id)
  })
}

// ## Calls

fn keeps_ended_calls(before: State, after: State, time: Moment) -> Bool {
  after.ship_calls.all_changes(before.ship_calls, (_, was, now) => {
    call = now else return was is none
    if was?.ending is not none { return was == now }
    ending = call.ending else return true
    was?.details == call.details
      and ending.at == time
      and after.berths.get(call.details.berth_id)?.name == ending.berth_name
  })
}

fn sets_near_times(before: State, after: State, time: Moment) -> Bool {
  after.ship_calls.all_new_values(
    before.ship_calls,
    call => call.details.due_at,
    at => time - 8760h <= at and at <= time + 8760h,
  )
}

// ## How the rows fit together

// A route that's longer than the number of stretches has gone round in a circle.
fn State.reaches_the_sea(self, stretch_id: Str) -> Bool {
  var id = Text(stretch_id)
  for _ in 0..@stretches.size() {
    stretch = @stretches.get(id) else return false
    id = stretch.parent_id else return true
  }

  false
}

// ## What several subjects use

// The depth to which this report holds its stretch, if it does.
fn Report.limit(self) -> Depth? {
  if @status is :open { @temporary } else { none }
}

fn is_just_voided(before: State, after: State, survey_id: Str) -> Bool {
  after.voidings.has(survey_id) and not before.voidings.has(survey_id)
}

// Whether this change voids what was the stretch's latest survey.
fn loses_its_survey(before: State, after: State, stretch_id: Str, was: Stretch) -> Bool {
  was.survey_id is some(id)
    and is_just_voided(before, after, id)
    and before.surveys.get(id)?.stretch_id == stretch_id
}

// No stretch, berth or report has changed.
fn is_same_port(before: State, after: State) -> Bool {
  after.stretches.all_changes(before.stretches, (_, was, now) => was == now)
    and after.berths.all_changes(before.berths, (_, was, now) => was == now)
    and after.reports.all_changes(before.reports, (_, was, now) => was == now)
}

fn has_same_calls(before: State, after: State) -> Bool {
  after.ship_calls.all_changes(before.ship_calls, (_, was, now) => was == now)
}
