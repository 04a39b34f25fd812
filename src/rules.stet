// The rules of NOTES.md that are about saved data. They run after every change, whichever mutation
// made it, and if one is broken, nothing is saved. state.tests breaks each of them on purpose.
part of state

pub State is saved_state.Stored {
  keeps_members = true
  keeps_jobs = true
  staff_role = Role.admin.rank()  // Only an admin may call an export that takes `Staff`.

  fn rules(before: State, after: State, edit tx: saved_state.Tx) {
    // A new table won't compile until it's listed here.
    State { names, stretches, berths, reports } = after

    only_own_name = names.all_changes(before.names, (member_id, _, _) => member_id == tx.user_id)
    tx.guard_rule(
      "only an admin can set someone else's name",
      only_own_name or tx.role >= Role.admin.rank(),
    )

    is_channel_unchanged = stretches.all_changes(before.stretches, (_, was, now) => was == now)
      and berths.all_changes(before.berths, (_, was, now) => was == now)
    kept_channel = tx.keeps_rule(
      "a pilot can't change the channel",
      tx.role != Role.pilot.rank() or is_channel_unchanged,
    )
    proved require kept_channel

    are_own_reports = reports.all_changes(before.reports, (_, was, now) => {
      added = now else return true
      was is not none
        or (added.sighting.reporter_id == tx.user_id and added.sighting.noticed_at <= tx.now)
    })

    kept_own_reports =
      tx.keeps_rule("a report is of what its own filer has already noticed", are_own_reports)
    proved require kept_own_reports

    are_on_record = reports.all_changes(before.reports, (_, was, now) => {
      earlier = was else return true
      now?.sighting == earlier.sighting and (earlier.status is :open or now == was)
    })

    kept_on_record = tx.keeps_rule("a report is never rewritten or reopened", are_on_record)
    proved require kept_on_record

    are_own_withdrawals = reports.all_changes(before.reports, (_, was, now) => {
      report = now else return true
      was == now or report.status is not :withdrawn or report.sighting.reporter_id == tx.user_id
    })

    kept_withdrawals = tx.keeps_rule("only its filer withdraws a report", are_own_withdrawals)
    proved require kept_withdrawals

    are_unassessed =
      reports.all_changes(before.reports, (_, was, now) => { now?.temporary == was?.temporary })
    kept_assessments = tx.keeps_rule(
      "a pilot can't set a temporary depth",
      tx.role != Role.pilot.rank() or are_unassessed,
    )
    proved require kept_assessments

    nothing_is_raised = reports.all_changes(before.reports, (_, was, now) => {
      limit = was?.limit() else return true
      now?.limit() is some(new_limit) and new_limit <= limit
    })

    kept_depths = tx.keeps_rule(
      "only a surveyor can raise a depth",
      tx.role == Role.surveyor.rank() or nothing_is_raised,
    )
    proved require kept_depths
  }

  fn invariants(before: State, after: State, edit checks: saved_state.Checks) {
    reach_the_sea = after.stretches.all_changes(before.stretches, (id, _, now) => {
      now is none or after.reaches_the_sea(id)
    })

    checks.guard_rule("every stretch has a route from the sea", reach_the_sea)

    are_on_the_channel =
      after.berths.all_new_values(before.berths, it => it.stretch_id, id => after.stretches.has(id))
    checks.guard_rule("every berth lies on a stretch", are_on_the_channel)
  }
}

// A route that's longer than the number of stretches has gone round in a circle.
fn State.reaches_the_sea(self, stretch_id: Str) -> Bool {
  var id = Text(stretch_id)
  for _ in 0..@stretches.size() {
    stretch = @stretches.get(id) else return false
    id = stretch.parent_id else return true
  }

  false
}

// The depth to which this report holds its stretch, if it does.
fn Report.limit(self) -> Depth? {
  if @status is :open { @temporary } else { none }
}
