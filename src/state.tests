// These tests break each rule in rules.stet on purpose, under the same headings. The mutations
// never do, so nothing else would notice if a rule were weakened or removed.

const noon = Moment.epoch() + 12h

// The bar starts at the sea, and the reach leads on from it to the quay.
fn starting_rows() -> State {
  var db = State {}
  db.stretches.insert("bar", Stretch { name: "Bar", parent_id: none, listed: 12.0 })
  db.stretches.insert("reach", Stretch {
    name: "Reach",
    parent_id: "bar",
    listed: 11.0,
    survey_id: "last",
  })

  db.surveys.insert("last", Survey { ..survey_at(noon - 6h), depth: 11.0 })
  db.log.insert("first", entry)
  db.name_holders.insert(PlaceKind.stretch.key("Old Reach"), "reach")
  db.berths.insert("quay", Berth { name: "Quay", stretch_id: "reach" })
  db.reports.insert("new", report_by("ann"))
  db.reports.insert("bo's", report_by("bo"))
  db.reports.insert("assessed", Report { ..report_by("ann"), temporary: 9.0 })
  db.reports.insert("old", Report { ..report_by("ann"), status: :withdrawn })
  db
}

fn surveyed_rows() -> State {
  var db = starting_rows()
  force_survey(edit db, survey_at(noon - 1h))
  db
}

fn expecting_rows() -> State {
  var db = starting_rows()
  db.ship_calls.insert("maren", call_at("quay"))
  db
}

// Returns the rule that Ann would break by making this edit in that role, or "" if there's none.
fn broken_by(role: Role, is_logged: Bool = true, make_edit: fn(edit State)) -> Text {
  broken_from(starting_rows(), role, is_logged: is_logged, make_edit)
}

fn broken_from(
  before: State,
  role: Role,
  is_logged: Bool = true,
  make_edit: fn(edit State),
) -> Text {
  var after = copy before, tx = saved_state.fake_tx("ann", noon, role.rank())
  make_edit(edit after)
  if is_logged { after.log.insert("second", entry) }
  saved_state.run_rules(before, after, edit tx)
  if tx.broken_rule is some(rule) { "{rule.text()}" } else { "" }
}

// ## Names

test "only an admin can set someone else's name" {
  expect broken_by(:pilot, db => db.names.put("ann", "Ann")) == ""
  expect broken_by(:admin, db => db.names.put("bo", "Bo")) == ""
  expect broken_by(each(:pilot, :office, :surveyor), db => db.names.put("bo", "Bo"))
    == "only an admin can set someone else's name"
}

test "no two stretches or berths are given one name" {
  rule = "no two stretches or berths are given one name"
  expect broken_by(:office, db => db.stretches.put("cut", Stretch {
    ..cut_from("bar"),
    name: "REACH",
  })) == rule

  expect broken_by(:office, db => db.berths.put("pier", Berth { ..pier_on("bar"), name: "Quay " }))
    == rule
}

fn rename_quay(edit db: State) {
  db.berths.put("quay", Berth { name: "Old Quay", stretch_id: "reach" })
  db.name_holders.put(PlaceKind.berth.key("Quay"), "quay")
}

test "only a surveyor passes a name on to another place" {
  role = each(Role.office, Role.surveyor, Role.admin)
  broken = if role is :surveyor { "" } else { "only a surveyor passes a name on to another place" }
  expect broken_by(role, db => {
    rename_quay(edit db)
    db.berths.put("pier", Berth { name: "Quay", stretch_id: "bar" })
  }) == broken

  expect broken_by(role, db => db.stretches.put("cut", Stretch {
    ..cut_from("bar"),
    name: "Old Reach",
  })) == broken
}

test "a new or changed name is plainly spelled" {
  (rule, role) = ("a new or changed name is plainly spelled", each(Role.office, Role.surveyor))
  expect broken_by(role, db => db.stretches.put("cut", Stretch {
    ..cut_from("bar"),
    name: "Bar\u{2800}",
  })) == rule

  expect broken_by(role, db => _ = db.berths.update("quay", it => { it.name = "Quay\u{200b}" }))
    == rule
  var call = call_at("quay")
  call.details.ship = "\u{200b}"
  expect broken_by(role, db => db.ship_calls.put("blank", call)) == rule
}

test "a name that's given up stays on record" {
  rule = "a name that's given up stays on record"
  expect broken_by(:office, db => rename_quay(edit db)) == ""
  expect broken_by(:surveyor, db => db.berths.put("quay", pier_on("reach"))) == rule
  expect broken_by(:surveyor, db => _ = db.stretches.update("bar", it => { it.name = "Sill" }))
    == rule
  expect broken_by(:surveyor, db => db.name_holders.remove(PlaceKind.stretch.key("Old Reach")))
    == rule
}

// ## Pilots

test "a pilot can't change the channel" {
  expect broken_by(:office, db => db.stretches.put("cut", cut_from("bar"))) == ""
  expect broken_by(:pilot, db => db.stretches.put("cut", cut_from("bar")))
    == "a pilot can't change the channel or set a temporary depth"
  expect broken_by(:pilot, db => db.berths.put("pier", pier_on("bar")))
    == "a pilot can't change the channel or set a temporary depth"
}

test "a pilot can't set a temporary depth" {
  expect broken_by(:office, db => set_temporary(edit db, each("new", "assessed"), 8.0)) == ""
  expect broken_by(:pilot, db => set_temporary(edit db, each("new", "assessed"), 8.0))
    == "a pilot can't change the channel or set a temporary depth"
}

test "a rank that no role has is a pilot's" {
  before = starting_rows()
  var after = copy before, tx = saved_state.fake_tx("ann", noon, each(2, 4, 6))
  set_temporary(edit after, "new", 8.0)
  saved_state.run_rules(before, after, edit tx)
  expect tx.broken_rule is some(rule)
    and "{rule.text()}" == "a pilot can't change the channel or set a temporary depth"
}

test "a pilot can't move a report" {
  expect broken_by(each(:office, :surveyor, :admin), db => move_report(edit db, "new", "bar")) == ""
  expect broken_by(:pilot, db => move_report(edit db, "new", "bar"))
    == "a pilot can't move a report"
}

test "a pilot can only mark a call arrived" {
  expect broken_from(expecting_rows(), :pilot, db => end_call(edit db, arrival)) == ""
  expect broken_from(expecting_rows(), :pilot, db => end_call(edit db, Ending {
    ..arrival,
    outcome: :cancelled,
  })) == "a pilot can only mark a call arrived"

  id = each("maren", "next")
  expect broken_from(
    expecting_rows(),
    :office,
    db => db.ship_calls.put(id, call_at("quay", due_at: noon)),
  ) == ""
  expect broken_from(
    expecting_rows(),
    :pilot,
    db => db.ship_calls.put(id, call_at("quay", due_at: noon)),
  ) == "a pilot can only mark a call arrived"
}

// ## Raising a depth

test "only a surveyor can raise or lift a temporary depth" {
  (rule, role) = ("only a surveyor can raise a depth", each(Role.office, Role.admin))
  expect broken_by(:surveyor, db => set_temporary(edit db, "assessed", 9.1)) == ""
  expect broken_by(role, db => set_temporary(edit db, "assessed", 9.1)) == rule
  expect broken_by(role, db => set_temporary(edit db, "assessed", none)) == rule
  expect broken_by(role, db => set_status(edit db, "assessed", :withdrawn)) == rule
}

test "only a surveyor can raise a depth by changing a route" {
  (rule, role) = ("only a surveyor can raise a depth", each(Role.office, Role.admin))
  moved = Berth { name: "Quay", stretch_id: "bar" }
  expect broken_by(:surveyor, db => db.berths.put("quay", moved)) == ""
  expect broken_by(role, db => db.berths.put("quay", moved)) == rule
  expect broken_by(role, db => db.berths.remove("quay")) == rule
  expect broken_by(role, db => _ = db.stretches.update("reach", it => { it.parent_id = none }))
    == rule
}

test "only a surveyor moves a temporary depth off a stretch that would get deeper" {
  cases: [(Depth, Str)] = [(9.0, ""), (9.1, "only a surveyor can raise a depth")]
  (remaining, broken) = each(cases)
  var port = starting_rows()
  if each(true, false) {
    set_temporary(edit port, "new", remaining)
  } else {
    list_reach(edit port, remaining)
  }

  expect broken_from(port, each(:office, :admin), db => move_report(edit db, "assessed", "bar"))
    == broken
  expect broken_from(port, :surveyor, db => move_report(edit db, "assessed", "bar")) == ""
}

// ## Reports

test "a report is of what its own filer has already noticed" {
  rule = "a report is of what its own filer has already noticed"
  expect broken_by(:pilot, db => db.reports.put("next", report_by("ann", noticed_at: noon))) == ""
  expect broken_by(:admin, db => db.reports.put("next", report_by("bo"))) == rule
  expect broken_by(:pilot, db => db.reports.put("next", report_by("ann", noticed_at: noon + 1s)))
    == rule
}

test "a report is never rewritten, and only voiding reopens one" {
  rule = "a report is never rewritten, and only voiding reopens one"
  expect broken_by(:surveyor, db => db.reports.remove(each("new", "old"))) == rule
  expect broken_by(:surveyor, db => db.reports.put("new", report_by("ann", noticed_at: noon - 9h)))
    == rule
  expect broken_by(:surveyor, db => set_status(edit db, "old", :open)) == rule
}

test "only an open report moves" {
  expect broken_from(
    surveyed_rows(),
    :surveyor,
    db => move_report(edit db, each("new", "old"), "bar"),
  ) == "a report is never rewritten, and only voiding reopens one"
}

test "a move changes nothing else about a report" {
  rule = "a move changes nothing else about a report"
  expect broken_by(:office, db => _ = db.reports.update("new", it => { it.moved_to = "bar" }))
    == rule
  expect broken_by(:office, db => {
    move_report(edit db, "new", "bar")
    if each(true, false) {
      set_status(edit db, "new", :withdrawn)
    } else {
      set_temporary(edit db, "new", 8.0)
    }
  }) == rule
}

test "only its filer withdraws a report" {
  expect broken_by(:pilot, db => set_status(edit db, "new", :withdrawn)) == ""
  expect broken_by(each(Role.all), db => set_status(edit db, "bo's", :withdrawn))
    == "only its filer withdraws a report"
}

// ## Temporary depths

test "only a survey gets rid of a temporary depth" {
  rule = "only a survey gets rid of a temporary depth"
  expect broken_by(:surveyor, db => set_temporary(edit db, "assessed", none)) == rule
  expect broken_by(:surveyor, db => set_status(edit db, "assessed", :withdrawn)) == rule
}

test "a temporary depth isn't set deeper than the listed one" {
  rule = "a temporary depth isn't set deeper than the listed one"
  id = each("new", "assessed")
  expect broken_by(:surveyor, db => set_temporary(edit db, id, 11.0)) == ""
  expect broken_by(:surveyor, db => set_temporary(edit db, id, 11.1)) == rule

  // The listed depth may still be lowered past one.
  expect broken_by(:office, db => lower_reach(edit db, 8.0, noon)) == ""
}

test "only a surveyor overrules a reading" {
  (rule, role) = ("only a surveyor overrules a reading", each(Role.office, Role.admin))
  var port = starting_rows()
  port.reports.put("read", Report {
    sighting: Sighting { ..report_by("bo").sighting, reading: 5.0 },
  })

  expect broken_from(port, role, db => set_temporary(edit db, "read", 5.0)) == ""
  expect broken_from(port, role, db => set_temporary(edit db, "read", 5.1)) == rule
  expect broken_from(port, :surveyor, db => set_temporary(edit db, "read", 11.0)) == ""
  set_temporary(edit port, "read", 11.0)
  expect broken_from(port, role, db => set_temporary(edit db, "read", 10.0)) == ""
}

// ## Surveys

test "a survey is a surveyor's own past measurement, and is final" {
  rule = "a survey is a surveyor's own past measurement, and is final"
  expect broken_by(:surveyor, db => force_survey(edit db, survey_at(noon))) == ""
  expect broken_by(:surveyor, db => force_survey(edit db, survey_at(noon + 1s))) == rule
  by_bo = Survey { ..survey_at(noon), surveyor_id: "bo" }
  expect broken_by(:surveyor, db => force_survey(edit db, by_bo)) == rule
  expect broken_by(:admin, db => db.surveys.put("next", survey_at(noon - 3h))) == rule
  expect broken_by(:surveyor, db => db.surveys.put("last", survey_at(noon - 3h))) == rule
  expect broken_by(:surveyor, db => db.surveys.remove("last")) == rule
}

test "a survey only closes what was noticed on its stretch before it" {
  rule = "a survey only closes what was noticed on its stretch before it"
  expect broken_by(:surveyor, db => force_survey(edit db, survey_at(noon - each(2h, 3h)))) == rule
  of_the_bar = Survey { ..survey_at(noon), stretch_id: "bar" }
  expect broken_by(:surveyor, db => force_survey(edit db, of_the_bar)) == rule
  expect broken_by(:surveyor, db => set_status(edit db, "new", :surveyed("no such survey"))) == rule
}

test "a survey closes all that was noticed on its stretch before it" {
  expect broken_by(:surveyor, db => force_survey(edit db, survey_at(noon), closing: ["new"]))
    == "a survey closes all that was noticed on its stretch before it"
}

test "a listed depth only goes up to the newest measurement" {
  rule = "a listed depth only goes up to the newest measurement"
  role = each(Role.office, Role.surveyor)
  expect broken_by(role, db => _ = db.stretches.update("reach", it => { it.listed = 11.1 }))
    == if role is :surveyor { rule } else { "only a surveyor can raise a depth" }
  expect broken_by(:surveyor, db => force_survey(edit db, survey_at(noon - 5h), closing: [])) == ""
  expect broken_by(:surveyor, db => force_survey(edit db, survey_at(noon - 7h), closing: []))
    == rule
  expect broken_by(:surveyor, db => force_survey(edit db, Survey {
    ..survey_at(noon),
    depth: 11.4,
  })) == rule
}

test "only a smaller lowering since the measurement takes its place" {
  rule = "a listed depth only goes up to the newest measurement"
  cases: [(Duration, Depth, Str)] = [(60m, 11.5, ""), (59m, 11.5, rule), (60m, 7.9, rule)]
  (age, depth, broken) = each(cases)
  var lowered = starting_rows()
  lower_reach(edit lowered, 8.0, noon - 1h)
  expect broken_from(lowered, :surveyor, db => {
    force_survey(edit db, Survey { ..survey_at(noon - age), depth })
    list_reach(edit db, 8.0)
  }) == broken
}

test "a survey lists its measurement, or a later lowering" {
  rule = "a survey lists its measurement, or a later lowering"
  shallower = Survey { ..survey_at(noon), depth: 8.0 }

  // The reach was listed at 11.0 by the survey "last".
  cases: [(Depth, Str, Str)] = [
    (11.0, "last", rule),
    (8.0, "last", rule),
    (7.0, "last", rule),
    (8.0, "next", ""),
  ]
  for (listed, survey_id, broken) in cases {
    expect broken_by(:surveyor, db => {
      force_survey(edit db, shallower)
      db.stretches.put("reach", Stretch { name: "Reach", parent_id: "bar", listed, survey_id })
    }) == broken
  }

  expect broken_by(:surveyor, db => db.surveys.put("next", Survey {
    ..shallower,
    stretch_id: "nowhere",
  })) == rule
}

// ## Lowerings

test "each lowering by hand stays on record" {
  rule = "each lowering by hand stays on record"
  expect broken_by(each(:office, :surveyor), db => list_reach(edit db, 8.0)) == rule
  expect broken_by(:office, db => lower_reach(edit db, 8.0, noon - 1s)) == rule
  expect broken_by(:office, db => lower_reach(edit db, 11.0, noon)) == rule

  var lowered = starting_rows()
  lower_reach(edit lowered, 8.0, noon - 1h)
  expect broken_from(lowered, :surveyor, db => {
    _ = db.stretches.update("reach", it => it.lowerings.clear())
  }) == rule
}

test "a survey doesn't undo a lowering since its measurement" {
  var lowered = starting_rows()
  lower_reach(edit lowered, 8.0, noon - 1h)
  expect broken_from(lowered, :surveyor, db => force_survey(edit db, survey_at(noon - 59m))) == ""
  old_sounding = survey_at(noon - each(60m, 61m))
  expect broken_from(lowered, :surveyor, db => force_survey(edit db, old_sounding))
    == "a survey doesn't undo a lowering since its measurement"
}

// ## Voidings

test "a survey records what it replaces" {
  truth = Replaced { listed: 11.0, survey_id: "last", lowering_count: 0 }
  untruths: [Replaced?] = [
    none,
    Replaced { ..truth, listed: 12.0 },
    Replaced { ..truth, survey_id: none },
    Replaced { ..truth, lowering_count: 1 },
  ]
  for replaced in untruths {
    expect broken_by(:surveyor, db => {
      force_survey(edit db, survey_at(noon))
      db.surveys.put("next", Survey { ..survey_at(noon), replaced })
    }) == "a survey records what it replaces"
  }
}

const anns_voiding = Voiding { surveyor_id: "ann", reason: "A slip" }

// Voids the survey that `force_survey` saved, with none of the mutation's checks.
fn force_voiding(edit db: State) {
  db.voidings.put("next", anns_voiding)
  _ = db.stretches.update("reach", reach => { reach.survey_id = "last" })
  list_reach(edit db, 11.0)
  for id in ["new", "bo's", "assessed"] { set_status(edit db, id, :open) }
}

// Returns the rule that Ann would break by voiding that survey with this slip.
fn broken_by_voiding(before: State, slip: fn(edit State)) -> Text {
  broken_from(before, :surveyor, db => {
    force_voiding(edit db)
    slip(edit db)
  })
}

test "a voiding is a surveyor's own, and is final" {
  rule = "a voiding is a surveyor's own, and is final"
  var port = surveyed_rows()
  by_bo = Voiding { ..anns_voiding, surveyor_id: "bo" }
  expect broken_by_voiding(port, _ => {}) == ""
  expect broken_by_voiding(port, db => db.voidings.put("next", by_bo)) == rule
  expect broken_from(port, each(:office, :admin), db => force_voiding(edit db)) == rule
  force_voiding(edit port)
  expect broken_from(port, :surveyor, db => db.voidings.remove("next")) == rule
}

test "voiding takes back a stretch's latest survey, and no lowering" {
  rule = "voiding takes back a stretch's latest survey, and no lowering"
  var port = surveyed_rows()
  expect broken_from(port, :surveyor, db => db.voidings.put("last", anns_voiding)) == rule
  expect broken_by_voiding(port, db => list_reach(edit db, each(10.9, 11.1))) == rule
  expect broken_by_voiding(port, db => _ =
      db.stretches.update("reach", it => { it.survey_id = none }))
    == rule
  lower_reach(edit port, 8.0, noon)
  expect broken_by_voiding(port, _ => {}) == rule
  expect broken_by_voiding(port, db => list_reach(edit db, 8.0)) == ""
}

test "voiding reopens just what the survey closed, as it was" {
  (port, rule) = (surveyed_rows(), "a report is never rewritten, and only voiding reopens one")
  expect broken_by_voiding(port, db => set_status(edit db, "old", :open)) == rule
  expect broken_by_voiding(port, db => set_temporary(edit db, "assessed", none)) == rule
  expect broken_by_voiding(port, db => set_status(edit db, "new", :surveyed("next")))
    == "voiding reopens all that the survey closed"
}

// ## Calls

test "a call ends as it stood, and then never changes" {
  rule = "a call ends as it stood, and then never changes"
  var port = expecting_rows()
  expect broken_from(port, :admin, db => db.ship_calls.remove("maren")) == rule
  expect broken_from(
    port,
    :pilot,
    db => end_call(edit db, arrival, call: call_at("quay", due_at: noon)),
  ) == rule
  expect broken_from(port, :pilot, db => end_call(edit db, Ending { ..arrival, at: noon - 1s }))
    == rule
  expect broken_from(port, :pilot, db => end_call(edit db, Ending {
    ..arrival,
    berth_name: "Pier",
  })) == rule

  expect broken_by(:pilot, db => end_call(edit db, arrival)) == rule

  end_call(edit port, arrival)
  expect broken_from(port, :admin, db => end_call(edit db, none)) == rule
  expect broken_from(port, :admin, db => end_call(edit db, Ending {
    ..arrival,
    outcome: :cancelled,
  })) == rule

  expect broken_from(port, :surveyor, db => db.berths.remove("quay")) == ""
}

test "a time due is within a year of when it's set" {
  (id, way) = (each("maren", "next"), each(1, -1))
  cases: [(Duration, Str)] = [
    (8760h, ""),
    (8760h + 1ms, "a time due is within a year of when it's set"),
  ]
  for (apart, broken) in cases {
    call = call_at("quay", due_at: noon + way * apart)
    expect broken_from(expecting_rows(), :office, db => db.ship_calls.put(id, call)) == broken
  }
}

test "no call changes a depth, a report or a warning" {
  expect broken_by(:office, db => {
    db.ship_calls.put("next", call_at("quay"))
    if each(true, false) {
      set_temporary(edit db, "new", 8.0)
    } else {
      lower_reach(edit db, 8.0, noon)
    }
  }) == "no call changes a depth, a report or a warning"
}

// ## The log

test "the log is never edited" {
  expect broken_by(:admin, db => db.log.remove("first")) == "the log is never edited"
  expect broken_by(:admin, db => db.log.put("first", LogEntry { ..entry, text: "didn't" }))
    == "the log is never edited"
}

test "a line of the log has its author's name and the time" {
  rule = "a line of the log has its author's name and the time"
  expect broken_by(:admin, db => db.log.put("next", LogEntry { ..entry, user_id: "bo" })) == rule
  expect broken_by(:admin, db => db.log.put("next", LogEntry { ..entry, at: noon - 1s })) == rule
}

test "every change to the port is logged" {
  rule = "every change to the port is logged"
  expect broken_by(:office, is_logged: false, db => db.stretches.put("cut", cut_from("bar")))
    == rule
  expect broken_by(:office, is_logged: false, db => db.berths.put("pier", pier_on("bar"))) == rule
  expect broken_by(:office, is_logged: false, db => set_temporary(edit db, "new", 8.0)) == rule
  expect broken_by(:office, is_logged: false, db => db.ship_calls.put("next", call_at("quay")))
    == rule
}

// ## How the rows fit together

test "every stretch has a route from the sea" {
  rule = "every stretch has a route from the sea"
  expect broken_by(:surveyor, db => db.stretches.put("cut", cut_from("nowhere"))) == rule
  circling = Stretch { ..cut_from(each("bar", "reach")), name: "Bar", listed: 12.0 }
  expect broken_by(:surveyor, db => db.stretches.put("bar", circling)) == rule
}

test "every berth lies on a stretch" {
  expect broken_by(:office, db => db.berths.put("pier", pier_on("bar"))) == ""
  expect broken_by(:office, db => db.berths.put("pier", pier_on("nowhere")))
    == "every berth lies on a stretch"
}

test "every open report is on a stretch" {
  stray = Report { sighting: Sighting { ..report_by("ann").sighting, stretch_id: "nowhere" } }
  rule = "every open report is on a stretch"
  expect broken_by(:pilot, db => db.reports.put("next", stray)) == rule
  expect broken_by(:surveyor, db => move_report(edit db, "new", "nowhere")) == rule
}

test "a stretch that's in use isn't removed" {
  rule = "a stretch that's in use isn't removed"
  expect broken_by(:surveyor, db => db.stretches.remove(each("bar", "reach"))) == rule
  expect broken_by(:surveyor, db => {
    db.berths.remove("quay")
    db.stretches.remove("reach")
  }) == rule
}

test "every expected call is at a berth, which isn't removed" {
  expect broken_by(:office, db => db.ship_calls.put("next", call_at("nowhere")))
    == "every expected call is at a berth"
  expect broken_from(expecting_rows(), :surveyor, db => db.berths.remove("quay"))
    == "a berth with an expected call isn't removed"
}

// ## What several subjects use

fn cut_from(parent_id: Text?) -> Stretch { Stretch { name: "Cut", parent_id, listed: 9.0 } }

fn pier_on(stretch_id: Str) -> Berth { Berth { name: "Pier", stretch_id } }

fn list_reach(edit db: State, depth: Depth) {
  _ = db.stretches.update("reach", reach => { reach.listed = depth })
}

fn lower_reach(edit db: State, depth: Depth, at: Moment) {
  _ = db.stretches.update("reach", reach => {
    reach.listed = depth
    reach.lowerings.push(Lowering { at, depth })
  })
}

fn report_by(reporter_id: Str, noticed_at: Moment = noon - 2h) -> Report {
  Report {
    sighting: Sighting {
      stretch_id: "reach",
      reporter_id,
      noticed_at,
      reading: none,
      remarks: "Mud",
    },
  }
}

fn set_status(edit db: State, id: Str, status: ReportStatus) {
  _ = db.reports.update(id, report => { report.status = copy status })
}

fn set_temporary(edit db: State, id: Str, depth: Depth?) {
  _ = db.reports.update(id, report => { report.temporary = depth })
}

fn move_report(edit db: State, id: Str, stretch_id: Str) {
  _ = db.reports.update(id, report => {
    report.moved_to = Text(stretch_id)
    report.move_count += 1
  })
}

fn survey_at(measured_at: Moment) -> Survey {
  Survey { stretch_id: "reach", surveyor_id: "ann", measured_at, depth: 11.5 }
}

// Saves a survey of the reach with none of the mutation's checks. By default it closes all three of
// the open reports, which were noticed at ten.
fn force_survey(edit db: State, survey: Survey, closing: [Str] = ["new", "bo's", "assessed"]) {
  was = db.stretches.get("reach") else panic("it's among the starting rows")
  replaced = Replaced {
    listed: was.listed,
    survey_id: was.survey_id,
    lowering_count: was.lowerings.size,
  }

  db.surveys.put("next", Survey { ..survey, replaced })
  _ = db.stretches.update("reach", reach => {
    reach.listed = 11.5
    reach.survey_id = "next"
  })

  for id in closing { set_status(edit db, id, :surveyed("next")) }
}

fn call_at(berth_id: Str, due_at: Moment = noon + 24h) -> ShipCall {
  ShipCall {
    details: CallDetails { ship: "Maren", berth_id, due_at, draft: 8.0, clearance: 0.5, tide: 0.0 },
  }
}

const arrival = Ending { outcome: :arrived, at: noon, berth_name: "Quay" }

fn end_call(edit db: State, ending: Ending?, call: ShipCall = call_at("quay")) {
  db.ship_calls.put("maren", ShipCall { ..call, ending })
}

const entry = LogEntry {
  at: noon,
  user_id: "ann",
  topic: :channel,
  stretch_id: "bar",
  text: "did it",
}
