// What a stretch or a berth may be called.
import calls { Edit }
import test_tabs { css }
import server/saved_state
import server/scenarios
import ../share/chart { PlaceName }
import ./berths
import ./berths { BerthDetails }
import ./channel
import ./channel { StretchDetails }
import ./main { play }
import ./port { berth_details, read_chart, stretch_details }
import ./roles { Role }
import ./state { Berth, Stretch }
import ./test_port { sample_port }

const look_alikes: List<PlaceName> = [
  "Dry Dock\u{2800}",
  "Dry Dock\u{fffc}",
  "\u{202e}kcoD yrD",
  "Dry D\u{43e}ck",
  "Dry\nDock 2",
]

test "nobody can give a berth a name that only looks like Dry Dock's old one" with scenarios {
  play(() => {
    harbor = sample_port()
    harbor.rename_berth("Dry Dock", "Old Dock")
    (cut, lines) = (harbor.stretch_id("Deepwater Cut"), harbor.log())
    for person in [copy harbor.office, copy harbor.surveyor] {
      for name in look_alikes {
        expect person.send(Server.berths.add(cut, name)) fails e
          and e.kind is :invalid
          and e.field == "name"
      }
    }

    expect harbor.log() == lines and harbor.chart().berths.size == 9
  })
}

test "the form says why a stretch can't have a name" with scenarios, test_tabs {
  play(() => {
    harbor = sample_port()
    tab = harbor.office.open_tab("/channel/{harbor.stretch_id("Dock Cut")}")
    tab.click("Edit")
    for (name, why) in [
      (
        "Heron Bend\u{2800}",
        "A name can only have letters with their accents, digits, spaces and ordinary punctuation. Take out the character U+2800, which may be invisible.",
      ),
      (
        "Her\u{43e}n Bend",
        "A name can only have letters from one of the Latin, Greek and Cyrillic alphabets.",
      ),
    ] {
      tab.type("Name", name)
      tab.click("Save")
      expect tab.texts(css(".field-error")) == [why]
    }

    expect harbor.chart().stretches.any(it => it.name == "Dock Cut")
  })
}

test "ordinary names are accepted, in any script" with scenarios {
  play(() => {
    harbor = sample_port()
    names: [PlaceName] = [
      "Süderelbe",
      "St. Mary's Quay (No. 2)",
      "Ro-Ro 3/4",
      "Coal & Ore",
      "Причал 5",
      "第一码头",
      "رصيف 3",
      "Προβλήτα 1",
      "घाट नंबर २",
      "コンテナー・バースA",
      "Que\u{301}bec",
    ]
    for name in names { harbor.add_berth("Deepwater Cut", name) }

    expect harbor.chart().berths[9..].map(it => it.name) == names
  })
}

// ## Rows that an earlier release saved
// Their names may look alike or have any characters, and may not be on record.

fn earlier_port() -> State {
  var db = State {}
  db.stretches.insert("bar", Stretch { name: "Outer Bar", parent_id: none, listed: 12.0 })
  db.stretches.insert("twin", Stretch { name: "Outer  Bar", parent_id: none, listed: 9.0 })
  db.stretches.insert("cut", Stretch { name: "Cut", parent_id: "bar", listed: 8.0 })
  db
}

fn edit_as_office(edit db: State, id: Str, change: fn(edit StretchDetails)) {
  (before, was) = (copy db, stretch_details(db, id))
  now = Moment.epoch() + 1s * db.log.size()  // A fake Tx makes its ids from the time.
  var typed = copy was, tx = saved_state.fake_tx("olga", now, Role.office.rank())
  change(edit typed)
  _ = channel.update(edit db, edit tx, id, Edit.of(was, typed))
  saved_state.run_rules(before, db, edit tx)
  expect tx.broken_rule is none
}

test "either of two stretches with one name can be lowered, and renamed" {
  var db = earlier_port()
  id = each("bar", "twin")
  edit_as_office(edit db, id, it => { it.listed = 7.0 })
  edit_as_office(edit db, id, it => { it.name = "Inner Bar" })
  expect edit_as_office(edit db, id, it => { it.name = "Outer Bar" }) fails calls.CallError(e)
    and e.kind is :invalid
}

test "a name that wasn't on record can be taken back, but not passed on" {
  var db = earlier_port()
  edit_as_office(edit db, "cut", it => { it.name = "Old Cut" })
  expect edit_as_office(edit db, "bar", it => { it.name = "Cut" }) fails calls.CallError(e)
    and e.kind is :forbidden
  edit_as_office(edit db, "cut", it => { it.name = "Cut" })
}

test "a saved name that would be refused may stay, but can't be changed to another such" {
  var db = earlier_port()
  db.stretches.put("cut", Stretch { name: "Dock Cut\u{2800}", parent_id: "bar", listed: 7.5 })
  db.berths.insert("dock", Berth { name: "Dry Dock\u{200b}", stretch_id: "cut" })
  edit_as_office(edit db, "cut", it => { it.listed = 7.0 })
  expect read_chart(db).berths[0].depth == 7.0

  var tx = saved_state.fake_tx("sam", Moment.epoch() + 1h, Role.surveyor.rank())
  (before, was) = (copy db, berth_details(db, "dock"))
  _ = berths.update(edit db, edit tx, "dock", Edit.of(was, BerthDetails {
    ..was,
    stretch_id: "bar",
  }))

  saved_state.run_rules(before, db, edit tx)
  expect tx.broken_rule is none and read_chart(db).berths[0].depth == 12.0

  expect edit_as_office(edit db, "cut", it => {
    it.name = "DOCK CUT\u{2800}"
  }) fails calls.CallError(e) and e.kind is :invalid

  edit_as_office(edit db, "cut", it => { it.name = "Dock Cut" })
}
