// Rows that an earlier release saved may have names that look alike, and have none on record.
import calls { Edit }
import server/saved_state
import ./channel
import ./channel { StretchDetails }
import ./roles { Role }
import ./state { Stretch }

fn earlier_port() -> State {
  var db = State {}
  db.stretches.insert("bar", Stretch { name: "Outer Bar", parent_id: none, listed: 12.0 })
  db.stretches.insert("twin", Stretch { name: "Outer  Bar", parent_id: none, listed: 9.0 })
  db.stretches.insert("cut", Stretch { name: "Cut", parent_id: "bar", listed: 8.0 })
  db
}

fn edit_as_office(edit db: State, id: Str, change: fn(edit StretchDetails)) {
  (before, Stretch { name, parent_id, listed, .. }) = (copy db, channel.stretch(db, id))
  was = StretchDetails { name, parent_id, listed }
  now = Moment.epoch() + 1s * db.log.size()  // A fake Tx makes its ids from the time.
  var typed = copy was, tx = saved_state.fake_tx("olga", now, Role.office.rank())
  change(edit typed)
  _ = channel.update(edit db, edit tx, id, Edit.of(was, typed))
  saved_state.run_rules(before, db, edit tx)
  expect tx.broken_rule is none
}

test "either of two stretches with one name can be lowered, and renamed" {
  var db = earlier_port()
  id = each("bar", "twin")
  edit_as_office(edit db, id, it => { it.listed = 7.0 })
  edit_as_office(edit db, id, it => { it.name = "Inner Bar" })
  expect edit_as_office(edit db, id, it => { it.name = "Outer Bar" }) fails calls.CallError(e)
    and e.kind is :invalid
}

test "a name that wasn't on record can be taken back, but not passed on" {
  var db = earlier_port()
  edit_as_office(edit db, "cut", it => { it.name = "Old Cut" })
  expect edit_as_office(edit db, "bar", it => { it.name = "Cut" }) fails calls.CallError(e)
    and e.kind is :forbidden
  edit_as_office(edit db, "cut", it => { it.name = "Cut" })
}
