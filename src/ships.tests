// Entering, changing and ending ships' calls.
import tasks
import server/saved_state
import server/scenarios
import server/scenarios { anonymous, move_clock }
import ./account { signed_in }
import ./main { play }
import ./roles { Role }
import ./test_port { sample_port }

with scenarios

test "everyone but a pilot can add a call, and everyone but a visitor sees it" {
  play(() => {
    port = sample_port()
    expect port.expected() == []
    adding = Server.ships.add(port.maren())
    expect port.pilot.send(adding) fails e and e.kind is :forbidden
    for person in [copy port.office, copy port.surveyor, signed_in("admin")] {
      _ = person.send(adding)
    }

    expect port.expected().map(it => it.details.ship) == ["Maren", "Maren", "Maren"]
    expect anonymous().send(Server.ships.expected()) fails e and e.kind is :signed_out
    expect port.log()[0]
      == "Admin added a call by Maren at Container North, with a draft of 12.0 m, a clearance of 0.5 m and a tide of 0.0 m"
  })
}

test "calls come soonest first, and then in the order entered" {
  play(() => {
    port = sample_port()
    maren = port.maren()
    for details in [copy maren, CallDetails { ..maren, ship: "Alma" }, port.birk()] {
      _ = port.add(details)
    }

    expect port.expected().map(it => it.details.ship) == ["Birk", "Maren", "Alma"]
    move_clock(25h)
    expect port.expected().map(it => it.timing) == [:overdue, :soon, :soon]
  })
}

test "a call is at a berth, and is due within a year either way" {
  play(() => {
    port = sample_port()
    expect port.add(CallDetails { ..port.maren(), berth_id: "gone" }) fails e
      and e.kind is :not_found
    way = each(1, -1)
    _ = port.add(port.call("Maren", "Dry Dock", way * (8760h - 1m), 6.0))
    expect port.add(port.call("Maren", "Dry Dock", way * (8760h + 1m), 6.0)) fails e
      and e.message == "That's over a year from now. Check the date."
  })
}

test "a call is overdue once its time has passed, and soon for the 168 hours before" {
  now = Moment.epoch() + 10_000h
  expect [-1ms, 0s, 168h, 168h + 1ms].map(ahead => timing_of(now + ahead, now))
    == [:overdue, :soon, :soon, :later]
}

test "a call that an earlier release saved with an invisible name can be changed, but not to another" {
  now = Moment.epoch() + 10_000h
  was = CallDetails {
    ship: "\u{200b}",
    berth_id: "quay",
    due_at: now,
    draft: 9.0,
    clearance: 0.5,
    tide: 0.0,
  }

  var db = State {}, tx = saved_state.fake_tx("olga", now, Role.office.rank())
  db.berths.insert("quay", state.Berth { name: "Quay", stretch_id: "bar" })
  db.ship_calls.insert("old", ShipCall { details: was })
  renaming = Edit.of(was, CallDetails { ..was, ship: "\u{2800}" })
  expect update(edit db, edit tx, "old", renaming) fails calls.CallError(e) and e.field == "ship"

  before = copy db
  expect update(edit db, edit tx, "old", Edit.of(was, CallDetails { ..was, draft: 9.5 })).draft
    == 9.5
  saved_state.run_rules(before, db, edit tx)
  expect tx.broken_rule is none
}

test "a pilot can mark a call arrived, but can't change or cancel it" {
  play(() => {
    port = sample_port()
    maren = port.maren()
    (id, chart) = (port.add(maren), port.chart())
    deeper = Edit.of(maren, CallDetails { ..maren, draft: 11.0 })
    expect port.pilot.send(Server.ships.update(id, deeper)) fails e and e.kind is :forbidden
    expect port.pilot.send(Server.ships.cancel(id, Seen.of(maren))) fails e and e.kind is :forbidden
    port.pilot.send(Server.ships.mark_arrived(id, Seen.of(maren)))
    expect port.expected() == [] and port.ended().map(it => it.outcome) == [:arrived]
    expect port.log()[0] == "pia marked Maren arrived at Container North"
    expect port.chart().stretches == chart.stretches and port.chart().berths == chart.berths
  })
}

test "an arrived or cancelled call can't be changed, cancelled or marked arrived" {
  play(() => {
    port = sample_port()
    maren = port.maren()
    id = port.add(maren)
    endings = [
      Server.ships.mark_arrived(id, Seen.of(maren)),
      Server.ships.cancel(id, Seen.of(maren)),
    ]
    (first, why) = each((0, "That ship has already arrived."), (1, "That call has been cancelled."))
    port.office.send(endings[first])
    (ended, lines) = (port.ended(), port.log())
    for ending in endings { expect port.office.send(ending) fails e and e.message == why }
    expect port.change(id, CallDetails { ..maren, draft: 11.0 }, seen: maren) fails e
      and e.message == why
    expect port.ended() == ended and port.log() == lines
  })
}

test "a change from a stale screen is refused, and isn't logged" {
  play(() => {
    port = sample_port()
    maren = port.maren()
    id = port.add(maren)
    port.change(id, CallDetails { ..maren, draft: 11.0 })
    expect port.change(id, CallDetails { ..maren, draft: 11.5 }, seen: maren) fails e
      and e.code == "changed_elsewhere"
    for ending in [
      Server.ships.mark_arrived(id, Seen.of(maren)),
      Server.ships.cancel(id, Seen.of(maren)),
    ] {
      expect port.office.send(ending) fails e and e.code == "changed_elsewhere"
    }

    expect port.log()[0]
      == "olga changed Maren's call at Container North: the draft from 12.0 m to 11.0 m"
    expect port.log()[1].starts_with("olga added a call")
  })
}

test "a change's line gives each part, and a save that changes nothing gets none" {
  play(() => {
    port = sample_port()
    id = port.add(port.maren())
    changed = CallDetails { ..port.birk(), clearance: 0.7, tide: -0.2 }
    for _ in 0..2 { port.change(id, changed) }
    expect port.log()[0]
      == "olga changed Maren's call at Container North: the name to Birk, the berth to Timber Wharf, the time due, the draft from 12.0 m to 9.8 m, the clearance from 0.5 m to 0.7 m, the tide from 0.0 m to -0.2 m"
    expect port.log()[1].starts_with("olga added a call")
  })
}

test "a call that's over a year overdue can be changed, so long as its time isn't" {
  play(() => {
    port = sample_port()
    late = port.call("Maren", "Dry Dock", -8759h, 6.0)
    id = port.add(late)
    move_clock(2h)
    port.change(id, CallDetails { ..late, draft: 6.5 })
    expect port.change(id, CallDetails { ..late, due_at: late.due_at + 1m }) fails e
      and e.message == "That's over a year from now. Check the date."
  })
}

test "of a cancelling, an arrival and a change at once, just one is saved" {
  play(() => {
    port = sample_port()
    maren = port.maren()
    (id, lines) = (port.add(maren), port.log().size)
    simulate(only: [], () => {
      replies = tasks.map_index(3, i => match i {
        0 => port.office.post_call(Server.ships.cancel(id, Seen.of(maren)))
        1 => port.pilot.post_call(Server.ships.mark_arrived(id, Seen.of(maren)))
        else => port.surveyor.post_call(Server.ships.update(id, Edit.of(maren, port.birk())))
      })

      expect replies.count(reply => reply.status() < 300) == 1
      expect replies.all(reply => reply.status() < 500) and port.log().size == lines + 1
    })
  })
}

test "of adding a call and removing its berth at once, just one is saved" {
  play(() => {
    port = sample_port()
    (maren, removing) = (port.maren(), port.removing_berth("Container North"))
    simulate(only: [], () => {
      replies = tasks.map_index(2, i => match i {
        0 => port.office.post_call(Server.ships.add(maren))
        else => port.surveyor.post_call(removing)
      })

      expect replies.count(reply => reply.status() < 300) == 1
      expect replies.all(reply => reply.status() < 500)
    })
  })
}
