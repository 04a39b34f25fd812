// Entering, changing and ending ships' calls.
import server/scenarios
import server/scenarios { anonymous, move_clock }
import ./account { signed_in }
import ./main { play }
import ./sample_port { sample_port }

with scenarios

test "everyone but a pilot can add a call, and everyone but a visitor sees it" {
  play(() => {
    port = sample_port()
    expect port.expected() == []
    adding = Server.ships.add(port.maren())
    expect port.pilot.send(adding) fails e and e.kind is :forbidden
    for person in [copy port.office, copy port.surveyor, signed_in("admin")] {
      _ = person.send(adding)
    }

    expect port.expected().map(it => it.details.ship) == ["Maren", "Maren", "Maren"]
    expect anonymous().send(Server.ships.expected()) fails e and e.kind is :signed_out
    expect port.log()[0]
      == "Admin added a call by Maren at Container North, with a draft of 12.0 m, a clearance of 0.5 m and a tide of 0.0 m"
  })
}

test "calls come soonest first, and then in the order entered" {
  play(() => {
    port = sample_port()
    maren = port.maren()
    for details in [copy maren, CallDetails { ..maren, ship: "Alma" }, port.birk()] {
      _ = port.add(details)
    }

    expect port.expected().map(it => it.details.ship) == ["Birk", "Maren", "Alma"]
    move_clock(25h)
    expect port.expected().map(it => it.timing) == [:overdue, :soon, :soon]
  })
}

test "a call is at a berth, and is due within a year either way" {
  play(() => {
    port = sample_port()
    expect port.add(CallDetails { ..port.maren(), berth_id: "gone" }) fails e
      and e.kind is :not_found
    way = each(1, -1)
    _ = port.add(port.call("Maren", "Dry Dock", way * (8760h - 1m), 6.0))
    expect port.add(port.call("Maren", "Dry Dock", way * (8760h + 1m), 6.0)) fails e
      and e.message == "That's over a year from now. Check the date."
  })
}

test "a call is overdue once its time has passed, and soon for the 168 hours before" {
  now = Moment.epoch() + 10_000h
  expect [-1ms, 0s, 168h, 168h + 1ms].map(ahead => timing_of(now + ahead, now))
    == [:overdue, :soon, :soon, :later]
}
