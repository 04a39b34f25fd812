// A page that has lost the server, or has been out of view.
import calls { Seen }
import test_server { every_time }
import test_tabs { BrowserTab, css }
import server/scenarios
import server/scenarios { kill, move_clock, start, wait }
import ../share/ship_calls { CallDetails }
import ./main { play, play_in_zone }
import ./reports
import ./test_port { sample_port }

with scenarios, test_tabs

fn warnings(tab: BrowserTab) -> List<Text> { tab.texts(css(".shell > .out-of-date")) }

fn since(time: Str) -> List<Text> {
  ["These figures may be out of date. This page last heard from the server on Mar 1, 2027, {time}."]
}

fn verdicts(tab: BrowserTab) -> List<Text> {
  tab.texts(css(".call :is(h3, .verdict, .why, .figures > div)"))
}

const held_maren: List<Text> = [
  "Maren",
  "Held",
  "Held by Container Basin (12.1 m for now).",
  "Needs 12.5 m",
  "Short by 0.4 m",
]

test "a page that has lost the server stops saying Clear, until it has caught up" {
  set_time_limit(2m)
  play_in_zone("Europe/Berlin", () => {
    port = sample_port()
    _ = (port.add(port.vega()), port.add(port.maren()))
    path: Text = each("/ships", "/berths/{port.vega().berth_id}")
    maren = if path == "/ships" { held_maren } else { List<Text>() }
    tab = port.pilot.open_tab(path)
    wait(330s)
    expect verdicts(tab) == ["Vega", "Clear", "Needs 13.5 m", "To spare 1.1 m"] + maren

    tab.set_network(:offline)
    port.assess("Outer Bar", 12.0)
    wait(100s)
    expect warnings(tab) == []
    tab.click("Dismiss")
    for time in [80s, 2h] {
      wait(time)
      expect verdicts(tab) == ["Vega", "Not known", "Needs 13.5 m"] + maren
      expect warnings(tab) == since("10:05 AM") and tab.count(css(".out-of-date button")) == 0
    }

    always(
      () => not tab.has_text(css("main"), "Clear"),
      () => {
        tab.set_network(:ok)
        wait(5s)
      },
    )

    expect warnings(tab) == []
      and verdicts(tab)[..5]
        == ["Vega", "Held", "Held by Outer Bar (12.0 m for now).", "Needs 13.5 m", "Short by 1.5 m"]
  })
}

test "a page warns while the server is down, and says Clear again once that has restarted" {
  play(() => {
    port = sample_port()
    _ = port.add(port.vega())
    tab = port.pilot.open_tab("/ships")
    kill()
    wait(3m)
    expect warnings(tab) == since("9:00 AM")
      and verdicts(tab) == ["Vega", "Not known", "Needs 13.5 m"]
    start([])
    wait(30s)
    expect warnings(tab) == []
      and verdicts(tab) == ["Vega", "Clear", "Needs 13.5 m", "To spare 1.1 m"]
  })
}

test "a page that's in view and in touch never warns, though its clock is an hour wrong" {
  set_time_limit(2m)
  play(() => {
    port = sample_port()
    _ = port.add(port.vega())
    (error, heard) = each((1h, "12:00 PM"), (-1h, "10:00 AM"))
    move_clock(error)
    tab = port.pilot.open_tab("/ships")

    // One long wait would jump the clock, which a page takes for sleep.
    for _ in 0..1_033 {
      wait(7s)
      expect warnings(tab) == [] and tab.texts(css(".verdict")) == ["Clear"]
    }

    tab.set_network(:offline)
    wait(2m)
    expect warnings(tab) == since(heard)
  })
}

test "a page that comes back into view with no network warns at once" {
  play(() => {
    port = sample_port()
    _ = (port.add(port.vega()), port.add(port.tern()))
    tab = port.pilot.open_tab("/ships")
    tab.hide()
    wait(1h)
    tab.set_network(:offline)
    tab.show()
    expect warnings(tab) == since("9:00 AM")
    expect tab.texts(css(".call :is(.verdict, .figures > div)"))
      == ["Not known", "Needs 13.5 m", "Unconfirmed", "Needs 7.0 m", "To spare 1.5 m"]
  })
}

test "on a phone the warning stays in view, and a half-typed report keeps its words" {
  set_time_limit(2m)
  play(() => {
    port = sample_port()
    (desk, form) = (port.pilot.open_tab("/"), port.pilot.open_tab("/reports/new"))
    form.type("What did you notice?", "Mud off the")
    for tab in [desk, form] {
      tab.resize(390, 700)
      tab.set_network(:offline)
    }

    wait(3m)
    desk.scroll_by(css("h1"), 0.0, 9_000.0)
    box = desk.bounding_box(css(".out-of-date"))
    expect desk.bounding_box(css("h1")).y < -700.0 and 0.0 <= box.y < 100.0
    expect not box.overlaps(desk.bounding_box(css(".shell > header > nav")))
    expect warnings(form) == since("9:00 AM")
      and form.value("What did you notice?") == "Mud off the"
    for tab in [desk, form] { tab.set_network(:ok) }
    wait(5s)
    expect warnings(form) == [] and form.value("What did you notice?") == "Mud off the"
  })
}

test "on a phone, a tall dialog doesn't cover the warning" {
  play(() => {
    tab = sample_port().office.open_tab("/ships")
    tab.resize(360, 640)
    tab.click("New call")
    tab.type("Ship", "Veg")
    tab.set_network(:offline)
    wait(2m)
    dialog = tab.bounding_box(css("dialog"))
    expect not dialog.overlaps(tab.bounding_box(css(".out-of-date")))
      and dialog.y + dialog.height <= 640.0
    expect tab.value("Ship") == "Veg"
  })
}

// ## Whatever happens to a page

type Mishap =
  | go_offline
  | lose_only(Lost)
  | reconnect
  | hide
  | show
  | pass(Wait)
  | follow_link(Link)
  | back
  | change_draft
  | change_depth

table Lost | path: Str {
  changes  | "/_calls/live"
  chart    | "/_calls/port/chart"
  calls    | "/_calls/ships/expected"
}

// These are on each side of the two minutes, and of the five for which Back keeps a screen.
table Wait  | time: Duration {
  moment    | 3s
  minute    | 61s
  too_long  | 121s
  very_long | 6m
}

type Link = ships | berths | log | account

// Each is a mishap, whether the depth then changes, and a wait.
type Steps = List<(Mishap, Bool, Wait)> where it.size <= 8

test "no page shows a ship as Clear that hasn't been for over two minutes" (steps: Steps) {
  set_time_limit(3m)
  var mishaps = List<Mishap>()
  for (mishap, is_changed, how_long) in steps {
    mishaps.push(mishap)
    if is_changed { mishaps.push(:change_depth) }
    mishaps.push(:pass(how_long))
  }

  play(() => check_mishaps(mishaps))
}

// Generated mishaps seldom come in just these orders.
test "neither Back nor a link brings back a Clear that's over two minutes old" {
  set_time_limit(2m)
  (away, change) = (each(Link.berths, Link.account), each(Mishap.change_draft, Mishap.change_depth))
  way = each(Mishap.back, Mishap.follow_link(:ships))
  play(() => check_mishaps([:follow_link(away), change, :pass(:too_long), :go_offline, way]))
}

test "a page that gets only some of its answers doesn't say Clear on the rest" {
  set_time_limit(2m)
  (lost, change) = (each(Lost.all), each(Mishap.change_draft, Mishap.change_depth))
  play(() => check_mishaps([
    :go_offline,
    change,
    :pass(:too_long),
    :lose_only(lost),
    :pass(:moment),
    :pass(:minute),
  ]))
}

// Vega is Clear while her draft is 13.0 m and Outer Bar has 14.6 m. Each change takes one of those
// away, or gives it back.
fn check_mishaps(mishaps: [Mishap]) {
  port = sample_port()
  vega = port.vega()
  (id, tab) = (port.add(vega), port.pilot.open_tab("/ships"))
  var is_laden = false, is_silted = false, is_hidden = false, last_clear = Clock.now()
  for mishap in mishaps {
    was_clear = not is_laden and not is_silted
    match mishap {
      :go_offline => tab.set_network(:offline)
      :lose_only(lost) => tab.set_network(:lost_reply(every_time), only: lost.path, optional: true)
      :reconnect => tab.set_network(:ok)
      :hide => {
        tab.hide()
        is_hidden = true
      }
      :show => {
        tab.show()
        is_hidden = false
      }
      :pass(how_long) => wait(how_long.time)
      :follow_link(link) => if not is_hidden {
        tab.click(css(".shell > header [href='/{link.name}']"))
      }
      :back => if not is_hidden and tab.address() != "/ships" { tab.back() }
      :change_draft => {
        is_laden = not is_laden
        port.change(id, CallDetails { ..vega, draft: if is_laden { 14.4 } else { 13.0 } })
      }
      :change_depth => {
        is_silted = not is_silted
        seen = Seen.of(port.reports_on("Outer Bar")[0].assessment)
        port.surveyor.send(Server.reports.assess(seen, if is_silted { 12.0 } else { 14.6 }))
      }
    }

    if was_clear or not is_laden and not is_silted { last_clear = Clock.now() }
    expect Clock.now() - last_clear <= 2m or not tab.texts(css(".verdict")).has("Clear")
  }

  // It all ends by itself.
  tab.set_network(:ok)
  tab.show()
  wait(1m)
  expect warnings(tab) == [] and not tab.texts(css(".verdict")).has("Not known")
}
