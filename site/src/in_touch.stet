// Keeps the page's Contact up to date, by reading the device's clocks and by asking the server
// where the port stands. Every Clear depends on that, through `is_confirmed`.
import tab
import ../../src/port
import ../../src/ships
import ./contact { Answer, Contact, Occasion, tick }

var known = Contact(Clock.now(), Clock.monotonic())
live oldest_confirmed = @known.oldest_confirmed()
live has_date_jumped = @known.has_date_jumped

// Whether figures from this revision of the port have been right within the last two minutes.
pub fn is_confirmed(revision: Size) -> Bool {
  @oldest_confirmed is some(oldest) and oldest <= revision
}

fn read_clocks(occasion: Occasion) { @known.advance(Clock.now(), Clock.monotonic(), occasion) }

task keep_time {
  restart on tab.visible

  read_clocks(:shown_or_hidden)
  loop {
    await sleep(tick)
    read_clocks(:tick)
  }
}

// The layout of the signed-in screens has one of these. Without it nothing would be confirmed, and
// no ship would be Clear for longer than two minutes.
pub helper keep_in_touch() {
  // A hidden page follows no changes, so it doesn't ask either.
  task ask {
    run while tab.visible and not Server.session_ended
    restart on tab.online, @has_date_jumped

    loop {
      read_clocks(:asking)
      asked = @known.elapsed
      answer = some(Answer { revision: await Server.port.revision(), asked }) catch _ { none }
      if answer is some(heard) { @known.hear(heard) }
      await sleep(if answer is none { 2s } else { 10s })
    }
  }

  // A screen that shows these shares their results.
  live chart = Server.port.chart()
  live expected = Server.ships.expected()

  live is_behind = @oldest_confirmed is none
    or @chart is some(shown) and not is_confirmed(shown.revision)
    or @expected is some(calls) and not is_confirmed(calls.revision)

  // If the clock has only been put right, the server's answer comes before the next tick.
  pub live should_warn = @is_behind and not @has_date_jumped
}
