// Keeps asking the server where the port stands, and warns when that no longer confirms what the
// page has.
import tab
import ../../src/port
import ../../src/ships
import ./contact { Answer, Contact, tick }
import ./port_time { Clocks }

var known = Contact(Clock.now(), Clock.monotonic())
var has_date_jumped = false
live oldest_confirmed = @known.oldest_confirmed()

// Whether figures from this revision of the port have been right within the last two minutes.
pub fn is_confirmed(revision: Size) -> Bool {
  @oldest_confirmed is some(oldest) and oldest <= revision
}

fn read_clocks() -> Bool { @known.advance(Clock.now(), Clock.monotonic()) }

task keep_time {
  restart on tab.visible

  _ = read_clocks()
  @has_date_jumped = false
  loop {
    await sleep(tick)
    @has_date_jumped = read_clocks()
  }
}

// `last_heard` is by the server's clock, since the device's may be wrong.
pub view OutOfDateWarning(last_heard: Moment, clocks: Clocks) {
  // A screen that shows these shares their results.
  live chart = Server.port.chart()
  live expected = Server.ships.expected()
  live is_behind = @oldest_confirmed is none
    or @chart is some(shown) and not is_confirmed(shown.revision)
    or @expected is some(listed) and not is_confirmed(listed.revision)

  // A hidden page follows no changes, so it doesn't ask either.
  task ask {
    run while tab.visible and not Server.session_ended
    restart on tab.online, @has_date_jumped

    loop {
      if read_clocks() { @has_date_jumped = true }
      asked = @known.elapsed
      answer = some(Answer { revision: await Server.port.revision(), asked }) catch _ { none }
      if answer is some(heard) { @known.hear(heard) }
      await sleep(if answer is none { 2s } else { 10s })
    }
  }

  // If the clock has only been put right, the server's answer comes before the next tick.
  if @is_behind and not @has_date_jumped {
    <p class="alert danger out-of-date" role="alert">
      <span>
        <strong>"These figures may be out of date."</strong>
        " This page last heard from the server on {clocks.date_time(last_heard)}."
      </span>
    </p>
  }
}
