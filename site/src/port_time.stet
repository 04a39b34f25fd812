// Every time is typed and shown by the port's clocks, whatever the device's are set to. So read a
// field as a LocalTime, and never as a Moment, which would go by the device's zone.
import locale
import zone
import zone { LocalTime, Zone }
import ../../src/port_zone { PortZone }
import ../../src/times { Noticed }

data Clocks { name: Text, rules: Zone }

// A layout can't pass what it has fetched to its screens, so the port's one zone is kept here.
var port_clocks: Clocks? = none

// The rest of this file only works inside this view, which the layout puts around every signed-in
// screen. Its task runs before it's drawn.
pub view InPortZone(sent: PortZone, children: view()) {
  task set_clocks {
    restart on sent

    rules = zone.parse_tzif(sent.tzif) else panic("the server has it from tzdata")
    @port_clocks = Clocks { name: sent.name, rules }
  }

  children()
}

live clocks = @port_clocks else panic("only a screen inside InPortZone has times")

// ## Typing a time
// One that the clocks skip as they go forward is read as if they hadn't changed yet.

pub fn hint() -> Text {
  "Times are in the port's zone, {@clocks.name.replace("_", " ")}."
}

// In the hour that the clocks repeat, the server chooses, since it knows which moments have come.
pub fn noticed(typed: LocalTime?) -> Noticed {
  match @clocks.rules.to_moment(typed else return :just_now) {
    :unique(at) | :skipped(_, at) => :at(at)
    :ambiguous(first, second) => :either(first, second)
  }
}

// In that hour a survey gets the earlier moment, which closes fewer reports, and so does a call.
pub fn earliest(typed: LocalTime) -> Moment {
  match @clocks.rules.to_moment(typed) {
    :unique(at) | :skipped(_, at) | :ambiguous(at, _) => at
  }
}

// What a field shows for this moment, to the minute.
pub fn as_typed(at: Moment) -> LocalTime {
  @clocks.rules.to_local(at - 1ms * at.ms().floor_mod(60_000))
}

// ## Showing a time

pub fn date(at: Moment) -> Text { locale.date(@clocks.rules.to_local(at).date) }

// Every device knows UTC, so this shows the moment at which UTC reads as the port's clocks do.
pub fn date_time(at: Moment) -> Text {
  locale.date_time(at + 1s * @clocks.rules.offset_at(at).seconds, zone: "UTC")
}

// widgets/relative_time would give this a title in the device's zone.
pub view TimeAgo(at: Moment) {
  var now = Clock.now()

  task keep_up {
    loop {
      await sleep(1m)
      @now = Clock.now()
    }
  }

  // It has happened, even if the device's clock is behind.
  <time datetime="{at}" title={date_time(at)}>{locale.relative_time(at, max(at, @now))}</time>
}
