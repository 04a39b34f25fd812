// Every time is typed and shown by the port's clocks, whatever the device's are set to. So read a
// field as a LocalTime, and never as a Moment, which would go by the device's zone.
import locale
import zone
import zone { LocalTime, Zone }
import ../../src/port_zone { PortZone }
import ../../src/times { Noticed }

pub type Clocks { name: Text, rules: Zone }

pub fn Clocks.new(sent: PortZone) -> Clocks {
  rules = zone.parse_tzif(sent.tzif) else panic("the server has it from tzdata")
  Clocks { name: sent.name, rules }
}

// ## Typing a time
// One that the clocks skip as they go forward is read as if they hadn't changed yet.

pub fn Clocks.hint(self) -> Text { "Times are in the port's zone, {@name.replace("_", " ")}." }

// In the hour that the clocks repeat, the server chooses, since it knows which moments have come.
pub fn Clocks.noticed(self, typed: LocalTime?) -> Noticed {
  match @rules.to_moment(typed else return :just_now) {
    :unique(at) | :skipped(_, at) => :at(at)
    :ambiguous(first, second) => :either(first, second)
  }
}

// In that hour a survey gets the earlier moment, which closes fewer reports, and so does a call.
pub fn Clocks.earliest(self, typed: LocalTime) -> Moment {
  match @rules.to_moment(typed) {
    :unique(at) | :skipped(_, at) | :ambiguous(at, _) => at
  }
}

// What a field shows for this moment, to the minute.
pub fn Clocks.as_typed(self, at: Moment) -> LocalTime {
  @rules.to_local(at - 1ms * at.ms().floor_mod(60_000))
}

// ## Showing a time

pub fn Clocks.date(self, at: Moment) -> Text { locale.date(@rules.to_local(at).date) }

// Every device knows UTC, so this shows the moment at which UTC reads as the port's clocks do.
pub fn Clocks.date_time(self, at: Moment) -> Text {
  locale.date_time(at + 1s * @rules.offset_at(at).seconds, zone: "UTC")
}

// widgets/relative_time would give this a title in the device's zone.
pub view TimeAgo(at: Moment, clocks: Clocks) {
  var now = Clock.now()

  task keep_up {
    loop {
      await sleep(1m)
      @now = Clock.now()
    }
  }

  // It has happened, even if the device's clock is behind.
  <time datetime="{at}" title={clocks.date_time(at)}>
    {locale.relative_time(at, max(at, @now))}
  </time>
}
