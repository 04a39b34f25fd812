// The times that people enter for what they saw or measured.
import calls

// The clock that someone reads a time from may be a little fast.
pub const clock_tolerance = 5m

// When a pilot says that they noticed something. In the hour that the clocks repeat as they go
// back, what they've typed could be either of two moments.
pub type Noticed = just_now | at(Moment) | either(Moment, Moment)

// The latest moment that they could have meant, since a survey closes whatever is dated before it.
pub fn Noticed.latest(self, now: Moment) -> Moment {
  claim match self {
    :just_now => result == now
    :at(given) => result == given
    :either(one, other) => (result == one or result == other)
      and (one > now + 5m or one <= result <= now + 5m)
      and (other > now + 5m or other <= result <= now + 5m)
  }

  match self {
    :just_now => now
    :at(given) => given
    :either(one, other) => {
      later = max(one, other)
      if later <= now + clock_tolerance { later } else { min(one, other) }
    }
  }
}

const year = 365 * 24h

// A time that's over a year old is far more likely to be a mistyped year than news.
pub fn check_is_recent(at: Moment, now: Moment, field: Str) {
  claim succeeds == (now - year <= at and at <= now)

  if at > now {
    fail calls.invalid("That time hasn't come yet.", field: field)
  }

  if at < now - year {
    fail calls.invalid("That's over a year ago. Check the date.", field: field)
  }
}

pub fn check_is_within_a_year(at: Moment, now: Moment, field: Str) {
  claim succeeds == (now - year <= at and at <= now + year)

  if at < now - year or at > now + year {
    fail calls.invalid("That's over a year from now. Check the date.", field: field)
  }
}
