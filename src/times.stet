// The times that people enter for what they saw or measured.
import calls

// The clock that someone reads a time from may be a little fast.
pub const clock_tolerance = 5m

const year = 365 * 24h

// A time that's over a year old is far more likely to be a mistyped year than news.
pub fn check_is_recent(at: Moment, now: Moment, field: Str) {
  claim succeeds == (now - year <= at and at <= now)

  if at > now {
    fail calls.invalid("That time hasn't come yet.", field: field)
  }

  if at < now - year {
    fail calls.invalid("That's over a year ago. Check the date.", field: field)
  }
}
