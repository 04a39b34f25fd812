// A scene can't set a page's date apart from its steady clock, so these do.
const noon = Moment.epoch() + 12h
const boot = MonotonicTime.distant_past()

// Whether the date has jumped, and what's still confirmed, once the clocks have been read.
fn Contact.after(
  edit self,
  date: Moment,
  since_boot: Duration,
  occasion: Occasion = :tick,
) -> (Bool, Size?) {
  @advance(date, boot + since_boot, occasion)
  (@has_date_jumped, @oldest_confirmed())
}

test "time counts while the device sleeps, and after its date is put back" {
  var contact = Contact(noon, boot)
  expect contact.after(noon + 119s, 1s) == (false, 0)
  expect contact.after(noon - 1h, 2s) == (false, none)
}

test "a date that's put back loses no contact, and one that's put forward says so once" {
  var contact = Contact(noon, boot)
  expect contact.after(noon - 1h, 1s) == (false, 0)
  expect contact.after(noon, 2s) == (true, none)
  expect contact.after(noon + 1h, 3s) == (false, none)
}

test "a jump lasts until the next tick, whichever task notices it" {
  var contact = Contact(noon, boot)
  expect contact.after(noon + 1h, 1s, occasion: each(:tick, :asking)) == (true, none)
  expect contact.after(noon + 1h, 1s, occasion: :asking) == (true, none)
  expect contact.after(noon + 1h, 2s, occasion: each(:tick, :shown_or_hidden)) == (false, none)
}

test "a page that comes back into view takes a jump for sleep" {
  var contact = Contact(noon, boot)
  expect contact.after(noon + 1h, 1s, occasion: :shown_or_hidden) == (false, none)
}

test "an answer that was held up for two minutes confirms nothing" {
  var contact = Contact(noon, boot)
  asked = contact.elapsed
  contact.advance(noon + 2m, boot + 2m, :tick)
  contact.hear(Answer { revision: 7, asked })
  expect contact.oldest_confirmed() is none
}
