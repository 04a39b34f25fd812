// A scene can't set a page's date apart from its steady clock, so these do.
const noon = Moment.epoch() + 12h
const boot = MonotonicTime.distant_past()

test "time counts while the device sleeps, and after its date is put back" {
  var contact = Contact(noon, boot)
  expect not contact.advance(noon + 119s, boot + 1s) and contact.oldest_confirmed() == 0
  expect not contact.advance(noon - 1h, boot + 2s) and contact.oldest_confirmed() is none
}

test "a date that's put back loses no contact, and one that's put forward says so once" {
  var contact = Contact(noon, boot)
  expect not contact.advance(noon - 1h, boot + 1s) and contact.oldest_confirmed() == 0
  expect contact.advance(noon, boot + 2s) and contact.oldest_confirmed() is none
  expect not contact.advance(noon + 1h, boot + 3s)
}

test "an answer that was held up for two minutes confirms nothing" {
  var contact = Contact(noon, boot)
  asked = contact.elapsed
  _ = contact.advance(noon + 2m, boot + 2m)
  contact.hear(Answer { revision: 7, asked })
  expect contact.oldest_confirmed() is none
}
