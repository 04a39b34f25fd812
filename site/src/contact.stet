// Which of the port's revisions the server has confirmed in the last two minutes. An answer alone
// confirms no figures, since a page fetches each of them separately, and some may not have come.

// The page looks at its clocks this often.
pub const tick = 1s

// The port was at `revision` at some time after `asked`, which is a Contact's `elapsed`. So an
// answer that's slow to arrive is already that old.
pub data Answer { revision: Size, asked: Duration }

// A device's date may be set to anything, and its steady clock may stop while it sleeps. So
// `elapsed` goes up by whichever has moved further since they were last read.
//
// `has_date_jumped` says that contact has just been lost by the date alone. The device has then
// either slept or had its clock put right, and can't tell which until the server answers.
pub type Contact {
  date: Moment,
  steady: MonotonicTime,
  pub readonly elapsed: Duration,
  answers: List<Answer>,
  pub readonly has_date_jumped: Bool = false,
}

// Why the page is reading its clocks.
pub type Occasion = tick | asking | shown_or_hidden

// All that a page shows was fetched after it started.
pub fn Contact.new(date: Moment, steady: MonotonicTime) -> Contact {
  Contact { date, steady, elapsed: 0s, answers: [Answer { revision: 0, asked: 0s }] }
}

pub fn Contact.advance(edit self, date: Moment, steady: MonotonicTime, occasion: Occasion) {
  claim @elapsed >= old @elapsed + (date - old @date)
  claim @elapsed >= old @elapsed + (steady - old @steady)
  claim @date == date and @steady == steady
  claim every answer in @answers { (old @answers).has(answer) }

  by_steady = @elapsed + (steady - @steady)
  was_in_touch = @answers.any(it => is_recent(it, by_steady))
  elapsed = max(by_steady, @elapsed + (date - @date))
  answers = @answers.filter(it => is_recent(it, elapsed))
  is_jump = was_in_touch and answers.is_empty()
  has_date_jumped = match occasion {
    :tick => is_jump  // So a jump lasts until the next tick at most.
    :asking => is_jump or @has_date_jumped
    :shown_or_hidden => false  // A page that has been out of view has most likely slept.
  }

  self = Contact { date, steady, elapsed, answers, has_date_jumped }
}

pub fn Contact.hear(edit self, answer: Answer) { @answers.push(answer) }

// Figures from this revision, or any later one, have been right within the last two minutes.
pub fn Contact.oldest_confirmed(self) -> Size? {
  claim if result is some(revision) {
    any it in @answers { it.revision == revision and @elapsed + tick - it.asked <= 2m }
  }

  claim every it in @answers {
    if @elapsed + tick - it.asked <= 2m { result is some(revision) and revision <= it.revision }
  }

  @answers.filter(it => is_recent(it, @elapsed)).map(it => it.revision).min()
}

// It has to last until the next tick.
fn is_recent(answer: Answer, elapsed: Duration) -> Bool { elapsed + tick - answer.asked <= 2m }
