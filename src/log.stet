// The record of who changed what. Each line is saved as words, so that it still reads as it did
// after a stretch has been renamed or removed.
import server/backend { Tx, User }
import ./account
import ./state { LogEntry, State }

pub type Topic = state.Topic

pub data Line {
  key id: Text,
  at: Moment,
  person: Text,
  topic: Topic,
  text: Text,
  observed_at: Moment?,
}

// `next` is what to pass as `before` for the following page, if there is one.
pub data LogPage { lines: List<Line>, next: Text? }

const page_size = 50

// `text` goes on from the person's name, as in "added the berth Ore Quay".
pub fn record(
  edit db: State,
  edit tx: Tx,
  topic: Topic,
  stretch_id: Text?,
  text: Str,
  observed_at: Moment? = none,
  left_stretch_id: Text? = none,
) {
  entry = LogEntry {
    at: tx.now,
    user_id: tx.user_id,
    topic,
    stretch_id,
    text,
    observed_at,
    left_stretch_id,
  }

  db.log.insert(tx.new_id(), entry)
}

// Gives the newest lines first, for one stretch or for the whole port.
export query lines(_user: User, db: State, stretch_id: Text?, before: Text?) -> LogPage {
  cursor = before else ""
  page = if stretch_id is some(wanted) {
    db.log
      .all_with_key(it => it.stretch, wanted)
      .reversed()
      .page(cursor, page_size, (id, entry) => line(db, id, entry))
  } else {
    db.log.all().reversed().page(cursor, page_size, (id, entry) => line(db, id, entry))
  }

  LogPage { lines: page.items, next: page.next }
}

fn line(db: State, id: Str, entry: LogEntry) -> Line {
  LogEntry { at, user_id, topic, text, observed_at, .. } = entry
  Line { id, at, person: account.name_of(db, user_id), topic, text, observed_at }
}
