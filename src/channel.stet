// The survey office's upkeep of the tree of stretches.
import calls { Edit, Seen }
import server/backend { Tx }
import ../share/chart { PlaceName }
import ../share/depths { Depth }
import ../share/lowerings { Lowering }
import ./access
import ./log
import ./place_names
import ./port
import ./state { State, Stretch }

pub data StretchDetails { name: PlaceName, parent_id: Text?, listed: Depth }

fn StretchDetails.new(saved: Stretch) -> StretchDetails {
  StretchDetails { name: saved.name, parent_id: saved.parent_id, listed: saved.listed }
}

// Anyone can call an export with any id, and a screen may show a stretch that has since gone.
pub fn stretch(db: State, id: Str) -> Stretch {
  db.stretches.get(id) else fail calls.not_found("That stretch isn't in the channel any more.")
}

// Returns the new stretch's id. With no `parent_id`, it starts at the sea.
export mutation add_stretch(
  edit db: State,
  edit tx: Tx,
  parent_id: Text?,
  name: PlaceName,
  listed: Depth,
) -> Text {
  access.permit(tx.role, :keep_channel)
  if parent_id is some(parent) { _ = stretch(db, parent) }
  id = tx.new_id()
  place_names.give(edit db, tx.role, :stretch, id, name)
  db.stretches.insert(id, Stretch { name, parent_id, listed })
  log.record(edit db, edit tx, :channel, id, "added {name}, listed at {listed} m")
  id
}

export mutation update(
  edit db: State,
  edit tx: Tx,
  id: Text,
  change: Edit<StretchDetails>,
) -> StretchDetails {
  access.permit(tx.role, :keep_channel)
  saved = stretch(db, id)
  details = change.over(StretchDetails(saved))
  StretchDetails { name, parent_id, listed } = details
  place_names.give(edit db, tx.role, :stretch, id, name)
  if listed > saved.listed {
    fail calls.invalid("A listed depth can only be raised by entering a survey.", field: "listed")
  }

  if parent_id != saved.parent_id {
    access.permit(tx.role, :reroute)
    if parent_id is some(parent) { check_makes_no_circle(db, id, parent) }
  }

  var changed = Stretch { ..saved, name, parent_id, listed }
  if listed < saved.listed {
    changed.lowerings.push(Lowering { at: tx.now, depth: listed })
  }

  db.stretches.put(id, changed)
  for text in changes_in_words(db, saved, details) {
    log.record(edit db, edit tx, :channel, id, text)
  }

  details
}

fn changes_in_words(db: State, was: Stretch, now: StretchDetails) -> List<Text> {
  var changes = List<Text>()
  if now.name != was.name { changes.push("renamed {was.name} to {now.name}") }
  if now.listed != was.listed {
    changes.push("lowered {now.name} from {was.listed} m to {now.listed} m")
  }

  if now.parent_id != was.parent_id {
    parent = db.stretches.get(now.parent_id else "")
    changes.push("made {now.name} lead on from {parent?.name else "the open sea"}")
  }

  changes
}

export mutation remove(edit db: State, edit tx: Tx, id: Text, seen: Seen<StretchDetails>) {
  access.permit(tx.role, :reroute)
  saved = stretch(db, id)
  seen.check_unchanged(StretchDetails(saved))
  if db.leads_anywhere(id) {
    fail calls.invalid("Move or remove the stretches and berths beyond it first.")
  }

  if db.is_in_doubt(id) {
    fail calls.invalid("It has open reports, which a survey has to close first.")
  }

  db.stretches.remove(id)
  log.record(edit db, edit tx, :channel, id, "removed {saved.name}")
}

fn check_makes_no_circle(db: State, id: Str, parent_id: Str) {
  _ = stretch(db, parent_id)
  if port.route_to(db, parent_id).any(it => it.id == id) {
    message = "A stretch can't lead on from itself, or from one that lies beyond it."
    fail calls.invalid(message, field: "parent_id")
  }
}
