// The survey office's upkeep of the berths.
import calls { Edit, Seen }
import server/backend { Tx }
import ../share/chart { PlaceName }
import ./access
import ./channel
import ./log
import ./place_names
import ./state { Berth, State }

pub data BerthDetails { name: PlaceName, stretch_id: Text }

fn details_of(db: State, id: Str) -> BerthDetails {
  saved = db.berths.get(id) else fail calls.not_found("That berth isn't in the port any more.")
  BerthDetails { name: saved.name, stretch_id: saved.stretch_id }
}

// Returns the new berth's id.
export mutation add(edit db: State, edit tx: Tx, stretch_id: Text, name: PlaceName) -> Text {
  access.permit(tx.role, :keep_channel)
  stretch = channel.stretch(db, stretch_id)
  id = tx.new_id()
  place_names.give(edit db, tx.role, :berth, id, name)
  db.berths.insert(id, Berth { name, stretch_id })
  log.record(edit db, edit tx, :channel, stretch_id, "added the berth {name} on {stretch.name}")
  id
}

export mutation update(
  edit db: State,
  edit tx: Tx,
  id: Text,
  change: Edit<BerthDetails>,
) -> BerthDetails {
  access.permit(tx.role, :keep_channel)
  saved = details_of(db, id)
  details = change.over(saved)
  BerthDetails { name, stretch_id } = details
  if name != saved.name {
    place_names.give(edit db, tx.role, :berth, id, name)
    log.record(edit db, edit tx, :channel, stretch_id, "renamed the berth {saved.name} to {name}")
  }

  if stretch_id != saved.stretch_id {
    access.permit(tx.role, :reroute)
    stretch = channel.stretch(db, stretch_id)
    log.record(edit db, edit tx, :channel, stretch_id, "moved the berth {name} to {stretch.name}")
  }

  db.berths.put(id, Berth { name, stretch_id })
  details
}

export mutation remove(edit db: State, edit tx: Tx, id: Text, seen: Seen<BerthDetails>) {
  access.permit(tx.role, :reroute)
  saved = details_of(db, id)
  seen.check_unchanged(saved)
  if db.expects_a_ship(id) {
    fail calls.invalid(
      "A ship is expected at this berth. Its call has to be moved, cancelled or marked arrived first."
    )
  }

  db.berths.remove(id)
  log.record(edit db, edit tx, :channel, saved.stretch_id, "removed the berth {saved.name}")
}
