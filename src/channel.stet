// The survey office's upkeep of the tree of stretches.
import calls
import unicode
import server/backend { Tx }
import ../share/depths { Depth }
import ./access
import ./state { PlaceName, State, Stretch }

// Anyone can call an export with any id, and a screen may show a stretch that has since gone.
pub fn stretch(db: State, id: Str) -> Stretch {
  db.stretches.get(id) else fail calls.not_found("That stretch isn't in the channel any more.")
}

// Returns the new stretch's id. With no `parent_id`, it starts at the sea.
export mutation add_stretch(
  edit db: State,
  edit tx: Tx,
  parent_id: Text?,
  name: PlaceName,
  listed: Depth,
) -> Text {
  access.permit(tx.role, :keep_channel)
  if parent_id is some(parent) { _ = stretch(db, parent) }
  id = tx.new_id()
  check_name_is_free(db, id, name)
  db.stretches.insert(id, Stretch { name, parent_id, listed })
  id
}

fn check_name_is_free(db: State, id: Str, name: Str) {
  (holder_id, holder) = db.stretches.find(it => it.name, unicode.name_key(name)) else return
  if holder_id != id {
    fail calls.invalid("There's already a stretch called {holder.name}.", field: "name")
  }
}
