// The survey office's upkeep of the berths.
import calls
import unicode
import server/backend { Tx }
import ./access
import ./channel
import ./state { Berth, PlaceName, State }

// Returns the new berth's id.
export mutation add(edit db: State, edit tx: Tx, stretch_id: Text, name: PlaceName) -> Text {
  access.permit(tx.role, :keep_channel)
  _ = channel.stretch(db, stretch_id)
  id = tx.new_id()
  check_name_is_free(db, id, name)
  db.berths.insert(id, Berth { name, stretch_id })
  id
}

fn check_name_is_free(db: State, id: Str, name: Str) {
  (holder_id, holder) = db.berths.find(it => it.name, unicode.name_key(name)) else return
  if holder_id != id {
    fail calls.invalid("There's already a berth called {holder.name}.", field: "name")
  }
}
