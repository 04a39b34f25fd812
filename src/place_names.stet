// The names of stretches and berths. People know a place by its name, so passing that on to another
// is as good as moving the place, and could raise its depth.
import calls
import ./access
import ./spelling
import ./state { PlaceKind, State, place_key }

// Call this before saving a place that's new or may have been renamed. It fails if the name isn't
// plainly spelled, or isn't this person's to give.
pub fn give(edit db: State, rank: Int, kind: PlaceKind, id: Str, name: Str) {
  old_name = db.place_name(kind, id)
  if old_name == name { return }
  if spelling.place_refusal(name) is some(why) { fail calls.invalid(why, field: "name") }
  if old_name is some(was) and place_key(was) == place_key(name) { return }
  if db.last_called(kind, name) is some(holder_id) and holder_id != id {
    if db.place_name(kind, holder_id) is some(holder) and place_key(holder) == place_key(name) {
      fail calls.invalid("There's already a {kind.name} called {holder}.", field: "name")
    }

    access.permit(rank, :pass_on_name)
  }

  // The old name isn't on record yet if it was given before there was such a table.
  if old_name is some(was) { db.name_holders.put(kind.key(was), id) }
  db.name_holders.put(kind.key(name), id)
}
