// Reads the chart from the saved rows.
import server/backend { User }
import ../share/chart { Chart, Stretch }
import ./state { State }

export query chart(_user: User, db: State) -> Chart {
  Chart { stretches: db.stretches.all().map(row => charted(row.key(), row.value())) }
}

fn charted(id: Str, saved: state.Stretch) -> Stretch {
  Stretch { id, name: saved.name, parent_id: saved.parent_id, listed: saved.listed }
}
