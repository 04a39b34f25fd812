// Arranges the channel on a grid, with the sea on the left. Each berth and each dead end has a row
// to itself, and a stretch lies midway between the first and last things that it leads to. So
// nothing crosses or overlaps.
import ../../share/chart { Berth, Chart, Stretch }

// `column` counts the stretches between this one and the sea.
pub data PlacedStretch { stretch: Stretch, column: Int, row: F64 }

pub data PlacedBerth { berth: Berth, row: F64 }

pub data Grid {
  stretches: Map<Text, PlacedStretch> = Map(),  // by id
  berths: List<PlacedBerth> = [],
  rows: Int = 0,
  columns: Int = 0,
}

pub fn arrange(chart: Chart) -> Grid {
  var grid = Grid {}
  for stretch in chart.stretches {
    if stretch.parent_id is none { _ = grid.place(chart, stretch, 0) }
  }

  grid
}

// Places a stretch and all that lies beyond it, and returns its row.
fn Grid.place(edit self, chart: Chart, stretch: Stretch, column: Int) -> F64 {
  var exits = List<F64>()
  for berth in chart.berths.filter(it => it.stretch_id() == stretch.id) {
    row = @take_row()
    @berths.push(PlacedBerth { berth, row })
    exits.push(row)
  }

  for next in chart.stretches.filter(it => it.parent_id == stretch.id) {
    exits.push(@place(chart, next, column + 1))
  }

  row = if exits.is_empty() { @take_row() } else { (exits[0] + exits[exits.size - 1]) / 2.0 }
  @stretches[stretch.id] = PlacedStretch { stretch, column, row }
  @columns = max(@columns, column + 1)
  row
}

fn Grid.take_row(edit self) -> F64 {
  @rows += 1
  F64(@rows - 1)
}
