fn stretch(id: Str, parent_id: Text?) -> Stretch {
  Stretch { id, name: "A", parent_id, listed: 9.0 }
}

test "a stretch lies between the things that it leads to, and a dead end gets its own row" {
  (bar, reach) = (stretch("bar", none), stretch("reach", "bar"))
  quay = Berth { id: "quay", name: "Quay", route: [bar, reach], depth: 9.0 }
  stretches: List<Stretch> = [reach, bar, stretch("creek", "bar"), stretch("inlet", none)]
  grid = arrange(Chart { stretches, berths: [quay, Berth { ..quay, id: "pier" }], revision: 0 })
  expect grid.berths.map(it => (it.berth.id, it.row)) == [("quay", 0.0), ("pier", 1.0)]
  expect grid.stretches.values().map(it => (it.stretch.id, it.column, it.row))
    == [("reach", 1, 0.5), ("creek", 1, 2.0), ("bar", 0, 1.25), ("inlet", 0, 3.0)]
  expect (grid.rows, grid.columns) == (4, 2)
}
