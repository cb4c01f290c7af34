test "the sheet is folded in half, in thirds and in half again" {
  inside = Layer.all.map(layer => layer.place(Point { main: 17, side: 5 }))
  in_sight = List.filled_by(5, count => inside.count(point => is_in_sight(point, count)))
  expect in_sight == [12, 6, 4, 2, 1]

  // No flap sticks out past the folded edges, so the packet is as wide as what's in sight.
  places = List.filled_by(5, count => Set.of(inside.map(point => folded(point, count))).size)
  expect places == in_sight
}
