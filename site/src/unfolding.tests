test "the twelve layers cover the whole hexagon" {
  wedge = Region.of(_ => true).points()
  var sheet = Set<Point>()
  for layer in Layer.all {
    for point in wedge { sheet.add(layer.place(point)) }
  }

  // A hexagon of 200 rings has 6, 12, … 1,200 points round its center.
  expect sheet.size == 1 + 6 * (200 * 201 / 2)
}

test "a layer keeps each point as far from the center as it was" (layer: Layer) {
  point = Point { main: 17, side: 5 }
  expect squared_distance(center, layer.place(point)) == squared_distance(center, point)
}

test "layers that follow each other are hinged along a fold" {
  on_side_fold = Point { main: 0, side: 7 }
  on_main_fold = Point { main: 7, side: 0 }
  for i, layer in Layer.all {
    hinge = if layer.is_mirrored { on_main_fold } else { on_side_fold }
    expect layer.place(hinge) == Layer.all[(i + 1) % 12].place(hinge)
  }
}
