test "each neighbor is one step away, and no two are the same" {
  neighbors = Direction.all.map(direction => center.step(direction))
  expect neighbors.all(point => squared_distance(center, point) == 1)
  expect Set.of(neighbors).size == 6
}

// A hexagon's side is as long as its arm, and the side fold meets the middle of that side.
test "the wedge is a twelfth of a hexagon" {
  tip = Point { main: 200, side: 0 }
  valley = Point { main: 0, side: 100 }
  expect tip.is_on_edge() and valley.is_on_edge()
  expect squared_distance(tip, valley) == 100 * 100
  expect squared_distance(center, valley) == 200 * 200 - 100 * 100
  expect not Point { main: 1, side: 100 }.is_in_wedge()
  expect not Point { main: 5, side: 5 }.is_on_edge()
}
