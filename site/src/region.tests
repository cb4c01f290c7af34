test "a region has the points of the wedge that pass its test" {
  expect Region.of(_ => true).points().size == 101 * 101
  expect Region.of(point => point.main + point.side == 1).points()
    == [Point { main: 1, side: 0 }, Point { main: 0, side: 1 }]
}

test "a row that's missing parts a region, and one point in that row joins it" {
  far = Point { main: 3, side: 60 }

  parted = Region.of(point => point.side != 10).joined_to(:center)
  expect parted.has(Point { main: 150, side: 9 }) and not parted.has(far)

  joined = Region.of(point => point.side != 10 or point.main == 100).joined_to(:center)
  expect joined.has(far)
}
