import ./vector { vector }

fn on_main_fold(main: Int) -> Point { Point { main, side: 0 } }

test "a line's depth falls off from its middle" {
  var wedge = Wedge()
  wedge.add(:line(vector(20.0, 0.0), vector(40.0, 0.0), 6.0))
  expect [30, 41, 43, 45, 90].map(main => wedge.depth(on_main_fold(main)))
    == [300, 200, 0, -200, -400]
  expect wedge.depth(Point { main: 30, side: 1 }) == 213
}

// The first and last points of the main fold that aren't in the region, short of the 100th.
fn missing_stretch(region: Region) -> (Int, Int) {
  missing = region.rest().points().filter(point => point.side == 0 and point.main < 100)
  (missing[0].main, missing[missing.size - 1].main)
}

test "a cut leaves paper round it, which is firm only where there's room" {
  var wedge = Wedge()
  wedge.add(:line(vector(0.0, 0.0), vector(100.0, 0.0), 40.0))
  wedge.cut(:polygon([
    vector(50.5, -9.0), vector(59.5, -9.0), vector(59.5, 9.0), vector(50.5, 9.0),
  ]))
  expect missing_stretch(wedge.paper()) == (51, 59)
  expect missing_stretch(wedge.firm(400)) == (49, 61)
}

test "the center can't be cut away" {
  var wedge = Wedge()
  wedge.cut(:line(vector(0.0, 0.0), vector(9.0, 0.0), 9.0))
  expect wedge.paper().points() == [center]
}
