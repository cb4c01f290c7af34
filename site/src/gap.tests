type Near = Int where 0 <= it <= 30
type Radius = Int where 0 <= it <= 6

fn disc(main: Int, side: Int, radius: Int) -> Region {
  Region.of(point => squared_distance(point, Point { main, side }) <= radius * radius)
}

test "the gap between two discs in a row lies along that row" {
  expect narrowest(disc(20, 10, 3), disc(40, 10, 5))
    == Gap { from: Point { main: 23, side: 10 }, to: Point { main: 35, side: 10 } }
}

test "of two gaps that are as short, the lower is taken unless a high one is preferred" {
  here = Region.of(point => point is Point { main: 20, side: 4 | 12 })
  there = Region.of(point => point is Point { main: 25, side: 4 | 12 })
  expect narrowest(here, there)?.to.side == 4
  expect narrowest(here, there, prefers_high: true)?.to.side == 12
}

test "there's no gap to an empty region" {
  expect narrowest(disc(20, 10, 3), Region.of(_ => false)) is none
}

test "no pair of points is nearer than the gap" (main: Near, side: Near, radius: Radius) {
  here = disc(8, 8, 5)
  other = disc(main, side, radius)
  there = Region.of(point => other.has(point) and not here.has(point))
  ends = there.points()
  lengths = here.points().flat_map(from => ends.map(to => squared_distance(from, to)))
  expect narrowest(here, there).map(gap => gap.squared_length()) == lengths.min()
}
