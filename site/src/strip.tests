import ./samples { point }
import ./vector { Vector }

test "a strip reaches a point beside its line, or round either end" {
  line = Gap { from: point(20, 0), to: point(30, 0) }
  expect [point(20, 0), point(25, 0), point(30, 0)].all(it => width_to_cover(line, it) == 0)
  expect width_to_cover(line, point(17, 0)) == 600 and width_to_cover(line, point(31, 0)) == 200

  // Two rows are √3 steps.
  expect width_to_cover(line, point(22, 2)) == 347
  expect width_to_cover(line, point(0, 100)) == widest
}

type Near = Int where 0 <= it <= 12

test "a strip's width agrees with plain geometry" (places: [(Near, Near); 3]) {
  points = places.map(((main, side)) => point(main, side))
  steps = Vector.of(points[2]).distance_to_segment(Vector.of(points[0]), Vector.of(points[1]))
  width = width_to_cover(Gap { from: points[0], to: points[1] }, points[2])
  expect -1e-6 < F64(width) - min(200.0 * steps, 2000.0) < 1.0 + 1e-6
}
