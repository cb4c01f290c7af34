import ./shape
import ./samples { Scribble, disc, hub_with, point, scribbled }
import ./vector { Vector }

// Paper is firm from two steps inside its edge.
const four_steps = 400

test "a design that's in one piece needs no bridge" {
  var wedge = hub_with([disc(point(24, 0), 10.0)])
  expect join_loose_parts(edit wedge, four_steps).is_empty()
}

test "each island is joined to whatever is nearest, even if that's another island" {
  var wedge = hub_with([disc(point(70, 0), 10.0), disc(point(40, 0), 10.0)])
  expect join_loose_parts(edit wedge, four_steps)
    == [Gap { from: point(18, 0), to: point(32, 0) }, Gap { from: point(48, 0), to: point(62, 0) }]

  // Rows 2 and 4 are 1.7 and 3.5 steps from the middle of the first bridge.
  expect wedge.paper().has(point(22, 2)) and not wedge.paper().has(point(19, 4))
}

test "a part that hangs by a thread gets a bridge too" {
  thread: shape.Shape = :line(Vector.of(point(0, 0)), Vector.of(point(40, 0)), 1.0)
  var wedge = hub_with([disc(point(40, 0), 10.0), thread])
  expect wedge.paper().joined_to(:center).has(point(40, 0))
  expect join_loose_parts(edit wedge, four_steps) == [Gap { from: point(18, 0), to: point(32, 0) }]
}

// Whether a point is beside a bridge, and within half the width of its middle line.
fn is_under(bridge: Gap, width: Width, point: Point) -> Bool {
  (length, to_start) = (bridge.squared_length(), squared_distance(point, bridge.from))

  // By the law of cosines, these are twice the distance along the bridge and the square of twice
  // the distance across it, each scaled by its length.
  along = length + to_start - squared_distance(point, bridge.to)
  across = 4 * to_start * length - along * along
  0 <= along <= 2 * length and across * per_step * per_step <= width * width * length
}

test "a point is under a bridge only within its ends and its width" {
  bridge = Gap { from: point(20, 0), to: point(30, 0) }
  expect [point(20, 0), point(30, 0), point(22, 2)].all(it => is_under(bridge, four_steps, it))
  expect not [point(19, 0), point(31, 0), point(21, 3)].any(it => is_under(bridge, four_steps, it))
}

test "any design can be joined, by bridges of the full width" (
  scribbles: [Scribble; 8],
  width: Width,
) {
  set_time_limit(120s)
  var wedge = scribbled(scribbles)
  bridges = join_loose_parts(edit wedge, width)
  cuts = wedge.paper().rest().points()
  expect not bridges.any(bridge => cuts.any(cut => is_under(bridge, width, cut)))
}
