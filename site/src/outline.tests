import math { pi }
import ./cutout { Cutout, Tool }
import ./samples { Scribble, disc, hub_with, point, scribbled }
import ./vector { vector }
import ./wedge { Width }

fn loops_of(wedge: Wedge) -> List<Loop> { trace_loops(wedge.paper(), wedge) }

test "the hub is traced as a twelfth of a disc, right up to both folds" {
  [hub] = loops_of(hub_with([])) else panic("there should be one loop")
  expect area(hub).is_near(pi * 400.0 / 12.0, 1.0)
  expect hub.size < 12
}

test "a ring has a loop outside and a loop inside" {
  var wedge = hub_with([disc(point(50, 22), 14.0)])
  wedge.cut(disc(point(50, 22), 6.0))
  [_, outer, inner] = loops_of(wedge) else panic("there should be three loops")
  expect area(outer).is_near(pi * 196.0, 8.0) and area(inner).is_near(-pi * 36.0, 4.0)
  expect outer.all(corner => (corner - Vector.of(point(50, 22))).length().is_near(14.0, 0.1))
}

test "a cutout is drawn as one piece, and for scissors with no hole" (
  scribbles: [Scribble; 10],
  width: Width,
  tool: Tool,
) {
  set_time_limit(120s)

  // cutout.tests says when a design may be refused.
  cutout = Cutout.of(scribbled(scribbles), width, tool) else return
  loops = trace_loops(cutout.paper, cutout.wedge)
  expect loops.count(corners => area(corners) >= 0.0) == 1
  if tool == :scissors { expect loops.size == 1 }
}

test "a loop's cuts leave out just the stretches along the folds" {
  (hub, notch, tip) = (vector(10.0, 0.0), vector(12.0, 2.0), vector(14.0, 0.0))
  (end, rib) = (vector(20.0, 0.0), side_fold * 20.0)
  expect cuts([vector(0.0, 0.0), hub, notch, tip, end, rib]) == [[hub, notch, tip], [end, rib]]

  hole = [vector(50.0, 5.0), vector(50.0, 9.0), vector(54.0, 5.0)]
  expect cuts(hole) == [hole + hole[..1]]
}
