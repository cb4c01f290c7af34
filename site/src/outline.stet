// Traces the edges of a region as smooth lines. The region alone decides what's joined to what,
// since an edge always passes between a point that's in it and one that isn't. The wedge's depths
// only say how far between.
import ./lattice { Direction, Point }
import ./region { Region }
import ./vector { Vector, main_fold, side_fold }
import ./wedge { Wedge }

// A corner is dropped if that moves the edge by less than this many steps.
const tolerance = 0.08

// A closed line. It runs counterclockwise round paper, and clockwise round a hole.
pub type Loop = List<Vector>

// Where an edge passes between a point of the region and its neighbor.
data Crossing { inside: Point, outward: Direction }

pub fn trace_loops(region: Region, wedge: Wedge) -> List<Loop> {
  var loops = List<Loop>(), passed = Set<Point>()

  // Every loop has the east side of some point.
  for inside in region.points() {
    if region.has(inside.step(:east)) or passed.has(inside) { continue }
    crossings = follow_edge(region, Crossing { inside, outward: :east })
    for crossing in crossings {
      if crossing.outward == :east { passed.add(crossing.inside) }
    }

    loops.push(simplified(crossings.map(crossing => crossing.place(wedge))))
  }

  loops
}

// Goes round an edge, from one of its crossings back to the same one.
fn follow_edge(region: Region, start: Crossing) -> List<Crossing> {
  var crossings: List<Crossing> = [start], current = start
  loop {
    ahead = current.inside.step(current.outward.turned(1))
    current = if region.has(folded(ahead)) {
      Crossing { inside: ahead, outward: current.outward.turned(-1) }
    } else {
      Crossing { ..current, outward: current.outward.turned(1) }
    }

    crossings.push(current)
    if current == start { return crossings }
  }
}

// The side fold runs between points as well as through them. So the points just beyond it stand for
// their mirror images, or else the paper would stop short of it.
fn folded(point: Point) -> Point {
  if point.main == -1 { Point { main: 1, side: point.side - 1 } } else { point }
}

fn Crossing.place(self, wedge: Wedge) -> Vector {
  outside = @inside.step(@outward)
  if not folded(outside).is_in_wedge() { return kept_in_wedge(Vector.of(@inside)) }

  depth = F64(max(wedge.depth(folded(@inside)), 1))
  clearance = F64(max(-wedge.depth(folded(outside)), 1))
  share = (depth / (depth + clearance)).clamp(0.1, 0.9)
  kept_in_wedge(Vector.of(@inside) * (1.0 - share) + Vector.of(outside) * share)
}

fn kept_in_wedge(place: Vector) -> Vector {
  is_past_side_fold = place.y * side_fold.x > place.x * side_fold.y
  if is_past_side_fold { side_fold * place.dot(side_fold) } else { place }
}

// Douglas and Peucker's method. The result leaves out the last place, which ends a loop.
fn simplified(places: [Vector]) -> List<Vector> {
  (start, end) = (places[0], places[places.size - 1])
  var furthest = 0, greatest = tolerance
  for i, place in places {
    distance = place.distance_to_segment(start, end)
    if distance > greatest { (furthest, greatest) = (i, distance) }
  }

  if furthest == 0 {
    [start]
  } else {
    simplified(places[..furthest + 1]) + simplified(places[furthest..])
  }
}

// The stretches of a loop that are cut, which leaves out those that lie along a fold.
pub fn cuts(corners: Loop) -> List<List<Vector>> {
  var stretches = List<List<Vector>>(), stretch = List<Vector>()
  for i, start in corners {
    stretch.push(start)
    if is_along_fold(start, corners[(i + 1) % corners.size]) {
      stretches.push(replace(edit stretch, []))
    }
  }

  stretches.push(stretch + corners[..1])
  stretches.filter(it => it.size > 1)
}

fn is_along_fold(start: Vector, end: Vector) -> Bool {
  [main_fold, side_fold].any(fold => {
    [start, end].all(corner => corner.dot(fold.turned_left()).abs() <= tolerance)
  })
}

// The area inside a loop, in square steps. For a hole it's negative.
pub fn area(corners: [Vector]) -> F64 {
  var twice = 0.0
  for i, start in corners {
    end = corners[(i + 1) % corners.size]
    twice += start.x * end.y - end.x * start.y
  }

  twice / 2.0
}
