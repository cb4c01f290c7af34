// The folded paper, while it's being shaped.
import ./gap { Gap }
import ./grid { Grid }
import ./lattice { Point, are_within, center, per_step, squared_distance }
import ./region { Region }
import ./shape { Shape }
import ./strip { covers, width_to_cover }
import ./vector { Vector }

// Nothing depends on how deep a point is beyond this.
pub const deepest = 4 * per_step

// The least width of paper that can be trusted to hold.
pub type Width = Int where 1 <= it <= 2 * deepest

type StripWidth = Int where 1 <= it <= 10 * per_step

// The depths that a point can be shallower than.
pub type Depth = Int where -deepest < it <= deepest

// Each point has its distance from the nearest cut, or a little less where shapes overlap. In a
// cut, that's negative.
pub type Wedge { depths: Grid<Int> }
  // The twelve layers meet at the center, so that's never cut away.
  claim @depths.at(center) == deepest

// A wedge that's all cut away, but for its center.
pub fn Wedge.new() -> Wedge {
  var depths = Grid.filled(-deepest)
  depths.set(center, deepest)
  Wedge { depths }
}

pub fn Wedge.depth(self, point: Point) -> Int {
  if point.is_in_wedge() { @depths.at(point) } else { -deepest }
}

pub fn Wedge.paper(self) -> Region { Region.of(point => @depth(point) > 0) }

// Paper is firm where it has room round it for a disc of this width. The discs round two neighbors
// overlap, so a neck between them can be only a little narrower.
pub fn Wedge.is_firm(self, point: Point, width: Width) -> Bool {
  @depth(point) >= width.ceil_div(2)
}

pub fn Wedge.firm(self, width: Width) -> Region { Region.of(point => @is_firm(point, width)) }

pub fn Wedge.add(edit self, shape: Shape) {
  claim every point: Point { @depth(point) >= (old self).depth(point) }

  for point in points_affected(shape) { @set(point, max(@depth(point), depth_in(shape, point))) }
}

pub fn Wedge.cut(edit self, shape: Shape) {
  for point in points_affected(shape) { @set(point, min(@depth(point), -depth_in(shape, point))) }
}

// Whether one wedge is another with a strip of paper added, and nothing else. A point is some depth
// inside a strip if a strip that's narrower by twice as much still covers it.
pub spec fn is_added(before: Wedge, line: Gap, width: Int, after: Wedge) -> Bool {
  every point: Point {
    every depth: Depth {
      (after.depth(point) >= depth)
        == (before.depth(point) >= depth or covers(line, width - 2 * depth, point))
    }
  }
}

pub fn Wedge.with_strip(self, line: Gap, width: StripWidth) -> Wedge {
  require line.is_in_wedge()
  claim is_added(self, line, width, result)

  Wedge { depths: Grid.of(point => max(@depth(point), depth_in_strip(line, width, point))) }
}

// Whether one wedge is another with a strip cut out of it, and nothing else.
pub spec fn is_removed(before: Wedge, line: Gap, width: Int, after: Wedge) -> Bool {
  every point: Point {
    every depth: Depth {
      (after.depth(point) >= depth)
        == (before.depth(point) >= depth
          and (point == center or not covers(line, width + 2 * (depth - 1), point)))
    }
  }
}

pub fn Wedge.without_strip(self, line: Gap, width: StripWidth) -> Wedge {
  require line.is_in_wedge()
  claim is_removed(self, line, width, result)

  var depths = Grid.of(point => min(@depth(point), -depth_in_strip(line, width, point)))
  depths.set(center, deepest)
  Wedge { depths }
}

// Adds a disc of the outer radius, and cuts out one of the inner. Both are in hundredths of a step.
pub fn Wedge.with_ring(self, middle: Point, inner: Int, outer: Int) -> Wedge {
  require middle.is_in_wedge(), 0 <= inner <= outer <= 20 * per_step
  claim every point: Point {
    every depth: Depth {
      are_within(point, middle, outer + deepest)
        or (result.depth(point) >= depth) == (@depth(point) >= depth)
    }
  }

  var depths = Grid.of(point => {
    if not are_within(point, middle, outer + deepest) { return @depth(point) }
    distance = (per_step * per_step * squared_distance(point, middle)).isqrt()
    min(max(@depth(point), outer - distance), distance - inner)
  })

  depths.set(center, deepest)
  Wedge { depths }
}

fn depth_in_strip(line: Gap, width: StripWidth, point: Point) -> Int {
  require line.is_in_wedge()
  claim never panics
  claim -deepest <= result <= deepest
  claim every depth: Depth { (result >= depth) == covers(line, width - 2 * depth, point) }

  if not point.is_in_wedge() { return -deepest }
  (width - width_to_cover(line, point)).floor_div(2).clamp(-deepest, deepest)
}

fn Wedge.set(edit self, point: Point, depth: Int) {
  if point != center { @depths.set(point, depth) }
}

fn points_affected(shape: Shape) -> List<Point> { shape.points_near(F64(deepest / per_step)) }

fn depth_in(shape: Shape, point: Point) -> Int {
  (shape.depth_at(Vector.of(point)) * F64(per_step)).to_int_clamped(-deepest, deepest)
}
