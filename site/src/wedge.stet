// The folded paper, while it's being shaped.
import ./grid { Grid }
import ./lattice { Point, center, per_step }
import ./region { Region }
import ./shape { Shape }
import ./vector { Vector }

// Nothing depends on how deep a point is beyond this.
const deepest = 4 * per_step

// The least width of paper that can be trusted to hold.
pub type Width = Int where 1 <= it <= 2 * deepest

// Each point has its distance from the nearest cut, or a little less where shapes overlap. In a
// cut, that's negative.
pub type Wedge { depths: Grid<Int> }
  // The twelve layers meet at the center, so that's never cut away.
  claim @depths.at(center) == deepest

// A wedge that's all cut away, but for its center.
pub fn Wedge.new() -> Wedge {
  var depths = Grid.filled(-deepest)
  depths.set(center, deepest)
  Wedge { depths }
}

pub fn Wedge.depth(self, point: Point) -> Int {
  if point.is_in_wedge() { @depths.at(point) } else { -deepest }
}

pub fn Wedge.paper(self) -> Region { Region.of(point => @depth(point) > 0) }

// Paper is firm where it has room round it for a disc of this width. So a walk over firm paper
// never passes a neck that's narrower.
pub fn Wedge.is_firm(self, point: Point, width: Width) -> Bool {
  @depth(point) >= width.ceil_div(2)
}

pub fn Wedge.firm(self, width: Width) -> Region { Region.of(point => @is_firm(point, width)) }

pub fn Wedge.add(edit self, shape: Shape) {
  claim every point: Point { @depth(point) >= (old self).depth(point) }

  for point in points_affected(shape) { @set(point, max(@depth(point), depth_in(shape, point))) }
}

pub fn Wedge.cut(edit self, shape: Shape) {
  for point in points_affected(shape) { @set(point, min(@depth(point), -depth_in(shape, point))) }
}

fn Wedge.set(edit self, point: Point, depth: Int) {
  if point != center { @depths.set(point, depth) }
}

fn points_affected(shape: Shape) -> List<Point> { shape.points_near(F64(deepest / per_step)) }

fn depth_in(shape: Shape, point: Point) -> Int {
  (shape.depth_at(Vector.of(point)) * F64(per_step)).to_int_clamped(-deepest, deepest)
}
