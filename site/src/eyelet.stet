// A ring of paper round a hole for a thread. It's on the main fold, so the wedge has half of it.
import ./bridges { spare }
import ./lattice { Point, arm_steps, per_step, squared_distance }
import ./region { Region }
import ./wedge { Wedge, Width }

// In hundredths of a step, as a width is.
pub type Radius = Int where per_step <= it <= 4 * per_step

// `radius` is the hole's, and `width` is the least paper that may be left round that.
pub data Eyelet { radius: Radius, width: Width }

// The ring is drawn as wide as a bridge, so that it's firm all the way round.
fn Eyelet.outer_radius(self) -> Int { @radius + @width + spare }

// It's as far out as the rim allows, to the nearest step, since the longest names end just short of
// there. The rim leans in, so a ring has to stay 1.155 times its radius from the corner.
pub fn Eyelet.center(self) -> Point {
  Point { main: arm_steps - (1155 * @outer_radius() / 1000 + per_step / 2) / per_step, side: 0 }
}

// Whether two points are no more than so many hundredths of a step apart.
fn are_within(a: Point, b: Point, distance: Int) -> Bool {
  per_step * per_step * squared_distance(a, b) <= distance * distance
}

// The wedge with the ring added, and the hole cut out of whatever was there.
pub fn Eyelet.set_in(self, wedge: Wedge) -> Wedge {
  wedge.with_ring(@center(), @radius, @outer_radius())
}

fn Eyelet.is_met_at(self, point: Point, paper: Region) -> Bool {
  not are_within(point, @center(), @radius + @width)
    or paper.has(point) != are_within(point, @center(), @radius)
}

// Whether all of the hole is cut, and none of the paper round it.
pub fn Eyelet.is_whole_in(self, paper: Region) -> Bool {
  Region.of(point => not @is_met_at(point, paper)).points().is_empty()
}
