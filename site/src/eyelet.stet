// A ring of paper round a hole for a thread. It's on the main fold, so the wedge has half of it.
import ./bridges { spare }
import ./lattice { Point, are_neighbors, are_within, arm_steps, per_step, squared_distance }
import ./region { Region }
import ./unfolding { Layer, has_when_opened, mirrored, turned }
import ./wedge { Depth, Wedge, Width, deepest }

part proofs/eyelet

// In hundredths of a step, as a width is.
pub type Radius = Int where per_step <= it <= 4 * per_step

// `radius` is the hole's, and `width` is the least paper that may be left round that.
pub data Eyelet { radius: Radius, width: Width } where width >= per_step

// The ring is drawn as wide as a bridge, so that it's firm all the way round.
fn Eyelet.outer_radius(self) -> Int { @radius + @width + spare }

// It's as far out as the rim allows, to the nearest step, since the longest names end just short of
// there. The rim leans in, so a ring has to stay 1.155 times its radius from the corner.
pub fn Eyelet.center(self) -> Point {
  claim result.side == 0 and arm_steps - 15 <= result.main <= arm_steps

  Point { main: arm_steps - (1155 * @outer_radius() / 1000 + per_step / 2) / per_step, side: 0 }
}

// How far from its center it can make any difference.
pub spec fn Eyelet.reach(self) -> Int { @outer_radius() + deepest }

// The wedge with the ring added, and the hole cut out of whatever was there.
pub fn Eyelet.set_in(self, wedge: Wedge) -> Wedge {
  claim every point: Point {
    every depth: Depth {
      are_within(point, @center(), @reach())
        or (result.depth(point) >= depth) == (wedge.depth(point) >= depth)
    }
  }

  wedge.with_ring(@center(), @radius, @outer_radius())
}

fn Eyelet.is_met_at(self, point: Point, paper: Region) -> Bool {
  not are_within(point, @center(), @radius + @width)
    or paper.has(point) != are_within(point, @center(), @radius)
}

// Whether all of the hole is cut, and none of the paper round it.
pub fn Eyelet.is_whole_in(self, paper: Region) -> Bool {
  claim result == every point: Point {
    if point.is_in_wedge() { @is_met_at(point, paper) }
  }

  Region.of(point => not @is_met_at(point, paper)).points().is_empty()
}

type Arm = Int where 0 <= it < 6

// Whether a point of the opened sheet is within some distance of the eyelet's center on an arm.
spec fn Eyelet.is_near(self, arm: Arm, point: Point, distance: Int) -> Bool {
  opaque

  middle = turned(@center(), arm)
  per_step * per_step * squared_size(point.main - middle.main, point.side - middle.side)
    <= distance * distance
}

spec fn squared_size(main: Int, side: Int) -> Int {
  main * main + 3 * main * side + 3 * side * side
}

// Each arm of the opened flake has the hole, and then paper for the whole width all round it.
pub spec fn Eyelet.is_on_every_arm(self, paper: Region) -> Bool {
  every arm: Arm {
    every point: Point {
      if @is_near(arm, point, @radius + @width) {
        has_when_opened(paper, point) != @is_near(arm, point, @radius)
      }
    }
  }
}

// A thread can't slip out, since every step out of a hole is onto paper.
pub spec fn Eyelet.keeps_a_thread(self, paper: Region) -> Bool {
  every arm: Arm {
    every point: Point {
      every next: Point {
        if @is_near(arm, point, @radius) and are_neighbors(point, next) {
          @is_near(arm, next, @radius) or has_when_opened(paper, next)
        }
      }
    }
  }
}
