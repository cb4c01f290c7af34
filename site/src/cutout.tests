import fnv
import ./design { Design }
import ./dials { Dials }
import ./samples { Scribble, disc, hub_with, point, scribbled }
import ./shape { Shape }
import ./spelling
import ./vector { Vector }

const four_steps = 400

fn cutout_of(design: Wedge, width: Width, tool: Tool) -> Cutout {
  Cutout.of(design, width, tool) else panic("it was refused")
}

// A ring that floats clear of both folds, with a hole in its middle.
fn floating_ring(hole_radius: F64) -> Wedge {
  var wedge = hub_with([disc(point(50, 22), 14.0)])
  wedge.cut(disc(point(50, 22), hole_radius))
  wedge
}

test "a knife cuts a hole where it is" {
  cutout = cutout_of(floating_ring(6.0), four_steps, :knife)
  expect cutout.slits.is_empty() and cutout.bridges.size == 1
  expect not cutout.paper.has(point(50, 22))
  expect not cutout.paper.rest().joined_to(:edge).has(point(50, 22))
}

test "scissors get into a hole by one slit, and the ring is kept" {
  cutout = cutout_of(floating_ring(6.0), four_steps, :scissors)
  expect cutout.slits.size == 1 and cutout.bridges.size == 1
  expect cutout.paper.rest().joined_to(:edge).has(point(50, 22))

  // The ring is 8 steps thick, and all that it loses is the slit.
  lost = floating_ring(6.0).paper().without(cutout.paper).points()
  expect 8 <= lost.size <= 16
}

test "a cut that a bridge walls in gets a slit, and isn't filled" {
  // A thread makes a detour from the hub to the island, so the bridge between them closes a ring.
  corners = [point(5, 6), point(15, 18), point(32, 10)].map(corner => Vector.of(corner))
  thread: List<Shape> = [:line(corners[0], corners[1], 1.4), :line(corners[1], corners[2], 1.4)]
  cutout = cutout_of(hub_with(thread + [disc(point(32, 10), 7.0)]), four_steps, :scissors)
  expect cutout.bridges.size == 1 and cutout.slits.size == 1
  expect not cutout.paper.has(point(17, 13))
}

test "scissors leave a pinprick uncut" {
  expect not cutout_of(floating_ring(0.3), four_steps, :knife).paper.has(point(50, 22))
  cutout = cutout_of(floating_ring(0.3), four_steps, :scissors)
  expect cutout.slits.is_empty() and cutout.paper.has(point(50, 22))
}

test "a crumb that's too thin for a bridge goes with the scraps" {
  cutout = cutout_of(hub_with([disc(point(60, 10), 1.5)]), four_steps, :knife)
  expect cutout.bridges.is_empty() and not cutout.paper.has(point(60, 10))
}

test "scissors refuse a design whose hole is bridged shut again, and don't fill it in" {
  dials = Dials { laciness: 2, skill: :steady }
  design = Design.of(spelling.spell("Inès"), dials, fnv.hash_64("inès#0#0".bytes)).wedge
  expect Cutout.of(design, dials.min_width(), :scissors) is none
  expect Cutout.of(design, dials.min_width(), :knife) is not none
}

fn scribble(from: (Int, Int), to: (Int, Int), thickness: Int) -> Shape {
  :line(Vector.of(point(from.0, from.1)), Vector.of(point(to.0, to.1)), F64(thickness))
}

test "scissors refuse a small hole that's bridged shut again" {
  (shapes, width): (List<Shape>, Width) = each(
    ([scribble((7, 18), (0, 16), 7), scribble((2, 19), (14, 4), 3)], 401),
    (
      [scribble((9, 4), (39, 10), 3), scribble((3, 2), (36, 0), 5), scribble((6, 12), (37, 12), 1)],
      289,
    ),
  )
  expect Cutout.of(hub_with(shapes), width, :scissors) is none
}

test "scissors take a small hole whose slit is left open by the bridges" {
  (shapes, width): (List<Shape>, Width) = each(
    ([scribble((0, 17), (6, 15), 5), scribble((6, 8), (51, 17), 4)], 401),
    (
      [
        scribble((0, 0), (30, 29), 2), scribble((0, 0), (22, 12), 1),
        scribble((0, 23), (11, 19), 16),
      ],
      289,
    ),
  )
  expect not cutout_of(hub_with(shapes), width, :scissors).slits.is_empty()
}

// Whether a hole is closed once the design has had its first slits, and then its bridges.
fn is_walled_in(take wedge: Wedge, width: Width) -> Bool {
  _ = slits.open_holes(edit wedge)
  _ = bridges.join_loose_parts(edit wedge, width)
  slits.next_slit(wedge) is not none
}

// A cutout that refused everything for scissors would meet the claims.
test "any design can be made into a cutout, unless its bridges wall in a hole for scissors" (
  scribbles: [Scribble; 10],
  width: Width,
  tool: Tool,
) {
  set_time_limit(120s)
  design = scribbled(scribbles)
  expect match Cutout.of(design, width, tool) {
    some(cutout) => cutout.paper.has(center)
    none => tool == :scissors and is_walled_in(design, width)
  }
}
