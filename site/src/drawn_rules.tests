// The claims are about points of the lattice. These tests hold the lines that are drawn from those
// points to the same rules, using plain geometry.
import ./cutout { Cutout }
import ./design { Design }
import ./dials { Dials }
import ./lettering
import ./outline { Loop, area, trace_loops }
import ./samples { distance_to_cut }
import ./spelling
import ./vector { Vector, slope, vector }

const letters = "ABCDEFGHIJKLMNOPQRSTUVWXYZÅÇÉÑÖØŠΘΦΩБДЖЩЯ'-.8"

type Pick = Int where 0 <= it < 45
type Length = Int where 0 <= it <= 12

data Order { picks: [Pick; 12], length: Length, dials: Dials, seed: u64 }

fn Order.cut(self) -> Cutout {
  name = @picks[..@length].map(pick => "{letters.chars.list()[pick]}").join("")
  design = Design.of(lettering.fitting(spelling.spell(name), @dials.pen()), @dials, @seed)
  Cutout.of(design.wedge, @dials.min_width(), @dials.tool)
}

fn side_of(place: Vector, start: Vector, end: Vector) -> F64 {
  (end - start).turned_left().dot(place - start)
}

fn has_crossing(loops: [Loop]) -> Bool {
  edges = loops.flat_map(
    corners => List.filled_by(corners.size, i => (corners[i], corners[(i + 1) % corners.size]))
  )
  edges.any(((a, b)) => edges.any(((c, d)) => {
    side_of(c, a, b) * side_of(d, a, b) < -1e-9 and side_of(a, c, d) * side_of(b, c, d) < -1e-9
  }))
}

// One shape that has the center opens into one piece, and one that has no hole needs no knife.
test "a wedge is drawn as one shape that has the center, and for scissors has no hole" (
  order: Order,
) {
  set_time_limit(240s)
  cutout = order.cut()
  loops = trace_loops(cutout.paper, cutout.wedge)
  [outside] = loops.filter(corners => area(corners) >= 0.0) else panic("it's in several pieces")
  expect outside.has(vector(0.0, 0.0))
  expect outside.all(corner => 0.0 <= corner.y <= corner.x * slope + 1e-9)
  expect order.dials.tool == :knife or loops.size == 1
  expect not has_crossing(loops)
}

test "every bridge is drawn at least as many millimeters wide as the dial says" (order: Order) {
  set_time_limit(240s)
  cutout = order.cut()
  loops = trace_loops(cutout.paper, cutout.wedge)
  for bridge in cutout.bridges {
    for tenths in 0..=10 {
      share = F64(tenths) / 10.0
      place = Vector.of(bridge.from) * (1.0 - share) + Vector.of(bridge.to) * share
      expect 2.0 * distance_to_cut(place, loops) * order.dials.sheet.mm_per_step()
        >= order.dials.skill.paper_mm
    }
  }
}

// The outline is made of chords, so it may shave a quarter of a step off a tight curve.
test "firm paper is drawn with half the minimum width round it" (order: Order) {
  set_time_limit(240s)
  cutout = order.cut()
  loops = trace_loops(cutout.paper, cutout.wedge)
  firm = cutout.wedge.firm(cutout.width).points()
  for i in 0..firm.size by 7 {
    expect distance_to_cut(Vector.of(firm[i]), loops) >= F64(cutout.width) / 200.0 - 0.25
  }
}
