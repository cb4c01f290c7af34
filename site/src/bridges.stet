// Joins the paper that would fall away to the paper that's held.
import ./gap { Gap }
import ./lattice { Point, center, per_step, squared_distance }
import ./region { Region }
import ./vector { Vector }
import ./wedge { Wedge, Width }

// No place is further than 0.58 of a step from a point of the lattice. So a strip with this much
// to spare has an unbroken chain of firm points down its middle, whichever way it runs.
const spare_steps = 1.2

// How wide to draw a strip, in steps, so that it's firm all along.
pub fn firm_strip(width: Width) -> F64 { F64(width) / F64(per_step) + spare_steps }

// One can walk to the center from all the firm paper, without passing a narrower neck.
pub spec fn is_all_held(firm: Region) -> Bool {
  every point: Point {
    if firm.has(point) { firm.leads(point, :center) }
  }
}

// The shortest bridge from the paper that's held to any that's loose. Both of its ends are in firm
// paper, since a bridge to the point of a spike would be no stronger than that point.
pub fn next_bridge(firm: Region) -> Gap? {
  proved require firm.has(center)
  claim (result is none) == is_all_held(firm)
  claim if result is some(bridge) {
    firm.leads(bridge.from, :center) and firm.has(bridge.to) and not firm.leads(bridge.to, :center)
  }

  claim if result is some(bridge) {
    every held: Point {
      every loose: Point {
        if firm.leads(held, :center) and firm.has(loose) and not firm.leads(loose, :center) {
          squared_distance(held, loose) >= bridge.squared_length()
        }
      }
    }
  }

  held = firm.joined_to(:center)
  gap.narrowest(held, firm.without(held))
}

// Adds bridges until nothing is loose, and returns them in the order they were added.
pub fn join_loose_parts(edit wedge: Wedge, width: Width) -> List<Gap> {
  claim is_all_held(wedge.firm(width))
  claim every point: Point { wedge.depth(point) >= (old wedge).depth(point) }

  var bridges = List<Gap>()
  loop {
    bridge = next_bridge(wedge.firm(width)) else return bridges
    if bridges.has(bridge) { panic("a bridge didn't join its two ends") }
    wedge.add(:line(Vector.of(bridge.from), Vector.of(bridge.to), firm_strip(width)))
    bridges.push(bridge)
  }
}

// Whether a point is beside a bridge, and within half the width of its middle line. This uses whole
// numbers, so it doesn't share any rounding with the code that draws the bridge.
pub fn is_under(bridge: Gap, width: Width, point: Point) -> Bool {
  (length, to_start) = (bridge.squared_length(), squared_distance(point, bridge.from))

  // By the law of cosines, these are twice the distance along the bridge and the square of twice
  // the distance across it, each scaled by its length.
  along = length + to_start - squared_distance(point, bridge.to)
  across = 4 * to_start * length - along * along
  0 <= along <= 2 * length and across * per_step * per_step <= width * width * length
}
