// Joins the paper that would fall away to the paper that's held.
import ./gap { Gap }
import ./lattice { Point, center, per_step, squared_distance }
import ./region { Region }
import ./strip { covers }
import ./wedge { Wedge, Width }

// A strip with this much to spare has an unbroken chain of firm points down its middle.
pub const spare = 120

// How wide to draw a strip, in steps, so that it's firm all along.
pub fn firm_strip(width: Width) -> F64 { F64(width + spare) / F64(per_step) }

// One can walk to the center from all the firm paper, without passing a narrower neck.
pub spec fn is_all_held(firm: Region) -> Bool {
  every point: Point {
    if firm.has(point) { firm.leads(point, :center) }
  }
}

// The shortest bridge from the paper that's held to any that's loose. Both of its ends are in firm
// paper, since a bridge to the point of a spike would be no stronger than that point.
pub fn next_bridge(firm: Region) -> Gap? {
  proved require firm.has(center)
  claim (result is none) == is_all_held(firm)
  claim if result is some(bridge) {
    firm.leads(bridge.from, :center) and firm.has(bridge.to) and not firm.leads(bridge.to, :center)
  }

  claim if result is some(bridge) {
    every held: Point {
      every loose: Point {
        if firm.leads(held, :center) and firm.has(loose) and not firm.leads(loose, :center) {
          squared_distance(held, loose) >= bridge.squared_length()
        }
      }
    }
  }

  held = firm.joined_to(:center)
  gap.narrowest(held, firm.without(held))
}

// Whether a bridge starts in firm paper, and all of the minimum width along it is paper.
pub spec fn is_laid(bridge: Gap, width: Width, wedge: Wedge) -> Bool {
  bridge.is_in_wedge() and wedge.is_firm(bridge.from, width) and every point: Point {
    if covers(bridge, width + spare - 2, point) { wedge.depth(point) > 0 }
  }
}

// Adds bridges until nothing is loose, and returns them in the order they were added.
pub fn join_loose_parts(edit wedge: Wedge, width: Width) -> List<Gap> {
  claim is_all_held(wedge.firm(width))
  claim every point: Point { wedge.depth(point) >= (old wedge).depth(point) }
  claim every bridge in result { is_laid(bridge, width, wedge) }

  var bridges = List<Gap>()
  loop {
    invariant every bridge in bridges { is_laid(bridge, width, wedge) }

    bridge = next_bridge(wedge.firm(width)) else return bridges
    if bridges.has(bridge) { panic("a bridge didn't join its two ends") }
    wedge = wedge.with_strip(bridge, width + spare)
    bridges.push(bridge)
  }
}
