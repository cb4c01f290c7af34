// Joins the paper that would fall away to the paper that's held.
import ./gap { Gap }
import ./lattice { Point, center, per_step, squared_distance }
import ./region { Region, walks_carry_over }
import ./strip { covers }
import ./wedge { Depth, Wedge, Width, is_added }

part proofs/bridges

// A strip with this much to spare has an unbroken chain of firm points down its middle.
pub const spare = 120

// How wide to draw a strip, in steps, so that it's firm all along.
pub fn firm_strip(width: Width) -> F64 { F64(width + spare) / F64(per_step) }

// One can walk to the center from all the firm paper, without stepping off it.
pub spec fn is_all_held(firm: Region) -> Bool {
  every point: Point {
    if firm.has(point) { firm.leads(point, :center) }
  }
}

// Whether a line goes from paper that's held to paper that's loose, and no other such line is
// shorter. Both of its ends are in firm paper, since a bridge to the point of a spike would be no
// stronger than that point.
pub spec fn is_shortest(bridge: Gap, firm: Region) -> Bool {
  firm.leads(bridge.from, :center)
    and firm.has(bridge.to)
    and not firm.leads(bridge.to, :center)
    and every held: Point {
      every loose: Point {
        if firm.leads(held, :center) and firm.has(loose) and not firm.leads(loose, :center) {
          squared_distance(held, loose) >= bridge.squared_length()
        }
      }
    }
}

// Whether one wedge is another with these bridges added in turn, and nothing else. Each was the
// shortest when it was laid, and the part that it went to was held from then on.
pub spec fn is_bridged(before: Wedge, bridges: [Gap], width: Width, after: Wedge) -> Bool {
  decreases bridges.size

  last = bridges.last() else return after == before
  any earlier: Wedge {
    is_bridged(before, bridges[..bridges.size - 1], width, earlier)
      and is_shortest(last, earlier.firm(width))
      and is_added(earlier, last, width + spare, after)
      and after.firm(width).leads(last.to, :center)
  }
}

pub fn next_bridge(firm: Region) -> Gap? {
  proved require firm.has(center)
  claim (result is none) == is_all_held(firm)
  claim if result is some(bridge) { is_shortest(bridge, firm) }

  held = firm.joined_to(:center)
  gap.narrowest(held, firm.without(held))
}

// Adds bridges until nothing is loose, and returns them in the order they were added.
pub fn join_loose_parts(edit wedge: Wedge, width: Width) -> List<Gap> {
  claim terminates
  claim is_all_held(wedge.firm(width))
  claim is_bridged(old wedge, result, width, wedge)

  var bridges = List<Gap>()
  loop {
    // Each bridge holds a point that was loose, and lets go of none.
    invariant is_bridged(old wedge, bridges, width, wedge)
    decreases wedge.firm(width).unheld_count()

    bridge = next_bridge(wedge.firm(width)) else return bridges
    spec (earlier, laid) = (wedge, bridges)
    wedge = wedge.with_strip(bridge, width + spare)
    bridges.push(bridge)
    proof {
      bridge_holds(earlier, bridge, width, wedge)
      region.more_is_held(earlier.firm(width), wedge.firm(width), bridge.to)
      one_more_bridge(old wedge, laid, width, earlier, bridge, wedge)
    }
  }
}
