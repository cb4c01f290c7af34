// Scissors have to start at an edge. So each hole gets a slit, by which they can get in.
import ./bridges { is_bridged }
import ./gap { Gap }
import ./lattice { Point, center, per_step, squared_distance }
import ./region { Region }
import ./strip { covers }
import ./wedge { Depth, Wedge, Width, is_removed }

part proofs/slits

// This is about the thinnest line that the lattice can't miss, and stands for a single snip.
const slit_width = 140

// A hole that's nowhere this deep is a pinprick, and isn't worth a slit.
const least_hole_depth = per_step / 2

// No name comes near this. It ends the search if a slit can't be cut, as through the center.
const most_slits = 60

spec fn is_outside(point: Point, wedge: Wedge) -> Bool {
  point.is_on_edge() or wedge.paper().rest().leads(point, :edge)
}

spec fn is_in_hole(point: Point, wedge: Wedge) -> Bool {
  point.is_in_wedge() and -wedge.depth(point) >= least_hole_depth and not is_outside(point, wedge)
}

pub spec fn has_no_holes(wedge: Wedge) -> Bool {
  every point: Point { not is_in_hole(point, wedge) }
}

// Whether a line goes from where scissors can get to into a hole, and no other such line is
// shorter.
pub spec fn is_shortest(slit: Gap, wedge: Wedge) -> Bool {
  is_outside(slit.from, wedge) and is_in_hole(slit.to, wedge) and every from: Point {
    every to: Point {
      if is_outside(from, wedge) and is_in_hole(to, wedge) {
        squared_distance(from, to) >= slit.squared_length()
      }
    }
  }
}

// The hole may be in the wedge as it is, or one that its bridges would wall in.
spec fn is_called_for(slit: Gap, wedge: Wedge, width: Width) -> Bool {
  any bridged: Wedge {
    any laid: List<Gap> {
      is_bridged(wedge, laid, width, bridged) and is_shortest(slit, bridged)
    }
  }
}

// Whether one wedge is another with these slits cut in turn, and nothing else. Each was the
// shortest way into a hole when it was cut.
pub spec fn is_slit(before: Wedge, slits: [Gap], width: Width, after: Wedge) -> Bool {
  decreases slits.size

  last = slits.last() else return after == before
  any earlier: Wedge {
    is_slit(before, slits[..slits.size - 1], width, earlier)
      and is_called_for(last, earlier, width)
      and is_removed(earlier, last, slit_width, after)
  }
}

// Whether a slit leaves a point less than so deep in the paper.
pub spec fn is_near_slit(point: Point, depth: Depth, slits: [Gap]) -> Bool {
  point != center and any slit in slits { covers(slit, slit_width + 2 * (depth - 1), point) }
}

// The cuts that scissors can get to.
pub fn reachable_cuts(wedge: Wedge) -> Region { wedge.paper().rest().joined_to(:edge) }

pub fn next_slit(wedge: Wedge) -> Gap? {
  claim (result is none) == has_no_holes(wedge)
  claim if result is some(slit) { is_shortest(slit, wedge) }

  reachable = reachable_cuts(wedge)
  outside = Region.of(point => point.is_on_edge() or reachable.has(point))
  holes = Region.of(point => -wedge.depth(point) >= least_hole_depth and not outside.has(point))
  prove every point: Point {
    outside.has(point) == is_outside(point, wedge) and holes.has(point) == is_in_hole(point, wedge)
  }

  // A slit at the foot of a letter could make a tail of what's beside it.
  gap.narrowest(outside, holes, prefers_high: true)
}

pub fn cut_slit(edit wedge: Wedge, slit: Gap) {
  require slit.is_in_wedge()
  claim is_removed(old wedge, slit, slit_width, wedge)

  wedge = wedge.without_strip(slit, slit_width)
}

// Cuts the shortest slit into each hole. One may start from a hole that an earlier one opens.
pub fn open_holes(edit wedge: Wedge) -> List<Gap> {
  claim every width: Width { is_slit(old wedge, result, width, wedge) }

  var slits = List<Gap>()
  while slits.size < most_slits and next_slit(wedge) is some(slit) {
    invariant every width: Width { is_slit(old wedge, slits, width, wedge) }

    spec (earlier, done) = (wedge, slits)
    cut_slit(edit wedge, slit)
    slits.push(slit)
    prove every width: Width { is_slit(old wedge, slits, width, wedge) } by {
      one_more_slit(old wedge, done, width, earlier, [], earlier, slit, wedge)
    }
  }

  slits
}
