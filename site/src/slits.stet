// Scissors have to start at an edge. So each hole gets a slit, by which they can get in.
import ./gap { Gap }
import ./lattice { per_step }
import ./region { Region }
import ./vector { Vector }
import ./wedge { Wedge }

// This is about the thinnest line that the lattice can't miss, and stands for a single snip.
pub const slit_steps = 1.4

// A hole that's nowhere deeper than this is a pinprick, and isn't worth a slit.
const least_hole_depth = per_step / 2

// No name comes near this. It ends the search if a slit can't be cut, as through the center.
const most_slits = 60

// The cuts that scissors can get to.
pub fn reachable_cuts(wedge: Wedge) -> Region { wedge.paper().rest().joined_to(:edge) }

pub fn next_slit(wedge: Wedge) -> Gap? {
  reachable = reachable_cuts(wedge)
  outside = Region.of(point => point.is_on_edge() or reachable.has(point))
  holes = Region.of(point => -wedge.depth(point) >= least_hole_depth and not outside.has(point))
  gap.narrowest(outside, holes)
}

pub fn cut_slit(edit wedge: Wedge, slit: Gap) {
  wedge.cut(:line(Vector.of(slit.from), Vector.of(slit.to), slit_steps))
}

// The shortest slit into each hole. One may start from a hole that an earlier one opens.
pub fn needed_for(take wedge: Wedge) -> List<Gap> {
  var slits = List<Gap>()
  while slits.size < most_slits and next_slit(wedge) is some(slit) {
    cut_slit(edit wedge, slit)
    slits.push(slit)
  }

  slits
}
