import ./lattice { Direction, Point, squared_distance }
import ./region { Region }

part proofs/gap

// A straight line between two points of the wedge.
pub data Gap { from: Point, to: Point }

pub fn Gap.is_in_wedge(self) -> Bool { @from.is_in_wedge() and @to.is_in_wedge() }
pub fn Gap.squared_length(self) -> Int { squared_distance(@from, @to) }

// No point of one region is nearer than this to any point of the other.
pub spec fn are_apart(here: Region, there: Region, squared_length: Int) -> Bool {
  every from: Point {
    every to: Point {
      if here.has(from) and there.has(to) { squared_distance(from, to) >= squared_length }
    }
  }
}

// The shortest line from one region to another. Of several, it's the nearest to the main fold,
// unless it prefers a high one.
pub fn narrowest(here: Region, there: Region, prefers_high: Bool = false) -> Gap? {
  proved require every point: Point { not (here.has(point) and there.has(point)) }
  claim if result is some(gap) {
    here.has(gap.from) and there.has(gap.to) and are_apart(here, there, gap.squared_length())
  }

  claim if result is none {
    every from: Point {
      every to: Point { not (here.has(from) and there.has(to)) }
    }
  }

  // The nearest points are always on the shores, which have far fewer pairs to try.
  found = nearest_pair(shore(here).points(), shore(there).points(), prefers_high)
  spec least = if found is some(gap) { gap.squared_length() } else { longer_than_any }
  prove every from: Point {
    every to: Point {
      if here.has(from) and there.has(to) { squared_distance(from, to) >= least }
    }
  } by {
    shores_are_nearest(here, there, least, from, to)
  }

  found
}

const longer_than_any = 1_000_000

fn is_on_shore(region: Region, point: Point) -> Bool {
  region.has(point) and Direction.all.any(direction => not region.has(point.step(direction)))
}

fn shore(region: Region) -> Region { Region.of(point => is_on_shore(region, point)) }

spec fn is_no_nearer(from: Point, ends: [Point], squared_length: Int) -> Bool {
  every to in ends { squared_distance(from, to) >= squared_length }
}

fn nearest_pair(starts: [Point], ends: [Point], prefers_high: Bool) -> Gap? {
  claim (result is none) == (starts.is_empty() or ends.is_empty())
  claim if result is some(gap) {
    starts.has(gap.from)
      and ends.has(gap.to)
      and every from in starts { is_no_nearer(from, ends, gap.squared_length()) }
  }

  var best = Gap { from: try starts.first(), to: try ends.first() }
  var least = best.squared_length()
  for i, from in starts {
    invariant every earlier in starts[..i] { is_no_nearer(earlier, ends, least) }

    for j, to in ends {
      invariant starts.has(best.from) and ends.has(best.to) and least == best.squared_length()
      invariant every earlier in starts[..i] { is_no_nearer(earlier, ends, least) }
      invariant is_no_nearer(from, ends[..j], least)

      length = squared_distance(from, to)
      if length < least or (prefers_high and length == least) {
        (best, least) = (Gap { from, to }, length)
      }
    }
  }

  best
}
