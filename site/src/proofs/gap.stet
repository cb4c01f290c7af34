part of gap

// From any point that isn't on a shore, one can step closer without leaving its region.
proof fn shores_are_nearest(here: Region, there: Region, least: Int, from: Point, to: Point) {
  require here.has(from), there.has(to)
  require every point: Point { not (here.has(point) and there.has(point)) }
  require every a: Point {
    every b: Point {
      if is_on_shore(here, a) and is_on_shore(there, b) { squared_distance(a, b) >= least }
    }
  }

  decreases squared_distance(from, to)
  claim squared_distance(from, to) >= least

  if not is_on_shore(here, from) {
    step_gets_closer(from, to)
    shores_are_nearest(here, there, least, from.step(toward(from, to)), to)
  }

  if not is_on_shore(there, to) {
    step_gets_closer(to, from)
    shores_are_nearest(here, there, least, from, to.step(toward(to, from)))
  }
}

spec fn toward(from: Point, to: Point) -> Direction {
  (main, side) = (to.main - from.main, to.side - from.side)
  if 2 * main + 3 * side >= 2 { return :east }
  if 2 * main + 3 * side <= -2 { return :west }
  if side > 0 {
    return if main + 3 * side >= 2 { :northeast } else { :northwest }
  }

  if main + 3 * side <= -2 { :southwest } else { :southeast }
}

proof fn step_gets_closer(from: Point, to: Point) {
  require from.is_in_wedge(), to.is_in_wedge(), from != to
  claim 0 <= squared_distance(from.step(toward(from, to)), to) < squared_distance(from, to)
  claim squared_distance(to, from.step(toward(from, to)))
    == squared_distance(from.step(toward(from, to)), to)
  claim squared_distance(to, from) == squared_distance(from, to)
}
