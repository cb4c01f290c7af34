part of strip

// No place is further than 0.58 of a step from a point of the lattice. So a strip that's twice as
// wide as that is all in one piece, whichever way it runs.
const unbroken = 116

// If a region has all of a strip, and its start is joined to the center, then all of it is.
pub proof fn is_joined_all_along(region: Region, line: Gap, width: Int) {
  require line.is_in_wedge(), width >= unbroken, region.leads(line.from, :center)
  require every point: Point {
    if covers(line, width, point) { region.has(point) }
  }

  claim every point: Point {
    if covers(line, width, point) { region.leads(point, :center) }
  }

  prove every point: Point {
    if covers(line, width, point) { region.leads(point, :center) }
  } by {
    prove every share: Share {
      if is_within_half(width, line, share, point) { region.leads(point, :center) }
    } by {
      finer_share_is_the_same_place(width, line, share, point)
      walk_back(region, line, width, share.finer(), point)
    }
  }
}

pub proof fn covers_its_end(line: Gap, width: Int) {
  require line.is_in_wedge(), width >= 0
  claim covers(line, width, line.to)

  prove is_within_half(width, line, Share { part: 1, whole: 1 }, line.to)
}

pub proof fn wider_covers_more(line: Gap, narrow: Int, wide: Int, point: Point) {
  require covers(line, narrow, point), narrow <= wide
  claim covers(line, wide, point)
}

// With a line in this many parts, one part is a tiny fraction of a step.
const fine = 100_000

spec fn Share.finer(self) -> Share { Share { part: fine * @part, whole: fine * @whole } }

proof fn finer_share_is_the_same_place(width: Int, line: Gap, share: Share, point: Point) {
  require is_within_half(width, line, share, point)
  claim is_within_half(width, line, share.finer(), point)
}

// The walk heads for a place on the line. Whenever no neighbor is nearer to it, that place moves
// back by one part, until it's at the start.
proof fn walk_back(region: Region, line: Gap, width: Int, share: Share, point: Point) {
  require line.is_in_wedge(), width >= unbroken, region.leads(line.from, :center)
  require every other: Point {
    if covers(line, width, other) { region.has(other) }
  }

  require point.is_in_wedge(), share.whole >= fine, is_within_half(width, line, share, point)
  decreases (share.part, offset(line, share, point).squared_size())
  claim region.leads(point, :center)

  spec way = offset(line, share, point)
  if not way.is_short(share.whole) {
    spec next = point.step(way.heading())
    step_is_nearer(line, share, point, way.heading())
    walk_back(region, line, width, share, next)
    neighbor_leads(region, point, next, :center)
  } else {
    if share.part == 0 {
      nearest_to_start_is_start(line, share, point)
    } else {
      spec earlier = Share { part: share.part - 1, whole: share.whole }
      short_way_is_within(width, offset(line, earlier, point), share.whole)
      walk_back(region, line, width, earlier, point)
    }
  }
}

// Twice how far this goes in a direction.
spec fn Offset.toward(self, direction: Direction) -> Int {
  match direction {
    :east => 2 * @main + 3 * @side
    :northeast => @main + 3 * @side
    :northwest => -@main
    :west => -2 * @main - 3 * @side
    :southwest => -@main - 3 * @side
    :southeast => @main
  }
}

spec fn Offset.is_short(self, most: Int) -> Bool {
  -most <= @toward(:east) <= most
    and -most <= @toward(:northeast) <= most
    and -most <= @toward(:northwest) <= most
}

// The direction that it goes furthest in. On the side fold, a tie goes to one that stays inside.
spec fn Offset.heading(self) -> Direction {
  spec most = max(
    max(max(@toward(:east), @toward(:west)), max(@toward(:northeast), @toward(:southwest))),
    max(@toward(:northwest), @toward(:southeast)),
  )
  if @toward(:east) == most { return :east }
  if @toward(:southwest) == most { return :southwest }
  if @toward(:southeast) == most { return :southeast }
  if @toward(:west) == most { return :west }
  if @toward(:northeast) == most { :northeast } else { :northwest }
}

proof fn step_is_nearer(line: Gap, share: Share, point: Point, direction: Direction) {
  require point.is_in_wedge(), 0 < share.whole < offset(line, share, point).toward(direction)
  claim offset(line, share, point.step(direction)).squared_size()
    < offset(line, share, point).squared_size()

  spec way = offset(line, share, point)
  products_keep_order(way.toward(direction), share.whole, share.whole)
}

proof fn nearest_to_start_is_start(line: Gap, share: Share, point: Point) {
  require share.part == 0, share.whole > 0, offset(line, share, point).is_short(share.whole)
  claim point == line.from
}

proof fn short_way_is_within(width: Int, way: Offset, whole: Int) {
  require width >= unbroken, whole >= fine, way.is_short(whole + 400)
  claim 40_000 * way.squared_size() <= width * width * whole * whole

  spec (a, b, most) = (way.toward(:northeast), way.toward(:southeast), whole + 400)
  hexagon_fits_in_circle(a, b, most)
}

proof fn hexagon_fits_in_circle(a: Int, b: Int, most: Int) {
  require -most <= a <= most, -most <= b <= most, -most <= a + b <= most
  claim a * a + a * b + b * b <= most * most
}
