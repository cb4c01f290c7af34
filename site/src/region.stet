import ./grid { Grid }
import ./lattice { Direction, Point, are_neighbors, row_count, row_size }

part proofs/counts
part proofs/walks

// A set of points in the wedge.
pub type Region { members: Grid<Bool> }

pub fn Region.of(is_member: pure fn(Point) -> Bool) -> Region {
  claim every point: Point {
    result.has(point) == (point.is_in_wedge() and is_member(point))
  }

  Region { members: Grid.of(is_member) }
}

pub fn Region.has(self, point: Point) -> Bool { point.is_in_wedge() and @members.at(point) }

// All of the wedge that's not in this region.
pub fn Region.rest(self) -> Region { Region.of(point => not @has(point)) }

pub fn Region.without(self, other: Region) -> Region {
  Region.of(point => @has(point) and not other.has(point))
}

fn Region.add(edit self, point: Point) {
  require point.is_in_wedge()
  claim if not old @has(point) { @missing_count() < old @missing_count() }
  claim every other: Point { @has(other) == (other == point or (old self).has(other)) }

  @members.set(point, true)
  proof if not old @has(point) { more_is_in(old self, self, point) }
}

pub fn Region.points(self) -> List<Point> {
  claim every point: Point { result.has(point) == @has(point) }

  var points = List<Point>()
  for side in 0..row_count {
    for main in 0..row_size(side) {
      invariant every point: Point {
        points.has(point) == (@has(point) and point.is_before(main, side))
      }

      point = Point { main, side }
      if @has(point) { points.push(point) }
    }
  }

  points
}

// Where a walk through a region has to end.
pub type Goal = center | edge

pub fn Goal.has(self, point: Point) -> Bool {
  match self {
    :center => point == lattice.center
    :edge => point.is_on_edge()
  }
}

// Whether there's a walk of at most so many steps from a point to a goal, all within the region.
pub spec fn Region.leads_within(self, from: Point, goal: Goal, steps: Int) -> Bool {
  decreases steps

  if not @has(from) { return false }
  if goal.has(from) { return true }
  steps > 0 and any next: Point {
    are_neighbors(from, next) and @leads_within(next, goal, steps - 1)
  }
}

pub spec data Steps { count: Int }

// Whether there's such a walk of any length.
pub spec fn Region.leads(self, from: Point, goal: Goal) -> Bool {
  any steps: Steps { @leads_within(from, goal, steps.count) }
}

// Whether a part of the region has everything in the region that's next to this point.
pub spec fn Region.surrounds(self, part: Region, point: Point) -> Bool {
  every next: Point {
    if are_neighbors(point, next) and @has(next) { part.has(next) }
  }
}

// The part of the region from which one can walk to a goal.
pub fn Region.joined_to(self, goal: Goal) -> Region {
  claim terminates
  claim every point: Point { result.has(point) == @leads(point, goal) }

  var joined = Region.of(point => @has(point) and goal.has(point))
  var pending = joined.points()
  prove every point: Point {
    if joined.has(point) { @leads(point, goal) }
  } by {
    goal_leads(self, point, goal)
  }

  while pending.pop() is some(from) {
    invariant every point: Point {
      if joined.has(point) { @leads(point, goal) }
    }

    invariant every point in pending { joined.has(point) }
    invariant every point: Point {
      if joined.has(point) { pending.has(point) or @surrounds(joined, point) }
    }

    // Each turn takes a point off the queue, and queues only those that it has just joined.
    decreases joined.missing_count() + pending.size

    @spread(from, edit joined, edit pending)
    prove every point: Point {
      if joined.has(point) { @leads(point, goal) }
    } by {
      neighbor_leads(self, point, from, goal)
    }
  }

  prove every point: Point {
    if @leads(point, goal) { joined.has(point) }
  } by {
    walks_stay_inside(self, joined, point, goal)
  }

  joined
}

// Adds a point's neighbors to the part that's joined, and queues those that are new.
fn Region.spread(self, from: Point, edit joined: Region, edit pending: List<Point>) {
  require from.is_in_wedge()
  claim joined.missing_count() + pending.size <= old joined.missing_count() + old pending.size
  claim every point: Point {
    joined.has(point) == ((old joined).has(point) or (@has(point) and are_neighbors(from, point)))
  }

  claim every point: Point {
    pending.has(point)
      == ((old pending).has(point) or (joined.has(point) and not (old joined).has(point)))
  }

  for direction in Direction.all {
    next = from.step(direction)
    if @has(next) and not joined.has(next) {
      joined.add(next)
      pending.push(next)
    }
  }
}
