part of region

// Facts about walks through a region.

pub proof fn goal_leads(region: Region, from: Point, goal: Goal) {
  claim if region.has(from) and goal.has(from) { region.leads(from, goal) }
}

pub proof fn neighbor_leads(region: Region, from: Point, next: Point, goal: Goal) {
  claim if region.has(from) and are_neighbors(next, from) and region.leads(next, goal) {
    region.leads(from, goal)
  }

  prove every steps: Steps {
    if region.has(from)
        and are_neighbors(next, from)
        and region.leads_within(next, goal, steps.count) {
      region.leads(from, goal)
    }
  } by {
    if goal.has(next) { prove region.leads_within(next, goal, 0) }
    prove are_neighbors(from, next)
    walk_leads(region, from, goal, Steps { count: max(steps.count, 0) + 1 })
  }
}

proof fn walk_leads(region: Region, from: Point, goal: Goal, steps: Steps) {
  require region.leads_within(from, goal, steps.count)
  claim region.leads(from, goal)
}

// A part that has the goal, and all that's next to it, has everything that leads to a goal.
proof fn walks_stay_inside(region: Region, part: Region, from: Point, goal: Goal) {
  require every point: Point {
    if region.has(point) and goal.has(point) { part.has(point) }
  }

  require every point: Point {
    if part.has(point) { region.surrounds(part, point) }
  }

  claim if region.leads(from, goal) { part.has(from) }

  prove every steps: Steps {
    if region.leads_within(from, goal, steps.count) { part.has(from) }
  } by {
    short_walks_stay_inside(region, part, from, goal, steps.count)
  }
}

proof fn short_walks_stay_inside(
  region: Region,
  part: Region,
  from: Point,
  goal: Goal,
  steps: Int,
) {
  require every point: Point {
    if region.has(point) and goal.has(point) { part.has(point) }
  }

  require every point: Point {
    if part.has(point) { region.surrounds(part, point) }
  }

  decreases steps
  claim if region.leads_within(from, goal, steps) { part.has(from) }

  if steps > 0 {
    prove every next: Point {
      if are_neighbors(from, next) and region.leads_within(next, goal, steps - 1) {
        part.has(next) and are_neighbors(next, from)
      }
    } by {
      short_walks_stay_inside(region, part, next, goal, steps - 1)
    }
  }
}

// A walk through one region is a walk through any other that has all the points it could pass.
pub proof fn walks_carry_over(region: Region, other: Region, goal: Goal) {
  require every point: Point {
    if region.leads(point, goal) { other.has(point) }
  }

  claim every point: Point {
    if region.leads(point, goal) { other.leads(point, goal) }
  }

  prove every point: Point {
    every steps: Steps {
      if region.leads_within(point, goal, steps.count) {
        other.leads_within(point, goal, steps.count)
      }
    }
  } by {
    short_walk_carries_over(region, other, point, goal, steps.count)
  }
}

proof fn short_walk_carries_over(
  region: Region,
  other: Region,
  from: Point,
  goal: Goal,
  steps: Int,
) {
  require every point: Point {
    if region.leads(point, goal) { other.has(point) }
  }

  decreases steps
  claim if region.leads_within(from, goal, steps) { other.leads_within(from, goal, steps) }

  if steps > 0 {
    prove every next: Point {
      if region.leads_within(next, goal, steps - 1) { other.leads_within(next, goal, steps - 1) }
    } by {
      short_walk_carries_over(region, other, next, goal, steps - 1)
    }
  }
}
