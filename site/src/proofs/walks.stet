part of region

// Facts about walks through a region.

pub proof fn goal_leads(region: Region, from: Point, goals: Region) {
  claim if region.has(from) and goals.has(from) { region.leads(from, goals) }

  if region.has(from) and goals.has(from) { walk_leads(region, from, goals, Steps { count: 0 }) }
}

pub proof fn neighbor_leads(region: Region, from: Point, next: Point, goals: Region) {
  claim if region.has(from) and are_neighbors(next, from) and region.leads(next, goals) {
    region.leads(from, goals)
  }

  prove every steps: Steps {
    if region.has(from)
        and are_neighbors(next, from)
        and region.leads_within(next, goals, steps.count) {
      region.leads(from, goals)
    }
  } by {
    if goals.has(next) { prove region.leads_within(next, goals, 0) }
    prove are_neighbors(from, next)
    walk_leads(region, from, goals, Steps { count: max(steps.count, 0) + 1 })
  }
}

proof fn walk_leads(region: Region, from: Point, goals: Region, steps: Steps) {
  require region.leads_within(from, goals, steps.count)
  claim region.leads(from, goals)
}

// A part that has the goals, and all that's next to it, has everything that leads to a goal.
proof fn walks_stay_inside(region: Region, part: Region, from: Point, goals: Region) {
  require every point: Point {
    if region.has(point) and goals.has(point) { part.has(point) }
  }

  require every point: Point {
    if part.has(point) { region.surrounds(part, point) }
  }

  claim if region.leads(from, goals) { part.has(from) }

  prove every steps: Steps {
    if region.leads_within(from, goals, steps.count) { part.has(from) }
  } by {
    short_walks_stay_inside(region, part, from, goals, steps.count)
  }
}

proof fn short_walks_stay_inside(
  region: Region,
  part: Region,
  from: Point,
  goals: Region,
  steps: Int,
) {
  require every point: Point {
    if region.has(point) and goals.has(point) { part.has(point) }
  }

  require every point: Point {
    if part.has(point) { region.surrounds(part, point) }
  }

  decreases steps
  claim if region.leads_within(from, goals, steps) { part.has(from) }

  if steps > 0 {
    prove every next: Point {
      if are_neighbors(from, next) and region.leads_within(next, goals, steps - 1) {
        part.has(next) and are_neighbors(next, from)
      }
    } by {
      short_walks_stay_inside(region, part, next, goals, steps - 1)
    }
  }
}
