part of cutout

proof fn joined_part_is_one_piece(standing: Region, paper: Region) {
  require standing.has(center)
  require every point: Point { paper.has(point) == standing.leads(point, :center) }
  claim opens_in_one_piece(paper)

  region.walks_carry_over(standing, paper, :center)
  unfolding.joined_wedge_opens_in_one_piece(paper)
}

proof fn firm_paper_is_left(wedge: Wedge, width: Width, tool: Tool) {
  require is_all_held(wedge.firm(width))
  claim every point: Point {
    if wedge.firm(width).has(point) { uncut(wedge, tool).leads(point, :center) }
  }

  region.walks_carry_over(wedge.firm(width), uncut(wedge, tool), :center)
}

proof fn bridge_is_paper(before: Wedge, bridges: [Gap], width: Width, after: Wedge, bridge: Gap) {
  require is_bridged(before, bridges, width, after), bridges.has(bridge)
  claim every point: Point {
    if covers(bridge, width + spare - 2, point) { after.depth(point) > 0 }
  }

  prove every point: Point {
    if covers(bridge, width + spare - 2, point) { after.depth(point) > 0 }
  } by {
    only_bridges_are_added(before, bridges, width, after, point, 1)
  }
}

proof fn bridge_is_left(bridge: Gap, width: Width, standing: Region, point: Point) {
  require bridge.is_in_wedge(), standing.leads(bridge.from, :center), covers(bridge, width, point)
  require every other: Point {
    if covers(bridge, width + spare - 2, other) { standing.has(other) }
  }

  claim standing.leads(point, :center)

  strip.is_joined_all_along(standing, bridge, width + spare - 2)
  strip.wider_covers_more(bridge, width, width + spare - 2, point)
}

proof fn scraps_are_reachable(cuts: Region, standing: Region, paper: Region) {
  require every point: Point {
    standing.has(point) == (point.is_in_wedge() and not cuts.leads(point, :edge))
  }

  require every point: Point { paper.has(point) == standing.leads(point, :center) }
  claim are_all_reachable(paper.rest())

  region.walks_carry_over(cuts, paper.rest(), :edge)
  prove every point: Point {
    if paper.rest().has(point) { paper.rest().leads(point, :edge) }
  } by {
    crumb_is_reachable(standing, paper.rest(), point)
  }
}

// Walking from a crumb toward the main fold, one comes to that fold or to a cut that's reachable.
proof fn crumb_is_reachable(standing: Region, scraps: Region, from: Point) {
  require scraps.has(from)
  require every point: Point {
    scraps.has(point) == (point.is_in_wedge() and not standing.leads(point, :center))
  }

  require every point: Point {
    if point.is_in_wedge() and not standing.has(point) { scraps.leads(point, :edge) }
  }

  decreases from.side
  claim scraps.leads(from, :edge)

  if from.side > 0 and standing.has(from) {
    spec below = from.step(:southwest)
    region.neighbor_leads(standing, from, below, :center)
    crumb_is_reachable(standing, scraps, below)

    // The point below leads to an edge, and this one is next to it.
    region.neighbor_leads(scraps, from, below, :edge)
  }
}
