part of cutout

proof fn joined_part_is_one_piece(standing: Region, paper: Region) {
  require standing.has(center)
  require every point: Point { paper.has(point) == standing.leads(point, :center) }
  claim opens_in_one_piece(paper)

  region.walks_carry_over(standing, paper, :center)
  unfolding.joined_wedge_opens_in_one_piece(paper)
}

proof fn firm_paper_is_left(wedge: Wedge, width: Width, tool: Tool) {
  require is_all_held(wedge.firm(width))
  claim every point: Point {
    if wedge.firm(width).has(point) { uncut(wedge, tool).leads(point, :center) }
  }

  region.walks_carry_over(wedge.firm(width), uncut(wedge, tool), :center)
}

proof fn design_paper_is_left(
  design: Wedge,
  slits: [Gap],
  unbridged: Wedge,
  bridges: [Gap],
  width: Width,
  wedge: Wedge,
  standing: Region,
  paper: Region,
) {
  require is_slit(design, slits, width, unbridged), is_bridged(unbridged, bridges, width, wedge)
  require every point: Point {
    if wedge.depth(point) > 0 { standing.has(point) }
  }

  require every point: Point {
    if wedge.is_firm(point, width) { paper.has(point) }
  }

  require every point: Point { paper.has(point) == standing.leads(point, :center) }
  claim keeps_firm_paper(design, slits, width, paper) and keeps_thin_paper(design, slits, paper)

  spec firm_depth = width.ceil_div(2)
  prove every point: Point {
    if design.is_firm(point, width) and not is_near_slit(point, firm_depth, slits) {
      paper.has(point)
    }
  } by {
    only_slits_are_removed(design, slits, width, unbridged, point, firm_depth)
    only_bridges_are_added(unbridged, bridges, width, wedge, point, firm_depth)
  }

  prove every point: Point {
    every other: Point {
      if design.depth(point) > 0
          and not is_near_slit(point, 1, slits)
          and are_neighbors(other, point)
          and paper.has(other) {
        paper.has(point)
      }
    }
  } by {
    only_slits_are_removed(design, slits, width, unbridged, point, 1)
    only_bridges_are_added(unbridged, bridges, width, wedge, point, 1)
    region.neighbor_leads(standing, point, other, :center)
  }
}

proof fn design_cuts_are_open(
  design: Wedge,
  slits: [Gap],
  unbridged: Wedge,
  bridges: [Gap],
  width: Width,
  wedge: Wedge,
  tool: Tool,
  paper: Region,
) {
  spec least = if tool == :scissors { 1 - per_step / 2 } else { 1 }

  require is_slit(design, slits, width, unbridged), is_bridged(unbridged, bridges, width, wedge)
  require every point: Point {
    if paper.has(point) { wedge.depth(point) >= least }
  }

  claim keeps_cuts(design, bridges, width, tool, paper)

  prove every point: Point {
    if paper.has(point) {
      design.depth(point) >= least or is_in_bridge(point, least, bridges, width)
    }
  } by {
    only_slits_are_removed(design, slits, width, unbridged, point, least)
    only_bridges_are_added(unbridged, bridges, width, wedge, point, least)
  }
}

proof fn only_pinpricks_are_left(wedge: Wedge, point: Point) {
  require has_no_holes(wedge), point.is_in_wedge(), not wedge.paper().rest().leads(point, :edge)
  claim wedge.depth(point) > -per_step / 2

  region.goal_leads(wedge.paper().rest(), point, :edge)
}

proof fn bridges_are_left(
  unbridged: Wedge,
  bridges: [Gap],
  width: Width,
  wedge: Wedge,
  standing: Region,
  paper: Region,
) {
  require is_bridged(unbridged, bridges, width, wedge)
  require every point: Point {
    if wedge.depth(point) > 0 { standing.has(point) }
  }

  require every point: Point {
    if wedge.is_firm(point, width) { paper.has(point) }
  }

  require every point: Point { paper.has(point) == standing.leads(point, :center) }
  claim every bridge in bridges {
    every point: Point {
      if covers(bridge, width, point) { paper.has(point) }
    }
  }

  bridges_start_in_firm_paper(unbridged, bridges, width, wedge)
  prove every bridge in bridges {
    every point: Point {
      if covers(bridge, width, point) { paper.has(point) }
    }
  } by {
    bridge_is_paper(unbridged, bridges, width, wedge, bridge)
    bridge_is_left(bridge, width, standing, point)
  }
}

proof fn bridge_is_paper(before: Wedge, bridges: [Gap], width: Width, after: Wedge, bridge: Gap) {
  require is_bridged(before, bridges, width, after), bridges.has(bridge)
  claim every point: Point {
    if covers(bridge, width + spare - 2, point) { after.depth(point) > 0 }
  }

  prove every point: Point {
    if covers(bridge, width + spare - 2, point) { after.depth(point) > 0 }
  } by {
    only_bridges_are_added(before, bridges, width, after, point, 1)
  }
}

proof fn bridge_is_left(bridge: Gap, width: Width, standing: Region, point: Point) {
  require bridge.is_in_wedge(), standing.leads(bridge.from, :center), covers(bridge, width, point)
  require every other: Point {
    if covers(bridge, width + spare - 2, other) { standing.has(other) }
  }

  claim standing.leads(point, :center)

  strip.is_joined_all_along(standing, bridge, width + spare - 2)
  strip.wider_covers_more(bridge, width, width + spare - 2, point)
}

proof fn scraps_are_reachable(cuts: Region, standing: Region, paper: Region) {
  require every point: Point {
    standing.has(point) == (point.is_in_wedge() and not cuts.leads(point, :edge))
  }

  require every point: Point { paper.has(point) == standing.leads(point, :center) }
  claim are_all_reachable(paper.rest())

  region.walks_carry_over(cuts, paper.rest(), :edge)
  prove every point: Point {
    if paper.rest().has(point) { paper.rest().leads(point, :edge) }
  } by {
    crumb_is_reachable(standing, paper.rest(), point)
  }
}

// Walking from a crumb toward the main fold, one comes to that fold or to a cut that's reachable.
proof fn crumb_is_reachable(standing: Region, scraps: Region, from: Point) {
  require scraps.has(from)
  require every point: Point {
    scraps.has(point) == (point.is_in_wedge() and not standing.leads(point, :center))
  }

  require every point: Point {
    if point.is_in_wedge() and not standing.has(point) { scraps.leads(point, :edge) }
  }

  decreases from.side
  claim scraps.leads(from, :edge)

  if from.side > 0 and standing.has(from) {
    spec below = from.step(:southwest)
    region.neighbor_leads(standing, from, below, :center)
    crumb_is_reachable(standing, scraps, below)

    // The point below leads to an edge, and this one is next to it.
    region.neighbor_leads(scraps, from, below, :edge)
  }
}
