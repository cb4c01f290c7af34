part of bridges

// What was held stays held, and so is the far end of the bridge, since its middle is firm.
proof fn bridge_holds(before: Wedge, bridge: Gap, width: Width, after: Wedge) {
  require is_shortest(bridge, before.firm(width)), is_added(before, bridge, width + spare, after)
  claim after.firm(width).leads(bridge.to, :center)
  claim every point: Point {
    if before.firm(width).leads(point, :center) { after.firm(width).leads(point, :center) }
  }

  spec firm_depth = width.ceil_div(2)

  walks_carry_over(before.firm(width), after.firm(width), :center)
  strip.is_joined_all_along(after.firm(width), bridge, width + spare - 2 * firm_depth)
  strip.covers_its_end(bridge, width + spare - 2 * firm_depth)
}

proof fn one_more_bridge(
  before: Wedge,
  bridges: [Gap],
  width: Width,
  earlier: Wedge,
  last: Gap,
  after: Wedge,
) {
  require is_bridged(before, bridges, width, earlier), is_shortest(last, earlier.firm(width))
  require is_added(earlier, last, width + spare, after), after.firm(width).leads(last.to, :center)
  claim is_bridged(before, bridges + [last], width, after)

  prove (bridges + [last])[..bridges.size] == bridges
}

// Whether a point is at least so deep inside one of the bridges.
pub spec fn is_in_bridge(point: Point, depth: Depth, bridges: [Gap], width: Width) -> Bool {
  any bridge in bridges { covers(bridge, width + spare - 2 * depth, point) }
}

pub proof fn only_bridges_are_added(
  before: Wedge,
  bridges: [Gap],
  width: Width,
  after: Wedge,
  point: Point,
  depth: Depth,
) {
  require is_bridged(before, bridges, width, after)
  decreases bridges.size
  claim (after.depth(point) >= depth)
    == (before.depth(point) >= depth or is_in_bridge(point, depth, bridges, width))

  if bridges.last() is some(last) {
    spec laid = bridges[..bridges.size - 1]
    prove every earlier: Wedge {
      if is_bridged(before, laid, width, earlier)
          and is_added(earlier, last, width + spare, after) {
        (after.depth(point) >= depth)
          == (before.depth(point) >= depth or is_in_bridge(point, depth, bridges, width))
      }
    } by {
      only_bridges_are_added(before, laid, width, earlier, point, depth)
    }
  }
}

pub proof fn bridges_start_in_firm_paper(
  before: Wedge,
  bridges: [Gap],
  width: Width,
  after: Wedge,
) {
  require is_bridged(before, bridges, width, after)
  decreases bridges.size
  claim every bridge in bridges { bridge.is_in_wedge() and after.is_firm(bridge.from, width) }

  if bridges.last() is some(last) {
    spec laid = bridges[..bridges.size - 1]
    prove every earlier: Wedge {
      if is_bridged(before, laid, width, earlier)
          and is_shortest(last, earlier.firm(width))
          and is_added(earlier, last, width + spare, after) {
        every bridge in bridges { bridge.is_in_wedge() and after.is_firm(bridge.from, width) }
      }
    } by {
      bridges_start_in_firm_paper(before, laid, width, earlier)
      bridge_holds(earlier, last, width, after)
    }
  }
}
