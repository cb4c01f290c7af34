// Turns a design into one that can be cut. Every template is traced from a Cutout, so the claims
// on that type are the rules of the page.
import ./bridges {
  bridges_start_in_firm_paper, is_all_held, is_bridged, is_in_bridge, join_loose_parts,
  only_bridges_are_added, spare,
}
import ./gap { Gap }
import ./lattice { Point, are_neighbors, center, per_step }
import ./region { Region }
import ./slits {
  cut_slit, has_no_holes, is_near_slit, is_slit, next_slit, one_more_slit, only_slits_are_removed,
  open_holes,
}
import ./strip { covers }
import ./unfolding { opens_in_one_piece }
import ./wedge { Wedge, Width }

part proofs/cutout

const most_redrafts = 3

pub type Tool = scissors | knife

// From every cut, a way leads through other cuts to a fold or the rim.
pub spec fn are_all_reachable(cuts: Region) -> Bool {
  every point: Point {
    if cuts.has(point) { cuts.leads(point, :edge) }
  }
}

pub type Cutout {
  pub readonly tool: Tool,
  pub readonly width: Width,
  pub readonly design: ProofOnly<Wedge>,
  // What's left when the cutting is done.
  pub readonly paper: Region,
  // The design with its slits.
  pub readonly unbridged: Wedge,
  // The design with its slits and bridges, which says where an edge lies between two points.
  pub readonly wedge: Wedge,
  pub readonly slits: List<Gap>,
  pub readonly bridges: List<Gap>,
}
  claim opens_in_one_piece(@paper)
  claim if @tool == :scissors { are_all_reachable(@paper.rest()) }
  // The wedge is the design with the shortest slits, then the shortest bridges, and nothing else.
  claim is_slit(@design, @slits, @width, @unbridged) and (@tool == :scissors or @slits.is_empty())
  claim is_bridged(@unbridged, @bridges, @width, @wedge)
  // Nothing firm hangs by a thread, and none of it is thrown away to get one piece.
  claim is_all_held(@wedge.firm(@width))
  claim every point: Point {
    if @wedge.is_firm(point, @width) { @paper.has(point) }
  }
  // No point within half the minimum width of a bridge's middle line is cut.
  claim every bridge in @bridges {
    every point: Point {
      if covers(bridge, @width, point) { @paper.has(point) }
    }
  }
  // The name is neither cut away nor filled in.
  claim keeps_firm_paper(@design, @slits, @width, @paper)
    and keeps_thin_paper(@design, @slits, @paper)
  claim keeps_cuts(@design, @bridges, @width, @tool, @paper)
  claim every point: Point {
    if @wedge.paper().rest().leads(point, :edge) { not @paper.has(point) }
  }

// Away from the slits, all of a design's firm paper is kept.
spec fn keeps_firm_paper(design: Wedge, slits: [Gap], width: Width, paper: Region) -> Bool {
  every point: Point {
    if design.is_firm(point, width) {
      paper.has(point) or is_near_slit(point, width.ceil_div(2), slits)
    }
  }
}

// So is any of its paper that touches some that's kept, so only whole crumbs are dropped.
spec fn keeps_thin_paper(design: Wedge, slits: [Gap], paper: Region) -> Bool {
  every point: Point {
    if design.depth(point) > 0 and touches(point, paper) {
      paper.has(point) or is_near_slit(point, 1, slits)
    }
  }
}

spec fn touches(point: Point, paper: Region) -> Bool {
  any other: Point { are_neighbors(other, point) and paper.has(other) }
}

// All the paper is in the design or in a bridge. For scissors, it may be up to half a step outside
// them, in a pinprick.
spec fn keeps_cuts(design: Wedge, bridges: [Gap], width: Width, tool: Tool, paper: Region) -> Bool {
  spec least = if tool == :scissors { 1 - per_step / 2 } else { 1 }
  every point: Point {
    if paper.has(point) {
      design.depth(point) >= least or is_in_bridge(point, least, bridges, width)
    }
  }
}

// There's none for scissors if bridges keep closing the way into a hole.
pub fn Cutout.of(design: Wedge, width: Width, tool: Tool) -> Cutout? {
  claim if tool == :knife { result is not none }
  claim if result is some(cutout) {
    cutout.design == design and cutout.width == width and cutout.tool == tool
  }

  claim if result is some(cutout) {
    every point: Point {
      if tool == :knife and design.is_firm(point, width) { cutout.paper.has(point) }
    }
  }

  draft = if tool == :scissors {
    try draft_for_scissors(design, width)
  } else {
    Draft.of(design, [], width)
  }

  Draft { unbridged, wedge, slits, bridges } = take draft
  paper = paper_left(wedge, tool)
  proof {
    firm_paper_is_left(wedge, width, tool)
    bridges_are_left(unbridged, bridges, width, wedge, uncut(wedge, tool), paper)
    design_paper_is_left(design, slits, unbridged, bridges, width, wedge, uncut(wedge, tool), paper)

    // No hole is closed, so the cuts that scissors can't reach are all shallow.
    prove every point: Point {
      if tool == :scissors and paper.has(point) { wedge.depth(point) > -per_step / 2 }
    } by {
      only_pinpricks_are_left(wedge, point)
    }

    design_cuts_are_open(design, slits, unbridged, bridges, width, wedge, tool, paper)
  }

  Cutout { tool, width, design: proof_only(design), paper, unbridged, wedge, slits, bridges }
}

data Draft { unbridged: Wedge, wedge: Wedge, slits: List<Gap>, bridges: List<Gap> }

spec fn Draft.is_held_together(self, width: Width) -> Bool {
  is_all_held(@wedge.firm(width)) and is_bridged(@unbridged, @bridges, width, @wedge)
}

// The slits come first, so that none of them can narrow a bridge.
fn Draft.of(take unbridged: Wedge, take slits: List<Gap>, width: Width) -> Draft {
  claim result.is_held_together(width) and result.unbridged == unbridged and result.slits == slits

  var wedge = unbridged
  bridges = join_loose_parts(edit wedge, width)
  Draft { unbridged, wedge, slits, bridges }
}

// A bridge beside a thread of paper can wall in a cut that was open. Then it starts again, with a
// slit for that one too. That's no use if the shortest bridge goes right back over the slit.
fn draft_for_scissors(design: Wedge, width: Width) -> Draft? {
  claim if result is some(draft) {
    draft.is_held_together(width)
      and has_no_holes(draft.wedge)
      and is_slit(design, draft.slits, width, draft.unbridged)
  }

  var unbridged = design
  var slits = open_holes(edit unbridged)
  for _ in 0..=most_redrafts {
    invariant is_slit(design, slits, width, unbridged)

    draft = Draft.of(unbridged, slits, width)
    slit = next_slit(draft.wedge) else return draft
    if slits.has(slit) { break }
    cut_slit(edit unbridged, slit)
    proof one_more_slit(
      design, slits, width, draft.unbridged, draft.bridges, draft.wedge, slit, unbridged,
    )
    slits.push(slit)
  }

  none
}

// The paper that isn't cut out. Scissors leave any pinprick that they can't get to.
fn uncut(wedge: Wedge, tool: Tool) -> Region {
  claim every point: Point {
    result.has(point)
      == if tool == :scissors {
        point.is_in_wedge() and not wedge.paper().rest().leads(point, :edge)
      } else {
        wedge.depth(point) > 0
      }
  }

  claim every point: Point {
    if wedge.paper().has(point) { result.has(point) }
  }

  if tool == :scissors { slits.reachable_cuts(wedge).rest() } else { wedge.paper() }
}

// Crumbs that are too thin to take a bridge go with the scraps.
fn paper_left(wedge: Wedge, tool: Tool) -> Region {
  claim every point: Point {
    result.has(point) == uncut(wedge, tool).leads(point, :center)
  }

  claim opens_in_one_piece(result)
  claim if tool == :scissors { are_all_reachable(result.rest()) }

  standing = uncut(wedge, tool)
  paper = standing.joined_to(:center)
  proof {
    joined_part_is_one_piece(standing, paper)
    if tool == :scissors { scraps_are_reachable(wedge.paper().rest(), standing, paper) }
  }

  paper
}
