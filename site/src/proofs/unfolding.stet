part of unfolding

// If the folded paper all hangs from the center, so does each of its twelve copies.
pub proof fn joined_wedge_opens_in_one_piece(paper: Region) {
  require paper.has(center)
  require every point: Point {
    if paper.has(point) { paper.leads(point, :center) }
  }

  claim opens_in_one_piece(paper)

  prove every layer: Layer {
    every folded: Point {
      if paper.has(folded) {
        any steps: Steps { reaches_center(paper, layer.place(folded), steps.count) }
      }
    }
  } by {
    prove every steps: Steps {
      if paper.leads_within(folded, :center, steps.count) {
        reaches_center(paper, layer.place(folded), steps.count)
      }
    } by {
      walk_unfolds(paper, layer, folded, steps.count)
    }
  }
}

proof fn walk_unfolds(paper: Region, layer: Layer, from: Point, steps: Int) {
  decreases steps
  claim if paper.leads_within(from, :center, steps) {
    reaches_center(paper, layer.place(from), steps)
  }

  if paper.has(from) and steps > 0 {
    prove every next: Point {
      if are_neighbors(from, next) and paper.leads_within(next, :center, steps - 1) {
        are_neighbors(layer.place(from), layer.place(next))
          and reaches_center(paper, layer.place(next), steps - 1)
      }
    } by {
      walk_unfolds(paper, layer, next, steps - 1)

      // Each step in the wedge is a step in its copy, since a layer only flips and turns.
      neighbors_stay_neighbors(layer, from, next)
    }
  }
}

proof fn neighbors_stay_neighbors(layer: Layer, a: Point, b: Point) {
  require a.is_in_wedge(), b.is_in_wedge(), are_neighbors(a, b)
  claim are_neighbors(layer.place(a), layer.place(b))
}
