// What the wedge becomes when the paper is opened.
import ./lattice { Point, are_neighbors, center, squared_distance }
import ./region { Region, Steps }

part proofs/unfolding

// The twelve layers of the folded paper, counterclockwise round the opened sheet. To find one, flip
// the wedge over the main fold if it's mirrored, and then turn it by so many sixths of a circle.
pub table Layer | is_mirrored: Bool | sixths: Int {
  first         | false             | 0
  second        | true              | 1
  third         | false             | 1
  fourth        | true              | 2
  fifth         | false             | 2
  sixth         | true              | 3
  seventh       | false             | 3
  eighth        | true              | 4
  ninth         | false             | 4
  tenth         | true              | 5
  eleventh      | false             | 5
  twelfth       | true              | 0
}

// Where this layer puts a point of the wedge on the opened sheet.
pub fn Layer.place(self, point: Point) -> Point {
  require point.is_in_wedge()

  turned(if @is_mirrored { mirrored(point) } else { point }, @sixths)
}

pub fn mirrored(point: Point) -> Point {
  Point { main: point.main + 3 * point.side, side: -point.side }
}

pub fn turned(point: Point, sixths: Int) -> Point {
  Point { main, side } = point
  match sixths {
    0 => point
    1 => Point { main: -main - 3 * side, side: main + 2 * side }
    2 => Point { main: -2 * main - 3 * side, side: main + side }
    3 => Point { main: -main, side: -side }
    4 => Point { main: main + 3 * side, side: -main - 2 * side }
    else => Point { main: 2 * main + 3 * side, side: -main - side }
  }
}

// The opened sheet has paper wherever one of the twelve layers puts some.
pub spec fn has_when_opened(paper: Region, point: Point) -> Bool {
  any layer: Layer {
    any folded: Point { paper.has(folded) and layer.place(folded) == point }
  }
}

// Whether there's a walk of at most so many steps over the opened sheet to its center.
pub spec fn reaches_center(paper: Region, from: Point, steps: Int) -> Bool {
  decreases steps

  if not has_when_opened(paper, from) { return false }
  if from == center { return true }
  steps > 0 and any next: Point {
    are_neighbors(from, next) and reaches_center(paper, next, steps - 1)
  }
}

// There is some paper, and one can walk to the center from all of it, in every layer.
pub spec fn opens_in_one_piece(paper: Region) -> Bool {
  paper.has(center) and every point: Point {
    if has_when_opened(paper, point) {
      any steps: Steps { reaches_center(paper, point, steps.count) }
    }
  }
}

// The layers never overlap, except where two of them share a point on a fold.
pub proof fn layers_do_not_overlap(a: Layer, in_a: Point, b: Layer, in_b: Point) {
  require in_a.is_in_wedge(), in_b.is_in_wedge(), a.place(in_a) == b.place(in_b)
  claim in_a == in_b
  claim a == b or in_a.main == 0 or in_a.side == 0
}

// Nothing in another layer is nearer than its copy in this one. So the shortest way between two
// pieces of the wedge is also the shortest on the opened sheet.
pub proof fn no_shortcut_across_a_fold(from: Point, to: Point, layer: Layer) {
  require from.is_in_wedge(), to.is_in_wedge()
  claim squared_distance(from, layer.place(to)) >= squared_distance(from, to)
}
