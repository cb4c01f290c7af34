// Measures outlines with plain geometry. The page measures on its lattice, and neither may borrow
// the other's way, or one slip would fool both.
import ./flake { Flake }
import ./outline
import ./shape
import ./vector { Vector, slope, vector }

// An edge that lies along a fold isn't cut, since the paper goes on into the next layer.
pub fn distance_to_cut(place: Vector, loops: [List<Vector>]) -> F64 {
  var nearest = F64.infinity()
  for corners in loops {
    for i, start in corners {
      end = corners[(i + 1) % corners.size]
      is_fold =
        [start, end].all(it => it.y < 0.1) or [start, end].all(it => it.x * slope - it.y < 0.1)
      if not is_fold {
        nearest = min(nearest, place.distance_to_segment(start, end))
      }
    }
  }

  nearest
}

// How far inside the drawn paper a place is. In a cut, that's negative.
pub fn drawn_depth(flake: Flake, place: Vector) -> F64 {
  depths = flake.loops.map(corners => {
    depth = shape.depth_in_polygon(corners, place)
    if outline.area(corners) >= 0.0 { depth } else { -depth }
  })

  depths.min() else panic("nothing is drawn")
}

// Measures a wedge's outline with a ruler. The last notch in its main fold has to be half of a
// round 3 mm hole, near the tip and with so much paper all round it.
pub fn expect_thread_hole(loops: [List<Vector>], mm_per_step: F64, ring_mm: F64) {
  corners = loops.flat_map(it => it)
  on_fold = corners.filter(it => it.y == 0.0).map(it => it.x).sorted().reversed()
  (tip, middle) = (on_fold[0], vector((on_fold[1] + on_fold[2]) / 2.0, 0.0))
  expect corners.all(it => it.x <= tip + 0.1) and (tip - middle.x) * mm_per_step <= 12.0
  expect loops.all(it => shape.depth_in_polygon(it, middle + vector(0.0, 0.5)) < 0.0)

  // Its nearest edge and its furthest corner are both 1.5 mm from its middle.
  is_on_hole = corners.map(it => (it - middle).length() * mm_per_step <= 1.65)
  expect distance_to_cut(middle, loops) * mm_per_step >= 1.35
  [first, .., last] = List.filled_by(corners.size, i => i).filter(i => is_on_hole[i]) else {
    panic("there's no hole")
  }

  // It runs unbroken from the fold to the fold, and no other cut comes near it.
  hole = corners[first..last + 1]
  expect is_on_hole[first..last + 1].all(it => it) and hole.size >= 8
  expect hole[0].y == 0.0 and hole[hole.size - 1].y == 0.0
  others = loops.map(it => it.map(corner => if hole.has(corner) { middle } else { corner }))
  expect hole.all(corner => distance_to_cut(corner, others) * mm_per_step >= ring_mm)
}

// Further than 20 mm from the tip, each outline lies along the other. They're simplified apart, so
// that's to within a tenth of a millimeter.
pub fn expect_same_but_for_tip(before: [List<Vector>], after: [List<Vector>], mm_per_step: F64) {
  for (one, other) in [(before, after), (after, before)] {
    corners = one.flat_map(it => it)
    tip = corners.max_by(it => it.x) else panic("nothing is drawn")
    for corner in corners.filter(it => (it - tip).length() * mm_per_step > 20.0) {
      expect other.any(it => shape.depth_in_polygon(it, corner).abs() * mm_per_step <= 0.1)
    }
  }
}

// The heights at which an outline crosses each of many parallel lines. Those lean a little, so that
// no stroke runs along one.
pub data Hatching { lines: List<List<F64>> }

pub fn Hatching.of(loops: [List<Vector>]) -> Hatching {
  var lines = List.filled(1000, List<F64>())
  for corners in loops {
    for i, start in corners {
      end = corners[(i + 1) % corners.size]
      (from, to) = (4.0 * (start.x + 0.27 * start.y), 4.0 * (end.x + 0.27 * end.y))
      for line in min(from, to).ceil().to_int_clamped()..max(from, to).ceil().to_int_clamped() {
        lines[line].push(start.y + (end.y - start.y) * (F64(line) - from) / (to - from))
      }
    }
  }

  Hatching { lines }
}

fn length_inside(crossings: [F64]) -> F64 {
  crossings.sorted().chunks(2).list().sum(it => it[1] - it[0])
}

// The paper that only one has, as a percentage of the paper that either has.
pub fn Hatching.percent_from(self, other: Hatching) -> F64 {
  var only_one = 0.0, both_areas = 0.0
  for i, line in @lines {
    only_one += length_inside(line + other.lines[i])
    both_areas += length_inside(line) + length_inside(other.lines[i])
  }

  200.0 * only_one / (both_areas + only_one)
}
