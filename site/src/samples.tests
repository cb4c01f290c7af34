// Small designs for the tests of the rules, whose answers can be worked out by hand.
import unicode
import ./bridges
import ./dials { Dials }
import ./flake { Choice, Flake, Plan, Recipe }
import ./lattice { Point }
import ./outline
import ./roster { Child }
import ./shape { Shape }
import ./slits
import ./vector { Vector, slope, vector }
import ./wedge { Wedge, Width }

pub fn recipe_for(name: Str, dials: Dials = Dials {}, variation: Int = 0) -> Recipe {
  Recipe { child: Child { name, key: unicode.name_key(name), namesakes: 0 }, variation, dials }
}

pub fn flake_for(recipe: Recipe, choice: Choice = 0) -> Flake {
  bare = Flake.grow(recipe.without_hole(), choice: choice) else panic("it couldn't be grown")
  if not recipe.dials.has_thread_hole { return bare }
  bare.with_hole() else panic("it couldn't take a thread hole")
}

pub fn plan_for(recipe: Recipe, choice: Choice = 0) -> Plan {
  bare = Plan.of(recipe, choice: choice) else panic("it couldn't be planned")
  if not recipe.dials.has_thread_hole { return bare }
  Plan.with_hole(recipe, bare.design_id) else panic("it couldn't take a thread hole")
}

pub fn point(main: Int, side: Int) -> Point { Point { main, side } }

pub fn disc(at: Point, radius: F64) -> Shape { :line(Vector.of(at), Vector.of(at), 2.0 * radius) }

// A disc round the center, and whatever else is given.
pub fn hub_with(shapes: [Shape]) -> Wedge {
  var wedge = Wedge()
  wedge.add(disc(lattice.center, 20.0))
  for shape in shapes { wedge.add(shape) }
  wedge
}

type Main = Int where 0 <= it <= 100
type Side = Int where 0 <= it <= 36
type Thickness = Int where 1 <= it <= 16

// A line that a generated test adds to a wedge or cuts out of it.
pub data Scribble { from: (Main, Side), to: (Main, Side), thickness: Thickness, is_cut: Bool }

pub fn scribbled(scribbles: [Scribble]) -> Wedge {
  var wedge = hub_with([])
  for scribble in scribbles {
    (start, end) = (point(scribble.from.0, scribble.from.1), point(scribble.to.0, scribble.to.1))
    line: Shape = :line(Vector.of(start), Vector.of(end), F64(scribble.thickness))
    if scribble.is_cut { wedge.cut(line) } else { wedge.add(line) }
  }

  wedge
}

// An edge that lies along a fold isn't cut, since the paper goes on into the next layer.
pub fn distance_to_cut(place: Vector, loops: [List<Vector>]) -> F64 {
  var nearest = F64.infinity()
  for corners in loops {
    for i, start in corners {
      end = corners[(i + 1) % corners.size]
      is_fold =
        [start, end].all(it => it.y < 0.1) or [start, end].all(it => it.x * slope - it.y < 0.1)
      if not is_fold {
        nearest = min(nearest, place.distance_to_segment(start, end))
      }
    }
  }

  nearest
}

// How far inside the drawn paper a place is. In a cut, that's negative.
pub fn drawn_depth(flake: Flake, place: Vector) -> F64 {
  depths = flake.loops.map(corners => {
    depth = shape.depth_in_polygon(corners, place)
    if outline.area(corners) >= 0.0 { depth } else { -depth }
  })

  depths.min() else panic("nothing is drawn")
}

// Measures a wedge's outline with a ruler. The last notch in its main fold has to be half of a
// round 3 mm hole, near the tip and with so much paper all round it.
pub fn expect_thread_hole(loops: [List<Vector>], mm_per_step: F64, ring_mm: F64) {
  corners = loops.flat_map(it => it)
  on_fold = corners.filter(it => it.y == 0.0).map(it => it.x).sorted().reversed()
  (tip, middle) = (on_fold[0], vector((on_fold[1] + on_fold[2]) / 2.0, 0.0))
  expect corners.all(it => it.x <= tip + 0.1) and (tip - middle.x) * mm_per_step <= 12.0
  expect loops.all(it => shape.depth_in_polygon(it, middle + vector(0.0, 0.5)) < 0.0)

  // Its nearest edge and its furthest corner are both 1.5 mm from its middle.
  is_on_hole = corners.map(it => (it - middle).length() * mm_per_step <= 1.65)
  expect distance_to_cut(middle, loops) * mm_per_step >= 1.35
  [first, .., last] = List.filled_by(corners.size, i => i).filter(i => is_on_hole[i]) else {
    panic("there's no hole")
  }

  // It runs unbroken from the fold to the fold, and no other cut comes near it.
  hole = corners[first..last + 1]
  expect is_on_hole[first..last + 1].all(it => it) and hole.size >= 8
  expect hole[0].y == 0.0 and hole[hole.size - 1].y == 0.0
  others = loops.map(it => it.map(corner => if hole.has(corner) { middle } else { corner }))
  expect hole.all(corner => distance_to_cut(corner, others) * mm_per_step >= ring_mm)
}

// Further than 20 mm from the tip, each outline lies along the other. They're simplified apart, so
// that's to within a tenth of a millimeter.
pub fn expect_same_but_for_tip(before: [List<Vector>], after: [List<Vector>], mm_per_step: F64) {
  for (one, other) in [(before, after), (after, before)] {
    corners = one.flat_map(it => it)
    tip = corners.max_by(it => it.x) else panic("nothing is drawn")
    for corner in corners.filter(it => (it - tip).length() * mm_per_step > 20.0) {
      expect other.any(it => shape.depth_in_polygon(it, corner).abs() * mm_per_step <= 0.1)
    }
  }
}

// Whether a hole is closed once the design has had its first slits, and then its bridges.
pub fn is_walled_in(take wedge: Wedge, width: Width) -> Bool {
  _ = slits.open_holes(edit wedge)
  _ = bridges.join_loose_parts(edit wedge, width)
  slits.next_slit(wedge) is not none
}
