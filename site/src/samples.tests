// Small designs for the tests of the rules, whose answers can be worked out by hand.
import unicode
import ./bridges
import ./dials { Dials }
import ./flake { Choice, Flake, Plan, Recipe }
import ./lattice { Point }
import ./outline
import ./roster { Child }
import ./shape { Shape }
import ./slits
import ./vector { Vector, slope }
import ./wedge { Wedge, Width }

pub fn recipe_for(name: Str, dials: Dials = Dials {}, variation: Int = 0) -> Recipe {
  Recipe { child: Child { name, key: unicode.name_key(name), namesakes: 0 }, variation, dials }
}

pub fn flake_for(recipe: Recipe, choice: Choice = 0) -> Flake {
  Flake.grow(recipe, choice: choice) else panic("it couldn't be grown")
}

pub fn plan_for(recipe: Recipe, choice: Choice = 0) -> Plan {
  Plan.of(recipe, choice: choice) else panic("it couldn't be planned")
}

pub fn point(main: Int, side: Int) -> Point { Point { main, side } }

pub fn disc(at: Point, radius: F64) -> Shape { :line(Vector.of(at), Vector.of(at), 2.0 * radius) }

// A disc round the center, and whatever else is given.
pub fn hub_with(shapes: [Shape]) -> Wedge {
  var wedge = Wedge()
  wedge.add(disc(lattice.center, 20.0))
  for shape in shapes { wedge.add(shape) }
  wedge
}

type Main = Int where 0 <= it <= 100
type Side = Int where 0 <= it <= 36
type Thickness = Int where 1 <= it <= 16

// A line that a generated test adds to a wedge or cuts out of it.
pub data Scribble { from: (Main, Side), to: (Main, Side), thickness: Thickness, is_cut: Bool }

pub fn scribbled(scribbles: [Scribble]) -> Wedge {
  var wedge = hub_with([])
  for scribble in scribbles {
    (start, end) = (point(scribble.from.0, scribble.from.1), point(scribble.to.0, scribble.to.1))
    line: Shape = :line(Vector.of(start), Vector.of(end), F64(scribble.thickness))
    if scribble.is_cut { wedge.cut(line) } else { wedge.add(line) }
  }

  wedge
}

// An edge that lies along a fold isn't cut, since the paper goes on into the next layer.
pub fn distance_to_cut(place: Vector, loops: [List<Vector>]) -> F64 {
  var nearest = F64.infinity()
  for corners in loops {
    for i, start in corners {
      end = corners[(i + 1) % corners.size]
      is_fold =
        [start, end].all(it => it.y < 0.1) or [start, end].all(it => it.x * slope - it.y < 0.1)
      if not is_fold {
        nearest = min(nearest, place.distance_to_segment(start, end))
      }
    }
  }

  nearest
}

// How far inside the drawn paper a place is. In a cut, that's negative.
pub fn drawn_depth(flake: Flake, place: Vector) -> F64 {
  depths = flake.loops.map(corners => {
    depth = shape.depth_in_polygon(corners, place)
    if outline.area(corners) >= 0.0 { depth } else { -depth }
  })

  depths.min() else panic("nothing is drawn")
}

// Whether a hole is closed once the design has had its first slits, and then its bridges.
pub fn is_walled_in(take wedge: Wedge, width: Width) -> Bool {
  _ = slits.open_holes(edit wedge)
  _ = bridges.join_loose_parts(edit wedge, width)
  slits.next_slit(wedge) is not none
}
