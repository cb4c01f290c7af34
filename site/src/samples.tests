// Small designs for the tests of the rules, whose answers can be worked out by hand.
import ./lattice { Point }
import ./shape { Shape }
import ./vector { Vector }
import ./wedge { Wedge }

pub fn point(main: Int, side: Int) -> Point { Point { main, side } }

pub fn disc(at: Point, radius: F64) -> Shape { :line(Vector.of(at), Vector.of(at), 2.0 * radius) }

// A disc round the center, and whatever else is given.
pub fn hub_with(shapes: [Shape]) -> Wedge {
  var wedge = Wedge()
  wedge.add(disc(lattice.center, 20.0))
  for shape in shapes { wedge.add(shape) }
  wedge
}

type Main = Int where 0 <= it <= 100
type Side = Int where 0 <= it <= 36
type Thickness = Int where 1 <= it <= 16

// A line that a generated test adds to a wedge or cuts out of it.
pub data Scribble { from: (Main, Side), to: (Main, Side), thickness: Thickness, is_cut: Bool }

pub fn scribbled(scribbles: [Scribble]) -> Wedge {
  var wedge = hub_with([])
  for scribble in scribbles {
    (start, end) = (point(scribble.from.0, scribble.from.1), point(scribble.to.0, scribble.to.1))
    line: Shape = :line(Vector.of(start), Vector.of(end), F64(scribble.thickness))
    if scribble.is_cut { wedge.cut(line) } else { wedge.add(line) }
  }

  wedge
}
