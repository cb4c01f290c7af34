import ./lattice { Point }

// A place on the paper, in steps from its center. The main fold is the x axis, and y points up.
pub data Vector { x: F64, y: F64 }
pub Vector is vector

// How far apart the lattice's rows are, which is half of √3.
pub const row_height = 0.8660254037844386

// These are each one step long. Ice branches off an arm at 60 degrees.
pub const main_fold = Vector { x: 1.0, y: 0.0 }
pub const branch = Vector { x: 0.5, y: row_height }
pub const side_fold = Vector { x: row_height, y: 0.5 }

// How fast the side fold rises from the main one, and how far the rim leans in from upright.
pub const slope: F64 = 0.5 / row_height

pub fn vector(x: F64, y: F64) -> Vector { Vector { x, y } }

pub fn Vector.of(point: Point) -> Vector {
  vector(F64(point.main) + 1.5 * F64(point.side), row_height * F64(point.side))
}

// The nearest point in the nearest row. For a place on the side fold, it's in the wedge.
pub fn Vector.nearest_point(self) -> Point {
  side = (@y / row_height).round()
  Point { main: (@x - 1.5 * side).round().to_int_clamped(low: 0), side: side.to_int_clamped() }
}

pub fn Vector.dot(self, other: Vector) -> F64 { @x * other.x + @y * other.y }
pub fn Vector.length(self) -> F64 { @dot(self).sqrt() }

pub fn Vector.unit(self) -> Vector { self / @length() }
pub fn Vector.turned_left(self) -> Vector { vector(-@y, @x) }

pub fn Vector.distance_to_segment(self, start: Vector, end: Vector) -> F64 {
  (along, offset) = (end - start, self - start)
  squared_length = along.dot(along)
  share = if squared_length == 0.0 {
    0.0
  } else {
    (offset.dot(along) / squared_length).clamp(0.0, 1.0)
  }

  (offset - along * share).length()
}
