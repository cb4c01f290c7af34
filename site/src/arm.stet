// The paper that carries a name: a hub, a spine and a rib along the folds, and perhaps a frame.
import ./lettering { Band, tip }
import ./shape { Shape }
import ./vector { Vector, main_fold, side_fold, slope, vector }

// A shape goes this far past a fold, so that the paper along the fold counts as firm.
pub const overlap = 10.0

pub data Arm {
  band: Band,
  // The width of paper to leave between two cuts.
  web: F64,
  // Whether a rail goes round the name. Without one, its letters are the arm's branches.
  is_framed: Bool,
}

pub fn Arm.shapes(self) -> List<Shape> {
  var shapes: List<Shape> = [if @is_framed { @frame() } else { @hub() }, @spine()]
  if not @band.is_crowded { shapes.push(@rib()) }
  shapes
}

// The opening that the name stands in.
pub fn Arm.window(self) -> Shape {
  (left, right, floor) = (@window_start(), @window_end(), @band.pen.half_spine())
  :polygon([vector(right, floor), vector(left, floor)] + @over_name(left, right, 0.0))
}

// Whether a frame would get round the name without running into the side fold or the rim.
pub fn Arm.has_room_for_frame(self) -> Bool {
  corner = @above(@window_end(), 0.0)
  not @band.is_crowded and corner.x + corner.y * slope + 1.15 * @band.pen.stroke <= tip
}

fn Arm.clearance(self) -> F64 { 1.3 * @band.pen.gap }
fn Arm.window_start(self) -> F64 { @band.start - @clearance() }
pub fn Arm.window_end(self) -> F64 { @band.end + @clearance() }

// The place that's some height above the window.
pub fn Arm.above(self, x: F64, height: F64) -> Vector {
  vector(x, @band.top(min(x, @band.end)) + @clearance() + height)
}

// The arm's upper edge. A rail is a little over the web's width, since it mostly runs at a slant.
pub fn Arm.edge(self, x: F64) -> Vector { @above(x, @rail_height()) }

fn Arm.rail_height(self) -> F64 {
  if @is_framed { 1.15 * @web } else { 0.0 }
}

// How far along the side fold two arms part from each other.
pub fn Arm.valley(self) -> F64 {
  var x = @band.start
  while @edge(x).y > x * slope { x += 1.0 }
  x / side_fold.x
}

fn Arm.over_name(self, left: F64, right: F64, height: F64) -> List<Vector> {
  pieces = 32
  List.filled_by(pieces + 1, i => @above(left + (right - left) * F64(i) / F64(pieces), height))
}

// It goes a little way into whatever is at the tip.
fn Arm.spine(self) -> Shape {
  :line(vector(0.0, 0.0), main_fold * (@window_end() + 2.0), 2.0 * @band.pen.half_spine())
}

fn Arm.rib(self) -> Shape {
  :line(vector(0.0, 0.0), side_fold * (@valley() + 4.0), 1.5 * @web)
}

fn Arm.hub(self) -> Shape {
  :polygon([vector(@window_start(), -overlap)] + round_center(@window_start()))
}

fn Arm.frame(self) -> Shape {
  rail = @over_name(@band.start, @window_end() + @web, @rail_height())
  :polygon([vector(tip, 0.0), vector(tip - overlap, -overlap)] + round_center(@band.start) + rail)
}

// These corners go from below the center, round behind it, and along the far side of the side fold.
pub fn round_center(x: F64) -> List<Vector> {
  [vector(-overlap, -overlap), vector(-overlap, overlap), vector(x, x * slope + overlap)]
}
