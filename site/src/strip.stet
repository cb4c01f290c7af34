// A strip of some width along a line, with round ends. Bridges and slits are both strips. They're
// measured in whole numbers, so that what they cover can be proved.
import ./gap { Gap }
import ./lattice { Direction, Point, are_neighbors, per_step, squared_distance }
import ./region { Region, neighbor_leads }

part proofs/joins
part proofs/nearest

// Nothing needs to tell one width from another beyond this.
const widest = 20 * per_step

// The place that's `part / whole` of the way along a line.
spec data Share { part: Int, whole: Int }

// The way from a point to such a place, multiplied by `whole`.
spec data Offset { main: Int, side: Int }

spec fn offset(line: Gap, share: Share, point: Point) -> Offset {
  Offset {
    main: share.whole * (line.from.main - point.main)
      + share.part * (line.to.main - line.from.main),
    side: share.whole * (line.from.side - point.side)
      + share.part * (line.to.side - line.from.side),
  }
}

spec fn Offset.squared_size(self) -> Int { @main * @main + 3 * @main * @side + 3 * @side * @side }

spec fn is_within_half(width: Int, line: Gap, share: Share, point: Point) -> Bool {
  0 <= share.part <= share.whole
    and share.whole > 0
    and 4 * per_step * per_step * offset(line, share, point).squared_size()
      <= width * width * share.whole * share.whole
}

// Whether a point of the wedge is within half this width of some place on the line.
pub spec fn covers(line: Gap, width: Int, point: Point) -> Bool {
  opaque

  claim if result { point.is_in_wedge() and width >= 0 }

  point.is_in_wedge()
    and width >= 0
    and any share: Share { is_within_half(width, line, share, point) }
}

// The narrowest strip along the line that has the point.
pub fn width_to_cover(line: Gap, point: Point) -> Int {
  require line.is_in_wedge(), point.is_in_wedge()
  claim never panics
  claim 0 <= result <= widest
  claim every width: Int {
    if width < widest { covers(line, width, point) == (result <= width) }
  }

  if is_far_from(line, point) {
    prove every width: Int {
      if width < widest { not covers(line, width, point) }
    } by {
      far_is_not_covered(line, width, point)
    }

    return widest
  }

  (squared, divisor) = squared_distance_to(line, point)
  least = (4 * per_step * per_step * squared).ceil_div(divisor)
  found = if least >= widest * widest { widest } else { root_rounded_up(least) }
  prove every width: Int {
    if 0 <= width < widest { covers(line, width, point) == (found <= width) }
  } by {
    nearest_place_decides(line, width, point, squared, divisor)
    squares_keep_order(width, found - 1)
    squares_keep_order(found, width)
  }

  found
}

// Most points are outside a box with ten steps' margin round the line, which is quick to see.
fn is_far_from(line: Gap, point: Point) -> Bool {
  require line.is_in_wedge(), point.is_in_wedge()

  is_beyond(line.from.side, line.to.side, point.side, 12)
    or is_beyond(
      half_steps_along(line.from),
      half_steps_along(line.to),
      half_steps_along(point),
      20,
    )
}

fn half_steps_along(point: Point) -> Int { 2 * point.main + 3 * point.side }

fn is_beyond(start: Int, end: Int, value: Int, margin: Int) -> Bool {
  value <= min(start, end) - margin or value >= max(start, end) + margin
}

// The square of the distance in steps, as a fraction.
fn squared_distance_to(line: Gap, point: Point) -> (Int, Int) {
  require line.is_in_wedge(), point.is_in_wedge()
  claim never panics
  claim 0 <= result.0 <= 8_000_000_000_000 and result.1 > 0
  claim parabola(line, point).has_least(result.0, result.1)

  length = line.squared_length()
  (to_start, to_end) = (squared_distance(point, line.from), squared_distance(point, line.to))

  // By the law of cosines, this is twice the distance along the line, scaled by its length.
  along = length + to_start - to_end
  prove parabola(line, point) == Parabola { to_start, along, length }
  proof parabola_is_bounded(line, point)
  least_along_line(to_start, along, length)
}

// The nearest place is the line's start, its end, or the foot of a perpendicular.
fn least_along_line(to_start: Int, along: Int, length: Int) -> (Int, Int) {
  spec curve = Parabola { to_start, along, length }
  proved require curve.is_bounded()
  claim never panics
  claim 0 <= result.0 <= 8_000_000_000_000 and result.1 > 0
  claim curve.has_least(result.0, result.1)

  if along <= 0 { return (to_start, 1) }
  if along >= 2 * length { return (to_start - along + length, 1) }
  (4 * to_start * length - along * along, 4 * length)
}

fn root_rounded_up(square: Int) -> Int {
  require square >= 0
  claim result >= 0 and square <= result * result
  claim result == 0 or (result - 1) * (result - 1) < square

  root = square.isqrt()
  if root * root < square { root + 1 } else { root }
}
