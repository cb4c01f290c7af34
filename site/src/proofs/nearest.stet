part of strip

// The nearest place on a line.

proof fn squares_keep_order(a: Int, b: Int) {
  claim if 0 <= a <= b { a * a <= b * b }
  claim if 0 <= a < b { a * a < b * b }
}

proof fn products_keep_order(a: Int, b: Int, factor: Int) {
  claim if factor > 0 { (a <= b) == (a * factor <= b * factor) }
  claim if factor >= 0 and a <= b { a * factor <= b * factor }
}

// As a place moves along a line, the square of its distance from a point follows a parabola.
spec data Parabola { to_start: Int, along: Int, length: Int }

spec fn Parabola.at(self, share: Share) -> Int {
  share.whole * share.whole * @to_start
    - share.whole * share.part * @along
    + share.part * share.part * @length
}

spec fn Parabola.lowest(self) -> Share {
  if @along <= 0 { return Share { part: 0, whole: 1 } }
  if @along >= 2 * @length { return Share { part: 1, whole: 1 } }
  Share { part: @along, whole: 2 * @length }
}

spec fn Parabola.has_least(self, squared: Int, divisor: Int) -> Bool {
  if @along <= 0 { return squared == @to_start and divisor == 1 }
  if @along >= 2 * @length {
    return squared == @to_start - @along + @length and divisor == 1
  }

  squared == 4 * @to_start * @length - @along * @along and divisor == 4 * @length
}

proof fn nothing_is_lower(curve: Parabola, squared: Int, divisor: Int, share: Share) {
  require curve.length >= 0, curve.has_least(squared, divisor), 0 <= share.part <= share.whole
  claim curve.at(share) * divisor >= squared * share.whole * share.whole

  spec (part, whole, along, length) = (share.part, share.whole, curve.along, curve.length)
  if along <= 0 {
    products_keep_order(along, 0, whole * part)
  } else {
    if along >= 2 * length { products_keep_order(2 * length, along, whole) }
  }
}

proof fn square_is_not_negative(a: Int) { claim a * a >= 0 }

proof fn size_is_not_negative(way: Offset) { claim way.squared_size() >= 0 }

spec fn parabola(line: Gap, point: Point) -> Parabola {
  spec to_start = between(point, line.from).squared_size()
  spec length = between(line.from, line.to).squared_size()
  Parabola { to_start, along: length + to_start - between(point, line.to).squared_size(), length }
}

spec fn between(a: Point, b: Point) -> Offset {
  Offset { main: a.main - b.main, side: a.side - b.side }
}

proof fn law_of_cosines(line: Gap, share: Share, point: Point) {
  claim offset(line, share, point).squared_size() == parabola(line, point).at(share)
}

// It never goes below zero, and its numbers are far from overflowing.
spec fn Parabola.is_bounded(self) -> Bool {
  0 <= @to_start <= 1_000_000
    and 0 <= @length <= 1_000_000
    and 0 <= @to_start - @along + @length <= 1_000_000
    and @along * @along <= 4 * @to_start * @length
}

proof fn size_is_bounded(way: Offset) {
  require -200 <= way.main <= 200, -200 <= way.side <= 200
  claim 0 <= way.squared_size() <= 1_000_000
}

proof fn parabola_is_bounded(line: Gap, point: Point) {
  require line.is_in_wedge(), point.is_in_wedge()

  spec curve = parabola(line, point)
  claim curve.is_bounded()

  size_is_bounded(between(point, line.from))
  size_is_bounded(between(point, line.to))
  spec (a, b) = (between(point, line.from), between(line.to, line.from))
  spec cross = a.main * b.side - a.side * b.main
  prove 4 * curve.to_start * curve.length - curve.along * curve.along == 3 * cross * cross
}

// If a fraction is no more than another, it's under any bound that the other is under.
proof fn fractions_keep_order(a: Int, over_a: Int, b: Int, over_b: Int, bound: Int) {
  require over_a > 0, over_b > 0, a * over_b <= b * over_a
  claim if b <= bound * over_b { a <= bound * over_a }
}

proof fn nearest_place_decides(line: Gap, width: Int, point: Point, squared: Int, divisor: Int) {
  require point.is_in_wedge(), width >= 0, divisor > 0
  require parabola(line, point).has_least(squared, divisor)
  claim covers(line, width, point) == (40_000 * squared <= width * width * divisor)

  spec curve = parabola(line, point)
  size_is_not_negative(between(line.from, line.to))
  prove every share: Share {
    if is_within_half(width, line, share, point) { 40_000 * squared <= width * width * divisor }
  } by {
    law_of_cosines(line, share, point)
    nothing_is_lower(curve, squared, divisor, share)
    fractions_keep_order(
      40_000 * squared,
      divisor,
      40_000 * curve.at(share),
      share.whole * share.whole,
      width * width,
    )
  }

  spec lowest = curve.lowest()
  prove if 40_000 * squared <= width * width * divisor {
    is_within_half(width, line, lowest, point)
  } by {
    fractions_keep_order(
      40_000 * curve.at(lowest),
      lowest.whole * lowest.whole,
      40_000 * squared,
      divisor,
      width * width,
    )
  }
}

proof fn far_is_not_covered(line: Gap, width: Int, point: Point) {
  require line.is_in_wedge(), point.is_in_wedge(), is_far_from(line, point), width < widest
  claim not covers(line, width, point)

  prove every share: Share {
    if width >= 0 and 0 <= share.part <= share.whole and share.whole > 0 {
      not is_within_half(width, line, share, point)
    }
  } by {
    far_is_ten_steps(line, share, point)
  }
}

proof fn far_is_ten_steps(line: Gap, share: Share, point: Point) {
  require line.is_in_wedge(), point.is_in_wedge(), is_far_from(line, point)
  require 0 <= share.part <= share.whole
  claim offset(line, share, point).squared_size() >= 100 * share.whole * share.whole

  spec way = offset(line, share, point)
  square_is_not_negative(2 * way.main + 3 * way.side)
  if is_beyond(line.from.side, line.to.side, point.side, 12) {
    mix_is_beyond(line.from.side - point.side, line.to.side - point.side, share, 12, way.side)
  } else {
    spec along = half_steps_along(point)
    mix_is_beyond(
      half_steps_along(line.from) - along,
      half_steps_along(line.to) - along,
      share,
      20,
      2 * way.main + 3 * way.side,
    )
  }
}

proof fn mix_is_not_negative(a: Int, b: Int, share: Share) {
  require a >= 0, b >= 0, 0 <= share.part <= share.whole
  claim share.whole * a + share.part * (b - a) >= 0
}

proof fn mix_is_beyond(a: Int, b: Int, share: Share, margin: Int, mix: Int) {
  require 0 <= share.part <= share.whole, margin >= 0, min(a, b) >= margin or max(a, b) <= -margin
  require mix == share.whole * a + share.part * (b - a)
  claim mix * mix >= margin * share.whole * margin * share.whole

  if a >= margin and b >= margin {
    mix_is_not_negative(a - margin, b - margin, share)
  } else {
    squares_keep_order(margin * share.whole, -mix)
  }
}
