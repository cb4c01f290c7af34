part of region

// A search ends because it keeps adding to a region, and the wedge has only so many points.

const stride = lattice.arm_steps + 1

spec fn point_in(cell: Int) -> Point {
  opaque

  if 0 <= cell < stride * row_count {
    Point { main: cell % stride, side: cell / stride }
  } else {
    lattice.center
  }
}

spec fn cells() -> [Int] { range_list(0, stride * row_count) }

pub spec fn Region.missing_count(self) -> Int {
  opaque

  claim result >= 0

  cells().count(cell => not @has(point_in(cell)))
}

pub spec fn Region.unheld_count(self) -> Int {
  opaque

  claim result >= 0

  cells().count(cell => not @leads(point_in(cell), :center))
}

proof fn more_is_in(before: Region, after: Region, gained: Point) {
  require after.has(gained), not before.has(gained)
  require every point: Point {
    if before.has(point) { after.has(point) }
  }

  claim after.missing_count() < before.missing_count()

  unfold after.missing_count()
  unfold before.missing_count()
  has_a_cell(gained)
  fewer_pass(
    cells(),
    cell => not before.has(point_in(cell)),
    cell => not after.has(point_in(cell)),
    gained.side * stride + gained.main,
  )
}

pub proof fn more_is_held(before: Region, after: Region, gained: Point) {
  require after.leads(gained, :center), not before.leads(gained, :center)
  require every point: Point {
    if before.leads(point, :center) { after.leads(point, :center) }
  }

  claim after.unheld_count() < before.unheld_count()

  unfold after.unheld_count()
  unfold before.unheld_count()
  has_a_cell(gained)
  fewer_pass(
    cells(),
    cell => not before.leads(point_in(cell), :center),
    cell => not after.leads(point_in(cell), :center),
    gained.side * stride + gained.main,
  )
}

proof fn has_a_cell(point: Point) {
  require point.is_in_wedge()
  claim point_in(point.side * stride + point.main) == point

  unfold point_in(point.side * stride + point.main)
}

proof fn fewer_pass(items: [Int], loose: fn(Int) -> Bool, strict: fn(Int) -> Bool, at: Int) {
  require 0 <= at < items.size, loose(items[at]), not strict(items[at])
  require every item in items {
    if strict(item) { loose(item) }
  }

  claim items.count(strict) < items.count(loose)
}
