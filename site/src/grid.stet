import ./lattice { Point, arm_steps, row_count, row_size }

const stride = arm_steps + 1

// A value for each point of the wedge.
pub type Grid<T> { cells: List<T> }
  claim @cells.size == stride * row_count

pub fn Grid.filled<T: Copy + Owned>(value: T) -> Grid<T> {
  claim every point: Point {
    if point.is_in_wedge() { identical(result.at(point), value) }
  }

  Grid { cells: List.filled(stride * row_count, value) }
}

pub fn Grid.of<T: Copy + Owned>(value_at: pure fn(Point) -> T) -> Grid<T> {
  claim every point: Point {
    if point.is_in_wedge() { identical(result.at(point), value_at(point)) }
  }

  var grid = Grid.filled(value_at(lattice.center))
  for side in 0..row_count {
    invariant every point: Point {
      if point.is_in_wedge() and point.side < side { identical(grid.at(point), value_at(point)) }
    }

    for main in 0..row_size(side) {
      invariant every point: Point {
        if point.is_in_wedge() and point.is_before(main, side) {
          identical(grid.at(point), value_at(point))
        }
      }

      point = Point { main, side }
      grid.set(point, value_at(point))
    }
  }

  grid
}

pub fn Grid.at<T: Copy + Owned>(self, point: Point) -> T {
  require point.is_in_wedge()

  @cells[point.side * stride + point.main]
}

pub fn Grid.set<T: Copy + Owned>(edit self, point: Point, value: T) {
  require point.is_in_wedge()
  claim identical(@at(point), value)
  claim every other: Point {
    if other.is_in_wedge() and other != point { identical(@at(other), (old self).at(other)) }
  }

  @cells[point.side * stride + point.main] = value
}
