// The paper is modeled as a triangular lattice of points. Folding a sheet in twelve takes that
// lattice exactly onto itself, so the rules about folds need only whole numbers.
//
// The wedge lies between the main fold, which runs to the right along an arm, and the side fold,
// which is 30 degrees above it. Its third edge is the rim of a hexagon.

// The number of steps from the center to the tip of an arm.
pub const arm_steps = 200

// Depths and widths are counted in hundredths of a step.
pub const per_step = 100

// The wedge's points lie in rows along the main fold, each shorter than the one below.
pub const row_count = arm_steps / 2 + 1

pub fn row_size(side: Int) -> Int { arm_steps - 2 * side + 1 }

// A point is `main` steps along the main fold, and then `side` strides along the side fold. A
// stride is √3 steps long.
pub data Point { main: Int, side: Int }

pub const center = Point { main: 0, side: 0 }

pub fn Point.is_in_wedge(self) -> Bool {
  0 <= @main <= arm_steps and 0 <= @side <= arm_steps and @main + 2 * @side <= arm_steps
}

// The edges of the folded paper are its two folds and its rim.
pub fn Point.is_on_edge(self) -> Bool {
  @is_in_wedge() and (@side == 0 or @main == 0 or @main + 2 * @side == arm_steps)
}

// These lead to a point's six neighbors, counterclockwise.
pub table Direction | main: Int | side: Int {
  east              | 1         | 0
  northeast         | -1        | 1
  northwest         | -2        | 1
  west              | -1        | 0
  southwest         | 1         | -1
  southeast         | 2         | -1
}

pub fn Direction.turned(self, sixths: Int) -> Direction {
  Direction.all[(Int(self) + sixths).floor_mod(6)]
}

pub fn Point.step(self, direction: Direction) -> Point {
  Point { main: @main + direction.main, side: @side + direction.side }
}

// Whether a loop that goes through the wedge row by row meets this point before that place.
pub spec fn Point.is_before(self, main: Int, side: Int) -> Bool {
  @side < side or (@side == side and @main < main)
}

pub spec fn are_neighbors(a: Point, b: Point) -> Bool {
  any direction: Direction {
    b.main == a.main + direction.main and b.side == a.side + direction.side
  }
}

// The square of the straight distance between two points, in steps.
pub fn squared_distance(a: Point, b: Point) -> Int {
  (main, side) = (a.main - b.main, a.side - b.side)
  main * main + 3 * main * side + 3 * side * side
}

// Whether two points are no more than so many hundredths of a step apart.
pub fn are_within(a: Point, b: Point, distance: Int) -> Bool {
  per_step * per_step * squared_distance(a, b) <= distance * distance
}
