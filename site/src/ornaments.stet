// What grows between the arms and at their tips.
import random { Rng }
import ./arm { Arm, overlap }
import ./chance { between }
import ./lettering { tip }
import ./shape { Shape }
import ./vector { Vector, branch, main_fold, side_fold, slope, vector }

// These are loosely after the habits of real snow crystals. Some can't do without a frame, and
// those with more weight turn up more often.
pub table Habit | needs_frame: Bool | weight: F64 {
  plate         | true              | 1.0
  fern          | true              | 2.0
  star          | false             | 2.5
  dendrite      | false             | 3.0
  pendant       | false             | 1.5
}

pub fn choose_habit(edit rng: Rng, can_frame: Bool) -> Habit {
  weights = Habit.all.map(habit => habit.weight)
  habit = Habit.all[rng.weighted(weights) else panic("no habit has any weight")]
  if habit.needs_frame and not can_frame { :star } else { habit }
}

// The side fold meets the rim this far from the center.
const side_tip: F64 = tip * side_fold.x

// `spacing` is the room to leave between two twigs.
pub data Growth { arm: Arm, spacing: F64 }

pub fn Growth.shapes(self, habit: Habit, edit rng: Rng) -> List<Shape> {
  @between_arms(habit, edit rng) + @at_tip(habit, edit rng)
}

fn Growth.between_arms(self, habit: Habit, edit rng: Rng) -> List<Shape> {
  if @arm.band.is_crowded { return [] }
  match habit {
    :plate => [@plate(edit rng)]
    :fern => @barbs(edit rng)
    :star => [@spear(edit rng)]
    :dendrite => @sprig(edit rng)
    :pendant => @beads(edit rng)
  }
}

fn Growth.at_tip(self, habit: Habit, edit rng: Rng) -> List<Shape> {
  if @arm.is_framed { return [] }
  if habit == :dendrite { @tip_twigs(edit rng) } else { [@spearhead(edit rng)] }
}

fn Growth.plate(self, edit rng: Rng) -> Shape {
  valley = side_fold * between(edit rng, 128.0, 155.0)
  shoulder = @arm.edge(min(@arm.band.end, 165.0))
  :polygon([valley, shoulder, vector(shoulder.x, -overlap)] + arm.round_center(valley.x))
}

fn Growth.barbs(self, edit rng: Rng) -> List<Shape> {
  (band, web) = (@arm.band, @arm.web)
  growth = between(edit rng, 0.2, 0.45)
  var shapes = List<Shape>(), x = band.end - between(edit rng, 0.0, 5.0)
  while x > band.start + 20.0 {
    root = @arm.above(x, 0.0)
    to_rim = tip - root.x - root.y * slope
    to_side_fold = -2.0 * root.dot(side_fold.turned_left())
    length = min(min(to_rim, to_side_fold + 2.0 * web), 3.5 * web + growth * (band.end - x))
    if length > 2.5 * web { shapes.push(@twig(root, branch, length)) }
    x -= @twig_pitch()
  }

  shapes
}

fn Growth.spear(self, edit rng: Rng) -> Shape {
  root = @arm.valley() - overlap
  length = side_tip - root - between(edit rng, 0.0, 18.0)
  Blade {
    length,
    width: length * between(edit rng, 0.3, 0.4),
    widest_at: between(edit rng, 0.55, 0.7),
    root_width: 2.0 * @arm.web,
  }.placed(side_fold * root, side_fold)
}

fn Growth.sprig(self, edit rng: Rng) -> List<Shape> {
  (root, end) = (@arm.valley() - overlap, side_tip - between(edit rng, 0.0, 10.0))
  var shapes: List<Shape> = [@stem(side_fold * root, side_fold, end - root)]
  var at = end - between(edit rng, 17.0, 22.0)
  while at > root + 30.0 {
    fork = side_fold * at
    room = 1.5 * (fork.y - @arm.edge(fork.x + 15.0).y - @arm.web)
    length = min(room, min(26.0, 7.0 + 0.4 * (end - at)))
    if length > 2.0 * @arm.web {
      shapes.push(@twig(fork, vector(side_fold.x, -side_fold.y), length))
    }

    at -= @twig_pitch()
  }

  shapes
}

// Diamonds in a row along the side fold, which are strung together only by their bridges.
fn Growth.beads(self, edit rng: Rng) -> List<Shape> {
  root = @arm.valley() - overlap
  var shapes = List<Shape>(), end = side_tip, length = between(edit rng, 36.0, 46.0)
  while end - length > root + 15.0 and length > 4.0 * @arm.web {
    bead = Blade { length, width: 0.62 * length, widest_at: 0.5, root_width: 0.0 }
    shapes.push(bead.placed(side_fold * (end - length), side_fold))
    end -= length + 1.0
    length *= 0.6
  }

  shapes + [@stem(side_fold * root, side_fold, max(end - root, overlap))]
}

fn Growth.spearhead(self, edit rng: Rng) -> Shape {
  length = tip - @arm.window_end()
  Blade {
    length,
    width: length * between(edit rng, 0.6, 0.85),
    widest_at: between(edit rng, 0.4, 0.55),
    root_width: 2.0 * @arm.band.pen.half_spine(),
  }.placed(main_fold * @arm.window_end(), main_fold)
}

fn Growth.tip_twigs(self, edit rng: Rng) -> List<Shape> {
  root = @arm.window_end()
  var shapes: List<Shape> = [@stem(main_fold * root, main_fold, tip - root)]
  var at = tip - between(edit rng, 18.0, 22.0)
  while at > root + @arm.web / 2.0 {
    shapes.push(@twig(main_fold * at, branch, min(0.75 * (tip - at), 30.0)))
    at -= @twig_pitch()
  }

  shapes
}

fn Growth.twig_width(self) -> F64 { 1.25 * @arm.web }
fn Growth.twig_pitch(self) -> F64 { (@twig_width() + @spacing) / branch.y }

fn Growth.twig(self, root: Vector, along: Vector, length: F64) -> Shape {
  Blade.straight(length, @twig_width()).placed(root, along)
}

// A stem lies along a fold, and is as wide as the spine.
fn Growth.stem(self, root: Vector, along: Vector, length: F64) -> Shape {
  Blade.straight(length, 2.0 * @arm.band.pen.half_spine()).placed(root, along)
}

// A pointed shape, which swells from its root to be widest at a share of its length.
data Blade { length: F64, width: F64, widest_at: F64, root_width: F64 }

fn Blade.straight(length: F64, width: F64) -> Blade {
  Blade { length, width, widest_at: max(0.5, 1.0 - width / length), root_width: width }
}

fn Blade.placed(self, root: Vector, along: Vector) -> Shape {
  (left, waist) = (along.turned_left() / 2.0, root + along * (@length * @widest_at))
  :polygon([
    root - left * @root_width,
    waist - left * @width,
    root + along * @length,
    waist + left * @width,
    root + left * @root_width,
  ])
}
