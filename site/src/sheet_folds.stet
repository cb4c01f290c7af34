// The four folds that turn a fold-and-cut sheet into a packet of twelve layers. Each takes a flap
// behind the rest, so whatever hasn't moved yet is in sight.
//
// The last fold is the one under the name. It takes every layer at once, so none can stop short of
// the spine, even if the thirds were a little out.
import ./lattice { Point }
import ./region { Region }
import ./unfolding { Layer, has_when_opened, mirrored, turned }

// A fold's line runs from the center through `along`, at `twelfths` of a circle from the main fold.
// Its flap is on the left of that, or else on the right.
pub table Fold | along: Point                | twelfths: Int | is_flap_on_left: Bool {
  half         | Point { main: -3, side: 2 } | 3             | true
  first_third  | Point { main: 3, side: -1 } | 11            | false
  second_third | Point { main: 0, side: 1 }  | 1             | true
  spine        | Point { main: 1, side: 0 }  | 0             | false
}

pub fn Fold.number(self) -> Int { Int(self) + 1 }

fn Fold.moves(self, point: Point) -> Bool {
  leftward = @along.main * point.side - @along.side * point.main
  if @is_flap_on_left { leftward > 0 } else { leftward < 0 }
}

fn Fold.place(self, point: Point) -> Point {
  if @moves(point) { turned(mirrored(point), @twelfths % 6) } else { point }
}

pub type FoldCount = Int where 0 <= it <= 4

// Where a point of the sheet is once so many folds have been made.
pub fn folded(point: Point, count: FoldCount) -> Point {
  var place = point
  for fold in Fold.all[..count] { place = fold.place(place) }
  place
}

// Whether a point is still on the front, with nothing over it.
pub fn is_in_sight(point: Point, count: FoldCount) -> Bool {
  Fold.all[..count].all(fold => not fold.moves(point))
}

// The template stays on the outside, and each of its twelve copies ends up exactly behind it.
pub proof fn twelve_layers_lie_under_the_template(point: Point, layer: Layer) {
  require point.is_in_wedge()
  claim is_in_sight(point, 4)
  claim folded(layer.place(point), 4) == point
}

// Cutting through the packet leaves just the paper that's in the opened flake, and no more.
pub proof fn cutting_the_packet_gives_the_flake(paper: Region, point: Point) {
  claim paper.has(folded(point, 4)) == has_when_opened(paper, point)
}

pub proof fn each_line_is_in_sight_at_its_turn(fold: Fold, distance: u16) {
  claim is_in_sight(
    Point { main: fold.along.main * distance, side: fold.along.side * distance },
    Int(fold),
  )
}
