// Pictures of the square as it's folded. Their outlines come from making the folds.
import ./drawing { coordinates, path_of }
import ./lattice { Point }
import ./outline { Loop }
import ./sheet_folds { Fold, FoldCount, folded, is_in_sight }
import ./square { edge_toward, half_side, line_of, toward }
import ./unfolding { Layer }
import ./vector { Vector, vector }

// A layer's two straight sides, counterclockwise.
fn sides_of(layer: Layer) -> List<Point> {
  sides = [Point { main: 1, side: 0 }, Point { main: 0, side: 1 }].map(side => layer.place(side))
  if layer.is_mirrored { sides.reversed() } else { sides }
}

// The square's corners fall between layers, so each layer is a triangle. These all run
// counterclockwise, so that they add up when they're drawn as one path.
fn layers_after(count: FoldCount) -> List<Loop> {
  Layer.all.map(layer => {
    ends = sides_of(layer).map(side => toward(folded(side, count)) * edge_toward(side).length())
    triangle = [vector(0.0, 0.0)] + ends
    if outline.area(triangle) > 0.0 { triangle } else { triangle.reversed() }
  })
}

// The outline of what's still in front. It starts from the far side, which is the first to go.
fn face_after(count: FoldCount) -> Loop {
  in_front = (Layer.all[6..] + Layer.all[..6]).filter(
    layer => sides_of(layer).all(side => is_in_sight(side, count))
  )
  rim = in_front.flat_map(sides_of).map(edge_toward)
  if count == 0 { rim } else { [vector(0.0, 0.0)] + rim }
}

// The square part of the plane that a picture shows.
data Frame { middle: Vector, size: F64 }

fn Frame.round(layers: [Loop]) -> Frame {
  var low = vector(0.0, 0.0), high = vector(0.0, 0.0)
  for corners in layers {
    for corner in corners {
      low = vector(min(low.x, corner.x), min(low.y, corner.y))
      high = vector(max(high.x, corner.x), max(high.y, corner.y))
    }
  }

  Frame { middle: (low + high) / 2.0, size: 1.03 * max(high.x - low.x, high.y - low.y) }
}

fn Frame.view_box(self) -> Text {
  "{coordinates(@middle + vector(-@size, @size) / 2.0)} {@size.to_fixed(2)} {@size.to_fixed(2)}"
}

// The paper after each number of folds. It's the same on every sheet, so the build works it out.
data Stage { layers: List<Loop>, layers_path: Text, face_path: Text }

const stages: List<Stage> = List.filled_by(Fold.all.size + 1, count => {
  layers = layers_after(count)
  Stage { layers_path: path_of(layers), face_path: path_of([face_after(count)]), layers }
})

// The paper after so many folds. Its children are what's printed on its face.
pub view Packet(count: FoldCount, children: view()) {
  <svg viewBox={Frame.round(stages[count].layers).view_box()} aria-hidden="true">
    <Paper count={count}>children()</Paper>
  </svg>
}

view Paper(count: FoldCount, children: view()) {
  if count > 0 { <path class="behind" d={stages[count].layers_path}/> }
  <path class="face" class.flat={count == 0} d={stages[count].face_path}/>
  children()
}

// Where a picture has the fold's number, as how far along the line that is and how far from it, in
// shares of `half_side`. The arrow starts there, and crosses the line squarely.
//
// These are by eye, to put each number near its flap's outer edge, so they must be chosen again if
// a fold changes. packet.tests checks that it's inside the picture and covers nothing that's
// printed.
table number_shares(fold: Fold) -> (F64, F64) {
  :half         => (0.425, 0.675)
  :first_third  => (0.75, 0.65)
  :second_third => (0.94, 0.6)
  :spine        => (1.075, 0.41)
}

// The place on the line that the arrow crosses, and the number's.
fn number_at(fold: Fold) -> (Vector, Vector) {
  (along, across) = number_shares(fold)
  on_line = toward(fold.along) * (along * half_side)
  (on_line, on_line + square.flapward(fold) * (across * half_side))
}

// In hundredths of the picture's size.
const number_radius = 9.0

// It has the paper both before the fold and after.
fn Frame.for_fold(fold: Fold) -> Frame {
  Frame.round(stages[fold.number() - 1].layers + stages[fold.number()].layers)
}

// The paper after a fold, over a pale picture of how it was. An arrow slips behind it, where it's
// faint.
pub view AfterFold(fold: Fold, children: view()) {
  before = stages[fold.number() - 1]
  frame = Frame.for_fold(fold)
  (along, flapward, unit) = (toward(fold.along), square.flapward(fold), frame.size / 100.0)
  (on_line, start) = number_at(fold)
  tip = on_line - flapward * (11.0 * unit)
  barbs = [-1.0, 1.0].map(side => tip + (flapward * 6.0 + along * (5.0 * side)) * unit)
  arrow = "M{coordinates(start)} {coordinates(tip)}M{[barbs[0], tip, barbs[1]].map(coordinates).join(" ")}"

  <svg viewBox={frame.view_box()} aria-hidden="true">
    <path class="before" d={before.layers_path}/>
    <path
      class="crease"
      stroke-width={2.4 * unit}
      stroke-dasharray="{4.0 * unit} {2.5 * unit}"
      d={line_of(fold)}
    />
    <path class="arrow" stroke-width={2.4 * unit} d={arrow}/>
    <Paper count={fold.number()}>children()</Paper>
    <path class="arrow hidden" stroke-width={2.4 * unit} d={arrow}/>
    <g transform="translate({coordinates(start)}) scale({unit})">
      <circle r={number_radius}/>
      <text y="4.6">{fold.number()}</text>
    </g>
  </svg>
}
