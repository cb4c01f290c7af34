// The square that a child cuts out and folds. Its units are steps of the lattice, from its center.
//
// The main fold runs to the top right corner. That leaves room outside the flake for a number by
// each line, and for the label on the face that ends up outside.
import ./dials { PaperSize }
import ./drawing { BareTemplate, Scrap, coordinates, folded_reach }
import ./flake { Flake }
import ./lattice { Point, arm_steps }
import ./name_tag { NameTag }
import ./sheet_folds { Fold, FoldCount }
import ./vector { Vector, row_height, vector }

// The square is as wide as a flake is from tip to tip.
pub const half_side = F64(arm_steps)
const side = 2.0 * half_side

pub fn side_mm(paper_size: PaperSize) -> F64 { 2.0 * paper_size.radius_mm }

// Which way a point of the lattice lies from the square's center.
pub fn toward(point: Point) -> Vector {
  place = Vector.of(point)
  (place + place.turned_left()).unit()
}

pub fn edge_toward(point: Point) -> Vector {
  way = toward(point)
  way * (half_side / max(way.x.abs(), way.y.abs()))
}

// Square to a fold's line, on the side that goes behind.
pub fn flapward(fold: Fold) -> Vector {
  left = toward(fold.along).turned_left()
  if fold.is_flap_on_left { left } else { -left }
}

// The first line crosses the whole square. The rest start at the point of the folded paper.
pub fn line_of(fold: Fold) -> Text {
  end = edge_toward(fold.along)
  "M{coordinates(if fold == :half { end * -1.0 } else { vector(0.0, 0.0) })} {coordinates(end)}"
}

// This has room for the two lines of type in square.css.
const number_radius = 10.0

// A number touches its line, on the flap that goes behind, just outside the hexagon that any flake
// fits in. The spine leaves that at a corner, and the other lines at the middle of a side. The gaps
// are by eye, and square.tests checks that each number is off the flake and still on the square.
fn number_place(fold: Fold) -> Vector {
  (to_corner, to_side) = (F64(arm_steps), (F64(arm_steps) * row_height).round())
  (hexagon, gap) = if fold == :spine { (to_corner, 12.0) } else { (to_side, 6.0) }
  toward(fold.along) * (hexagon + gap + number_radius) + flapward(fold) * number_radius
}

// The label is one line of type, a little below the top edge. These sizes are by eye.
const label_font_size = 11.0
const label_height = 14.0
const label_top = half_side - 5.0
const label_bottom = label_top - label_height

// It's as wide as it can be, to the nearest step, with its lower corners this far from the gray on
// the left and from the main fold on the right.
const label_gap = 2.0
const label_left: F64 = leg_of(folded_reach + label_gap, label_bottom).round()
const label_right: F64 = (label_bottom - label_gap * 2.0.sqrt()).round()
const label_width = label_right - label_left

fn leg_of(hypotenuse: F64, other_leg: F64) -> F64 {
  (hypotenuse * hypotenuse - other_leg * other_leg).sqrt()
}

pub view Square(flake: Flake) {
  (low, high) = (-half_side, half_side)

  <svg class="square" viewBox="{low} {low} {side} {side}">
    <path class="edge" d="M{low} {low} {high} {low} {high} {high} {low} {high}Z"/>
    <Marks flake={flake} count={0}/>
  </svg>
}

// What's printed on the paper that's still in front after so many folds. With no flake, it's only
// the gray.
pub view Marks(flake: read Flake?, count: FoldCount) {
  <g transform="rotate(-45)">
    if flake is some(own) { <BareTemplate flake={own}/> } else { <Scrap/> }
  </g>

  own = flake else return

  for fold in Fold.all[count..] {
    <g class="fold">
      <path class="line" d={line_of(fold)}/>
      <g class="fold-number" transform="translate({coordinates(number_place(fold))})">
        <circle r={number_radius}/>
        <text class="word" y="-3.2">"fold"</text>
        <text class="digit" y="7.2">{fold.number()}</text>
      </g>
    </g>
  }

  <foreignObject x={label_left} y={-label_top} width={label_width} height={label_height}>
    <div
      class="packet-label"
      style.font-size="{label_font_size}px"
      style.line-height="{label_height}px"
    >
      <NameTag child={own.recipe.child} width={label_width} font_size={label_font_size}/>
    </div>
  </foreignObject>
}
