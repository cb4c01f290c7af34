// The square that a child cuts out and folds. Its units are steps of the lattice, from its center.
//
// The main fold runs to the top right corner. That leaves room outside the flake for a number by
// each line, and for the label on the face that ends up outside.
import ./dials { PaperSize }
import ./drawing { BareTemplate, Scrap, coordinates }
import ./flake { Flake }
import ./lattice { Point, arm_steps }
import ./name_tag { NameTag }
import ./sheet_folds { Fold, FoldCount }
import ./vector { Vector, vector }

const half_side = F64(arm_steps)

pub fn side_mm(paper_size: PaperSize) -> F64 { 2.0 * paper_size.radius_mm }

// Which way a point of the lattice lies from the square's center.
pub fn toward(point: Point) -> Vector {
  place = Vector.of(point)
  (place + place.turned_left()).unit()
}

pub fn edge_toward(point: Point) -> Vector {
  way = toward(point)
  way * (half_side / max(way.x.abs(), way.y.abs()))
}

// Square to a fold's line, on the side that goes behind.
pub fn flapward(fold: Fold) -> Vector {
  left = toward(fold.along).turned_left()
  if fold.is_flap_on_left { left } else { -left }
}

// The first line crosses the whole square. The rest start at the point of the folded paper.
pub fn line_of(fold: Fold) -> Text {
  end = edge_toward(fold.along)
  "M{coordinates(if fold == :half { end * -1.0 } else { vector(0.0, 0.0) })} {coordinates(end)}"
}

const number_radius = 10.0

// A number touches its line, on the flap that goes behind. It's just outside the flake's hexagon,
// which reaches furthest along the spine.
fn number_place(fold: Fold) -> Vector {
  toward(fold.along) * (if fold == :spine { 222.0 } else { 189.0 }) + flapward(fold) * number_radius
}

pub view Square(flake: Flake) {
  <svg class="square" viewBox="-200 -200 400 400">
    <path class="edge" d="M-200 -200 200 -200 200 200 -200 200Z"/>
    <Marks flake={flake} count={0}/>
  </svg>
}

// What's printed on the paper that's still in front after so many folds. With no flake, it's only
// the gray.
pub view Marks(flake: read Flake?, count: FoldCount) {
  <g transform="rotate(-45)">
    if flake is some(own) { <BareTemplate flake={own}/> } else { <Scrap/> }
  </g>

  own = flake else return

  for fold in Fold.all[count..] {
    <g class="fold">
      <path class="line" d={line_of(fold)}/>
      <g class="fold-number" transform="translate({coordinates(number_place(fold))})">
        <circle r={number_radius}/>
        <text class="word" y="-3.2">"fold"</text>
        <text class="digit" y="7.2">{fold.number()}</text>
      </g>
    </g>
  }

  // This box is between the gray, the top edge and the main fold.
  <foreignObject x="102" y="-195" width="76" height="14">
    <div class="packet-label"><NameTag child={own.recipe.child} room={6.9}/></div>
  </foreignObject>
}
