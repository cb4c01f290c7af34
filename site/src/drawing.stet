// The pictures of a flake. Their units are steps of the lattice, and their colors are in
// drawing.css.
import ./flake { Flake }
import ./outline { Loop }
import ./unfolding { Layer }
import ./vector { Vector, main_fold, side_fold }

// In SVG, y points down.
fn coordinates(place: Vector) -> Text { "{place.x.to_fixed(2)} {(0.0 - place.y).to_fixed(2)}" }

fn path_of(loops: [Loop]) -> Text {
  loops.map(corners => "M{corners.map(coordinates).join(" ")}Z").join("")
}

// Draws its children where a layer ends up. The two groups let it turn and flip as it opens.
view InLayer(layer: Layer, children: view()) {
  <g class="layer" transform="rotate({-60 * layer.sixths})">
    <g class="side" transform="scale(1 {if layer.is_mirrored { -1 } else { 1 }})">children()</g>
  </g>
}

pub view Opened(flake: Flake, ...svg) {
  live path = path_of(flake.loops)

  <svg
    class="opened"
    viewBox="-200 -178 400 356"
    role="img"
    aria-label="{flake.recipe.child.label()}’s snowflake, opened"
    ...
  >
    // The layer that reads the right way round is drawn last, and tinted.
    for layer in Layer.all.reversed() {
      <InLayer layer={layer}>
        <path class="paper" class.readable={layer == :first} d={@path}/>
      </InLayer>
    }
  </svg>
}

// The folded paper reaches at least this far, on the smallest sheet.
const folded_reach = 206.0

const template_width = 214.0

pub view Template(flake: Flake) {
  live scrap = "M0 0L{coordinates(main_fold * folded_reach)}A{folded_reach} {folded_reach} 0 0 0 {coordinates(side_fold * folded_reach)}Z"

  <svg
    class="template"
    viewBox="-4 -108 {template_width} 120"
    role="img"
    aria-label="{flake.recipe.child.label()}’s cutting template"
  >
    <path class="scrap" d={@scrap}/>
    <path class="keep" d={path_of(flake.loops)}/>
    <text x="100" y="9">"fold"</text>
    <text x="100" y="-4" transform="rotate(-30)">"fold"</text>
  </svg>
}
