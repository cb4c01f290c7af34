// The pictures of a flake. Their units are steps of the lattice, and their colors are in
// drawing.css.
import ./bridges
import ./flake { Flake }
import ./gap { Gap }
import ./outline { Loop }
import ./unfolding { Layer }
import ./vector { Vector, main_fold, side_fold }

// In SVG, y points down.
pub fn coordinates(place: Vector) -> Text { "{place.x.to_fixed(2)} {(0.0 - place.y).to_fixed(2)}" }

pub fn path_of(loops: [Loop]) -> Text {
  loops.map(corners => "M{corners.map(coordinates).join(" ")}Z").join("")
}

fn cuts_of(loops: [Loop]) -> Text {
  loops.flat_map(outline.cuts).map(corners => "M{corners.map(coordinates).join(" ")}").join("")
}

fn lines_of(gaps: [Gap]) -> Text {
  gaps.map(gap => "M{coordinates(Vector.of(gap.from))} {coordinates(Vector.of(gap.to))}").join("")
}

// Draws its children where a layer ends up. The two groups let it turn and flip as it opens.
view InLayer(layer: Layer, children: view()) {
  <g class="layer" transform="rotate({-60 * layer.sixths})">
    <g class="side" transform="scale(1 {if layer.is_mirrored { -1 } else { 1 }})">children()</g>
  </g>
}

// It has room for any opened flake.
view FlakePicture(label: Str, children: view(), ...svg) {
  <svg viewBox="-200 -178 400 356" role="img" aria-label={label} ...>children()</svg>
}

pub view Opened(flake: Flake, is_unfolding: Bool = false) {
  live path = path_of(flake.loops)

  <FlakePicture
    label="{flake.recipe.child.label()}’s snowflake, opened"
    class.unfolding={is_unfolding}
  >
    // The layer that reads the right way round is drawn last, and tinted.
    for layer in Layer.all.reversed() {
      <InLayer layer={layer}>
        <path class="paper" class.readable={layer == :first} d={@path}/>
      </InLayer>
    }
  </FlakePicture>
}

pub view WithBridgesMarked(flake: Flake) {
  live path = path_of(flake.loops)

  <FlakePicture label="{flake.recipe.child.label()}’s snowflake, with its bridges marked">
    for layer in Layer.all {
      <InLayer layer={layer}><path class="paper" d={@path}/></InLayer>
    }
    for layer in Layer.all {
      <InLayer layer={layer}><Bridges flake={flake}/></InLayer>
    }
  </FlakePicture>
}

// The loose pieces drop out, a layer at a time, and leave their ghosts behind.
pub view WithoutBridges(flake: Flake) {
  live held = path_of(flake.unbridged.held)
  live loose = path_of(flake.unbridged.loose)

  <FlakePicture label="{flake.recipe.child.label()}’s snowflake, falling apart without its bridges">
    for layer in Layer.all {
      <InLayer layer={layer}>
        <path class="paper" d={@held}/>
        <path class="ghost" d={@loose}/>
      </InLayer>
    }
    for layer in Layer.all {
      <g class="falling" style.animation-delay="{600 + Int(layer) * 5 % 12 * 110}ms">
        <InLayer layer={layer}><path class="loose" d={@loose}/></InLayer>
      </g>
    }
  </FlakePicture>
}

view Bridges(flake: Flake) {
  width = bridges.firm_strip(flake.recipe.dials.min_width())

  <path class="bridges" stroke-width={width} d={lines_of(flake.bridges)}/>
}

// How far the gray goes. Even the smallest paper reaches this far once it's folded.
pub const folded_reach = 206.0

// The template's whole picture is this many steps wide.
pub const template_width = 214.0

// The gray that's cut away. It goes under the paper that's kept.
pub view Scrap() {
  (start, end) = (coordinates(main_fold * folded_reach), coordinates(side_fold * folded_reach))

  <path class="scrap" d="M0 0L{start}A{folded_reach} {folded_reach} 0 0 0 {end}Z"/>
}

// The template, for the very paper that's folded. It has no words, and no outline along a fold,
// where a child would take that for a line to cut.
pub view BareTemplate(flake: Flake) {
  <g class="template bare">
    <Scrap/>
    <path class="keep" d={path_of(flake.loops)}/>
    <path class="cuts" d={cuts_of(flake.loops)}/>
  </g>
}

pub view Template(flake: Flake, is_marked: Bool = false) {
  <svg
    class="template"
    viewBox="-4 -108 {template_width} 120"
    role="img"
    aria-label="{flake.recipe.child.label()}’s cutting template"
  >
    <Scrap/>
    <path class="keep" d={path_of(flake.loops)}/>
    if is_marked {
      <Bridges flake={flake}/>
      <path class="slits" d={lines_of(flake.slits)}/>
    }
    <text x="100" y="9">"fold"</text>
    <text x="100" y="-4" transform="rotate(-30)">"fold"</text>
  </svg>
}
