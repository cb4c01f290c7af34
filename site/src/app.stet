import ./cutout { Cutout }
import ./design { Design }
import ./dials { Dials }
import ./lettering
import ./outline
import ./spelling
import ./unfolding { Layer }

var name = "Noah"

live path = path_for(@name)

fn path_for(typed: Str) -> Text {
  dials = Dials {}
  letters = lettering.fitting(spelling.spell(typed), dials.pen())
  cutout = Cutout.of(Design.of(letters, dials, 1).wedge, dials.min_width(), dials.tool)
  loops = outline.trace_loops(cutout.paper, cutout.wedge)
  loops.map(corners => "M{corners.map(it => "{it.x} {-it.y}").join(" ")}Z").join("")
}

view Page() {
  <main class="flow narrow">
    <label>"Name" <input value={edit @name}/></label>
    <svg viewBox="-200 -200 400 400" fill="steelblue" role="img" aria-label="A snowflake">
      for layer in Layer.all {
        flip = if layer.is_mirrored { -1 } else { 1 }
        <path d={@path} transform="rotate({-60 * layer.sixths}) scale(1 {flip})"/>
      }
    </svg>
  </main>
}
