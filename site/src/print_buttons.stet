// The buttons that print, and what the teacher should know before she presses one.
import icons { Icon }
import ./classroom
import ./flake { Flake }
import ./nursery
import ./printout

pub view PrintClassButton() {
  live count = classroom.recipes.size - nursery.failed.size

  <button
    class="primary"
    disabled={@count == 0 or not nursery.waiting.is_empty()}
    on.click={printout.print(none)}
  >
    <Icon name={icons.printer}/>"Print {@count.with_noun(classroom.print_as.noun)}"
  </button>
  if classroom.print_as == :sheets and classroom.dials.paper_size == :large {
    <small class="caution">
      "These sheets need {classroom.dials.paper_size.label} paper in the printer. Tape-on templates don’t."
    </small>
  }
  if not nursery.failed.is_empty() {
    <small class="caution">
      "There’s no {classroom.print_as.noun} for {nursery.failed.map(recipe => recipe.child.label()).join(", ")}. See the window below."
    </small>
  }
  if nursery.shortfall_count > 0 {
    <small class="caution">
      "{nursery.shortfall_count.with_noun("name isn’t", "names aren’t")} cut in full. See the window below."
    </small>
  }
}

pub view PrintOneButton(flake: Flake) {
  <button
    disabled={classroom.selected != flake.recipe}
    on.click={printout.print(flake.recipe.child)}
  >
    <Icon name={icons.printer}/>"Print this one"
  </button>
}
