// What comes out of the printer: a sheet for each child, or else her template beside its opened
// flake. Either way, the template is at its true size.
import icons { Icon }
import ./card_lines { CardLines }
import ./classroom
import ./drawing { Opened, Template, template_width }
import ./flake { Flake }
import ./nursery
import ./recipe { Recipe }
import ./roster { Child }
import ./sheet { Sheet }
import ./square
import ./tape_on_steps { TapeOnSteps }

// If this is none, the whole class is printed, as it is from the browser's own menu.
var only: Child? = none

live wanted = classroom.recipes.filter(recipe => @only is none or @only == recipe.child)

action print(child: Child?) {
  restart if running

  @only = child
  await next_draw()
  Window.print()
}

task forget_choice {
  loop {
    await Window.wait_for(["afterprint"])
    @only = none
  }
}

pub view PrintClassButton() {
  live count = classroom.recipes.size - nursery.failed.size

  <button
    class="primary"
    disabled={@count == 0 or not nursery.waiting.is_empty()}
    on.click={print(none)}
  >
    <Icon name={icons.printer}/>"Print {@count.with_noun(classroom.print_as.noun)}"
  </button>
  if classroom.print_as == :sheets and classroom.dials.paper_size == :large {
    <small class="caution">
      "These sheets need {classroom.dials.paper_size.label} paper in the printer. Tape-on templates don’t."
    </small>
  }
  if not nursery.failed.is_empty() {
    <small class="caution">
      "There’s no {classroom.print_as.noun} for {nursery.failed.map(recipe => recipe.child.label()).join(", ")}. See the window below."
    </small>
  }
  if nursery.shortfall_count > 0 {
    <small class="caution">
      "{nursery.shortfall_count.with_noun("name isn’t", "names aren’t")} cut in full. See the window below."
    </small>
  }
}

pub view PrintOneButton(flake: Flake) {
  <button disabled={classroom.selected != flake.recipe} on.click={print(flake.recipe.child)}>
    <Icon name={icons.printer}/>"Print this one"
  </button>
}

pub view Printout() {
  <div id="printout" class="light" class.sheets={classroom.print_as == :sheets}>
    match classroom.print_as {
      :sheets => <Sheets/>
      :templates => <Templates/>
    }
  </div>
}

// A flake from before the dials were turned might not suit the scissors, so it isn't printed.
fn printable(recipe: Recipe) -> Flake? {
  if nursery.is_done(recipe) { nursery.latest(recipe) } else { none }
}

view Sheets() {
  for recipe in @wanted key recipe.child.id() {
    if printable(recipe) is some(flake) {
      <div class="page" style.width="{square.side_mm(recipe.dials.paper_size)}mm">
        <Sheet flake={flake}/>
      </div>
    }
  }
  for recipe in @wanted key recipe.child.id() {
    if printable(recipe) is none { <Missing recipe={recipe}/> }
  }
}

view Templates() {
  <header>
    <h1>"Names in Paper Snowflakes"</h1>
    <p class="scale">"Print at 100%, so this is 5 cm long." <span id="ruler"></span></p>
  </header>
  <TapeOnSteps/>
  for recipe in @wanted key recipe.child.id() {
    if printable(recipe) is some(flake) {
      <Card flake={flake}/>
    } else {
      <Missing recipe={recipe}/>
    }
  }
}

view Missing(recipe: Recipe) {
  <p class="missing">
    if nursery.has_failed(recipe) {
      "{recipe.child.label()}’s snowflake couldn’t be grown. Regrow it, and print that one."
    } else {
      "{recipe.child.label()}’s snowflake was still growing. Print again in a moment."
    }
  </p>
}

view Card(flake: Flake) {
  live dials = flake.recipe.dials

  <article>
    <div
      class="true-size"
      style.width="{(template_width * @dials.paper_size.mm_per_step()).round_to(2)}mm"
    >
      <hgroup>
        <h2>{flake.recipe.child.label()}</h2>
        <CardLines flake={flake}/>
      </hgroup>
      <Template flake={flake}/>
    </div>
    <div class="preview"><Opened flake={flake}/></div>
  </article>
}
