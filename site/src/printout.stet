// Chooses what comes out of the printer: which children, and whether each gets a fold-and-cut sheet
// or a tape-on template.
import ./classroom
import ./flake { Flake }
import ./nursery
import ./recipe { Recipe }
import ./roster { Child }
import ./sheet { Sheet }
import ./square
import ./tape_on { TapeOnCard, TapeOnHeading }

// If this is none, the whole class is printed, as it is from the browser's own menu.
var only: Child? = none

live wanted = classroom.recipes.filter(recipe => @only is none or @only == recipe.child)

pub action print(child: Child?) {
  restart if running

  @only = child
  await next_draw()
  Window.print()
}

task forget_choice {
  loop {
    await Window.wait_for(["afterprint"])
    @only = none
  }
}

pub view Printout() {
  <div id="printout" class="light" class.sheets={classroom.print_as == :sheets}>
    match classroom.print_as {
      :sheets => <Sheets/>
      :templates => <TapeOnTemplates/>
    }
  </div>
}

// A flake from before the dials were turned might not suit the scissors, so it isn't printed.
fn printable(recipe: Recipe) -> Flake? {
  if nursery.is_done(recipe) { nursery.latest(recipe) } else { none }
}

view Sheets() {
  for recipe in @wanted key recipe.child.id() {
    if printable(recipe) is some(flake) {
      <div class="page" style.width="{square.side_mm(recipe.dials.paper_size)}mm">
        <Sheet flake={flake}/>
      </div>
    }
  }
  for recipe in @wanted key recipe.child.id() {
    if printable(recipe) is none { <Missing recipe={recipe}/> }
  }
}

view TapeOnTemplates() {
  <TapeOnHeading/>
  for recipe in @wanted key recipe.child.id() {
    if printable(recipe) is some(flake) {
      <TapeOnCard flake={flake}/>
    } else {
      <Missing recipe={recipe}/>
    }
  }
}

view Missing(recipe: Recipe) {
  <p class="missing">
    if nursery.has_failed(recipe) {
      "{recipe.child.label()}’s snowflake couldn’t be grown. Regrow it, and print that one."
    } else {
      "{recipe.child.label()}’s snowflake was still growing. Print again in a moment."
    }
  </p>
}
