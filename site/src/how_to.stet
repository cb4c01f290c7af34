// The folding steps on the screen. For sheets they're the chosen child's own, to lead a class
// through.
import ./classroom
import ./nursery
import ./sheet { Sheet }
import ./sheet_steps { PlainSquare, SheetSteps }
import ./tape_on_steps { TapeOnSteps }

pub view HowTo() {
  <section class="how-to">
    <h2>"From {classroom.print_as.noun} to snowflake"</h2>
    match classroom.print_as {
      :sheets => <ChosenSheetSteps/>
      :templates => <TapeOnSteps/>
    }
  </section>
}

view ChosenSheetSteps() {
  live chosen = if classroom.selected is some(recipe) { nursery.latest(recipe) } else { none }

  <SheetSteps class="large-steps" tool={classroom.dials.tool} flake={@chosen}>
    if @chosen is some(flake) {
      <div class="whole-sheet" role="img" aria-label="{flake.recipe.child.label()}’s sheet">
        <Sheet flake={flake}/>
      </div>
    } else {
      <PlainSquare/>
    }
  </SheetSteps>
}
