import runs
import sim
import ./specimens { recipe_for }

data PanicsOnBen {}

PanicsOnBen is Grower {
  fn grow(self, recipe: Recipe, _others: List<Look>) -> Grower.grow {
    if recipe.child.name == "Ben" { panic("a mistake that only Ben's flake meets") }
    :grown(growing.grow(recipe, []) else return :failed)
  }
}

test "a panic costs just the flake that it's in" with Grower = PanicsOnBen {} {
  // A fake that panics never gives a delayed answer, so this one has to answer at once.
  sim.set_max_delay(0ms)
  sim.allow_panics(1)
  runs.scope(() => {
    expect try_to_grow(recipe_for("Ben"), []) is none
    expect try_to_grow(recipe_for("Cy"), [])?.flake.lettering == "CY"
  })
}
