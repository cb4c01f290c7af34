// Grows the flakes one at a time, and keeps them.
import ./classroom
import ./flake { Flake, Recipe }
import ./grower
import ./likeness { Look }
import ./roster { Child }

// `flake` is none if the recipe couldn't be grown.
data Outcome { recipe: Recipe, flake: Flake? }

// Each child's latest outcome, by id. It may be from before a dial was turned.
var outcomes = Map<Text, Outcome>()

// This stays on show while a new name is growing, so that the page doesn't blink at each letter.
var last_selected: Flake? = none

pub live on_show: Flake? = match classroom.selected {
  some(recipe) => latest(recipe) else @last_selected
  none => none
}

pub live waiting = classroom.recipes.filter(recipe => not is_done(recipe))

// How many flakes don't show the whole of their names.
pub live shortfall_count =
  classroom.recipes.count(recipe => latest(recipe) is some(flake) and flake.fit != :whole)

pub live failed = classroom.recipes.filter(recipe => has_failed(recipe))

live looks: List<Look?> = classroom.recipes.map(recipe => latest(recipe)?.look)

// For each child in the class, the first earlier one whose flake looks like hers.
pub live twins: List<Child?> = List.filled_by(@looks.size, position => {
  likeness.first_twin(@looks, position).map(first => classroom.recipes[first].child)
})

pub fn latest(recipe: Recipe) -> Flake? { (try @outcomes.get(recipe.child.id())).flake }
pub fn is_done(recipe: Recipe) -> Bool { @outcomes.get(recipe.child.id())?.recipe == recipe }
pub fn has_failed(recipe: Recipe) -> Bool { is_done(recipe) and latest(recipe) is none }

fn next_to_grow() -> Recipe? {
  if classroom.selected is some(recipe) and not is_done(recipe) { return recipe }
  @waiting.first()
}

task grow_flakes {
  run while not @waiting.is_empty()

  while next_to_grow() is some(recipe) {
    was_selected = classroom.selected == recipe
    flake = await grower.try_to_grow(recipe)
    if was_selected { @last_selected = flake }
    keep(Outcome { recipe, flake })
  }
}

fn keep(outcome: Outcome) {
  @outcomes[outcome.recipe.child.id()] = outcome
  ids = Set.of(classroom.recipes.map(recipe => recipe.child.id()))
  @outcomes.retain((id, _) => ids.has(id))
}
