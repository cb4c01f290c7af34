// Grows the flakes one at a time in a worker, so that typing stays smooth in a class of any size.
import worker
import ./classroom
import ./flake { Flake, Recipe }

// Each child's latest flake, by id. It may be from before a dial was turned.
var flakes = Map<Text, Flake>()

// This stays on show while a new name is growing, so that the page doesn't blink at each letter.
var last_selected: Flake? = none

pub live on_show: Flake? = match classroom.selected {
  some(recipe) => latest(recipe) else @last_selected
  none => none
}

pub live waiting = classroom.recipes.filter(recipe => not is_ready(recipe))

// How many flakes don't show the whole of their names.
pub live shortfall_count =
  classroom.recipes.count(recipe => latest(recipe) is some(flake) and flake.fit != :whole)

pub fn latest(recipe: Recipe) -> Flake? { @flakes.get(recipe.child.id()) }
pub fn is_ready(recipe: Recipe) -> Bool { @flakes.get(recipe.child.id())?.recipe == recipe }

fn next_to_grow() -> Recipe? {
  if classroom.selected is some(recipe) and not is_ready(recipe) { return recipe }
  @waiting.first()
}

task grow_flakes {
  run while not @waiting.is_empty()

  while next_to_grow() is some(recipe) {
    was_selected = classroom.selected == recipe

    // If the worker's script can't be loaded, the page does the work itself.
    flake = await worker.run(() => Flake.grow(recipe)) else Flake.grow(recipe)
    if was_selected { @last_selected = flake }
    keep(flake)
  }
}

fn keep(flake: Flake) {
  @flakes[flake.recipe.child.id()] = flake
  ids = Set.of(classroom.recipes.map(recipe => recipe.child.id()))
  @flakes.retain((id, _) => ids.has(id))
}
