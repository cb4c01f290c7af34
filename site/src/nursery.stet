// Grows the flakes one at a time, and keeps them.
import ./classroom
import ./dials { Skill }
import ./flake { Flake }
import ./grower
import ./likeness { Look }
import ./recipe { Recipe }
import ./roster { Child }

// `flake` is none if the recipe couldn't be grown.
data Outcome { recipe: Recipe, flake: Flake? }

// Each child's latest outcome, by id. It may be from before a dial was turned.
var outcomes = Map<Text, Outcome>()

// What a flake that hasn't been regrown looks like, for later children to keep clear of.
data First { recipe: Recipe, look: Look? }

// These are by id and skill, since a child with finer cuts has rivals at her own skill.
var firsts = Map<(Text, Skill), First>()

// This stays on show while a new name is growing, so that the page doesn't blink at each letter.
var last_selected: Flake? = none

pub live on_show: Flake? = match classroom.selected {
  some(recipe) => latest(recipe) else @last_selected
  none => none
}

pub live waiting = classroom.recipes.filter(recipe => not is_done(recipe))

// How many flakes don't show the whole of their names.
pub live shortfall_count =
  classroom.recipes.count(recipe => latest(recipe) is some(flake) and flake.fit != :whole)

pub live failed = classroom.recipes.filter(recipe => has_failed(recipe))

live looks: List<Look?> = classroom.recipes.map(recipe => latest(recipe)?.look)

// For each child in the class, the first earlier one whose flake looks like hers.
pub live twins: List<Child?> = List.filled_by(@looks.size, position => {
  likeness.first_twin(@looks, position).map(first => classroom.recipes[first].child)
})

pub fn latest(recipe: Recipe) -> Flake? { (try @outcomes.get(recipe.child.id())).flake }
pub fn is_done(recipe: Recipe) -> Bool { @outcomes.get(recipe.child.id())?.recipe == recipe }
pub fn has_failed(recipe: Recipe) -> Bool { is_done(recipe) and latest(recipe) is none }

fn next_to_grow() -> Recipe? {
  if classroom.selected is some(recipe) and not is_done(recipe) { return recipe }
  @waiting.first()
}

task grow_flakes {
  run while not @waiting.is_empty()

  while next_to_grow() is some(wanted) {
    (recipe, others) = next_step(wanted)
    (was_selected, was_waiting) = (classroom.selected == recipe, @waiting.has(recipe))
    grown = await grower.try_to_grow(recipe, others)
    bare_look = grown?.bare_look
    flake = grown?.flake
    if was_selected { @last_selected = flake }
    if recipe.variation == 0 { @firsts[key_of(recipe)] = First { recipe, look: bare_look } }

    if was_waiting { @outcomes[recipe.child.id()] = Outcome { recipe, flake } }
    forget_leavers()
  }
}

fn key_of(recipe: Recipe) -> (Text, Skill) { (recipe.child.id(), recipe.dials.skill) }

// What to grow next on the way to a recipe, and what that mustn't look like. Its rivals come first.
fn next_step(recipe: Recipe) -> (Recipe, List<Look>) {
  var others = List<Look>()
  for position in 0..recipe.rivals.size {
    rival = recipe.rival(position)
    first = @firsts.get(key_of(rival)) else return (rival, others)
    if first.recipe != rival { return (rival, others) }
    if first.look is some(look) { others.push(look) }
  }

  (recipe, others)
}

fn forget_leavers() {
  ids = Set.of(classroom.recipes.map(recipe => recipe.child.id()))
  @outcomes.retain((id, _) => ids.has(id))
  @firsts.retain((key, _) => ids.has(key.0))
}
