// Grows a child's flake, with a design that's unlike her rivals'. The page calls only `grow`.
import ./flake { Flake }
import ./likeness { Look }
import ./plan { Choice, Plan, choice_count }
import ./recipe { BareRecipe, Recipe }

// `bare_look` is how the flake looks with no thread hole, which later children keep clear of.
pub data Grown { flake: Flake, bare_look: Look }

// The design is settled with no thread hole, so `others` are bare looks. If the recipe has a hole,
// that design is then planned again.
pub fn grow(recipe: Recipe, others: [Look]) -> Grown? {
  claim if not recipe.dials.has_thread_hole {
    identical(result?.flake, first_unlike(recipe.without_hole(), others))
  }

  claim if result is some(grown) {
    first_unlike(recipe.without_hole(), others) is some(bare)
      and grown.flake.is_true_to(recipe, bare.design_id)
      and identical(grown.bare_look, bare.look)
  }

  bare = try first_unlike(recipe.without_hole(), others)
  bare_look = bare.look
  if not recipe.dials.has_thread_hole { return Grown { flake: bare, bare_look } }
  Grown { flake: Flake.traced_from(try Plan.of(recipe, bare.design_id)), bare_look }
}

// The first candidate that looks like none of the others, or else the child's own design.
fn first_unlike(recipe: BareRecipe, others: [Look]) -> Flake? {
  claim if result is some(flake) { flake.is_true_to(recipe, flake.design_id) }
  claim if recipe.dials.tool == :knife { result is not none }

  claim if candidate(recipe, 0) is some(first) and is_unlike(first, others) {
    result is some(flake) and identical(flake, first)
  }

  // It settles for a look-alike only if every choice is one, or can't be grown.
  claim if result is some(flake) and not is_unlike(flake, others) {
    every choice: Choice {
      if candidate(recipe, choice) is some(other) { not is_unlike(other, others) }
    }
  }

  own = try candidate(recipe, 0)
  if is_unlike(own, others) { return own }
  for choice in 1..choice_count {
    if candidate(recipe, choice) is some(flake) and is_unlike(flake, others) { return flake }
  }

  own
}

fn candidate(recipe: BareRecipe, choice: Choice) -> Flake? {
  claim if result is some(flake) {
    flake.is_true_to(recipe, flake.design_id) and flake.design_id.choice == choice
  }

  claim if recipe.dials.tool == :knife { result is not none }

  Flake.traced_from(try Plan.first_workable(recipe, choice))
}

fn is_unlike(flake: Flake, others: [Look]) -> Bool {
  not others.any(other => flake.look.is_like(other))
}
