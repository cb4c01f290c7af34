// Grows flakes for the tests, with no page.
import unicode
import ./dials { Dials }
import ./drawing
import ./flake { Flake }
import ./growing
import ./lettering
import ./plan { Choice, Plan }
import ./recipe { Recipe }
import ./roster { Child }
import ./spelling

pub fn recipe_for(name: Str, dials: Dials = Dials {}, variation: Int = 0) -> Recipe {
  Recipe { child: Child { name, key: unicode.name_key(name), namesakes: 0 }, variation, dials }
}

// As the page grows it, for a child who has no rivals.
pub fn flake_for(recipe: Recipe) -> Flake {
  growing.grow(recipe, [])?.flake else panic("it couldn't be grown")
}

pub fn plan_for(recipe: Recipe, choice: Choice = 0) -> Plan {
  bare = Plan.first_workable(recipe.without_hole(), choice) else panic("it couldn't be planned")
  if not recipe.dials.has_thread_hole { return bare }
  Plan.of(recipe, bare.design_id) else panic("it couldn't take a thread hole")
}

pub fn grown(name: Str, dials: Dials = Dials {}, variation: Int = 0) -> Flake {
  flake_for(recipe_for(name, dials: dials, variation: variation))
}

// The path that the page should draw for a child who has no rivals.
pub fn outline_of(name: Str, dials: Dials = Dials {}, variation: Int = 0) -> Text {
  drawing.path_of(grown(name, dials: dials, variation: variation).loops)
}

// As much of a name as these dials have room for.
pub fn cut_as(name: Str, dials: Dials) -> Text {
  spelling.text_of(lettering.fitting(spelling.spell(name), dials.pen()))
}
