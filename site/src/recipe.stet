// All that a child's flake depends on.
import ./dials { Dials }
import ./fit { letters_for }
import ./roster { Child }
import ./spelling { Form }

// The same recipe always gives the same flake. `variation` counts the times it's been regrown, and
// `rivals` are the earlier children who'd be cut with the same letters at these dials.
pub data Recipe { child: Child, variation: Int, dials: Dials, rivals: List<Child> = [] }

// The flake that this one keeps clear of, for one of its rivals. It's her first, at these dials, so
// that her regrowths and finer cuts change nobody else's.
pub fn Recipe.rival(self, position: Int) -> Recipe {
  Recipe { child: @rivals[position], variation: 0, dials: @dials, rivals: @rivals[..position] }
}

// Designs are chosen with no thread hole, so that the switch changes nobody's.
pub type BareRecipe = Recipe where not it.dials.has_thread_hole

pub fn Recipe.without_hole(self) -> BareRecipe {
  Recipe { ..self, dials: Dials { ..@dials, has_thread_hole: false } }
}

// Fills in the rivals for a whole class.
pub fn with_rivals(recipes: [Recipe]) -> List<Recipe> {
  var forms_at = Map<Dials, List<List<Form>>>(), filled = List<Recipe>()
  for position, recipe in recipes {
    edit forms = forms_at.get_or_insert(recipe.dials, [])
    for other in recipes[forms.size..position + 1] {
      forms.push(spelling.forms_of(letters_for(other.child, recipe.dials)))
    }

    var rivals = List<Child>()
    for earlier in 0..position {
      if forms[earlier] == forms[position] { rivals.push(recipes[earlier].child) }
    }

    filled.push(Recipe { ..recipe, rivals })
  }

  filled
}
