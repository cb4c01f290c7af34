// What the teacher has entered, in the form that the browser keeps.
import json { Json }
import ./dials { Dials, PrintAs, Skill }
import ./finer_cuts
import ./recipe { Recipe }
import ./roster { Child }
import ./saved_class_v1 { SavedV1 }
import ./spelling { spell }

pub const sample_class = "Freya\nOliver\nZoë\nAmara\nMateo\nSophia\nKai\nNoah"

pub data Saved {
  names: Text = sample_class,
  dials: Dials = Dials {},
  print_as: PrintAs = :sheets,
  // How often each child's flake has been regrown, by the child's id.
  variations: Map<Text, u32> = Map(),
  // The finest skill that the teacher has allowed each child, if her name needs it, by her id.
  allowed: Map<Text, Skill> = Map(),
}

pub Saved is Json {
  is_saved = true
  version = 2

  fn upgrade(take old: SavedV1) -> Saved {
    allowed = old.finer_skills()
    Saved {
      names: old.names,
      dials: old.dials,
      print_as: old.print_as,
      variations: old.variations,
      allowed,
    }
  }
}

pub fn Saved.recipe_for(self, child: Child) -> Recipe {
  // No child is cut finer than the class, or than the teacher has allowed her.
  claim result.dials.skill == @dials.skill
    or (@allowed.get(child.id()) is some(finest) and not result.dials.skill.is_finer_than(finest))

  skill = match @allowed.get(child.id()) {
    some(allowed) => finer_cuts.skill_for(spell(child.name), @dials, allowed)
    none => @dials.skill
  }

  Recipe { child, variation: @variations.get(child.id()) else 0, dials: Dials { ..@dials, skill } }
}

// Only the dials and what to print say nothing about any child.
pub fn Saved.without_children(self) -> Saved {
  Saved { names: "", dials: @dials, print_as: @print_as }
}

// Children who were typed since the Clear go last. That can renumber them, so their choices move
// too.
pub fn Saved.with_children_back(self, cleared: Saved) -> Saved {
  var both = Saved {
    ..cleared,
    names: "{cleared.names.trim()}\n{@names}".trim(),
    dials: @dials,
    print_as: @print_as,
  }

  (typed, all) = (roster.children_in(@names), roster.children_in(both.names))
  for i, child in typed {
    id = all[all.size - typed.size + i].id()
    both.variations.retain((other, _) => other != id)
    both.allowed.retain((other, _) => other != id)
    if @variations.get(child.id()) is some(variation) { both.variations[id] = variation }
    if @allowed.get(child.id()) is some(skill) { both.allowed[id] = skill }
  }

  both
}
