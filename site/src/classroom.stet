// What the teacher has entered, which is kept in the browser.
import json { Json }
import storage
import ./dials { Dials }
import ./flake { Recipe }
import ./roster { Child }

const sample_class = "Freya\nOliver\nZoë\nAmara\nMateo\nSophia\nKai\nNoah"

data Saved {
  names: Text = sample_class,
  dials: Dials = Dials {},
  // How often each child's flake has been regrown, by the child's id.
  variations: Map<Text, u32> = Map(),
  // The ids of children who may have finer cuts than the dial says, if their names need that.
  finer: List<Text> = [],
}

Saved is Json

live saved = storage.slot("paper-snowflakes", Saved {})
pub var chosen = 0

pub live names = @saved.value.names
pub live dials = @saved.value.dials
live children = roster.children_in(@names)

pub live recipes = @children.map(child => recipe_for(child))

// The list may have got shorter since the choice was made, perhaps in another tab.
pub live selected: Recipe? = @recipes.get(@chosen) else @recipes.last()

fn recipe_for(child: Child) -> Recipe {
  needed = if @saved.value.finer.has(child.id()) {
    flake.skill_to_fit(child.name, @dials)
  } else {
    none
  }

  Recipe {
    child,
    variation: @saved.value.variations.get(child.id()) else 0,
    dials: Dials { ..@dials, skill: needed else @dials.skill },
  }
}

pub fn select(position: Int) { @chosen = position }

// The name that's being typed is the one that's shown.
pub fn set_names(text: Str) {
  if roster.first_change(@children, roster.children_in(text)) is some(position) { select(position) }
  @saved.change(it => it.names = text)
}

pub fn set_dials(turned: Dials) { @saved.change(it => it.dials = turned) }

pub fn regrow(child: Child) {
  @saved.change(it => it.variations.get_or_insert(child.id(), 0) +%= 1)
}

pub fn undo_regrow(child: Child) {
  @saved.change(it => {
    edit variation = it.variations.get_or_insert(child.id(), 0)
    if variation > 0 { variation -= 1 }
  })
}

pub fn allow_finer_cuts(child: Child, is_allowed: Bool) {
  @saved.change(it => {
    it.finer.retain(id => id != child.id())
    if is_allowed { it.finer.push(child.id()) }
  })
}
