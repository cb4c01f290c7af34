// What the teacher has entered, which is kept in the browser.
import json { Json }
import storage
import ./dials { Dials }
import ./flake { Recipe }
import ./roster { Child }

const sample_class = "Freya\nOliver\nZoë\nAmara\nMateo\nSophia\nKai\nNoah"

data Saved {
  names: Text = sample_class,
  dials: Dials = Dials {},
  // How often each child's flake has been regrown, by the child's id.
  variations: Map<Text, u32> = Map(),
}

Saved is Json

live saved = storage.slot("paper-snowflakes", Saved {})
pub var chosen = 0

pub live names = @saved.value.names
pub live dials = @saved.value.dials
live children = roster.children_in(@names)

pub live recipes =
  @children.map(child => Recipe { child, variation: variation_of(child), dials: @dials })

// The list may have got shorter since the choice was made, perhaps in another tab.
pub live selected: Recipe? = @recipes.get(@chosen) else @recipes.last()

fn variation_of(child: Child) -> Int { @saved.value.variations.get(child.id()) else 0 }

pub fn select(position: Int) { @chosen = position }

// The name that's being typed is the one that's shown.
pub fn set_names(text: Str) {
  if roster.first_change(@children, roster.children_in(text)) is some(position) { select(position) }
  @saved.change(it => it.names = text)
}

pub fn set_dials(turned: Dials) { @saved.change(it => it.dials = turned) }

pub fn regrow(child: Child) {
  @saved.change(it => it.variations.get_or_insert(child.id(), 0) +%= 1)
}
