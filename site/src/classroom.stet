// What the teacher has entered, which is kept in the browser.
import json { Json }
import storage
import widgets/toasts
import ./dials { Dials, PrintAs, Skill }
import ./finer_cuts
import ./recipe { Recipe, with_rivals }
import ./roster { Child }
import ./spelling { spell }

const sample_class = "Freya\nOliver\nZoë\nAmara\nMateo\nSophia\nKai\nNoah"

data Saved {
  names: Text = sample_class,
  dials: Dials = Dials {},
  print_as: PrintAs = :sheets,
  // How often each child's flake has been regrown, by the child's id.
  variations: Map<Text, u32> = Map(),
  // The finest skill that the teacher has allowed each child, if her name needs it, by her id.
  allowed: Map<Text, Skill> = Map(),
}

Saved is Json {
  is_saved = true
  version = 2

  // The skill that a child had counts as the one allowed.
  fn upgrade(take old: SavedV1) -> Saved {
    var allowed = Map<Text, Skill>()
    for child in roster.children_in(old.names) {
      if old.finer.has(child.id()) {
        needed = finer_cuts.skill_to_fit(spell(child.name), old.dials)
        allowed[child.id()] = needed else old.dials.skill
      }
    }

    Saved {
      names: old.names,
      dials: old.dials,
      print_as: old.print_as,
      variations: old.variations,
      allowed,
    }
  }
}

// The children in `finer` were cut at whatever skill had room for their whole names.
data SavedV1 {
  names: Text = sample_class,
  dials: Dials = Dials {},
  print_as: PrintAs = :sheets,
  variations: Map<Text, u32> = Map(),
  finer: List<Text> = [],
}

SavedV1 is Json

fn Saved.recipe_for(self, child: Child) -> Recipe {
  // No child is cut finer than the class, or than the teacher has allowed her.
  claim result.dials.skill == @dials.skill
    or (@allowed.get(child.id()) is some(finest) and not result.dials.skill.is_finer_than(finest))

  skill = match @allowed.get(child.id()) {
    some(allowed) => finer_cuts.skill_for(spell(child.name), @dials, allowed)
    none => @dials.skill
  }

  Recipe { child, variation: @variations.get(child.id()) else 0, dials: Dials { ..@dials, skill } }
}

// Only the dials and what to print say nothing about any child.
fn Saved.without_children(self) -> Saved { Saved { names: "", dials: @dials, print_as: @print_as } }

// Children who were typed since the Clear go last. That can renumber them, so their choices move
// too.
fn Saved.with_children_back(self, cleared: Saved) -> Saved {
  var both = Saved {
    ..cleared,
    names: "{cleared.names.trim()}\n{@names}".trim(),
    dials: @dials,
    print_as: @print_as,
  }

  (typed, all) = (roster.children_in(@names), roster.children_in(both.names))
  for i, child in typed {
    id = all[all.size - typed.size + i].id()
    both.variations.retain((other, _) => other != id)
    both.allowed.retain((other, _) => other != id)
    if @variations.get(child.id()) is some(variation) { both.variations[id] = variation }
    if @allowed.get(child.id()) is some(skill) { both.allowed[id] = skill }
  }

  both
}

const slot_key = "paper-snowflakes"

live saved = storage.slot(slot_key, Saved {})
pub var chosen = 0

pub live names = @saved.value.names
pub live dials = @saved.value.dials
pub live print_as = @saved.value.print_as
live children = roster.children_in(@names)

// A child's choices outlast the name in the list, so even an empty list may leave some.
pub live can_clear = @saved.value != @saved.value.without_children()

pub live recipes = with_rivals(@children.map(child => @saved.value.recipe_for(child)))

// The list may have got shorter since the choice was made, perhaps in another tab.
pub live selected: Recipe? = @recipes.get(@chosen) else @recipes.last()

// Whether a child's recipe has finer cuts than the rest of the class.
pub fn is_cut_finer(recipe: Recipe) -> Bool { recipe.dials.skill.is_finer_than(@dials.skill) }

pub fn select(position: Int) { @chosen = position }

// The name that's being typed is the one that's shown.
fn select_change(text: Str) {
  if roster.first_change(@children, roster.children_in(text)) is some(position) { select(position) }
}

pub fn set_names(text: Str) {
  select_change(text)
  @saved.change(it => it.names = text)
}

pub action clear() {
  // Each call holds the only copy of what it cleared, so none may stop another.
  overlap if running

  cleared = @saved.change(it => replace(edit it, it.without_children()))

  // Beside itself, a slot keeps copies of any saved text that it couldn't read in full.
  for key in Storage.keys(:local) {
    if key.starts_with("{slot_key}.") { _ = Storage.set(:local, key, none) }
  }

  if await toasts.show_with_button("The names were cleared.", "Undo") {
    select_change(@saved.value.with_children_back(cleared).names)
    @saved.change(it => it = it.with_children_back(cleared))
  }
}

pub fn set_dials(turned: Dials) { @saved.change(it => it.dials = turned) }

pub fn set_print_as(choice: PrintAs) { @saved.change(it => it.print_as = choice) }

pub fn regrow(child: Child) {
  @saved.change(it => it.variations.get_or_insert(child.id(), 0) +%= 1)
}

pub fn undo_regrow(child: Child) {
  @saved.change(it => {
    edit variation = it.variations.get_or_insert(child.id(), 0)
    if variation > 0 { variation -= 1 }
  })
}

pub fn allow_finer_cuts(child: Child, skill: Skill) {
  @saved.change(it => it.allowed[child.id()] = skill)
}

pub fn match_class(child: Child) {
  @saved.change(it => it.allowed.retain((id, _) => id != child.id()))
}
