// The class that's on the page, and what the buttons do to it. Every change is saved at once.
import storage
import widgets/toasts
import ./dials { Dials, PrintAs, Skill }
import ./recipe { Recipe, with_rivals }
import ./roster { Child }
import ./saved_class { Saved }

const slot_key = "paper-snowflakes"

live saved = storage.slot(slot_key, Saved {})
pub var chosen = 0

pub live names = @saved.value.names
pub live dials = @saved.value.dials
pub live print_as = @saved.value.print_as
live children = roster.children_in(@names)

// A child's choices outlast the name in the list, so even an empty list may leave some.
pub live can_clear = @saved.value != @saved.value.without_children()

pub live recipes = with_rivals(@children.map(child => @saved.value.recipe_for(child)))

// The list may have got shorter since the choice was made, perhaps in another tab.
pub live selected: Recipe? = @recipes.get(@chosen) else @recipes.last()

// Whether a child's recipe has finer cuts than the rest of the class.
pub fn is_cut_finer(recipe: Recipe) -> Bool { recipe.dials.skill.is_finer_than(@dials.skill) }

pub fn select(position: Int) { @chosen = position }

// The name that's being typed is the one that's shown.
fn select_change(text: Str) {
  if roster.first_change(@children, roster.children_in(text)) is some(position) { select(position) }
}

pub fn set_names(text: Str) {
  select_change(text)
  @saved.change(it => it.names = text)
}

pub action clear() {
  // Each call holds the only copy of what it cleared, so none may stop another.
  overlap if running

  cleared = @saved.change(it => replace(edit it, it.without_children()))

  // Beside itself, a slot keeps copies of any saved text that it couldn't read in full.
  for key in Storage.keys(:local) {
    if key.starts_with("{slot_key}.") { _ = Storage.set(:local, key, none) }
  }

  if await toasts.show_with_button("The names were cleared.", "Undo") {
    select_change(@saved.value.with_children_back(cleared).names)
    @saved.change(it => it = it.with_children_back(cleared))
  }
}

pub fn set_dials(turned: Dials) { @saved.change(it => it.dials = turned) }

pub fn set_print_as(choice: PrintAs) { @saved.change(it => it.print_as = choice) }

pub fn regrow(child: Child) {
  @saved.change(it => it.variations.get_or_insert(child.id(), 0) +%= 1)
}

pub fn undo_regrow(child: Child) {
  @saved.change(it => {
    edit variation = it.variations.get_or_insert(child.id(), 0)
    if variation > 0 { variation -= 1 }
  })
}

pub fn allow_finer_cuts(child: Child, skill: Skill) {
  @saved.change(it => it.allowed[child.id()] = skill)
}

pub fn match_class(child: Child) {
  @saved.change(it => it.allowed.retain((id, _) => id != child.id()))
}
