// The whole class, hung in a window.
import icons { Icon }
import ./classroom
import ./drawing { Opened }
import ./nursery
import ./recipe { Recipe }
import ./roster { Child }

pub view ClassWindow() {
  <section class="window" aria-labelledby="window-title">
    <header>
      <h2 id="window-title">"The classroom window"</h2>
      <p id="progress">{progress()}</p>
    </header>
    <ul class="panes">
      for position, recipe in classroom.recipes key recipe.child.id() {
        twin = nursery.twins.get(position) else none
        <li><Pane recipe={recipe} twin={twin} on.choose={choose(position)}/></li>
      }
    </ul>
  </section>
}

fn progress() -> Text {
  (total, waiting) = (classroom.recipes.size, nursery.waiting.size)
  if total == 0 { return "It’s empty until there are some names." }
  if waiting > 0 {
    "{total - waiting} of {total} grown…"
  } else {
    "Choose a snowflake to see it up close."
  }
}

fn choose(position: Int) {
  classroom.select(position)
  Window.scroll_into_view("stage")
}

view Pane(recipe: Recipe, twin: Child?, on.choose) {
  <button
    class="plain pane"
    class.growing={not nursery.is_done(recipe)}
    aria-label="Show {recipe.child.label()}’s snowflake"
    aria-pressed={classroom.selected == recipe}
    on.click={on.choose()}
  >
    <span class="hanger">
      if nursery.latest(recipe) is some(flake) {
        <Opened flake={flake}/>
      } else {
        <Icon name={icons.snowflake}/>
      }
    </span>
    <span class="name">{recipe.child.label()}</span>
    if nursery.latest(recipe) is some(flake) and flake.fit != :whole {
      <small class="shortfall">
        if flake.fit == :no_letters { "has no letters" } else { "is cut as {flake.lettering}" }
      </small>
    } else if nursery.has_failed(recipe) {
      <small class="shortfall">"couldn’t be grown"</small>
    }
    if classroom.is_cut_finer(recipe) {
      <small class="finer">"is cut at {recipe.dials.skill.label}"</small>
    }
    if twin is some(earlier) { <small class="twin">"looks like {earlier.label()}'s"</small> }
  </button>
}
