// One child's flake, opened beside its template.
import icons { Icon }
import ./classroom
import ./drawing { Opened, Template }
import ./flake { Flake }
import ./nursery

pub view Workbench() {
  <section id="workbench" class="workbench" aria-label="The chosen snowflake">
    if nursery.on_show is some(flake) {
      <Bench flake={flake}/>
    } else if classroom.selected is none {
      <p class="waiting">"Type a name, and a snowflake will grow round it."</p>
    } else {
      <p class="waiting">"Growing…"</p>
    }
  </section>
}

view Bench(flake: Flake) {
  <div class="stage"><Opened flake={flake}/></div>
  <div class="details">
    <header>
      <h2>{flake.recipe.child.label()}</h2>
      <button on.click={classroom.regrow(flake.recipe.child)}>
        <Icon name={icons.refresh_cw}/>"Regrow"
      </button>
    </header>
    <figure class="light">
      <Template flake={flake}/>
      <figcaption>"Keep the white, and cut away the gray."</figcaption>
    </figure>
  </div>
}
