// One child's flake, opened beside its template.
import icons { Icon }
import widgets/tabs
import ./classroom
import ./drawing { Opened, Template, WithBridgesMarked, WithoutBridges }
import ./fit_note { FitNote }
import ./flake { Flake }
import ./nursery
import ./print_buttons { PrintOneButton }
import ./roster { Child }

table Picture | label: Str {
  opened      | "Opened"
  bridges     | "Bridges"
  unbridged   | "Without bridges"
}

pub view Workbench() {
  <section id="workbench" class="workbench" aria-label="The chosen snowflake">
    if classroom.selected is some(recipe) and nursery.has_failed(recipe) {
      <Failure child={recipe.child}/>
    } else if nursery.on_show is some(flake) {
      <Bench flake={flake}/>
    } else if classroom.selected is none {
      <p class="waiting">"Type a name, and a snowflake will grow round it."</p>
    } else {
      <p class="waiting">"Growing…"</p>
    }
  </section>
}

view Failure(child: Child) {
  <div class="failure">
    <p class="waiting">
      "{child.label()}’s snowflake couldn’t be grown. Regrow it, or turn a dial."
    </p>
    <RegrowButton child={child}/>
  </div>
}

view RegrowButton(child: Child) {
  <button on.click={classroom.regrow(child)}><Icon name={icons.refresh_cw}/>"Regrow"</button>
}

view Bench(flake: Flake) {
  var picture = Picture.opened

  <div id="stage" class="stage">
    <tabs.Panel id="picture">
      match @picture {
        // It unfolds afresh for another child or a regrowth, but not at each letter or turn of a
        // dial.
        :opened => <Opened
          key={(classroom.chosen, flake.recipe.variation)}
          flake={flake}
          is_unfolding
        />
        :bridges => <WithBridgesMarked flake={flake}/>
        :unbridged => <WithoutBridges key={flake.recipe} flake={flake}/>
      }
    </tabs.Panel>
    <tabs.Tabs
      id="picture"
      aria-label="Picture"
      items={Picture.all}
      selected={@picture}
      on.select={@picture = value}
    >
      view label(tab) { {tab.label} }
    </tabs.Tabs>
  </div>
  <div class="details">
    <h2>{flake.recipe.child.label()}</h2>
    <FitNote flake={flake}/>
    <figure>
      <Template flake={flake} is_marked={@picture == :bridges}/>
      <figcaption>
        if @picture == :bridges {
          "Bridges are orange, and slits are blue."
        } else {
          "Keep the white, and cut away the gray."
        }
      </figcaption>
    </figure>
    <Figures flake={flake}/>
    <div class="row">
      <RegrowButton child={flake.recipe.child}/>
      <button
        class="icon"
        aria-label="Back to the one before"
        data-tip="Back to the one before"
        disabled={flake.recipe.variation == 0}
        on.click={classroom.undo_regrow(flake.recipe.child)}
      >
        <Icon name={icons.undo_2}/>
      </button>
      <PrintOneButton flake={flake}/>
    </div>
  </div>
}

view Figures(flake: Flake) {
  <div>
    <h3>"In each of its twelve wedges"</h3>
    <dl>
      <div><dt>"Loose pieces"</dt><dd>{flake.unbridged.loose_count()}</dd></div>
      <div><dt>"Bridges"</dt><dd>{flake.bridges.size}</dd></div>
      <div><dt>"Notches"</dt><dd>{flake.notch_count}</dd></div>
      <div><dt>"Slits"</dt><dd>{flake.slits.size}</dd></div>
    </dl>
  </div>
}
