// Says when a flake doesn't show a child's whole name, and what can be done about it.
import ./classroom
import ./finer_cuts { advice_for }
import ./flake { Flake }
import ./spelling { spell }

pub view FitNote(flake: Flake) {
  live child = flake.recipe.child
  live skill = flake.recipe.dials.skill

  // Right after the dial is turned, the flake on show is still from before.
  live is_finer = classroom.selected == flake.recipe and classroom.is_cut_finer(flake.recipe)

  <div id="fit-note" role="status">
    match flake.fit {
      :whole => {}
      :too_long => <p>"The whole name doesn’t fit, so it’s cut as {flake.lettering}."</p>
      :missing_letters => <p>
        "Some of this name isn’t in the page’s alphabet, so it’s cut as {flake.lettering}."
      </p>
      :no_letters => <p>
        "This flake has no name in it. The page can cut Latin, Greek and Cyrillic letters."
      </p>
    }
    match advice_for(spell(@child.name), flake.recipe.dials) {
      some(:finer_cuts(finer)) => <button
        class="small"
        on.click={classroom.allow_finer_cuts(@child, finer)}
      >
        "Cut just this one at {finer.label}"
      </button>
      some(:larger_paper) => <p>"Try a shorter name, or larger paper."</p>
      none => if flake.fit == :too_long { <p>"Try a shorter name."</p> }
    }
    if @is_finer {
      share = if flake.fit == :too_long { "more of the" } else { "the whole" }
      <p>
        "To fit {share} name, this one is cut at {@skill.label}, with bridges of {@skill.paper_mm} mm or more."
      </p>
      <button class="small" on.click={classroom.match_class(@child)}>"Match the class"</button>
    }
  </div>
}
