// What's printed under a child's label, on her card or her sheet.
import ./flake { Flake }

pub view CardLines(flake: Flake) {
  live dials = flake.recipe.dials

  match flake.fit {
    :whole => {}
    :too_long | :missing_letters => <p class="cut-as">"Cut as {flake.lettering}"</p>
    :no_letters => <p class="cut-as">"No name in this flake"</p>
  }
  <p>"{@dials.paper_size.label} · {@dials.skill.label}"</p>
  <p>
    if @dials.tool == :scissors { "Scissors only" } else { "Needs a craft knife" }
  </p>
  if @dials.has_thread_hole { <p>"With thread holes"</p> }
}
