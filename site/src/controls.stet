// The names and the dials.
import ./classroom
import ./dials { Dials, Laciness, PaperSize, PrintAs, Skill }

fn clear_names() {
  classroom.clear()
  Window.focus("names")
}

pub view Names() {
  <div class="field">
    <div class="caption">
      <label for="names">"Names"</label>
      <span id="name-count">{classroom.recipes.size.with_noun("child", "children")}</span>
      <button class="link" disabled={not classroom.can_clear} on.click={clear_names()}>
        "Clear"
      </button>
    </div>
    <textarea
      id="names"
      placeholder="One name on each line"
      spellcheck="false"
      autocapitalize="words"
      value={classroom.names}
      on.input={classroom.set_names(value)}
    ></textarea>
  </div>
}

table lace_word(laciness: Laciness) -> Str {
  0..=1 => "Plain"
  2..=4 => "Frosted"
  5..=7 => "Lacy"
  else  => "Gossamer"
}

pub view DialPanel() {
  live dials = classroom.dials
  live has_finer_cuts = classroom.recipes.any(recipe => classroom.is_cut_finer(recipe))

  <Dial
    id="laciness"
    label="Laciness"
    reading={lace_word(@dials.laciness)}
    position={@dials.laciness}
    last={10}
    on.turn={classroom.set_dials(Dials { ..@dials, laciness: value })}
  >
    "Lacier flakes have more notches and thinner branches."
  </Dial>
  <Dial
    id="skill"
    label="Scissor skill"
    reading={@dials.skill.label}
    position={Int(@dials.skill)}
    last={Skill.all.size - 1}
    on.turn={classroom.set_dials(Dials { ..@dials, skill: Skill.all[value] })}
  >
    exception = if @has_finer_cuts { ", except where you’ve allowed finer cuts" } else { "" }
    "No bridge is narrower than {@dials.skill.paper_mm} mm{exception}."
  </Dial>
  <div class="field">
    <label class="caption">
      "Scissors only"
      <input
        type="checkbox"
        role="switch"
        aria-describedby="tool-hint"
        checked={@dials.tool == :scissors}
        on.change={classroom.set_dials(Dials {
          ..@dials,
          tool: if checked { :scissors } else { :knife },
        })}
      />
    </label>
    <small id="tool-hint">
      if @dials.tool == :scissors {
        "Every cut starts from an edge."
      } else {
        "An adult cuts the closed holes with a craft knife."
      }
    </small>
  </div>
  <label class="caption">
    "Hole for a thread"
    <input
      type="checkbox"
      role="switch"
      checked={@dials.has_thread_hole}
      on.change={classroom.set_dials(Dials { ..@dials, has_thread_hole: checked })}
    />
  </label>
  <div class="field">
    <div class="caption">
      <label for="paper-size">"Paper"</label>
      <select
        id="paper-size"
        value={@dials.paper_size}
        on.change={classroom.set_dials(Dials { ..@dials, paper_size: value })}
      >
        for paper_size in PaperSize.all {
          <option value={paper_size.name}>{paper_size.label}</option>
        }
      </select>
    </div>
    <small id="paper-hint">
      "Each flake opens to about {@dials.paper_size.radius_mm / 5.0} cm across."
    </small>
  </div>
  <div class="caption">
    <label for="print-as">"Print as"</label>
    <select id="print-as" value={classroom.print_as} on.change={classroom.set_print_as(value)}>
      for choice in PrintAs.all {
        <option value={choice.name}>{choice.label}</option>
      }
    </select>
  </div>
}

view Dial(
  id: HtmlName,
  label: Str,
  reading: Str,
  position: Int,
  last: Int,
  on.turn: Int,
  children: view(),
) {
  <div class="field dial">
    <div class="caption">
      <label for={id}>{label}</label>
      <span aria-hidden="true">{reading}</span>
    </div>
    <input
      type="range"
      id={id}
      min="0"
      max={last}
      aria-valuetext={reading}
      value={position}
      on.input={on.turn(value)}
    />
    <small>children()</small>
  </div>
}
