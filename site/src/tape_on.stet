// The printout of tape-on templates, which is a heading and then a card for each child.
import ./card_lines { CardLines }
import ./drawing { Opened, Template, template_width }
import ./flake { Flake }
import ./ruler { Ruler }
import ./tape_on_steps { TapeOnSteps }

pub view TapeOnHeading() {
  <header>
    <h1>"Names in Paper Snowflakes"</h1>
    <Ruler class="scale"/>
  </header>
  <TapeOnSteps/>
}

// Her template at its true size, beside its opened flake.
pub view TapeOnCard(flake: Flake) {
  live dials = flake.recipe.dials

  <article>
    <div
      class="true-size"
      style.width="{(template_width * @dials.paper_size.mm_per_step()).round_to(2)}mm"
    >
      <hgroup>
        <h2>{flake.recipe.child.label()}</h2>
        <CardLines flake={flake}/>
      </hgroup>
      <Template flake={flake}/>
    </div>
    <div class="preview"><Opened flake={flake}/></div>
  </article>
}
