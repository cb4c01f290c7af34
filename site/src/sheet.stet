// One child's fold-and-cut sheet. It's laid out in shares of its width, which is the square's.
import ./card_lines { CardLines }
import ./drawing { Opened }
import ./flake { Flake }
import ./name_tag { NameTag }
import ./ruler { Ruler }
import ./sheet_steps { PlainSquare, SheetSteps }
import ./square { Square }

// These are in hundredths of that width, and are by eye. The title has what the preview leaves.
const preview_width = 25.0
const column_gap = 1.5
const title_width = 100.0 - preview_width - column_gap
const title_font_size = 3.6

pub view Sheet(flake: Flake) {
  <article>
    <div class="head" style.--preview-width="{preview_width}cqw" style.column-gap="{column_gap}cqw">
      <hgroup>
        <h2 style.font-size="{title_font_size}cqw">
          <NameTag child={flake.recipe.child} width={title_width} font_size={title_font_size}/>
        </h2>
        <CardLines flake={flake}/>
      </hgroup>
      // These pictures have no flake, so that the sheet has its template just once.
      <SheetSteps class="small-steps" tool={flake.recipe.dials.tool} flake={none}>
        <PlainSquare/>
      </SheetSteps>
      <p class="key">
        <span class="solid">"Cut on solid lines."</span>
        <span class="dashed">"Fold on dashed lines. Never cut along them."</span>
      </p>
      <div class="preview"><Opened flake={flake}/></div>
      <Ruler class="scale" sheet_mm={square.side_mm(flake.recipe.dials.paper_size)}/>
    </div>
    <Square flake={flake}/>
  </article>
}
