// How to fold a sheet and cut it, for a child to follow.
import icons { Icon }
import ./cutout { Tool }
import ./flake { Flake }
import ./packet { AfterFold, Packet }
import ./sheet_folds { Fold }
import ./square { Marks }

table words_for(fold: Fold) -> Str {
  :half         => "Fold back on line 1. The 1 goes behind. Keep the gray in front."
  :first_third  => "Fold back on line 2. The 2 goes behind."
  :second_third => "Fold back on line 3. The 3 goes behind."
  :spine        => "Fold back on line 4. The 4 goes behind. Press it flat."
}

table last_words(tool: Tool) -> Str {
  :scissors => "Cut away the gray, through all the layers. Open it up!"
  :knife    => "An adult cuts the closed holes. You cut away the other gray. Open it up!"
}

// The pictures show the flake's own marks, if there is one. The children are the first picture.
pub view SheetSteps(tool: Tool, flake: Flake?, children: view(), ...ol) {
  <ol ...>
    <li>
      children()
      <p>
        <b><Icon name={icons.scissors}/>"Start"</b> " Cut out the big square, on the black line."
      </p>
    </li>
    for fold in Fold.all {
      <li>
        <AfterFold fold={fold}><Marks flake={flake} count={fold.number()}/></AfterFold>
        <p><b>"Fold {fold.number()}"</b> " {words_for(fold)}"</p>
      </li>
    }
    <li>
      <Packet count={4}><Marks flake={flake} count={4}/></Packet>
      <p><b><Icon name={icons.scissors}/>"Cut"</b> " {last_words(tool)}"</p>
    </li>
  </ol>
}

pub view PlainSquare() {
  <Packet count={0}><Marks flake={none} count={0}/></Packet>
}
