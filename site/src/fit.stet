// How much of a child's name goes into her flake.
import ./dials { Dials }
import ./lettering
import ./roster { Child }
import ./spelling { Letter }

// As much of the name as there's room for.
pub fn letters_for(child: Child, dials: Dials) -> List<Letter> {
  lettering.fitting(spelling.spell(child.name), dials.pen())
}

pub type Fit = whole | too_long | missing_letters | no_letters

// How much of a name these letters show.
pub fn Fit.of(name: Str, letters: [Letter]) -> Fit {
  spelled = spelling.spell(name)
  if letters.is_empty() { return :no_letters }
  if letters.size < spelled.size { return :too_long }
  if spelling.is_complete(letters, name) { :whole } else { :missing_letters }
}
