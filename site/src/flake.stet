// Grows one child's snowflake, all the way from a name to lines that can be drawn.
import fnv
import ./cutout { Cutout }
import ./design { Design }
import ./dials { Dials, Skill }
import ./gap { Gap }
import ./lettering
import ./likeness { Look }
import ./outline { Loop, trace_loops }
import ./roster { Child }
import ./silhouette { Silhouette }
import ./spelling { Letter }
import ./wedge { Wedge }

// The same recipe always gives the same flake. `variation` counts the times it's been regrown.
pub data Recipe { child: Child, variation: Int, dials: Dials }

// How much of the name the flake shows.
pub type Fit = whole | too_long | missing_letters | no_letters

// Everything here describes the wedge, and so one twelfth of the opened flake.
pub data Flake {
  recipe: Recipe,
  lettering: Text,
  fit: Fit,
  loops: List<Loop>,
  look: Look,
  bridges: List<Gap>,
  slits: List<Gap>,
  notch_count: Int,
  unbridged: Unbridged,
}

spec fn Flake.is_traced_from(self, cutout: Cutout) -> Bool {
  identical(@loops, trace_loops(cutout.paper, cutout.wedge))
    and @bridges == cutout.bridges
    and @slits == cutout.slits
}

// Whether a cutout has the width and the tool on the dials, and a design for the child's name.
spec fn Recipe.is_met_by(self, cutout: Cutout) -> Bool {
  cutout.width == @dials.min_width()
    and cutout.tool == @dials.tool
    and any attempt in 0..most_designs { cutout.design == @design(attempt).wedge }
}

// What would stay and what would fall if there were no bridges.
pub data Unbridged { held: List<Loop>, loose: List<Loop> }

// A pinprick can be traced with no area at all, and that isn't a piece.
pub fn Unbridged.loose_count(self) -> Int { @loose.count(corners => outline.area(corners) > 0.0) }

// What a flake is traced from.
pub data Plan { design: Design, cutout: Cutout }

// A few designs are no good for scissors.
const most_designs = 10

// If a design can't be made fit to cut, this tries another.
pub fn Plan.of(recipe: Recipe) -> Plan? {
  claim if result is some(plan) { recipe.is_met_by(plan.cutout) }
  claim if recipe.dials.tool == :knife { result is not none }

  for attempt in 0..most_designs {
    design = recipe.design(attempt)
    cutout = Cutout.of(design.wedge, recipe.dials.min_width(), recipe.dials.tool) else continue
    return Plan { design, cutout }
  }

  none
}

// A crowded name starts the same way whatever the seed, so each attempt also sets it a little
// differently on the lattice. Every frame round a tall name has the same thin neck, so the later
// attempts do without one.
fn Recipe.design(self, attempt: Int) -> Design {
  seed = fnv.hash_64("{@child.id()}#{@variation}".bytes)
  Design.of(
    @letters(),
    @dials,
    seed +% u64(attempt),
    nudge: 0.1 * F64(attempt),
    may_frame: attempt < most_designs / 2,
  )
}

// As much of the name as there's room for.
fn Recipe.letters(self) -> List<Letter> {
  lettering.fitting(spelling.spell(@child.name), @dials.pen())
}

// This is what the page draws and prints.
pub fn Flake.grow(recipe: Recipe) -> Flake? {
  claim if result is some(flake) {
    flake.recipe == recipe
      and any cutout: Cutout { recipe.is_met_by(cutout) and flake.is_traced_from(cutout) }
  }

  claim if recipe.dials.tool == :knife { result is not none }

  Plan { design, cutout } = try Plan.of(recipe)
  (letters, loops) = (recipe.letters(), trace_loops(cutout.paper, cutout.wedge))
  Flake {
    recipe,
    lettering: spelling.text_of(letters),
    fit: fit_of(recipe.child.name, letters),
    loops,
    look: Look { letters: spelling.forms_of(letters), silhouette: Frozen.of(Silhouette.of(loops)) },
    bridges: cutout.bridges,
    slits: cutout.slits,
    notch_count: design.notch_count,
    unbridged: Unbridged.of(cutout),
  }
}

// The least skill, from the one on the dial upward, that has room for all of a name.
pub fn skill_to_fit(name: Str, dials: Dials) -> Skill? {
  claim if result is some(skill) { Int(skill) >= Int(dials.skill) }

  spelled = spelling.spell(name)
  Skill.all.first_where(skill => {
    Int(skill) >= Int(dials.skill)
      and lettering.fitting(spelled, Dials { ..dials, skill }.pen()).size == spelled.size
  })
}

fn fit_of(name: Str, letters: [Letter]) -> Fit {
  spelled = spelling.spell(name)
  if letters.is_empty() { return :no_letters }
  if letters.size < spelled.size { return :too_long }
  if spelling.is_complete(letters, name) { :whole } else { :missing_letters }
}

// Crumbs are left out, since they aren't in the template and get no bridge.
fn Unbridged.of(cutout: Cutout) -> Unbridged {
  wedge = cutout.unbridged
  paper = wedge.paper().without(cutout.paper.rest())
  held = paper.joined_to(:center)
  Unbridged { held: trace_loops(held, wedge), loose: trace_loops(paper.without(held), wedge) }
}
