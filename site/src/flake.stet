// Grows one child's snowflake, all the way from a name to lines that can be drawn.
import fnv
import ./cutout { Cutout }
import ./design { Design }
import ./dials { Dials }
import ./eyelet { whole_eyelet_opens_into_six }
import ./gap { Gap }
import ./lettering
import ./likeness { Look }
import ./outline { Loop, trace_loops }
import ./roster { Child }
import ./silhouette { Silhouette }
import ./spelling { Form, Letter }
import ./wedge { Wedge }

// The same recipe always gives the same flake. `variation` counts the times it's been regrown, and
// `rivals` are the earlier children who'd be cut with the same letters at these dials.
pub data Recipe { child: Child, variation: Int, dials: Dials, rivals: List<Child> = [] }

// The flake that this one keeps clear of, for one of its rivals. It's her first, at these dials, so
// that her regrowths and finer cuts change nobody else's.
pub fn Recipe.rival(self, position: Int) -> Recipe {
  Recipe { child: @rivals[position], variation: 0, dials: @dials, rivals: @rivals[..position] }
}

pub fn Recipe.without_hole(self) -> Recipe {
  Recipe { ..self, dials: Dials { ..@dials, has_thread_hole: false } }
}

// Fills in the rivals for a whole class.
pub fn with_rivals(recipes: [Recipe]) -> List<Recipe> {
  var forms_at = Map<Dials, List<List<Form>>>(), filled = List<Recipe>()
  for position, recipe in recipes {
    edit forms = forms_at.get_or_insert(recipe.dials, [])
    for other in recipes[forms.size..position + 1] {
      forms.push(spelling.forms_of(letters_for(other.child, recipe.dials)))
    }

    var rivals = List<Child>()
    for earlier in 0..position {
      if forms[earlier] == forms[position] { rivals.push(recipes[earlier].child) }
    }

    filled.push(Recipe { ..recipe, rivals })
  }

  filled
}

// How much of the name the flake shows.
pub type Fit = whole | too_long | missing_letters | no_letters

// Everything here describes the wedge, and so one twelfth of the opened flake.
pub data Flake {
  recipe: Recipe,
  design_id: DesignId,
  lettering: Text,
  fit: Fit,
  loops: List<Loop>,
  look: Look,
  // How it looks with no thread hole. Designs are chosen by this, so that a hole changes nobody's.
  bare_look: Look,
  bridges: List<Gap>,
  slits: List<Gap>,
  notch_count: Int,
  unbridged: Unbridged,
}

spec fn Flake.is_traced_from(self, cutout: Cutout) -> Bool {
  identical(@loops, trace_loops(cutout.paper, cutout.wedge))
    and @bridges == cutout.bridges
    and @slits == cutout.slits
}

// Whether a cutout has the width and the tool on the dials, and a design for the child's name.
spec fn Recipe.is_met_by(self, id: DesignId, cutout: Cutout) -> Bool {
  cutout.width == @dials.min_width()
    and cutout.tool == @dials.tool
    and cutout.design == @design(id).wedge
}

// The same, with an eyelet in the design, and six holes that keep a thread in what's left of it.
spec fn Recipe.is_met_with_holes_by(self, id: DesignId, cutout: Cutout) -> Bool {
  spec eyelet = @dials.eyelet()
  cutout.width == @dials.min_width()
    and cutout.tool == @dials.tool
    and cutout.design == eyelet.set_in(@design(id).wedge)
    and eyelet.is_on_every_arm(cutout.paper)
    and eyelet.keeps_a_thread(cutout.paper)
}

// What would stay and what would fall if there were no bridges.
pub data Unbridged { held: List<Loop>, loose: List<Loop> }

// A pinprick can be traced with no area at all, and that isn't a piece.
pub fn Unbridged.loose_count(self) -> Int { @loose.count(corners => outline.area(corners) > 0.0) }

// What a flake is traced from.
pub data Plan { design_id: DesignId, design: Design, cutout: Cutout }

// A child's own design is choice 0, and the rest are substitutes for it.
const choice_count = 12
pub type Choice = Int where 0 <= it < choice_count

// A few designs are no good for scissors, or for a Ü.
const most_designs = 10
pub type Attempt = Int where 0 <= it < most_designs

pub data DesignId { choice: Choice, attempt: Attempt }

// Every frame round a tall name has the same thin neck, and every narrow Ü the same dots. So the
// later attempts do without a frame, and part those dots.
fn DesignId.is_cautious(self) -> Bool { @attempt >= most_designs / 2 }

// If a design can't be made fit to cut, this tries another. It has no thread hole yet.
pub fn Plan.of(recipe: Recipe, choice: Choice = 0) -> Plan? {
  claim if result is some(plan) {
    plan.design_id.choice == choice and recipe.is_met_by(plan.design_id, plan.cutout)
  }

  claim if recipe.dials.tool == :knife { result is not none }

  for attempt in 0..most_designs {
    design_id = DesignId { choice, attempt }
    design = recipe.design(design_id)
    cutout = Cutout.of(design.wedge, recipe.dials.min_width(), recipe.dials.tool) else continue
    if not design_id.is_cautious() and design.band.has_roof_of_dots(cutout.paper) { continue }
    return Plan { design_id, design, cutout }
  }

  none
}

// A design with an eyelet at its tip. Its slits and bridges are found afresh, so all of a cutout's
// rules hold with the hole there. There's none if one of those would spoil the eyelet.
pub fn Plan.with_hole(recipe: Recipe, design_id: DesignId) -> Plan? {
  claim if result is some(plan) {
    plan.design_id == design_id and recipe.is_met_with_holes_by(design_id, plan.cutout)
  }

  eyelet = recipe.dials.eyelet()
  var design = recipe.design(design_id)
  design.wedge = eyelet.set_in(design.wedge)
  cutout = try Cutout.of(design.wedge, recipe.dials.min_width(), recipe.dials.tool)
  if not eyelet.is_whole_in(cutout.paper) { return none }
  proof whole_eyelet_opens_into_six(eyelet, cutout.paper)
  Plan { design_id, design, cutout }
}

// A crowded name starts the same way whatever the seed, so each attempt also sets it a little
// differently on the lattice.
fn Recipe.design(self, id: DesignId) -> Design {
  DesignId { choice, attempt } = id
  suffix = if choice == 0 { "" } else { "/{choice}" }
  seed = fnv.hash_64("{@child.id()}#{@variation}{suffix}".bytes)
  letters = letters_for(@child, @dials)
  Design.of(
    if id.is_cautious() { spelling.with_parted_dots(letters) } else { letters },
    @dials,
    seed +% u64(attempt),
    nudge: 0.1 * F64(attempt),
    may_frame: not id.is_cautious(),
    is_substitute: choice > 0,
  )
}

// As much of the name as there's room for.
fn letters_for(child: Child, dials: Dials) -> List<Letter> {
  lettering.fitting(spelling.spell(child.name), dials.pen())
}

spec fn Flake.is_grown_from(self, recipe: Recipe, choice: Choice) -> Bool {
  @recipe == recipe and @design_id.choice == choice and any cutout: Cutout {
    recipe.is_met_by(@design_id, cutout) and @is_traced_from(cutout)
  }
}

spec fn Flake.is_grown_with_holes_from(self, recipe: Recipe, id: DesignId) -> Bool {
  opaque

  any cutout: Cutout {
    recipe.is_met_with_holes_by(id, cutout) and @is_traced_from(cutout)
  }
}

fn Flake.is_unlike(self, others: [Look]) -> Bool { not others.any(other => @look.is_like(other)) }

// This is what the page draws and prints. The design is settled before any thread hole is added, so
// `others` are bare looks.
pub fn Flake.make(recipe: Recipe, others: [Look]) -> Flake? {
  claim if not recipe.dials.has_thread_hole { identical(result, Flake.grow_unlike(recipe, others)) }
  claim if recipe.dials.has_thread_hole and result is some(flake) {
    flake.recipe == recipe
      and Flake.grow_unlike(recipe.without_hole(), others) is some(bare)
      and flake.is_grown_with_holes_from(bare.recipe, bare.design_id)
  }

  bare = try Flake.grow_unlike(recipe.without_hole(), others)
  if recipe.dials.has_thread_hole { bare.with_hole() } else { bare }
}

pub fn Flake.with_hole(self) -> Flake? {
  claim if result is some(flake) { flake.is_grown_with_holes_from(@recipe, @design_id) }

  plan = try Plan.with_hole(@recipe, @design_id)
  recipe = Recipe { ..@recipe, dials: Dials { ..@recipe.dials, has_thread_hole: true } }
  Flake { ..Flake.traced(@recipe, plan), recipe, bare_look: @look }
}

// The first choice that looks like none of the others, or else the child's own design.
pub fn Flake.grow_unlike(recipe: Recipe, others: [Look]) -> Flake? {
  claim if result is some(flake) {
    any choice: Choice { flake.is_grown_from(recipe, choice) }
  }

  claim if recipe.dials.tool == :knife { result is not none }

  claim if Flake.grow(recipe) is some(first) and first.is_unlike(others) {
    result is some(flake) and identical(flake, first)
  }

  // It settles for a look-alike only if every choice is one, or can't be grown.
  claim if result is some(flake) and not flake.is_unlike(others) {
    every choice: Choice {
      if Flake.grow(recipe, choice: choice) is some(other) { not other.is_unlike(others) }
    }
  }

  own = try Flake.grow(recipe)
  if own.is_unlike(others) { return own }
  for choice in 1..choice_count {
    if Flake.grow(recipe, choice: choice) is some(flake) and flake.is_unlike(others) {
      return flake
    }
  }

  own
}

pub fn Flake.grow(recipe: Recipe, choice: Choice = 0) -> Flake? {
  claim if result is some(flake) { flake.is_grown_from(recipe, choice) }
  claim if recipe.dials.tool == :knife { result is not none }

  Flake.traced(recipe, try Plan.of(recipe, choice: choice))
}

fn Flake.traced(recipe: Recipe, plan: Plan) -> Flake {
  Plan { design_id, design, cutout } = plan
  (letters, loops) =
    (letters_for(recipe.child, recipe.dials), trace_loops(cutout.paper, cutout.wedge))
  look = Look { letters: spelling.forms_of(letters), silhouette: Frozen.of(Silhouette.of(loops)) }
  Flake {
    recipe,
    design_id,
    lettering: spelling.text_of(letters),
    fit: fit_of(recipe.child.name, letters),
    loops,
    look,
    bare_look: look,
    bridges: cutout.bridges,
    slits: cutout.slits,
    notch_count: design.notch_count,
    unbridged: Unbridged.of(cutout),
  }
}

fn fit_of(name: Str, letters: [Letter]) -> Fit {
  spelled = spelling.spell(name)
  if letters.is_empty() { return :no_letters }
  if letters.size < spelled.size { return :too_long }
  if spelling.is_complete(letters, name) { :whole } else { :missing_letters }
}

// Crumbs are left out, since they aren't in the template and get no bridge.
fn Unbridged.of(cutout: Cutout) -> Unbridged {
  wedge = cutout.unbridged
  paper = wedge.paper().without(cutout.paper.rest())
  held = paper.joined_to(:center)
  Unbridged { held: trace_loops(held, wedge), loose: trace_loops(paper.without(held), wedge) }
}
