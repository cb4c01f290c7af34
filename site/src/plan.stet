// Finds a design for a recipe, and makes it fit to cut.
import fnv
import ./cutout { Cutout }
import ./design { Design }
import ./eyelet { whole_eyelet_opens_into_six }
import ./fit { letters_for }
import ./recipe { Recipe }
import ./spelling

// What a flake is traced from.
pub data Plan { design_id: DesignId, design: Design, cutout: Cutout }

// A child's own design is choice 0, and the rest are substitutes for it.
pub const choice_count = 12
pub type Choice = Int where 0 <= it < choice_count

// A few designs are no good for scissors, or for a Ü.
const most_designs = 10
pub type Attempt = Int where 0 <= it < most_designs

pub data DesignId { choice: Choice, attempt: Attempt }

// Every frame round a tall name has the same thin neck, and every narrow Ü the same dots. So the
// later attempts do without a frame, and part those dots.
fn DesignId.is_cautious(self) -> Bool { @attempt >= most_designs / 2 }

// If a design can't be made fit to cut, this tries another. It has no thread hole yet.
pub fn Plan.of(recipe: Recipe, choice: Choice = 0) -> Plan? {
  claim if result is some(plan) {
    plan.design_id.choice == choice and meets(plan.cutout, recipe, plan.design_id)
  }

  claim if recipe.dials.tool == :knife { result is not none }

  for attempt in 0..most_designs {
    design_id = DesignId { choice, attempt }
    design = design_for(recipe, design_id)
    cutout = Cutout.of(design.wedge, recipe.dials.min_width(), recipe.dials.tool) else continue
    if not design_id.is_cautious() and design.band.has_roof_of_dots(cutout.paper) { continue }
    return Plan { design_id, design, cutout }
  }

  none
}

// A design with an eyelet at its tip. Its slits and bridges are found afresh, so all of a cutout's
// rules hold with the hole there. There's none if one of those would spoil the eyelet.
pub fn Plan.with_hole(recipe: Recipe, design_id: DesignId) -> Plan? {
  claim if result is some(plan) {
    plan.design_id == design_id and meets_with_holes(plan.cutout, recipe, design_id)
  }

  eyelet = recipe.dials.eyelet()
  var design = design_for(recipe, design_id)
  design.wedge = eyelet.set_in(design.wedge)
  cutout = try Cutout.of(design.wedge, recipe.dials.min_width(), recipe.dials.tool)
  if not eyelet.is_whole_in(cutout.paper) { return none }
  proof whole_eyelet_opens_into_six(eyelet, cutout.paper)
  Plan { design_id, design, cutout }
}

// A crowded name starts the same way whatever the seed, so each attempt also sets it a little
// differently on the lattice.
fn design_for(recipe: Recipe, id: DesignId) -> Design {
  DesignId { choice, attempt } = id
  suffix = if choice == 0 { "" } else { "/{choice}" }
  seed = fnv.hash_64("{recipe.child.id()}#{recipe.variation}{suffix}".bytes)
  letters = letters_for(recipe.child, recipe.dials)
  Design.of(
    if id.is_cautious() { spelling.with_parted_dots(letters) } else { letters },
    recipe.dials,
    seed +% u64(attempt),
    nudge: 0.1 * F64(attempt),
    may_frame: not id.is_cautious(),
    is_substitute: choice > 0,
  )
}

// Whether a cutout has the width and the tool on the dials, and a design for the child's name.
pub spec fn meets(cutout: Cutout, recipe: Recipe, id: DesignId) -> Bool {
  cutout.width == recipe.dials.min_width()
    and cutout.tool == recipe.dials.tool
    and cutout.design == design_for(recipe, id).wedge
}

// The same, with an eyelet in the design, and six holes that keep a thread in what's left of it.
pub spec fn meets_with_holes(cutout: Cutout, recipe: Recipe, id: DesignId) -> Bool {
  spec eyelet = recipe.dials.eyelet()
  cutout.width == recipe.dials.min_width()
    and cutout.tool == recipe.dials.tool
    and cutout.design == eyelet.set_in(design_for(recipe, id).wedge)
    and eyelet.is_on_every_arm(cutout.paper)
    and eyelet.keeps_a_thread(cutout.paper)
}
