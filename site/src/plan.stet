// Finds a design for a recipe, and makes it fit to cut.
import fnv
import ./cutout { Cutout }
import ./design { Design }
import ./dotted_u
import ./eyelet { whole_eyelet_opens_into_six }
import ./fit { letters_for }
import ./recipe { BareRecipe, Recipe }

// A child's own design is choice 0, and the rest are substitutes for it.
pub const choice_count = 12
pub type Choice = Int where 0 <= it < choice_count

// A few designs are no good for scissors, or for a Ü.
const most_designs = 10
pub type Attempt = Int where 0 <= it < most_designs

// Every frame round a tall name has the same thin neck, so the later attempts do without one.
const attempts_with_frames = 5

pub data DesignId { choice: Choice, attempt: Attempt }

// What a flake is traced from. Every dial of its recipe is true of it, including the thread hole.
pub type Plan {
  pub readonly recipe: Recipe,
  pub readonly design_id: DesignId,
  pub readonly design: Design,
  pub readonly cutout: Cutout,
}
  claim meets(@cutout, @recipe, @design_id)

// Whether a cutout has the width and the tool on the dials, and a design for the child's name. With
// the switch on, that same design has an eyelet, and six holes that keep a thread are left in it.
pub spec fn meets(cutout: Cutout, recipe: Recipe, id: DesignId) -> Bool {
  spec bare = design_for(recipe.without_hole(), id).wedge
  spec eyelet = recipe.dials.eyelet()
  cutout.width == recipe.dials.min_width()
    and cutout.tool == recipe.dials.tool
    and if recipe.dials.has_thread_hole {
      cutout.design == eyelet.set_in(bare)
        and eyelet.is_on_every_arm(cutout.paper)
        and eyelet.keeps_a_thread(cutout.paper)
    } else {
      cutout.design == bare
    }
}

// Plans just this design. An eyelet goes in before the slits and bridges are found, so all of a
// cutout's rules hold with the hole there. There's none if scissors couldn't cut it, or if a slit
// or a bridge would spoil the eyelet.
pub fn Plan.of(recipe: Recipe, design_id: DesignId) -> Plan? {
  claim if result is some(plan) { plan.recipe == recipe and plan.design_id == design_id }
  claim if recipe.dials.tool == :knife and not recipe.dials.has_thread_hole { result is not none }

  (dials, eyelet) = (recipe.dials, recipe.dials.eyelet())
  var design = design_for(recipe.without_hole(), design_id)
  if dials.has_thread_hole { design.wedge = eyelet.set_in(design.wedge) }
  cutout = try Cutout.of(design.wedge, dials.min_width(), dials.tool)
  if dials.has_thread_hole {
    if not eyelet.is_whole_in(cutout.paper) { return none }
    proof whole_eyelet_opens_into_six(eyelet, cutout.paper)
  }

  Plan { recipe, design_id, design, cutout }
}

// Tries one design after another for this choice, until there's one that will do.
pub fn Plan.first_workable(recipe: BareRecipe, choice: Choice) -> Plan? {
  claim if result is some(plan) { plan.recipe == recipe and plan.design_id.choice == choice }
  claim if recipe.dials.tool == :knife { result is not none }

  for attempt in 0..most_designs {
    plan = Plan.of(recipe, DesignId { choice, attempt }) else continue
    if not dotted_u.refuses(attempt, plan.design.band, plan.cutout.paper) { return plan }
  }

  none
}

// A crowded name starts the same way whatever the seed, so each attempt also sets it a little
// differently on the lattice.
fn design_for(recipe: BareRecipe, id: DesignId) -> Design {
  DesignId { choice, attempt } = id
  suffix = if choice == 0 { "" } else { "/{choice}" }
  seed = fnv.hash_64("{recipe.child.id()}#{recipe.variation}{suffix}".bytes)
  Design.of(
    dotted_u.with_dots_for(attempt, letters_for(recipe.child, recipe.dials)),
    recipe.dials,
    seed +% u64(attempt),
    nudge: 0.1 * F64(attempt),
    may_frame: attempt < attempts_with_frames,
    is_substitute: choice > 0,
  )
}
