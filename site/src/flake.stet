// Grows one child's snowflake, all the way from a name to lines that can be drawn.
import ./cutout { Cutout }
import ./dials { Dials }
import ./fit { Fit, letters_for }
import ./gap { Gap }
import ./likeness { Look }
import ./outline { Loop, trace_loops }
import ./plan { Choice, DesignId, Plan, choice_count, meets, meets_with_holes }
import ./recipe { Recipe }
import ./silhouette { Silhouette }
import ./spelling

// Everything here describes the wedge, and so one twelfth of the opened flake.
pub data Flake {
  recipe: Recipe,
  design_id: DesignId,
  lettering: Text,
  fit: Fit,
  loops: List<Loop>,
  look: Look,
  // How it looks with no thread hole. Designs are chosen by this, so that a hole changes nobody's.
  bare_look: Look,
  bridges: List<Gap>,
  slits: List<Gap>,
  notch_count: Int,
  unbridged: Unbridged,
}

spec fn Flake.is_traced_from(self, cutout: Cutout) -> Bool {
  identical(@loops, trace_loops(cutout.paper, cutout.wedge))
    and @bridges == cutout.bridges
    and @slits == cutout.slits
}

// What would stay and what would fall if there were no bridges.
pub data Unbridged { held: List<Loop>, loose: List<Loop> }

// A pinprick can be traced with no area at all, and that isn't a piece.
pub fn Unbridged.loose_count(self) -> Int { @loose.count(corners => outline.area(corners) > 0.0) }

spec fn Flake.is_grown_from(self, recipe: Recipe, choice: Choice) -> Bool {
  @recipe == recipe and @design_id.choice == choice and any cutout: Cutout {
    meets(cutout, recipe, @design_id) and @is_traced_from(cutout)
  }
}

spec fn Flake.is_grown_with_holes_from(self, recipe: Recipe, id: DesignId) -> Bool {
  opaque

  any cutout: Cutout {
    meets_with_holes(cutout, recipe, id) and @is_traced_from(cutout)
  }
}

fn Flake.is_unlike(self, others: [Look]) -> Bool { not others.any(other => @look.is_like(other)) }

// This is what the page draws and prints. The design is settled before any thread hole is added, so
// `others` are bare looks.
pub fn Flake.make(recipe: Recipe, others: [Look]) -> Flake? {
  claim if not recipe.dials.has_thread_hole { identical(result, Flake.grow_unlike(recipe, others)) }
  claim if recipe.dials.has_thread_hole and result is some(flake) {
    flake.recipe == recipe
      and Flake.grow_unlike(recipe.without_hole(), others) is some(bare)
      and flake.is_grown_with_holes_from(bare.recipe, bare.design_id)
  }

  bare = try Flake.grow_unlike(recipe.without_hole(), others)
  if recipe.dials.has_thread_hole { bare.with_hole() } else { bare }
}

pub fn Flake.with_hole(self) -> Flake? {
  claim if result is some(flake) { flake.is_grown_with_holes_from(@recipe, @design_id) }

  plan = try Plan.with_hole(@recipe, @design_id)
  recipe = Recipe { ..@recipe, dials: Dials { ..@recipe.dials, has_thread_hole: true } }
  Flake { ..Flake.traced(@recipe, plan), recipe, bare_look: @look }
}

// The first choice that looks like none of the others, or else the child's own design.
pub fn Flake.grow_unlike(recipe: Recipe, others: [Look]) -> Flake? {
  claim if result is some(flake) {
    any choice: Choice { flake.is_grown_from(recipe, choice) }
  }

  claim if recipe.dials.tool == :knife { result is not none }

  claim if Flake.grow(recipe) is some(first) and first.is_unlike(others) {
    result is some(flake) and identical(flake, first)
  }

  // It settles for a look-alike only if every choice is one, or can't be grown.
  claim if result is some(flake) and not flake.is_unlike(others) {
    every choice: Choice {
      if Flake.grow(recipe, choice: choice) is some(other) { not other.is_unlike(others) }
    }
  }

  own = try Flake.grow(recipe)
  if own.is_unlike(others) { return own }
  for choice in 1..choice_count {
    if Flake.grow(recipe, choice: choice) is some(flake) and flake.is_unlike(others) {
      return flake
    }
  }

  own
}

pub fn Flake.grow(recipe: Recipe, choice: Choice = 0) -> Flake? {
  claim if result is some(flake) { flake.is_grown_from(recipe, choice) }
  claim if recipe.dials.tool == :knife { result is not none }

  Flake.traced(recipe, try Plan.of(recipe, choice: choice))
}

fn Flake.traced(recipe: Recipe, plan: Plan) -> Flake {
  Plan { design_id, design, cutout } = plan
  (letters, loops) =
    (letters_for(recipe.child, recipe.dials), trace_loops(cutout.paper, cutout.wedge))
  look = Look { letters: spelling.forms_of(letters), silhouette: Frozen.of(Silhouette.of(loops)) }
  Flake {
    recipe,
    design_id,
    lettering: spelling.text_of(letters),
    fit: Fit.of(recipe.child.name, letters),
    loops,
    look,
    bare_look: look,
    bridges: cutout.bridges,
    slits: cutout.slits,
    notch_count: design.notch_count,
    unbridged: Unbridged.of(cutout),
  }
}

// Crumbs are left out, since they aren't in the template and get no bridge.
fn Unbridged.of(cutout: Cutout) -> Unbridged {
  wedge = cutout.unbridged
  paper = wedge.paper().without(cutout.paper.rest())
  held = paper.joined_to(:center)
  Unbridged { held: trace_loops(held, wedge), loose: trace_loops(paper.without(held), wedge) }
}
