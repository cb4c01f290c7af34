// One child's snowflake, as lines that can be drawn. growing.stet chooses its plan.
import ./cutout { Cutout }
import ./fit { Fit, letters_for }
import ./gap { Gap }
import ./likeness { Look }
import ./outline { Loop, trace_loops }
import ./plan { DesignId, Plan, meets }
import ./recipe { Recipe }
import ./silhouette { Silhouette }
import ./spelling

// Everything here describes the wedge, and so one twelfth of the opened flake.
pub data Flake {
  recipe: Recipe,
  design_id: DesignId,
  lettering: Text,
  fit: Fit,
  loops: List<Loop>,
  look: Look,
  bridges: List<Gap>,
  slits: List<Gap>,
  notch_count: Int,
  unbridged: Unbridged,
}

// What would stay and what would fall if there were no bridges.
pub data Unbridged { held: List<Loop>, loose: List<Loop> }

// A pinprick can be traced with no area at all, and that isn't a piece.
pub fn Unbridged.loose_count(self) -> Int { @loose.count(corners => outline.area(corners) > 0.0) }

// Whether it has this recipe, and the lines of a cutout that meets it.
pub spec fn Flake.is_true_to(self, recipe: Recipe, id: DesignId) -> Bool {
  @recipe == recipe and @design_id == id and any cutout: Cutout {
    meets(cutout, recipe, id)
      and identical(@loops, trace_loops(cutout.paper, cutout.wedge))
      and @bridges == cutout.bridges
      and @slits == cutout.slits
  }
}

pub fn Flake.traced_from(plan: Plan) -> Flake {
  claim result.is_true_to(plan.recipe, plan.design_id)

  Plan { recipe, design_id, design, cutout } = plan
  (letters, loops) =
    (letters_for(recipe.child, recipe.dials), trace_loops(cutout.paper, cutout.wedge))
  Flake {
    recipe,
    design_id,
    lettering: spelling.text_of(letters),
    fit: Fit.of(recipe.child.name, letters),
    loops,
    look: Look { letters: spelling.forms_of(letters), silhouette: Frozen.of(Silhouette.of(loops)) },
    bridges: cutout.bridges,
    slits: cutout.slits,
    notch_count: design.notch_count,
    unbridged: Unbridged.of(cutout),
  }
}

// Crumbs are left out, since they aren't in the template and get no bridge.
fn Unbridged.of(cutout: Cutout) -> Unbridged {
  wedge = cutout.unbridged
  paper = wedge.paper().without(cutout.paper.rest())
  held = paper.joined_to(:center)
  Unbridged { held: trace_loops(held, wedge), loose: trace_loops(paper.without(held), wedge) }
}
