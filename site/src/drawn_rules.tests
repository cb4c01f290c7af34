// The claims are about points of the lattice. These tests hold the lines of a grown flake, which
// are what the page draws and prints, to the same rules, using plain geometry.
import ./dials { Dials, PaperSize, Skill }
import ./flake { Flake }
import ./gap { Gap }
import ./lettering { Band }
import ./measuring { distance_to_cut, drawn_depth, expect_same_but_for_tip, expect_thread_hole }
import ./outline { Loop, area }
import ./plan { Plan }
import ./recipe { Recipe }
import ./specimens { flake_for, grown, plan_for, recipe_for }
import ./spelling
import ./vector { Vector, slope, vector }

const letters = "ABCDEFGHIJKLMNOPQRSTUVWXYZÅÇÉỆÑÖØŠΘΦΩБДЖЩЯ'-.8ƏҐЂЋЉЊЏ"

type Pick = Int where 0 <= it < 53
type Length = Int where 0 <= it <= 12

data Order { picks: [Pick; 12], length: Length, dials: Dials, variation: u32, is_substitute: Bool }

fn Order.recipe(self) -> Recipe {
  name = @picks[..@length].map(pick => "{letters.chars.list()[pick]}").join("")
  recipe_for(name, dials: @dials, variation: @variation)
}

fn Order.plan(self) -> Plan {
  plan_for(@recipe(), choice: if @is_substitute { 1 } else { 0 })
}

fn Order.flake(self) -> Flake { Flake.traced_from(@plan()) }

fn side_of(place: Vector, start: Vector, end: Vector) -> F64 {
  (end - start).turned_left().dot(place - start)
}

fn has_crossing(loops: [Loop]) -> Bool {
  edges = loops.flat_map(
    corners => List.filled_by(corners.size, i => (corners[i], corners[(i + 1) % corners.size]))
  )
  edges.any(((a, b)) => edges.any(((c, d)) => {
    side_of(c, a, b) * side_of(d, a, b) < -1e-9 and side_of(a, c, d) * side_of(b, c, d) < -1e-9
  }))
}

// One shape that has the center opens into one piece, and one that has no hole needs no knife.
test "a wedge is drawn as one shape that has the center, and for scissors has no hole" (
  order: Order,
) {
  set_time_limit(240s)
  loops = order.flake().loops
  [outside] = loops.filter(corners => area(corners) >= 0.0) else panic("it's in several pieces")
  expect outside.has(vector(0.0, 0.0))
  expect outside.all(corner => 0.0 <= corner.y <= corner.x * slope + 1e-9)
  expect order.dials.tool == :knife or loops.size == 1
  expect not has_crossing(loops)
}

test "every bridge is drawn at least as many millimeters wide as the dial says" (order: Order) {
  set_time_limit(240s)
  flake = order.flake()
  for bridge in flake.bridges {
    for tenths in 0..=10 {
      share = F64(tenths) / 10.0
      place = Vector.of(bridge.from) * (1.0 - share) + Vector.of(bridge.to) * share
      expect 2.0 * distance_to_cut(place, flake.loops) * order.dials.paper_size.mm_per_step()
        >= order.dials.skill.paper_mm
    }
  }
}

// The outline is made of chords, so it may shave a quarter of a step off a tight curve.
test "firm paper is drawn with half the minimum width round it" (order: Order) {
  set_time_limit(240s)
  (cutout, loops) = (order.plan().cutout, order.flake().loops)
  firm = cutout.wedge.firm(cutout.width).points()
  for i in 0..firm.size by 7 {
    expect distance_to_cut(Vector.of(firm[i]), loops) >= F64(cutout.width) / 200.0 - 0.25
  }
}

// The two outlines are simplified apart, so an edge that they share can differ a little.
test "each piece that would fall without bridges is part of the finished flake" (order: Order) {
  set_time_limit(240s)
  flake = order.flake()
  kept = flake.unbridged.loose.count(corners => {
    area(corners) > 0.0 and corners.any(corner => drawn_depth(flake, corner) > -0.1)
  })

  expect flake.unbridged.loose_count() == kept
}

fn is_near(lines: [Gap], place: Vector, steps: F64) -> Bool {
  lines.any(line => place.distance_to_segment(Vector.of(line.from), Vector.of(line.to)) <= steps)
}

// A slit can leave a sliver beside it, which may go with the scraps.
fn expect_strokes_are_paper(flake: Flake, band: Band) {
  plain = Band.of(spelling.spell(flake.lettering), flake.recipe.dials.pen(), 1.0, 0.02)
  expect band.strokes().size == plain.strokes().size
  for stroke in band.strokes() {
    :line(start, end, _) = stroke else panic("a stroke should be a line")
    for place in [start, (start + end) / 2.0, end] {
      expect drawn_depth(flake, place) > -0.6 or is_near(flake.slits, place, 3.0)
    }
  }
}

fn expect_cuts_are_open(flake: Flake, plan: Plan) {
  beside_bridge = F64(flake.recipe.dials.min_width()) / 200.0 + 1.2
  cuts = plan.design.wedge.paper().rest().points()
  for i in 0..cuts.size by 7 {
    if plan.design.wedge.depth(cuts[i]) > -50 { continue }
    place = Vector.of(cuts[i])
    expect drawn_depth(flake, place) < 0.0 or is_near(flake.bridges, place, beside_bridge)
  }
}

fn expect_design_is_drawn(recipe: Recipe) {
  (flake, plan) = (flake_for(recipe), plan_for(recipe))
  expect_strokes_are_paper(flake, plan.design.band)
  expect_cuts_are_open(flake, plan)
}

test "the name's strokes are drawn as paper, and the design's cuts as cuts" (order: Order) {
  set_time_limit(240s)
  (flake, plan) = (order.flake(), order.plan())
  expect_strokes_are_paper(flake, plan.design.band)
  expect_cuts_are_open(flake, plan)
}

// Each of these once had the whole window round its name left uncut.
test "a name shows even if its first design can't be cut with scissors" {
  expect_design_is_drawn(
    each(
      recipe_for("Inès", dials: Dials { laciness: 2, skill: :steady }),
      recipe_for("Inès", dials: Dials { laciness: 3, skill: :beginner, paper_size: :large }),
      recipe_for("Nuño", dials: Dials { laciness: 4, skill: :beginner, paper_size: :large }),
    )
  )
}

// Its G is nearly closed, in the same way for every seed.
test "a crowded name shows even if no other seed would help" {
  expect_design_is_drawn(recipe_for("ÖGЖÅ'QЩLKÅW8", dials: Dials { laciness: 10, skill: :expert }))
}

// A plain design always wants a frame, whose rail is thin where it drops steeply after tall
// letters.
test "a tall name shows even if no frame round it can be cut with scissors" {
  expect_design_is_drawn(
    each(
      recipe_for("Diệu", dials: Dials { laciness: 1, skill: :steady }),
      recipe_for("WẬNM", dials: Dials { laciness: 0, skill: :steady }, variation: 6),
      recipe_for(
        "GẬR",
        dials: Dials { laciness: 1, skill: :beginner, paper_size: :large },
        variation: 5,
      ),
    )
  )
}

fn expect_only_a_hole_is_added(bare: Flake) {
  (dials, mm_per_step) = (bare.recipe.dials, bare.recipe.dials.paper_size.mm_per_step())
  pierced = Recipe { ..bare.recipe, dials: Dials { ..dials, has_thread_hole: true } }
  plan = Plan.of(pierced, bare.design_id) else panic("it couldn't take a thread hole")
  flake = Flake.traced_from(plan)
  expect_thread_hole(flake.loops, mm_per_step, dials.skill.paper_mm)
  expect_same_but_for_tip(bare.loops, flake.loops, mm_per_step)
  expect flake.bridges == bare.bridges and flake.slits == bare.slits
  expect flake.lettering == bare.lettering and flake.notch_count == bare.notch_count
  expect flake.unbridged.loose == bare.unbridged.loose
}

test "any flake takes a thread hole that's round and closed, and changes only at its tip" (
  order: Order,
) {
  set_time_limit(240s)
  expect_only_a_hole_is_added(
    Order { ..order, dials: Dials { ..order.dials, has_thread_hole: false } }.flake()
  )
}

// A name of one-letter words is cut as far as there's room. At Expert, the last has a Q whose tail
// came nearer than anything else in a trial.
test "the eyelet stays clear of a name that runs right to the tip" {
  set_time_limit(240s)
  name = each("I ".repeat(40), "L ".repeat(20), "D ".repeat(20), "B ".repeat(20), "ỆWNZULЩΨUÅQ")
  dials = Dials { skill: each(Skill.all), paper_size: each(PaperSize.all) }
  expect_only_a_hole_is_added(grown(name, dials: dials))
}
