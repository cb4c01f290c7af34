import ./dials { Laciness }
import ./spelling { spell }

fn design_for(name: Str, laciness: Laciness, seed: Int) -> Design {
  Design.of(spell(name), Dials { laciness }, u64(seed))
}

fn paper_area(design: Design) -> Int { design.wedge.paper().points().size }

test "a lacier design has more notches and less paper" {
  seed = each(0..12)
  (plain, lacy) = (design_for("Noah", 0, seed), design_for("Noah", 10, seed))
  expect 0 < plain.notch_count < lacy.notch_count
  expect paper_area(lacy) < paper_area(plain)
}

test "the same seed gives the same design, and another gives another" {
  expect design_for("Noah", 6, 1) == design_for("Noah", 6, 1)
  expect design_for("Noah", 6, 1) != design_for("Noah", 6, 2)
}

test "the letters float, so a design needs bridges before it's cut" {
  paper = design_for("Noah", 6, each(0..4)).wedge.paper()
  expect paper.without(paper.joined_to(:center)).points().size > 500
}
