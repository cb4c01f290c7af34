import ./cutout { Cutout }
import ./dials { Laciness }
import ./lettering
import ./spelling { spell }
import ./vector { Vector }

fn design_for(name: Str, laciness: Laciness, seed: Int) -> Design {
  Design.of(spell(name), Dials { laciness }, u64(seed))
}

fn paper_area(design: Design) -> Int { design.wedge.paper().points().size }

test "a lacier design has more notches and less paper" {
  seed = each(0..12)
  (plain, lacy) = (design_for("Noah", 0, seed), design_for("Noah", 10, seed))
  expect 0 < plain.notch_count < lacy.notch_count
  expect paper_area(lacy) < paper_area(plain)
}

test "the same seed gives the same design, and another gives another" {
  expect design_for("Noah", 6, 1) == design_for("Noah", 6, 1)
  expect design_for("Noah", 6, 1) != design_for("Noah", 6, 2)
}

test "the letters float, so a design needs bridges before it's cut" {
  paper = design_for("Noah", 6, each(0..4)).wedge.paper()
  expect paper.without(paper.joined_to(:center)).points().size > 500
}

const names = [
  "Alexander", "Bobby", "Christopher", "D'Arcy", "Émile", "François", "Gwen", "Isabella", "Jo",
  "Muhammad", "Quentin", "Zoë", "Фёдор", "Θεοδώρα", "Søren", "",
]

type Pick = Int where 0 <= it < 16

// Making a design fit to cut may fill a pinprick or drop a crumb, but nothing that one would miss.
test "a cutout keeps its design" (pick: Pick, dials: Dials, seed: u64) {
  set_time_limit(120s)
  design = Design.of(lettering.fitting(spell(names[pick]), dials.pen()), dials, seed)
  cutout = Cutout.of(design.wedge, dials.min_width(), dials.tool)
  filled = cutout.paper.without(cutout.wedge.paper()).points()
  dropped = cutout.wedge.paper().without(cutout.paper).points()
  expect filled.size <= 12
  expect dropped.size <= 12

  // All else that the design loses is its slits, and each of those crosses just one stroke or rail.
  slit_lines = cutout.slits.map(slit => (Vector.of(slit.from), Vector.of(slit.to)))
  for lost in design.wedge.paper().without(cutout.wedge.paper()).points() {
    expect slit_lines.any(((from, to)) => Vector.of(lost).distance_to_segment(from, to) <= 0.71)
  }

  expect slit_lines.all(((from, to)) => (to - from).length() < 12.0)
}
