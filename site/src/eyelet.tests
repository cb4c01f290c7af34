import ./cutout { Cutout }
import ./dials { Dials, PaperSize, Skill }
import ./samples { disc, hub_with, point }
import ./vector { Vector }

// On A4 at Nimble, the hole's radius is 3 steps, and so is the minimum width.
const usual = Dials {}.eyelet()

test "an eyelet is as near the corner as its ring allows" {
  expect usual == Eyelet { radius: 300, width: 300 }
  expect Dials { paper_size: :large }.eyelet() == Eyelet { radius: 222, width: 223 }
  expect Skill.all.map(skill => Dials { skill }.eyelet().center().main) == [189, 191, 192, 193]
}

test "the hole is cut out of paper, and the ring is added where there was none" {
  wedge = usual.set_in(hub_with([disc(point(180, 0), each(2.0, 30.0))]))
  on_fold = List.filled_by(15, i => if wedge.depth(point(185 + i, 0)) > 0 { "#" } else { "." })
  expect on_fold.join("") == "####.......####"
  expect usual.is_whole_in(wedge.paper())
}

test "an eyelet isn't whole with one point of its ring cut, or one of its hole left" {
  paper = usual.set_in(hub_with([])).paper()
  wrong =
    each(point(186, 0), point(188, 0), point(198, 0), point(186, 4), point(192, 0), point(189, 2))
  expect not usual.is_whole_in(Region.of(it => paper.has(it) != (it == wrong)))
}

test "a ring is firm all the way round, so it needs no bridge of its own" {
  dials = Dials { skill: each(Skill.all), paper_size: each(PaperSize.all) }
  eyelet = dials.eyelet()
  spine = hub_with([:line(Vector.of(lattice.center), Vector.of(eyelet.center()), 10.0)])
  cutout = Cutout.of(eyelet.set_in(spine), dials.min_width(), :scissors) else panic("no cutout")
  expect cutout.bridges.is_empty() and cutout.slits.is_empty() and eyelet.is_whole_in(cutout.paper)

  // This is on the far side of the hole.
  far = (eyelet.radius + eyelet.outer_radius() + per_step) / (2 * per_step)
  expect cutout.wedge.is_firm(point(eyelet.center().main + far, 0), dials.min_width())
}
