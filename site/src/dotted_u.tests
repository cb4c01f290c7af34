import ./dials { Dials }
import ./specimens { plan_for, recipe_for }

test "a U's top corners are found whichever way round its strokes are listed" {
  strokes = each("08 01 20 60 81 88", "88 81 60 20 01 08", "20 60, 81 88, 60 81, 20 01 08")
  expect top_corners(alphabet.segments(strokes)) == (vector(0.0, 1.0), vector(1.0, 1.0))
}

test "a Ü's dots are parted only once the usual ones have kept making a roof" {
  (name, is_parted) = each(("Gül", false), ("Lütfü", true))
  band = plan_for(recipe_for(name, dials: Dials { skill: :beginner })).design.band
  expect band.placed_letters().any(it => it.letter.above == parted_dots) == is_parted
}
