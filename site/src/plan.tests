import ./dials { Dials, PaperSize, Skill }
import ./specimens { recipe_for }

// Frames are what scissors most often can't open, and a plain flake has one wherever there's room.
test "a short name with any accents grows at every plain setting" {
  set_time_limit(240s)
  name = "{each("H", "Di")}{each("e", "é", "ệ")}{each("", "u")}"
  dials = Dials { laciness: each(0..3), skill: each(Skill.all), paper_size: each(PaperSize.all) }
  expect Plan.first_workable(recipe_for(name, dials: dials), 0) is not none
}
