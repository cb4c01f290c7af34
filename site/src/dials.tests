// A step is 0.5 mm on the standard paper and 0.675 mm on the large one.
test "each skill's millimeters are rounded up to hundredths of a step" {
  expect Skill.all.map(skill => skill.paper_mm) == [2.5, 2.0, 1.5, 1.0]
  expect Skill.all.map(skill => Int(Dials { skill }.min_width())) == [500, 400, 300, 200]
  expect Skill.all.map(skill => Int(Dials { skill, paper_size: :large }.min_width()))
    == [371, 297, 223, 149]
}
