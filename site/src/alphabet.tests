test "strokes are read as straight pieces" {
  expect segments("08 88, 48 40")
    == [(vector(0.0, 1.0), vector(1.0, 1.0)), (vector(0.5, 1.0), vector(0.5, 0.0))]
  expect segments("00 48 80").size == 2 and segments("").is_empty()
}
