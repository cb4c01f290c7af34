import ./shape { depth_in_polygon }

// The square is 400 steps a side, and tan 15° of 200 steps is 53.6.
fn has_corner(corners: [Vector], x: F64, y: F64) -> Bool {
  corners.any(corner => (corner - vector(x, y)).length() < 0.1)
}

test "each fold leaves its share of the square in front" {
  areas = List.filled_by(5, count => outline.area(face_after(count)).round())
  expect areas == [160000.0, 80000.0, 54641.0, 29282.0, 14641.0]
}

test "no paper is lost in a picture, whichever way up a layer is" (count: FoldCount) {
  expect layers_after(count).sum(outline.area).is_near(160000.0, 0.01)
}

test "the packet has the top right corner in front, and two more sticking out behind" {
  expect has_corner(face_after(4), 200.0, 200.0) and has_corner(face_after(4), 53.6, 200.0)

  // Each corner is shared by two layers.
  expect layers_after(4).count(layer => has_corner(layer, 73.2, 273.2)) == 4
}

test "a fold's number is inside its picture, on the flap's side and clear of what stays in front" {
  fold = each(Fold.all)
  (frame, place) = (Frame.for_fold(fold), number_at(fold).1)
  (radius, offset) = (number_radius * frame.size / 100.0, place - frame.middle)
  expect max(offset.x.abs(), offset.y.abs()) + radius <= frame.size / 2.0
  expect place.dot(square.flapward(fold)) > radius
  expect depth_in_polygon(face_after(fold.number()), place) < -radius
}
