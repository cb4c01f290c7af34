import ./lattice { Point, row_count, row_size }
import ./vector { Vector, row_height }

// Something to add to the paper or to cut out of it. A line has round ends.
pub type Shape = line(start: Vector, end: Vector, width: F64) | polygon(corners: List<Vector>)

// How far inside the shape a place is. Outside, that's negative.
pub fn Shape.depth_at(self, place: Vector) -> F64 {
  match self {
    :line(start, end, width) => width / 2.0 - place.distance_to_segment(start, end)
    :polygon(corners) => depth_in_polygon(corners, place)
  }
}

pub fn depth_in_polygon(corners: [Vector], place: Vector) -> F64 {
  var nearest = F64.infinity(), is_inside = false
  for i, start in corners {
    end = corners[(i + 1) % corners.size]
    nearest = min(nearest, place.distance_to_segment(start, end))
    if passes_right_of(place, start, end) { is_inside = not is_inside }
  }

  if is_inside { nearest } else { -nearest }
}

fn passes_right_of(place: Vector, start: Vector, end: Vector) -> Bool {
  (start.y > place.y) != (end.y > place.y)
    and start.x + (end.x - start.x) * (place.y - start.y) / (end.y - start.y) > place.x
}

// The points of the wedge in a box round the shape, with a margin on each side.
pub fn Shape.points_near(self, margin: F64) -> List<Point> {
  match self {
    :line(start, end, width) => points_round([start, end], margin + width / 2.0)
    :polygon(corners) => points_round(corners, margin)
  }
}

fn points_round(places: [Vector], margin: F64) -> List<Point> {
  var left = F64.infinity(), right = -F64.infinity(), bottom = F64.infinity(), top = -F64.infinity()
  for place in places {
    (left, right) = (min(left, place.x - margin), max(right, place.x + margin))
    (bottom, top) = (min(bottom, place.y - margin), max(top, place.y + margin))
  }

  var points = List<Point>()
  for side in index_at(bottom / row_height, row_count)..index_at(top / row_height, row_count) {
    (row_start, size) = (1.5 * F64(side), row_size(side))
    for main in index_at(left - row_start, size)..index_at(right - row_start, size) {
      points.push(Point { main, side })
    }
  }

  points
}

fn index_at(position: F64, count: Int) -> Int { position.ceil().to_int_clamped(0, count) }
