// Measures how much paper two flakes share, from the outlines that are drawn.
import ./lattice { arm_steps }
import ./outline { Loop }
import ./vector { Vector, slope }

// The wedge is split into this many slivers, which fan out from its point. Few edges run that way,
// so each sliver can be judged by its middle line.
const sliver_count = 256

// A sliver's area out to some x grows as the square of x. So a place is counted by that square, and
// the slivers are laid end to end, with this much room for each.
const sliver_size = arm_steps * arm_steps + 1

pub data Span { start: Int, end: Int }

// Where there's paper, in order.
pub data Silhouette { spans: List<Span> }

pub fn Silhouette.of(loops: [Loop]) -> Silhouette {
  var crossings = List.filled(sliver_count, List<Int>())
  for corners in loops {
    for i, start in corners {
      cross(start, corners[(i + 1) % corners.size], edit crossings)
    }
  }

  var spans = List<Span>()
  for sliver, places in crossings {
    // A sliver that starts in paper crosses the outline an odd number of times.
    ends = (if places.size % 2 == 1 { [0] + places } else { places }).sorted()
    for pair in ends.chunks(2) {
      spans.push(Span {
        start: sliver * sliver_size + pair[0],
        end: sliver * sliver_size + pair[1],
      })
    }
  }

  Silhouette { spans }
}

// Notes where an edge crosses the middle line of each sliver.
fn cross(start: Vector, end: Vector, edit crossings: List<List<Int>>) {
  if start.x == 0.0 or end.x == 0.0 { return }
  (from, to, along) = (slivers_below(start), slivers_below(end), end - start)
  for sliver in min(from, to)..max(from, to) {
    rise = slope * (F64(sliver) + 0.5) / F64(sliver_count)
    x = (start.x * end.y - start.y * end.x) / (along.y - along.x * rise)
    crossings[sliver].push((x * x).round().to_int_clamped())
  }
}

fn slivers_below(place: Vector) -> Int {
  (place.y / (place.x * slope) * F64(sliver_count)).round().to_int_clamped()
}

fn Silhouette.area(self) -> Int { @spans.sum(span => span.end - span.start) }

fn Silhouette.shared_area(self, other: Silhouette) -> Int {
  var shared = 0, i = 0, j = 0
  while i < @spans.size and j < other.spans.size {
    (mine, theirs) = (@spans[i], other.spans[j])
    shared += max(min(mine.end, theirs.end) - max(mine.start, theirs.start), 0)
    if mine.end < theirs.end { i += 1 } else { j += 1 }
  }

  shared
}

// The paper that only one has, as a share of the paper that either has.
pub fn Silhouette.difference(self, other: Silhouette) -> F64 {
  shared = @shared_area(other)
  1.0 - F64(shared) / F64(@area() + other.area() - shared)
}
