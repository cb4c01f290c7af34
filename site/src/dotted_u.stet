// Keeps a Ü from reading as a G or an O, as it does if bridges make a roof of its dots.
//
// A child's first few designs give it the usual dots, and one that gets a roof is refused. Those
// dots are the same in every design, so the later ones move them apart.
import ./alphabet { Mark }
import ./dials { Pen }
import ./lettering { Band, Line, PlacedLetter }
import ./region { Region }
import ./spelling { Letter }
import ./vector { Vector, vector }

const attempts_with_usual_dots = 5

// These are much nearer to a U's strokes than to each other, so no bridge goes between them.
const parted_dots = Mark {
  is_below: false,
  strokes: "00 00, 80 80",
  least_breadth: 1.3,
  most_breadth: 1.6,
}

// The letters to design with, once so many designs have been refused.
pub fn with_dots_for(attempt: Int, letters: [Letter]) -> List<Letter> {
  if attempt < attempts_with_usual_dots { return letters }
  letters.map(it => if is_dotted_u(it) { Letter { ..it, above: parted_dots } } else { it })
}

// Whether to refuse that attempt, given the paper that's left once it's cut.
pub fn refuses(attempt: Int, band: Band, paper: Region) -> Bool {
  attempt < attempts_with_usual_dots
    and band.placed_letters().any(it => is_dotted_u(it.letter) and has_roof(it, band.pen, paper))
}

fn is_dotted_u(letter: Letter) -> Bool { letter.text == "U\u{308}" }

// Whether the dots are joined to each other and to the U.
fn has_roof(u: PlacedLetter, pen: Pen, paper: Region) -> Bool {
  (left_dot, right_dot) = top_corners(u.accents)
  (left, right) = top_corners(u.body)

  // The way from a dot to the U may be straight down, or round by a neighbor's dot.
  aside = vector(pen.stroke, 0.0)
  is_on_u = are_joined(left_dot, left, paper)
    or are_joined(left_dot, left - aside, paper)
    or are_joined(right_dot, right, paper)
    or are_joined(right_dot, right + aside, paper)
  is_on_u and are_joined(left_dot, right_dot, paper)
}

// Of the ends that are furthest to the left, the highest, and the same on the right.
fn top_corners(lines: [Line]) -> (Vector, Vector) {
  ends = lines.flat_map(((from, to)) => [from, to])
  left = ends.min_by(end => (end.x, -end.y)) else panic("a Ü has dots and a body")
  right = ends.max_by(end => (end.x, end.y)) else panic("a Ü has dots and a body")
  (left, right)
}

fn are_joined(one: Vector, other: Vector, paper: Region) -> Bool {
  paper.has(((one + other) / 2.0).nearest_point())
}
