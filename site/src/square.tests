// These fold the printed square with plain geometry, going only by what's drawn on it.
import math { pi }
import test_tabs { BoundingBox, BrowserTab, css }
import ./driving { open_class, paste_names, print_sheets, settle }
import ./measuring { distance_to_cut }
import ./reading { attribute_of, loops_in, number, page, pixels_per_mm }
import ./shape { depth_in_polygon }

with test_tabs

// The numbers in a transform such as "scale(1 -1)".
fn transform_of(tab: BrowserTab, selector: Str) -> List<F64> {
  transform = attribute_of(tab, selector, "transform")
  (transform.cut('(').1 else "").replace(")", "").words().list().map(word => number(word))
}

// As SVG's `rotate` does it, which is clockwise.
fn rotated(place: Vector, degrees: F64) -> Vector {
  angle = -degrees * pi / 180.0
  place * angle.cos() + place.turned_left() * angle.sin()
}

// How far a sheet turns its template.
fn template_turn(tab: BrowserTab, sheet: Str) -> F64 {
  transform_of(tab, "{sheet} .square g:has(> .template)")[0]
}

// Points all round a box on the screen, in steps from the square's center.
fn round_box(box: BoundingBox, paper: BoundingBox) -> List<Vector> {
  shares = List.filled_by(21, i => F64(i) / 20.0)
  shares.flat_map(it => [(it, 0.0), (it, 1.0), (0.0, it), (1.0, it)]).map(((right, down)) => {
    (x, y) = (box.x + right * box.width - paper.x, box.y + down * box.height - paper.y)
    vector(400.0 * x / paper.width - 200.0, 200.0 - 400.0 * y / paper.height)
  })
}

fn round_each(tab: BrowserTab, sheet: Str, part: Str) -> List<Vector> {
  paper = tab.bounding_box(css("{sheet} .square"))
  tab.bounding_boxes(css("{sheet} {part}")).flat_map(box => round_box(box, paper))
}

fn is_on_square(place: Vector) -> Bool { max(place.x.abs(), place.y.abs()) <= 200.01 }

// `flapward` is square to the line, on the side that has its number, which is the side that goes
// behind.
data Crease { ends: List<Vector>, flapward: Vector, digit: List<Vector> }

fn creases_on(tab: BrowserTab, sheet: Str) -> List<Crease> {
  expect tab.texts(css("{sheet} .square .digit")) == ["1", "2", "3", "4"]
  List.filled_by(4, i => {
    fold = ".square :nth-child({i + 1} of .fold)"
    ends = loops_in(attribute_of(tab, "{sheet} {fold} .line", "d"))[0]
    digit = round_each(tab, sheet, "{fold} .digit")
    left = (ends[1] - ends[0]).unit().turned_left()
    Crease { ends, flapward: if digit[0].dot(left) > 0.0 { left } else { -left }, digit }
  })
}

fn Crease.mirror(self, place: Vector) -> Vector { place - @flapward * (2.0 * place.dot(@flapward)) }

fn are_same(a: Vector, b: Vector) -> Bool { (a - b).length() < 0.05 }

// Every flap goes behind, so what hasn't moved is in sight.
fn stays_in_front(creases: [Crease], places: [Vector]) -> Bool {
  places.all(place => creases.all(crease => place.dot(crease.flapward) < 0.05))
}

// The places on the flat square that end up at this one, which is between the folds.
fn layers_at(creases: [Crease], end: Vector) -> List<Vector> {
  var places: List<Vector> = [end]
  for crease in creases.reversed() {
    places = places
      .filter(place => place.dot(crease.flapward) < 0.0)
      .flat_map(place => [place, crease.mirror(place)])
  }

  places.filter(is_on_square)
}

// How the preview turns and flips each of its copies.
fn preview_placings(tab: BrowserTab, sheet: Str) -> List<(F64, F64)> {
  List.filled_by(tab.count(css("{sheet} .preview .layer")), i => {
    layer = "{sheet} .preview .layer:nth-child({i + 1})"
    (transform_of(tab, layer)[0], transform_of(tab, "{layer} .side")[1])
  })
}

test "each fold's line and number are in sight at its turn, and the label after the last" {
  tab = open_class("Olivia")
  tab.type("Paper", each("standard", "large"))
  settle()
  print_sheets(tab)
  creases = creases_on(tab, page(1))
  for i, crease in creases {
    expect stays_in_front(creases[..i], crease.ends + crease.digit)

    // The line runs from the center, or through it, to the square's edge. Its number is by it.
    expect vector(0.0, 0.0).distance_to_segment(crease.ends[0], crease.ends[1]) < 0.01
    expect is_on_square(crease.ends[1]) and not is_on_square(crease.ends[1] * 1.001)
    expect crease.digit.all(is_on_square)
    expect crease.digit.all(it => it.distance_to_segment(crease.ends[0], crease.ends[1]) < 22.0)
  }

  label = round_each(tab, page(1), ".square .packet-label")
  expect stays_in_front(creases, label) and label.all(is_on_square)

  // The gray reaches 206 steps.
  expect label.all(place => place.length() > 206.0)
}

test "folded by its lines and cut through twelve layers, the square opens as its preview" {
  tab = open_class("Olivia")
  print_sheets(tab)
  (creases, turn) = (creases_on(tab, page(1)), template_turn(tab, page(1)))
  placings = preview_placings(tab, page(1))
  outline = loops_in(attribute_of(tab, "{page(1)} .square .keep", "d"))[0]
  expect outline == loops_in(attribute_of(tab, "{page(1)} .preview .readable", "d"))[0]
  expect stays_in_front(creases, outline.map(corner => rotated(corner, turn)))

  // The template's straight sides are on the last two folds.
  expect are_same(rotated(vector.main_fold, turn), creases[3].ends[1].unit())
  expect are_same(rotated(vector.side_fold, turn), creases[2].ends[1].unit())

  off_the_folds = outline.filter(it => it.y > 0.5 and it.x * vector.slope - it.y > 0.5)
  expect off_the_folds.size > 50
  for corner in off_the_folds {
    layers = layers_at(creases, rotated(corner, turn))
    expect layers.size == 12 and placings.size == 12
    for (degrees, flip) in placings {
      in_preview = rotated(vector(corner.x, flip * corner.y), degrees + turn)
      expect layers.count(layer => are_same(layer, in_preview)) == 1
    }
  }
}

test "the template is where and as large as it should be: a tape-on template, turned" {
  (paper, mm_per_step) = each(("standard", 0.5), ("large", 0.675))
  tab = open_class("Olivia")
  tab.type("Paper", paper)
  settle()
  print_sheets(tab)

  // The gray's box is 206 by 103 steps before it's turned by 45 degrees about its point.
  (gray, edge) =
    (tab.bounding_box(css("#printout .square .scrap")), tab.bounding_box(css("#printout .edge")))
  expect (gray.width / pixels_per_mm).is_near(309.0 * 0.5.sqrt() * mm_per_step, 0.1)
  expect (gray.y + gray.height).is_near(edge.y + edge.height / 2.0, 0.3)
  expect (gray.x + gray.width / 3.0).is_near(edge.x + edge.width / 2.0, 0.3)

  on_sheet = attribute_of(tab, "#printout .keep", "d")
  tab.set_printing(false)
  tab.type("Print as", "templates")
  tab.set_printing(true)
  expect attribute_of(tab, "#printout .keep", "d") == on_sheet
  expect tab.bounding_box(css("#printout .scrap")).width.is_near(gray.width / 1.5 / 0.5.sqrt(), 0.5)
}

test "no word, number or shading is on the flake, however it's dialed" {
  set_time_limit(240s)
  tab = open_class("")
  tab.type("Laciness", each("0", "10"))
  tab.type("Paper", each("standard", "large"))
  if each(false, true) { tab.click("Scissors only") }
  paste_names(tab, "Li, Christopher, 李明")
  settle()
  print_sheets(tab)
  for sheet in [1, 2, 3].map(page) {
    // Every copy of any flake is inside this hexagon, and every word is 1 mm outside it.
    turn = template_turn(tab, sheet)
    hexagon = List.filled_by(6, i => rotated(vector(200.0, 0.0), turn + 60.0 * F64(i)))
    loops = loops_in(attribute_of(tab, "{sheet} .keep", "d"))
    expect loops[0].all(corner => depth_in_polygon(hexagon, rotated(corner, turn)) > -0.1)
    words = round_each(tab, sheet, ".square :is(text, .packet-label)")
    expect words.all(place => depth_in_polygon(hexagon, place) < -2.0)
    expect round_each(tab, sheet, ".square circle").all(it => depth_in_polygon(hexagon, it) < 0.0)
    expect round_each(tab, sheet, ".head").all(place => place.y > 200.0)

    // The one patch of gray has the flake's own white over it. The other paths are lines.
    expect tab.count(css("{sheet} .square .scrap + .keep")) == 1
    expect tab.count(css("{sheet} .square path:not(.edge, .line, .keep, .cuts)")) == 1
  }
}

test "every cut is outlined, and no fold is" {
  tab = open_class("Bob")
  if each(false, true) { tab.click("Scissors only") }
  settle()
  tab.set_printing(true)
  loops = loops_in(attribute_of(tab, "#printout .keep", "d"))
  stretches = loops_in(attribute_of(tab, "#printout .cuts", "d").replace("M", "Z"))
  drawn = stretches.flat_map(it => List.filled_by(it.size - 1, i => (it[i] + it[i + 1]) / 2.0))
  for corners in loops {
    for i, start in corners {
      middle = (start + corners[(i + 1) % corners.size]) / 2.0
      expect drawn.has(middle) == (distance_to_cut(middle, loops) < 0.001)
    }
  }
}
