// Bends a name into the wedge. Its letters stand in a row above the main fold, and each is
// stretched up to a line that rises with the side fold and then tapers toward the tip.
import ./alphabet { Mark }
import ./dials { Pen }
import ./lattice { arm_steps }
import ./shape { Shape }
import ./spelling { Letter }
import ./vector { Vector, slope, vector }

// A design stays a little inside the rim, so that a bridge has room beside it.
pub const tip: F64 = F64(arm_steps) - 3.0

// Even the finest letters leave this much of the arm to the hub.
const least_hub = 38.0

// A short name is made bolder and then broader, until it's about this long.
const pleasing_length = 100
const boldest_stroke = 5.6
const most_stretch = 2.2

pub const usual_fan = 0.16

// An accent is this many rows high, and takes up this many with the cut between it and its letter.
const mark_rows = 0.45
const mark_room_rows = 1.35

// The part of the wedge that a name takes up, from `start` to `end` along the main fold.
pub type Band {
  letters: List<Letter>,
  pub readonly pen: Pen,
  pub readonly start: F64,
  pub readonly end: F64,
  // Whether the name is so long that it starts right under the side fold.
  pub readonly is_crowded: Bool,
  stretch: F64,
  least: Heights,
  rise: F64,
  taper: F64,
}

// As much of a name as there's room for.
pub fn fitting(letters: [Letter], pen: Pen) -> List<Letter> {
  claim result.is_prefix_of(letters)

  var count: Size = 0
  while count < letters.size and spare_room(letters[..count + 1], pen, 1.0) >= 0.0 { count += 1 }
  spelling.shortened(letters, count)
}

// `rise` is how much taller than they need be the last letters are, and `taper` is how fast the
// ones before them get taller still. `fan` is added to that for a crowded name.
pub fn Band.of(
  letters: [Letter],
  finest: Pen,
  rise: F64,
  taper: F64,
  fan: F64 = usual_fan,
) -> Band {
  (pen, stretch) = enlarged(letters, finest)

  // Any room to spare goes first to keeping the name clear of the side fold.
  spare = spare_room(letters, pen, stretch)
  least = least_heights(letters, pen, stretch)
  clear_start = (least.at_start + headroom(pen)) / slope - pen.stroke
  first = first_room(least, pen)
  start = min(max(first + 0.4 * spare, clear_start), first + spare)
  end = start + length(letters, pen, stretch)

  // Nothing grows between crowded arms, so their letters fan out to fill that room.
  is_crowded = start < clear_start
  Band {
    letters,
    pen,
    start,
    end,
    is_crowded,
    stretch,
    least,
    rise,
    taper: if is_crowded { taper + fan } else { taper },
  }
}

// The pen and the stretch that bring a name nearest to the pleasing length. Bolder letters are
// taller too, so one with accents near its ends may have to stop short of that.
fn enlarged(letters: [Letter], finest: Pen) -> (Pen, F64) {
  for steps in reverse 0..=pleasing_length {
    boldness = min(F64(steps) / length(letters, finest, 1.3), boldest_stroke / finest.stroke)
    pen = finest.scaled(max(boldness, 1.0))
    (narrowest, strokes_alone) = (length(letters, pen, 1.0), length(letters, pen, 0.0))
    wanted = (F64(steps) - strokes_alone) / max(narrowest - strokes_alone, 1.0)
    stretch = wanted.clamp(1.0, most_stretch)
    if spare_room(letters, pen, stretch) >= 0.0 { return (pen, stretch) }
  }

  (finest, 1.0)
}

// The same band, so many steps further out along the arm.
pub fn Band.moved(self, steps: F64) -> Band {
  Band { ..self, start: @start + steps, end: @end + steps }
}

// How far it is from the left of a letter to the left of the next.
fn advance(letter: Letter, pen: Pen, stretch: F64) -> F64 {
  (letter.glyph.breadth * stretch + 1.0) * pen.pitch()
}

fn length(letters: [Letter], pen: Pen, stretch: F64) -> F64 {
  max(letters.sum(letter => advance(letter, pen, stretch)) - pen.gap, pen.stroke)
}

// The height that an E needs, with the spine below it. To make room for accents, the two cuts
// between its bars may be a little narrower.
fn least_height(mark_count: Int, pen: Pen) -> F64 {
  for_marks = F64(mark_count) * mark_room_rows * pen.pitch()
  pen.half_spine() + 3.0 * pen.pitch() + max(for_marks - 0.9 * pen.gap, 0.0)
}

data Heights { at_start: F64, at_end: F64, tallest: F64 }

// A band can rise no faster than the side fold, and fall no faster than the rim. So a tall letter
// that's near either end needs some height at that end too.
fn least_heights(letters: [Letter], pen: Pen, stretch: F64) -> Heights {
  plain = least_height(0, pen)
  var least = Heights { at_start: plain, at_end: plain, tallest: plain }, before = 0.0
  for letter in letters {
    (height, breadth) = (least_height(letter.mark_count(), pen), advance(letter, pen, stretch))
    least = Heights {
      at_start: max(least.at_start, height - before * slope),
      at_end: max(least.at_end - breadth / slope, height),
      tallest: max(least.tallest, height),
    }

    before += breadth
  }

  least
}

// This much height above a letter leaves a cut and then a rib along the side fold.
fn headroom(pen: Pen) -> F64 { 0.85 * pen.stroke + 1.3 * pen.gap }

fn first_room(least: Heights, pen: Pen) -> F64 {
  max(least.at_start / slope - pen.stroke, least_hub)
}

fn spare_room(letters: [Letter], pen: Pen, stretch: F64) -> F64 {
  least = least_heights(letters, pen, stretch)
  last_room = tip - least.at_end * slope
  last_room - first_room(least, pen) - length(letters, pen, stretch)
}

// How high the letters reach. Where there's room, they keep clear of the side fold and the rim.
pub fn Band.top(self, x: F64) -> F64 {
  (first, last) = (@least.at_start, @least.at_end)
  inner = max(x * slope - headroom(@pen), first + (x - @start - @pen.stroke) * slope)
  outer = max((tip - x) / slope - 3.0 * @pen.pitch(), last + (@end - x) / slope)
  min(@least.tallest + @rise + @taper * (@end - x), min(inner, outer))
}

// The box that one letter or accent is stretched to fill. Its floor and its ceiling each follow the
// base or the top of the band, at some distance inside. Above `highest`, that top is leveled off.
data Slot { left: F64, breadth: F64, floor: Edge, ceiling: Edge, highest: F64 = F64.infinity() }
type Edge = in_spine | from_base(F64) | from_top(F64)

// A letter where it stands in the band. Each line is the middle of a stroke.
pub data PlacedLetter { letter: Letter, accents: List<Line>, body: List<Line> }
pub type Line = (Vector, Vector)

pub fn Band.placed_letters(self) -> List<PlacedLetter> {
  var placed = List<PlacedLetter>(), left = @start + @pen.stroke / 2.0
  for letter in @letters {
    breadth = letter.glyph.breadth * @stretch * @pen.pitch()
    placed.push(@placed(letter, left, breadth))
    left += breadth + @pen.pitch()
  }

  placed
}

pub fn Band.strokes(self) -> List<Shape> {
  @placed_letters()
    .flat_map(placed => placed.accents + placed.body)
    .map(((from, to)) => :line(from, to, @pen.stroke))
}

// Strokes that go on from the seated letters down through the spine. They add no paper, but a wedge
// underrates its depth where shapes overlap, and would otherwise call for a bridge there.
pub fn Band.roots(self) -> List<Shape> {
  @strokes().filter_map(stroke => {
    :line(_, end, width) = stroke else return none
    if end.y <= @pen.half_spine() { :line(end, vector(end.x, 0.0), width) } else { none }
  })
}

fn Band.placed(self, letter: Letter, left: F64, breadth: F64) -> PlacedLetter {
  (mark_height, mark_room) = (mark_rows * @pen.pitch(), mark_room_rows * @pen.pitch())
  var body = Slot { left, breadth, floor: :from_base(0.0), ceiling: :from_top(0.0) }
  if letter.glyph.is_seated {
    body.floor = :in_spine
    body.highest = min(@top(left), @top(left + breadth))
  }

  var accents = List<Line>()
  if letter.above is some(above) {
    mark = @slot_for(above, body)
    accents.append(@drawn(above.strokes, Slot { ..mark, floor: :from_top(mark_height) }))
    body.ceiling = :from_top(mark_room)
  }

  if letter.below is some(below) {
    mark = @slot_for(below, body)
    accents.append(@drawn(below.strokes, Slot { ..mark, ceiling: :from_base(mark_height) }))
    body.floor = :from_base(mark_room)
  }

  PlacedLetter { letter, accents, body: @drawn(letter.glyph.strokes, body) }
}

// The part of a letter's slot that its accent takes up, from left to right.
fn Band.slot_for(self, mark: Mark, body: Slot) -> Slot {
  breadth = body.breadth.clamp(mark.least_breadth * @pen.pitch(), mark.most_breadth * @pen.pitch())
  left = body.left + (body.breadth - breadth) / 2.0 + mark.shift * body.breadth
  Slot { ..body, left, breadth }
}

fn Band.drawn(self, strokes: Str, slot: Slot) -> List<Line> {
  alphabet.segments(strokes).map(((from, to)) => (@place(slot, from), @place(slot, to)))
}

fn Band.place(self, slot: Slot, at: Vector) -> Vector {
  x = slot.left + at.x * slot.breadth
  top = min(@top(x), slot.highest)
  vector(x, @height_of(slot.floor, top) * (1.0 - at.y) + @height_of(slot.ceiling, top) * at.y)
}

// The letters stand a little nearer to the spine than to each other. So their bridges mostly go
// down, where they don't spoil the reading.
fn Band.height_of(self, edge: Edge, top: F64) -> F64 {
  match edge {
    :in_spine => @pen.half_spine()
    :from_base(lift) =>
      @pen.half_spine() + (0.6 * @pen.gap).clamp(1.3, 2.4) + @pen.stroke / 2.0 + lift
    :from_top(drop) => top - @pen.stroke / 2.0 - drop
  }
}
