import ./dials { Dials, Skill }
import ./flake { Flake }
import ./measuring { drawn_depth }
import ./plan { Choice }
import ./recipe { Recipe }
import ./region { Region }
import ./specimens { cut_as, plan_for, recipe_for }
import ./spelling { spell }

fn ends_of(name: Str, pen: Pen, is_substitute: Bool = false) -> List<Vector> {
  // These are as high as a child's own design and a substitute ever draw a name.
  (rise, fan) = if is_substitute { (14.0, 2.0 * usual_fan) } else { (6.0, usual_fan) }
  Band.of(fitting(spell(name), pen), pen, rise, 0.16, fan: fan)
    .strokes()
    .flat_map(stroke => match stroke {
      :line(start, end, _) => [start, end]
      :polygon(_) => panic("a stroke should be a line")
    })
}

test "finer scissors and larger paper each make room for longer names" {
  names = ["Oliver", "Isabella", "Christopher", "Bartholomew"]
  expect Skill.all.map(
    skill => names.count(name => cut_as(name, Dials { skill }).size == name.size)
  ) == [1, 2, 3, 4]
  expect cut_as("Bartholomew", Dials {}) == "B"
  expect cut_as("Bartholomew", Dials { paper_size: :large }) == "BARTHOLOMEW"
}

test "every stroke is above the spine, or else seated on it, and inside the wedge" {
  name = each("I", "Jo", "Émile", "Zoë", "François", "WWWWWWWWWWWW", "Alexandria-Rose")
  pen = Dials { skill: each(Skill.all) }.pen()
  is_any_seated = spell(name).any(letter => letter.glyph.is_seated)
  for end in ends_of(name, pen, is_substitute: each(false, true)) {
    expect end.y > pen.stroke or (is_any_seated and end.y >= pen.half_spine())
    expect end.y <= end.x * slope + pen.stroke / 2.0
    expect end.x + end.y * slope <= tip
  }
}

test "letters read outward from the hub, and stand upright" {
  // An L is drawn from its top to its corner, and on to its toe. A T starts with its bar.
  [top, corner, _, toe, bar_left, bar_right, _, foot] =
    ends_of("LT", Dials {}.pen()) else panic("LT has four strokes")
  expect top.x == corner.x < toe.x < bar_left.x < foot.x < bar_right.x
  expect corner.y == toe.y
    and toe.y == foot.y
    and top.y > corner.y + 15.0
    and bar_left.y > foot.y + 15.0
}

test "an accent is drawn clear of its letter, on the right side of it" {
  pen = Dials {}.pen()

  // Each accent here is one stroke, and is drawn before its letter.
  acute = ends_of("Ć", pen).map(end => end.y)
  cedilla = ends_of("Ç", pen).map(end => end.y)
  expect acute.size == ends_of("C", pen).size + 2 and cedilla.size == acute.size
  expect acute[..2].all(high => acute[2..].all(low => high > low + pen.stroke))
  expect cedilla[..2].all(low => cedilla[2..].all(high => high > low + pen.stroke))
}

// The room above and below the middle bar of each E in a band, as a share of the pen's gap.
fn rooms_in_es(band: Band) -> List<F64> {
  lines = band.strokes()
  var rooms = List<F64>(), drawn = 0
  for placed in band.placed_letters() {
    drawn += placed.accents.size + placed.body.size
    if not placed.letter.text.starts_with("E") { continue }

    // A letter's own strokes come after its accents.
    [:line(a, b, _), _, :line(c, d, _), :line(_, bar_end, _)] =
      lines[drawn - 4..drawn] else panic("an E is four lines")
    for (start, end) in [(a, b), (c, d)] {
      rooms.push((bar_end.distance_to_segment(start, end) - band.pen.stroke) / band.pen.gap)
    }
  }

  rooms
}

// This is as low as a design ever draws a name.
fn lowest_band(name: Str, pen: Pen) -> Band {
  Band.of(fitting(spell(name), pen), pen, 1.0, 0.02, fan: 0.0)
}

test "a letter with accents above and below isn't squashed into a blob" {
  rooms = rooms_in_es(lowest_band(each("Việt", "Huệ", "Lệ"), Dials {}.pen()))
  expect rooms.size == 2 and rooms.all(room => room >= 0.5)
}

test "an accented letter has room near the start of a crowded name" {
  (name, dials) = each(
    ("'ÉEE", Dials { skill: :beginner }),
    ("ỆWỘWEEEEEEWEEỆ", Dials { skill: :expert, paper_size: :large }),
  )
  rooms = rooms_in_es(lowest_band(name, dials.pen()))
  expect rooms.size > 2 and rooms.all(room => room >= 0.5)
}

const mixed_letters = ["E", "É", "Ę", "Ệ", "Ộ", "I", "L", "W", "'", " "]

type Pick = Int where 0 <= it < 10
type Length = Int where 1 <= it <= 14

data MixedName { picks: [Pick; 14], length: Length }

fn MixedName.text(self) -> Text { @picks[..@length].map(pick => mixed_letters[pick]).join("") }

// No letter has more bars than an E, so the others have room wherever it does.
test "there's room to cut between an E's bars, whatever its accents and its place in a name" (
  names: [MixedName; 20],
  dials: Dials,
) {
  for name in names {
    expect rooms_in_es(lowest_band(name.text(), dials.pen())).all(room => room >= 0.5)
  }
}

test "tall letters stay inside the wedge too" (names: [MixedName; 20], dials: Dials) {
  pen = dials.pen()
  is_substitute = each(false, true)
  for end in names.flat_map(name => ends_of(name.text(), pen, is_substitute: is_substitute)) {
    expect end.y <= end.x * slope + pen.stroke / 2.0 and end.x + end.y * slope <= tip
  }
}

// The foot of a letter in a finished flake. `stalk` is for how many steps, on the way up from the
// spine, its paper is less than half as wide as the letter.
data Foot { letter: Text, stalk: F64, has_slit: Bool }

fn feet_of(recipe: Recipe, choice: Choice = 0) -> List<Foot> {
  plan = plan_for(recipe, choice: choice)
  (flake, band) = (Flake.traced_from(plan), plan.design.band)
  var feet = List<Foot>(), left = band.start
  for letter in band.letters {
    width = advance(letter, band.pen, band.stretch) - band.pen.gap
    (floor, top) = (band.pen.half_spine(), min(band.top(left), band.top(left + width)))
    ceiling =
      floor + (top - floor - F64(letter.mark_count()) * mark_room_rows * band.pen.pitch()) / 3.0
    across = List.filled_by(25, i => left + width * F64(i) / 24.0)
    var stalk = 0.0, y = floor + 0.5
    while y < ceiling {
      paper = across.filter(x => drawn_depth(flake, vector(x, y)) > 0.0)
      if (paper.last() else 0.0) - (paper.first() else 0.0) < width / 2.0 { stalk += 1.0 }
      y += 1.0
    }

    has_slit = flake.slits.any(slit => {
      end = Vector.of(slit.to)
      left < end.x < left + width and end.y < ceiling
    })

    feet.push(Foot { letter: letter.text, stalk, has_slit })
    left += width + band.pen.gap
  }

  feet
}

test "of the round letters, only Quinn's Q has a tail" {
  name = each("Olivia", "Noah", "Leo", "Owen", "Daniel", "Quinn")
  for foot in feet_of(recipe_for(name, dials: Dials { tool: each(:scissors, :knife) })) {
    if foot.letter is "O" | "D" | "U" { expect foot.stalk == 0.0 and not foot.has_slit }
    if foot.letter == "Q" { expect foot.stalk >= 2.0 }
  }
}

const round_and_other = ["O", "D", "Q", "Ö", "Đ", "О", "A", "L", "W", " "]

test "at any dials and any place in a name, an O or a D has no tail and a Q has" (
  name: MixedName,
  dials: Dials,
  variation: u32,
  choice: Choice,
) {
  set_time_limit(240s)
  text = name.picks[..name.length].map(pick => round_and_other[pick]).join("")
  for foot in feet_of(recipe_for(text, dials: dials, variation: variation), choice: choice) {
    match foot.letter {
      "A" | "L" | "W" | " " => {}
      "Q" => expect foot.stalk >= 2.0
      else => expect foot.stalk == 0.0 and not foot.has_slit
    }
  }
}

// The shortest slit once went through a lower curve in each of these.
test "an O's or a D's slit stays clear of its foot, however the letter falls on the lattice" {
  recipe = each(
    recipe_for("IDEDSONS", dials: Dials { laciness: 2 }, variation: 4832),
    recipe_for("OAQOACRDB", dials: Dials { skill: :expert }, variation: 3338),
  )
  expect feet_of(recipe).all(foot => foot.letter is not "O" | "D" or not foot.has_slit)
}

// The letters that have a roof, which is paper that grows from a letter and lies across the middle
// of its top. An accent that hangs from something else isn't one.
fn roofed_letters(recipe: Recipe) -> List<Text> {
  plan = plan_for(recipe)
  (band, pen, paper) = (plan.design.band, plan.design.band.pen, plan.cutout.paper)
  var roofed = List<Text>(), left = band.start
  for letter in band.letters {
    right = left + advance(letter, pen, band.stretch) - pen.gap
    middle = (left + right) / 2.0
    top = if letter.glyph.is_seated {
      min(band.top(left + pen.stroke / 2.0), band.top(right - pen.stroke / 2.0))
    } else {
      band.top(middle)
    }

    // The ground is taken to reach the letter's foot, wherever its bridge may be.
    own = Region.of(point => {
      Vector { x, y } = Vector.of(point)
      y < pen.half_spine() + pen.pitch()
        or (left <= x <= right and y <= top + 1.0 and paper.has(point))
    })

    high = own.joined_to(:center).points().map(Vector.of).filter(it => it.y >= top - pen.stroke)
    if [-1.0, 1.0].all(side => high.any(it => 0.0 <= side * (it.x - middle) <= 1.0)) {
      roofed.push(letter.text)
    }

    left = right + pen.gap
  }

  roofed
}

test "the roofs are found on the letters that have them" {
  expect roofed_letters(recipe_for("HAUL OUT", dials: Dials { skill: each(:nimble, :expert) }))
    == ["A", "O", "T"]
}

// With a roof, it reads as a G or an O.
test "the U in Raúl, Rūta and the like is open at the top" {
  name = each("Úna", "Raúl", "Júlia", "Jesús", "Rūta", "Yūki", "Dũng", "Lütfü")
  roofed = roofed_letters(recipe_for(name, dials: Dials { skill: each(:nimble, :beginner) }))
  expect not roofed.any(letter => letter.starts_with("U"))
}

test "two dots make no roof on a broad U, or by way of a neighbor's dots" {
  recipe = each(
    recipe_for("Ü", dials: Dials { skill: :beginner }, variation: 3),
    recipe_for("ÚTMVÜÜ", dials: Dials { laciness: 5, skill: :steady }, variation: 19),
    recipe_for("DLÙÜÜGANDP", dials: Dials { laciness: 9 }, variation: 24),
  )
  expect not roofed_letters(recipe).any(letter => letter.starts_with("U"))
}

const accents: List<Char> = List
  .filled_by(0x70, i => u32(0x300 + i))
  .filter_map(code => Char.of(code))
  .filter(char => alphabet.mark_on('A', char) is not none)

// The last few are only neighbors, which an accent may or may not be able to hang from.
const open_and_other = ["U", "U", "H", "L", "J", "O", "D", "T", "I", " "]

// A roof makes a U into a G, an H into an A, and an L or a J into a C. A stalk makes a U into a Y,
// and an O or a D into a Q. README.md gives a dot below those two as a limit.
test "under any accent, an open letter has no roof and a round one has no stalk" (
  name: MixedName,
  marks: [u8; 14],
  dials: Dials,
  variation: u32,
) {
  set_time_limit(240s)
  pieces = List.filled_by(min(name.length, 8), i => {
    accent = if name.picks[i] < 7 { "{accents[Int(marks[i]) % accents.size]}" } else { "" }
    open_and_other[name.picks[i]] + accent
  })

  recipe = recipe_for(pieces.join(""), dials: dials, variation: variation)
  for letter in roofed_letters(recipe) {
    // A plain L at the tip can be bridged to the frame, which is no accent's doing.
    is_under_accent = spell(letter).any(it => it.above is not none)
    expect letter[0] != 'U' and not (letter[0] is 'H' | 'L' | 'J' and is_under_accent)
  }

  for foot in feet_of(recipe) {
    is_round = foot.letter[0] is 'O' | 'D' and not foot.letter.contains("\u{323}")
    if is_round or foot.letter[0] == 'U' { expect foot.stalk == 0.0 }
  }
}
