// Capital letters made of straight strokes, which are easy to cut and look a little like ice.
import ./vector { Vector, vector }

// `strokes` lists lines, with a comma between them. Each corner is two digits from 0 to 8, which
// say how far across and how far up it is. `breadth` is the least distance from the left stroke to
// the right one, where 1 leaves just room to cut between two upright strokes.
pub data Glyph { breadth: F64, strokes: Text, is_seated: Bool }

fn glyph(breadth: F64, strokes: Str) -> Glyph { Glyph { breadth, strokes, is_seated: false } }

// A bridge under a round letter would look like a tail, so it sits in the spine and needs none. Its
// top is level, which keeps the corner of a D or a Ґ square. An O and a D have a second stroke at
// each lower curve, so that the shortest slit is never down there.
fn seated(breadth: F64, strokes: Str) -> Glyph { Glyph { breadth, strokes, is_seated: true } }

// Greek and Cyrillic capitals share a row with the Latin ones that they look like.
pub table glyph_of(letter: Char) -> Glyph? {
  'A' or 'Α' or 'А'         => glyph(1.1, "00 06 48 86 80, 03 83")
  'B' or 'Β' or 'В'         => glyph(1.1, "00 08 48 87 85 44 83 81 40 00, 04 44")
  'C' or 'С'                => glyph(1.0, "87 48 07 01 40 81")
  'D'                       => seated(1.1, "00 08 48 86 81 60 00, 82 40")
  'E' or 'Ε' or 'Е'         => glyph(0.9, "88 08 00 80, 04 64")
  'F'                       => glyph(0.9, "88 08 00, 04 64")
  'G'                       => glyph(1.2, "87 48 07 01 40 81 84 54")
  'H' or 'Η' or 'Н'         => glyph(1.0, "00 08, 80 88, 04 84")
  'I' or 'Ι' or 'І'         => glyph(0.0, "40 48")
  'J' or 'Ј'                => glyph(1.0, "88 81 40 01 02")
  'K' or 'Κ' or 'К'         => glyph(1.2, "00 08, 88 24 80, 04 24")
  'L'                       => glyph(0.8, "08 00 80")
  'M' or 'Μ' or 'М'         => glyph(1.9, "00 08 43 88 80")
  'N' or 'Ν'                => glyph(1.4, "00 08 80 88")
  'O' or 'Ο' or 'О' or '0'  => seated(1.1, "10 01 07 38 58 87 81 70 10, 02 20, 82 60")
  'P' or 'Ρ' or 'Р'         => glyph(1.1, "00 08 48 87 84 43 03")
  'Q'                       => seated(1.3, "32 03 07 38 58 87 83 52 32, 44 80")
  'R'                       => glyph(1.1, "00 08 48 87 85 44 04, 34 80")
  'S' or 'Ѕ'                => glyph(1.1, "87 48 07 05 83 81 40 01")
  'T' or 'Τ' or 'Т'         => glyph(1.1, "08 88, 48 40")
  'U'                       => seated(1.0, "08 01 20 60 81 88")
  'V'                       => glyph(1.3, "08 40 88")
  'W'                       => glyph(2.1, "08 20 46 60 88")
  'X' or 'Χ' or 'Х'         => glyph(1.2, "00 88, 08 80")
  'Y' or 'Υ'                => glyph(1.2, "08 44 88, 44 40")
  'Z' or 'Ζ'                => glyph(1.1, "08 88 00 80")
  'Æ'                       => glyph(1.9, "00 06 28 88, 48 40 80, 04 74")
  'Œ'                       => glyph(1.9, "88 28 07 01 20 80, 48 40, 44 74")
  'Ø'                       => seated(1.8, "10 01 07 38 58 87 81 70 10, 02 20, 82 60, 00 88")
  'Ł'                       => glyph(1.2, "28 20 80, 03 65")
  'Đ' or 'Ð'                => seated(1.6, "20 28 58 86 81 70 20, 82 50, 04 44")
  'Ə'                       => seated(1.1, "07 48 87 81 60 20 01 04 84")
  'Þ'                       => glyph(1.1, "00 08, 06 46 85 83 42 02")
  'Γ' or 'Г'                => glyph(0.8, "00 08 88")
  'Δ'                       => glyph(1.7, "00 48 80 00")
  'Θ'                       => seated(1.1, "20 01 07 38 58 87 81 60 20, 04 84")
  'Λ' or 'Л'                => glyph(1.3, "00 48 80")
  'Ξ'                       => glyph(1.0, "08 88, 14 74, 00 80")
  'Π' or 'П'                => glyph(1.0, "00 08 88 80")
  'Σ'                       => glyph(1.1, "88 08 54 00 80")
  'Φ' or 'Ф'                => glyph(2.0, "40 48, 41 02 06 47 86 82 41")
  'Ψ'                       => glyph(2.0, "08 04 43 84 88, 40 48")
  'Ω'                       => glyph(1.8, "00 20 03 07 48 87 83 60 80")
  'Б'                       => glyph(1.1, "88 08 00 40 81 84 45 05")
  'Д'                       => glyph(1.7, "00 01 81 80, 11 38 78 71")
  'Ґ'                       => seated(0.9, "88 86 06 00")
  'Ђ'                       => glyph(1.7, "08 68, 28 20, 25 65 84 81 70")
  'Ћ'                       => glyph(1.7, "08 68, 28 20, 25 65 84 80")
  'Љ'                       => glyph(2.3, "00 11 18 48 40 60 81 84 65 45")
  'Њ'                       => glyph(2.1, "00 08, 48 40 60 81 84 65 05")
  'Џ'                       => glyph(1.1, "08 01 81 88, 41 40")
  'Є'                       => glyph(1.0, "87 48 07 01 40 81, 04 54")
  'Ж'                       => glyph(2.2, "40 48, 08 34 00, 88 54 80, 34 54")
  'З' or '3'                => glyph(1.0, "07 48 87 85 44 83 81 40 01, 34 44")
  'И'                       => glyph(1.4, "08 00 88 80")
  'У'                       => glyph(1.2, "08 43, 88 30 10")
  'Ц'                       => glyph(1.4, "08 01 81 80, 68 61")
  'Ч' or '4'                => glyph(1.0, "08 04 33 83, 88 80")
  'Ш'                       => glyph(2.0, "08 00 80 88, 48 40")
  'Щ'                       => glyph(2.7, "08 01 81 80, 38 31, 68 61")
  'Ъ'                       => glyph(1.5, "08 28 20 50 81 84 55 25")
  'Ы'                       => glyph(2.0, "08 00 20 41 44 25 05, 88 80")
  'Ь'                       => glyph(1.1, "08 00 40 81 84 45 05")
  'Э'                       => glyph(1.0, "07 48 87 81 40 01, 34 84")
  'Ю'                       => glyph(2.0, "00 08, 04 44, 60 41 47 68 87 81 60")
  'Я'                       => glyph(1.1, "80 88 48 07 05 44 84, 54 00")
  '1'                       => glyph(0.7, "06 88 80")
  '2'                       => glyph(1.1, "07 48 87 85 01 00 80")
  '5'                       => glyph(1.1, "88 08 05 45 84 81 40 01")
  '6'                       => glyph(1.1, "87 48 07 01 40 81 84 45 04")
  '7'                       => glyph(1.1, "08 88 20")
  '8'                       => glyph(1.1, "44 05 07 48 87 85 03 01 40 81 83 44")
  '9'                       => glyph(1.1, "01 40 81 87 48 07 04 43 84")
  '-'                       => glyph(0.5, "04 84")
  '\'' or '’' or '‘' or 'ʻ' => glyph(0.0, "48 46")
  '.'                       => glyph(0.0, "40 40")
  ' '                       => glyph(0.0, "")
  else                      => none
}

// An accent, which is drawn in a low box above or below its letter. The box is as broad as the
// letter, within these limits. `shift` moves it to the right, by a share of the letter's breadth.
pub data Mark {
  is_below: Bool,
  strokes: Text,
  least_breadth: F64 = 0.5,
  most_breadth: F64 = 1.3,
  shift: F64 = 0.0,
}

fn above(strokes: Str) -> Mark { Mark { is_below: false, strokes } }

table mark_of(combining: Char) -> Mark? {
  '\u{300}'              => above("28 60")                             // À
  '\u{301}'              => above("20 68")                             // Á
  '\u{302}'              => above("00 48 80")                          // Â
  '\u{303}'              => above("00 38 50 88")                       // Ã
  '\u{304}'              => above("04 84")                             // Ā
  '\u{306}'              => above("08 20 60 88")                       // Ğ
  '\u{307}'              => above("44 44")                             // Ż
  '\u{308}'              => above("04 04, 84 84")                      // Ä
  '\u{30A}'              => above("40 24 48 64 40")                    // Å
  '\u{30B}'              => above("00 28, 60 88")                      // Ő
  '\u{30C}'              => above("08 40 88")                          // Š
  '\u{323}'              => Mark { is_below: true, strokes: "44 44" }  // Ạ
  '\u{326}' or '\u{327}' => Mark { is_below: true, strokes: "58 30" }  // Ș and Ç
  '\u{328}'              => Mark { is_below: true, strokes: "68 80" }  // Ą
  else                   => none
}

// A bridge can make one line of an accent and its letter. Where that would read as another letter,
// the accent is drawn another way, or else there's none.
pub fn mark_on(letter: Char, combining: Char) -> Mark? {
  mark = try mark_of(combining)
  narrow = Mark { ..mark, most_breadth: mark.least_breadth }
  match (letter, combining) {
    // A roof would make a G or an O of a U, and an R of a K. So a slanting accent stands over one
    // stroke. Two dots are seen to in dotted_u.stet, and any other accent would be a roof or a Y's
    // stalk.
    ('U', '\u{300}') => Mark { ..narrow, shift: -0.5 }
    ('U' | 'K' | 'К', '\u{301}') => Mark { ..narrow, shift: 0.5 }
    ('U', _) if combining != '\u{308}' => none
    // A broad accent would be another bar, which makes an E of a C, and an S of a Z.
    ('C' | 'С', '\u{301}' | '\u{302}' | '\u{30C}') | ('Z', '\u{301}' | '\u{302}') => narrow
    // These would read as A, C, Ɔ and F.
    ('H' | 'Η' | 'Н' | 'L' | 'J' | 'Ј' | 'Γ' | 'Г', _) if not mark.is_below => none
    // These would read as P, Q and Y.
    ('Y' | 'Υ' | 'У', '\u{302}' | '\u{304}') => none
    ('O' | 'Ο' | 'О' | 'D', '\u{326}' | '\u{327}' | '\u{328}') => none
    ('V', _) if mark.is_below => none
    else => mark
  }
}

// The straight pieces of some strokes, in a box that goes from 0 to 1 each way.
pub fn segments(strokes: Str) -> List<(Vector, Vector)> {
  var found = List<(Vector, Vector)>()
  for line in strokes.split(',') {
    corners = line.words().list().map(digits => vector(eighths(digits[0]), eighths(digits[1])))
    for i in 1..corners.size { found.push((corners[i - 1], corners[i])) }
  }

  found
}

fn eighths(digit: u8) -> F64 { F64(digit - '0') / 8.0 }
