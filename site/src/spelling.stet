// Works out which letters of the alphabet spell a name.
import unicode
import ./alphabet { Glyph, Mark }

// `text` is what this will show once it's cut, as in "É".
pub data Letter {
  text: Text,
  is_alphabetic: Bool,
  glyph: Glyph,
  above: Mark? = none,
  below: Mark? = none,
}

// A letter that the alphabet lacks is left out, and so is an accent that there's no room for.
pub fn spell(name: Str) -> List<Letter> {
  var letters = List<Letter>()
  for grapheme in unicode.graphemes(unicode.nfkd(unicode.upper(name))) {
    letter = letter_for(grapheme) else continue
    is_needless = letter.is_space() and (letters.last()?.is_space() else true)
    if not is_needless { letters.push(letter) }
  }

  without_last_break(letters)
}

fn letter_for(grapheme: Str) -> Letter? {
  chars = grapheme.chars.list()
  base = try chars.first()
  var letter = Letter {
    text: "{base}",
    is_alphabetic: unicode.is_letter(base),
    glyph: try alphabet.glyph_of(base),
  }

  for combining in chars[1..] {
    mark = alphabet.mark_of(combining) else continue
    edit place = if mark.is_below { letter.below } else { letter.above }
    if place is none {
      place = mark
      letter.text.push_char(combining)
    }
  }

  letter
}

pub fn Letter.mark_count(self) -> Int { [@above, @below].count(mark => mark is not none) }

fn Letter.is_space(self) -> Bool { @text == " " }
fn Letter.is_break(self) -> Bool { not @is_alphabetic and (@is_space() or @text == "-") }

fn without_last_break(letters: [Letter]) -> List<Letter> {
  letters[..letters.find_last_where(letter => not letter.is_break()).map(at => at + 1) else 0]
}

// As many whole words as fit in so many letters, or else the initial. Part of a word could spell
// something that no child would want in a window.
pub fn shortened(letters: [Letter], most: Size) -> List<Letter> {
  claim result.is_prefix_of(letters) and result.size <= most
  claim if letters.size <= most { result.size == letters.size }

  // The initial is kept if there's room for it.
  claim every i, letter in letters {
    if i < most and letter.is_alphabetic {
      any kept in result { kept.is_alphabetic }
    }
  }

  // It stops at the end of a word, unless it goes no further than the initial.
  claim result.size == letters.size
    or letters[result.size].is_break()
    or every i in 0..result.size - 1 { not letters[i].is_alphabetic }

  if letters.size <= most { return letters }
  initial = letters.find_where(letter => letter.is_alphabetic) else 0
  last_break = letters[..most + 1].find_last_where(letter => letter.is_break()) else 0
  without_last_break(letters[..max(last_break, min(most, initial + 1))])
}

pub fn text_of(letters: [Letter]) -> Text {
  unicode.nfc(letters.map(letter => letter.text).join(""))
}

// Whether these letters show all of the name.
pub fn is_complete(letters: [Letter], name: Str) -> Bool {
  text_of(letters) == unicode.nfkc(unicode.upper(name))
}
