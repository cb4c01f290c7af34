// Works out which letters of the alphabet spell a name. A change here can alter how an old class
// opens (see saved_class_v1.stet).
import unicode
import ./alphabet { Glyph, Mark }

// `text` is what this will show once it's cut, as in "É".
pub data Letter {
  text: Text,
  is_alphabetic: Bool,
  glyph: Glyph,
  above: Mark? = none,
  below: Mark? = none,
}

// It stops short of any letter that the alphabet lacks, since a word without it could be somebody
// else's name. Anything else that it lacks is left out, and so is an accent that there's no room
// for, or that would make its letter read as another.
pub fn spell(name: Str) -> List<Letter> {
  (known, rest) = unicode.split_prefix_where(name, char => not is_lacking(char))
  letters = letters_in(known)
  if rest.is_empty() { without_last_break(letters) } else { without_broken_word(letters) }
}

// Unicode counts one emoji as a letter.
fn is_lacking(char: Char) -> Bool {
  if not unicode.is_letter(char) or char == 'ℹ' { return false }
  parts = capitals("{char}").chars.list()
  parts.any(part => is_alphabetic(part) and alphabet.glyph_of(part) is none)
}

// Unicode's modifier letters, such as the one in Saʿid, are written as marks.
fn is_alphabetic(char: Char) -> Bool {
  unicode.is_letter(char) and unicode.category(char) != :modifier_letter
}

// Each accent comes after its letter, as a character of its own. Greek capitals are written without
// the acute.
fn capitals(text: Str) -> Text {
  var written = ""
  for grapheme in unicode.graphemes(unicode.nfkd(unicode.upper(text))) {
    is_greek = grapheme.chars.list().any(char => unicode.script(char) == :greek)
    written.add(if is_greek { grapheme.replace("\u{301}", "") } else { grapheme })
  }

  written
}

fn letters_in(text: Str) -> List<Letter> {
  var letters = List<Letter>()
  for grapheme in unicode.graphemes(capitals(text)) {
    letter = letter_for(grapheme) else continue
    is_needless = letter.is_space() and (letters.last()?.is_space() else true)
    if not is_needless { letters.push(letter) }
  }

  letters
}

fn letter_for(grapheme: Str) -> Letter? {
  chars = grapheme.chars.list()
  at = try chars.find_where(char => alphabet.glyph_of(char) is not none)
  base = chars[at]
  var letter = Letter {
    text: "{base}",
    is_alphabetic: is_alphabetic(base),
    glyph: try alphabet.glyph_of(base),
  }

  for combining in chars[at + 1..] {
    mark = alphabet.mark_on(base, combining) else continue
    edit place = if mark.is_below { letter.below } else { letter.above }
    if place is none {
      place = mark
      letter.text.push_char(combining)
    }
  }

  letter
}

// A letter as it's cut. A Latin M and a Cyrillic one are the same once they're paper.
pub data Form { glyph: Glyph, above: Mark?, below: Mark? }

pub fn forms_of(letters: [Letter]) -> List<Form> {
  letters.map(letter => Form { glyph: letter.glyph, above: letter.above, below: letter.below })
}

pub fn Letter.mark_count(self) -> Int { [@above, @below].count(mark => mark is not none) }

fn Letter.is_space(self) -> Bool { @text == " " }
fn Letter.is_break(self) -> Bool { not @is_alphabetic and (@is_space() or @text == "-") }

fn without_last_break(letters: [Letter]) -> List<Letter> {
  letters[..letters.find_last_where(letter => not letter.is_break()).map(at => at + 1) else 0]
}

// These letters break off in the middle of a word, or just before one.
fn without_broken_word(letters: [Letter]) -> List<Letter> {
  claim result.is_prefix_of(letters)

  // There's no name just when there's no initial.
  claim result.is_empty() == letters.all(letter => not letter.is_alphabetic)
  claim result.is_empty() or any kept in result { kept.is_alphabetic }

  // It stops at the end of a word, unless it goes no further than the initial.
  claim (result.size < letters.size and letters[result.size].is_break())
    or every i in 0..result.size - 1 { not letters[i].is_alphabetic }

  initial = letters.find_where(letter => letter.is_alphabetic) else return []
  last_break = letters.find_last_where(letter => letter.is_break()) else 0
  without_last_break(letters[..max(last_break, initial + 1)])
}

// As many whole words as fit in so many letters, or else the initial. Part of a word could spell
// something that no child would want in a window.
pub fn shortened(letters: [Letter], most: Size) -> List<Letter> {
  claim result.is_prefix_of(letters) and result.size <= most
  claim if letters.size <= most { result.size == letters.size }

  // The initial is kept if there's room for it.
  claim every i, letter in letters {
    if i < most and letter.is_alphabetic {
      any kept in result { kept.is_alphabetic }
    }
  }

  // It stops at the end of a word, unless it goes no further than the initial.
  claim result.size == letters.size
    or letters[result.size].is_break()
    or every i in 0..result.size - 1 { not letters[i].is_alphabetic }

  if letters.size <= most { return letters }
  initial = letters.find_where(letter => letter.is_alphabetic) else 0
  last_break = letters[..most + 1].find_last_where(letter => letter.is_break()) else 0
  without_last_break(letters[..max(last_break, min(most, initial + 1))])
}

pub fn text_of(letters: [Letter]) -> Text {
  unicode.nfc(letters.map(letter => letter.text).join(""))
}

// Whether these letters show all of the name.
pub fn is_complete(letters: [Letter], name: Str) -> Bool {
  text_of(letters) == unicode.nfc(capitals(name))
}
