fn spelled(name: Str) -> Text { text_of(spell(name)) }

test "a name is spelled in capitals, with its accents" {
  expect spelled("Zoë") == "ZOË" and spelled("François") == "FRANÇOIS"
  expect spelled("D’Arcy-Jo B.") == "D’ARCY-JO B."
  expect spelled("Strauß") == "STRAUSS"
  expect spelled("Андрей") == "АНДРЕЙ" and spelled("Ζωή") == "ΖΩΗ"
  expect spell("Ç")[0].below is not none and spell("Ç")[0].above is none
}

test "every Latin, Greek and Russian letter can be cut" {
  for alphabet in [
    "abcdefghijklmnopqrstuvwxyz0123456789", "αβγδεζηθικλμνξοπρστυφχψω",
    "абвгдеёжзийклмнопрстуфхцчшщъыьэюя", "ґəђћљњџѕ",
  ] {
    expect is_complete(spell(alphabet), alphabet)
    expect spell(alphabet).all(letter => not letter.glyph.strokes.is_empty())
  }
}

test "the Greek accent makes no difference to a name, on any vowel and however it's typed" {
  accented = List
    .filled_by(0x2000, code => u32(code))
    .filter_map(code => Char.of(code))
    .filter(char => unicode.script(char) == :greek and unicode.is_letter(char))
    .filter(char => unicode.nfd("{char}").contains("\u{301}"))
  expect accented.size > 16
  for vowel in accented {
    plain = unicode.nfd("Ζ{vowel}ς é").replace("\u{301}", "") + "\u{301}"
    for typed in ["Ζ{vowel}ς é", unicode.nfd("Ζ{vowel}ς é")] {
      expect spell(typed) == spell(plain) and spelled(typed).ends_with("É")
      expect is_complete(spell(typed), typed) == is_complete(spell(plain), plain)
    }
  }
}

test "any apostrophe is cut, and is never taken for an initial" {
  apostrophe = each("'", "’", "‘", "ʻ")
  expect is_complete(spell("O{apostrophe}Brien"), "O{apostrophe}Brien")
  expect text_of(shortened(spell("{apostrophe}Iolani"), 4)) == "{apostrophe}I"
}

test "what can't be cut is left out, and that can be told" {
  expect spelled("Ming ❄") == "MING" and not is_complete(spell("Ming ❄"), "Ming ❄")
  expect spelled("Ming 小明") == "MING" and not is_complete(spell("Ming 小明"), "Ming 小明")
  expect spelled("Nguyễn") == "NGUYÊN" and not is_complete(spell("Nguyễn"), "Nguyễn")
  expect spell("小明").is_empty() and spell("小明 Ming").is_empty()
}

// Which these are was judged by eye.
test "an accent is left out only where it would make its letter read as another" {
  expect spelled("ûũūŭůűǔụų ĥĵĺľ ŷȳ ǫḑṿ ѓӯ ὴῡ") == "UUUUUUUUU HJLL YY ODV ГУ ΗΥ"
  kept = "úùü ćčĉçźžќ ḥļọḍ ýỹÿ ñйў"
  expect is_complete(spell(kept), kept)
}

test "a long name is shortened to whole words, or else to its initial" {
  letters = spell("Mary-Jane Lee")
  expect [13, 12, 9, 8, 4, 3, 0].map(most => text_of(shortened(letters, Size(most))))
    == ["MARY-JANE LEE", "MARY-JANE", "MARY-JANE", "MARY", "MARY", "M", ""]
}

test "a name's initial is its first letter, and not a mark or a number before that" {
  names = ["'Alamaisiatalo", "- Bartholomew", "1. Bartholomew", "1. Mary Wollstonecraft"]
  expect names.map(name => text_of(shortened(spell(name), 7))) == ["'A", "- B", "1. B", "1. MARY"]
}

test "a name stops before a word with a letter that the alphabet lacks" {
  names = ["Maħmud", "Ana Ħili", "Ana-Maħmud Lee", "'Aħmad", "Ħanna", "'Ħanna Lee", "李明", "Hương"]
  expect names.map(spelled) == ["M", "ANA", "ANA", "'A", "", "", "", "HUONG"]
}

// An emoji, and Arabic's vowel marks on their carriers.
const letters_only_in_name: List<Char> =
  "ℹ\u{fcf2}\u{fcf3}\u{fcf4}\u{fe71}\u{fe77}\u{fe79}\u{fe7b}\u{fe7d}\u{fe7f}".chars.list()

test "no character, of any script, makes a word lose a letter" {
  set_time_limit(240s)
  first = 0x1000 * each(0..32)
  for code in first..first + 0x1000 {
    char = Char.of(u32(code)) else continue
    cut = spelled("Xy{char}zw")
    others = spell("Xy{char}zw").size - 4
    match unicode.category(char) {
      :uppercase_letter | :lowercase_letter | :titlecase_letter | :other_letter =>
        expect cut == "X" or others > 0 or letters_only_in_name.has(char)
      // Some of these are small letters, and some are marks.
      :modifier_letter => expect cut == "X" or others >= 0
      else => expect cut.starts_with("X") and cut.ends_with("W") and others >= 0
    }
  }
}

test "an accent, an emoji or a mark that the alphabet lacks is just left out" {
  expect spelled("Mi{each("\u{31b}", "❄", "👩‍🏫", "ℹ️", "🈵", "!", "ʿ", "\u{200c}")}a Jo") == "MIA JO"
}

// What's typed, and what that's cut as.
table Piece | typed: Str | cut: Str | is_letter: Bool {
  plain     | "a"        | "A"      | true
  accented  | "é"        | "É"      | true
  horned    | "ư"        | "U"      | true
  cyrillic  | "ж"        | "Ж"      | true
  maltese   | "ħ"        | ""       | true
  chinese   | "明"       | ""       | true
  emoji     | "❄"        | ""       | false
  quote     | "'"        | "'"      | false
}

fn Piece.is_lacking(self) -> Bool { @is_letter and @cut == "" }

// Each word here has a letter.
data Word { is_quoted: Bool, initial: Piece, rest: [Piece; 2] } where initial.is_letter

fn Word.pieces(self) -> List<Piece> {
  (if @is_quoted { [Piece.quote, @initial] } else { [@initial] }) + @rest[..]
}

test "a name is cut as its words up to one that lacks a letter, or else as its initial" (
  words: [Word; 3],
) {
  between = each(" ", "-")
  name = words.map(word => word.pieces().map(piece => piece.typed).join("")).join(between)
  whole = words.find_where(word => word.pieces().any(piece => piece.is_lacking())) else 3
  expected = if whole > 0 {
    words[..whole].map(word => word.pieces().map(piece => piece.cut).join("")).join(between)
  } else if words[0].initial.is_lacking() {
    ""
  } else {
    "{if words[0].is_quoted { "'" } else { "" }}{words[0].initial.cut}"
  }

  expect spelled(name) == expected
}
