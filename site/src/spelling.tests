fn spelled(name: Str) -> Text { text_of(spell(name)) }

test "a name is spelled in capitals, with its accents" {
  expect spelled("Zoë") == "ZOË" and spelled("François") == "FRANÇOIS"
  expect spelled("D’Arcy-Jo B.") == "D’ARCY-JO B."
  expect spelled("Strauß") == "STRAUSS"
  expect spelled("Андрей") == "АНДРЕЙ" and spelled("Ζωή") == "ΖΩΉ"
  expect spell("Ç")[0].below is not none and spell("Ç")[0].above is none
}

test "every Latin, Greek and Russian letter can be cut" {
  for alphabet in [
    "abcdefghijklmnopqrstuvwxyz0123456789", "αβγδεζηθικλμνξοπρστυφχψω",
    "абвгдеёжзийклмнопрстуфхцчшщъыьэюя",
  ] {
    expect is_complete(spell(alphabet), alphabet)
    expect spell(alphabet).all(letter => not letter.glyph.strokes.is_empty())
  }
}

test "what can't be cut is left out, and that can be told" {
  expect spelled("小明 Ming ❄") == "MING" and not is_complete(spell("小明 Ming"), "小明 Ming")
  expect spelled("Nguyễn") == "NGUYÊN" and not is_complete(spell("Nguyễn"), "Nguyễn")
  expect spell("小明").is_empty()
}

test "a long name is shortened to whole words, or else to its initial" {
  letters = spell("Mary-Jane Lee")
  expect [13, 12, 9, 8, 4, 3, 0].map(most => text_of(shortened(letters, Size(most))))
    == ["MARY-JANE LEE", "MARY-JANE", "MARY-JANE", "MARY", "MARY", "M", ""]
}

test "a name's initial is its first letter, and not a mark or a number before that" {
  names = ["'Alamaisiatalo", "- Bartholomew", "1. Bartholomew", "1. Mary Wollstonecraft"]
  expect names.map(name => text_of(shortened(spell(name), 7))) == ["'A", "- B", "1. B", "1. MARY"]
}

test "a name stops before a word with a letter that the alphabet lacks" {
  names = ["Maħmud", "Ana Ħili", "Ana-Maħmud Lee", "'Aħmad", "Ħanna", "'Ħanna Lee", "李明", "Hương"]
  expect names.map(spelled) == ["M", "ANA", "ANA", "'A", "", "", "", "HUONG"]
}
