fn labels(text: Str) -> List<Text> { children_in(text).map(child => child.label()) }

test "names can be on lines, or between commas, with any spacing" {
  expect labels(" Ada \r\n\nBen,Cy ;  Mary \t Jane,\n") == ["Ada", "Ben", "Cy", "Mary Jane"]
  expect labels(" \n, ").is_empty()
}

test "children who share a name are told apart, however it's typed" {
  expect labels("Emma\nLeo\nEMMA\nemma") == ["Emma", "Leo", "EMMA (2)", "emma (3)"]
  expect Set.of(children_in("Emma\nLeo\nEMMA\nemma").map(child => child.id())).size == 4
}

test "a child's id doesn't depend on who else is in the class" {
  expect children_in("Ada\nBen")[1].id() == children_in("Ben")[0].id()
}

test "an edit is traced to the name that it touched" {
  before = children_in("Ada\nBen\nCy")
  expect first_change(before, children_in("Ada\nBenny\nCy")) == 1
  expect first_change(before, children_in("Ada\nBen\nCy\nD")) == 3
  expect first_change(before, children_in("Ada\nBen\nCy\n")) is none
}

test "any kind of line break parts two names" {
  line_break = each("\r", "\u{b}", "\u{c}", "\u{85}", "\u{2028}", "\u{2029}")
  expect labels("Di{line_break}Ed") == ["Di", "Ed"]
}

test "the commas, semicolons and line breaks are the only characters that part two names" {
  parting = List
    .filled_by(0x10000, code => u32(code))
    .filter_map(code => Char.of(code))
    .filter(char => children_in("Di{char}Ed").size > 1)
  expect parting == ",，、،;；؛\n\r\u{b}\u{c}\u{85}\u{2028}\u{2029}".chars.list().sorted()
  for char in parting {
    expect labels("1. Di {char}{char} 2. Ed{char}") == ["Di", "Ed"]
  }
}

test "spaces and marks that can't be seen make no difference to a name" {
  expect labels("Mary Jo\nMary\u{a0} Jo\n\u{200e}Mary Jo")
    == ["Mary Jo", "Mary Jo (2)", "Mary Jo (3)"]
  expect labels("Ada\n\u{200b}\n \u{200d} \nBen") == ["Ada", "Ben"]
}

test "a joiner is kept inside a word, since it changes how Persian is written" {
  expect labels("علی\u{200c}رضا") == ["علی\u{200c}رضا"]
}

// The characters that Unicode says are spaces or aren't drawn.
fn unseen_chars() -> List<Char> {
  List
    .filled_by(0x10000, code => u32(code))
    .filter_map(code => Char.of(code))
    .filter(char => char.is_space() or unicode.is_default_ignorable(char))
}

test "a list has just the names that can be seen in it, whatever lies round them" {
  separator = each(",", ";", "\n", "\r\n", "\r", "\u{b}", "\u{c}", "\u{85}", "\u{2028}", "\u{2029}")
  for unseen in unseen_chars() {
    text = ["Ada", "", "Mary Jo"].map(name => "{unseen} {name}{unseen}").join(separator)
    expect labels(text) == ["Ada", "Mary Jo"]
  }
}

test "a list has the same children with any markers as with none" (number: u32) {
  marker = each("{number}.", "{number})", "0{number}.", "٣.", "-", "–", "•", "*")
  (before, after) = (each("", " \t", "\u{200e}"), each("", " ", "\t", "\u{a0} \u{200b}"))
  names = ["Ada", "", "Mary-Jane", "2Pac", "ada", "J. R.", "Jo 2.", "李明"]
  marked = names.map(name => "{before}{marker}{after}{name}")
  expect children_in(marked.join(each("\n", ","))) == children_in(names.join("\n"))
}

test "only one marker is dropped, and nothing that isn't one" {
  expect labels("1. 2. Ada\n- - Ben\n1) • Cy") == ["2. Ada", "- Ben", "• Cy"]
  names: List<Text> = [
    "1 Ada", "1 . Ada", "a) Ben", ". Cy", ") Di", "(1) Ed", "— Flo", "1- Gus", "12",
  ]
  expect labels(names.join("\n")) == names
}
