// Reads the list of names that a teacher types or pastes. A change here can alter how an old class
// opens (see saved_class_v1.stet).
import unicode

// `key` is the name without its case, and `namesakes` counts those with the same key who are
// earlier in the list.
pub data Child { name: Text, key: Text, namesakes: Int }

// What tells this child from the others. Adding or moving other names leaves it as it is.
pub fn Child.id(self) -> Text { "{@key}#{@namesakes}" }

pub fn Child.label(self) -> Text { "{@name}{@suffix()}" }

pub fn Child.suffix(self) -> Text {
  if @namesakes == 0 { "" } else { " ({@namesakes + 1})" }
}

// Names may be on lines of their own, or have commas or semicolons between them.
fn names_in(text: Str) -> List<Text> {
  unicode.split_where(text, is_separator)
    .map(line => tidied(without_marker(tidied(line))))
    .filter(name => not name.is_empty())
}

// A list's marker is a number and then "." or ")", or else a dash or a bullet.
fn without_marker(name: Str) -> Str {
  (number, rest) = unicode.split_prefix_where(name, unicode.is_digit)
  endings: List<Str> = if number.is_empty() { ["-", "–", "•", "*"] } else { [".", ")"] }
  for ending in endings {
    if rest.strip_prefix(ending) is some(unmarked) { return unmarked }
  }

  name
}

// A list may be typed on a Chinese or an Arabic keyboard, or pasted with any of Unicode's line
// breaks.
fn is_separator(char: Char) -> Bool {
  char is ',' | ';' | '，' | '、' | '；' | '\u{60c}' | '\u{61b}'
    or char is '\n' | '\u{b}' | '\u{c}' | '\r' | '\u{85}' | '\u{2028}' | '\u{2029}'
}

// The words with single spaces between them, and nothing invisible round them.
fn tidied(name: Str) -> Text {
  words = unicode.words(name).map(word => unicode.trim_where(word, unicode.is_default_ignorable))
  words.filter(word => not word.is_empty()).join(" ")
}

pub fn children_in(text: Str) -> List<Child> { number_namesakes(names_in(text)) }

fn number_namesakes(names: [Text]) -> List<Child> {
  claim result.map(child => child.name) == names
  claim every later in 0..result.size {
    every earlier in 0..later {
      result[earlier].key != result[later].key
        or result[earlier].namesakes < result[later].namesakes
    }
  }

  var children = List<Child>(), counts = Map<Text, Int>()
  for name in names {
    invariant every _, count in counts { 0 <= count <= children.size }

    key = unicode.name_key(name)
    namesakes = counts.get(key) else 0
    counts[key] = namesakes + 1
    children.push(Child { name, key, namesakes })
  }

  children
}

// The position of the first name that an edit added or changed.
pub fn first_change(before: [Child], after: [Child]) -> Int? {
  for i, child in after {
    if before.get(i) != child { return i }
  }

  none
}
