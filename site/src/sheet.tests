import test_tabs { BoundingBox, BrowserTab, css, wait }
import ./driving { open_class, open_pasted, press, print_sheets, set_skill, settle }
import ./reading { attribute_of, page, pane_paths, pixels_per_mm, printed_names }

with test_tabs

fn size_mm(tab: BrowserTab, selector: Str) -> (F64, F64) {
  box = tab.bounding_box(css(selector))
  (box.width / pixels_per_mm, box.height / pixels_per_mm)
}

test "each child gets one sheet, in order, with her own flake and a square and a ruler of true size" {
  set_time_limit(120s)
  (paper, side_mm) = each(("standard", 200.0), ("large", 270.0))
  tab = open_class("Olivia\nNoah\nLeo")
  tab.type("Paper", paper)
  settle()
  flakes = pane_paths(tab)
  tab.click("Print 3 sheets")
  print_sheets(tab)
  expect printed_names(tab) == ["Olivia", "Noah", "Leo"]
  expect tab.count(css("#printout > *")) == 3 and tab.count(css("#printout .keep")) == 3
  for i, flake in flakes {
    expect attribute_of(tab, "{page(i + 1)} .keep", "d") == flake
    expect attribute_of(tab, "{page(i + 1)} .readable", "d") == flake
    (width, height) = size_mm(tab, "{page(i + 1)} .edge")
    expect width.is_near(side_mm, 0.1) and height.is_near(side_mm, 0.1)
    expect size_mm(tab, "{page(i + 1)} .ruler").0.is_near(50.0, 0.1)
  }
}

fn sheet_texts(tab: BrowserTab, part: Str) -> List<Text> {
  List.filled_by(
    tab.count(css("#printout .page")),
    i => tab.texts(css("{page(i + 1)} {part}")).join(" / "),
  )
}

test "a sheet says all that a card does, and finer cuts change only that child's" {
  set_time_limit(120s)
  tab = open_class("Olivia, Charlotte, Mia, Mia, 李明")
  set_skill(tab, :beginner)
  settle()
  print_sheets(tab)
  expect sheet_texts(tab, ".packet-label") == ["Olivia", "Charlotte", "Mia", "Mia (2)", "李明"]
  usual = "A4 or Letter · Beginner / Scissors only"
  var expected = [
    "Olivia / {usual}",
    "Charlotte / Cut as C / {usual}",
    "Mia / {usual}",
    "Mia (2) / {usual}",
    "李明 / No name in this flake / {usual}",
  ]
  expect sheet_texts(tab, "hgroup > *") == expected
  others = [1, 3, 4, 5].map(i => attribute_of(tab, "{page(i)} .keep", "d"))

  tab.set_printing(false)
  tab.click("Show Charlotte’s snowflake")
  press(tab, "Cut just this one at Nimble")
  tab.set_printing(true)
  expected[1] = "Charlotte / A4 or Letter · Nimble / Scissors only"
  expect sheet_texts(tab, "hgroup > *") == expected
  expect [1, 3, 4, 5].map(i => attribute_of(tab, "{page(i)} .keep", "d")) == others
}

test "one sheet can be printed alone, and after that the browser prints them all again" {
  tab = open_class("Olivia\nNoah\nLeo")
  tab.click("Show Noah’s snowflake")
  tab.click("Print this one")
  tab.set_printing(true)
  expect sheet_texts(tab, "h2") == ["Noah"]
  tab.set_printing(false)
  tab.set_printing(true)
  expect sheet_texts(tab, "h2") == ["Olivia", "Noah", "Leo"]
}

test "a child whose flake is still growing gets no sheet, but a notice after the last one" {
  tab = open_class("Ada\nBen")
  tab.click("Scissors only")
  wait(15ms)
  tab.set_printing(true)
  expect sheet_texts(tab, "h2") == ["Ben"]
  expect tab.texts(css("#printout .page + .missing"))
    == ["Ada’s snowflake was still growing. Print again in a moment."]
}

fn is_within(inner: BoundingBox, outer: BoundingBox) -> Bool {
  outer.x - 0.5 <= inner.x
    and inner.x + inner.width <= outer.x + outer.width + 0.5
    and outer.y - 0.5 <= inner.y
    and inner.y + inner.height <= outer.y + outer.height + 0.5
}

test "a label of any length keeps its namesake's number, and stays in its own place" {
  set_time_limit(120s)
  name = each("Wim".repeat(100), "Wim ".repeat(75).trim(), "李".repeat(300), "مريم".repeat(75))
  tab = open_pasted("Al\n{name}\n{name}")
  print_sheets(tab)
  expect size_mm(tab, page(3)) == size_mm(tab, page(1))
  for (part, room) in [("h2", "hgroup"), (".square .packet-label", ".square foreignObject")] {
    (label, box) = ("{page(3)} {part}", tab.bounding_box(css("{page(3)} {room}")))
    expect tab.texts(css(label)) == ["{name} (2)"]
    (letters, number) =
      (tab.bounding_box(css("{label} bdi")), tab.bounding_box(css("{label} .namesake")))
    expect is_within(letters, box) and is_within(number, box)
    expect letters.x + letters.width <= number.x + 0.5
    expect tab.overflows_horizontally(css("{label} bdi"))
  }

  title = tab.bounding_box(css("{page(3)} hgroup"))
  others = tab.bounding_boxes(css("{page(3)} :is(.head > :not(hgroup), .square)"))
  expect not others.any(other => other.overlaps(title))
}

test "a long name is made smaller before it's cut short" {
  tab = open_pasted("Alexandra Hernandez Ruiz, MOHAMMED, Christopher, Christopher")
  print_sheets(tab)
  for sheet in [1, 2, 3, 4].map(page) {
    expect not tab.overflows_horizontally(css("{sheet} h2 bdi"))
    expect not tab.overflows_horizontally(css("{sheet} .packet-label bdi"))
  }
}

test "only the larger sheets have a note about the printer's paper" {
  note = "These sheets need A3 or Tabloid paper in the printer. Tape-on templates don’t."
  tab = open_class("Olivia")
  expect not tab.is_visible(note)
  tab.type("Paper", "large")
  expect tab.texts(css("button.primary + .caution")) == [note]
  tab.type("Print as", "templates")
  expect not tab.is_visible(note)
}
