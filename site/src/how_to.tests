import test_tabs { BrowserTab, css }
import ./driving { open_class, press }
import ./reading { attribute_of, pane_paths }

with test_tabs

// The first step shows the whole sheet, the next four are the folds, and the last is for cutting.
fn step(position: Int) -> Text { ".large-steps > li:nth-child({position + 1})" }

fn templates_shown(tab: BrowserTab) -> List<Text> {
  List.filled_by(6, i => attribute_of(tab, "{step(i)} .keep", "d"))
}

test "the steps show the chosen child's own sheet, and what's in front after each fold" {
  tab = open_class("Olivia\nNoah\nLeo")
  for (position, name) in [(0, "Olivia"), (1, "Noah")] {
    tab.click("Show {name}’s snowflake")
    expect tab.count(test_tabs.role(:img, "{name}’s sheet")) == 1
    expect templates_shown(tab) == List.filled(6, pane_paths(tab)[position])
    expect tab.texts(css(".how-to .packet-label")) == List<Text>.filled(6, name)
    numbers = List.filled_by(6, i => tab.texts(css("{step(i)} .digit")).join(""))
    expect numbers == ["1234", "234", "34", "4", "", ""]
  }

  // On the last fold's picture, the template is over two inches tall.
  expect tab.bounding_box(css("{step(4)} .keep")).height > 200.0
}

test "the steps follow the choice of what to print, and the tool" {
  tab = open_class("Olivia")
  expect tab.is_visible("From sheet to snowflake") and not tab.has_text(css(step(5)), "An adult")
  press(tab, "Scissors only")
  expect tab.has_text(css(step(5)), "An adult cuts the closed holes.")

  tab.type("Print as", "templates")
  expect tab.is_visible("From template to snowflake")
  expect tab.texts(css(".how-to li")) == [
    "1. Trim thin paper to a square, and fold it corner to corner.",
    "2. Fold the triangle in half.",
    "3. Fold it in thirds from the square corner.",
    "4. Tape on the template, point to point, and cut away the gray.",
  ]
}

test "with no child to show, the steps have a plain square" {
  tab = open_class("")
  expect tab.count(css(".how-to li")) == 6 and tab.count(css(".how-to .keep")) == 0
}
