// Reads the page's drawings back, as a person with a ruler would.
import test_tabs { BrowserTab, css, open_tab, wait }
import ./measuring { Hatching }
import ./vector { Vector, vector }

// Long enough for a class of thirty to finish growing.
pub fn settle() { wait(2s) }

pub fn open_class(names: Str) -> BrowserTab {
  tab = open_tab("/")
  tab.type("Names", names)
  settle()
  tab
}

pub fn open_for_templates(names: Str) -> BrowserTab {
  tab = open_class(names)
  tab.type("Print as", "templates")
  tab
}

// Replaces the list in one edit, where `type` would go a key at a time.
pub fn paste_names(tab: BrowserTab, names: Str) {
  tab.press_in("Names", "ctrl+a")
  tab.paste("Names", names)
}

pub fn attribute_of(tab: BrowserTab, selector: Str, name: Str) -> Text {
  tab.attribute(css(selector), name) else panic("{selector} has no {name}")
}

pub fn number(text: Str) -> F64 { text.to_float() else panic("{text} isn't a number") }

pub const pixels_per_mm: F64 = 96.0 / 25.4

// The loops of a path such as "M0 0 4 0 4 -2Z", with y pointing up.
pub fn loops_in(path: Str) -> List<List<Vector>> {
  path.replace("M", "").split('Z').list().filter(part => not part.is_empty()).map(part => {
    numbers = part.words().list().map(word => number(word))
    List.filled_by(numbers.size / 2, i => vector(numbers[2 * i], -numbers[2 * i + 1]))
  })
}

// The outline on the workbench's template.
pub fn template_path(tab: BrowserTab) -> Text { attribute_of(tab, "#workbench .keep", "d") }

pub fn shown_name(tab: BrowserTab) -> Text { tab.texts(css("#workbench h2")).join("") }

// The outline in each pane of the window.
pub fn pane_paths(tab: BrowserTab) -> List<Text> {
  List.filled_by(
    tab.count(css(".pane")),
    i => attribute_of(tab, ".panes li:nth-child({i + 1}) .readable", "d"),
  )
}

pub fn pane_hatchings(tab: BrowserTab) -> List<Hatching> {
  pane_paths(tab).map(path => Hatching.of(loops_in(path)))
}

// Shows the printout in a window as wide as the narrower of the dial's two papers.
pub fn print_sheets(tab: BrowserTab) {
  tab.resize(if tab.value("Paper") == "large" { 1056 } else { 794 }, 1000)
  tab.set_printing(true)
}

// The selector for a printed sheet, counting from 1.
pub fn page(position: Int) -> Text { "#printout .page:nth-child({position})" }
