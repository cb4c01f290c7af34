// Reads the page's drawings back, as a person with a ruler would.
import test_tabs { BrowserTab, css }
import ./dials { Skill }
import ./measuring { Hatching }
import ./vector { Vector, vector }

pub fn attribute_of(tab: BrowserTab, selector: Str, name: Str) -> Text {
  tab.attribute(css(selector), name) else panic("{selector} has no {name}")
}

pub fn number(text: Str) -> F64 { text.to_float() else panic("{text} isn't a number") }

pub const pixels_per_mm: F64 = 96.0 / 25.4

// The loops of a path such as "M0 0 4 0 4 -2Z", with y pointing up.
pub fn loops_in(path: Str) -> List<List<Vector>> {
  path.replace("M", "").split('Z').list().filter(part => not part.is_empty()).map(part => {
    numbers = part.words().list().map(word => number(word))
    List.filled_by(numbers.size / 2, i => vector(numbers[2 * i], -numbers[2 * i + 1]))
  })
}

// The outline on the workbench's template.
pub fn template_path(tab: BrowserTab) -> Text { attribute_of(tab, "#workbench .keep", "d") }

pub fn shown_name(tab: BrowserTab) -> Text { tab.texts(css("#workbench h2")).join("") }

// The paragraphs under the name on the workbench.
pub fn notes(tab: BrowserTab) -> List<Text> { tab.texts(css("#fit-note p")) }

// The workbench's counts of loose pieces, bridges, notches and slits.
pub fn figures(tab: BrowserTab) -> List<Text> { tab.texts(css("#workbench dd")) }

// The skill on the button that offers finer cuts.
pub fn offered(tab: BrowserTab) -> Skill? {
  Skill.all.first_where(skill => tab.is_visible("Cut just this one at {skill.label}"))
}

// All that the window's panes say under their names.
pub fn pane_notes(tab: BrowserTab) -> List<Text> { tab.texts(css(".pane small")) }

// The outline in each pane of the window.
pub fn pane_paths(tab: BrowserTab) -> List<Text> {
  List.filled_by(
    tab.count(css(".pane")),
    i => attribute_of(tab, ".panes li:nth-child({i + 1}) .readable", "d"),
  )
}

pub fn pane_hatchings(tab: BrowserTab) -> List<Hatching> {
  pane_paths(tab).map(path => Hatching.of(loops_in(path)))
}

// The selector for a printed sheet, counting from 1.
pub fn page(position: Int) -> Text { "#printout .page:nth-child({position})" }

// The label on each sheet or card.
pub fn printed_names(tab: BrowserTab) -> List<Text> { tab.texts(css("#printout h2")) }
