import test_tabs { BrowserTab, css }
import ./dials { Sheet, Skill }
import ./reading { open_class, paste_names, settle, template_path }

with test_tabs

fn notes(tab: BrowserTab) -> List<Text> { tab.texts(css("#fit-note p")) }

test "a name that's too long gets its initial, until it's allowed finer cuts" {
  tab = open_class("Ada\nIsabella")
  expect notes(tab).is_empty()
  whole_at_nimble = template_path(tab)
  tab.type("Scissor skill", "0")
  settle()
  expect notes(tab) == ["The whole name doesn’t fit, so it’s cut as I."]
  expect tab.texts(css(".shortfall")) == ["is cut as I"]
  expect tab.is_visible("1 name isn’t cut in full. See the window below.")

  tab.click("Cut just this one at Steady")
  settle()
  expect notes(tab)
    == ["To fit the whole name, this one is cut at Steady, with bridges of 2 mm or more."]
  expect tab.count(css(".shortfall")) == 0
  expect tab.is_visible(
    "No bridge is narrower than 2.5 mm, except where you’ve allowed finer cuts."
  )

  // Once the class's own skill has room for the name, that's what it's cut at.
  tab.type("Scissor skill", "2")
  settle()
  expect notes(tab).is_empty() and template_path(tab) == whole_at_nimble

  tab.type("Scissor skill", "0")
  settle()
  tab.click("Match the class")
  settle()
  expect tab.texts(css(".shortfall")) == ["is cut as I"]
}

test "a name that no skill has room for keeps its first words" {
  tab = open_class("Mary Wollstonecraft Shelley")
  expect notes(tab)
    == ["The whole name doesn’t fit, so it’s cut as MARY.", "Try a shorter name, or larger paper."]
  tab.type("Paper", "large")
  settle()
  expect notes(tab)[1] == "Try a shorter name."
}

test "letters that can't be cut are owned up to" {
  tab = open_class("小明\nMia ❄")
  expect notes(tab) == ["Some of this name isn’t in the page’s alphabet, so it’s cut as MIA."]
  expect tab.texts(css(".shortfall")) == ["has no letters", "is cut as MIA"]
  expect tab.is_visible("2 names aren’t cut in full. See the window below.")
  tab.click("Show 小明’s snowflake")
  expect notes(tab)
    == ["This flake has no name in it. The page can cut Latin, Greek and Cyrillic letters."]
}

fn pane_notes(tab: BrowserTab) -> List<Text> { tab.texts(css(".pane small")) }

// The skill that the first child's sheet gives.
fn printed_skill(tab: BrowserTab) -> Skill {
  line = tab.texts(css("#printout hgroup p")).join(" ")
  Skill.all.first_where(skill => line.contains(skill.label)) else panic("no skill is printed")
}

fn turn(tab: BrowserTab, dial: Str, position: Str) {
  tab.type(dial, position)
  settle()
}

fn press(tab: BrowserTab, button: Str) {
  tab.click(button)
  settle()
}

fn class_at(names: Str, skill: Skill, sheet: Sheet) -> BrowserTab {
  tab = open_class("")
  tab.type("Scissor skill", "{Int(skill)}")
  tab.type("Paper", sheet.name)
  paste_names(tab, names)
  settle()
  tab
}

test "a child who's allowed Steady is never cut at Nimble, and his pane gives his skill" {
  tab = class_at("Mohammed", :beginner, :large)
  press(tab, "Cut just this one at Steady")
  at_steady = template_path(tab)
  turn(tab, "Paper", "standard")
  expect pane_notes(tab) == ["is cut as M"] and printed_skill(tab) == :beginner
  expect tab.is_visible("Cut just this one at Nimble")

  tab.reload()
  turn(tab, "Paper", "large")
  expect pane_notes(tab) == ["is cut at Steady"] and template_path(tab) == at_steady
}
