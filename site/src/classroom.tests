import test_tabs { BrowserTab, css }
import unicode
import ./driving { open_class, open_pasted, open_saved, paste_names, press, set_skill, settle }
import ./reading { page, pane_notes, pane_paths, template_path }
import ./specimens { outline_of }

with test_tabs

// All that the browser has stored, in small letters.
fn stored_text(tab: BrowserTab) -> Text {
  entries = [test_tabs.TabStorageArea.local, :session].flat_map(
    area => tab.stored_keys(area).map(key => "{key} {tab.stored(area, key) else ""}")
  )
  unicode.lower(entries.join("\n"))
}

// At Beginner, Olivia is regrown once, and Charlotte has finer cuts.
fn class_with_choices() -> BrowserTab {
  tab = open_class("Olivia\nCharlotte")
  set_skill(tab, :beginner)
  settle()
  tab.click("Cut just this one at Nimble")
  tab.click("Show Olivia’s snowflake")
  press(tab, "Regrow")
  tab
}

test "Clear takes the names out of the browser, and Undo brings back the same flakes" {
  tab = class_with_choices()
  before = pane_paths(tab)
  expect ["olivia", "charlotte"].all(name => stored_text(tab).contains(name))
  tab.click("Clear")
  expect not ["olivia", "charlotte"].any(name => stored_text(tab).contains(name))
  press(tab, "Undo")
  expect pane_paths(tab) == before and tab.count(css(".shortfall")) == 0
}

test "children who are typed again after Clear start afresh" {
  tab = class_with_choices()
  press(tab, "Back to the one before")
  first = pane_paths(tab)[0]
  tab.click("Regrow")
  tab.click("Clear")
  tab.reload()
  paste_names(tab, "Olivia\nCharlotte")
  settle()
  expect pane_paths(tab)[0] == first and tab.texts(css(".shortfall")) == ["is cut as C"]
}

test "a child's finer cuts wait for her while she's off the list" {
  tab = open_pasted("Charlotte", dials: Dials { skill: :beginner })
  press(tab, "Cut just this one at Nimble")
  hers = template_path(tab)
  for names in ["Ben", "Ben\nCharlotte"] {
    paste_names(tab, names)
    settle()
  }

  expect pane_notes(tab) == ["is cut at Nimble"] and pane_paths(tab)[1] == hers
  press(tab, "Hole for a thread")
  tab.set_printing(true)
  for (position, skill) in [(1, "Beginner"), (2, "Nimble")] {
    expect tab.texts(css("{page(position)} hgroup p"))
      == ["A4 or Letter · {skill}", "Scissors only", "With thread holes"]
  }
}

test "a regrowth outlasts retyping the name in capitals, or misspelling it for a while" {
  tab = open_class("Olivia")
  press(tab, "Regrow")
  regrown = template_path(tab)
  expect regrown != outline_of("Olivia")
  for (name, outline) in [
    ("OLIVIA", regrown),
    ("Oliva", outline_of("Oliva")),
    ("Olivia", regrown),
  ] {
    tab.type("Names", name)
    settle()
    expect template_path(tab) == outline
  }
}

type Step = paste(Text) | regrow | go_back | allow_finer

const steps: List<Step> = [
  :paste("ISABELLA\nIsabella"), :paste("Al"), :paste(""), :regrow, :go_back, :allow_finer,
]

fn take_step(tab: BrowserTab, step: Step) {
  match step {
    :paste(names) => paste_names(tab, names)
    :regrow => click_if_offered(tab, "Regrow")
    :go_back => click_if_offered(tab, "Back to the one before")
    :allow_finer => click_if_offered(tab, "Cut just this one at Steady")
  }

  settle()
}

fn click_if_offered(tab: BrowserTab, button: Str) {
  if tab.is_visible(button) and tab.is_enabled(button) { tab.click(button) }
}

test "whatever was done, Clear leaves only the dials, and Undo puts back all the rest" {
  set_time_limit(240s)
  tab = open_class("")
  set_skill(tab, :beginner)
  only_dials = stored_text(tab)
  take_step(tab, :paste("Isabella"))
  for step in [each(steps), each(steps)] { take_step(tab, step) }
  before = stored_text(tab)

  // It's on offer whenever there's anything to clear.
  expect tab.is_disabled("Clear") == (before == only_dials)
  if before == only_dials { return }
  tab.click("Clear")
  expect stored_text(tab) == only_dials
  tab.click("Undo")
  expect stored_text(tab) == before
}

test "Clear takes the names out of what another version of the page saved" {
  tab = open_saved(
    each(
      `{"names":"1. Olivia","variations":{"1. olivia#0":1},"finer":["olivia#1"]}`,
      `{"names":"Olivia","colors":{"olivia#0":"red"}}`,
      `{"names":["Olivia"]}`,
    )
  )
  if each(false, true) { paste_names(tab, "Olivia\nAl") }
  tab.click("Clear")
  expect not stored_text(tab).contains("olivia")
}

test "a tab that's open beside the one that's cleared doesn't put the names back" {
  first = class_with_choices()
  second = test_tabs.open_tab("/")
  settle()
  first.click("Clear")
  second.type("Laciness", "2")
  settle()
  expect second.value("Names") == "" and not stored_text(second).contains("olivia")
}

test "what to print is kept as a dial is, but no flake grows again for it" {
  tab = open_class("Olivia\nNoah\nLeo")
  before = pane_paths(tab)
  tab.type("Print as", "templates")
  expect tab.is_enabled("Print 3 templates") and tab.count(css(".growing")) == 0
  expect pane_paths(tab) == before

  tab.reload()
  expect tab.value("Print as") == "templates"
  tab.click("Clear")
  tab.reload()
  expect tab.value("Print as") == "templates" and tab.is_disabled("Clear")
}
