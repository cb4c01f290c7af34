import test_tabs { BrowserTab, css }
import unicode
import ./reading { open_class, pane_paths, paste_names, settle }

with test_tabs

// All that the browser has stored, in small letters.
fn stored_text(tab: BrowserTab) -> Text {
  entries = [test_tabs.TabStorageArea.local, :session].flat_map(
    area => tab.stored_keys(area).map(key => "{key} {tab.stored(area, key) else ""}")
  )
  unicode.lower(entries.join("\n"))
}

// At Beginner, Olivia is regrown once, and Charlotte has finer cuts.
fn class_with_choices() -> BrowserTab {
  tab = open_class("Olivia\nCharlotte")
  tab.type("Scissor skill", "0")
  settle()
  tab.click("Cut just this one at Nimble")
  tab.click("Show Olivia’s snowflake")
  tab.click("Regrow")
  settle()
  tab
}

test "Clear takes the names out of the browser, and Undo brings back the same flakes" {
  tab = class_with_choices()
  before = pane_paths(tab)
  expect ["olivia", "charlotte"].all(name => stored_text(tab).contains(name))
  tab.click("Clear")
  expect not ["olivia", "charlotte"].any(name => stored_text(tab).contains(name))
  tab.click("Undo")
  settle()
  expect pane_paths(tab) == before and tab.count(css(".shortfall")) == 0
}

test "children who are typed again after Clear start afresh" {
  tab = class_with_choices()
  tab.click("Back to the one before")
  settle()
  first = pane_paths(tab)[0]
  tab.click("Regrow")
  tab.click("Clear")
  tab.reload()
  paste_names(tab, "Olivia\nCharlotte")
  settle()
  expect pane_paths(tab)[0] == first and tab.texts(css(".shortfall")) == ["is cut as C"]
}
