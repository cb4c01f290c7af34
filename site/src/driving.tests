// Works the page as a teacher would. reading.tests reads back what it then shows.
import test_tabs { BrowserTab, open_blank_tab, open_tab, wait }
import ./dials { Dials, Skill }

// Long enough for a class of thirty to finish growing.
pub fn settle() { wait(2s) }

// The names are typed a key at a time, which leaves the last child on the workbench.
pub fn open_class(names: Str) -> BrowserTab {
  tab = open_tab("/")
  tab.type("Names", names)
  settle()
  tab
}

pub fn open_for_templates(names: Str) -> BrowserTab {
  tab = open_class(names)
  tab.type("Print as", "templates")
  tab
}

// The dials are turned and then the names are pasted, which leaves the first child on the
// workbench.
pub fn open_pasted(names: Str, dials: Dials = Dials {}) -> BrowserTab {
  tab = open_class("")
  turn_dials(tab, dials)
  paste_names(tab, names)
  settle()
  tab
}

// Opens the page in a browser that holds this text from an earlier visit.
pub fn open_saved(text: Str) -> BrowserTab {
  tab = open_blank_tab()
  tab.store(:local, "paper-snowflakes", text)
  tab.visit("/")
  settle()
  tab
}

// Clicks a button or a switch, and waits for the flakes. The helpers below don't wait.
pub fn press(tab: BrowserTab, label: Str) {
  tab.click(label)
  settle()
}

// Replaces the list in one edit, where `type` would go a key at a time.
pub fn paste_names(tab: BrowserTab, names: Str) {
  tab.press_in("Names", "ctrl+a")
  tab.paste("Names", names)
}

pub fn set_skill(tab: BrowserTab, skill: Skill) { set_field(tab, "Scissor skill", "{Int(skill)}") }

// It touches only the dials that aren't there already.
pub fn turn_dials(tab: BrowserTab, dials: Dials) {
  set_skill(tab, dials.skill)
  set_field(tab, "Laciness", "{dials.laciness}")
  set_field(tab, "Paper", dials.paper_size.name)
  set_switch(tab, "Scissors only", dials.tool == :scissors)
  set_switch(tab, "Hole for a thread", dials.has_thread_hole)
}

fn set_field(tab: BrowserTab, label: Str, value: Str) {
  if tab.value(label) != value { tab.type(label, value) }
}

fn set_switch(tab: BrowserTab, label: Str, is_on: Bool) {
  if tab.is_checked(label) != is_on { tab.click(label) }
}

// Shows the printout in a window as wide as the narrower of the dial's two papers.
pub fn print_sheets(tab: BrowserTab) {
  tab.resize(if tab.value("Paper") == "large" { 1056 } else { 794 }, 1000)
  tab.set_printing(true)
}

// Shows the tape-on templates in a window as wide as A4 between the margins.
pub fn print_templates(tab: BrowserTab) {
  set_field(tab, "Print as", "templates")
  tab.resize(703, 1000)
  tab.set_printing(true)
}
