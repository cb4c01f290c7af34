import test_tabs { css, wait }
import ./reading {
  attribute_of, open_class, pane_paths, paste_names, settle, shown_name, template_path,
}

with test_tabs

fn pane_path(tab: test_tabs.BrowserTab, position: Int) -> Text {
  attribute_of(tab, ".panes li:nth-child({position}) .readable", "d")
}

test "each child has a pane, and choosing one puts that flake on the workbench" {
  tab = open_class("Emma\nLeo\nEmma")
  expect tab.texts(css(".pane .name")) == ["Emma", "Leo", "Emma (2)"]
  expect pane_path(tab, 1) != pane_path(tab, 3)

  tab.click("Show Leo’s snowflake")
  expect shown_name(tab) == "Leo" and template_path(tab) == pane_path(tab, 2)
  expect tab.texts(css("[aria-pressed=true] .name")) == ["Leo"]
}

test "regrowing one flake, or adding a child, leaves the others as they were" {
  tab = open_class("Emma\nLeo\nEmma")
  before = [1, 2, 3].map(position => pane_path(tab, position))
  tab.click("Show Emma (2)’s snowflake")
  tab.click("Regrow")
  paste_names(tab, "Ada\nEmma\nLeo\nEmma")
  settle()
  expect pane_path(tab, 2) == before[0] and pane_path(tab, 3) == before[1]
  expect pane_path(tab, 4) != before[2]
}

test "the window counts the flakes as they grow, starting with the chosen one" {
  tab = open_class("Ada\nBen\nCy")
  tab.type("Laciness", "2")
  expect tab.is_visible("0 of 3 grown…")
  wait(15ms)
  expect tab.is_visible("1 of 3 grown…") and tab.texts(css(".growing .name")) == ["Ada", "Ben"]
  settle()
  expect tab.is_visible("Choose a snowflake to see it up close.")
}

test "with no names the window is empty" {
  tab = open_class("")
  expect tab.count(css(".pane")) == 0 and tab.is_visible("It’s empty until there are some names.")
}

test "a list's numbers and bullets aren't part of the names" {
  plain = open_class("Olivia\nNoah\nLeo")
  unmarked = [1, 2, 3].map(position => pane_path(plain, position))
  plain.close()

  typed = "1. Olivia\n2) Noah\n• Leo\n3.\n- Olivia\nMary-Jane\n2Pac"
  tab = open_class("")
  paste_names(tab, typed)
  settle()
  expect tab.texts(css(".pane .name"))
    == ["Olivia", "Noah", "Leo", "Olivia (2)", "Mary-Jane", "2Pac"]
  expect [1, 2, 3].map(position => pane_path(tab, position)) == unmarked
  expect tab.value("Names") == typed
}

test "a Greek name is cut without its accent, and that needs no note" {
  tab = open_class("")
  paste_names(tab, "Ζωή, Ειρήνη, Δημήτρης, Λύδια, Αγλαΐα, Zoë, José")
  settle()
  expect tab.count(css(".pane")) == 7 and tab.count(css(".shortfall, .caution, .cut-as")) == 0
}

test "a U keeps its accent, or else the pane and the sheet say how the name is cut" {
  tab = open_class("")
  tab.type("Scissor skill", each("0", "2"))
  paste_names(tab, "Úna, Raúl, Júlia, Jesús, Rūta, Yūki, Dũng")
  settle()
  expect tab.texts(css(".shortfall")) == ["is cut as RUTA", "is cut as YUKI", "is cut as DUNG"]
  tab.set_printing(true)
  expect tab.texts(css(".cut-as")) == ["Cut as RUTA", "Cut as YUKI", "Cut as DUNG"]
}

test "Chinese and Arabic commas and semicolons separate names" {
  tab = open_class("Olivia, Mia, Noah; Leo")
  flakes = pane_paths(tab)
  paste_names(tab, "Olivia，Mia、Noah؛ Leo")
  settle()
  expect flakes.size == 4 and pane_paths(tab) == flakes
  paste_names(tab, "أحمد، علي، سارة")
  expect tab.texts(css(".pane .name")) == ["أحمد", "علي", "سارة"]
  paste_names(tab, "李明；王芳")
  expect tab.texts(css(".pane .name")) == ["李明", "王芳"]
}
