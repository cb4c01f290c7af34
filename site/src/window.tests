import test_tabs { css, wait }
import ./dials { Dials }
import ./driving { open_class, open_pasted, paste_names, settle }
import ./reading { notes, pane_notes, pane_paths, shown_name, template_path }

with test_tabs

test "each child has a pane, and choosing one puts that flake on the workbench" {
  tab = open_class("Emma\nLeo\nEmma")
  expect tab.texts(css(".pane .name")) == ["Emma", "Leo", "Emma (2)"]
  expect pane_paths(tab)[0] != pane_paths(tab)[2]

  tab.click("Show Leo’s snowflake")
  expect shown_name(tab) == "Leo" and template_path(tab) == pane_paths(tab)[1]
  expect tab.texts(css("[aria-pressed=true] .name")) == ["Leo"]
}

test "regrowing one flake, or adding a child, leaves the others as they were" {
  tab = open_class("Emma\nLeo\nEmma")
  before = pane_paths(tab)
  tab.click("Show Emma (2)’s snowflake")
  tab.click("Regrow")
  paste_names(tab, "Ada\nEmma\nLeo\nEmma")
  settle()
  after = pane_paths(tab)
  expect after[1] == before[0] and after[2] == before[1] and after[3] != before[2]
}

test "the window counts the flakes as they grow, starting with the chosen one" {
  tab = open_class("Ada\nBen\nCy")
  tab.type("Laciness", "2")
  expect tab.is_visible("0 of 3 grown…")
  wait(15ms)
  expect tab.is_visible("1 of 3 grown…") and tab.texts(css(".growing .name")) == ["Ada", "Ben"]
  settle()
  expect tab.is_visible("Choose a snowflake to see it up close.")
}

test "with no names the window is empty" {
  tab = open_class("")
  expect tab.count(css(".pane")) == 0 and tab.is_visible("It’s empty until there are some names.")
}

test "a list's numbers and bullets aren't part of the names" {
  plain = open_class("Olivia\nNoah\nLeo")
  unmarked = pane_paths(plain)
  plain.close()

  typed = "1. Olivia\n2) Noah\n• Leo\n3.\n- Olivia\nMary-Jane\n2Pac"
  tab = open_pasted(typed)
  expect tab.texts(css(".pane .name"))
    == ["Olivia", "Noah", "Leo", "Olivia (2)", "Mary-Jane", "2Pac"]
  expect pane_paths(tab)[..3] == unmarked
  expect tab.value("Names") == typed
}

test "a Greek name is cut without its accent, and that needs no note" {
  tab = open_pasted("Ζωή, Ειρήνη, Δημήτρης, Λύδια, Αγλαΐα, Zoë, José")
  expect tab.count(css(".pane")) == 7 and tab.count(css(".shortfall, .caution, .cut-as")) == 0
}

test "a U keeps its accent, or else the pane and the sheet say how the name is cut" {
  dials = Dials { skill: each(:beginner, :nimble) }
  tab = open_pasted("Úna, Raúl, Júlia, Jesús, Rūta, Yūki, Dũng", dials: dials)
  expect tab.texts(css(".shortfall")) == ["is cut as RUTA", "is cut as YUKI", "is cut as DUNG"]
  tab.set_printing(true)
  expect tab.texts(css(".cut-as")) == ["Cut as RUTA", "Cut as YUKI", "Cut as DUNG"]
}

test "an accent that's moved or narrowed needs no note, and one that's left out has one" {
  tab = open_pasted("Ćira, Ќиро, Lù")
  expect tab.count(css(".pane")) == 3 and pane_notes(tab).is_empty() and notes(tab).is_empty()
  paste_names(tab, "Ľubo, Thụy, Ѓорѓи")
  settle()
  expect pane_notes(tab) == ["is cut as LUBO", "is cut as THUY", "is cut as ГОРГИ"]
  tab.set_printing(true)
  expect tab.texts(css("#printout .cut-as")) == ["Cut as LUBO", "Cut as THUY", "Cut as ГОРГИ"]
}

test "Chinese and Arabic commas and semicolons separate names" {
  tab = open_class("Olivia, Mia, Noah; Leo")
  flakes = pane_paths(tab)
  paste_names(tab, "Olivia，Mia、Noah؛ Leo")
  settle()
  expect flakes.size == 4 and pane_paths(tab) == flakes
  paste_names(tab, "أحمد، علي، سارة")
  expect tab.texts(css(".pane .name")) == ["أحمد", "علي", "سارة"]
  paste_names(tab, "李明；王芳")
  expect tab.texts(css(".pane .name")) == ["李明", "王芳"]
}
