import test_tabs { css, open_tab, wait }
import ./dials { Dials }
import ./driving { open_class, paste_names, press, set_skill, settle, turn_dials }
import ./reading { attribute_of, loops_in, pane_notes, printed_names, shown_name, template_path }

with test_tabs

test "the page opens on a sample class" {
  tab = open_tab("/")
  settle()
  expect shown_name(tab) == "Freya" and tab.is_visible("8 children")
}

test "README.md's example runs as shown" {
  tab = open_tab("/")
  tab.click("Clear")
  tab.type("Names", "Olivia\nNoah\nBartholomew")
  settle()
  expect tab.count(css(".pane .readable")) == 3 and pane_notes(tab) == ["is cut as B"]
  expect shown_name(tab) == "Bartholomew" and tab.is_visible("Nimble")
  press(tab, "Cut just this one at Expert")
  expect pane_notes(tab) == ["is cut at Expert"]

  tab.click("Show Olivia’s snowflake")
  first = template_path(tab)
  press(tab, "Regrow")
  expect template_path(tab) != first
  press(tab, "Back to the one before")
  expect template_path(tab) == first

  tab.click("Print 3 sheets")
  tab.set_printing(true)
  expect printed_names(tab) == ["Olivia", "Noah", "Bartholomew"]
}

test "the opened flake is twelve copies of the template, every other one mirrored" {
  tab = open_class("Ada")
  var placings = List<Text>()
  for i in 1..=tab.count(css("#workbench .layer")) {
    layer = "#workbench .layer:nth-child({i})"
    expect attribute_of(tab, "{layer} path", "d") == template_path(tab)
    placings.push(
      "{attribute_of(tab, layer, "transform")} {attribute_of(tab, "{layer} .side", "transform")}"
    )
  }

  expected = [0, -60, -120, -180, -240, -300].flat_map(turn => [
    "rotate({turn}) scale(1 1)",
    "rotate({turn}) scale(1 -1)",
  ])
  expect placings.sorted() == expected.sorted()
}

test "the name that's being typed is the one that's shown" {
  tab = open_class("Ada\nBen\nCy")
  paste_names(tab, "Ada\nBenny\nCy")

  // The last flake stays up until the new one has grown.
  expect shown_name(tab) == "Cy"
  settle()
  expect shown_name(tab) == "Benny" and tab.is_visible("3 children")
}

test "an empty list asks for a name, and taking the last name off shows the one before" {
  tab = open_class("Ada")
  tab.type("Names", "Ada\nBen")
  settle()
  tab.type("Names", "Ada")
  expect shown_name(tab) == "Ada" and tab.is_visible("1 child")
  tab.type("Names", " , ")
  expect tab.is_visible("Type a name, and a snowflake will grow round it.")
}

test "each dial regrows the flake, and turning it back brings the old one back" {
  turned = each(Dials { laciness: 1 }, Dials { skill: :beginner }, Dials { paper_size: :large })
  tab = open_class("Isabel")
  before = template_path(tab)
  turn_dials(tab, turned)
  settle()
  expect template_path(tab) != before
  turn_dials(tab, Dials {})
  settle()
  expect template_path(tab) == before
}

test "the dials say what they're set to" {
  tab = open_class("Ada")
  expect tab.is_visible("No bridge is narrower than 1.5 mm.")
  set_skill(tab, :beginner)
  tab.type("Laciness", "10")
  tab.type("Paper", "large")
  expect tab.texts(css(".dial .caption span")) == ["Gossamer", "Beginner"]
  expect tab.is_visible("No bridge is narrower than 2.5 mm.")
  expect tab.is_visible("Each flake opens to about 27 cm across.")
}

test "laciness has four words" {
  tab = open_class("")
  var words = List<Text>()
  for laciness in [0, 1, 2, 4, 5, 7, 8, 10] {
    tab.type("Laciness", "{laciness}")
    words.push(tab.texts(css(".dial .caption span"))[0])
  }

  expect words == ["Plain", "Plain", "Frosted", "Frosted", "Lacy", "Lacy", "Gossamer", "Gossamer"]
}

test "a template has closed holes only when a knife is allowed" {
  tab = open_class("Bob")
  expect tab.is_checked("Scissors only") and loops_in(template_path(tab)).size == 1
  press(tab, "Scissors only")

  // The outside, two holes in each B, and one in the O.
  expect loops_in(template_path(tab)).size >= 6
}

test "dials that are turned while a flake is growing aren't lost" {
  tab = open_class("Ada")
  tab.type("Laciness", "9")
  settle()
  expected = template_path(tab)
  for laciness in ["0", "3", "9"] {
    tab.type("Laciness", laciness)
    wait(4ms)
  }

  settle()
  expect template_path(tab) == expected
}

test "the names, the dials and a regrown flake are all there after a reload" {
  tab = open_class("Ada")
  tab.type("Laciness", "3")
  settle()
  first = template_path(tab)
  press(tab, "Regrow")
  regrown = template_path(tab)
  expect regrown != first

  tab.reload()
  settle()
  expect tab.value("Names") == "Ada" and template_path(tab) == regrown
}

test "a second tab follows the first" {
  first = open_class("Ada")
  second = open_tab("/")
  first.type("Names", "Ben")
  second.type("Laciness", "2")
  settle()
  expect shown_name(second) == "Ben" and template_path(first) == template_path(second)
}

test "clearing the names can be undone, without losing one that was typed since" {
  tab = open_class("Ada\nBen")
  tab.click("Clear")
  expect tab.value("Names") == "" and tab.is_focused("Names") and tab.is_disabled("Clear")
  tab.type("Names", "Cy")
  tab.click("Undo")
  expect tab.value("Names") == "Ada\nBen\nCy"
}

test "clearing twice doesn't take away the chance to undo the first time" {
  tab = open_class("Ada\nBen")
  tab.click("Clear")
  tab.type("Names", "z")
  tab.click("Clear")
  undo_all(tab)
  expect tab.value("Names") == "Ada\nBen\nz"
}

test "every list that was cleared can be brought back while its toast is up" {
  set_time_limit(120s)
  lists = ["Ada\nBen", "Cy", "Di\nEd", "Flo", "Gus"][..each(1..6)]
  pause = each(0s, 1s)
  tab = open_class("")
  for names in lists {
    paste_names(tab, names)
    tab.click("Clear")
    wait(pause)
  }

  undo_all(tab)
  expect tab.value("Names") == lists.join("\n")
}

// F8 goes to the newest toast's button.
fn undo_all(tab: test_tabs.BrowserTab) {
  while tab.count(test_tabs.role(:button, "Undo")) > 0 {
    tab.press("F8")
    tab.press("enter")
    wait(500ms)
  }
}

test "the page fits a phone, even with a very long name" {
  tab = open_class("Ada\nWolfeschlegelsteinhausenbergerdorffwelchevoralternwaren")
  tab.resize(360, 740)
  expect not tab.overflows_horizontally(css("html"))
}

test "nothing that's clicked or typed at random breaks the page" {
  set_time_limit(120s)
  open_class("Ada\nBen").run_random_steps(40)
}
