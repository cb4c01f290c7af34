import test_tabs { css, wait }
import ./driving { open_for_templates }
import ./reading { printed_names }

with test_tabs

test "one flake can be printed alone, and after that the browser prints them all again" {
  tab = open_for_templates("Ada\nBen\nCy")
  tab.click("Show Ben’s snowflake")
  tab.click("Print this one")
  tab.set_printing(true)
  expect printed_names(tab) == ["Ben"]
  tab.set_printing(false)
  tab.set_printing(true)
  expect printed_names(tab) == ["Ada", "Ben", "Cy"]
}

test "a flake from before the dials were turned is never printed" {
  tab = open_for_templates("Ada\nBen")
  tab.click("Scissors only")
  expect tab.is_disabled("Print 2 templates") and tab.is_disabled("Print this one")
  wait(15ms)
  tab.set_printing(true)
  expect printed_names(tab) == ["Ben"]
  expect tab.texts(css("#printout hgroup p")) == ["A4 or Letter · Nimble", "Needs a craft knife"]
  expect tab.is_visible("Ada’s snowflake was still growing. Print again in a moment.")
}

test "there's nothing to print without names" {
  expect open_for_templates("").is_disabled("Print 0 templates")
}
