import test_tabs { css }
import ./driving { open_class, open_pasted, press }
import ./grower { Grower }
import ./growing
import ./reading { printed_names, shown_name }

// Ben's first flake can't be grown for scissors.
data HardOnBen {}

HardOnBen is Grower {
  fn grow(self, recipe: Recipe, others: List<Look>) -> Grower.grow {
    is_hard =
      recipe.child.name == "Ben" and recipe.variation == 0 and recipe.dials.tool == :scissors
    if is_hard { :failed } else { :grown(growing.grow(recipe, others) else return :failed) }
  }
}

with test_tabs, Grower = HardOnBen {}

test "the rest of the class is grown and printed when one flake can't be" {
  (print_as, noun) = each(("sheets", "sheet"), ("templates", "template"))
  tab = open_class("Ada\nBen\nCy")
  tab.type("Print as", print_as)
  expect tab.count(css(".pane .readable")) == 2 and tab.count(css(".growing")) == 0
  expect tab.texts(css(".panes li:nth-child(2) .shortfall")) == ["couldn’t be grown"]
  expect tab.is_visible("There’s no {noun} for Ben. See the window below.")

  tab.click("Print 2 {print_as}")
  tab.set_printing(true)
  expect printed_names(tab) == ["Ada", "Cy"]
  expect tab.texts(css("#printout .missing"))
    == ["Ben’s snowflake couldn’t be grown. Regrow it, and print that one."]
}

test "a flake that couldn't be grown says so on the workbench, and can be regrown" {
  tab = open_class("Ada\nBen\nCy")
  tab.click("Show Ben’s snowflake")
  expect tab.is_visible("Ben’s snowflake couldn’t be grown. Regrow it, or turn a dial.")
  expect tab.count(css("#workbench .template")) == 0
  expect tab.count(css(".how-to .template")) == 0

  press(tab, "Regrow")
  expect shown_name(tab) == "Ben" and tab.count(css("#workbench .template")) == 1
  expect tab.is_enabled("Print 3 sheets") and tab.count(css(".caution, .shortfall")) == 0
}

test "a flake for a knife doesn't stand in for one that failed for scissors" {
  tab = open_class("Ben")
  press(tab, "Scissors only")
  expect tab.count(css(".pane .readable")) == 1 and tab.is_enabled("Print 1 sheet")

  press(tab, "Scissors only")
  expect tab.count(css(".readable")) == 0 and tab.is_disabled("Print 0 sheets")
}

test "in a class of 28 with one failure, there are 27 sheets and then a notice" {
  set_time_limit(240s)
  others = List.filled_by(27, i => "Al {i + 1}")
  tab = open_pasted((others[..1] + ["Ben"] + others[1..]).join("\n"))
  tab.click("Print 27 sheets")
  tab.set_printing(true)
  expect printed_names(tab) == others and tab.count(css("#printout .template")) == 27
  expect tab.texts(css("#printout > :nth-child(n+28)"))
    == ["Ben’s snowflake couldn’t be grown. Regrow it, and print that one."]
}
