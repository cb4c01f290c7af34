import test_tabs { css }
import ./driving { open_class, print_sheets, settle }

with test_tabs

test "a sheet's steps say which way each fold goes, and who cuts the closed holes" {
  set_time_limit(120s)
  has_knife = each(false, true)
  tab = open_class("Li")
  tab.type("Paper", each("standard", "large"))
  if has_knife { tab.click("Scissors only") }
  settle()
  print_sheets(tab)
  steps = tab.texts(css("#printout li p"))
  expect steps.size == 6 and steps[0].contains("Cut out the big square")
  for number in 1..=4 {
    expect steps[number].contains("Fold back on line {number}. The {number} goes behind.")
  }

  expect tab.texts(css("#printout li text")) == ["1", "2", "3", "4"]
  expect steps[5].contains("An adult cuts the closed holes.") == has_knife
  expect tab.texts(css("#printout hgroup p")).has("Needs a craft knife") == has_knife

  // Nothing on the sheet runs into anything else.
  parts = tab.bounding_boxes(
    css("#printout :is(hgroup > *, li > *, .key span, .preview, .scale, .square)")
  )
  for i, part in parts { expect not parts[..i].any(other => other.overlaps(part)) }
}
