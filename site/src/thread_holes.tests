// The switch, and the holes wherever the page shows a flake.
import test_tabs { BrowserTab, css }
import ./dials { Dials }
import ./driving { open_class, open_pasted, paste_names, press, print_sheets, set_skill, settle }
import ./measuring { expect_same_but_for_tip, expect_thread_hole }
import ./pinned_outlines { pane_hashes, plain_class_hashes }
import ./reading { attribute_of, figures, loops_in, page, pane_paths, pixels_per_mm, template_path }

with test_tabs

const switch = "Hole for a thread"
const three_names = "Olivia, Mia, Zoë"
const plain = Dials { laciness: 0 }

test "the switch comes after Scissors only, and is off on a first visit" {
  set_time_limit(120s)
  tab = open_class(three_names)
  tab.type("Laciness", "0")
  settle()
  expect tab.texts(css("label:has([role=switch])")) == ["Scissors only", switch]
  expect not tab.is_checked(switch) and pane_hashes(tab) == plain_class_hashes
  tab.set_printing(true)
  expect not tab.has_text(css("#printout"), "thread")
}

test "with it on, each flake gains a hole at its tip and nothing else, on either paper" {
  set_time_limit(120s)
  (paper, mm_per_step, label) =
    each(("standard", 0.5, "A4 or Letter"), ("large", 0.675, "A3 or Tabloid"))
  tab = open_pasted(three_names, dials: plain)
  tab.type("Paper", paper)
  settle()
  (bare, bare_figures) = (pane_paths(tab), figures(tab))
  press(tab, switch)
  pierced = pane_paths(tab)
  expect pierced.size == 3 and figures(tab) == bare_figures

  print_sheets(tab)
  for i, path in pierced {
    expect_thread_hole(loops_in(path), mm_per_step, 1.5)
    expect_same_but_for_tip(loops_in(bare[i]), loops_in(path), mm_per_step)

    sheet = page(i + 1)
    expect tab.texts(css("{sheet} hgroup p"))
      == ["{label} · Nimble", "Scissors only", "With thread holes"]
    expect tab.count(css("{sheet} .preview .paper[d='{path}']")) == 12
    expect tab.count(css("{sheet} .square .scrap + .keep[d='{path}']")) == 1
    square_mm = tab.bounding_box(css("{sheet} .edge")).width / pixels_per_mm
    expect square_mm.is_near(400.0 * mm_per_step, 0.1)
  }
}

test "the holes are in every picture on the screen" {
  tab = open_pasted("Zoë", dials: plain)
  press(tab, switch)
  path = template_path(tab)
  expect_thread_hole(loops_in(path), 0.5, 1.5)
  for (place, count) in [("#stage .paper", 12), (".pane .paper", 12), (".how-to .keep", 6)] {
    expect tab.count(css("{place}[d='{path}']")) == count
  }

  tab.click(test_tabs.role(:tab, "Bridges"))
  expect tab.count(css("#stage .paper[d='{path}']")) == 12
  tab.click("Without bridges")
  held = attribute_of(tab, "#stage svg > .layer:first-child .paper", "d")
  expect_thread_hole(loops_in(held), 0.5, 1.5)
}

test "a card for a knife has the holes too, and says both" {
  set_time_limit(120s)
  tab = open_pasted(three_names, dials: plain)
  press(tab, switch)
  press(tab, "Scissors only")
  tab.type("Print as", "templates")
  tab.set_printing(true)
  for i in 1..=3 {
    card = "#printout article:nth-of-type({i})"
    expect tab.texts(css("{card} hgroup p"))
      == ["A4 or Letter · Nimble", "Needs a craft knife", "With thread holes"]
    path = attribute_of(tab, "{card} .scrap + .keep", "d")
    expect_thread_hole(loops_in(path), 0.5, 1.5)
    expect tab.count(css("{card} .preview .paper[d='{path}']")) == 12
  }
}

test "a flake from before the switch was turned on is never printed" {
  set_time_limit(120s)
  tab = open_pasted(three_names, dials: plain)
  tab.click(switch)
  expect tab.is_disabled("Print 3 sheets") and tab.is_disabled("Print this one")
  tab.set_printing(true)
  expect tab.count(css("#printout .page")) == 0
}

test "the switch outlasts a reload and Clear, and turning it off takes the holes away again" {
  set_time_limit(120s)
  tab = open_pasted(three_names, dials: plain)
  press(tab, switch)
  pierced = pane_paths(tab)
  tab.reload()
  settle()
  expect tab.is_checked(switch) and pane_paths(tab) == pierced
  tab.click("Clear")
  tab.reload()
  expect tab.is_checked(switch) and tab.is_disabled("Clear")

  paste_names(tab, three_names)
  press(tab, switch)
  expect not tab.is_checked(switch) and pane_hashes(tab) == plain_class_hashes
}

// These have the most to say under the label: a long name that's cut short, on the larger paper.
test "the words about thread run into nothing on a sheet" {
  set_time_limit(120s)
  tab = open_pasted(each("I ", "W ", "Ж-").repeat(40), dials: plain)
  set_skill(tab, :expert)
  tab.type("Paper", "large")
  press(tab, "Scissors only")
  press(tab, switch)
  print_sheets(tab)
  expect tab.count(css("#printout hgroup p")) == 4
  parts = tab.bounding_boxes(css("#printout :is(hgroup > *, li > *, .preview)"))
  for i, part in parts { expect not parts[..i].any(other => other.overlaps(part)) }
}

fn card_heights(tab: BrowserTab) -> List<F64> {
  tab.set_printing(true)
  heights = tab.bounding_boxes(css("#printout article")).map(box => box.height.round())
  tab.set_printing(false)
  heights
}

test "a card is no taller for the words about thread, so as many fit on a page" {
  set_time_limit(120s)
  tab = open_pasted("Ada, Maħmud", dials: plain)
  tab.type("Print as", "templates")
  before = card_heights(tab)
  press(tab, switch)
  expect before.size == 2 and card_heights(tab) == before
}
