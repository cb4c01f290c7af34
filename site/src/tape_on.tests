import test_tabs { BrowserTab, css }
import ./driving { open_for_templates, open_pasted, print_templates, settle }
import ./fit { Fit }
import ./reading { attribute_of, loops_in, pixels_per_mm, printed_names, template_path }
import ./vector

with test_tabs

test "the printout has each child's own template beside its preview, and nothing of the screen" {
  tab = open_for_templates("Emma\nLeo\nEmma")
  last_template = template_path(tab)
  tab.click("Print 3 templates")
  tab.set_printing(true)
  expect printed_names(tab) == ["Emma", "Leo", "Emma (2)"]
  expect attribute_of(tab, "#printout article:last-child .keep", "d") == last_template
  expect attribute_of(tab, "#printout article:last-child .readable", "d") == last_template
  expect not tab.is_visible("Regrow")
  tab.set_printing(false)
  expect tab.is_visible("Regrow") and not tab.is_visible(css("#printout"))
}

test "a template is printed at its true size, and fits across the page" {
  (paper, mm_per_unit) = each(("standard", 0.5), ("large", 0.675))
  tab = open_for_templates("Ada")
  tab.type("Paper", paper)
  settle()
  print_templates(tab)

  // The gray sector is 206 units long.
  scrap_mm = tab.bounding_box(css("#printout .scrap")).width / pixels_per_mm
  expect scrap_mm.is_near(206.0 * mm_per_unit, 0.3)
  expect (tab.bounding_box(css("#printout .ruler")).width / pixels_per_mm).is_near(50.0, 0.1)
  expect tab.texts(css("#printout .scale")) == ["Print at 100%, so this is 5 cm long."]
  expect not tab.overflows_horizontally(css("html"))

  // The flake itself is within 4 mm of the size that the page gave for it.
  reach = loops_in(attribute_of(tab, "#printout .keep", "d"))[0].map(corner => corner.x).max()
  expect 196.0 < (reach else 0.0) <= 200.0
}

test "a child's full name isn't cut off on the template" {
  tab = open_pasted("Alexandra Hernandez Ruiz")
  print_templates(tab)
  expect not tab.overflows_horizontally(css("#printout h2"))
}

test "a name of any length is printed in full, clear of its template and within the page" {
  set_time_limit(120s)
  names = [1, 4, 9, 40].flat_map(count => ["Wim ".repeat(count), "Wim".repeat(count)])
  tab = open_pasted(names.join("\n"))
  print_templates(tab)
  expect not tab.overflows_horizontally(css("html"))
  for i in 1..=names.size {
    card = "#printout article:nth-of-type({i})"
    expect not tab.overflows_horizontally(css("{card} h2"))

    (name, scrap) = (tab.bounding_box(css("{card} h2")), tab.bounding_box(css("{card} .scrap")))
    fold_below_name = scrap.y + scrap.height - (name.x + name.width - scrap.x) * vector.slope
    expect name.y + name.height < fold_below_name
  }
}

// Each card's heading, and any lines under it before the dials.
fn headings(tab: BrowserTab) -> List<Text> {
  List.filled_by(tab.count(css("#printout article")), i => {
    lines = tab.texts(css("#printout article:nth-of-type({i + 1}) hgroup > *"))
    lines[..lines.size - 2].join(": ")
  })
}

test "a card says when its name isn't cut in full, and only then" {
  tab = open_pasted("Ґанна, Əli, O‘Brien, Maħmud, Ana Ħili, Hương, Ħanna, 李明")
  print_templates(tab)
  expect headings(tab) == [
    "Ґанна", "Əli", "O‘Brien", "Maħmud: Cut as M", "Ana Ħili: Cut as ANA", "Hương: Cut as HUONG",
    "Ħanna: No name in this flake", "李明: No name in this flake",
  ]

  tab.set_printing(false)
  expect tab.texts(css(".panes li:nth-child(-n+3) .shortfall")).is_empty()
  expect tab.is_visible("5 names aren’t cut in full. See the window below.")
}

test "for every way that a name can fit, the card agrees with the pane" {
  set_time_limit(120s)
  name = match each(Fit.all) {
    :whole => "Ada"
    :too_long => "Christopher Robin"
    :missing_letters => "Mia ❄"
    :no_letters => "李明"
  }

  tab = open_pasted(name)
  tab.type("Print as", "templates")
  on_paper = tab.texts(css(".shortfall")).map(note => {
    note.replace("is cut as", ": Cut as").replace("has no letters", ": No name in this flake")
  })

  tab.click(each("Print 1 template", "Print this one"))
  tab.set_printing(true)
  expect headings(tab) == ["{name}{on_paper.join("")}"]
}

test "a card is no taller for saying how its name is cut, so as many fit on a page" {
  tab = open_pasted("Ada, Maħmud")
  print_templates(tab)
  heights = [1, 2].map(i => tab.bounding_box(css("#printout article:nth-of-type({i})")).height)
  expect heights[0].is_near(heights[1], 0.5)
}
