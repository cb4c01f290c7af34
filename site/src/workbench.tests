import test_tabs { BrowserTab, css }
import ./dials { Dials, Skill }
import ./driving { open_class, open_pasted, press, set_skill, settle }
import ./measuring { distance_to_cut }
import ./outline
import ./reading { attribute_of, figures, loops_in, notes, template_path }
import ./shape
import ./vector { Vector, vector }

with test_tabs

// The two ends of each bridge or slit that's marked on the template.
fn marks(tab: BrowserTab, kind: Str) -> List<List<Vector>> {
  loops_in(attribute_of(tab, "#workbench .template .{kind}", "d").replace("M", "Z"))
}

test "the figures count what's in the wedge" {
  // F, R, E, Y and A are loose, and R and A each have a hole.
  tab = open_class("Freya")
  expect tab.texts(css("#workbench dt")) == ["Loose pieces", "Bridges", "Notches", "Slits"]
  expect figures(tab)[..2] == ["5", "5"] and figures(tab)[3] == "2"

  // The plainest flake has two notches.
  tab.type("Laciness", "0")
  press(tab, "Scissors only")
  expect figures(tab) == ["5", "5", "2", "0"]
}

test "a name with two Üs needs no note, and has the same figures with thread holes" {
  tab = open_pasted("Lütfü", dials: Dials { skill: :beginner })
  first = template_path(tab)
  for has_holes in [true, false] {
    expect notes(tab).is_empty() and figures(tab) == ["7", "7", "2", "0"]
    press(tab, "Hole for a thread")
    expect (template_path(tab) != first) == has_holes
  }
}

test "each marked bridge is paper, and measures at least the width on the dial" {
  set_time_limit(120s)
  (skill, width_mm) = each((Skill.beginner, 2.5), (Skill.expert, 1.0))
  (paper, mm_per_unit) = each(("standard", 0.5), ("large", 0.675))
  tab = open_class("Zoë")
  set_skill(tab, skill)
  tab.type("Paper", paper)
  settle()
  tab.click(test_tabs.role(:tab, "Bridges"))

  loops = loops_in(template_path(tab))
  expect marks(tab, "bridges").size == Int.parse_radix(figures(tab)[1], 10)
  for ends in marks(tab, "bridges") {
    for share in [0.0, 0.25, 0.5, 0.75, 1.0] {
      place = ends[0] * (1.0 - share) + ends[1] * share
      expect 2.0 * distance_to_cut(place, loops) * mm_per_unit >= width_mm
    }

    expect shape.depth_in_polygon(loops[0], (ends[0] + ends[1]) / 2.0) > -0.1
  }
}

test "each marked slit is a cut" {
  tab = open_class("Freya")
  tab.click(test_tabs.role(:tab, "Bridges"))
  outside = loops_in(template_path(tab))[0]
  expect marks(tab, "slits").size == 2
  expect marks(tab, "slits")
    .all(ends => shape.depth_in_polygon(outside, (ends[0] + ends[1]) / 2.0) < 0.0)
}

test "without bridges, the letters fall and the rest stays" {
  tab = open_class("Freya")
  tab.click("Without bridges")
  loose = loops_in(attribute_of(tab, "#workbench .falling:last-child path", "d"))
  held = loops_in(attribute_of(tab, "#workbench svg > .layer:first-child .paper", "d"))
  expect loose.size == 5 and held.size == 1 and held[0].has(vector(0.0, 0.0))
  expect tab.count(css("#workbench .falling")) == 12

  // Five small bridges are all that the finished flake has besides.
  added = loops_in(template_path(tab)).sum(outline.area) - (loose + held).sum(outline.area)
  expect 20.0 < added < 120.0
}

test "a regrowth can be taken back, and no further than the first flake" {
  tab = open_class("Ada")
  first = template_path(tab)
  expect tab.is_disabled("Back to the one before")
  press(tab, "Regrow")
  expect template_path(tab) != first

  tab.double_click("Back to the one before")
  settle()
  expect template_path(tab) == first and tab.is_disabled("Back to the one before")
}

test "the figures and the pictures agree where a thin neck needs a bridge of its own" {
  tab = open_class("Quinn")
  expect figures(tab)[..2] == ["3", "4"]
  tab.click(test_tabs.role(:tab, "Bridges"))
  expect marks(tab, "bridges").size == 4
  on_template = attribute_of(tab, "#workbench .template .bridges", "d")
  expect tab.count(css("#stage .bridges[d='{on_template}']")) == 12
}

test "the tinted layer is the one that reads the right way round" {
  tab = open_class("Ada")
  expect attribute_of(tab, "#stage .layer:has(.readable)", "transform") == "rotate(0)"
  expect attribute_of(tab, "#stage .side:has(.readable)", "transform") == "scale(1 1)"
}

test "the button that's only an icon says what it does when the keyboard reaches it" {
  tab = open_class("Ada")
  press(tab, "Regrow")
  tab.press_in("Regrow", "tab")
  settle()
  expect tab.texts(test_tabs.role(:tooltip)) == ["Back to the one before"]

  // A title shows only under a mouse.
  expect tab.count(css("[title]")) == 0
}
