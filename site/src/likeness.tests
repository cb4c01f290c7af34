import test_tabs { BrowserTab, css }
import ./reading { open_class, pane_hatchings, pane_paths, paste_names, settle }

fn class_at(names: Str, skill: Str = "2", laciness: Str = "6") -> BrowserTab {
  tab = open_class("")
  tab.type("Scissor skill", skill)
  tab.type("Laciness", laciness)
  paste_names(tab, names)
  settle()
  tab
}

const three_pairs = "Mia, Mia, Mohammed, Mohammed, Christopher, Christopher"

test "namesakes get flakes that differ by 15% or more" with test_tabs {
  tab = class_at(three_pairs)
  flakes = pane_hatchings(tab)
  for i in [0, 2, 4] { expect flakes[i].percent_from(flakes[i + 1]) >= 15.0 }
  expect tab.count(css(".shortfall")) == 0
}

test "so do children who are cut as the same initial" with test_tabs {
  tab = class_at("Matthew, Maximilian", skill: "0", laciness: "1")
  flakes = pane_hatchings(tab)
  expect flakes[0].percent_from(flakes[1]) >= 15.0
  expect tab.texts(css(".shortfall")) == ["is cut as M", "is cut as M"]
  tab.set_printing(true)
  expect tab.texts(css("#printout .cut-as")) == ["Cut as M", "Cut as M"]
}
