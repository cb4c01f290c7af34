import test_tabs { BrowserTab, css }
import ./dials { Dials }
import ./driving { open_pasted, paste_names, press, set_skill, settle, turn_dials }
import ./measuring { expect_same_but_for_tip, expect_thread_hole }
import ./reading { loops_in, pane_hatchings, pane_paths }

const three_pairs = "Mia, Mia, Mohammed, Mohammed, Christopher, Christopher"

test "namesakes get flakes that differ by 15% or more" with test_tabs {
  tab = open_pasted(three_pairs)
  flakes = pane_hatchings(tab)
  for i in [0, 2, 4] { expect flakes[i].percent_from(flakes[i + 1]) >= 15.0 }
  expect tab.count(css(".shortfall")) == 0
}

test "so do children who are cut as the same initial" with test_tabs {
  tab = open_pasted("Matthew, Maximilian", dials: Dials { skill: :beginner, laciness: 1 })
  flakes = pane_hatchings(tab)
  expect flakes[0].percent_from(flakes[1]) >= 15.0
  expect tab.texts(css(".shortfall")) == ["is cut as M", "is cut as M"]
  tab.set_printing(true)
  expect tab.texts(css("#printout .cut-as")) == ["Cut as M", "Cut as M"]
}

// `letters` has what each child is cut as. This ruler is good to a tenth of a percent, so it takes
// either answer for a pair that's within that of the line. Returns how many panes have a warning.
fn expect_true_warnings(tab: BrowserTab, letters: [Str]) -> Int {
  (flakes, labels) = (pane_hatchings(tab), tab.texts(css(".pane .name")))
  expect flakes.size == letters.size
  for later, flake in flakes {
    said = tab.texts(css(".panes li:nth-child({later + 1}) .twin")).first()
    named = labels[..later].find_where(label => said == "looks like {label}'s")
    expect (said is none) == (named is none)
    for earlier in 0..(named else later) {
      expect letters[earlier] != letters[later] or flake.percent_from(flakes[earlier]) >= 14.9
    }

    if named is some(earlier) {
      expect letters[earlier] == letters[later] and flake.percent_from(flakes[earlier]) < 15.1
    }
  }

  tab.count(css(".twin"))
}

test "a pane names the first flake that it looks like, whatever is regrown" with test_tabs {
  set_time_limit(240s)

  // The Russian name's initial is cut just as the others are, and so are the two apostrophes.
  (names, letters): (Str, List<Str>) = each(
    ("Matthew, Максимилиан, Nathaniel, Maħmud, M", ["M", "M", "N", "M", "M"]),
    ("李明, Ħanna, 小明, ❄, Al", ["", "", "", "", "AL"]),
    ("O'Neil, O’Neil, O‘Neil", ["O'NEIL", "O'NEIL", "O'NEIL"]),
  )
  tab = open_pasted(names, dials: Dials { skill: :beginner, laciness: each(0, 6) })
  _ = expect_true_warnings(tab, letters)
  for position in [1, 2, 1] {
    tab.click(css(".panes li:nth-child({position}) .pane"))
    press(tab, "Regrow")
    _ = expect_true_warnings(tab, letters)
  }
}

test "thirty Daniels can all be printed, and those that look alike say so" with test_tabs {
  set_time_limit(600s)
  tab = open_pasted("Daniel\n".repeat(30), dials: Dials { skill: :beginner, laciness: 0 })
  expect 0 < expect_true_warnings(tab, ["DANIEL"; 30]) < 29
  expect tab.is_enabled("Print 30 sheets") and tab.is_enabled("Print this one")
  tab.set_printing(true)
  expect tab.count(css("#printout .template")) == 30
}

test "a reload, a name at the end and a regrowth change nobody else's flake" with test_tabs {
  set_time_limit(240s)
  tab = open_pasted("Mia")
  alone = pane_paths(tab)[0]
  paste_names(tab, three_pairs)
  settle()
  six = pane_paths(tab)
  expect six[0] == alone
  tab.reload()
  settle()
  expect pane_paths(tab) == six

  paste_names(tab, "{three_pairs}, Mia")
  settle()
  seven = pane_paths(tab)
  expect seven[..6] == six

  tab.click("Show Mia’s snowflake")
  press(tab, "Regrow")
  regrown = pane_paths(tab)
  expect regrown[0] != seven[0] and regrown[1..] == seven[1..]
  tab.reload()
  settle()
  expect pane_paths(tab) == regrown
}

test "namesakes with finer cuts differ too, and one's finer cuts don't change another's flake"
    with test_tabs {
  set_time_limit(240s)
  tab = open_pasted("Isabella, Isabella", dials: Dials { skill: :beginner })
  for position in each([1, 2], [2, 1]) {
    other = pane_paths(tab)[2 - position]
    tab.click(css(".panes li:nth-child({position}) .pane"))
    press(tab, "Cut just this one at Steady")
    expect pane_paths(tab)[2 - position] == other
  }

  expect expect_true_warnings(tab, ["ISABELLA", "ISABELLA"]) == 0
}

test "a class's flakes don't depend on what was typed or turned while they grew" with test_tabs {
  set_time_limit(240s)
  names = "Matthew, Mia, Maximilian, Mohammed"
  tab = open_pasted("Mohammed, Mabelline", dials: Dials { skill: :beginner, laciness: 1 })
  pause = each(4ms, 15ms, 25ms)
  for (pasted, dials) in [
    ("Maximilian, Matthew, Mohammed", Dials { skill: :beginner, laciness: 5 }),
    (names, Dials { skill: :steady, laciness: 5 }),
    (names, Dials { skill: :steady, laciness: 1 }),
  ] {
    paste_names(tab, pasted)
    test_tabs.wait(pause)
    turn_dials(tab, dials)
    test_tabs.wait(pause)
  }

  set_skill(tab, :beginner)
  settle()
  hurried = pane_paths(tab)
  tab.reload()
  settle()
  expect pane_paths(tab) == hurried
}

// At 6 the second Ella has a substitute, but her own design would differ enough from the first's
// with a hole. At 7 her own just differs enough, until both have holes.
test "thread holes change nobody's design, and a pane says if they make two look alike"
    with test_tabs {
  set_time_limit(120s)
  (laciness, warning_count) = each((6, 0), (7, 1))
  tab = open_pasted("Ella, Ella", dials: Dials { skill: :beginner, laciness })
  bare = pane_paths(tab)
  expect expect_true_warnings(tab, ["ELLA", "ELLA"]) == 0
  press(tab, "Hole for a thread")
  expect expect_true_warnings(tab, ["ELLA", "ELLA"]) == warning_count
  for i, path in pane_paths(tab) {
    expect_thread_hole(loops_in(path), 0.5, 2.5)
    expect_same_but_for_tip(loops_in(bare[i]), loops_in(path), 0.5)
  }
}
