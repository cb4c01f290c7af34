import test_tabs { css }
import ./driving { open_saved, press }
import ./reading { pane_notes }

with test_tabs

const saved_today = `{"stet_version":2,"names":"Mohammed","dials":{"laciness":6,"skill":"beginner","tool":"scissors","has_thread_hole":false,"sheet":"large"},"print_as":"templates","variations":{"mohammed#0":1},"allowed":{"mohammed#0":"steady"}}`

test "a saved class opens with its dials, regrowths and finer cuts, and is saved in the same words" {
  tab = open_saved(saved_today)
  expect tab.texts(css(".dial .caption span")) == ["Lacy", "Beginner"]
  expect tab.value("Paper") == "large" and tab.is_enabled("Print 1 template")
  expect pane_notes(tab) == ["is cut at Steady"]
  press(tab, "Back to the one before")
  expect tab.is_disabled("Back to the one before")
  tab.click("Regrow")
  expect tab.stored(:local, "paper-snowflakes") == saved_today
}

test "after Undo, a namesake who was typed since the Clear has only her own choices" {
  cleared = Saved {
    names: "Al\nBo",
    variations: Map.of([("bo#0", u32(1)), ("cy#0", u32(5))], entry => entry),
    allowed: Map.of([("bo#0", Skill.steady), ("cy#0", Skill.expert)], entry => entry),
  }

  since = Saved {
    names: "Bo\nAl\nCy",
    dials: Dials { laciness: 2 },
    print_as: :templates,
    variations: Map.of([("al#0", u32(2))], entry => entry),
    allowed: Map.of([("al#0", Skill.nimble)], entry => entry),
  }

  expect since.with_children_back(cleared) == Saved {
    names: "Al\nBo\nBo\nAl\nCy",
    dials: Dials { laciness: 2 },
    print_as: :templates,
    variations: Map.of([("bo#0", u32(1)), ("al#1", u32(2))], entry => entry),
    allowed: Map.of([("bo#0", Skill.steady), ("al#1", Skill.nimble)], entry => entry),
  }
}
