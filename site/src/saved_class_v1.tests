import test_tabs
import ./driving { open_saved, settle }
import ./pinned_outlines { pane_hashes, plain_class_hashes, regrown_olivia_hash }
import ./reading { pane_notes, pane_paths }
import ./saved_class { Saved }
import ./specimens { outline_of }

with test_tabs

test "a saved class that doesn't say what to print opens with its flakes, and with sheets" {
  tab = open_saved(
    `{"names":"Olivia\nNoah\nLeo","dials":{"laciness":6,"skill":"nimble","tool":"scissors","sheet":"standard"},"variations":{"olivia#0":1},"finer":[]}`
  )
  expect tab.value("Print as") == "sheets" and tab.is_enabled("Print 3 sheets")
  expect pane_paths(tab)
    == [outline_of("Olivia", variation: 1), outline_of("Noah"), outline_of("Leo")]
}

test "a saved class that doesn't mention thread holes opens without them, and has its flakes" {
  tab = open_saved(
    `{"names":"Olivia\nMia\nZoë","dials":{"laciness":0,"skill":"nimble","tool":"scissors","sheet":"standard"},"print_as":"sheets","variations":{"olivia#0":1},"finer":[]}`
  )
  expect not tab.is_checked("Hole for a thread")
  expect pane_hashes(tab)[0] == regrown_olivia_hash
    and pane_hashes(tab)[1..] == plain_class_hashes[1..]
}

fn old_class(names: Str, skill: Skill, finer: Str) -> Text {
  `{"names":"NAMES","dials":{"skill":"SKILL"},"variations":{"mohammed#0":2},"finer":[FINER]}`
    .replace("NAMES", names)
    .replace("SKILL", skill.name)
    .replace("FINER", finer)
}

test "a class that was saved with finer cuts opens with the same skills, and allows no finer" {
  saved_text = old_class("Mohammed,Isabella,Mohammed", :beginner, `"mohammed#0","isabella#0"`)
  tab = open_saved(saved_text)
  at_nimble = outline_of("Mohammed", variation: 2)
  for _ in 0..2 {
    expect pane_paths(tab)[0] == at_nimble
    expect pane_notes(tab) == ["is cut at Nimble", "is cut at Steady", "is cut as M"]

    // This saves the class in the new way.
    tab.type("Print as", "templates")
    tab.reload()
    settle()
  }
}

test "of an old class, only a child who had finer cuts is allowed the skill that she had" {
  finer = `"mohammed#0","al#0","charlotte williams#0","gone#0"`
  opened = json.decode_saved<Saved>(old_class("Mohammed,Al,Charlotte Williams,Bo", :steady, finer))
  expect opened.allowed.keys() == ["mohammed#0", "al#0", "charlotte williams#0"]
  expect opened.allowed.values() == [:nimble, :steady, :steady]
}
