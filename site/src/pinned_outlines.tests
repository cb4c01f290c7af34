// A teacher may reprint one sheet weeks later, and expects the same flake. The page saves no
// flakes, but grows them again, so these hashes of their outlines are what notices that one has
// changed.
//
// They say nothing about whether a flake is good. Record one afresh only for a change that's meant
// to alter those flakes.
import fnv
import test_tabs { BrowserTab }
import ./dials { Dials, PaperSize, Skill }
import ./drawing
import ./reading { pane_paths }
import ./specimens { grown, outline_of }

// Between them, these have every laciness, skill and tool.
const dialed_names: List<(Text, Dials)> = [
  ("Alexander", Dials { laciness: 0, skill: :beginner, tool: :knife }),
  ("Bobby", Dials { laciness: 1, skill: :steady, tool: :scissors }),
  ("Christopher", Dials { laciness: 2, skill: :nimble, tool: :scissors }),
  ("D'Arcy", Dials { laciness: 3, skill: :expert, tool: :knife }),
  ("Émile", Dials { laciness: 4, skill: :beginner, tool: :scissors }),
  ("François", Dials { laciness: 5, skill: :steady, tool: :scissors }),
  ("Gwen", Dials { laciness: 6, skill: :nimble, tool: :knife }),
  ("Isabella", Dials { laciness: 7, skill: :expert, tool: :scissors }),
  ("Jo", Dials { laciness: 8, skill: :beginner, tool: :scissors }),
  ("Muhammad", Dials { laciness: 9, skill: :steady, tool: :knife }),
  ("Quentin", Dials { laciness: 10, skill: :nimble, tool: :scissors }),
  ("Zoë", Dials { laciness: 0, skill: :expert, tool: :scissors }),
  ("Фёдор", Dials { laciness: 1, skill: :beginner, tool: :knife }),
  ("Søren", Dials { laciness: 3, skill: :nimble, tool: :scissors }),
  ("", Dials { laciness: 4, skill: :expert, tool: :knife }),
]

test "flakes keep their outlines at all sorts of dials, with their bridges and without" {
  set_time_limit(120s)
  var drawn = ""
  for (name, dials) in dialed_names {
    for paper_size in PaperSize.all {
      flake = grown(name, dials: Dials { ..dials, paper_size })
      drawn.add(drawing.path_of(flake.loops + flake.unbridged.held + flake.unbridged.loose))
    }
  }

  expect fnv.hash_64(drawn.bytes) == 4648968045729906054
}

// These were judged by eye to read well, so a rule for some other accent has to leave them alone.
const accented_names = [
  "Zoë", "José", "Ümit", "Gül", "Björn", "Iñaki", "María", "Óscar", "Týr", "Šárka", "Çağla",
  "Ngọc", "Андрей", "Μαϊα", "Θεοδωρα", "Hưng",
]

test "names with accents keep their outlines" {
  set_time_limit(120s)
  var drawn = ""
  for i, name in accented_names {
    drawn.add(outline_of(name, dials: Dials { skill: Skill.all[i % 4] }))
  }

  expect fnv.hash_64(drawn.bytes) == 7482182636935271470
}

// Olivia, Mia and Zoë at laciness 0 with no thread holes, and then Olivia's first regrowth. Page
// tests look for these in the window, since the flakes above are grown without a page.
pub const plain_class_hashes: List<u64> = [
  2416994560937346687, 2777694467829197590, 6746475526542849193,
]

pub const regrown_olivia_hash: u64 = 14594935175535238144

pub fn pane_hashes(tab: BrowserTab) -> List<u64> {
  pane_paths(tab).map(path => fnv.hash_64(path.bytes))
}
