// The first form of the saved class, which some browsers still hold. Only the upgrade uses this.
//
// It didn't keep each child's skill, so that's worked out again with today's code. A change to how
// names are read (roster.stet), spelled (spelling.stet, alphabet.stet) or fitted (lettering.stet,
// Dials.pen) can therefore open an old class at other skills. `stet check` stops at such a change.
// Run the `stet accept` command that it prints only once you're content with that.
import json { Json }
import ./dials { Dials, PrintAs, Skill }
import ./lettering
import ./roster
import ./saved_class { sample_class }
import ./spelling { Letter, spell }

// The children in `finer` were cut at whatever skill had room for their whole names.
pub data SavedV1 {
  names: Text = sample_class,
  dials: Dials = Dials {},
  print_as: PrintAs = :sheets,
  variations: Map<Text, u32> = Map(),
  finer: List<Text> = [],
}

pub SavedV1 is Json

// The skill that each child in `finer` had, by her id. That counts as the one that she's allowed.
pub fn SavedV1.finer_skills(self) -> Map<Text, Skill> {
  var skills = Map<Text, Skill>()
  for child in roster.children_in(@names) {
    if @finer.has(child.id()) {
      skills[child.id()] = skill_to_fit(spell(child.name), @dials) else @dials.skill
    }
  }

  skills
}

// The easiest skill, from the one on the dial upward, that has room for all of a name.
fn skill_to_fit(name: [Letter], dials: Dials) -> Skill? {
  claim if result is some(skill) { not dials.skill.is_finer_than(skill) }

  Skill.all.first_where(skill => {
    not dials.skill.is_finer_than(skill)
      and lettering.fitting(name, Dials { ..dials, skill }.pen()).size == name.size
  })
}
