// Chooses the skill for a child whose name doesn't fit at the class's.
import ./dials { Dials, Skill }
import ./lettering
import ./spelling

// How many of a name's letters are cut, with the skill on the dials changed to this one.
fn letter_count(name: Str, dials: Dials, skill: Skill) -> Size {
  lettering.fitting(spelling.spell(name), Dials { ..dials, skill }.pen()).size
}

// Of the skills from the class's to the one that's allowed, the easiest that cuts the most.
pub fn skill_for(name: Str, dials: Dials, allowed: Skill) -> Skill {
  claim result == dials.skill or Int(dials.skill) < Int(result) <= Int(allowed)
  claim every other: Skill {
    if Int(dials.skill) <= Int(other) <= Int(allowed) {
      letter_count(name, dials, other) <= letter_count(name, dials, result)
    }
  }

  claim every easier: Skill {
    if Int(dials.skill) <= Int(easier) < Int(result) {
      letter_count(name, dials, easier) < letter_count(name, dials, result)
    }
  }

  var best = dials.skill
  for skill in Skill.all {
    is_agreed = Int(dials.skill) < Int(skill) <= Int(allowed)
    if is_agreed and letter_count(name, dials, skill) > letter_count(name, dials, best) {
      best = skill
    }
  }

  best
}

// The least skill, from the one on the dial upward, that has room for all of a name.
pub fn skill_to_fit(name: Str, dials: Dials) -> Skill? {
  claim if result is some(skill) { Int(skill) >= Int(dials.skill) }

  Skill.all.first_where(skill => {
    Int(skill) >= Int(dials.skill) and letter_count(name, dials, skill) == spelling.spell(name).size
  })
}
