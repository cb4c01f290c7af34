// Chooses the skill for a child whose name doesn't fit at the class's, and what to offer her.
import ./dials { Dials, Skill }
import ./lettering
import ./spelling { Letter }

// How many of a name's letters are cut, with the skill on the dials changed to this one.
fn letter_count(name: [Letter], dials: Dials, skill: Skill) -> Size {
  lettering.fitting(name, Dials { ..dials, skill }.pen()).size
}

// Of the skills from the class's to the one that's allowed, the easiest that cuts the most.
pub fn skill_for(name: [Letter], dials: Dials, allowed: Skill) -> Skill {
  claim result == dials.skill or Int(dials.skill) < Int(result) <= Int(allowed)
  claim every other: Skill {
    if Int(dials.skill) <= Int(other) <= Int(allowed) {
      letter_count(name, dials, other) <= letter_count(name, dials, result)
    }
  }

  claim every easier: Skill {
    if Int(dials.skill) <= Int(easier) < Int(result) {
      letter_count(name, dials, easier) < letter_count(name, dials, result)
    }
  }

  var best = dials.skill
  for skill in Skill.all {
    is_agreed = Int(dials.skill) < Int(skill) <= Int(allowed)
    if is_agreed and letter_count(name, dials, skill) > letter_count(name, dials, best) {
      best = skill
    }
  }

  best
}

pub type Advice = finer_cuts(Skill) | larger_paper

// A way to cut more of a name than these dials do. Finer cuts come first, at the easiest skill.
pub fn advice_for(name: [Letter], dials: Dials) -> Advice? {
  spec now = letter_count(name, dials, dials.skill)
  spec on_larger = letter_count(name, Dials { ..dials, sheet: :large }, dials.skill)
  claim if result is some(:finer_cuts(skill)) {
    Int(skill) > Int(dials.skill) and letter_count(name, dials, skill) > now
  }

  claim every finer: Skill {
    if Int(finer) > Int(dials.skill) and letter_count(name, dials, finer) > now {
      result is some(:finer_cuts(skill)) and Int(skill) <= Int(finer)
    }
  }

  claim if result is some(:larger_paper) { on_larger > now }
  claim if result is none { on_larger <= now }

  count = letter_count(name, dials, dials.skill)
  for skill in Skill.all {
    if Int(skill) > Int(dials.skill) and letter_count(name, dials, skill) > count {
      return :finer_cuts(skill)
    }
  }

  larger = Dials { ..dials, sheet: :large }
  if letter_count(name, larger, dials.skill) > count { :larger_paper } else { none }
}

// The least skill, from the one on the dial upward, that has room for all of a name. It's needed to
// open a class that was saved without the skills that were allowed.
pub fn skill_to_fit(name: [Letter], dials: Dials) -> Skill? {
  claim if result is some(skill) { Int(skill) >= Int(dials.skill) }

  Skill.all.first_where(skill => {
    Int(skill) >= Int(dials.skill) and letter_count(name, dials, skill) == name.size
  })
}
