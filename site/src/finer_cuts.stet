// Chooses the skill for a child whose name doesn't fit at the class's, and what to offer her.
import ./dials { Dials, Skill }
import ./lettering
import ./spelling { Letter }

// How many of a name's letters are cut, with the skill on the dials changed to this one.
fn letter_count(name: [Letter], dials: Dials, skill: Skill) -> Size {
  lettering.fitting(name, Dials { ..dials, skill }.pen()).size
}

spec fn is_between(skill: Skill, easiest: Skill, finest: Skill) -> Bool {
  not easiest.is_finer_than(skill) and not skill.is_finer_than(finest)
}

// Of the skills from the class's to the one that's allowed, the easiest that cuts the most.
pub fn skill_for(name: [Letter], dials: Dials, allowed: Skill) -> Skill {
  claim result == dials.skill or is_between(result, dials.skill, allowed)
  claim every other: Skill {
    if is_between(other, dials.skill, allowed) {
      letter_count(name, dials, other) <= letter_count(name, dials, result)
    }
  }

  claim every easier: Skill {
    if is_between(easier, dials.skill, result) and easier != result {
      letter_count(name, dials, easier) < letter_count(name, dials, result)
    }
  }

  var best = dials.skill
  for skill in Skill.all {
    is_agreed = skill.is_finer_than(dials.skill) and not skill.is_finer_than(allowed)
    if is_agreed and letter_count(name, dials, skill) > letter_count(name, dials, best) {
      best = skill
    }
  }

  best
}

pub type Advice = finer_cuts(Skill) | larger_paper

// A way to cut more of a name than these dials do. Finer cuts come first, at the easiest skill.
pub fn advice_for(name: [Letter], dials: Dials) -> Advice? {
  spec now = letter_count(name, dials, dials.skill)
  spec on_larger = letter_count(name, Dials { ..dials, paper_size: :large }, dials.skill)
  claim if result is some(:finer_cuts(skill)) {
    skill.is_finer_than(dials.skill) and letter_count(name, dials, skill) > now
  }

  claim every finer: Skill {
    if finer.is_finer_than(dials.skill) and letter_count(name, dials, finer) > now {
      result is some(:finer_cuts(skill)) and not skill.is_finer_than(finer)
    }
  }

  claim if result is some(:larger_paper) { on_larger > now }
  claim if result is none { on_larger <= now }

  count = letter_count(name, dials, dials.skill)
  for skill in Skill.all {
    if skill.is_finer_than(dials.skill) and letter_count(name, dials, skill) > count {
      return :finer_cuts(skill)
    }
  }

  larger = Dials { ..dials, paper_size: :large }
  if letter_count(name, larger, dials.skill) > count { :larger_paper } else { none }
}
