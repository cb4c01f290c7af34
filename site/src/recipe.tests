import ./dials { Skill }

const near_names = [
  "Mia", "MIA", "Mía", "Matthew", "Maximilian", "Mia ❄", "Mia Wollstonecraft", "李",
]

type NearPick = Int where 0 <= it < 8

test "a child's rivals are the earlier ones who'd have her letters, and so are theirs" (
  class: [(NearPick, Skill, u8); 8],
) {
  children = roster.children_in(class.map(it => near_names[it.0]).join("\n"))
  recipes = with_rivals(List.filled_by(8, i => {
    Recipe { child: children[i], variation: class[i].2, dials: Dials { skill: class[i].1 } }
  }))

  for i, recipe in recipes {
    cut = children.map(child => spelling.text_of(letters_for(child, recipe.dials)))
    same = List.filled_by(i, j => j).filter(j => cut[j] == cut[i])
    expect recipe == Recipe {
      child: children[i],
      variation: class[i].2,
      dials: Dials { skill: class[i].1 },
      rivals: same.map(j => children[j]),
    }

    plain = with_rivals(children.map(child => Recipe { child, variation: 0, dials: recipe.dials }))
    for position, j in same { expect recipe.rival(position) == plain[j] }
  }
}
