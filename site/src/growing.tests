import ./measuring { Hatching }
import ./specimens { grown, plan_for, recipe_for }

test "a child keeps her own design unless it looks like another and there's one that doesn't" {
  recipe = recipe_for("Mia")
  choices =
    List.filled_by(choice_count, choice => Flake.traced_from(plan_for(recipe, choice: choice)))
  looks = choices.map(flake => flake.look)
  expect grow(recipe, [grown("Mio").look])?.flake == choices[0]
  own = Hatching.of(choices[0].loops)
  unlike = choices.first_where(flake => Hatching.of(flake.loops).percent_from(own) >= 15.0)
  expect unlike is not none and grow(recipe, looks[..1])?.flake == unlike
  expect grow(recipe, looks)?.flake == choices[0]
}
