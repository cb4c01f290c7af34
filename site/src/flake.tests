fn grown(name: Str, dials: Dials = Dials {}, variation: Int = 0) -> Flake {
  Flake.grow(Recipe { child: roster.children_in(name)[0], variation, dials })
}

test "a class of thirty Emmas gets thirty different flakes, even at the plainest setting" {
  dials = Dials { laciness: 0, skill: :beginner }
  flakes = roster.children_in("Emma\n".repeat(30))
    .map(child => Flake.grow(Recipe { child, variation: 0, dials }))
  for i, flake in flakes { expect flakes[..i].all(other => other.loops != flake.loops) }
}

test "a flake says how much of its name it shows" {
  shown = ["Zoë", "Christopher Robin", "Mia ❄", "小明"].map(name => grown(name))
  expect shown.map(flake => flake.lettering) == ["ZOË", "CHRISTOPHER", "MIA", ""]
  expect shown.map(flake => flake.fit) == [:whole, :too_long, :missing_letters, :no_letters]
}

test "each letter and each dot would fall without its bridge" {
  // This one has no loose ornaments. Its pieces are Z, O, E and two dots.
  flake = grown("Zoë")
  expect flake.unbridged.loose_count() == 5 and flake.bridges.size == 5
}

test "scissors need a slit for each hole in a letter, and a knife needs none" {
  expect grown("Lily").slits.is_empty()
  expect grown("Bob").slits.size == 5
  knife = grown("Bob", dials: Dials { tool: :knife })
  expect knife.slits.is_empty() and knife.loops.count(corners => outline.area(corners) < 0.0) >= 5
}

test "whatever is typed grows a flake" (text: Text, dials: Dials) {
  set_time_limit(120s)
  child = roster.children_in(text).first() else return
  expect not Flake.grow(Recipe { child, variation: 0, dials }).loops.is_empty()
}
