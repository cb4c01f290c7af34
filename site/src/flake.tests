import ./dials { Dials }
import ./roster
import ./specimens { flake_for, grown, plan_for, recipe_for }
import ./vector { Vector }

test "a class of thirty Emmas gets thirty different flakes, even at the plainest setting" {
  dials = Dials { laciness: 0, skill: :beginner }
  flakes = roster.children_in("Emma\n".repeat(30))
    .map(child => flake_for(Recipe { child, variation: 0, dials }))
  for i, flake in flakes { expect flakes[..i].all(other => other.loops != flake.loops) }
}

test "a flake says how much of its name it shows" {
  shown = ["Zoë", "Christopher Robin", "Mia ❄", "小明"].map(name => grown(name))
  expect shown.map(flake => flake.lettering) == ["ZOË", "CHRISTOPHER", "MIA", ""]
  expect shown.map(flake => flake.fit) == [:whole, :too_long, :missing_letters, :no_letters]
}

test "a flake with room for none of its name says that it has none" {
  flake = grown("{"-".repeat(30)}Bob")
  expect flake.lettering == "" and flake.fit == :no_letters
}

test "each dot, and each letter that isn't seated, would fall without its bridge" {
  // This one has no loose ornaments. Its pieces are Z, E and two dots.
  flake = grown("Zoë")
  expect flake.unbridged.loose_count() == 4 and flake.bridges.size == 4
}

test "scissors need a slit for each hole in a letter, and a knife needs none" {
  expect grown("Lily").slits.is_empty()
  expect grown("Bob").slits.size == 5
  knife = grown("Bob", dials: Dials { tool: :knife })
  expect knife.slits.is_empty() and knife.loops.count(corners => outline.area(corners) < 0.0) >= 5
}

test "whatever is typed grows a flake" (text: Text, dials: Dials) {
  set_time_limit(120s)
  child = roster.children_in(text).first() else return
  expect not flake_for(Recipe { child, variation: 0, dials }).loops.is_empty()
}

const names = [
  "Alexander", "Bobby", "Christopher", "D'Arcy", "Émile", "François", "Gwen", "Isabella", "Jo",
  "Muhammad", "Quentin", "Zoë", "Фёдор", "Θεοδώρα", "Søren", "",
]

type Pick = Int where 0 <= it < 16

// Making a design fit to cut may fill a pinprick or drop a crumb, but nothing that one would miss.
test "a cutout keeps its design" (pick: Pick, dials: Dials, variation: u32) {
  set_time_limit(120s)
  recipe = recipe_for(names[pick], dials: dials, variation: variation)
  (plan, flake) = (plan_for(recipe), flake_for(recipe))
  (design, cutout) = (plan.design, plan.cutout)
  expect flake.loops == trace_loops(cutout.paper, cutout.wedge)
  expect flake.bridges == cutout.bridges and flake.slits == cutout.slits

  filled = cutout.paper.without(cutout.wedge.paper()).points()
  dropped = cutout.wedge.paper().without(cutout.paper).points()
  expect filled.size <= 12
  expect dropped.size <= 12

  // All else that the design loses is its slits, and each of those crosses just one stroke or rail.
  slit_lines = cutout.slits.map(slit => (Vector.of(slit.from), Vector.of(slit.to)))
  for lost in design.wedge.paper().without(cutout.wedge.paper()).points() {
    expect slit_lines.any(((from, to)) => Vector.of(lost).distance_to_segment(from, to) <= 0.71)
  }

  expect slit_lines.all(((from, to)) => (to - from).length() < 12.0)
}

test "a crumb that goes with the scraps isn't counted as a loose piece" {
  // The window round this name leaves a speck of a twig behind. The U and the D are seated.
  flake = grown("Muhammad")
  expect flake.unbridged.loose_count() == 6 and flake.bridges.size == 6
}

test "Greek capitals have no accent, but keep their two dots" {
  shown = ["Ζωή", "Ειρήνη", "Δημήτρης", "Λύδια", "Αγλαΐα", "Zoë", "José"].map(name => grown(name))
  expect shown.map(flake => flake.lettering)
    == ["ΖΩΗ", "ΕΙΡΗΝΗ", "ΔΗΜΗΤΡΗΣ", "ΛΥΔΙΑ", "ΑΓΛΑΪΑ", "ZOË", "JOSÉ"]
  expect shown.all(flake => flake.fit == :whole)
}
