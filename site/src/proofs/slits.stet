part of slits

pub proof fn one_more_slit(
  before: Wedge,
  slits: [Gap],
  width: Width,
  earlier: Wedge,
  laid: List<Gap>,
  bridged: Wedge,
  last: Gap,
  after: Wedge,
) {
  require is_slit(before, slits, width, earlier), is_bridged(earlier, laid, width, bridged)
  require is_shortest(last, bridged), is_removed(earlier, last, slit_width, after)
  claim is_slit(before, slits + [last], width, after)

  prove is_called_for(last, earlier, width)
  prove (slits + [last])[..slits.size] == slits
}

pub proof fn only_slits_are_removed(
  before: Wedge,
  slits: [Gap],
  width: Width,
  after: Wedge,
  point: Point,
  depth: Depth,
) {
  require is_slit(before, slits, width, after)
  decreases slits.size
  claim (after.depth(point) >= depth)
    == (before.depth(point) >= depth and not is_near_slit(point, depth, slits))

  if slits.last() is some(last) {
    spec done = slits[..slits.size - 1]
    prove every earlier: Wedge {
      if is_slit(before, done, width, earlier) and is_removed(earlier, last, slit_width, after) {
        (after.depth(point) >= depth)
          == (before.depth(point) >= depth and not is_near_slit(point, depth, slits))
      }
    } by {
      only_slits_are_removed(before, done, width, earlier, point, depth)
    }
  }
}
