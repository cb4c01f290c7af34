part of eyelet

pub proof fn whole_eyelet_opens_into_six(eyelet: Eyelet, paper: Region) {
  require eyelet.is_whole_in(paper)
  claim eyelet.is_on_every_arm(paper) and eyelet.keeps_a_thread(paper)

  every_arm_is_like_the_wedge(eyelet, paper)
  ring_keeps_a_thread(eyelet, paper)
}

proof fn every_arm_is_like_the_wedge(eyelet: Eyelet, paper: Region) {
  require eyelet.is_whole_in(paper)
  claim eyelet.is_on_every_arm(paper)

  prove every arm: Arm {
    every point: Point {
      if eyelet.is_near(arm, point, eyelet.radius + eyelet.width) {
        has_when_opened(paper, point) != eyelet.is_near(arm, point, eyelet.radius)
      }
    }
  } by {
    arm_is_like_the_wedge(eyelet, paper, arm, point)
  }
}

// A point near an arm's eyelet is a copy of one in the wedge, which is as near the eyelet there.
proof fn arm_is_like_the_wedge(eyelet: Eyelet, paper: Region, arm: Arm, point: Point) {
  require eyelet.is_whole_in(paper), eyelet.is_near(arm, point, eyelet.radius + eyelet.width)
  claim has_when_opened(paper, point) != eyelet.is_near(arm, point, eyelet.radius)

  spec (center, middle) = (eyelet.center(), turned(eyelet.center(), arm))
  spec squared = squared_size(point.main - middle.main, point.side - middle.side)
  offset_is_small(point.main - middle.main, point.side - middle.side)
  spec back = turned(point, (6 - arm) % 6)
  spec folded = if back.side < 0 { mirrored(back) } else { back }
  turning_keeps_distance(center, arm, point)
  prove squared_size(folded.main - center.main, folded.side) == squared
  offset_is_small(folded.main - center.main, folded.side)
  ring_is_inside_rim(folded.main - center.main, folded.side, eyelet.radius + eyelet.width)
  copy_is_like_the_wedge(paper, arm, point, folded)
  prove squared_distance(folded, center) == squared
  prove eyelet.is_met_at(folded, paper)
}

proof fn turning_keeps_distance(center: Point, arm: Arm, point: Point) {
  spec (back, middle) = (turned(point, (6 - arm) % 6), turned(center, arm))

  require center.is_in_wedge(), -1000 <= point.main <= 1000, -1000 <= point.side <= 1000

  claim squared_size(back.main - center.main, back.side - center.side)
    == squared_size(point.main - middle.main, point.side - middle.side)
}

proof fn copy_is_like_the_wedge(paper: Region, arm: Arm, point: Point, folded: Point) {
  require folded.is_in_wedge()
  require point == turned(folded, arm) or point == turned(mirrored(folded), arm)
  claim has_when_opened(paper, point) == paper.has(folded)

  prove any layer: Layer { layer.place(folded) == point }
}

proof fn offset_is_small(main: Int, side: Int) {
  require squared_size(main, side) <= 144
  claim -24 <= main <= 24 and -14 <= side <= 14
}

// The rim is where `main + 2 * side` reaches the arm's length.
proof fn ring_is_inside_rim(main: Int, side: Int, radius: Int) {
  require 10000 * squared_size(main, side) <= radius * radius, radius >= 0
  claim 100_000 * (main + 2 * side) <= 1155 * radius

  // 1.155 is just over the root of 4 / 3.
  spec outward = main + 2 * side
  prove 3 * outward * outward <= 4 * squared_size(main, side)
}

proof fn ring_keeps_a_thread(eyelet: Eyelet, paper: Region) {
  require eyelet.is_on_every_arm(paper)
  claim eyelet.keeps_a_thread(paper)

  prove every arm: Arm {
    every point: Point {
      every next: Point {
        if eyelet.is_near(arm, point, eyelet.radius) and are_neighbors(point, next) {
          eyelet.is_near(arm, next, eyelet.radius) or has_when_opened(paper, next)
        }
      }
    }
  } by {
    one_step_stays_in_ring(eyelet, arm, point, next)
  }
}

proof fn one_step_stays_in_ring(eyelet: Eyelet, arm: Arm, point: Point, next: Point) {
  require eyelet.is_near(arm, point, eyelet.radius), are_neighbors(point, next)
  claim eyelet.is_near(arm, next, eyelet.radius + eyelet.width)

  spec middle = turned(eyelet.center(), arm)
  spec (main, side) = (point.main - middle.main, point.side - middle.side)
  spec (by_main, by_side) = (next.main - point.main, next.side - point.side)
  spec along = squared_size(main + by_main, side + by_side) - squared_size(main, side) - 1
  cosine_is_at_most_one(main, side, by_main, by_side)
  sides_add_up(squared_size(main, side), along, eyelet.radius, eyelet.width)
}

// By the law of cosines, `along` is twice the distance, times how far the step goes outward.
proof fn cosine_is_at_most_one(main: Int, side: Int, by_main: Int, by_side: Int) {
  spec along = squared_size(main + by_main, side + by_side) - squared_size(main, side) - 1

  require squared_size(by_main, by_side) == 1

  claim along * along <= 4 * squared_size(main, side)

  spec across = main * by_side - side * by_main
  prove along * along + 3 * across * across
    == 4 * squared_size(main, side) * squared_size(by_main, by_side)
}

proof fn sides_add_up(squared: Int, along: Int, radius: Int, width: Int) {
  require along * along <= 4 * squared,
    10000 * squared <= radius * radius,
    radius >= 0,
    width >= 100
  claim 10000 * (squared + along + 1) <= (radius + width) * (radius + width)

  prove 100 * along <= 2 * radius
}
