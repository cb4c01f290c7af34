import ./dials { Dials }
import ./measuring { Hatching }
import ./specimens { grown }
import ./vector { vector }

fn box(left: F64, right: F64, bottom: F64 = 10.0, top: F64 = 30.0) -> Loop {
  [vector(left, bottom), vector(right, bottom), vector(right, top), vector(left, top)]
}

fn percent(a: [Loop], b: [Loop]) -> F64 { 100.0 * Silhouette.of(a).difference(Silhouette.of(b)) }

test "the difference is the paper that only one has, as a share of the paper that either has" {
  expect percent([box(100.0, 140.0)], [box(100.0, 140.0)]) == 0.0
  expect percent([box(100.0, 140.0)], [box(150.0, 160.0)]) == 100.0
  expect percent([box(100.0, 140.0)], [box(110.0, 150.0)]).is_near(40.0, 0.1)

  hole = box(110.0, 120.0, bottom: 15.0, top: 25.0).reversed()
  expect percent([box(100.0, 140.0)], [box(100.0, 140.0), hole]).is_near(12.5, 0.1)
}

test "paper at the center and along the folds is counted" {
  [small, large] = [50.0, 100.0].map(
    x => [vector(0.0, 0.0), vector(x, 0.0), vector(x, x * slope)].list()
  ) else panic("there are two")
  expect percent([small], [large]).is_near(75.0, 0.01)
}

test "two flakes' difference is what a ruler gives" (dials: Dials, variations: [u32; 2]) {
  set_time_limit(240s)
  [a, b] = variations.map(variation => grown("Bob", dials: dials, variation: variation).loops)
    else panic("there are two")

  expect percent(a, b).is_near(Hatching.of(a).percent_from(Hatching.of(b)), 0.1)
}
