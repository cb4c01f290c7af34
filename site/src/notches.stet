// Packs decorative notches into the paper, the largest first.
import random { Rng }
import ./dials { Dials }
import ./lattice { Point, arm_steps, per_step }
import ./shape { Shape }
import ./vector { Vector, main_fold, side_fold }
import ./wedge { Wedge }

// Each is named for what it looks like once the paper is opened.
type Motif = petal | diamond | drop | chevron | dart | hexagon | star | heart

// A motif's corners on one side of its fold, as how far along that they are and how far from it.
table half_of(motif: Motif) -> List<(F64, F64)> {
  :petal   => [(-1.0, 0.0), (0.45, 0.42), (1.0, 0.0)]
  :diamond => [(-1.0, 0.0), (0.0, 0.58), (1.0, 0.0)]
  :drop    => [(-1.0, 0.0), (0.4, 0.42), (0.7, 0.4), (0.92, 0.22), (1.0, 0.0)]
  :chevron => [(-0.7, 0.0), (0.0, 0.9), (0.55, 0.9), (0.0, 0.0)]
  :dart    => [(-0.8, 0.0), (0.7, 0.8), (0.2, 0.0)]
  :hexagon => [(-0.8, 0.0), (-0.4, 0.7), (0.4, 0.7), (0.8, 0.0)]
  :star    => [(-1.0, 0.0), (-0.28, 0.26), (0.0, 0.85), (0.28, 0.26), (1.0, 0.0)]
  :heart   => [(-0.9, 0.0), (0.25, 0.7), (0.6, 0.62), (0.75, 0.35), (0.45, 0.0)]
}

// A place where a notch might go, on a line out from the center.
data Spot { motif: Motif, ray: Vector, distance: F64 }

// The point of the folded paper is too thick to cut this close to.
const solid_center = 7.0

// Returns how many notches it cut. Each leaves at least `web` of paper on all sides.
pub fn cut_notches(edit wedge: Wedge, dials: Dials, web: F64, edit rng: Rng) -> Int {
  spots = list_spots(dials, edit rng)
  wanted = 2 + dials.laciness
  var count = 0, size = 11.0 + 4.0 * dials.lace()
  while size > 2.0 + 1.2 * dials.pen().gap {
    for spot in spots {
      if count == wanted { return count }
      if spot.has_room(wedge, size, web) {
        wedge.cut(spot.notch(size))
        count += 1
      }
    }

    size *= 0.85
  }

  count
}

// Scissors can only cut in from a fold, but a knife can also start halfway between the two.
fn list_spots(dials: Dials, edit rng: Rng) -> List<Spot> {
  motifs = rng.sample(Motif.all, 2) + [Motif.petal]
  var spots = spots_along(main_fold, motifs) + spots_along(side_fold, motifs)
  rng.shuffle(edit spots)
  if dials.tool == :knife {
    spots.append(spots_along((main_fold + side_fold).unit(), motifs))
  }

  spots
}

fn spots_along(ray: Vector, motifs: [Motif]) -> List<Spot> {
  List.filled_by(arm_steps / 3, i => Spot {
    motif: motifs[i % motifs.size],
    ray,
    distance: 3.0 * F64(i),
  })
}

fn Spot.notch(self, size: F64) -> Shape { :polygon(@corners(size)) }

fn Spot.corners(self, size: F64) -> List<Vector> {
  half = half_of(@motif)
  other_half = half[1..half.size - 1].reversed().map(((along, across)) => (along, -across))
  (middle, left) = (@ray * @distance, @ray.turned_left())
  (half + other_half).map(((along, across)) => middle + (@ray * along + left * across) * size)
}

// A notch that comes close to another fold comes close to its own mirror image.
fn Spot.clears_other_folds(self, size: F64, web: F64) -> Bool {
  @corners(size).all(corner => {
    (@ray == main_fold or corner.y > web / 2.0)
      and (@ray == side_fold or -corner.dot(side_fold.turned_left()) > web / 2.0)
  })
}

fn Spot.has_room(self, wedge: Wedge, size: F64, web: F64) -> Bool {
  if @distance - size < solid_center or @distance + size + web > F64(arm_steps) { return false }

  // Most spots are in the open air, which is quick to see from their middles.
  if wedge.depth((@ray * @distance).nearest_point()) <= 0 { return false }
  if not @clears_other_folds(size, web) { return false }
  notch = @notch(size)
  notch.points_near(web).all(point => is_clear_of(notch, wedge, point, web))
}

// The tip of a cut may lie between two points, so this looks at those just beside a cut too.
fn is_clear_of(notch: Shape, wedge: Wedge, point: Point, web: F64) -> Bool {
  to_cut = F64(wedge.depth(point)) / F64(per_step)
  to_cut > 1.0 or max(to_cut, 0.0) - notch.depth_at(Vector.of(point)) > web
}
