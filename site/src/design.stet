// Composes a snowflake for a name. Nothing here has to keep the page's rules, since making a Cutout
// sees to those.
import random
import ./arm { Arm }
import ./chance { between }
import ./dials { Dials, Pen }
import ./lettering { Band, tip, usual_fan }
import ./notches
import ./ornaments { Growth, Habit }
import ./shape { Shape }
import ./spelling { Letter }
import ./vector { slope, vector }
import ./wedge { Wedge }

// `band` is where the name stands.
pub data Design { wedge: Wedge, band: Band, notch_count: Int }

// Each part has its own stream of chance, so turning a dial changes a flake without replacing it.
// `nudge` moves the name outward by so many steps. A substitute stands in for a design that looked
// like another child's.
pub fn Design.of(
  letters: [Letter],
  dials: Dials,
  seed: u64,
  nudge: F64 = 0.0,
  may_frame: Bool = true,
  is_substitute: Bool = false,
) -> Design {
  var (arm_rng, growth_rng, notch_rng) =
    (random.stream(seed, 0), random.stream(seed, 1), random.stream(seed, 2))
  band = choose_band(letters, dials.pen(), is_substitute, edit arm_rng).moved(nudge)
  (arm, habit) = choose_arm(band, dials, may_frame and not letters.is_empty(), edit arm_rng)
  growth = Growth { arm, spacing: dials.pen().gap + 2.0 + 8.0 * (1.0 - dials.lace()) }

  var wedge = Wedge()
  for shape in arm.shapes() + growth.shapes(habit, edit growth_rng) { wedge.add(shape) }
  wedge.cut(arm.window())
  wedge.cut(beyond_tip())
  notch_count = notches.cut_notches(edit wedge, dials, arm.web, edit notch_rng)
  for stroke in arm.band.strokes() + arm.band.roots() { wedge.add(stroke) }
  Design { wedge, band: arm.band, notch_count }
}

// A name that fills its arm has little to vary but the height of its letters, so a substitute's
// range further.
fn choose_band(letters: [Letter], pen: Pen, is_substitute: Bool, edit rng: random.Rng) -> Band {
  rise = between(edit rng, 1.0, if is_substitute { 14.0 } else { 6.0 })
  taper = between(edit rng, 0.02, 0.16)
  fan = if is_substitute { between(edit rng, 0.0, 2.0 * usual_fan) } else { usual_fan }
  Band.of(letters, pen, rise, taper, fan: fan)
}

// A design that's less lacy is more likely to have a frame.
fn choose_arm(band: Band, dials: Dials, may_frame: Bool, edit rng: random.Rng) -> (Arm, Habit) {
  bare = Arm { band, web: dials.pen().stroke + 3.0 * (1.0 - dials.lace()), is_framed: false }
  is_plain = dials.lace() < between(edit rng, 0.15, 0.55)
  can_frame = may_frame and bare.has_room_for_frame()
  habit = ornaments.choose_habit(edit rng, can_frame)
  (Arm { ..bare, is_framed: can_frame and (is_plain or habit.needs_frame) }, habit)
}

// All that's outside the hexagon through the arm's tip.
fn beyond_tip() -> Shape {
  (low, high) = (-tip, tip)
  :polygon([
    vector(tip - low * slope, low),
    vector(tip - high * slope, high),
    vector(2.0 * tip, high),
    vector(2.0 * tip, low),
  ])
}
