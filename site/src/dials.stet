// What the teacher chooses, and what that means in steps of the lattice.
import json { Json }
import ./bridges
import ./cutout { Tool }
import ./eyelet { Eyelet }
import ./lattice { arm_steps, per_step }
import ./wedge { Width }

// `paper_mm` is the minimum width of a bridge, and `cut_mm` is the room left between two strokes.
pub table Skill | label: Str | paper_mm: F64 | cut_mm: F64 {
  beginner      | "Beginner" | 2.5           | 2.0
  steady        | "Steady"   | 2.0           | 1.6
  nimble        | "Nimble"   | 1.5           | 1.3
  expert        | "Expert"   | 1.0           | 1.0
}

// The skills are listed from the easiest to the finest.
pub fn Skill.is_finer_than(self, other: Skill) -> Bool {
  claim result == (@paper_mm < other.paper_mm)

  Int(self) > Int(other)
}

// Each flake fits a square cut from the smaller of the two papers that are named.
pub table PaperSize | label: Str      | radius_mm: F64 {
  standard          | "A4 or Letter"  | 100.0
  large             | "A3 or Tabloid" | 135.0
}

pub fn PaperSize.mm_per_step(self) -> F64 { @radius_mm / F64(arm_steps) }

// This is kept as a dial is, but it's not in Dials, since it changes no flake.
pub table PrintAs | label: Str            | noun: Str {
  sheets          | "Fold-and-cut sheets" | "sheet"
  templates       | "Tape-on templates"   | "template"
}

pub type Laciness = Int where 0 <= it <= 10

pub data Dials {
  laciness: Laciness = 6,
  skill: Skill = :nimble,
  tool: Tool = :scissors,
  has_thread_hole: Bool = false,
  paper_size: PaperSize = :standard,
}

// Browsers already hold the paper size under this name.
pub Dials is Json { paper_size as "sheet" }

// The laciness, from 0 to 1.
pub fn Dials.lace(self) -> F64 { F64(@laciness) / 10.0 }

// How many millimeters a width comes to, once it's printed for this paper.
spec fn printed_mm(width: Int, paper_size: PaperSize) -> F64 {
  require 0 <= width <= 2000

  F64(width) * paper_size.radius_mm / F64(arm_steps * per_step)
}

pub fn Dials.min_width(self) -> Width {
  // It's the least width that's no narrower than the dial says.
  claim printed_mm(result - 1, @paper_size) < @skill.paper_mm <= printed_mm(result, @paper_size)

  steps = @skill.paper_mm / @paper_size.mm_per_step()
  (steps * F64(per_step)).ceil().to_int_clamped()
}

const thread_hole_mm = 3.0

pub fn Dials.eyelet(self) -> Eyelet {
  claim 2.99 <= printed_mm(2 * result.radius, @paper_size) <= 3.01 and result.width == @min_width()

  // No tip is further out than the rim's corner. So the hole is within 12 mm of the tip, and all
  // that the eyelet changes is within 20.
  claim result.center().side == 0
    and printed_mm((arm_steps - result.center().main) * per_step, @paper_size) <= 12.0
    and printed_mm(result.reach(), @paper_size) <= 8.0

  steps = thread_hole_mm / 2.0 / @paper_size.mm_per_step()
  Eyelet { radius: (steps * F64(per_step)).round().to_int_clamped(), width: @min_width() }
}

// The narrowest paper and the narrowest cut that a design should ask for, in steps.
pub data Pen { stroke: F64, gap: F64 }

pub fn Pen.pitch(self) -> F64 { @stroke + @gap }

// How far the spine reaches from the main fold. Only that half is there while it's being cut, so
// it's wider than the other strokes once it's opened.
pub fn Pen.half_spine(self) -> F64 { 0.8 * @stroke }

pub fn Pen.scaled(self, by: F64) -> Pen { Pen { stroke: @stroke * by, gap: @gap * by } }

pub fn Dials.pen(self) -> Pen {
  Pen { stroke: bridges.firm_strip(@min_width()), gap: @skill.cut_mm / @paper_size.mm_per_step() }
}
