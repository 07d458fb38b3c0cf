// The pipe's cross section, and the weight, stiffness and strength that follow from it.
import math { pi }

type Thousandths = Decimal(3)
pub type PoundsPerFoot = Decimal(3)

// The weight is in pounds per foot, for a wall that's an inch thick and an inch across its middle.
// The yield stresses are those of A53 grade A and 6063-T6, the weaker of the usual pipe grades.
pub table Material | weight: PoundsPerFoot | modulus_psi: F64 | yield_psi: Int {
  steel            | 10.69                 | 29e6             | 30_000
  aluminum         | 3.69                  | 10e6             | 25_000
}

pub type Inches = Thousandths where 0 < it <= 100

// A round tube. If the wall is half of the diameter, it's a solid bar.
pub data Section { diameter: Inches, wall: Inches, material: Material }
  where 2 * wall.units <= diameter.units

// The outside diameter and the wall of each standard pipe.
table standard_pipe(size: Str, schedule: Str) -> (Inches, Inches)? {
  "1"     | "sch40" => (1.315, 0.133)
  "1"     | "sch80" => (1.315, 0.179)
  "1-1/4" | "sch40" => (1.660, 0.140)
  "1-1/4" | "sch80" => (1.660, 0.191)
  "1-1/2" | "sch40" => (1.900, 0.145)
  "1-1/2" | "sch80" => (1.900, 0.200)
  "2"     | "sch40" => (2.375, 0.154)
  "2"     | "sch80" => (2.375, 0.218)
  _       | _       => none
}

// Reads "1-1/2 sch40 steel", or a diameter and a wall, as in "2 x 0.125 aluminum".
pub fn read(text: Str) -> Section? {
  words = text.words().list()
  (diameter, wall) = match words {
    [size, schedule, _] => try standard_pipe(size.trim_suffix("\""), schedule)
    [across, "x", thick, _] => (try read_inches(across), try read_inches(thick))
    else => return none
  }

  material = try Material.from_name(try words.last())
  if 2 * wall.units > diameter.units { return none }
  Section { diameter, wall, material }
}

fn read_inches(text: Str) -> Inches? { Inches.of(try Thousandths.read(text.trim_suffix("\""))) }

// This is rounded up, so no pipe is weightless.
pub fn Section.pounds_per_foot(self) -> PoundsPerFoot {
  spec exact = @material.weight.units * (@diameter.units - @wall.units) * @wall.units
  claim result > 0 and 0 <= 1_000_000 * result.units - exact < 1_000_000

  billionths = @material.weight.units * (@diameter.units - @wall.units) * @wall.units
  PoundsPerFoot.units(billionths.ceil_div(1_000_000))
}

// The bending stiffness EI, in pound square inches.
pub fn Section.stiffness(self) -> F64 { @material.modulus_psi * @second_moment() }

// The stress at the pipe's surface, in psi, under a bending moment in inch-pounds.
pub fn Section.stress(self, moment: F64) -> F64 {
  moment.abs() * to_float(@diameter) / 2 / @second_moment()
}

fn Section.second_moment(self) -> F64 {
  outside = to_float(@diameter)
  inside = outside - 2 * to_float(@wall)
  pi / 64 * (outside.powi(4) - inside.powi(4))
}

fn to_float(length: Inches) -> F64 { F64(length.units) / 1000 }
