// Feet and inches as they're written on a plot, such as 12'-6 1/2", and the whole sixteenths of an
// inch that they stand for.

pub const per_inch = 16
pub const per_foot = 12 * per_inch

// A distance in sixteenths of an inch. It's negative to the left of the pipe's left end.
pub type Sixteenths = Int where -(1 << 40) <= it <= 1 << 40

// The numbers in a mark, before they're converted.
data Mark { is_negative: Bool, feet: u32, inches: u32, fraction: Fraction }
data Fraction { numerator: u32, denominator: u32 } where numerator < denominator

const no_fraction = Fraction { numerator: 0, denominator: 1 }

pub table Problem    | message: Str {
  not_a_mark         | `isn't feet and inches, such as 12'-6 1/2"`
  too_many_inches    | "has 12 or more inches after its feet"
  improper_fraction  | "has a fraction that isn't less than an inch"
  between_sixteenths | "isn't a whole number of sixteenths of an inch"
}

// What a mark measures in inches, multiplied by its denominator to make it whole.
spec fn Mark.scaled_inches(self) -> Int {
  size = (Int(@feet) * 12 + @inches) * @fraction.denominator + @fraction.numerator
  if @is_negative { -size } else { size }
}

// Returns none if the mark falls between two sixteenths.
fn Mark.sixteenths(self) -> Sixteenths? {
  claim if result is some(value) { value * @fraction.denominator == 16 * @scaled_inches() }
  claim (result is none) == (16 * Int(@fraction.numerator) % @fraction.denominator != 0)

  scaled = Int(@fraction.numerator) * per_inch
  if scaled % @fraction.denominator != 0 { return none }
  size = Int(@feet) * per_foot + Int(@inches) * per_inch + scaled / @fraction.denominator
  if @is_negative { -size } else { size }
}

// The usual way to write a distance: under 12 inches, and a fraction in its lowest terms.
fn Mark.of(distance: Sixteenths) -> Mark {
  require distance.abs() < per_foot << 32
  claim result.sixteenths() == distance
  claim result.inches < 12

  size = distance.abs()
  rest = size % per_inch
  common = [16, 8, 4, 2].first_where(factor => rest % factor == 0) else 1
  Mark {
    is_negative: distance < 0,
    feet: u32(size / per_foot),
    inches: u32(size % per_foot / per_inch),
    fraction: Fraction { numerator: u32(rest / common), denominator: u32(per_inch / common) },
  }
}

pub fn write(distance: Sixteenths) -> Text {
  Mark { is_negative, feet, inches, fraction } = Mark.of(distance)
  sign = if is_negative { "-" } else { "" }
  if fraction.numerator == 0 { return "{sign}{feet}'-{inches}\"" }
  "{sign}{feet}'-{inches} {fraction.numerator}/{fraction.denominator}\""
}

pub fn read(text: Str) -> Sixteenths {
  read_mark(with_plain_quotes(text)).sixteenths() else fail Problem.between_sixteenths
}

// Text that's pasted from a drawing or a word processor has primes or curly quotes.
fn with_plain_quotes(text: Str) -> Text {
  text.replace("′", "'").replace("’", "'").replace("\u{2033}", "\"").replace("”", "\"")
}

fn read_mark(text: Str) -> Mark {
  is_negative = text.starts_with("-")
  (before, after_feet) = text.trim_prefix("-").cut('\'')
  rest = after_feet else {
    (inches, fraction) = read_inches(before)
    return Mark { is_negative, feet: 0, inches, fraction }
  }

  feet = read_number(before)
  if rest.is_empty() {
    return Mark { is_negative, feet, inches: 0, fraction: no_fraction }
  }

  (inches, fraction) = read_inches(rest.trim().trim_prefix("-").trim())
  if inches >= 12 { fail Problem.too_many_inches }
  Mark { is_negative, feet, inches, fraction }
}

// Reads 6", 6 1/2", 6-1/2" or 1/2".
fn read_inches(text: Str) -> (u32, Fraction) {
  digits = text.strip_suffix("\"") else fail Problem.not_a_mark
  if not digits.has('/') { return (read_number(digits), no_fraction) }

  (whole, fraction) = digits.cut(if digits.has('-') { '-' } else { ' ' })
  if fraction is some(written) {
    (read_number(whole), read_fraction(written.trim()))
  } else {
    (0, read_fraction(digits))
  }
}

fn read_fraction(text: Str) -> Fraction {
  (above, some(below)) = text.cut('/') else fail Problem.not_a_mark
  numerator = read_number(above)
  denominator = read_number(below)

  // This catches 61/2", which is 6 1/2" with its space left out.
  if numerator >= denominator { fail Problem.improper_fraction }
  Fraction { numerator, denominator }
}

fn read_number(digits: Str) -> u32 {
  number = digits.parse_digits(10) else fail Problem.not_a_mark
  u32.of(number) else fail Problem.not_a_mark
}
