// Cubic splines through whole-numbered points, worked out exactly.
part proofs/splines

import big { Integer }

pub data Knot { x: Int, y: i128 }

// The second derivative at each knot is its numerator over the shared denominator. Every numerator
// is a multiple of every gap between neighboring knots.
pub data Spline { knots: List<Knot>, numerators: List<Integer>, denominator: Integer }
  where denominator.sign() > 0

pub spec fn Spline.gap(self, span: Int) -> Int { @knots[span + 1].x - @knots[span].x }
pub spec fn Spline.rise(self, span: Int) -> Int { @knots[span + 1].y - @knots[span].y }

// The cubics on either side of an inner knot have the same slope there.
pub spec fn Spline.has_no_kink(self, i: Int) -> Bool {
  if not (0 < i < @knots.size - 1 and @numerators.size == @knots.size) { return false }
  (a, b) = (@gap(i - 1), @gap(i))
  bend = a * @numerators[i - 1].value()
    + 2 * (a + b) * @numerators[i].value()
    + b * @numerators[i + 1].value()
  bend * a * b == 6 * @denominator.value() * (@rise(i) * a - @rise(i - 1) * b)
}

// Returns the spline whose second derivative is 0 at the first knot and `at_last` at the last.
//
// With gaps a and b on either side of an inner knot, the second derivatives g there and at its
// neighbors satisfy a g[i - 1] + 2 (a + b) g[i] + b g[i + 1] = 6 (slope after - slope before).
pub fn through(take knots: List<Knot>, at_last: i128) -> Spline {
  require knots.size >= 2, every i in 1..knots.size { knots[i - 1].x < knots[i].x }
  claim result.knots == knots and result.numerators.size == knots.size
  claim result.numerators[0].value() == 0
  claim result.numerators[knots.size - 1].value() == at_last * result.denominator.value()
  claim every i in 1..knots.size - 1 { result.has_no_kink(i) }

  // The first span's slope is a whole number over the denominator.
  claim result.denominator.value() * result.rise(0) % result.gap(0) == 0

  // Everything is multiplied by `scale`, which makes the slopes whole.
  gaps = List.filled_by(knots.size - 1, i => knots[i + 1].x - knots[i].x)
  scale = least_common_multiple(gaps)
  slopes = List.filled_by(
    gaps.size,
    i => divide_exactly(scale, gaps[i]).mul(Integer.from_i128(knots[i + 1].y - knots[i].y)),
  )

  prove every i in 0..gaps.size {
    slopes[i].value() * gaps[i] == scale.value() * (knots[i + 1].y - knots[i].y)
  }

  // Going right, eliminate all but two unknowns, to leave own g[i] + next g[i + 1] = right.
  var own = Integer.from_int(1), next = Integer.from_int(0), right = Integer.from_int(0)
  for i in 1..gaps.size {
    invariant row(gaps, slopes, i - 1)
      == Row { own: own.value(), next: next.value(), right: right.value() }

    (before, after) = (gaps[i - 1], gaps[i])
    right = kink(slopes, i).mul(own).sub(right.mul_int(before))
    eliminated = next.mul_int(before)
    next = own.mul_int(after)
    own = own.mul_int(2 * (before + after)).sub(eliminated)
  }

  // That gives the last two. Going left, each equation then gives one more. That would be unstable
  // in floats, but here it saves multiplying long numbers by each other.
  last = scale.mul(Integer.from_i128(at_last))
  unit = own.mul(scale)
  var numerators = List.filled(knots.size, Integer.from_int(0))
  numerators[gaps.size] = last.mul(unit)
  numerators[gaps.size - 1] = right.sub(next.mul(last)).mul(scale)
  for i in reverse 1..gaps.size {
    invariant numerators.size == knots.size
    invariant numerators[gaps.size].value() == last.value() * unit.value()
    invariant row(gaps, slopes, i - 1)
      .holds(numerators[i - 1].value(), numerators[i].value(), unit.value())
    invariant every done in i..gaps.size { solves(gaps, slopes, numerators, unit.value(), done) }

    (before, after) = (gaps[i - 1], gaps[i])
    known = numerators[i].mul_int(2 * (before + after)).add(numerators[i + 1].mul_int(after))
    numerators[i - 1] = divide_exactly(kink(slopes, i).mul(unit).sub(known), before)
    proof undo_elimination(gaps, slopes, numerators, unit.value(), i)
  }

  spline = Spline { knots, numerators, denominator: unit.mul(scale) }
  prove every i in 1..gaps.size { spline.has_no_kink(i) } by {
    unscale(spline, gaps, slopes, unit.value(), scale.value(), i)
  }

  prove spline.denominator.value() * spline.rise(0)
    == unit.value() * slopes[0].value() * spline.gap(0)
  spline
}

// The right side of an inner knot's equation.
fn kink(slopes: [Integer], knot: Int) -> Integer { slopes[knot].sub(slopes[knot - 1]).mul_int(6) }

// The numerator of the third derivative, which is constant from knot `span` to the next.
pub fn Spline.third_derivative(self, span: Int) -> Integer {
  claim result.value() * @gap(span) == @numerators[span + 1].value() - @numerators[span].value()

  divide_exactly(@numerators[span + 1].sub(@numerators[span]), @knots[span + 1].x - @knots[span].x)
}

fn least_common_multiple(numbers: [Int]) -> Integer {
  var multiple = Integer.from_int(1)
  for number in numbers {
    division = multiple.div_rem_floor(Integer.from_int(number)) else panic("a gap isn't 0")
    remainder = division.remainder.to_int() else panic("a remainder is less than its divisor")
    multiple = multiple.mul_int(number / number.gcd(remainder))
  }

  multiple
}

fn divide_exactly(number: Integer, divisor: Int) -> Integer {
  claim result.value() * divisor == number.value()

  division = number.div_rem_floor(Integer.from_int(divisor)) else panic("a gap isn't 0")
  if not division.remainder.is_zero() { panic("the denominator makes every quotient whole") }
  division.quotient
}
