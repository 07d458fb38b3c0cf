type Gap = Int where 1 <= it <= 200_000

fn whole(number: i128) -> Integer { Integer.from_i128(number) }

test "a cubic is its own spline" {
  knots = [0, 3, 4, 11, 20].map(x => Knot { x, y: x * x * x })
  spline = through(knots, 120)
  expect spline.numerators == knots.map(knot => spline.denominator.mul_int(6 * knot.x))
  expect spline.third_derivative(each(0..4)) == spline.denominator.mul_int(6)
}

test "the answer satisfies every equation exactly" (
  first: (Gap, Int),
  more: List<(Gap, Int)>,
  at_last: Int,
) {
  var knots: List<Knot> = [Knot { x: 0, y: 0 }]
  for (gap, y) in [first] + more { knots.push(Knot { x: knots[knots.size - 1].x + gap, y }) }

  Spline { numerators, denominator, .. } = through(knots, at_last)
  expect numerators[0].is_zero() and numerators[knots.size - 1] == denominator.mul_int(at_last)
  for i in 1..knots.size - 1 {
    (a, b) = (knots[i].x - knots[i - 1].x, knots[i + 1].x - knots[i].x)
    left = numerators[i - 1].mul_int(a)
      .add(numerators[i].mul_int(2 * (a + b)))
      .add(numerators[i + 1].mul_int(b))
    right = 6 * ((knots[i + 1].y - knots[i].y) * a - (knots[i].y - knots[i - 1].y) * b)
    expect left.mul_int(a * b) == denominator.mul(whole(right))
  }
}
