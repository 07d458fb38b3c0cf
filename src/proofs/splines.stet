// Why `through` solves the spline's equations.
part of splines

// What's left of the first `i` equations after elimination: own g[i] + next g[i + 1] = right.
spec data Row { own: Int, next: Int, right: Int }

spec fn row(gaps: [Int], slopes: [Integer], i: Int) -> Row {
  if i <= 0 or i >= gaps.size or i >= slopes.size { return Row { own: 1, next: 0, right: 0 } }
  above = row(gaps, slopes, i - 1)
  Row {
    own: above.own * 2 * (gaps[i - 1] + gaps[i]) - above.next * gaps[i - 1],
    next: above.own * gaps[i],
    right: 6 * (slopes[i].value() - slopes[i - 1].value()) * above.own - above.right * gaps[i - 1],
  }
}

spec fn Row.holds(self, here: Int, after: Int, unit: Int) -> Bool {
  @own * here + @next * after == @right * unit
}

// An inner knot's equation, as `through` scales it.
spec fn solves(gaps: [Int], slopes: [Integer], g: [Integer], unit: Int, i: Int) -> Bool {
  0 < i < gaps.size
    and gaps.size == slopes.size == g.size - 1
    and gaps[i - 1] * g[i - 1].value()
        + 2 * (gaps[i - 1] + gaps[i]) * g[i].value()
        + gaps[i] * g[i + 1].value()
      == 6 * (slopes[i].value() - slopes[i - 1].value()) * unit
}

// A row and its knot's equation give back the row above. The first row says that g[0] is 0.
proof fn undo_elimination(gaps: [Int], slopes: [Integer], g: [Integer], unit: Int, i: Int) {
  require solves(gaps, slopes, g, unit, i), gaps[i - 1] > 0
  require row(gaps, slopes, i).holds(g[i].value(), g[i + 1].value(), unit)
  claim row(gaps, slopes, i - 1).holds(g[i - 1].value(), g[i].value(), unit)

  above = row(gaps, slopes, i - 1)
  prove gaps[i - 1]
      * (above.own * g[i - 1].value() + above.next * g[i].value() - above.right * unit)
    == 0
}

proof fn unscale(spline: Spline, gaps: [Int], slopes: [Integer], unit: Int, scale: Int, i: Int) {
  require solves(gaps, slopes, spline.numerators, unit, i),
    spline.knots.size == spline.numerators.size
  require spline.denominator.value() == unit * scale
  require gaps[i - 1] == spline.gap(i - 1), gaps[i] == spline.gap(i)
  require slopes[i - 1].value() * gaps[i - 1] == scale * spline.rise(i - 1)
  require slopes[i].value() * gaps[i] == scale * spline.rise(i)
  claim spline.has_no_kink(i)
}
