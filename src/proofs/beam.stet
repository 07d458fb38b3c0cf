// Why the spline through the droop gives the pose that src/statics.stet describes.
part of beam

// Each of `steps` is the jump in the spline's third derivative at a knot, as far as they go.
spec fn are_steps(spline: Spline, steps: [Pull]) -> Bool {
  steps.size <= spline.knots.size
    and spline.numerators.size == spline.knots.size
    and (every k, step in steps { step.at == spline.knots[k].x })
    and every k in 0..min(steps.size, spline.knots.size - 1) {
      total(steps[..k + 1]) * spline.gap(k)
        == spline.numerators[k + 1].value() - spline.numerators[k].value()
    }
}

// What `splines.through` gives, with a step for every knot.
spec fn is_solved(spline: Spline, steps: [Pull]) -> Bool {
  opaque
  2 <= steps.size
    and steps.size == spline.knots.size
    and are_steps(spline, steps)
    and spline.numerators[0].value() == 0
    and (every j in 0..steps.size {
      every i in 0..j { spline.knots[i].x < spline.knots[j].x }
    })
    and (every k in 1..steps.size - 1 { spline.has_no_kink(k) })
    and spline.denominator.value() * spline.rise(0) % spline.gap(0) == 0
}

// The second derivative at a knot is the moment of the steps to its left.
proof fn moment_at_knot(spline: Spline, steps: [Pull], k: Int) {
  require is_solved(spline, steps), 0 <= k < steps.size
  claim total(steps[..k + 1]) * steps[k].at - moment(steps[..k + 1]) == spline.numerators[k].value()

  prove steps[..k + 1] == steps[..k] + [steps[k]]

  if k > 0 { moment_at_knot(spline, steps, k - 1) }
}

// One span's cubic, times 6, the denominator and the span's gap.
spec fn piece(spline: Spline, span: Int, x: Int) -> Int {
  if not (0 <= span < spline.knots.size - 1 and span < spline.numerators.size - 1) { return 0 }
  (left, right) = (spline.knots[span], spline.knots[span + 1])
  cubic(
    x - left.x,
    right.x - left.x,
    6 * spline.denominator.value() * left.y,
    6 * spline.denominator.value() * right.y,
    spline.numerators[span].value(),
    spline.numerators[span + 1].value(),
  )
}

// A cubic, times `gap`, from its values and a sixth of its second derivatives at 0 and at `gap`.
spec fn cubic(x: Int, gap: Int, y0: Int, y1: Int, g0: Int, g1: Int) -> Int {
  y0 * (gap - x) + y1 * x - (g0 * (2 * gap - x) + g1 * (gap + x)) * x * (gap - x)
}

// The straight line that the spline follows to the left of its first knot, scaled as a piece is.
spec fn ramp_slope(spline: Spline, steps: [Pull]) -> Int {
  if spline.knots.size < 2 or steps.size == 0 or spline.gap(0) == 0 { return 0 }
  6 * (spline.denominator.value() * spline.rise(0) / spline.gap(0))
    - steps[0].tension * spline.gap(0) * spline.gap(0)
}

spec fn ramp(spline: Spline, steps: [Pull], x: Int) -> Int {
  first = spline.knots.first() else return 0
  6 * spline.denominator.value() * first.y + ramp_slope(spline, steps) * (x - first.x)
}

proof fn first_piece(spline: Spline, steps: [Pull], x: Int) {
  require is_solved(spline, steps)
  claim piece(spline, 0, x)
    == spline.gap(0) * (ramp(spline, steps, x) + steps[0].tension * cube(x - steps[0].at))

  prove spline.numerators[1].value() == steps[0].tension * spline.gap(0)

  quotient = spline.denominator.value() * spline.rise(0) / spline.gap(0)
  prove quotient * spline.gap(0) == spline.denominator.value() * spline.rise(0)
}

spec fn cube(x: Int) -> Int { x * x * x }

// With no kink between them, two neighboring cubics differ only in their third derivative.
proof fn next_piece(spline: Spline, steps: [Pull], k: Int, x: Int, before: Int) {
  require is_solved(spline, steps), 0 < k < steps.size - 1
  require piece(spline, k - 1, x) == spline.gap(k - 1) * before
  claim piece(spline, k, x) == spline.gap(k) * (before + steps[k].tension * cube(x - steps[k].at))

  prove spline.has_no_kink(k)

  unit = 6 * spline.denominator.value()
  cubics_join(
    x - steps[k].at,
    spline.gap(k - 1),
    spline.gap(k),
    [unit * spline.knots[k - 1].y, unit * spline.knots[k].y, unit * spline.knots[k + 1].y],
    [
      spline.numerators[k - 1].value(),
      spline.numerators[k].value(),
      spline.numerators[k + 1].value(),
    ],
    total(steps[..k]),
    steps[k].tension,
    before,
  )
}

proof fn cubics_join(
  x: Int,
  a: Int,
  b: Int,
  y: [Int],
  g: [Int],
  third: Int,
  step: Int,
  before: Int,
) {
  require a > 0, y.size == 3, g.size == 3
  require g[0] == g[1] - third * a, g[2] == g[1] + (third + step) * b
  require (a * g[0] + 2 * (a + b) * g[1] + b * g[2]) * a * b
    == (y[2] - y[1]) * a - (y[1] - y[0]) * b
  require cubic(x + a, a, y[0], y[1], g[0], g[1]) == a * before
  claim cubic(x, b, y[1], y[2], g[1], g[2]) == b * (before + step * cube(x))
}

// So from its own knot on, a piece is the ramp plus the upward bend of the steps so far.
proof fn piece_is_ramp_and_bend(spline: Spline, steps: [Pull], k: Int, x: Int) {
  require is_solved(spline, steps), 0 <= k < steps.size - 1, x >= steps[k].at
  claim piece(spline, k, x)
    == spline.gap(k) * (ramp(spline, steps, x) + upward_bend(steps[..k + 1], x))

  prove upward_bend(steps[..k + 1], x)
    == upward_bend(steps[..k], x) + steps[k].tension * cube(x - steps[k].at)

  if k == 0 {
    first_piece(spline, steps, x)
  } else {
    piece_is_ramp_and_bend(spline, steps, k - 1, x)
    next_piece(spline, steps, k, x, ramp(spline, steps, x) + upward_bend(steps[..k], x))
  }
}

proof fn piece_in_span(spline: Spline, steps: [Pull], k: Int, x: Int) {
  require is_solved(spline, steps), 0 <= k < steps.size - 1, steps[k].at <= x <= steps[k + 1].at
  claim piece(spline, k, x) == spline.gap(k) * (ramp(spline, steps, x) + upward_bend(steps, x))

  piece_is_ramp_and_bend(spline, steps, k, x)
  statics.later_pulls_dont_bend(steps, k + 1, x)
}

proof fn meets_knot(spline: Spline, steps: [Pull], k: Int) {
  require is_solved(spline, steps), 0 <= k < steps.size
  claim ramp(spline, steps, steps[k].at) + upward_bend(steps, steps[k].at)
    == 6 * spline.denominator.value() * spline.knots[k].y

  span = min(k, steps.size - 2)
  piece_in_span(spline, steps, span, steps[k].at)
  prove piece(spline, span, steps[k].at)
    == spline.gap(span) * (6 * spline.denominator.value() * spline.knots[k].y)
}

// `steps` are the pulls of the taut lines, and the other pulls add nothing.
spec fn act_alike(pulls: [Pull], steps: [Pull]) -> Bool {
  total(pulls) == total(steps)
    and moment(pulls) == moment(steps)
    and every x: Int { upward_bend(pulls, x) == upward_bend(steps, x) }
}

proof fn one_more_pull(pulls: [Pull], steps: [Pull], pull: Pull) {
  require act_alike(pulls, steps)
  claim act_alike(pulls + [pull], steps + [pull])
  claim if pull.tension == 0 { act_alike(pulls + [pull], steps) }
}

proof fn one_more_step(spline: Spline, steps: [Pull], step: Pull) {
  k = steps.size

  require are_steps(spline, steps), k < spline.knots.size, step.at == spline.knots[k].x
  require if k < spline.knots.size - 1 {
    (total(steps) + step.tension) * spline.gap(k)
      == spline.numerators[k + 1].value() - spline.numerators[k].value()
  }

  claim are_steps(spline, steps + [step])
}

spec fn pose_of(spline: Spline, steps: [Pull], pulls: [Pull]) -> Pose {
  Pose {
    pulls,
    denominator: loading.per_speck * spline.denominator.value(),
    offset: 4 * ramp(spline, steps, 0),
    tilt: 4 * ramp_slope(spline, steps),
  }
}

proof fn height_of_pose(plot: Plot, spline: Spline, steps: [Pull], pulls: [Pull], x: Int) {
  require is_solved(spline, steps), upward_bend(pulls, x) == upward_bend(steps, x)
  claim pose_of(spline, steps, pulls).height(plot, x)
    == 4 * (
      ramp(spline, steps, x) + upward_bend(steps, x)
        - 6 * spline.denominator.value() * statics.droop(plot, x)
    )
}

proof fn moments_balance(spline: Spline, steps: [Pull], load: Int, twice_moment: Int) {
  require is_solved(spline, steps),
    total(steps) == loading.per_speck * load * spline.denominator.value()
  require spline.numerators[steps.size - 1].value()
    == (
      loading.per_speck * load * spline.knots[steps.size - 1].x
        - loading.per_speck / 2 * twice_moment
    ) * spline.denominator.value()
  claim 2 * moment(steps) == loading.per_speck * spline.denominator.value() * twice_moment

  moment_at_knot(spline, steps, steps.size - 1)
}

proof fn level_at_knot(plot: Plot, spline: Spline, steps: [Pull], pulls: [Pull], k: Int) {
  require is_solved(spline, steps), act_alike(pulls, steps), 0 <= k < steps.size
  require spline.knots[k].y == statics.droop(plot, spline.knots[k].x)
  claim pose_of(spline, steps, pulls).height(plot, spline.knots[k].x) == 0

  meets_knot(spline, steps, k)
  height_of_pose(plot, spline, steps, pulls, spline.knots[k].x)
}

// What `Hang.exact_height` relies on: the pose comes from the spline, and each knot is a line whose
// tension is the step there.
spec fn is_shape_of(pose: Pose, spline: Spline, steps: [Pull]) -> Bool {
  is_solved(spline, steps)
    and act_alike(pose.pulls, steps)
    and pose == pose_of(spline, steps, pose.pulls)
    and every step in steps { pose.pulls.has(step) }
}

// The first line that isn't to the left of a knot is the one that makes the step there.
proof fn step_is_at(pose: Pose, spline: Spline, steps: [Pull], lines: [Knot], k: Int, index: Int) {
  require is_shape_of(pose, spline, steps), 0 <= k < spline.knots.size
  require lines.size == pose.pulls.size, every i, line in lines { line.x == pose.pulls[i].at }
  require every j in 0..lines.size {
    every i in 0..j { lines[i].x < lines[j].x }
  }

  require 0 <= index <= lines.size, index == 0 or lines[index - 1].x < spline.knots[k].x
  require index == lines.size or lines[index].x >= spline.knots[k].x
  claim index < lines.size and k < steps.size and pose.pulls[index] == steps[k]

  prove k < steps.size and steps[k].at == spline.knots[k].x and pose.pulls.has(steps[k])
}

// Past either end of its span, a piece is off by just the step that it has passed.
proof fn piece_anywhere(spline: Spline, steps: [Pull], k: Int, x: Int, outer: Int, overhang: Int) {
  require is_solved(spline, steps), 0 <= k < steps.size - 1
  require if x < steps[k].at {
    k == 0 and outer == steps[k].tension and overhang == steps[k].at - x
  } else if x > steps[k + 1].at {
    k == steps.size - 2 and outer == steps[k + 1].tension and overhang == x - steps[k + 1].at
  } else {
    overhang == 0
  }

  claim piece(spline, k, x) + outer * cube(overhang) * spline.gap(k)
    == spline.gap(k) * (ramp(spline, steps, x) + upward_bend(steps, x))

  if x < steps[k].at {
    first_piece(spline, steps, x)
    statics.later_pulls_dont_bend(steps, 0, x)
  } else if x > steps[k + 1].at {
    piece_is_ramp_and_bend(spline, steps, k, x)
    prove upward_bend(steps, x) == upward_bend(steps[..k + 1], x) + outer * cube(overhang)
  } else {
    piece_in_span(spline, steps, k, x)
  }
}

proof fn same_sign(numerator: Int, gap: Int, height: Int) {
  require gap > 0, 4 * numerator == gap * height
  claim (numerator < 0) == (height < 0)
}
