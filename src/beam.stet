// The pipe as a continuous beam on the lines that are taut, which hold it level where they meet it.
//
// Take x from the left end. The bending moment at x is the moment of the tensions to its left, less
// that of the weight to its left. Integrating twice gives the pipe's height, times its stiffness:
//
//     height(x) = spline(x) - droop(x)
//
// The tensions' part is a cubic spline, with a knot at each taut line. The height is 0 there, so
// the spline passes through the droop, and each tension is the step in its third derivative. This
// is the three-moment equation in another form. It's solved exactly, so whether a line pushes or
// pulls never depends on rounding.
part proofs/beam

import big { Integer }
import ./loading { Loading }
import ./marks
import ./plots { Plot }
import ./splines { Knot, Spline }
import ./statics { Pose, Pull, upward_bend, moment, total }

pub type Beam { pub readonly loading: Loading, pub readonly lines: List<Knot> }
  claim @lines.size == @loading.plot.lines.size
  claim every i, line in @lines { line.x == @loading.plot.lines[i].at }
  claim every line in @lines { line.y == statics.droop(@loading.plot, line.x) }
  claim every j in 0..@lines.size {
    every i in 0..j { @lines[i].x < @lines[j].x }
  }

pub fn Beam.of(plot: Plot) -> Beam {
  claim result.loading.plot == plot

  weight = Loading.of(plot)
  lines = plot.lines.map(line => Knot { x: line.at, y: weight.droop(line.at) })
  Beam { loading: weight, lines }
}

// How the beam hangs from some of its lines. Each tension is a numerator over `denominator()`, in
// the solver's unit. It's negative if the line has to push, and 0 if the line isn't taut.
pub type Hang {
  pub readonly beam: read Beam,
  pub readonly is_taut: List<Bool>,
  pub readonly tensions: List<Integer>,
  spline: Spline,
  pub readonly pose: ProofOnly<Pose>,  // The same answer, as claims describe it.
  steps: ProofOnly<List<Pull>>,        // The pulls of just the taut lines.
}
  claim @is_pose_on(@beam) and is_shape_of(@pose, @spline, @steps)

// Each line has a tension, and they add up to exactly the whole load.
pub spec fn Hang.carries(self, beam: Beam) -> Bool {
  @tensions.size == beam.lines.size
    and @tensions.sum(it => it.value()) == beam.loading.total() * @denominator().value()
}

// The tensions are those of a pose that's in balance, and level at each taut line. A pose counts in
// specks, so the same numerators have a larger denominator there.
pub spec fn Hang.is_pose_on(self, beam: Beam) -> Bool {
  plot = beam.loading.plot
  @pose.balances(plot)
    and @pose.denominator == loading.per_speck * @denominator().value()
    and @is_taut.size == @tensions.size == @pose.pulls.size
    and every i, pull in @pose.pulls {
      pull.tension == @tensions[i].value()
        and if @is_taut[i] { @pose.height(plot, pull.at) == 0 } else { pull.tension == 0 }
    }
}

pub spec fn Hang.only_pulls(self) -> Bool {
  every tension in @tensions { tension.value() >= 0 }
}

pub fn Beam.hang_from(self, is_taut: [Bool]) -> Hang {
  require is_taut.size == @lines.size
  claim result.carries(self) and result.is_taut == is_taut
  claim result.beam == self

  taut = taut_lines(is_taut)
  last = taut.last() else panic("at least two lines are taut")

  // The moments about the last line balance, or the pipe would turn.
  spline = splines.through(taut.map(line => @lines[line]), @loading.moment_about(@lines[last].x))

  // The third derivative in a span is what all the lines to its left carry.
  whole_load = Integer.from_i128(@loading.total()).mul(spline.denominator)
  var tensions = List<Integer>(), carried = Integer.from_int(0), span = 0
  spec var pulls: [Pull] = [], steps: [Pull] = []
  for line in 0..@lines.size {
    invariant tensions.size == line and tensions.sum(it => it.value()) == carried.value()
    invariant if line > last { carried.value() == whole_load.value() }
    invariant pulls.size == line and total(pulls) == carried.value()
    invariant every i, pull in pulls {
      pull.at == @lines[i].x and pull.tension == tensions[i].value()
    }

    invariant every i, pull in pulls { is_taut[i] or pull.tension == 0 }
    invariant steps.size <= taut.size and span == min(steps.size, taut.size - 1)
    invariant every k, index in taut { (k < steps.size) == (index < line) }
    invariant are_steps(spline, steps) and act_alike(pulls, steps)
    invariant every step in steps { pulls.has(step) }

    with_this_line = if line >= last {
      whole_load
    } else if is_taut[line] {
      span += 1
      spline.third_derivative(span - 1)
    } else {
      carried
    }

    spec pull = Pull { at: @lines[line].x, tension: with_this_line.value() - carried.value() }
    prove is_taut[line] == (steps.size < taut.size and taut[steps.size] == line)
    proof one_more_pull(pulls, steps, pull)
    proof if is_taut[line] { one_more_step(spline, steps, pull) }
    spec pulls = pulls + [pull]
    spec steps = if is_taut[line] { steps + [pull] } else { steps }
    tensions.push(with_this_line.sub(carried))
    carried = with_this_line
  }

  spec plot = @loading.plot
  spec pose = pose_of(spline, steps, pulls)
  prove steps.size == taut.size
  prove is_solved(spline, steps)
  proof moments_balance(spline, steps, plot.load(), statics.twice_load_moment(plot))
  prove pose.balances(plot)
  prove every k, index in taut { pose.height(plot, @lines[index].x) == 0 } by {
    level_at_knot(plot, spline, steps, pulls, k)
  }

  Hang { beam: self, is_taut, tensions, spline, pose: proof_only(pose), steps: proof_only(steps) }
}

fn taut_lines(is_taut: [Bool]) -> List<Int> {
  claim every line in result { 0 <= line < is_taut.size and is_taut[line] }
  claim every line in 0..is_taut.size {
    if is_taut[line] { result.has(line) }
  }

  claim every j in 0..result.size {
    every i in 0..j { result[i] < result[j] }
  }

  List.filled_by(is_taut.size, line => line).filter(line => is_taut[line])
}

pub fn Hang.denominator(self) -> read Integer { @spline.denominator }

pub fn Hang.pounds(self, line: Int) -> F64 {
  ratio(@tensions[line], @denominator().mul_int(loading.per_pound))
}

// The bending moment at `x`, in inch-pounds. It's positive where the pipe curves up like a bowl.
pub fn Hang.moment(self, x: Int) -> F64 {
  ratio(@exact_moment(x), @denominator().mul_int(loading.per_pound * marks.per_inch))
}

// The height at `x` above the taut lines' ends, in inches, times the stiffness.
pub fn Hang.height(self, x: Int) -> F64 {
  place = @place(x)
  per_inch_cubed = marks.per_inch.pow(3)
  unit = @denominator().mul_int(6 * place.gap).mul_int(loading.per_pound * per_inch_cubed)
  ratio(@exact_height(x), unit)
}

pub fn Hang.is_below_level(self, x: Int) -> Bool {
  claim result == (@pose.height(@beam.loading.plot, x) < 0)

  @exact_height(x).sign() < 0
}

// The sixteenths at which the bending moment can peak, from left to right.
pub fn Hang.peaks(self) -> List<Int> {
  // Weight only pulls down, so between two lines the moment rises to one crest and then falls, and
  // on an overhang it grows toward the line.
  knots = @spline.knots
  crests = List.filled_by(knots.size - 1, span => @crest(knots[span].x, knots[span + 1].x))
  (knots.map(knot => knot.x) + crests).sorted()
}

// The one at which it's largest, whichever way it bends the pipe.
pub fn Hang.most_bent(self, peaks: [Int]) -> Int {
  peaks.max_by(x => @moment(x).abs()) else panic("at least two lines are taut")
}

fn Hang.crest(self, from: Int, to: Int) -> Int {
  var low = from, high = to
  while low < high {
    middle = (low + high) / 2
    is_rising = @exact_moment(middle + 1).compare(@exact_moment(middle)) > 0
    if is_rising { low = middle + 1 } else { high = middle }
  }

  low
}

// Where a point is, relative to the nearest span between taut lines.
data Place {
  span: Int,
  gap: Int,
  from_left: Int,  // This is negative on the left overhang.
  to_right: Int,   // This is negative on the right overhang.
  overhang: Int,   // The distance past the outermost line, or 0.
}

fn Hang.place(self, x: Int) -> Place {
  claim 0 <= result.span < @spline.knots.size - 1
    and result.gap == @spline.gap(result.span)
    and result.gap > 0
  claim result.from_left == x - @spline.knots[result.span].x
  claim result.to_right == result.gap - result.from_left
  claim if result.from_left < 0 { result.span == 0 }
  claim if result.to_right < 0 { result.span == @spline.knots.size - 2 }
  claim result.overhang == max(max(-result.from_left, -result.to_right), 0)

  knots = @spline.knots
  span = knots[1..knots.size - 1].partition_point(knot => knot.x <= x)
  (from_left, to_right) = (x - knots[span].x, knots[span + 1].x - x)
  overhang = max(max(-from_left, -to_right), 0)
  Place { span, gap: from_left + to_right, from_left, to_right, overhang }
}

// An overhang continues the nearest span's cubic, apart from the step that its line makes.
fn Hang.outer_tension(self, place: Place) -> read Integer {
  proved require 0 <= place.span < @spline.knots.size - 1
  claim result.value()
    == @steps[if place.from_left < 0 { place.span } else { place.span + 1 }].tension

  outer = if place.from_left < 0 { place.span } else { place.span + 1 }
  index = @beam.lines.partition_point(line => line.x < @spline.knots[outer].x)
  proof step_is_at(@pose, @spline, @steps, @beam.lines, outer, index)
  @tensions[index]
}

// The moment's numerator, over the denominator.
fn Hang.exact_moment(self, x: Int) -> Integer {
  place = @place(x)
  @spline.numerators[place.span]
    .add(@spline.third_derivative(place.span).mul_int(place.from_left))
    .add(@outer_tension(place).mul_int(place.overhang))
    .sub(Integer.from_i128(@beam.loading.moment_left_of(x)).mul(@denominator()))
}

// The height's numerator, over the denominator times six times the span's gap.
fn Hang.exact_height(self, x: Int) -> Integer {
  claim (result.value() < 0) == (@pose.height(@beam.loading.plot, x) < 0)

  place = @place(x)
  Place { span, gap, from_left, to_right, overhang } = place
  chord = Integer.from_i128(@spline.knots[span].y)
    .mul_int(to_right)
    .add(Integer.from_i128(@spline.knots[span + 1].y).mul_int(from_left))
  bulge = @spline.numerators[span].mul_int(gap + to_right)
    .add(@spline.numerators[span + 1].mul_int(gap + from_left))
    .mul_int(from_left * to_right)
  outer = @outer_tension(place)
  numerator = chord.sub(Integer.from_i128(@beam.loading.droop(x)).mul_int(gap))
    .mul_int(6)
    .mul(@denominator())
    .sub(bulge)
    .add(outer.mul_int(overhang.pow(3)).mul_int(gap))

  spec plot = @beam.loading.plot
  spec sag = 6 * @denominator().value() * statics.droop(plot, x)
  prove numerator.value()
    == piece(@spline, span, x) + outer.value() * cube(overhang) * gap - gap * sag
  proof piece_anywhere(@spline, @steps, span, x, outer.value(), overhang)
  proof height_of_pose(plot, @spline, @steps, @pose.pulls, x)
  proof same_sign(numerator.value(), gap, @pose.height(plot, x))
  numerator
}

fn ratio(numerator: Integer, denominator: Integer) -> F64 {
  numerator.divide_to_float(denominator) else panic("a plot's limits keep its answers finite")
}
