// The answer for a plot, in the units that a rigger uses.
part proofs/solutions

import big { Integer }
import ./beam { Beam, Hang }
import ./forces { Pounds, specks_per_hundredth }
import ./loading
import ./plots { Item, Plot, Side }
import ./sections { Section }
import ./slack
import ./statics { Pose, tips_left, tips_right }

// How many steps the pipe's shape is sampled in, which is more than the picture has pixels.
const shape_steps = 2_000

// A place on the pipe. Its height is in inches above level, and its stress is in psi.
pub data Point { at: Int, height: F64, stress: F64 }

// A lift line and what it carries. The tension is rounded up, so it's only 0 if the line is slack,
// and it's over the rating exactly when the true tension is.
pub data Lift { line: Item, tension: Pounds, height: F64 }

pub type Status = holds | slack | overloaded

pub fn Lift.status(self) -> Status {
  claim (result is :overloaded) == (@tension > @line.pounds)
  claim (result is :slack) == (@tension == 0)

  if @tension == 0 { :slack } else if @tension > @line.pounds { :overloaded } else { :holds }
}

// This is rounded up, so it's only over 100 if the line is overloaded.
pub fn Lift.percent_of_rating(self) -> Int {
  claim 0 <= result * @line.pounds.units - 100 * @tension.units < @line.pounds.units

  (100 * @tension.units).ceil_div(@line.pounds.units)
}

pub type Solution {
  pub readonly lifts: List<Lift>,
  pub readonly total_load: Pounds,  // This is rounded up too.
  pub readonly shape: List<Point>,  // These run from one end to the other.
  pub readonly peaks: List<Point>,  // Each place where the stress can peak, even between samples.
  pub readonly most_stressed: Point,
}
  claim every lift in @lifts { lift.tension >= 0 }
  claim 0 <= @lifts.sum(lift => lift.tension.units) - @total_load.units <= @lifts.size

// How far the tensions' sum can be above the total load: a hundredth of a pound for each line.
pub fn Solution.tolerance(self) -> Pounds { Pounds.units(@lifts.size) }

// Each line's tension is the pose's, rounded up to a hundredth of a pound.
spec fn are_rounded_up(lifts: [Lift], pose: Pose) -> Bool {
  lifts.size == pose.pulls.size and every i, lift in lifts {
    rounds_up_to(lift.tension.units, pose.pulls[i].tension, pose.denominator)
  }
}

// The tension is in specks, over the denominator.
spec fn rounds_up_to(hundredths: Int, tension: Int, denominator: Int) -> Bool {
  specks_per_hundredth * (hundredths - 1) * denominator
    < tension
    <= specks_per_hundredth * hundredths * denominator
}

// Rounding never hides an overload or invents one, and never calls a loaded line slack.
pub proof fn status_is_true(plot: Plot, lift: Lift, pose: Pose, i: Int) {
  require pose.is_at_rest(plot), 0 <= i < pose.pulls.size

  pull = pose.pulls[i]

  require rounds_up_to(lift.tension.units, pull.tension, pose.denominator)

  claim (lift.status() is :overloaded)
    == (pull.tension > specks_per_hundredth * lift.line.pounds.units * pose.denominator)
  claim (lift.status() is :slack) == (pull.tension == 0)
  claim if lift.status() is :slack { pose.height(plot, pull.at) >= 0 }
}

pub fn solve(plot: Plot) -> Solution {
  // A plot is refused just when its pipe would tip, and the refusal names the side that drops.
  claim fails == (tips_left(plot) or tips_right(plot))
  claim (fails Side.left) == tips_left(plot) and (fails Side.right) == tips_right(plot)

  // The pipe can come to rest, and however it does, the tensions are its own, rounded up.
  claim if succeeds {
    any pose: Pose { pose.is_at_rest(plot) }
  }

  claim if succeeds {
    every pose: Pose {
      if pose.is_at_rest(plot) { are_rounded_up(result.lifts, pose) }
    }
  }

  claim if succeeds {
    0 <= specks_per_hundredth * result.total_load.units - plot.load() < specks_per_hundredth
  }

  claim if succeeds { result.lifts.map(lift => lift.line) == plot.lines }

  beam = Beam.of(plot)
  hang = slack.settle(beam)
  lifts = lifts_of(plot, hang)
  prove every pose: Pose {
    if pose.is_at_rest(plot) { are_rounded_up(lifts, pose) }
  } by {
    rounds_every_pose(plot, lifts, hang.pose, pose)
  }

  peaks = hang.peaks()
  most_bent = hang.most_bent(peaks)
  total_load = pounds_rounded_up(Integer.from_i128(beam.loading.total()), Integer.from_int(1))
  proof rounded_sum_is_close(
    lifts,
    hang.tensions,
    hang.denominator().value(),
    loading.per_speck * plot.load(),
    total_load.units,
  )
  Solution {
    lifts,
    total_load,
    shape: sample_positions(plot, most_bent).map(at => point_at(hang, plot.section, at)),
    peaks: peaks.map(at => point_at(hang, plot.section, at)),
    most_stressed: point_at(hang, plot.section, most_bent),
  }
}

fn lifts_of(plot: Plot, hang: Hang) -> List<Lift> {
  proved require hang.only_pulls() and hang.tensions.size == plot.lines.size
  spec hundredth = hang.denominator().value() * loading.per_hundredth
  claim result.map(lift => lift.line) == plot.lines
  claim every lift in result { lift.tension >= 0 }
  claim every i, lift in result {
    0 <= lift.tension.units * hundredth - hang.tensions[i].value() < hundredth
  }

  claim sum_is_close(result, hang.tensions, hundredth)

  var lifts = List<Lift>()
  for i, line in plot.lines {
    invariant sum_is_close(lifts, hang.tensions[..i], hundredth)

    tension = pounds_rounded_up(hang.tensions[i], hang.denominator())
    lifts.push(Lift { line, tension, height: hang.height(line.at) / plot.section.stiffness() })
  }

  lifts
}

// The rounded tensions add up to at least the exact ones, and to at most a hundredth more for each.
spec fn sum_is_close(lifts: [Lift], exact: [Integer], hundredth: Int) -> Bool {
  excess = lifts.sum(lift => lift.tension.units) * hundredth - exact.sum(it => it.value())
  0 <= excess <= lifts.size * hundredth
}

fn pounds_rounded_up(numerator: Integer, denominator: Integer) -> Pounds {
  proved require denominator.value() > 0
  spec hundredth = denominator.value() * loading.per_hundredth
  claim 0 <= result.units * hundredth - numerator.value() < hundredth

  division = numerator.neg().div_rem_floor(denominator.mul_int(loading.per_hundredth))
    else panic("a denominator isn't 0")
  Pounds.units(division.quotient.neg().to_int() else panic("the load fits in an Int"))
}

fn sample_positions(plot: Plot, most_bent: Int) -> List<Int> {
  var positions = List.filled_by(shape_steps + 1, step => plot.length * step / shape_steps)
  positions.push(most_bent)
  for line in plot.lines { positions.push(line.at) }
  positions.sort()
  positions.dedup()
  positions
}

fn point_at(hang: Hang, section: Section, at: Int) -> Point {
  Point {
    at,
    height: hang.height(at) / section.stiffness(),
    stress: section.stress(hang.moment(at)),
  }
}

pub fn Solution.lowest(self) -> Point {
  @shape.min_by(point => point.height) else panic("a pipe has two ends")
}

pub fn Point.yields(self, section: Section) -> Bool { @stress > F64(section.material.yield_psi) }

pub fn Solution.yields(self, section: Section) -> Bool { @most_stressed.yields(section) }

pub fn Solution.is_within_limits(self, section: Section) -> Bool {
  claim result
    == (not @yields(section) and every lift in @lifts { lift.tension <= lift.line.pounds })

  not @yields(section) and not @lifts.any(lift => lift.status() is :overloaded)
}
