// The ways that an answer can be shakier than it looks. They're found from the finished solution,
// so they can't change it.
part proofs/warnings

import ./loading { Loading }
import ./marks
import ./plots { Plot }
import ./slack { Tips }
import ./solutions { Lift, Solution }
import ./statics { Pose }

// A pipe that this many more pounds would tip gets a warning.
pub const tipping_margin = 25

// A line is given by its index, counting from the left.
pub type Warning =
  | close_lines(left: Int)    // Trim decides how this line and the next share their load.
  | near_tipping(line: Int)   // The load is centered near this outermost line.
  | easily_tipped(end: Tips)  // The margin's weight at this end would tip the pipe.
  | deep_sag

// These are in the order that the report gives them.
pub fn find(plot: Plot, solution: Solution) -> List<Warning> {
  spec lifts = solution.lifts
  claim every i: Int {
    result.has(:close_lines(i))
      == (lifts.size > 2
        and 0 <= i < lifts.size - 1
        and lifts[i + 1].line.at - lifts[i].line.at < 4 * 12 * 16
        and lifts[i].tension + lifts[i + 1].tension > 0)
  }

  // A pipe that would tip has no solution.
  claim if not (statics.tips_left(plot) or statics.tips_right(plot)) {
    every i: Int {
      result.has(:near_tipping(i))
        == ((i == 0 or i == plot.lines.size - 1) and is_centered_near(plot, plot.lines[i].at))
    }
  }

  claim if not (statics.tips_left(plot) or statics.tips_right(plot)) {
    result.has(:easily_tipped(:left))
        == (statics.tips_left_with(plot, 2_500, 0) and not result.has(:near_tipping(0)))
      and result.has(:easily_tipped(:right))
        == (statics.tips_right_with(plot, 2_500, plot.length)
          and not result.has(:near_tipping(plot.lines.size - 1)))
  }

  // With no warning of tipping, up to 25 lb more can't tip the pipe, wherever it hangs.
  claim if not (statics.tips_left(plot) or statics.tips_right(plot))
      and result.all(it => it is :close_lines(_) | :deep_sag) {
    every hundredths in 0..=2_500 {
      every at in 0..=plot.length {
        not (statics.tips_left_with(plot, hundredths, at)
          or statics.tips_right_with(plot, hundredths, at))
      }
    }
  }

  var found = close_pairs(solution.lifts).map(left => Warning.close_lines(left))
  named = line_near_center(plot)
  if named is some(line) { found.push(:near_tipping(line)) }
  if named != 0 and is_easily_tipped(plot, :left) { found.push(:easily_tipped(:left)) }
  if named != plot.lines.size - 1 and is_easily_tipped(plot, :right) {
    found.push(:easily_tipped(:right))
  }

  if sags_deeply(plot, solution) { found.push(:deep_sag) }
  found
}

// The load's center is nearer to `x` than a tenth of the distance between the outermost lines.
spec fn is_centered_near(plot: Plot, x: Int) -> Bool {
  spread = plot.lines[plot.lines.size - 1].at - plot.lines[0].at
  10 * (statics.twice_load_moment(plot) - 2 * plot.load() * x).abs() < 2 * plot.load() * spread
}

// Without that warning, the pipe is never all but hanging from an outermost line: the other lines
// truly carry a tenth of the load or more.
pub proof fn no_warning_leaves_a_margin(plot: Plot, pose: Pose, i: Int) {
  require pose.is_at_rest(plot), i == 0 or i == plot.lines.size - 1
  require not is_centered_near(plot, plot.lines[i].at)
  claim 10 * pose.pulls[i].tension <= 9 * statics.total(pose.pulls)

  x = plot.lines[i].at
  spread = plot.lines[plot.lines.size - 1].at - plot.lines[0].at
  statics.lines_are_in_order(plot)
  others_turn(pose.pulls, i, spread)
  others_share(
    pose.denominator,
    plot.load(),
    statics.twice_load_moment(plot) - 2 * plot.load() * x,
    statics.total(pose.pulls) - pose.pulls[i].tension,
    spread,
  )
}

// Returns the left line of each pair.
fn close_pairs(lifts: [Lift]) -> List<Int> {
  // Balance alone decides what two lines carry, however they're trimmed.
  if lifts.size <= 2 { return [] }

  List.filled_by(lifts.size - 1, left => left).filter(left => {
    (a, b) = (lifts[left], lifts[left + 1])
    b.line.at - a.line.at < 4 * marks.per_foot
      and not (a.status() is :slack and b.status() is :slack)
  })
}

// The outermost line that the load is centered near, if either is. This compares exact moments,
// so a load that's just a tenth of the way in is never rounded to either side.
fn line_near_center(plot: Plot) -> Int? {
  weight = Loading.of(plot)
  last = plot.lines.size - 1
  spread = plot.lines[last].at - plot.lines[0].at
  [0, last].first_where(line => {
    10 * weight.moment_about(plot.lines[line].at).abs() < weight.total() * spread
  })
}

// As in the refusal, a load that would be centered exactly under the outermost line tips the pipe.
fn is_easily_tipped(plot: Plot, end: Tips) -> Bool {
  (weight, extra) = (Loading.of(plot), tipping_margin * loading.per_pound)
  (first, last) = (plot.lines[0].at, plot.lines[plot.lines.size - 1].at)
  match end {
    :left => weight.moment_about(first) + extra * first >= 0
    :right => weight.moment_about(last) - extra * (plot.length - last) <= 0
  }
}

fn sags_deeply(plot: Plot, solution: Solution) -> Bool {
  -solution.lowest().height > F64(plot.length) / F64(marks.per_inch) / 100
}
