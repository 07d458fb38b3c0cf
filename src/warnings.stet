// The ways that an answer can be shakier than it looks. They're found from the finished solution,
// so they can't change it.
part proofs/warnings

import ./forces { Pounds }
import ./loading { Loading }
import ./marks
import ./plots { Plot, Side }
import ./solutions { Lift, Solution }
import ./statics { Pose }

// A pipe that this many more pounds would tip gets a warning.
pub const extra_pounds = 25

pub type Warning =
  // Trim decides how the line at this index and the next share their load.
  | close_lines(left: Int)
  | load_near_line(Side)  // The load is centered near the outermost line on this side.
  | easily_tipped(Side)   // The extra pounds, at this end, would tip the pipe.
  | deep_sag

// These are in the order that the report gives them.
pub fn find(plot: Plot, solution: Solution) -> List<Warning> {
  spec lifts = solution.lifts
  claim every i: Int {
    result.has(:close_lines(i))
      == (lifts.size > 2
        and 0 <= i < lifts.size - 1
        and lifts[i + 1].line.at - lifts[i].line.at < 4 * 12 * 16
        and lifts[i].tension + lifts[i + 1].tension > 0)
  }

  // A pipe that would tip has no solution, so the other claims leave it out.
  spec hangs = not (statics.tips_left(plot) or statics.tips_right(plot))
  claim if hangs {
    result.has(:load_near_line(:left)) == is_centered_near(plot, plot.lines[0].at)
      and result.has(:load_near_line(:right))
        == is_centered_near(plot, plot.lines[plot.lines.size - 1].at)
  }

  // An end gets only one warning of tipping.
  spec most_extra = Pounds(25)
  claim if hangs {
    result.has(:easily_tipped(:left))
        == (statics.tips_left_with(plot, most_extra, 0) and not result.has(:load_near_line(:left)))
      and result.has(:easily_tipped(:right))
        == (statics.tips_right_with(plot, most_extra, plot.length)
          and not result.has(:load_near_line(:right)))
  }

  // With no warning of tipping, up to 25 lb more can't tip the pipe, wherever it hangs.
  claim if hangs and result.all(it => it is :close_lines(_) | :deep_sag) {
    every extra: Pounds {
      every at in 0..=plot.length {
        if 0 <= extra <= most_extra {
          not (statics.tips_left_with(plot, extra, at) or statics.tips_right_with(plot, extra, at))
        }
      }
    }
  }

  var found = close_pairs(solution.lifts).map(left => Warning.close_lines(left))
  weight = Loading.of(plot)
  for side in Side.all {
    if is_load_near_line(plot, weight, side) { found.push(:load_near_line(side)) }
  }

  for side in Side.all {
    if not found.has(:load_near_line(side)) and is_easily_tipped(plot, weight, side) {
      found.push(:easily_tipped(side))
    }
  }

  if sags_deeply(plot, solution) { found.push(:deep_sag) }
  found
}

// The load's center is nearer to `x` than a tenth of the distance between the outermost lines.
spec fn is_centered_near(plot: Plot, x: Int) -> Bool {
  outer_span = plot.lines[plot.lines.size - 1].at - plot.lines[0].at
  10 * (statics.twice_load_moment(plot) - 2 * plot.load() * x).abs() < 2 * plot.load() * outer_span
}

// Without that warning, the pipe is never all but hanging from an outermost line: the other lines
// truly carry a tenth of the load or more.
pub proof fn other_lines_carry_a_tenth(plot: Plot, pose: Pose, i: Int) {
  require pose.is_at_rest(plot), i == 0 or i == plot.lines.size - 1
  require not is_centered_near(plot, plot.lines[i].at)
  claim 10 * pose.pulls[i].tension <= 9 * statics.total(pose.pulls)

  x = plot.lines[i].at
  outer_span = plot.lines[plot.lines.size - 1].at - plot.lines[0].at
  statics.lines_are_in_order(plot)
  others_turn(pose.pulls, i, outer_span)
  others_share(
    pose.denominator,
    plot.load(),
    statics.twice_load_moment(plot) - 2 * plot.load() * x,
    statics.total(pose.pulls) - pose.pulls[i].tension,
    outer_span,
  )
}

// Returns the left line of each pair.
fn close_pairs(lifts: [Lift]) -> List<Int> {
  // Balance alone decides what two lines carry, however they're trimmed.
  if lifts.size <= 2 { return [] }

  List.filled_by(lifts.size - 1, left => left).filter(left => {
    (a, b) = (lifts[left], lifts[left + 1])
    b.line.at - a.line.at < 4 * marks.per_foot
      and not (a.status() is :slack and b.status() is :slack)
  })
}

// This compares exact moments, so a load that's just a tenth of the way in is never rounded to
// either side.
fn is_load_near_line(plot: Plot, weight: Loading, side: Side) -> Bool {
  outer_span = plot.lines[plot.lines.size - 1].at - plot.lines[0].at
  line = plot.lines[plot.outermost_line(side)]
  10 * weight.moment_about(line.at).abs() < weight.total() * outer_span
}

// As in the refusal, a load that would be centered exactly under the outermost line tips the pipe.
fn is_easily_tipped(plot: Plot, weight: Loading, side: Side) -> Bool {
  extra = extra_pounds * loading.per_pound
  line = plot.lines[plot.outermost_line(side)]
  match side {
    :left => weight.moment_about(line.at) + extra * line.at >= 0
    :right => weight.moment_about(line.at) - extra * (plot.length - line.at) <= 0
  }
}

fn sags_deeply(plot: Plot, solution: Solution) -> Bool {
  -solution.lowest().height > F64(plot.length) / F64(marks.per_inch) / 100
}
