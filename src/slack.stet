// Finds which lines are taut, given that a line can pull and can't push.
import big { Integer }
import ./beam { Beam, Hang }
import ./plots { Side }
import ./statics { tips_left, tips_right }

// Fails with the side that would drop, if the weight's center isn't between the outermost lines.
pub fn settle(beam: Beam) -> Hang {
  claim (fails Side.left) == tips_left(beam.loading.plot)
  claim (fails Side.right) == tips_right(beam.loading.plot)
  claim if succeeds {
    result.only_pulls() and result.carries(beam) and result.beam == beam
  }

  claim if succeeds { result.pose.is_at_rest(beam.loading.plot) }

  if tips(beam, List.filled(beam.lines.size, true)) is some(side) { fail side }

  // Dropping one line can let the pipe sag onto another that was dropped before it.
  var hang = drop_pushing_lines(beam)
  while most_stretched(beam, hang) is some(line) {
    var is_taut = hang.is_taut
    is_taut[line] = true
    hang = take_back(beam, is_taut, copy hang.tensions)
  }

  hang
}

// A pipe that's balanced exactly under its outermost line counts as tipping, since a touch would
// do it.
fn tips(beam: Beam, is_taut: [Bool]) -> Side? {
  first = is_taut.find(true) else panic("a line is taut")
  last = is_taut.find_last_where(it => it) else panic("a line is taut")
  if beam.loading.moment_about(beam.lines[first].x) >= 0 { return :left }
  if beam.loading.moment_about(beam.lines[last].x) <= 0 { return :right }
  none
}

// Starts with every line taut, and drops the one that pushes hardest until none pushes.
fn drop_pushing_lines(beam: Beam) -> Hang {
  claim result.only_pulls() and result.carries(beam) and result.beam == beam

  var is_taut = List.filled(beam.lines.size, true)
  loop {
    hang = beam.hang_from(is_taut)
    pushing = pushing_lines(hang)
    if pushing.is_empty() { return hang }

    // By statics, if an outermost line pushes and can't be spared, then another pushes too.
    hardest = pushing
        .sorted_by(line => hang.pounds(line))
        .first_where(line => can_spare(beam, is_taut, line))
      else panic("a line that pushes can be spared")
    is_taut[hardest] = false
  }
}

fn pushing_lines(hang: Hang) -> List<Int> {
  claim if result.is_empty() { hang.only_pulls() }

  var pushing = List<Int>()
  for line, tension in hang.tensions {
    if tension.sign() < 0 { pushing.push(line) }
  }

  pushing
}

fn can_spare(beam: Beam, is_taut: [Bool], line: Int) -> Bool {
  var others = copy is_taut
  others[line] = false
  tips(beam, others) is none
}

// The dropped line that the pipe hangs furthest below, if it hangs below any.
fn most_stretched(beam: Beam, hang: Hang) -> Int? {
  proved require hang.beam == beam
  claim if result is none {
    every line, pull in hang.pose.pulls {
      hang.is_taut[line] or hang.pose.height(beam.loading.plot, pull.at) >= 0
    }
  }

  List
    .filled_by(beam.lines.size, line => line)
    .filter(line => not hang.is_taut[line] and hang.is_below_level(beam.lines[line].x))
    .min_by(line => hang.height(beam.lines[line].x))
}

// Solves with one more line taut than the tensions in `start` had. If others then push, the
// tensions move from `start` toward the new answer until the first of them goes slack, and that's
// the one to drop. This is Lawson and Hanson's rule. It lowers the pipe's bending energy, so the
// search can't go around in circles, as it might by dropping the one that pushes hardest.
fn take_back(beam: Beam, take is_taut: List<Bool>, take start: List<Integer>) -> Hang {
  claim result.only_pulls() and result.carries(beam) and result.beam == beam

  loop {
    hang = beam.hang_from(is_taut)
    first = first_to_go_slack(start, hang) else return hang

    // Only the tensions' proportions matter, so this needs no denominator.
    start = List.filled_by(start.size, line => tension_when_slack(start, hang, first, line))
    is_taut[first] = false
  }
}

fn first_to_go_slack(start: [Integer], goal: Hang) -> Int? {
  claim if result is none { goal.only_pulls() }

  pushing = pushing_lines(goal)
  var first = try pushing.first()
  for line in pushing {
    if tension_when_slack(start, goal, first, line).sign() < 0 { first = line }
  }

  first
}

// A multiple of `line`'s tension at the point between `start` and `goal` where `slack` has none.
fn tension_when_slack(start: [Integer], goal: Hang, slack: Int, line: Int) -> Integer {
  goal.tensions[line].mul(start[slack]).sub(start[line].mul(goal.tensions[slack]))
}
