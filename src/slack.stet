// Finds which lines are taut, given that a line can pull and can't push.
import ./beam { Beam, Hang }

// The weight's center isn't between the outermost lines, so the pipe would drop on this side.
pub type Tips = left | right

pub fn settle(beam: Beam) -> Hang {
  claim if succeeds {
    every tension in result.tensions { tension.value() >= 0 }
  }

  if tips(beam, List.filled(beam.lines.size, true)) is some(side) { fail side }
  drop_pushing_lines(beam)
}

// A pipe that's balanced exactly under its outermost line counts as tipping, since a touch would
// do it.
fn tips(beam: Beam, is_taut: [Bool]) -> Tips? {
  first = is_taut.find(true) else panic("a line is taut")
  last = is_taut.find_last_where(it => it) else panic("a line is taut")
  if beam.loading.moment_about(beam.lines[first].x) >= 0 { return :left }
  if beam.loading.moment_about(beam.lines[last].x) <= 0 { return :right }
  none
}

// Starts with every line taut, and drops the one that pushes hardest until none pushes.
fn drop_pushing_lines(beam: Beam) -> Hang {
  var is_taut = List.filled(beam.lines.size, true)
  loop {
    hang = beam.hang_from(is_taut)
    pushing = pushing_lines(hang)
    if pushing.is_empty() { return hang }

    // By statics, if an outermost line pushes and can't be spared, then another pushes too.
    hardest = pushing
        .sorted_by(line => hang.pounds(line))
        .first_where(line => can_spare(beam, is_taut, line))
      else panic("a line that pushes can be spared")
    is_taut[hardest] = false
  }
}

fn pushing_lines(hang: Hang) -> List<Int> {
  List.filled_by(hang.tensions.size, line => line).filter(line => hang.tensions[line].sign() < 0)
}

fn can_spare(beam: Beam, is_taut: [Bool], line: Int) -> Bool {
  var others = copy is_taut
  others[line] = false
  tips(beam, others) is none
}
