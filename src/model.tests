// A slow, plain model of a hanging pipe, in feet and pounds. It shares no code with the program.
// It tries every set of lines, and keeps the one that holds the pipe with no line pushing and none
// stretched. It works in floats, so it's only for a few lines on a pipe of an ordinary length.

// Each fixture is (pounds, position).
pub data Rig {
  length: F64,
  pounds_per_foot: F64,
  lines: List<F64>,
  fixtures: List<(F64, F64)>,
  spreads: List<Spread> = [],
}

pub data Spread { pounds_per_foot: F64, from: F64, to: F64 }

// `unknowns` has each line's tension, and then the height and slope of the pipe's left end.
pub data Answer { rig: Rig, unknowns: List<F64> }

pub fn Answer.tension(self, line: Int) -> F64 { @unknowns[line] }

// In foot-pounds.
pub fn Answer.moment(self, x: F64) -> F64 {
  var moment = -weight_integral(@rig, x, 1)
  for line, at in @rig.lines { moment += @tension(line) * ramp(x - at, 1) }
  moment
}

// In feet, times the stiffness in pound square feet.
pub fn Answer.height(self, x: F64) -> F64 {
  var height = -weight_integral(@rig, x, 3)
  for column, factor in height_factors(@rig, x) { height += factor * @unknowns[column] }
  height
}

// Returns none if no set of lines can hold the pipe.
pub fn solve(rig: Rig) -> Answer? {
  for set in 0..1 << rig.lines.size {
    is_taut = List.filled_by(rig.lines.size, line => ((set >> line) & 1) == 1)
    if is_taut.count(it => it) < 2 { continue }
    answer = hang(rig, is_taut)
    none_pushes = answer.unknowns[..rig.lines.size].all(tension => tension > -1e-7)
    none_stretched = rig.lines.all(at => answer.height(at) > -1e-5)
    if none_pushes and none_stretched { return answer }
  }

  none
}

fn hang(rig: Rig, is_taut: [Bool]) -> Answer {
  end = rig.length
  var rows = List<List<F64>>()
  for line, at in rig.lines {
    rows.push(
      if is_taut[line] {
        height_factors(rig, at) + [weight_integral(rig, at, 3)]
      } else {
        List.filled_by(rig.lines.size + 3, column => if column == line { 1.0 } else { 0.0 })
      }
    )
  }

  // The forces balance, and so do their moments.
  for power in 0..=1 {
    factors = rig.lines.map(at => ramp(end - at, power))
    rows.push(factors + [0.0, 0.0, weight_integral(rig, end, power)])
  }

  Answer { rig, unknowns: eliminate(rows) }
}

fn height_factors(rig: Rig, x: F64) -> List<F64> { rig.lines.map(at => ramp(x - at, 3)) + [1.0, x] }

// The weight to the left of `x`, integrated `power` times.
fn weight_integral(rig: Rig, x: F64, power: Int) -> F64 {
  var total = rig.pounds_per_foot * ramp(x, power + 1)
  for (pounds, at) in rig.fixtures { total += pounds * ramp(x - at, power) }

  // The part of a spread load that's to the left of `x` acts as three point loads. This is
  // Simpson's rule, which is exact up to a cubic.
  for Spread { pounds_per_foot, from, to } in rig.spreads {
    if x <= from { continue }
    end = min(to, x)
    sixths = ramp(x - from, power) + 4 * ramp(x - (from + end) / 2, power) + ramp(x - end, power)
    total += pounds_per_foot * (end - from) * sixths / 6
  }

  total
}

// Macaulay's bracket, over the power's factorial.
fn ramp(x: F64, power: Int) -> F64 {
  if x < 0 { 0 } else { x.powi(power) / [1.0, 1.0, 2.0, 6.0, 24.0][power] }
}

// Gauss-Jordan elimination. Each row ends with its equation's right side.
fn eliminate(take rows: List<List<F64>>) -> List<F64> {
  for column in 0..rows.size {
    best = rows[column..].find_max_by(row => row[column].abs()) else panic("there's a row")
    rows.swap(column, column + best)
    pivot = rows[column].map(value => value / rows[column][column])
    for edit row in rows {
      factor = row[column]
      for i, value in pivot { row[i] -= factor * value }
    }

    rows[column] = pivot
  }

  rows.map(row => row[rows.size])
}
