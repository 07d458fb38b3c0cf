// Why a plot has only one set of tensions at rest. The difference between two such sets would bend
// the pipe without doing any work on it, and bending always takes work.
part of statics

pub proof fn later_pulls_dont_bend(pulls: [Pull], count: Int, x: Int) {
  require 0 <= count <= pulls.size, every i in count..pulls.size { x <= pulls[i].at }
  claim upward_bend(pulls, x) == upward_bend(pulls[..count], x)
}

spec fn is_in_order(pulls: [Pull]) -> Bool {
  every j in 0..pulls.size {
    every i in 0..j { pulls[i].at < pulls[j].at }
  }
}

// Each pull, times how far the pulls to its left bend the pipe up there.
spec fn work(pulls: [Pull]) -> Int {
  last = pulls.last() else return 0
  earlier = pulls[..pulls.size - 1]
  work(earlier) + last.tension * upward_bend(earlier, last.at)
}

// The state of a weightless pipe at some point: its shear, bending moment, slope and height.
spec data State { shear: Int, bend: Int, slope: Int, height: Int }

spec fn State.moved(self, run: Int) -> State {
  State {
    shear: @shear,
    bend: @bend + @shear * run,
    slope: @slope + 2 * @bend * run + @shear * run * run,
    height: @height + 3 * @slope * run + 3 * @bend * run * run + @shear * run * run * run,
  }
}

// The state at an `x` that's past all the pulls.
spec fn state_at(pulls: [Pull], x: Int) -> State {
  State {
    shear: total(pulls),
    bend: total(pulls) * x - moment(pulls),
    slope: pulls.sum(pull => pull.tension * (x - pull.at) * (x - pull.at)),
    height: upward_bend(pulls, x),
  }
}

proof fn state_moves(pulls: [Pull], from: Int, to: Int) {
  require from <= to, every pull in pulls { pull.at <= from }
  claim state_at(pulls, to) == state_at(pulls, from).moved(to - from)

  if pulls.last() is some(last) {
    earlier = pulls[..pulls.size - 1]
    state_moves(earlier, from, to)
    states_add(earlier, last, from)
    states_add(earlier, last, to)
    moves_add(state_at(earlier, from), last.tension, from - last.at, to - from)
  }
}

// The state with one more pull, which is this far behind.
spec fn State.pulled(self, tension: Int, behind: Int) -> State {
  State {
    shear: @shear + tension,
    bend: @bend + tension * behind,
    slope: @slope + tension * behind * behind,
    height: @height + tension * behind * behind * behind,
  }
}

proof fn states_add(pulls: [Pull], pull: Pull, x: Int) {
  require pull.at <= x
  claim state_at(pulls + [pull], x) == state_at(pulls, x).pulled(pull.tension, x - pull.at)
}

proof fn moves_add(state: State, tension: Int, behind: Int, run: Int) {
  claim state.pulled(tension, behind).moved(run) == state.moved(run).pulled(tension, behind + run)
}

// Integrating by parts, the work plus this is six times the integral of the moment's square.
spec fn State.end_term(self) -> Int { 3 * @bend * @slope - @shear * @height }

proof fn moving_adds_energy(state: State, length: Int) {
  require length > 0
  claim state.moved(length).end_term() >= state.end_term()
  claim if state.shear != 0 { state.moved(length).end_term() > state.end_term() }

  (middle, change) = (2 * state.bend + state.shear * length, state.shear * length)

  // The gain is a sum of squares.
  prove 2 * (state.moved(length).end_term() - state.end_term())
    == length * (3 * middle * middle + change * change)
  prove middle * middle >= 0 and change * change >= 0
}

proof fn bending_takes_work(pulls: [Pull], x: Int) {
  require is_in_order(pulls), every pull in pulls { pull.at < x }

  energy = work(pulls) + state_at(pulls, x).end_term()
  claim energy >= 0
  claim if energy == 0 {
    every pull in pulls { pull.tension == 0 }
  }

  if pulls.last() is some(last) {
    earlier = pulls[..pulls.size - 1]
    bending_takes_work(earlier, last.at)
    (before, after) = (state_at(earlier, last.at), state_at(pulls, last.at))

    // The energy doesn't jump at a pull, and only grows along the pipe after it.
    prove work(pulls) + after.end_term() == work(earlier) + before.end_term()
    state_moves(pulls, last.at, x)
    moving_adds_energy(after, x - last.at)
    prove if (every pull in earlier { pull.tension == 0 }) { total(earlier) == 0 }
  }
}

// One set of pulls times `m`, less another times `n`.
spec fn is_difference(difference: [Pull], a: [Pull], m: Int, b: [Pull], n: Int) -> Bool {
  difference.size == a.size == b.size and every i, pull in difference {
    pull.at == a[i].at == b[i].at and pull.tension == m * a[i].tension - n * b[i].tension
  }
}

proof fn sums_subtract(difference: [Pull], a: [Pull], m: Int, b: [Pull], n: Int, x: Int) {
  require is_difference(difference, a, m, b, n)
  claim total(difference) == m * total(a) - n * total(b)
  claim moment(difference) == m * moment(a) - n * moment(b)
  claim upward_bend(difference, x) == m * upward_bend(a, x) - n * upward_bend(b, x)

  if a.size > 0 { sums_subtract(difference[1..], a[1..], m, b[1..], n, x) }
}

spec fn does_no_work(pulls: [Pull], i: Int, offset: Int, tilt: Int) -> Bool {
  0 <= i < pulls.size
    and pulls[i].tension * (4 * upward_bend(pulls[..i], pulls[i].at) + offset + tilt * pulls[i].at)
      <= 0
}

proof fn no_work_in_all(pulls: [Pull], count: Int, offset: Int, tilt: Int) {
  require 0 <= count <= pulls.size, every i in 0..count { does_no_work(pulls, i, offset, tilt) }

  done = pulls[..count]
  claim 4 * work(done) + offset * total(done) + tilt * moment(done) <= 0

  if count > 0 { no_work_in_all(pulls, count - 1, offset, tilt) }
}

// A line that pulls harder in one pose is level there, so it's no higher than in the other pose.
proof fn harder_is_lower(plot: Plot, a: Pose, b: Pose, difference: [Pull], i: Int) {
  (m, n) = (b.denominator, a.denominator)

  require a.is_at_rest(plot), b.is_at_rest(plot), 0 <= i < difference.size
  require is_difference(difference, a.pulls, m, b.pulls, n), is_in_order(difference)

  claim does_no_work(difference, i, m * a.offset - n * b.offset, m * a.tilt - n * b.tilt)

  x = difference[i].at
  sums_subtract(difference, a.pulls, m, b.pulls, n, x)
  later_pulls_dont_bend(difference, i, x)

  // The load's droop is the same in both poses, so it cancels.
  prove m * a.height(plot, x) - n * b.height(plot, x)
    == 4 * upward_bend(difference[..i], x)
      + (m * a.offset - n * b.offset)
      + (m * a.tilt - n * b.tilt) * x
}

pub proof fn lines_are_in_order(plot: Plot) {
  claim every j in 0..plot.lines.size {
    every i in 0..j { plot.lines[i].at < plot.lines[j].at }
  }
}

proof fn difference_is_zero(plot: Plot, a: Pose, b: Pose) {
  (m, n) = (b.denominator, a.denominator)

  require a.is_at_rest(plot), b.is_at_rest(plot)

  claim every i in 0..plot.lines.size { m * a.pulls[i].tension == n * b.pulls[i].tension }

  difference = range_list(0, plot.lines.size).map(i => Pull {
    at: plot.lines[i].at,
    tension: m * a.pulls[i].tension - n * b.pulls[i].tension,
  })

  (offset, tilt) = (m * a.offset - n * b.offset, m * a.tilt - n * b.tilt)
  lines_are_in_order(plot)
  prove is_difference(difference, a.pulls, m, b.pulls, n) and is_in_order(difference)
  sums_subtract(difference, a.pulls, m, b.pulls, n, 0)
  prove total(difference) == 0 and moment(difference) == 0
  prove every i in 0..difference.size { does_no_work(difference, i, offset, tilt) } by {
    harder_is_lower(plot, a, b, difference, i)
  }

  no_work_in_all(difference, difference.size, offset, tilt)
  prove difference[..difference.size] == difference
  bending_takes_work(difference, plot.length + 1)
  prove every pull in difference { pull.tension == 0 }
  prove every i in 0..plot.lines.size { difference[i].tension == 0 }
}

// Pulls that are all on one side of `x` turn the pipe about it, unless they're all at `x`.
proof fn none_pull_inside(pulls: [Pull], x: Int, side: Int) {
  require side == 1 or side == -1
  require every pull in pulls { pull.tension >= 0 and side * (pull.at - x) >= 0 }

  turn = side * (moment(pulls) - total(pulls) * x)
  claim turn >= 0
  claim if turn == 0 {
    every pull in pulls { pull.at == x or pull.tension == 0 }
  }

  if pulls.size > 0 { none_pull_inside(pulls[1..], x, side) }
}

proof fn fourths_differ(per_foot: Int, span: Int, past: Int) {
  require per_foot > 0, span > 0

  difference = per_foot * (fourth_past(-span, past) - fourth_past(0, past))
  claim 4 * per_foot * span * cube_past(0, past) <= difference
  claim difference <= 4 * per_foot * span * cube_past(-span, past)
}

proof fn same_load(whole: Plot, split: Plot, others: [Extent], load: Extent, cut: Int) {
  require is_split(whole, split, others, load, cut)
  claim whole.load() == split.load()

  prove whole.fixtures.sum(it => it.pounds.units) == split.fixtures.sum(it => it.pounds.units)
  prove extents(whole).sum(it => it.per_foot * (it.to - it.from))
    == extents(split).sum(it => it.per_foot * (it.to - it.from))
}

spec fn Extent.twice_moment(self) -> Int { @per_foot * (@to - @from) * (@from + @to) }

spec fn Extent.droop(self, x: Int) -> Int {
  @per_foot * (fourth_past(@from, x) - fourth_past(@to, x))
}

proof fn extents_add_up(plot: Plot, x: Int) {
  claim plot.spreads.sum(it => it.load() * (it.from + it.to))
    == extents(plot).sum(it => it.twice_moment())
  claim plot.spreads.sum(it => spread_droop(it, x)) == extents(plot).sum(it => it.droop(x))
}

proof fn same_moment(whole: Plot, split: Plot, others: [Extent], load: Extent, cut: Int) {
  require is_split(whole, split, others, load, cut)
  claim twice_load_moment(whole) == twice_load_moment(split)

  extents_add_up(whole, 0)
  extents_add_up(split, 0)
  prove whole.fixtures.sum(it => it.pounds.units * it.at)
    == split.fixtures.sum(it => it.pounds.units * it.at)
  prove extents(whole).sum(it => it.twice_moment()) == extents(split).sum(it => it.twice_moment())
}

proof fn same_droop(whole: Plot, split: Plot, others: [Extent], load: Extent, cut: Int, x: Int) {
  require is_split(whole, split, others, load, cut)
  claim droop(whole, x) == droop(split, x)

  extents_add_up(whole, x)
  extents_add_up(split, x)
  prove whole.fixtures.sum(it => it.pounds.units * cube_past(it.at, x))
    == split.fixtures.sum(it => it.pounds.units * cube_past(it.at, x))
  prove extents(whole).sum(it => it.droop(x)) == extents(split).sum(it => it.droop(x))
}
