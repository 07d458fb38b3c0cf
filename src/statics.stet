// What the right answer for a plot is. These definitions are only for claims, and they say nothing
// about how the program finds that answer.
//
// Distances are in sixteenths from the pipe's left end, and forces are in specks. A speck is a
// 192,000th of a pound, for the reason that src/forces.stet gives. `Plot.load` is the whole weight.
part proofs/statics

import ./forces { Pounds, specks_per_hundredth }
import ./plots { Item, Plot }
import ./spreads { Spread }

// Twice the load's moment about the left end. The pipe's own weight acts at its middle, and so does
// each spread load's.
pub spec fn twice_load_moment(plot: Plot) -> Int {
  plot.section.pounds_per_foot().units * plot.length * plot.length
    + 2 * specks_per_hundredth * plot.fixtures.sum(it => it.pounds.units * it.at)
    + plot.spreads.sum(it => it.load() * (it.from + it.to))
}

// The load is centered at or beyond the leftmost line.
pub spec fn tips_left(plot: Plot) -> Bool {
  twice_load_moment(plot) <= 2 * plot.load() * plot.lines[0].at
}

// The load is centered at or beyond the rightmost line.
pub spec fn tips_right(plot: Plot) -> Bool {
  twice_load_moment(plot) >= 2 * plot.load() * plot.lines[plot.lines.size - 1].at
}

// The pipe would tip that way if it also had a fixture of this weight.
pub spec fn tips_left_with(plot: Plot, extra: Pounds, at: Int) -> Bool {
  twice_load_moment(plot) + 2 * specks_per_hundredth * extra.units * at
    <= 2 * (plot.load() + specks_per_hundredth * extra.units) * plot.lines[0].at
}

pub spec fn tips_right_with(plot: Plot, extra: Pounds, at: Int) -> Bool {
  twice_load_moment(plot) + 2 * specks_per_hundredth * extra.units * at
    >= 2 * (plot.load() + specks_per_hundredth * extra.units) * plot.lines[plot.lines.size - 1].at
}

// Those two say just what would become of a plot that had the fixture added.
pub proof fn one_more_fixture(plot: Plot, heavier: Plot, extra: Item) {
  require heavier.length == plot.length and heavier.section == plot.section
  require heavier.lines == plot.lines and heavier.spreads == plot.spreads
  require heavier.fixtures == plot.fixtures + [extra]
  claim tips_left(heavier) == tips_left_with(plot, extra.pounds, extra.at)
  claim tips_right(heavier) == tips_right_with(plot, extra.pounds, extra.at)
}

// Where a line meets the pipe, and how hard it pulls.
pub spec data Pull { at: Int, tension: Int }

// One way that the pipe might hang. Each tension is a fraction, over the shared denominator. The
// offset and the tilt are the two constants of integration in `height`.
pub spec data Pose { pulls: [Pull], denominator: Int, offset: Int, tilt: Int }

pub spec fn total(pulls: [Pull]) -> Int { pulls.sum(pull => pull.tension) }
pub spec fn moment(pulls: [Pull]) -> Int { pulls.sum(pull => pull.tension * pull.at) }

// Each line has a tension, and the tensions balance both the load and its moment.
pub spec fn Pose.balances(self, plot: Plot) -> Bool {
  @denominator > 0
    and @pulls.size == plot.lines.size
    and (every i, pull in @pulls { pull.at == plot.lines[i].at })
    and total(@pulls) == @denominator * plot.load()
    and 2 * moment(@pulls) == @denominator * twice_load_moment(plot)
}

// The pipe's height above the lines' ends, times 24, the denominator and its stiffness EI. This is
// Macaulay's method: EI times the curvature is the moment of all the forces to the left of `x`.
pub spec fn Pose.height(self, plot: Plot, x: Int) -> Int {
  opaque
  4 * upward_bend(@pulls, x) - @denominator * droop(plot, x) + @offset + @tilt * x
}

// A line can only pull. One that pulls holds the pipe level with its end, and the pipe hangs at or
// above the end of one that doesn't.
pub spec fn Pose.is_at_rest(self, plot: Plot) -> Bool {
  @balances(plot) and every pull in @pulls {
    height = @height(plot, pull.at)
    pull.tension > 0 and height == 0 or pull.tension == 0 and height >= 0
  }
}

// How far the lines' pulls bend the pipe up at `x`, times 6, the denominator and EI.
pub spec fn upward_bend(pulls: [Pull], x: Int) -> Int {
  pulls.sum(pull => pull.tension * cube_past(pull.at, x))
}

// How far the load bends it down there, times 24 and EI.
pub spec fn droop(plot: Plot, x: Int) -> Int {
  plot.section.pounds_per_foot().units * x * x * x * x
    + 4 * specks_per_hundredth * plot.fixtures.sum(it => it.pounds.units * cube_past(it.at, x))
    + plot.spreads.sum(it => spread_droop(it, x))
}

// A spread load acts as one that starts at its left mark and never ends, less one that starts at
// its right mark.
pub spec fn spread_droop(spread: Spread, x: Int) -> Int {
  spread.per_foot.units * (fourth_past(spread.from, x) - fourth_past(spread.to, x))
}

pub spec fn fourth_past(at: Int, x: Int) -> Int { (x - at) * cube_past(at, x) }

// A force only bends the part of the pipe that's past it.
pub spec fn cube_past(at: Int, x: Int) -> Int {
  if x > at { (x - at) * (x - at) * (x - at) } else { 0 }
}

// These conditions leave no choice: any two poses at rest have the same tensions.
pub proof fn tensions_are_unique(plot: Plot, a: Pose, b: Pose) {
  require a.is_at_rest(plot), b.is_at_rest(plot)
  claim every i in 0..plot.lines.size {
    b.denominator * a.pulls[i].tension == a.denominator * b.pulls[i].tension
  }

  difference_is_zero(plot, a, b)
}

// A pipe that's refused really can't be held: its outermost line would have to carry it all, alone.
pub proof fn tipping_is_real(plot: Plot, pose: Pose) {
  require pose.is_at_rest(plot)
  claim if tips_left(plot) {
    every pull in pose.pulls[1..] { pull.tension == 0 }
  }

  claim if tips_right(plot) {
    every pull in pose.pulls[..pose.pulls.size - 1] { pull.tension == 0 }
  }

  lines_are_in_order(plot)
  if tips_left(plot) { none_pull_inside(pose.pulls, plot.lines[0].at, 1) }
  if tips_right(plot) {
    none_pull_inside(pose.pulls, plot.lines[plot.lines.size - 1].at, -1)
  }
}

// A spread load is where its marks say. It bends no part of the pipe that's to its left, and it
// bends the rest no more than its whole weight would at its left mark, and no less than at its
// right.
pub proof fn spread_acts_between_its_marks(spread: Spread, x: Int) {
  claim 4 * spread.load() * cube_past(spread.to, x) <= spread_droop(spread, x)
  claim spread_droop(spread, x) <= 4 * spread.load() * cube_past(spread.from, x)

  fourths_differ(spread.per_foot.units, spread.to - spread.from, x - spread.to)
}

// A spread load, without its name or its line in the file.
pub spec data Extent { per_foot: Int, from: Int, to: Int }

pub spec fn extents(plot: Plot) -> [Extent] {
  plot.spreads.map(it => Extent { per_foot: it.per_foot.units, from: it.from, to: it.to })
}

// The plots are alike, except that `load` in one is cut in two in the other. The two can be
// anywhere in the file.
pub spec fn is_split(whole: Plot, split: Plot, others: [Extent], load: Extent, cut: Int) -> Bool {
  whole.length == split.length
    and whole.section == split.section
    and whole.lines.map(it => it.at) == split.lines.map(it => it.at)
    and whole.fixtures.map(it => (it.pounds, it.at)) == split.fixtures.map(it => (it.pounds, it.at))
    and is_permutation(extents(whole), others + [load])
    and is_permutation(
      extents(split),
      others + [Extent { ..load, to: cut }, Extent { ..load, from: cut }],
    )
}

// Splitting a spread load changes neither the load nor its center, nor how the pipe comes to rest.
pub proof fn splitting_changes_nothing(
  whole: Plot,
  split: Plot,
  others: [Extent],
  load: Extent,
  cut: Int,
  pose: Pose,
) {
  require is_split(whole, split, others, load, cut)
  claim whole.load() == split.load() and twice_load_moment(whole) == twice_load_moment(split)
  claim tips_left(whole) == tips_left(split) and tips_right(whole) == tips_right(split)
  claim every x: Int { pose.height(whole, x) == pose.height(split, x) }
  claim pose.is_at_rest(whole) == pose.is_at_rest(split)

  same_load(whole, split, others, load, cut)
  same_moment(whole, split, others, load, cut)
  prove every x: Int { pose.height(whole, x) == pose.height(split, x) } by {
    same_droop(whole, split, others, load, cut, x)
  }
}
