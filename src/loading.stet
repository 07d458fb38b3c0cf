// The weight that pulls the pipe down: its own, its fixtures' and its spread loads'.
//
// Distances are in sixteenths, and forces are in the solver's unit, a 24th of a speck. Each load is
// converted to it once, by `Loading.of`. Integrating a load only divides it by 2, 6 or 24, so no
// division here has a remainder.
part proofs/loading

import ./forces { specks_per_hundredth }
import ./marks { Sixteenths }
import ./plots { Item, Plot }
import ./spreads { Spread }
import ./statics

// How many of the solver's units there are in each of the others.
pub const per_speck = 24
pub const per_pound = per_speck * marks.per_foot * 1_000
pub const per_hundredth = per_pound / 100

data PointLoad { at: Int, force: Int }
data SpreadLoad { from: Sixteenths, to: Sixteenths, per_sixteenth: Int }

pub type Loading {
  pub readonly plot: ProofOnly<Plot>,
  pub readonly length: Int,
  per_sixteenth: Int,
  points: List<PointLoad>,
  spreads: List<SpreadLoad>,
}
  claim @length == @plot.length
    and @per_sixteenth == per_speck * @plot.section.pounds_per_foot().units
  claim are_point_loads_of(@points, @plot.fixtures) and are_spread_loads_of(@spreads, @plot.spreads)

spec fn are_point_loads_of(points: [PointLoad], fixtures: [Item]) -> Bool {
  points.size == fixtures.size and every i, point in points {
    point.at == fixtures[i].at
      and point.force == per_speck * specks_per_hundredth * fixtures[i].pounds.units
  }
}

spec fn are_spread_loads_of(loads: [SpreadLoad], spreads: [Spread]) -> Bool {
  loads.size == spreads.size and every i, load in loads {
    load.from == spreads[i].from
      and load.to == spreads[i].to
      and load.per_sixteenth == per_speck * spreads[i].per_foot.units
  }
}

pub fn Loading.of(plot: Plot) -> Loading {
  claim result.plot == plot
  claim result.total() == per_speck * plot.load()

  Loading {
    plot: proof_only(plot),
    length: plot.length,
    per_sixteenth: per_speck * plot.section.pounds_per_foot().units,
    points: plot.fixtures.map(it => PointLoad {
      at: it.at,
      force: it.pounds.units * per_hundredth,
    }),
    spreads: plot.spreads.map(it => SpreadLoad {
      from: it.from,
      to: it.to,
      per_sixteenth: per_speck * it.per_foot.units,
    }),
  }
}

pub fn Loading.total(self) -> i128 {
  claim result == per_speck * @plot.load()

  i128(@per_sixteenth) * @length
    + @points.sum(point => i128(point.force))
    + @spreads.sum(it => i128(it.per_sixteenth) * (it.to - it.from))
}

// The moment about `x` of all the weight, which is positive if its center is to the left of `x`.
pub fn Loading.moment_about(self, x: Int) -> i128 {
  claim result == per_speck * @plot.load() * x - per_speck / 2 * statics.twice_load_moment(@plot)

  proof moments_add_up(@points, @plot.fixtures, @length)
  proof spread_moments_add_up(@spreads, @plot.spreads, @length)
  @moment_left_of(@length) - @total() * (@length - x)
}

// Twice the moment about `x` of the part that's to its left.
spec fn SpreadLoad.twice_moment(self, x: Int) -> Int {
  (past_from, past_to) = (max(x - @from, 0), max(x - @to, 0))
  @per_sixteenth * (past_from * past_from - past_to * past_to)
}

// The moment about `x` of just the weight to its left.
pub fn Loading.moment_left_of(self, x: Int) -> i128 {
  claim result
    == @per_sixteenth / 2 * x * x
      + @points.sum(point => point.force * max(x - point.at, 0))
      + @spreads.sum(it => it.twice_moment(x)) / 2

  i128(@per_sixteenth / 2) * x * x
    + @points.sum(point => i128(point.force) * max(x - point.at, 0))
    + @spreads.sum(it => it.per_sixteenth * (square_past(it.from, x) - square_past(it.to, x))) / 2
}

// That moment, integrated twice from the pipe's left end.
pub fn Loading.droop(self, x: Int) -> i128 {
  claim result == statics.droop(@plot, x)

  proof droops_add_up(@points, @plot.fixtures, x)
  i128(@per_sixteenth / 24) * x * x * x * x
    + @points.sum(point => i128(point.force / 6) * max(x - point.at, 0).pow(3))
    + @droop_of_spreads(x)
}

// Dividing the sum is quicker than dividing each of its terms.
fn Loading.droop_of_spreads(self, x: Int) -> i128 {
  claim result == @plot.spreads.sum(it => statics.spread_droop(it, x))

  proof spread_droops_add_up(@spreads, @plot.spreads, x)
  @spreads.sum(it => it.per_sixteenth * (fourth_past(it.from, x) - fourth_past(it.to, x))) / 24
}

// How far `x` is past a mark, squared. That's 0 if it isn't past it.
fn square_past(at: Int, x: Int) -> i128 { i128(max(x - at, 0)) * max(x - at, 0) }

fn fourth_past(at: Int, x: Int) -> i128 {
  claim result == statics.fourth_past(at, x)

  square_past(at, x) * square_past(at, x)
}
