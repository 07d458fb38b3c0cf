// The weight that pulls the pipe down: its own, its fixtures' and its spread loads'.
//
// Distances are in sixteenths, and forces are in the solver's unit, a 24th of a speck. Each load is
// converted to it once, by `Loading.of`. Integrating a load only divides it by 2, 6 or 24, so no
// division here has a remainder.
import ./forces { specks_per_hundredth }
import ./marks
import ./plots { Item, Plot }
import ./spreads { Spread }
import ./statics

// How many of the solver's units there are in each of the others.
pub const per_speck = 24
pub const per_pound = per_speck * marks.per_foot * 1_000
pub const per_hundredth = per_pound / 100

data PointLoad { at: Int, force: Int }

pub type Loading {
  pub readonly plot: ProofOnly<Plot>,
  pub readonly length: Int,
  per_sixteenth: Int,
  points: List<PointLoad>,
  spreads: List<Spread>,
}
  claim @length == @plot.length
    and @per_sixteenth == per_speck * @plot.section.pounds_per_foot().units
  claim are_loads_of(@points, @plot.fixtures) and @spreads == @plot.spreads

spec fn are_loads_of(points: [PointLoad], fixtures: [Item]) -> Bool {
  points.size == fixtures.size and every i, point in points {
    point.at == fixtures[i].at
      and point.force == per_speck * specks_per_hundredth * fixtures[i].pounds.units
  }
}

pub fn Loading.of(plot: Plot) -> Loading {
  claim result.plot == plot
  claim result.total() == per_speck * plot.load()

  Loading {
    plot: proof_only(plot),
    length: plot.length,
    per_sixteenth: per_speck * plot.section.pounds_per_foot().units,
    points: plot.fixtures.map(it => PointLoad {
      at: it.at,
      force: it.pounds.units * per_hundredth,
    }),
    spreads: plot.spreads,
  }
}

pub fn Loading.total(self) -> i128 {
  claim result == per_speck * @plot.load()

  i128(@per_sixteenth) * @length
    + @points.sum(point => i128(point.force))
    + 24 * @spreads.sum(it => i128(it.per_foot.units) * (it.to - it.from))
}

// The moment about `x` of all the weight, which is positive if its center is to the left of `x`.
pub fn Loading.moment_about(self, x: Int) -> i128 {
  claim result == per_speck * @plot.load() * x - per_speck / 2 * statics.twice_load_moment(@plot)

  proof moments_add_up(@points, @plot.fixtures, @length)
  proof spread_moments_add_up(@spreads, @length)
  @moment_left_of(@length) - @total() * (@length - x)
}

proof fn moments_add_up(points: [PointLoad], fixtures: [Item], end: Int) {
  require are_loads_of(points, fixtures), every it in fixtures { it.at <= end }
  claim points.sum(point => point.force * max(end - point.at, 0))
    == per_hundredth
      * (end * fixtures.sum(it => it.pounds.units) - fixtures.sum(it => it.pounds.units * it.at))

  if points.size > 0 { moments_add_up(points[1..], fixtures[1..], end) }
}

proof fn spread_moments_add_up(spreads: [Spread], end: Int) {
  require every it in spreads { it.to <= end }
  claim twice_spread_moment(spreads, end)
    == 2 * end * spreads.sum(it => it.load()) - spreads.sum(it => it.load() * (it.from + it.to))

  if spreads.size > 0 { spread_moments_add_up(spreads[1..], end) }
}

spec fn twice_spread_moment(spreads: [Spread], x: Int) -> Int {
  spreads.sum(
    it => it.per_foot.units
      * (max(x - it.from, 0) * max(x - it.from, 0) - max(x - it.to, 0) * max(x - it.to, 0))
  )
}

// The moment about `x` of just the weight to its left.
pub fn Loading.moment_left_of(self, x: Int) -> i128 {
  claim result
    == @per_sixteenth / 2 * x * x
      + @points.sum(point => point.force * max(x - point.at, 0))
      + 12 * twice_spread_moment(@spreads, x)

  i128(@per_sixteenth / 2) * x * x
    + @points.sum(point => i128(point.force) * max(x - point.at, 0))
    + 12 * @spreads.sum(it => it.per_foot.units * (square_past(it.from, x) - square_past(it.to, x)))
}

// That moment, integrated twice from the pipe's left end.
pub fn Loading.droop(self, x: Int) -> i128 {
  claim result == statics.droop(@plot, x)

  proof droops_add_up(@points, @plot.fixtures, x)
  i128(@per_sixteenth / 24) * x * x * x * x
    + @points.sum(point => i128(point.force / 6) * max(x - point.at, 0).pow(3))
    + @spreads.sum(it => it.per_foot.units * (fourth_past(it.from, x) - fourth_past(it.to, x)))
}

// How far `x` is past a mark, squared. That's 0 if it isn't past it.
fn square_past(at: Int, x: Int) -> i128 { i128(max(x - at, 0)) * max(x - at, 0) }

fn fourth_past(at: Int, x: Int) -> i128 {
  claim result == statics.fourth_past(at, x)

  square_past(at, x) * square_past(at, x)
}

proof fn droops_add_up(points: [PointLoad], fixtures: [Item], x: Int) {
  require are_loads_of(points, fixtures)
  claim points.sum(point => point.force / 6 * max(x - point.at, 0).power(3))
    == per_hundredth / 6 * fixtures.sum(it => it.pounds.units * statics.cube_past(it.at, x))

  if points.size > 0 { droops_add_up(points[1..], fixtures[1..], x) }
}
