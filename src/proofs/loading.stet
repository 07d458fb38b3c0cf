// Why the converted loads have the moment and the droop that src/statics.stet gives the plot's.
part of loading

proof fn moments_add_up(points: [PointLoad], fixtures: [Item], end: Int) {
  require are_point_loads_of(points, fixtures), every it in fixtures { it.at <= end }
  claim points.sum(point => point.force * max(end - point.at, 0))
    == per_hundredth
      * (end * fixtures.sum(it => it.pounds.units) - fixtures.sum(it => it.pounds.units * it.at))

  if points.size > 0 { moments_add_up(points[1..], fixtures[1..], end) }
}

proof fn spread_moments_add_up(loads: [SpreadLoad], spreads: [Spread], end: Int) {
  require are_spread_loads_of(loads, spreads), every it in spreads { it.to <= end }
  claim loads.sum(it => it.twice_moment(end))
    == 2 * per_speck * end * spreads.sum(it => it.load())
      - per_speck * spreads.sum(it => it.load() * (it.from + it.to))

  if loads.size > 0 {
    spread_moments_add_up(loads[1..], spreads[1..], end)
    acts_at_its_middle(loads[0], spreads[0], end)
  }
}

proof fn acts_at_its_middle(load: SpreadLoad, spread: Spread, end: Int) {
  require load.from == spread.from, load.to == spread.to, spread.to <= end
  require load.per_sixteenth == per_speck * spread.per_foot.units
  claim load.twice_moment(end)
    == 2 * per_speck * end * spread.load() - per_speck * spread.load() * (spread.from + spread.to)
}

proof fn droops_add_up(points: [PointLoad], fixtures: [Item], x: Int) {
  require are_point_loads_of(points, fixtures)
  claim points.sum(point => point.force / 6 * max(x - point.at, 0).power(3))
    == per_hundredth / 6 * fixtures.sum(it => it.pounds.units * statics.cube_past(it.at, x))

  if points.size > 0 { droops_add_up(points[1..], fixtures[1..], x) }
}

proof fn spread_droops_add_up(loads: [SpreadLoad], spreads: [Spread], x: Int) {
  require are_spread_loads_of(loads, spreads)
  claim loads.sum(
    it => it.per_sixteenth * (statics.fourth_past(it.from, x) - statics.fourth_past(it.to, x))
  ) == per_speck * spreads.sum(it => statics.spread_droop(it, x))

  if loads.size > 0 { spread_droops_add_up(loads[1..], spreads[1..], x) }
}
