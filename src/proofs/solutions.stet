// Why rounding the solver's tensions up keeps what's known about them.
part of solutions

proof fn rounded_sum_is_close(
  lifts: [Lift],
  exact: [Integer],
  denominator: Int,
  load: Int,
  rounded: Int,
) {
  require denominator > 0, sum_is_close(lifts, exact, denominator * loading.per_hundredth)
  require exact.sum(it => it.value()) == load * denominator
  require 0 <= rounded * loading.per_hundredth - load < loading.per_hundredth
  claim 0 <= lifts.sum(lift => lift.tension.units) - rounded <= lifts.size
}

// Every pose at rest has the tensions of the one that was found.
proof fn rounds_every_pose(plot: Plot, lifts: [Lift], found: Pose, pose: Pose) {
  require found.is_at_rest(plot), pose.is_at_rest(plot), are_rounded_up(lifts, found)
  claim are_rounded_up(lifts, pose)

  statics.tensions_are_unique(plot, found, pose)
  prove every i, lift in lifts {
    rounds_up_to(lift.tension.units, pose.pulls[i].tension, pose.denominator)
  } by {
    same_fraction(
      lift.tension.units,
      found.pulls[i].tension,
      found.denominator,
      pose.pulls[i].tension,
      pose.denominator,
    )
  }
}

proof fn same_fraction(hundredths: Int, a: Int, under_a: Int, b: Int, under_b: Int) {
  require under_a > 0, under_b > 0, under_b * a == under_a * b, rounds_up_to(hundredths, a, under_a)
  claim rounds_up_to(hundredths, b, under_b)
}
