// Why a load that's centered well inside the lines has to be shared among them.
part of warnings

// Pulls that are within `reach` of `x` turn the pipe about it by at most their total times that.
proof fn turn_is_limited(pulls: [statics.Pull], x: Int, reach: Int) {
  require every pull in pulls { pull.tension >= 0 and (pull.at - x).abs() <= reach }
  claim (statics.moment(pulls) - statics.total(pulls) * x).abs() <= statics.total(pulls) * reach

  if pulls.size > 0 { turn_is_limited(pulls[1..], x, reach) }
}

// An outermost line doesn't turn the pipe about itself.
proof fn others_turn(pulls: [statics.Pull], i: Int, reach: Int) {
  require pulls.size > 0, i == 0 or i == pulls.size - 1
  require every pull in pulls { pull.tension >= 0 and (pull.at - pulls[i].at).abs() <= reach }
  claim (statics.moment(pulls) - statics.total(pulls) * pulls[i].at).abs()
    <= (statics.total(pulls) - pulls[i].tension) * reach

  turn_is_limited(if i == 0 { pulls[1..] } else { pulls[..i] }, pulls[i].at, reach)
}

proof fn others_share(denominator: Int, load: Int, twice_turn: Int, others: Int, outer_span: Int) {
  require denominator > 0, outer_span > 0, 10 * twice_turn.abs() >= 2 * load * outer_span
  require (denominator * twice_turn).abs() <= 2 * others * outer_span
  claim 10 * others >= denominator * load
}
