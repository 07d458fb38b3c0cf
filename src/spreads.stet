// A spread load: a weight that hangs evenly between two marks, such as a drape or a cable.
import ./forces { Pounds, Weight, specks_per_hundredth }
import ./marks { Sixteenths }
import ./refusals { Mistake }
import ./sections { PoundsPerFoot }

pub data Spread {
  line_number: Int,
  name: Text,
  per_foot: PoundsPerFoot,
  from: Sixteenths,
  to: Sixteenths,
} where from < to and per_foot > 0

// A spread load's weight, as the plot gives it.
pub type Amount = total(Weight) | per_foot(Rate)
pub type Rate = PoundsPerFoot where 0 < it <= 1_000

// The marks may come in either order.
pub fn Spread.new(
  line_number: Int,
  name: Str,
  amount: Amount,
  a: Sixteenths,
  b: Sixteenths,
) -> Spread {
  claim fails == (a == b)
  claim if succeeds {
    result.from == min(a, b) and result.to == max(a, b) and result.line_number == line_number
  }

  // None of a total is lost, and it gains less than a thousandth of a pound per foot.
  claim if succeeds {
    match amount {
      :total(pounds) =>
        0 <= result.load() - specks_per_hundredth * pounds.units < result.to - result.from
      :per_foot(rate) => result.per_foot == rate
    }
  }

  if a == b {
    fail Mistake { reason: "a spread load's two marks have to differ" }
  }

  (from, to) = (min(a, b), max(a, b))
  per_foot: PoundsPerFoot = match amount {
    :total(pounds) => PoundsPerFoot.units((10 * marks.per_foot * pounds.units).ceil_div(to - from))
    :per_foot(rate) => rate
  }

  Spread { line_number, name, per_foot, from, to }
}

// In specks.
pub spec fn Spread.load(self) -> Int { @per_foot.units * (@to - @from) }

// This is rounded up, and is only for show. The solver and the total load don't use it.
pub fn Spread.pounds(self) -> Pounds {
  claim 0 <= specks_per_hundredth * result.units - @load() < specks_per_hundredth

  Pounds.units((@per_foot.units * (@to - @from)).ceil_div(10 * marks.per_foot))
}
