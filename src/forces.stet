// The units that weights, ratings and tensions are counted in.

pub type Pounds = Decimal(2)
pub type Weight = Pounds where 0 < it <= 100_000
