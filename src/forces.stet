// The units that force is counted in. A plot and its report use hundredths of a pound, and the
// claims use specks. The solver has a finer unit of its own, which src/loading.stet gives.

// Its `units` are hundredths of a pound.
pub type Pounds = Decimal(2)
pub type Weight = Pounds where 0 < it <= 100_000

// A speck is a 192,000th of a pound. That's what a sixteenth of an inch weighs at a thousandth of a
// pound per foot, so a weight per foot's `units` are also its specks per sixteenth, and every load
// is a whole number of specks.
//
// This is only for claims. The code converts by its own figures, so a slip there can't change both.
pub const specks_per_hundredth = 1_920
