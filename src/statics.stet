// What the right answer for a plot is. These definitions are only for claims, and they say nothing
// about how the program finds that answer.
//
// Distances are in sixteenths from the pipe's left end, and forces are in the unit of `Plot.load`.
import ./plots { Plot }

// Twice the load's moment about the left end. The pipe's own weight acts at its middle.
pub spec fn twice_load_moment(plot: Plot) -> Int {
  plot.section.pounds_per_foot().units * plot.length * plot.length
    + 2 * 1_920 * plot.fixtures.sum(it => it.pounds.units * it.at)
}

// The load is centered at or beyond the leftmost line.
pub spec fn tips_left(plot: Plot) -> Bool {
  twice_load_moment(plot) <= 2 * plot.load() * plot.lines[0].at
}

// The load is centered at or beyond the rightmost line.
pub spec fn tips_right(plot: Plot) -> Bool {
  twice_load_moment(plot) >= 2 * plot.load() * plot.lines[plot.lines.size - 1].at
}
