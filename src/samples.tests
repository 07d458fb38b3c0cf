// Plots for the other tests.
import ./plots { Plot }
import ./reading

// A plot of 1-1/2 sch40 steel. Positions are in feet, and each fixture is (pounds, position).
pub fn plot_in_feet(length: Int, lines: [Int], fixtures: [(Int, Int)] = []) -> Plot {
  plot_of(length * 192, lines.map(at => at * 192), fixtures.map(((lb, at)) => (lb, at * 192)))
}

// The same, with positions in sixteenths. Each spread load is (pounds per foot, from, to).
pub fn plot_of(
  length: Int,
  lines: [Int],
  fixtures: [(Int, Int)],
  spreads: [(Int, Int, Int)] = [],
) -> Plot {
  var text = "length: {mark(length)}\nsection: 1-1/2 sch40 steel\n"
  for at in lines { text.add("line: 500 lb at {mark(at)}\n") }
  for (pounds, at) in fixtures { text.add("fixture: {pounds} lb at {mark(at)}\n") }
  for (rate, from, to) in spreads {
    text.add("spread: {rate} lb/ft from {mark(from)} to {mark(to)}\n")
  }

  reading.read(text) catch e { panic("{e.reason}") }
}

fn mark(sixteenths: Int) -> Text { "{sixteenths / 16} {sixteenths % 16}/16\"" }

// What that pipe weighs, in pounds per inch.
pub const pipe_weight = 2.721 / 12

pub fn is_close(a: F64, b: F64) -> Bool { (a - b).abs() <= 1e-9 * max(a.abs(), b.abs()) }
