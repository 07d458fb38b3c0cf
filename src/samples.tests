// Plots for the other tests.
import ./marks
import ./plots { Plot }
import ./reading

// Each of these ends with a line break, so a test can add statements to it.
pub const heading = "length: 20'\nsection: 1-1/2 sch40 steel\n"
pub const two_lines = "{heading}line: 500 lb at 2'\nline: 500 lb at 18'\n"

pub const three_lines = """
  length: 20'
  section: 1-1/2 sch40 steel
  line left: 500 lb at 0'
  line center: 200 lb at 10'
  line: 500 lb at 20'

  """

pub const lines_from_center = """
  length: 20'-0"
  section: 1-1/2 sch40 steel
  line: 500 lb at 8'-0" left of center
  line: 500 lb at 8'-0" right of center

  """

pub const forty_feet = """
  length: 40'-0"
  section: 1-1/2 sch40 steel
  line: 500 lb at 4'-0"
  line: 500 lb at 20'-0"
  line: 500 lb at 36'-0"

  """

// A full electric, with rows and spread loads that overlap.
pub const crowded = """
  length: 56'-0"
  section: 1-1/2 sch40 steel
  line Short: 215 lb at 3'-0"
  line Short center: 215 lb at 13'-0"
  line Mid SR: 215 lb at 23'-0"
  line Mid SL: 215 lb at 33'-0"
  line Long center: 215 lb at 43'-0"
  line Long: 215 lb at 53'-0"
  row Ellipsoidals: 26 x 18 lb from 6'-0" every 1'-6"
  row Movers: 4 x 55 lb from 12'-0" every 11'-0"
  fixture Scroller: 7.5 lb at 12'-0"
  spread: 0.275 lb/ft from 0'-0" to 45'-0"
  spread Raceway: 2 lb/ft from 6'-0" to 50'-0"
  """

// These give a position in sixteenths, as in `3 * foot + inch` or `mark("3'")`.
pub const inch = 16
pub const foot = 12 * inch

pub fn mark(text: Str) -> Int {
  marks.read(text) catch _ { panic("a sample's mark can be read") }
}

// A plot of 1-1/2 sch40 steel. Positions are in feet, and each fixture is (pounds, position).
pub fn plot_in_feet(length: Int, lines: [Int], fixtures: [(Int, Int)] = []) -> Plot {
  plot_of(length * foot, lines.map(at => at * foot), fixtures.map(((lb, at)) => (lb, at * foot)))
}

// The same, with positions as a plot gives them. Each spread load is (pounds per foot, from, to).
pub fn plot_at(
  length: Str,
  lines: [Str],
  fixtures: [(Int, Str)] = [],
  spreads: [(Int, Str, Str)] = [],
) -> Plot {
  plot_of(
    mark(length),
    lines.map(mark),
    fixtures.map(((pounds, at)) => (pounds, mark(at))),
    spreads.map(((rate, from, to)) => (rate, mark(from), mark(to))),
  )
}

// The same, with positions in sixteenths, for a test that works them out.
pub fn plot_of(
  length: Int,
  lines: [Int],
  fixtures: [(Int, Int)],
  spreads: [(Int, Int, Int)] = [],
) -> Plot {
  var text = "length: {written(length)}\nsection: 1-1/2 sch40 steel\n"
  for at in lines { text.add("line: 500 lb at {written(at)}\n") }
  for (pounds, at) in fixtures { text.add("fixture: {pounds} lb at {written(at)}\n") }
  for (rate, from, to) in spreads {
    text.add("spread: {rate} lb/ft from {written(from)} to {written(to)}\n")
  }

  reading.read(text) catch e { panic("{e.reason}") }
}

fn written(sixteenths: Int) -> Text { "{sixteenths / 16} {sixteenths % 16}/16\"" }

// What that pipe weighs, in pounds per inch.
pub const pipe_weight = 2.721 / 12

pub fn is_close(a: F64, b: F64) -> Bool { (a - b).abs() <= 1e-9 * max(a.abs(), b.abs()) }
