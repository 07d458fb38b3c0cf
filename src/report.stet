// What the command prints.
import printf
import unicode
import ./forces { Pounds }
import ./marks
import ./plots { Plot, Side }
import ./solutions { Lift, Solution }
import ./spreads { Spread }
import ./warnings { Warning }

pub fn write(plot: Plot, solution: Solution) -> Text {
  section = plot.section
  tube = "{section.diameter} x {section.wall} in {section.material.name}"
  spread_rows = plot.spreads.map(it => "\nSpread       {spread(it)}")
  sum = solution.lifts.sum(lift => lift.tension)
  tolerance = "rounded up, so at most {pounds(solution.tolerance())} over the load"
  lowest = solution.lowest()
  warning_rows =
    warnings.find(plot, solution).map(it => "Warning      {warning(it, plot, solution.lifts)}\n")
  """
    Pipe         {marks.write(plot.length)} of {tube}, {section.pounds_per_foot()} lb/ft{spread_rows.join("")}
    Total load   {pounds(solution.total_load)}, from {sources(plot)}

    {lift_table(solution.lifts)}
    Tensions     {pounds(sum)} in all ({tolerance})
    Peak stress  {stress(plot, solution)}
    Lowest point {inches(lowest.height)} below level, near {marks.write(nearest_inch(lowest.at, plot))}
    {warning_rows.join("")}
    """
}

fn spread(it: Spread) -> Text {
  name = if it.name.is_empty() { "" } else { "{printf.replace_control_chars(it.name)}: " }
  ends = "from {marks.write(it.from)} to {marks.write(it.to)}"
  "{name}{it.per_foot} lb/ft {ends}, {pounds(it.pounds())}"
}

fn sources(plot: Plot) -> Text {
  fixtures = plot.fixtures.size.with_noun("fixture", "fixtures")
  if plot.spreads.is_empty() { return "the pipe and {fixtures}" }
  "the pipe, {plot.spreads.size.with_noun("spread load", "spread loads")} and {fixtures}"
}

fn lift_table(lifts: [Lift]) -> Text {
  var rows: List<List<Text>> = [["Line", "Name", "Position", "Tension", "Rating", "Used"]]
  for index, lift in lifts {
    var row: List<Text> = [
      "{index + 1}",
      lift.line.name,
      marks.write(lift.line.at),
      pounds(lift.tension),
      pounds(lift.line.pounds),
      "{lift.percent_of_rating()}%",
    ]

    match lift.status() {
      :holds => {}
      :slack => row.push("SLACK: the pipe rises {inches(lift.height)}")
      :overloaded => row.push("OVERLOADED by {pounds(lift.tension - lift.line.pounds)}")
    }

    rows.push(row)
  }

  unicode.format_table(rows, [:right, :left, :left, :right, :right, :right])
}

fn stress(plot: Plot, solution: Solution) -> Text {
  peak = solution.most_stressed
  limit = psi(F64(plot.section.material.yield_psi))
  verdict = if solution.yields(plot.section) {
    "PAST YIELD ({limit}), so these figures can't be trusted"
  } else {
    "yield is {limit}"
  }

  "{psi(peak.stress)} at {marks.write(peak.at)}; {verdict}"
}

fn warning(it: Warning, plot: Plot, lifts: [Lift]) -> Text {
  match it {
    :close_lines(left) => {
      gap = marks.write(lifts[left + 1].line.at - lifts[left].line.at)
      shared_load = pounds(lifts[left].tension + lifts[left + 1].tension)
      "Lines {left + 1} and {left + 2} are only {gap} apart, so trim decides how they share {shared_load}"
    }
    :load_near_line(side) => {
      "The pipe is close to tipping: its load is centered near line {plot.outermost_line(side) + 1}"
    }
    :easily_tipped(side) => {
      "The pipe is close to tipping: {warnings.extra_pounds} lb more at its {side.name} end would tip it"
    }
    :deep_sag => "The pipe sags more than a hundredth of its length"
  }
}

// The shape is only sampled, so its lowest point isn't known to a sixteenth.
fn nearest_inch(at: Int, plot: Plot) -> Int {
  min((at + marks.per_inch / 2) / marks.per_inch * marks.per_inch, plot.length)
}

pub fn tipping(side: Side) -> Text {
  "the pipe would tip: its load is centered at or beyond the {side.name}most lift line"
}

pub fn pounds(force: Pounds) -> Text { "{force.text().with_commas()} lb" }
pub fn psi(stress: F64) -> Text { "{stress.ceil().to_fixed(0).with_commas()} psi" }
pub fn inches(height: F64) -> Text { "{height.abs().to_fixed(2)} in" }
