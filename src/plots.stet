// The plot: a pipe, the lines that lift it, and the fixtures and spread loads that hang on it.
import ./forces { Weight, specks_per_hundredth }
import ./marks { Sixteenths }
import ./refusals { Refusal }
import ./sections { Section }
import ./spreads { Spread }

// These limits are far beyond any batten's. They keep the beam's sums inside an i128.
pub const longest_pipe = 1_000 * marks.per_foot
pub type Position = Int where 0 <= it <= longest_pipe
pub type Length = Position where it > 0

// A lift line, whose `pounds` is its rating, or a fixture, whose `pounds` is its weight.
pub data Item { line_number: Int, name: Text, pounds: Weight, at: Sixteenths }

pub type Plot {
  pub readonly length: Length,
  pub readonly section: Section,
  pub readonly lines: List<Item>,  // These run from left to right.
  pub readonly fixtures: List<Item>,
  pub readonly spreads: List<Spread>,
}
  claim every line in @lines { 0 <= line.at <= @length }
  claim every fixture in @fixtures { 0 <= fixture.at <= @length }
  claim every spread in @spreads { 0 <= spread.from and spread.to <= @length }
  claim @lines.size >= 2
  claim every i in 1..@lines.size { @lines[i - 1].at < @lines[i].at }

// Left is toward the end that marks are measured from.
pub type Side = left | right

// Returns the line's index.
pub fn Plot.outermost_line(self, side: Side) -> Int {
  claim 0 <= result < @lines.size
  claim every line in @lines {
    if side is :left { @lines[result].at <= line.at } else { @lines[result].at >= line.at }
  }

  match side {
    :left => 0
    :right => @lines.size - 1
  }
}

// What the pipe and all that's on it weigh, in specks.
pub spec fn Plot.load(self) -> Int {
  @section.pounds_per_foot().units * @length
    + specks_per_hundredth * @fixtures.sum(it => it.pounds.units)
    + @spreads.sum(it => it.load())
}

pub fn Plot.new(
  length: Length,
  section: Section,
  lines: [Item],
  fixtures: [Item],
  spreads: [Spread],
) -> Plot {
  claim if succeeds {
    is_permutation(result.lines, lines)
      and result.fixtures == fixtures
      and result.spreads == spreads
  }

  claim if succeeds { result.length == length and result.section == section }

  refuse_any_off_pipe(lines, length, "lift line")
  refuse_any_off_pipe(fixtures, length, "fixture")
  refuse_any_spread_off_pipe(spreads, length)
  if lines.size < 2 {
    fail Refusal { line_number: none, reason: "a pipe needs at least two lift lines" }
  }

  in_order = lines.sorted_by(line => line.at)
  for i in 1..in_order.size {
    if in_order[i].at <= in_order[i - 1].at {
      fail in_order[i].refusal("there's already a lift line at {marks.write(in_order[i].at)}")
    }
  }

  Plot { length, section, lines: in_order, fixtures, spreads }
}

fn refuse_any_off_pipe(items: [Item], length: Length, kind: Str) {
  claim succeeds == every item in items { 0 <= item.at <= length }
  claim if fails Refusal { line_number, .. } {
    any item in items {
      line_number == item.line_number and not (0 <= item.at <= length)
    }
  }

  stray = items.first_where(item => item.at < 0 or item.at > length) else return
  fail stray.refusal(beyond_end(kind, stray.at, length))
}

fn refuse_any_spread_off_pipe(spreads: [Spread], length: Length) {
  claim succeeds == every spread in spreads { 0 <= spread.from and spread.to <= length }
  claim if fails Refusal { line_number, .. } {
    any spread in spreads {
      line_number == spread.line_number and (spread.from < 0 or spread.to > length)
    }
  }

  stray = spreads.first_where(spread => spread.from < 0 or spread.to > length) else return
  at = if stray.from < 0 { stray.from } else { stray.to }
  fail Refusal {
    line_number: stray.line_number,
    reason: beyond_end("spread load's end", at, length),
  }
}

fn beyond_end(kind: Str, at: Sixteenths, length: Length) -> Text {
  end = if at < 0 { "left" } else { "right" }
  "the {kind} at {marks.write(at)} is beyond the {end} end of the {marks.write(length)} pipe"
}

fn Item.refusal(self, reason: Str) -> Refusal { Refusal { line_number: @line_number, reason } }
