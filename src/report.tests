// Compares the printed report with the model, starting from a plot's text. The expected figures
// and their wording are worked out here, without the program's help.
import math { pi }
import random
import ./model { Answer, Rig }
import ./reading

// Sizes are in thousandths of an inch.
data Tube { name: Text, diameter: Int, wall: Int }

const standard_tubes: List<Tube> = [
  Tube { name: "1 sch40", diameter: 1_315, wall: 133 },
  Tube { name: "1-1/4 sch80", diameter: 1_660, wall: 191 },
  Tube { name: "1-1/2 sch40", diameter: 1_900, wall: 145 },
  Tube { name: "2 sch80", diameter: 2_375, wall: 218 },
]

table Metal | weight: F64 | modulus: F64 | yield_stress: Int {
  steel     | 10.69       | 29e6         | 30_000
  aluminum  | 3.69        | 10e6         | 25_000
}

// A line's rating or a fixture's weight, and its position in sixteenths.
data Entry { hundredths: Int, at: Int }

// A spread load as it's written: thousandths of a pound per foot, or hundredths of a pound in all.
data Drape { is_per_foot: Bool, amount: Int, first: Int, second: Int }

fn Drape.ends(self) -> (Int, Int) { (min(@first, @second), max(@first, @second)) }
fn Drape.feet(self) -> F64 { feet((@first - @second).abs()) }

fn Drape.thousandths_per_foot(self) -> Int {
  if @is_per_foot { @amount } else { rounded_up(10 * F64(@amount) / @feet()) }
}

fn Drape.hundredths(self) -> F64 { F64(@thousandths_per_foot()) / 10 * @feet() }

data Sample {
  length: Int,
  tube: Tube,
  metal: Metal,
  lines: List<Entry>,
  fixtures: List<Entry>,
  drapes: List<Drape>,
}

// Up to six lines in no order, at any sixteenth. Now and then two are less than an inch apart.
fn random_sample(seed: Int, drape_count: Int) -> Sample {
  var rng = random.new(seed)
  length = 1_000 + rng.below(8_000)
  (diameter, wall) = (1_000 + rng.below(2_000), 50 + rng.below(450))
  custom = Tube { name: "{decimal(diameter, 3)} x {decimal(wall, 3)}", diameter, wall }
  tube = standard_tubes.get(rng.below(8)) else custom

  var places = Set.of([rng.below(length / 3), length - rng.below(length / 3)])
  for _ in 0..rng.below(4) { places.add(rng.below(length + 1)) }
  if rng.below(4) == 0 { places.add(places.keys()[0] + 1 + rng.below(15)) }
  lines = places.keys().map(at => Entry { hundredths: 1 + rng.below(100_000), at })
  fixtures = List.filled_by(rng.below(6), _ => Entry {
    hundredths: 1 + rng.below(20_000),
    at: rng.below(length + 1),
  })

  metal = Metal.all[rng.below(2)]

  // A drape often ends at an end of the pipe, a line or a fixture.
  landmarks = (lines + fixtures).map(it => it.at) + [0, length]
  drapes = List.filled_by(drape_count, _ => {
    first = landmarks.get(rng.below(2 * landmarks.size)) else rng.below(length + 1)
    second = (first + 1 + rng.below(length)) % (length + 1)
    Drape { is_per_foot: rng.below(2) == 0, amount: 1 + rng.below(20_000), first, second }
  })

  Sample { length, tube, metal, lines, fixtures, drapes }
}

// Few samples are otherwise so light that 25 lb would tip them.
fn Sample.lighten(edit self) {
  for edit it in @fixtures { it.hundredths = it.hundredths.ceil_div(50) }
  for edit it in @drapes { it.amount = it.amount.ceil_div(50) }
}

fn Sample.text(self) -> Text {
  var text = "length: {mark(@length)}\nsection: {@tube.name} {@metal.name}\n"
  for it in @fixtures {
    text.add("fixture: {decimal(it.hundredths, 2)} lb at {mark(it.at)}\n")
  }

  for it in @drapes {
    amount = if it.is_per_foot {
      "{decimal(it.amount, 3)} lb/ft"
    } else {
      "{decimal(it.amount, 2)} lb"
    }

    text.add("spread: {amount} from {mark(it.first)} to {mark(it.second)}\n")
  }

  for it in @lines {
    text.add("line L{it.at}: {decimal(it.hundredths, 2)} lb at {mark(it.at)}\n")
  }

  text
}

fn Sample.left_to_right(self) -> List<Entry> { @lines.sorted_by(line => line.at) }

fn Sample.thousandths_per_foot(self) -> Int {
  rounded_up(@metal.weight * F64((@tube.diameter - @tube.wall) * @tube.wall) / 1_000)
}

fn Sample.rig(self) -> Rig {
  Rig {
    length: feet(@length),
    pounds_per_foot: F64(@thousandths_per_foot()) / 1_000,
    lines: @left_to_right().map(line => feet(line.at)),
    fixtures: @fixtures.map(it => (F64(it.hundredths) / 100, feet(it.at))),
    spreads: @drapes.map(it => model.Spread {
      pounds_per_foot: F64(it.thousandths_per_foot()) / 1_000,
      from: feet(it.ends().0),
      to: feet(it.ends().1),
    }),
  }
}

fn Sample.second_moment(self) -> F64 {
  (outer, inner) = (F64(@tube.diameter) / 2_000, F64(@tube.diameter - 2 * @tube.wall) / 2_000)
  pi / 4 * (outer.powi(4) - inner.powi(4))
}

fn Sample.stress(self, answer: Answer, at: Int) -> F64 {
  12 * answer.moment(feet(at)).abs() * F64(@tube.diameter) / 2_000 / @second_moment()
}

// In inches.
fn Sample.height(self, answer: Answer, at: Int) -> F64 {
  1_728 * answer.height(feet(at)) / @metal.modulus / @second_moment()
}

fn feet(sixteenths: Int) -> F64 { F64(sixteenths) / 192 }

// A float that's a hair over a whole number stands for that number.
fn rounded_up(number: F64) -> Int { (number - 1e-6).ceil().to_int() else panic("it's finite") }

fn decimal(units: Int, places: Int) -> Text {
  one = 10.pow(places)
  "{units / one}.{(units % one).zero_pad(places)}"
}

fn lb(hundredths: Int) -> Text { "{decimal(hundredths, 2).with_commas()} lb" }

fn mark(at: Int) -> Text {
  common = (at % 16).gcd(16)
  fraction = if at % 16 == 0 { "" } else { " {at % 16 / common}/{16 / common}" }
  "{at / 192}'-{at % 192 / 16}{fraction}\""
}

// The report as far as the tensions' sum, with one space between words.
fn Sample.expected_rows(self, answer: Answer) -> List<Text> {
  per_foot = @thousandths_per_foot()
  tube = "{decimal(@tube.diameter, 3)} x {decimal(@tube.wall, 3)} in {@metal.name}"
  load = rounded_up(F64(per_foot) / 10 * feet(@length) + @drapes.sum(it => it.hundredths()))
    + @fixtures.sum(it => it.hundredths)
  var rows: List<Text> = ["Pipe {mark(@length)} of {tube}, {decimal(per_foot, 3)} lb/ft"]
  for it in @drapes {
    ends = "from {mark(it.ends().0)} to {mark(it.ends().1)}"
    weight = lb(rounded_up(it.hundredths()))
    rows.push("Spread {decimal(it.thousandths_per_foot(), 3)} lb/ft {ends}, {weight}")
  }

  drapes = if @drapes.is_empty() { "" } else { ", {@drapes.size.with_noun("spread load")}" }
  rows += [
    "Total load {lb(load)}, from the pipe{drapes} and {@fixtures.size.with_noun("fixture")}",
    "",
    "Line Name Position Tension Rating Used",
  ]

  var sum = 0
  for i, Entry { hundredths: rating, at } in @left_to_right() {
    tension = rounded_up(100 * answer.tension(i))
    sum += tension
    used = rounded_up(100 * F64(tension) / F64(rating))
    var row = "{i + 1} L{at} {mark(at)} {lb(tension)} {lb(rating)} {used}%"
    if tension == 0 {
      row.add(" SLACK: the pipe rises {@height(answer, at).to_fixed(2)} in")
    }

    if tension > rating { row.add(" OVERLOADED by {lb(tension - rating)}") }
    rows.push(row)
  }

  tolerance = "rounded up, so at most {lb(@lines.size)} over the load"
  rows + ["", "Tensions {lb(sum)} in all ({tolerance})"]
}

// Checks the rows for the peak stress and the lowest point against the model at every sixteenth of
// the pipe.
fn Sample.expect_extremes(self, answer: Answer, stress_row: Str, lowest_row: Str) {
  everywhere = List.filled_by(@length + 1, at => at)
  peak = everywhere.max_by(at => @stress(answer, at)) else panic("a pipe has ends")
  stress = @stress(answer, peak)
  limit = "{@metal.yield_stress.with_commas()} psi"
  verdict = if stress > F64(@metal.yield_stress) {
    "PAST YIELD ({limit}), so these figures can't be trusted"
  } else {
    "yield is {limit}"
  }

  expect stress_row
    == "Peak stress {rounded_up(stress).with_commas()} psi at {mark(peak)}; {verdict}"

  // The program samples the shape, and gives the place to the nearest inch.
  lowest = everywhere.min_by(at => @height(answer, at)) else panic("a pipe has ends")
  sag = @height(answer, lowest).abs().to_fixed(2)
  expect everywhere
    .filter(at => (at - lowest).abs() <= 8 + @length / 2_000 and (at % 16 == 0 or at == @length))
    .any(at => lowest_row == "Lowest point {sag} in below level, near {mark(at)}")
}

fn Sample.expected_warnings(self, answer: Answer) -> List<Text> {
  lines = @left_to_right()
  var rows = List<Text>()
  for i in 1..lines.size {
    gap = lines[i].at - lines[i - 1].at
    sum = rounded_up(100 * answer.tension(i - 1)) + rounded_up(100 * answer.tension(i))
    if lines.size > 2 and feet(gap) < 4 and sum > 0 {
      pair = "Lines {i} and {i + 1} are only {mark(gap)} apart"
      rows.push("Warning {pair}, so trim decides how they share {lb(sum)}")
    }
  }

  // The pipe is in balance, so its load is centered where its tensions are.
  var load = 0.0, moment = 0.0
  for i, line in lines {
    load += answer.tension(i)
    moment += answer.tension(i) * feet(line.at)
  }

  tenth = feet(lines[lines.size - 1].at - lines[0].at) / 10
  var end_rows = List<Text>()
  for (number, side, end) in [(1, "left", 0), (lines.size, "right", @length)] {
    heavier = Sample { ..self, fixtures: @fixtures + [Entry { hundredths: 2_500, at: end }] }
    if (moment / load - feet(lines[number - 1].at)).abs() < tenth {
      rows.push("Warning The pipe is close to tipping: its load is centered near line {number}")
    } else if model.solve(heavier.rig()) is none {
      end_rows.push(
        "Warning The pipe is close to tipping: 25 lb more at its {side} end would tip it"
      )
    }
  }

  rows += end_rows

  if List
      .filled_by(@length + 1, at => at)
      .any(at => @height(answer, at) < -12 * feet(@length) / 100) {
    rows.push("Warning The pipe sags more than a hundredth of its length")
  }

  rows
}

test "the report matches the model's, for any section, weight and sixteenth" {
  set_time_limit(120s)
  has_drapes = each(false, true)
  var reports = ""
  for seed in 0..700 {
    var sample = random_sample(seed, if has_drapes { 1 + seed % 3 } else { 0 })
    if seed >= 600 { sample.lighten() }
    plot = reading.read(sample.text())
    answer = model.solve(sample.rig()) else {
      expect solutions.solve(plot) fails
      reports.add("tips\n")
      continue
    }

    solution = solutions.solve(plot)
    report = write(plot, solution)
    rows = report.lines().map(row => row.words().list().join(" "))
    expected = sample.expected_rows(answer)
    expect rows[..expected.size] == expected
    sample.expect_extremes(answer, rows[expected.size], rows[expected.size + 1])
    expect rows[expected.size + 2..] == sample.expected_warnings(answer)

    is_flagged = report.contains("OVERLOADED") or report.contains("PAST YIELD")
    expect solution.is_within_limits(plot.section) != is_flagged
    reports.add(report)
  }

  // The samples have to reach each kind of answer.
  for kind in ["tips", "SLACK", "OVERLOADED", "PAST YIELD", "yield is 25", "yield is 30"] {
    expect reports.count(kind) >= 5
  }

  for warning in ["trim decides", "centered near", "left end", "right end", "sags more"] {
    expect reports.count(warning) >= 5
  }
}
