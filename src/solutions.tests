import random
import ./marks
import ./reading
import ./samples { plot_in_feet, plot_of }
import ./warnings

fn Solution.tensions(self) -> List<Pounds> { @lifts.map(lift => lift.tension) }

test "tensions and the total are rounded up to a hundredth" {
  // The pipe weighs 27.21 lb, so each line has 63.605 lb.
  solution = solve(plot_in_feet(10, [0, 10], [(100, 5)]))
  expect solution.tensions() == [63.61, 63.61]
  expect solution.total_load == 127.21 and solution.tolerance() == 0.02
}

test "stress and sag are in psi and inches" {
  // This is 3,408 inch-pounds on a section modulus of 0.3262 cubic inches.
  solution = solve(plot_in_feet(10, [0, 10], [(100, 5)]))
  expect solution.most_stressed.at == 960 and solution.most_stressed.stress.round() == 10_448
  expect solution.lowest().height.to_fixed(3) == "-0.469"
  expect solution.shape[0].at == 0 and solution.shape[solution.shape.size - 1].at == 1920
}

test "a line at its rating holds, and one that's the least bit over doesn't" {
  // The pipe weighs 272.10 lb, so with 727.90 lb in the middle each line has just 500 lb.
  rig = "length: 100'\nsection: 1-1/2 sch40 steel\nline: 500 lb at 0'\nline: 500 lb at 100'\n"
  level = solve(reading.read("{rig}fixture: 727.9 lb at 50'"))
  expect level.lifts.map(lift => (lift.status(), lift.percent_of_rating()))
    == [(:holds, 100), (:holds, 100)]

  // Moving a hundredth of a pound by a sixteenth shifts half a millionth of a pound.
  nudged = solve(reading.read("{rig}fixture: 727.89 lb at 50'\nfixture: 0.01 lb at 50'-0 1/16\""))
  expect nudged.tensions() == [500, 500.01]
  expect nudged.lifts[1].status() == :overloaded and nudged.lifts[1].percent_of_rating() == 101
}

test "a slack line has no tension, and the pipe is above its end" {
  far = solve(plot_in_feet(20, [0, 10, 20], [(320, 5)])).lifts[2]
  expect far.status() == :slack and far.height > 0
}

test "the largest numbers that a plot allows don't overflow" {
  section = each("100 x 50 steel", "0.002 x 0.001 aluminum")
  first = each(`0'`, `499'-11 15/16"`)
  solution = solve(reading.read("""
    length: 1000'
    section: {section}
    line: 0.01 lb at {first}
    line: 100000 lb at 500'-0 1/16"
    line: 100000 lb at 1000'
    {"fixture: 100000 lb at 0'\nfixture: 100000 lb at 1000'\n".repeat(50)}
    """))
  expect solution.total_load > 10_000_000 and solution.lifts[0].status() == :overloaded
}

test "the densest and the heaviest spread loads don't overflow" {
  section = each("100 x 50 steel", "0.002 x 0.001 aluminum")
  spreads = "spread: 100000 lb from 0' to 1/16\"\nspread: 1000 lb/ft from 0' to 1000'\n"
  solution = solve(reading.read("""
    length: 1000'
    section: {section}
    line: 0.01 lb at 0'
    line: 100000 lb at 500'-0 1/16"
    line: 100000 lb at 1000'
    {spreads.repeat(500)}
    """))
  expect solution.total_load > 550_000_000 and solution.lifts[0].status() == :overloaded
}

test "splitting a spread load changes nothing in the solution, and no warning" {
  for seed in 0..100 {
    var rng = random.new(seed)
    lines: List<Int> = [rng.below(900), 1_000 + rng.below(2_000), 3_840 - rng.below(800)]
    fixtures: List<(Int, Int)> = [(1 + rng.below(40), rng.below(3_841))]
    (rate, from, to) = (1 + rng.below(30), rng.below(1_900), 3_840 - rng.below(1_900))
    cut = from + 1 + rng.below(to - from - 1)
    whole = plot_of(3_840, lines, fixtures, [(rate, from, to)])
    split = plot_of(3_840, lines, fixtures, [(rate, to, cut), (rate, from, cut)])
    expect solve(whole) == solve(split)
    expect warnings.find(whole, solve(whole)) == warnings.find(split, solve(split))
  }
}

// The claims are about calls that return, so this looks for a panic or a search that never ends.
// Crowded lines and equal weights on a nearly weightless pipe make the most ties.
test "the search ends on a crowded pipe" {
  for seed in 0..1_000 {
    var rng = random.new(seed)
    length = 2 + rng.below(20)
    var text = "length: {marks.write(length)}\nsection: 0.002 x 0.001 aluminum\n"
    for at in 0..=length {
      if at == 0 or at == length or rng.below(3) > 0 {
        text.add("line: 1 lb at {marks.write(at)}\n")
      }

      if rng.below(6) == 0 { text.add("fixture: 100000 lb at {marks.write(at)}\n") }
    }

    // With a line at each end, the pipe can't tip.
    expect solve(reading.read(text)) succeeds
  }
}

type Mark = Int where 0 <= it <= 7_680

test "any plot tips or is solved, with tensions that add up" (
  lines: Set<Mark>,
  loads: List<(u8, Mark)>,
) {
  if lines.size < 2 { return }
  fixtures = loads.map(((pounds, at)) => (Int(pounds) + 1, Int(at)))
  solution = solve(plot_of(7_680, lines.keys().map(at => Int(at)), fixtures)) catch _ { return }
  expected = Pounds.units(10_884 + 100 * fixtures.sum(((pounds, _)) => pounds))
  expect solution.total_load == expected
  expect expected <= solution.tensions().sum() <= expected + solution.tolerance()
}
