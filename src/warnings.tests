import ./reading
import ./samples { plot_at, plot_in_feet }

fn warnings_for(plot: Plot) -> List<Warning> { find(plot, solutions.solve(plot)) }

const both_ends: List<Warning> = [:easily_tipped(:left), :easily_tipped(:right)]

test "lines are close if they're less than four feet apart" {
  expect warnings_for(plot_at("20'", ["0'", `7'-9 3/4"`, `11'-9 11/16"`, "20'"]))
    == [:close_lines(1)]
  expect warnings_for(plot_at("20'", ["0'", `7'-9 3/4"`, `11'-9 3/4"`, "20'"])) == []
}

test "each close pair gets a warning, from left to right" {
  expect warnings_for(plot_in_feet(20, [19, 16, 13, 4, 1]))
    == [:close_lines(0), :close_lines(2), :close_lines(3)]
}

test "a close pair gets one if either line pulls, and none if both are slack" {
  plot = plot_in_feet(20, [5, 8, 10, 12, 15], [(30, 0), (30, 20)])
  expect solutions.solve(plot).lifts[1..4].all(lift => lift.status() is :slack)
  expect warnings_for(plot) == [:close_lines(0), :close_lines(3)]
}

test "a pipe with only two lines gets none, however close they are" {
  expect warnings_for(plot_at("10'", [`4'-11 15/16"`, `5'-0 1/16"`])) == both_ends
}

test "a load that's centered exactly a tenth of the way in isn't near a line" {
  // The bare pipe is centered at 5', and its lines are 2'-6" apart. 25 lb would tip either end, but
  // an end gets only one warning.
  expect warnings_for(plot_at("10'", [`4'-9"`, `7'-3"`])) == both_ends
  expect warnings_for(plot_at("10'", [`4'-9 1/16"`, `7'-3 1/16"`]))
    == [:near_tipping(0), :easily_tipped(:right)]
  expect warnings_for(plot_at("10'", [`2'-9"`, `5'-3"`])) == both_ends
  expect warnings_for(plot_at("10'", [`2'-8 15/16"`, `5'-2 15/16"`]))
    == [:near_tipping(1), :easily_tipped(:left)]
}

test "a pound that's a sixteenth off center is enough to pass that tenth" {
  expect warnings_for(plot_at("10'", [`4'-9"`, `7'-3"`], [(1, `4'-11 15/16"`)]))
    == [:near_tipping(0), :easily_tipped(:right)]
  expect warnings_for(plot_at("10'", [`4'-9"`, `7'-3"`], [(1, `5'-0 1/16"`)])) == both_ends
}

test "the tenth is measured between the outermost lines, even if one is slack" {
  plot = plot_in_feet(20, [0, 10, 20], [(900, 1)])
  expect solutions.solve(plot).lifts[2].status() is :slack
  expect warnings_for(plot) == [:near_tipping(0)]
}

// With 100 lb centered at 10', 25 lb at an end moves the center by just 2'.
test "an end gets a warning if 25 lb would bring the load's center as far as its line" {
  (first, last, expected) = each(
    ("8'", "12'", both_ends),
    (`7'-11 15/16"`, "12'", both_ends[1..].list()),
    ("8'", `12'-0 1/16"`, both_ends[..1].list()),
    (`7'-11 15/16"`, `12'-0 1/16"`, List<Warning>()),
  )

  rig = "length: 20'\nsection: 1-1/2 sch40 steel\nfixture: 45.58 lb at 10'\n"
  expect warnings_for(reading.read("{rig}line: 500 lb at {first}\nline: 500 lb at {last}"))
    == expected
}

test "an end's warning comes after those for close lines and tipping, and before the sag's" {
  expect warnings_for(plot_at("30'", ["12'", "13'", `15'-2"`]))
    == [:close_lines(0), :close_lines(1), :near_tipping(2), :easily_tipped(:left), :deep_sag]
}

// By the textbook, this pipe sags 1.0900 in by itself, and 0.032047 in more for each pound in the
// middle. So it reaches 2.4 in at 40.879 lb, and both of these sags are printed as 2.40 in.
test "a hundredth of a pound takes the sag past a hundredth of the length" {
  rig = "length: 20'\nsection: 1-1/2 sch40 steel\nline: 500 lb at 0'\nline: 500 lb at 20'\n"
  expect warnings_for(reading.read("{rig}fixture: 40.87 lb at 10'")) == []
  expect warnings_for(reading.read("{rig}fixture: 40.88 lb at 10'")) == [:deep_sag]
}

test "an end that rises that far isn't a sag" {
  plot = plot_in_feet(20, [0, 10, 20], [(400, 5)])
  expect solutions.solve(plot).lifts[2].height > 2.4
  expect warnings_for(plot) == []
}
