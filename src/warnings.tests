import server/scenarios
import ./main { expect_report }
import ./reading
import ./samples { plot_at, plot_in_feet }

fn warnings_for(plot: Plot) -> List<Warning> { find(plot, solutions.solve(plot)) }

const both_ends: List<Warning> = [:easily_tipped(:left), :easily_tipped(:right)]

// ---- Close lines ----

test "lines are close if they're less than four feet apart" {
  expect warnings_for(plot_at("20'", ["0'", `7'-9 3/4"`, `11'-9 11/16"`, "20'"]))
    == [:close_lines(1)]
  expect warnings_for(plot_at("20'", ["0'", `7'-9 3/4"`, `11'-9 3/4"`, "20'"])) == []
}

test "each close pair gets a warning, from left to right" {
  expect warnings_for(plot_in_feet(20, [19, 16, 13, 4, 1]))
    == [:close_lines(0), :close_lines(2), :close_lines(3)]
}

test "a close pair gets one if either line pulls, and none if both are slack" {
  plot = plot_in_feet(20, [5, 8, 10, 12, 15], [(30, 0), (30, 20)])
  expect solutions.solve(plot).lifts[1..4].all(lift => lift.status() is :slack)
  expect warnings_for(plot) == [:close_lines(0), :close_lines(3)]
}

test "a pipe with only two lines gets none, however close they are" {
  expect warnings_for(plot_at("10'", [`4'-11 15/16"`, `5'-0 1/16"`])) == both_ends
}

test "a slack line beside a loaded one gets a warning, and still exits with 0" with scenarios {
  plot = """
    length: 22'-0"
    section: 1-1/2 sch40 steel
    line: 500 lb at 2'-0"
    line: 500 lb at 12'-0"
    line: 150 lb at 12'-6"
    line: 500 lb at 20'-0"
    fixture: 200 lb at 9'-0"
    fixture: 40 lb at 16'-0"
    """
  report = """
    Pipe         22'-0" of 1.900 x 0.145 in steel, 2.721 lb/ft
    Total load   299.87 lb, from the pipe and 2 fixtures

    Line  Name  Position    Tension     Rating  Used
       1        2'-0"      54.51 lb  500.00 lb   11%
       2        12'-0"    239.71 lb  500.00 lb   48%
       3        12'-6"      0.00 lb  150.00 lb    0%  SLACK: the pipe rises 0.04 in
       4        20'-0"      5.66 lb  500.00 lb    2%

    Tensions     299.88 lb in all (rounded up, so at most 0.04 lb over the load)
    Peak stress  9,982 psi at 9'-0"; yield is 30,000 psi
    Lowest point 0.40 in below level, near 7'-3"
    Warning      Lines 2 and 3 are only 0'-6" apart, so trim decides how they share 239.71 lb

    """
  expect_report(plot, report)
}

test "a warning numbers the lines from the left, and adds up their printed tensions"
    with scenarios {
  plot = """
    length: 30'-0"
    section: 1-1/2 sch40 steel
    line: 250 lb at 28'-0"
    line: 100 lb at 16'-0"
    line: 250 lb at 2'-0"
    line: 250 lb at 19'-11 15/16"
    line: 250 lb at 12'-0"
    fixture: 60 lb at 7'-0"
    fixture: 150 lb at 17'-0"
    fixture: 60 lb at 24'-0"
    """
  report = """
    Pipe         30'-0" of 1.900 x 0.145 in steel, 2.721 lb/ft
    Total load   351.63 lb, from the pipe and 3 fixtures

    Line  Name  Position         Tension     Rating  Used
       1        2'-0"           39.23 lb  250.00 lb   16%
       2        12'-0"          83.69 lb  250.00 lb   34%
       3        16'-0"          75.25 lb  100.00 lb   76%
       4        19'-11 15/16"  118.59 lb  250.00 lb   48%
       5        28'-0"          34.89 lb  250.00 lb   14%

    Tensions     351.65 lb in all (rounded up, so at most 0.05 lb over the load)
    Peak stress  4,763 psi at 7'-0"; yield is 30,000 psi
    Lowest point 0.18 in below level, near 6'-8"
    Warning      Lines 3 and 4 are only 3'-11 15/16" apart, so trim decides how they share 193.84 lb

    """
  expect_report(plot, report)
}

// ---- Tipping ----

test "a load that's centered exactly a tenth of the way in isn't near a line" {
  // The bare pipe is centered at 5', and its lines are 2'-6" apart. 25 lb would tip either end, but
  // an end gets only one warning.
  expect warnings_for(plot_at("10'", [`4'-9"`, `7'-3"`])) == both_ends
  expect warnings_for(plot_at("10'", [`4'-9 1/16"`, `7'-3 1/16"`]))
    == [:load_near_line(:left), :easily_tipped(:right)]
  expect warnings_for(plot_at("10'", [`2'-9"`, `5'-3"`])) == both_ends
  expect warnings_for(plot_at("10'", [`2'-8 15/16"`, `5'-2 15/16"`]))
    == [:load_near_line(:right), :easily_tipped(:left)]
}

test "a pound that's a sixteenth off center is enough to pass that tenth" {
  expect warnings_for(plot_at("10'", [`4'-9"`, `7'-3"`], [(1, `4'-11 15/16"`)]))
    == [:load_near_line(:left), :easily_tipped(:right)]
  expect warnings_for(plot_at("10'", [`4'-9"`, `7'-3"`], [(1, `5'-0 1/16"`)])) == both_ends
}

test "the tenth is measured between the outermost lines, even if one is slack" {
  plot = plot_in_feet(20, [0, 10, 20], [(900, 1)])
  expect solutions.solve(plot).lifts[2].status() is :slack
  expect warnings_for(plot) == [:load_near_line(:left)]
}

// With 100 lb centered at 10', 25 lb at an end moves the center by just 2'.
test "an end gets a warning if 25 lb would bring the load's center as far as its line" {
  (first, last, expected) = each(
    ("8'", "12'", both_ends),
    (`7'-11 15/16"`, "12'", both_ends[1..].list()),
    ("8'", `12'-0 1/16"`, both_ends[..1].list()),
    (`7'-11 15/16"`, `12'-0 1/16"`, List<Warning>()),
  )

  rig = "length: 20'\nsection: 1-1/2 sch40 steel\nfixture: 45.58 lb at 10'\n"
  expect warnings_for(reading.read("{rig}line: 500 lb at {first}\nline: 500 lb at {last}"))
    == expected
}

test "a pipe that's close to tipping gets a warning, and still exits with 0" with scenarios {
  plot = """
    length: 20'-0"
    section: 1-1/2 sch40 steel
    line: 500 lb at 2'-0"
    line: 500 lb at 14'-0"
    fixture: 50 lb at 18'-0"
    """
  report = """
    Pipe         20'-0" of 1.900 x 0.145 in steel, 2.721 lb/ft
    Total load   104.42 lb, from the pipe and 1 fixture

    Line  Name  Position    Tension     Rating  Used
       1        2'-0"       1.48 lb  500.00 lb    1%
       2        14'-0"    102.95 lb  500.00 lb   21%

    Tensions     104.43 lb in all (rounded up, so at most 0.02 lb over the load)
    Peak stress  9,160 psi at 14'-0"; yield is 30,000 psi
    Lowest point 1.38 in below level, near 20'-0"
    Warning      The pipe is close to tipping: its load is centered near line 2

    """
  expect_report(plot, report)
}

test "a load that's centered just a tenth of the way in isn't said to be near a line"
    with scenarios {
  plot = """
    length: 10'-0"
    section: 1-1/2 sch40 steel
    line: 250 lb at 4'-9"
    line: 250 lb at 7'-3"
    """
  report = """
    Pipe         10'-0" of 1.900 x 0.145 in steel, 2.721 lb/ft
    Total load   27.21 lb, from the pipe and 0 fixtures

    Line  Name  Position   Tension     Rating  Used
       1        4'-9"     24.49 lb  250.00 lb   10%
       2        7'-3"      2.73 lb  250.00 lb    2%

    Tensions     27.22 lb in all (rounded up, so at most 0.02 lb over the load)
    Peak stress  1,130 psi at 4'-9"; yield is 30,000 psi
    Lowest point 0.06 in below level, near 0'-0"
    Warning      The pipe is close to tipping: 25 lb more at its left end would tip it
    Warning      The pipe is close to tipping: 25 lb more at its right end would tip it

    """
  expect_report(plot, report)
}

test "a pipe that 6 lb would tip gets a warning for each end" with scenarios {
  plot = """
    length: 24'
    section: 1-1/2 sch40 steel
    line: 500 lb at 11'
    line: 500 lb at 13'
    """
  report = """
    Pipe         24'-0" of 1.900 x 0.145 in steel, 2.721 lb/ft
    Total load   65.31 lb, from the pipe and 0 fixtures

    Line  Name  Position   Tension     Rating  Used
       1        11'-0"    32.66 lb  500.00 lb    7%
       2        13'-0"    32.66 lb  500.00 lb    7%

    Tensions     65.32 lb in all (rounded up, so at most 0.02 lb over the load)
    Peak stress  6,056 psi at 11'-0"; yield is 30,000 psi
    Lowest point 1.30 in below level, near 0'-0"
    Warning      The pipe is close to tipping: 25 lb more at its left end would tip it
    Warning      The pipe is close to tipping: 25 lb more at its right end would tip it

    """
  expect_report(plot, report)
}

test "25 lb tips the end that it would just balance, and not one that's a sixteenth shorter"
    with scenarios {
  plot = """
    length: 20'-0"
    section: 1-1/2 sch40 steel
    line Rated 500 lb: 500 lb at 8'-0"
    line: 500 lb at 12'-0 1/16"
    fixture 45 lb sandbag at center: 45.58 lb at 10'-0"
    """
  report = """
    Pipe         20'-0" of 1.900 x 0.145 in steel, 2.721 lb/ft
    Total load   100.00 lb, from the pipe and 1 fixture

    Line  Name          Position      Tension     Rating  Used
       1  Rated 500 lb  8'-0"        50.07 lb  500.00 lb   11%
       2                12'-0 1/16"  49.94 lb  500.00 lb   10%

    Tensions     100.01 lb in all (rounded up, so at most 0.02 lb over the load)
    Peak stress  3,204 psi at 8'-0"; yield is 30,000 psi
    Lowest point 0.45 in below level, near 0'-0"
    Warning      The pipe is close to tipping: 25 lb more at its left end would tip it

    """
  expect_report(plot, report)
}

// ---- Sag ----

// By the textbook, this pipe sags 1.0900 in by itself, and 0.032047 in more for each pound in the
// middle. So it reaches 2.4 in at 40.879 lb, and both of these sags are printed as 2.40 in.
test "a hundredth of a pound takes the sag past a hundredth of the length" {
  rig = "length: 20'\nsection: 1-1/2 sch40 steel\nline: 500 lb at 0'\nline: 500 lb at 20'\n"
  expect warnings_for(reading.read("{rig}fixture: 40.87 lb at 10'")) == []
  expect warnings_for(reading.read("{rig}fixture: 40.88 lb at 10'")) == [:deep_sag]
}

test "an end that rises that far isn't a sag" {
  plot = plot_in_feet(20, [0, 10, 20], [(400, 5)])
  expect solutions.solve(plot).lifts[2].height > 2.4
  expect warnings_for(plot) == []
}

test "a pipe that sags 16 feet gets a warning, and still exits with 0" with scenarios {
  plot = """
    length: 60'-0"
    section: 1 sch40 aluminum
    line: 500 lb at 0'-0"
    line: 500 lb at 60'-0"
    """
  report = """
    Pipe         60'-0" of 1.315 x 0.133 in aluminum, 0.581 lb/ft
    Total load   34.86 lb, from the pipe and 0 fixtures

    Line  Name  Position   Tension     Rating  Used
       1        0'-0"     17.43 lb  500.00 lb    4%
       2        60'-0"    17.43 lb  500.00 lb    4%

    Tensions     34.86 lb in all (rounded up, so at most 0.02 lb over the load)
    Peak stress  23,618 psi at 30'-0"; yield is 25,000 psi
    Lowest point 193.97 in below level, near 30'-0"
    Warning      The pipe sags more than a hundredth of its length

    """
  expect_report(plot, report)
}

test "a pipe that's overloaded and past yield gets its warning too" with scenarios {
  plot = """
    length: 20'-0"
    section: 1-1/2 sch40 steel
    line: 500 lb at 0'-0"
    line: 500 lb at 20'-0"
    {"fixture: 100000 lb at 10'\n".repeat(21)}
    """
  report = """
    Pipe         20'-0" of 1.900 x 0.145 in steel, 2.721 lb/ft
    Total load   2,100,054.42 lb, from the pipe and 21 fixtures

    Line  Name  Position          Tension     Rating     Used
       1        0'-0"     1,050,027.21 lb  500.00 lb  210006%  OVERLOADED by 1,049,527.21 lb
       2        20'-0"    1,050,027.21 lb  500.00 lb  210006%  OVERLOADED by 1,049,527.21 lb

    Tensions     2,100,054.42 lb in all (rounded up, so at most 0.02 lb over the load)
    Peak stress  386,265,572 psi at 10'-0"; PAST YIELD (30,000 psi), so these figures can't be trusted
    Lowest point 67298.76 in below level, near 10'-0"
    Warning      The pipe sags more than a hundredth of its length

    """
  expect_report(plot, report, exit_code: 1)
}

// ---- Their order ----

test "an end's warning comes after those for close lines and tipping, and before the sag's" {
  expect warnings_for(plot_at("30'", ["12'", "13'", `15'-2"`]))
    == [:close_lines(0), :close_lines(1), :load_near_line(:right), :easily_tipped(:left), :deep_sag]
}

test "warnings come in order: close lines, then tipping, then sag" with scenarios {
  plot = """
    length: 24'-0"
    section: 1-1/2 sch40 steel
    line: 500 lb at 8'-0"
    line: 500 lb at 10'-0"
    line: 500 lb at 13'-0"
    line: 500 lb at 16'-0"
    line: 500 lb at 22'-0"
    fixture: 30 lb at 0'-0"
    """
  report = """
    Pipe         24'-0" of 1.900 x 0.145 in steel, 2.721 lb/ft
    Total load   95.31 lb, from the pipe and 1 fixture

    Line  Name  Position   Tension     Rating  Used
       1        8'-0"     93.79 lb  500.00 lb   19%
       2        10'-0"     0.00 lb  500.00 lb    0%  SLACK: the pipe rises 0.36 in
       3        13'-0"     0.00 lb  500.00 lb    0%  SLACK: the pipe rises 0.55 in
       4        16'-0"     0.00 lb  500.00 lb    0%  SLACK: the pipe rises 0.48 in
       5        22'-0"     1.52 lb  500.00 lb    1%

    Tensions     95.31 lb in all (rounded up, so at most 0.05 lb over the load)
    Peak stress  12,032 psi at 8'-0"; yield is 30,000 psi
    Lowest point 3.14 in below level, near 0'-0"
    Warning      Lines 1 and 2 are only 2'-0" apart, so trim decides how they share 93.79 lb
    Warning      The pipe is close to tipping: its load is centered near line 1
    Warning      The pipe sags more than a hundredth of its length

    """
  expect_report(plot, report)
}
