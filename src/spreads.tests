import server/scenarios { run_command }
import ./main { expect_refusal, expect_report, with_plot }
import ./reading { refusal }
import ./samples { crowded, three_lines, two_lines }

// ---- Reading a spread load ----

test "a spread load is kept per foot, from left to right, and can reach both ends" {
  (written, per_foot, from, to) = each(
    (`0.001 lb/ft from 0' to 20'`, PoundsPerFoot.units(1), 0, 3840),
    (`1000 lb/ft from 20' to 1' 6 1/2"`, 1_000, 296, 3840),
    (`10 lb from 1' to 4'`, 3.334, 192, 768),
    (`0.01 lb from 20' to 0'`, 0.001, 0, 3840),
    (`100000 lb from 0' to 1/16"`, 19_200_000, 0, 1),
  )

  expect reading.read("spread  Main drape : {written}\n{two_lines}").spreads
    == [Spread { line_number: 1, name: "Main drape", per_foot, from, to }]
}

test "a spread load that breaks a rule is refused with its line number" {
  form = `expected a spread load such as 30 lb from 2'-0" to 12'-6"`
  (spread, reason) = each(
    (`5 lb from 1' to 12"`, "a spread load's two marks have to differ"),
    (`5 lb/ft from 1' to 1'`, "a spread load's two marks have to differ"),
    ("0 lb/ft from 1' to 2'", "0 isn't a number of pounds per foot from 0.001 to 1000"),
    (
      "1000.001 lb/ft from 1' to 2'",
      "1000.001 isn't a number of pounds per foot from 0.001 to 1000",
    ),
    ("1.0005 lb/ft from 1' to 2'", "1.0005 isn't a number of pounds per foot from 0.001 to 1000"),
    ("1.005 lb from 1' to 2'", "1.005 isn't a number of pounds from 0.01 to 100000"),
    ("100000.01 lb from 1' to 2'", "100000.01 isn't a number of pounds from 0.01 to 100000"),
    ("5 lb/in from 1' to 2'", "expected lb or lb/ft after 5"),
    (`5 lb from 1' to 1/32"`, `1/32" isn't a whole number of sixteenths of an inch`),
    ("5 lb from 1' to 2' to 3'", `2' to 3' isn't feet and inches, such as 12'-6 1/2"`),
    ("5 lb from 1' to", form),
    ("5 lb from to 2'", form),
    ("5 lb at 1'", form),
    ("", form),
  )

  expect refusal("{two_lines}spread: {spread}") == "5: {reason}"
}

test "a spread load with either mark beyond either end is refused with its line number" {
  (mark, end) = each((`-0'-0 1/16"`, "left"), (`20'-0 1/16"`, "right"), (`4294967295'-0"`, "right"))
  (amount, ends) = (each("5 lb", "1000 lb/ft"), each("{mark} to 5'", "5' to {mark}"))
  expect refusal("spread: 1 lb from 0' to 20'\nspread: {amount} from {ends}\n{two_lines}")
    == "2: the spread load's end at {mark} is beyond the {end} end of the 20'-0\" pipe"
}

// ---- Reports ----

test "a drape is shared among all the lines that it passes" with scenarios {
  plot = """
    length: 56'-0"
    section: 1-1/2 sch40 steel
    line Short: 300 lb at 3'-0"
    line Short center: 300 lb at 13'-0"
    line Mid SR: 300 lb at 23'-0"
    line Mid SL: 300 lb at 33'-0"
    line Long center: 300 lb at 43'-0"
    line Long: 300 lb at 53'-0"
    spread Main drape: 300 lb from 5'-0" to 53'-0"
    """
  report = """
    Pipe         56'-0" of 1.900 x 0.145 in steel, 2.721 lb/ft
    Spread       Main drape: 6.250 lb/ft from 5'-0" to 53'-0", 300.00 lb
    Total load   452.38 lb, from the pipe, 1 spread load and 0 fixtures

    Line  Name          Position   Tension     Rating  Used
       1  Short         3'-0"     34.20 lb  300.00 lb   12%
       2  Short center  13'-0"    97.59 lb  300.00 lb   33%
       3  Mid SR        23'-0"    88.27 lb  300.00 lb   30%
       4  Mid SL        33'-0"    87.60 lb  300.00 lb   30%
       5  Long center   43'-0"    99.62 lb  300.00 lb   34%
       6  Long          53'-0"    45.12 lb  300.00 lb   16%

    Tensions     452.40 lb in all (rounded up, so at most 0.06 lb over the load)
    Peak stress  3,358 psi at 43'-0"; yield is 30,000 psi
    Lowest point 0.10 in below level, near 48'-6"

    """
  expect_report(plot, report)
}

test "rows and spread loads can overlap, and overload a line" with scenarios {
  report = """
    Pipe         56'-0" of 1.900 x 0.145 in steel, 2.721 lb/ft
    Spread       0.275 lb/ft from 0'-0" to 45'-0", 12.38 lb
    Spread       Raceway: 2.000 lb/ft from 6'-0" to 50'-0", 88.00 lb
    Total load   948.26 lb, from the pipe, 2 spread loads and 31 fixtures

    Line  Name          Position    Tension     Rating  Used
       1  Short         3'-0"      52.77 lb  215.00 lb   25%
       2  Short center  13'-0"    248.18 lb  215.00 lb  116%  OVERLOADED by 33.18 lb
       3  Mid SR        23'-0"    212.62 lb  215.00 lb   99%
       4  Mid SL        33'-0"    226.69 lb  215.00 lb  106%  OVERLOADED by 11.69 lb
       5  Long center   43'-0"    182.77 lb  215.00 lb   86%
       6  Long          53'-0"     25.24 lb  215.00 lb   12%

    Tensions     948.27 lb in all (rounded up, so at most 0.06 lb over the load)
    Peak stress  7,247 psi at 13'-0"; yield is 30,000 psi
    Lowest point 0.20 in below level, near 7'-8"

    """
  expect_report(crowded, report, exit_code: 1)
}

test "a total is rounded up per foot, and its marks can come in either order" with scenarios {
  plot = """
    length: 20'-0"
    section: 1-1/2 sch40 steel
    line: 500 lb at 2'-0"
    line: 500 lb at 18'-0"
    spread Leg: 100 lb from 14'-6 1/2" to 7'-3"
    spread Border: 1.25 lb/ft from 0'-0" to 20'-0"
    """
  report = """
    Pipe         20'-0" of 1.900 x 0.145 in steel, 2.721 lb/ft
    Spread       Leg: 13.715 lb/ft from 7'-3" to 14'-6 1/2", 100.01 lb
    Spread       Border: 1.250 lb/ft from 0'-0" to 20'-0", 25.00 lb
    Total load   179.43 lb, from the pipe, 2 spread loads and 0 fixtures

    Line  Name  Position   Tension     Rating  Used
       1        2'-0"     84.12 lb  500.00 lb   17%
       2        18'-0"    95.32 lb  500.00 lb   20%

    Tensions     179.44 lb in all (rounded up, so at most 0.02 lb over the load)
    Peak stress  15,589 psi at 10'-4 9/16"; yield is 30,000 psi
    Lowest point 2.07 in below level, near 10'-1"

    """
  expect_report(plot, report)
}

test "the total is rounded once, and not for each spread load" with scenarios {
  with_plot(three_lines + "spread: 0.001 lb/ft from 0' to 1'\n".repeat(3), () => {
    rows = run_command("plot -o out.ppm").stdout.lines()
    expect rows[1..4].all(row => row == `Spread       0.001 lb/ft from 0'-0" to 1'-0", 0.01 lb`)
    expect rows[4] == "Total load   54.43 lb, from the pipe, 3 spread loads and 0 fixtures"
  })
}

test "a spread load on an overhang slackens a line, and gets its warnings" with scenarios {
  plot = """
    length: 24'-0"
    section: 1-1/2 sch40 steel
    line: 250 lb at 2'-0"
    line: 250 lb at 10'-0"
    line: 250 lb at 18'-0"
    spread Stacked traveler: 120 lb from 19'-0" to 24'-0"
    row: 1 x 12 lb from 1'-0" every 1'-0"
    """
  report = """
    Pipe         24'-0" of 1.900 x 0.145 in steel, 2.721 lb/ft
    Spread       Stacked traveler: 24.000 lb/ft from 19'-0" to 24'-0", 120.00 lb
    Total load   197.31 lb, from the pipe, 1 spread load and 1 fixture

    Line  Name  Position    Tension     Rating  Used
       1        2'-0"      10.99 lb  250.00 lb    5%
       2        10'-0"      0.00 lb  250.00 lb    0%  SLACK: the pipe rises 1.05 in
       3        18'-0"    186.32 lb  250.00 lb   75%

    Tensions     197.31 lb in all (rounded up, so at most 0.03 lb over the load)
    Peak stress  17,253 psi at 18'-0"; yield is 30,000 psi
    Lowest point 3.23 in below level, near 24'-0"
    Warning      The pipe is close to tipping: its load is centered near line 3
    Warning      The pipe sags more than a hundredth of its length

    """
  expect_report(plot, report)
}

test "a spread load's name can't send the terminal a command" with scenarios {
  with_plot(three_lines + "spread a\u{1b}[8m: 1 lb from 0' to 1'", () => {
    expect run_command("plot -o out.ppm").stdout.contains("Spread       a\u{fffd}[8m: 1.000 lb/ft")
  })
}

// ---- Refused runs ----

test "a spread load can tip the pipe" with scenarios {
  plot = """
    length: 20'-0"
    section: 1-1/2 sch40 steel
    line: 500 lb at 2'-0"
    line: 500 lb at 14'-0"
    spread Drop: 120 lb from 12'-0" to 20'-0"
    """
  expect_refusal(
    plot,
    `the pipe would tip: its load is centered at or beyond the rightmost lift line`,
  )
}

test "a spread load that's a sixteenth too long is refused" with scenarios {
  plot = """
    length: 20'-0"
    section: 1-1/2 sch40 steel
    line: 500 lb at 2'-0"
    line: 500 lb at 18'-0"
    # The far end is a sixteenth past the pipe.
    spread Border: 40 lb from 1'-0" to 20'-0 1/16"
    """
  expect_refusal(
    plot,
    `line 6: the spread load's end at 20'-0 1/16" is beyond the right end of the 20'-0" pipe`,
  )
}
