import server/scenarios
import ./main { expect_refusal, expect_report, expect_same_answer }
import ./reading { refusal }
import ./samples { three_lines, two_lines }

// ---- Reading a row ----

test "a row is its fixtures, in their place among the others" {
  plot = reading.read("""
    fixture: 1 lb at 9'
    row  Pars : 3 x 14.5 lb from 1' 0 1/2" every 18 1/16"
    fixture: 2 lb at 0'
    {two_lines}
    """)

  expect plot.fixtures.map(it => it.at) == [1728, 200, 489, 778, 0]
  expect plot.fixtures[3] == Item { line_number: 2, name: "Pars", pounds: 14.5, at: 778 }
}

test "a row can reach either end, and a row of one can have any step" {
  (row, count) = each(
    ("21 x 1 lb from 0' every 1'", 21),
    (`1000 x 100000 lb from 177 9/16" every 1/16"`, 1_000),
    ("1 x 0.01 lb from 20' every 4294967295'", 1),
  )

  fixtures = reading.read("{two_lines}row: {row}").fixtures
  expect fixtures.size == count and fixtures[count - 1].at == 3840
}

test "a row that breaks a rule is refused with its line number" {
  form = `expected a row such as 6 x 18 lb from 2'-0" every 1'-6"`
  (row, reason) = each(
    ("0 x 5 lb from 1' every 1'", "0 isn't a whole number of fixtures from 1 to 1000"),
    (`1001 x 5 lb from 1' every 1/16"`, "1001 isn't a whole number of fixtures from 1 to 1000"),
    ("2.5 x 5 lb from 1' every 1'", "2.5 isn't a whole number of fixtures from 1 to 1000"),
    ("-2 x 5 lb from 1' every 1'", "-2 isn't a whole number of fixtures from 1 to 1000"),
    ("2 x 0 lb from 1' every 1'", "0 isn't a number of pounds from 0.01 to 100000"),
    ("1 x 5 lb from 1' every 0'", "a row's step has to be more than 0"),
    ("2 x 5 lb from 9' every -1'", "a row's step has to be more than 0"),
    (`2 x 5 lb from 1' every 1/32"`, `1/32" isn't a whole number of sixteenths of an inch`),
    ("2 x 5 lb from 1' every 1' every 2'", `1' every 2' isn't feet and inches, such as 12'-6 1/2"`),
    ("2 x 5 lb from 1' every", form),
    ("2 x 5 lb from every 1'", form),
    ("2 x 5 lb at 1' every 1'", form),
    ("5 lb from 1' every 1'", form),
    ("", form),
    (
      `2 x 5 lb from -1/16" every 1'`,
      `the fixture at -0'-0 1/16" is beyond the left end of the 20'-0" pipe`,
    ),
    (
      `2 x 5 lb from 1/16" every 20'`,
      `the fixture at 20'-0 1/16" is beyond the right end of the 20'-0" pipe`,
    ),
    ("2 x 5 lb from 1' every 4294967295'", "the row runs beyond the right end of the pipe"),
    (
      "1000 x 5 lb from -4294967295' every 4294967295'",
      "the row runs beyond the right end of the pipe",
    ),
  )

  expect refusal("{two_lines}row: {row}") == "5: {reason}"
}

// ---- Whole runs ----

test "a row can end exactly at the end of the pipe" with scenarios {
  plot = """
    length: 20'-0"
    section: 1-1/2 sch40 steel
    line: 500 lb at 2'-0"
    line: 500 lb at 18'-0"
    row Pars: 5 x 14.5 lb from 13'-11 3/4" every 18 1/16"
    """
  report = """
    Pipe         20'-0" of 1.900 x 0.145 in steel, 2.721 lb/ft
    Total load   126.92 lb, from the pipe and 5 fixtures

    Line  Name  Position   Tension     Rating  Used
       1        2'-0"     31.79 lb  500.00 lb    7%
       2        18'-0"    95.14 lb  500.00 lb   20%

    Tensions     126.93 lb in all (rounded up, so at most 0.02 lb over the load)
    Peak stress  4,493 psi at 11'-8 3/16"; yield is 30,000 psi
    Lowest point 0.62 in below level, near 10'-4"

    """
  expect_report(plot, report)
}

test "a row with one fixture too many is refused" with scenarios {
  plot = """
    length: 20'-0"
    section: 1-1/2 sch40 steel
    line: 500 lb at 2'-0"
    line: 500 lb at 18'-0"
    row Pars: 6 x 14.5 lb from 13'-11 3/4" every 18 1/16"
    """
  expect_refusal(
    plot,
    `line 5: the fixture at 21'-6 1/16" is beyond the right end of the 20'-0" pipe`,
  )
}

// The fixtures overlap and their labels collide, so their order shows in the picture.
test "a row gives the report and the picture that its fixtures would" with scenarios {
  (before, after) = (`fixture: 18 lb at 57"`, `fixture: 7 lb at 60"`)
  one_to_a_line = List.filled_by(12, i => "fixture Par: 18 lb at {48 + 4 * i}\"\n").join("")
  expect_same_answer(
    "{three_lines}{before}\nrow Par: 12 x 18 lb from 4' every 4\"\n{after}",
    "{three_lines}{before}\n{one_to_a_line}{after}",
    in_report: "14 fixtures",
  )
}
