import ./reading { refusal }
import ./samples { two_lines }

// ---- Reading a row ----

test "a row is its fixtures, in their place among the others" {
  plot = reading.read("""
    fixture: 1 lb at 9'
    row  Pars : 3 x 14.5 lb from 1' 0 1/2" every 18 1/16"
    fixture: 2 lb at 0'
    {two_lines}
    """)

  expect plot.fixtures.map(it => it.at) == [1728, 200, 489, 778, 0]
  expect plot.fixtures[3] == Item { line_number: 2, name: "Pars", pounds: 14.5, at: 778 }
}

test "a row can reach either end, and a row of one can have any step" {
  (row, count) = each(
    ("21 x 1 lb from 0' every 1'", 21),
    (`1000 x 100000 lb from 177 9/16" every 1/16"`, 1_000),
    ("1 x 0.01 lb from 20' every 4294967295'", 1),
  )

  fixtures = reading.read("{two_lines}row: {row}").fixtures
  expect fixtures.size == count and fixtures[count - 1].at == 3840
}

test "a row that breaks a rule is refused with its line number" {
  form = `expected a row such as 6 x 18 lb from 2'-0" every 1'-6"`
  (row, reason) = each(
    ("0 x 5 lb from 1' every 1'", "0 isn't a whole number of fixtures from 1 to 1000"),
    (`1001 x 5 lb from 1' every 1/16"`, "1001 isn't a whole number of fixtures from 1 to 1000"),
    ("2.5 x 5 lb from 1' every 1'", "2.5 isn't a whole number of fixtures from 1 to 1000"),
    ("-2 x 5 lb from 1' every 1'", "-2 isn't a whole number of fixtures from 1 to 1000"),
    ("2 x 0 lb from 1' every 1'", "0 isn't a number of pounds from 0.01 to 100000"),
    ("1 x 5 lb from 1' every 0'", "a row's step has to be more than 0"),
    ("2 x 5 lb from 9' every -1'", "a row's step has to be more than 0"),
    (`2 x 5 lb from 1' every 1/32"`, `1/32" isn't a whole number of sixteenths of an inch`),
    ("2 x 5 lb from 1' every 1' every 2'", `1' every 2' isn't feet and inches, such as 12'-6 1/2"`),
    ("2 x 5 lb from 1' every", form),
    ("2 x 5 lb from every 1'", form),
    ("2 x 5 lb at 1' every 1'", form),
    ("5 lb from 1' every 1'", form),
    ("", form),
    (
      `2 x 5 lb from -1/16" every 1'`,
      `the fixture at -0'-0 1/16" is beyond the left end of the 20'-0" pipe`,
    ),
    (
      `2 x 5 lb from 1/16" every 20'`,
      `the fixture at 20'-0 1/16" is beyond the right end of the 20'-0" pipe`,
    ),
    ("2 x 5 lb from 1' every 4294967295'", "the row runs beyond the right end of the pipe"),
    (
      "1000 x 5 lb from -4294967295' every 4294967295'",
      "the row runs beyond the right end of the pipe",
    ),
  )

  expect refusal("{two_lines}row: {row}") == "5: {reason}"
}
