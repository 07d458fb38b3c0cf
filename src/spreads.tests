import ./reading { refusal }
import ./samples { two_lines }

// ---- Reading a spread load ----

test "a spread load is kept per foot, from left to right, and can reach both ends" {
  (written, per_foot, from, to) = each(
    (`0.001 lb/ft from 0' to 20'`, PoundsPerFoot.units(1), 0, 3840),
    (`1000 lb/ft from 20' to 1' 6 1/2"`, 1_000, 296, 3840),
    (`10 lb from 1' to 4'`, 3.334, 192, 768),
    (`0.01 lb from 20' to 0'`, 0.001, 0, 3840),
    (`100000 lb from 0' to 1/16"`, 19_200_000, 0, 1),
  )

  expect reading.read("spread  Main drape : {written}\n{two_lines}").spreads
    == [Spread { line_number: 1, name: "Main drape", per_foot, from, to }]
}

test "a spread load that breaks a rule is refused with its line number" {
  form = `expected a spread load such as 30 lb from 2'-0" to 12'-6"`
  (spread, reason) = each(
    (`5 lb from 1' to 12"`, "a spread load's two marks have to differ"),
    (`5 lb/ft from 1' to 1'`, "a spread load's two marks have to differ"),
    ("0 lb/ft from 1' to 2'", "0 isn't a number of pounds per foot from 0.001 to 1000"),
    (
      "1000.001 lb/ft from 1' to 2'",
      "1000.001 isn't a number of pounds per foot from 0.001 to 1000",
    ),
    ("1.0005 lb/ft from 1' to 2'", "1.0005 isn't a number of pounds per foot from 0.001 to 1000"),
    ("1.005 lb from 1' to 2'", "1.005 isn't a number of pounds from 0.01 to 100000"),
    ("100000.01 lb from 1' to 2'", "100000.01 isn't a number of pounds from 0.01 to 100000"),
    ("5 lb/in from 1' to 2'", "expected lb or lb/ft after 5"),
    (`5 lb from 1' to 1/32"`, `1/32" isn't a whole number of sixteenths of an inch`),
    ("5 lb from 1' to 2' to 3'", `2' to 3' isn't feet and inches, such as 12'-6 1/2"`),
    ("5 lb from 1' to", form),
    ("5 lb from to 2'", form),
    ("5 lb at 1'", form),
    ("", form),
  )

  expect refusal("{two_lines}spread: {spread}") == "5: {reason}"
}

test "a spread load with either mark beyond either end is refused with its line number" {
  (mark, end) = each((`-0'-0 1/16"`, "left"), (`20'-0 1/16"`, "right"), (`4294967295'-0"`, "right"))
  (amount, ends) = (each("5 lb", "1000 lb/ft"), each("{mark} to 5'", "5' to {mark}"))
  expect refusal("spread: 1 lb from 0' to 20'\nspread: {amount} from {ends}\n{two_lines}")
    == "2: the spread load's end at {mark} is beyond the {end} end of the 20'-0\" pipe"
}
