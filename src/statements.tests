import server/scenarios
import ./main { expect_refusal }
import ./reading { refusal }
import ./samples { forty_feet, two_lines }

// ---- Statements that can't be read ----

test "a line that can't be read is refused with its line number" {
  (line, reason) = each(
    (`line: 5 lb at 24"`, `there's already a lift line at 2'-0"`),
    (`length: 30'`, "the length is given twice"),
    (`length: 0'`, "the length has to be more than 0 and at most 1,000 feet"),
    (`length: 1001'`, "the length has to be more than 0 and at most 1,000 feet"),
    (`length: 1000'-0 1/16"`, "the length has to be more than 0 and at most 1,000 feet"),
    ("section: 2 sch40 steel", "the section is given twice"),
    ("section: oak", "expected a section such as 1-1/2 sch40 steel or 2 x 0.125 aluminum"),
    (
      "fixtures: 5 lb at 2'",
      "expected length:, section:, line NAME:, fixture NAME:, row NAME: or spread NAME:",
    ),
    (
      "fixture 5 lb at 2'",
      "expected length:, section:, line NAME:, fixture NAME:, row NAME: or spread NAME:",
    ),
    ("fixture: 5 kg at 2'", `expected pounds and a position, such as 25 lb at 12'-6"`),
    ("fixture: -5 lb at 2'", "-5 isn't a number of pounds from 0.01 to 100000"),
    ("fixture: 1.005 lb at 2'", "1.005 isn't a number of pounds from 0.01 to 100000"),
    ("fixture: 100000.01 lb at 2'", "100000.01 isn't a number of pounds from 0.01 to 100000"),
    ("line: 0 lb at 3'", "0 isn't a number of pounds from 0.01 to 100000"),
    ("line: 1,000 lb at 3'", "1,000 isn't a number of pounds from 0.01 to 100000"),
    (`fixture: 5 lb at 1/32"`, `1/32" isn't a whole number of sixteenths of an inch`),
    (`fixture: 5 lb at 6' 4`, `6' 4 isn't feet and inches, such as 12'-6 1/2"`),
  )

  expect refusal(two_lines + line) == "5: {reason}"
}

test "a second statement on a line isn't read in place of the first" {
  joined = each("fixture B: 30 lb at 6'", "# was: 30 lb at 6'")
  expect refusal("{two_lines}fixture A: 20 lb at 5' {joined}").starts_with("5: 5' ")
}

// ---- Names ----

const named_statements: List<Text> = [
  "line NAME: 500 lb at 3'",
  "fixture NAME: 5 lb at 3'",
  "row NAME: 2 x 5 lb from 3' every 1'",
  "spread NAME: 5 lb from 3' to 4'",
]

test "a tab can follow a keyword, and one in a name is a space" {
  expect reading.read("{two_lines}fixture\tMoving\twash\t: 5 lb at 3'").fixtures[0].name
    == "Moving wash"
}

test "no name can have lb or lb/ft just before at or from" {
  words = "{each("lb", "lb/ft")} {each("at", "from")}"
  name = each("{words}", "A 150 {words} 30' B", "A\t{words.replace(" ", " \t\u{a0}")} ")
  expect refusal(two_lines + each(named_statements).replace("NAME", name))
    == "5: a name can't have \"{words}\" in it: is a colon or a line break missing?"
}

test "a name can have those words in any other way" {
  name = each("45 lb sandbag", "45 lb sandbag at center", "bulb at left", "9 lb atrium", "at lb")
  expect refusal(two_lines + each(named_statements).replace("NAME", name)) == "accepted"
}

test "only the exact words get a name refused" {
  name = each("A 150lb at 30' B", "A 150 lbs at 30' B", "A 150 LB AT 30' B")
  expect refusal(two_lines + each(named_statements).replace("NAME", name)) == "accepted"
}

// ---- Missing colons and line breaks ----

// Each statement of a plot gets its own MARK, since two lines can't share a place.
table Sample  | label: Str              | value: Str {
  line        | "line"                  | "500 lb at MARK"
  center_line | "line Rated 500 lb"     | "500 lb at MARK right of center"
  fixture     | "fixture 45 lb sandbag" | "45 lb at MARK"
  row         | "row Pars"              | "3 x 9 lb from MARK every 2'"
  total       | "spread"                | "30 lb from MARK to 19'"
  per_foot    | "spread Cable"          | "0.9 lb/ft from center to MARK"
}

table Gap        | text: Str {
  space          | " "
  tab            | "\t"
  several        | "  \t "
  no_break_space | "\u{a0}"
}

// A statement as it might be mistyped, with `gap` between the words of its value.
data Typed { sample: Sample, gap: Gap, has_colon: Bool, ends_line: Bool }

fn typed_plot(statements: [Typed]) -> Text {
  var text = "{two_lines}"
  for i, it in statements {
    value = it.sample.value.replace("MARK", "{3 + i}'").replace(" ", it.gap.text)
    (colon, end) = (if it.has_colon { ":" } else { "" }, if it.ends_line { "\n" } else { " " })
    text.add("{it.sample.label}{colon} {value}{end}")
  }

  text
}

test "a plot with colons or line breaks missing is refused, or loses nothing" (
  first: Typed,
  second: Typed,
  third: Typed?,
) {
  typed: List<Typed> = if third is some(last) { [first, second, last] } else { [first, second] }
  meant = typed.map(it => Typed { ..it, gap: :space, has_colon: true, ends_line: true })
  plot = reading.read(typed_plot(typed)) catch e {
    expect typed != meant and e.line_number is some(number) and 5 <= number < 5 + typed.size
    return
  }

  expect plot == reading.read(typed_plot(meant))
}

test "a fixture with no colon can't vanish into the next one's name" with scenarios {
  expect_refusal(
    "{forty_feet}fixture A 150 lb at 30' fixture B: 5 lb at 10'\n",
    `line 6: a name can't have "lb at" in it: is a colon or a line break missing?`,
  )
}
