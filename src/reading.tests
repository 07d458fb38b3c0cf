import random
import ./sections { PoundsPerFoot }

const heading = "length: 20'\nsection: 1-1/2 sch40 steel\n"
const two_lines = "{heading}line: 500 lb at 2'\nline: 500 lb at 18'\n"

// The refusal, as "line number: reason".
fn refusal(text: Str) -> Text {
  _ = read(text) catch e { return "{e.line_number else 0}: {e.reason}" }
  "accepted"
}

test "a plot can be in any order, with names, comments and blank lines" {
  plot = read("""
    # First electric
    fixture #3 spot :  18.25 lb at 6'-4 1/2"

    line stage left: 750 lb at 20'
    line: 500 lb at 0"
    {heading}
    """)

  expect plot.length == 3840
  expect plot.fixtures == [Item { line_number: 2, name: "#3 spot", pounds: 18.25, at: 1224 }]
  expect plot.lines == [
    Item { line_number: 5, name: "", pounds: 500, at: 0 },
    Item { line_number: 4, name: "stage left", pounds: 750, at: 3840 },
  ]
}

expect refusal("\u{feff}" + two_lines.replace("\n", "\r\n")) == "accepted"

test "a sixteenth beyond either end is refused with its line number" {
  (keyword, kind) = each(("line", "lift line"), ("fixture", "fixture"))
  (mark, end) = each((`-0'-0 1/16"`, "left"), (`20'-0 1/16"`, "right"), (`4294967295'-0"`, "right"))
  expect refusal("{two_lines}\n# Oops\n{keyword}: 5 lb at {mark}")
    == "7: the {kind} at {mark} is beyond the {end} end of the 20'-0\" pipe"
}

test "a line that can't be read is refused with its line number" {
  (line, reason) = each(
    (`line: 5 lb at 24"`, `there's already a lift line at 2'-0"`),
    (`length: 30'`, "the length is given twice"),
    (`length: 0'`, "the length has to be more than 0 and at most 1,000 feet"),
    (`length: 1001'`, "the length has to be more than 0 and at most 1,000 feet"),
    (`length: 1000'-0 1/16"`, "the length has to be more than 0 and at most 1,000 feet"),
    ("section: 2 sch40 steel", "the section is given twice"),
    ("section: oak", "expected a section such as 1-1/2 sch40 steel or 2 x 0.125 aluminum"),
    (
      "fixtures: 5 lb at 2'",
      "expected length:, section:, line NAME:, fixture NAME:, row NAME: or spread NAME:",
    ),
    (
      "fixture 5 lb at 2'",
      "expected length:, section:, line NAME:, fixture NAME:, row NAME: or spread NAME:",
    ),
    ("fixture: 5 kg at 2'", `expected pounds and a position, such as 25 lb at 12'-6"`),
    ("fixture: -5 lb at 2'", "-5 isn't a number of pounds from 0.01 to 100000"),
    ("fixture: 1.005 lb at 2'", "1.005 isn't a number of pounds from 0.01 to 100000"),
    ("fixture: 100000.01 lb at 2'", "100000.01 isn't a number of pounds from 0.01 to 100000"),
    ("line: 0 lb at 3'", "0 isn't a number of pounds from 0.01 to 100000"),
    ("line: 1,000 lb at 3'", "1,000 isn't a number of pounds from 0.01 to 100000"),
    (`fixture: 5 lb at 1/32"`, `1/32" isn't a whole number of sixteenths of an inch`),
    (`fixture: 5 lb at 6' 4`, `6' 4 isn't feet and inches, such as 12'-6 1/2"`),
  )

  expect refusal(two_lines + line) == "5: {reason}"
}

test "a second statement on a line isn't read in place of the first" {
  joined = each("fixture B: 30 lb at 6'", "# was: 30 lb at 6'")
  expect refusal("{two_lines}fixture A: 20 lb at 5' {joined}").starts_with("5: 5' ")
}

const named_statements: List<Text> = [
  "line NAME: 500 lb at 3'",
  "fixture NAME: 5 lb at 3'",
  "row NAME: 2 x 5 lb from 3' every 1'",
  "spread NAME: 5 lb from 3' to 4'",
]

test "a tab can follow a keyword, and one in a name is a space" {
  expect read("{two_lines}fixture\tMoving\twash\t: 5 lb at 3'").fixtures[0].name == "Moving wash"
}

test "no name can have lb or lb/ft just before at or from" {
  words = "{each("lb", "lb/ft")} {each("at", "from")}"
  name = each("{words}", "A 150 {words} 30' B", "A\t{words.replace(" ", " \t\u{a0}")} ")
  expect refusal(two_lines + each(named_statements).replace("NAME", name))
    == "5: a name can't have \"{words}\" in it: is a colon or a line break missing?"
}

test "a name can have those words in any other way" {
  name = each("45 lb sandbag", "45 lb sandbag at center", "bulb at left", "9 lb atrium", "at lb")
  expect refusal(two_lines + each(named_statements).replace("NAME", name)) == "accepted"
}

test "only the exact words get a name refused" {
  name = each("A 150lb at 30' B", "A 150 lbs at 30' B", "A 150 LB AT 30' B")
  expect refusal(two_lines + each(named_statements).replace("NAME", name)) == "accepted"
}

// Each statement of a plot gets its own MARK, since two lines can't share a place.
table Sample  | label: Str              | value: Str {
  line        | "line"                  | "500 lb at MARK"
  center_line | "line Rated 500 lb"     | "500 lb at MARK right of center"
  fixture     | "fixture 45 lb sandbag" | "45 lb at MARK"
  row         | "row Pars"              | "3 x 9 lb from MARK every 2'"
  total       | "spread"                | "30 lb from MARK to 19'"
  per_foot    | "spread Cable"          | "0.9 lb/ft from center to MARK"
}

table Gap        | text: Str {
  space          | " "
  tab            | "\t"
  several        | "  \t "
  no_break_space | "\u{a0}"
}

// A statement as it might be mistyped, with `gap` between the words of its value.
data Typed { sample: Sample, gap: Gap, has_colon: Bool, ends_line: Bool }

fn typed_plot(statements: [Typed]) -> Text {
  var text = "{two_lines}"
  for i, it in statements {
    value = it.sample.value.replace("MARK", "{3 + i}'").replace(" ", it.gap.text)
    (colon, end) = (if it.has_colon { ":" } else { "" }, if it.ends_line { "\n" } else { " " })
    text.add("{it.sample.label}{colon} {value}{end}")
  }

  text
}

test "a plot with colons or line breaks missing is refused, or loses nothing" (
  first: Typed,
  second: Typed,
  third: Typed?,
) {
  typed: List<Typed> = if third is some(last) { [first, second, last] } else { [first, second] }
  meant = typed.map(it => Typed { ..it, gap: :space, has_colon: true, ends_line: true })
  plot = read(typed_plot(typed)) catch e {
    expect typed != meant and e.line_number is some(number) and 5 <= number < 5 + typed.size
    return
  }

  expect plot == read(typed_plot(meant))
}

test "a fixture can't be lost in a comment, behind a line break of another kind" {
  line_break = each("\r", "\u{b}", "\u{c}", "\u{85}", "\u{2028}", "\u{2029}")
  expect refusal("{two_lines}# Added{line_break}fixture: 900 lb at 3'")
    == "5: there's a stray line break inside this line"
}

expect refusal(two_lines.replace("\n", "\r\r\n") + "\u{c}\n") == "accepted"

expect refusal("") == "0: the pipe's length is missing"
expect refusal("length: 20'") == "0: the pipe's section is missing"
expect refusal("{heading}line: 500 lb at 10'") == "0: a pipe needs at least two lift lines"

test "the largest numbers that a mark can hold are refused" {
  expect refusal("{two_lines}fixture: 5 lb at 4294967295'-11 15/16\"").starts_with("5: the fixture")
}

test "a damaged plot is read or refused" (position: u16, new_byte: u8?) {
  var bytes = copy "{two_lines}fixture spot: 18.5 lb at 6'-4 1/2\"".bytes
  index = Int(position) % bytes.size
  if new_byte is some(byte) { bytes[index] = byte } else { bytes.truncate(index) }
  _ = refusal(bytes.utf8_lossy())
}

test "a row is its fixtures, in their place among the others" {
  plot = read("""
    fixture: 1 lb at 9'
    row  Pars : 3 x 14.5 lb from 1' 0 1/2" every 18 1/16"
    fixture: 2 lb at 0'
    {two_lines}
    """)

  expect plot.fixtures.map(it => it.at) == [1728, 200, 489, 778, 0]
  expect plot.fixtures[3] == Item { line_number: 2, name: "Pars", pounds: 14.5, at: 778 }
}

test "a row can reach either end, and a row of one can have any step" {
  (row, count) = each(
    ("21 x 1 lb from 0' every 1'", 21),
    (`1000 x 100000 lb from 177 9/16" every 1/16"`, 1_000),
    ("1 x 0.01 lb from 20' every 4294967295'", 1),
  )

  fixtures = read("{two_lines}row: {row}").fixtures
  expect fixtures.size == count and fixtures[count - 1].at == 3840
}

test "a row that breaks a rule is refused with its line number" {
  form = `expected a row such as 6 x 18 lb from 2'-0" every 1'-6"`
  (row, reason) = each(
    ("0 x 5 lb from 1' every 1'", "0 isn't a whole number of fixtures from 1 to 1000"),
    (`1001 x 5 lb from 1' every 1/16"`, "1001 isn't a whole number of fixtures from 1 to 1000"),
    ("2.5 x 5 lb from 1' every 1'", "2.5 isn't a whole number of fixtures from 1 to 1000"),
    ("-2 x 5 lb from 1' every 1'", "-2 isn't a whole number of fixtures from 1 to 1000"),
    ("2 x 0 lb from 1' every 1'", "0 isn't a number of pounds from 0.01 to 100000"),
    ("1 x 5 lb from 1' every 0'", "a row's step has to be more than 0"),
    ("2 x 5 lb from 9' every -1'", "a row's step has to be more than 0"),
    (`2 x 5 lb from 1' every 1/32"`, `1/32" isn't a whole number of sixteenths of an inch`),
    ("2 x 5 lb from 1' every 1' every 2'", `1' every 2' isn't feet and inches, such as 12'-6 1/2"`),
    ("2 x 5 lb from 1' every", form),
    ("2 x 5 lb from every 1'", form),
    ("2 x 5 lb at 1' every 1'", form),
    ("5 lb from 1' every 1'", form),
    ("", form),
    (
      `2 x 5 lb from -1/16" every 1'`,
      `the fixture at -0'-0 1/16" is beyond the left end of the 20'-0" pipe`,
    ),
    (
      `2 x 5 lb from 1/16" every 20'`,
      `the fixture at 20'-0 1/16" is beyond the right end of the 20'-0" pipe`,
    ),
    ("2 x 5 lb from 1' every 4294967295'", "the row runs beyond the right end of the pipe"),
    (
      "1000 x 5 lb from -4294967295' every 4294967295'",
      "the row runs beyond the right end of the pipe",
    ),
  )

  expect refusal("{two_lines}row: {row}") == "5: {reason}"
}

test "a spread load is kept per foot, from left to right, and can reach both ends" {
  (written, per_foot, from, to) = each(
    (`0.001 lb/ft from 0' to 20'`, PoundsPerFoot.units(1), 0, 3840),
    (`1000 lb/ft from 20' to 1' 6 1/2"`, 1_000, 296, 3840),
    (`10 lb from 1' to 4'`, 3.334, 192, 768),
    (`0.01 lb from 20' to 0'`, 0.001, 0, 3840),
    (`100000 lb from 0' to 1/16"`, 19_200_000, 0, 1),
  )

  expect read("spread  Main drape : {written}\n{two_lines}").spreads
    == [Spread { line_number: 1, name: "Main drape", per_foot, from, to }]
}

test "a spread load that breaks a rule is refused with its line number" {
  form = `expected a spread load such as 30 lb from 2'-0" to 12'-6"`
  (spread, reason) = each(
    (`5 lb from 1' to 12"`, "a spread load's two marks have to differ"),
    (`5 lb/ft from 1' to 1'`, "a spread load's two marks have to differ"),
    ("0 lb/ft from 1' to 2'", "0 isn't a number of pounds per foot from 0.001 to 1000"),
    (
      "1000.001 lb/ft from 1' to 2'",
      "1000.001 isn't a number of pounds per foot from 0.001 to 1000",
    ),
    ("1.0005 lb/ft from 1' to 2'", "1.0005 isn't a number of pounds per foot from 0.001 to 1000"),
    ("1.005 lb from 1' to 2'", "1.005 isn't a number of pounds from 0.01 to 100000"),
    ("100000.01 lb from 1' to 2'", "100000.01 isn't a number of pounds from 0.01 to 100000"),
    ("5 lb/in from 1' to 2'", "expected lb or lb/ft after 5"),
    (`5 lb from 1' to 1/32"`, `1/32" isn't a whole number of sixteenths of an inch`),
    ("5 lb from 1' to 2' to 3'", `2' to 3' isn't feet and inches, such as 12'-6 1/2"`),
    ("5 lb from 1' to", form),
    ("5 lb from to 2'", form),
    ("5 lb at 1'", form),
    ("", form),
  )

  expect refusal("{two_lines}spread: {spread}") == "5: {reason}"
}

test "a spread load with either mark beyond either end is refused with its line number" {
  (mark, end) = each((`-0'-0 1/16"`, "left"), (`20'-0 1/16"`, "right"), (`4294967295'-0"`, "right"))
  (amount, ends) = (each("5 lb", "1000 lb/ft"), each("{mark} to 5'", "5' to {mark}"))
  expect refusal("spread: 1 lb from 0' to 20'\nspread: {amount} from {ends}\n{two_lines}")
    == "2: the spread load's end at {mark} is beyond the {end} end of the 20'-0\" pipe"
}

test "a fixture can be placed from center, as far as either end" {
  (written, at) = each(
    ("center", 1920),
    (`0" left of center`, 1920),
    (`0'-0" right of center`, 1920),
    (`1/16" left of center`, 1919),
    (`7' 6 1/2" right of center`, 3368),
    ("7′-6”  left\tof  center ", 480),
    ("10' left of center", 0),
    (`120" right of center`, 3840),
  )

  expect read("{two_lines}fixture Left of center: 5 lb at {written}").fixtures
    == [Item { line_number: 5, name: "Left of center", pounds: 5, at }]
}

test "the length can come after a position from center" {
  plot = read("""
    # length: 30'
    line length: 500 lb at 20' right of center
    line Short: 500 lb at 20' left of center
    section: 1-1/2 sch40 steel
    \t length : 48'
    """)

  expect plot.lines.map(it => marks.write(it.at)) == [`4'-0"`, `44'-0"`]
}

test "a position from center that breaks a rule is refused with its line number" {
  minus = "a distance from center can't have a minus sign"
  (written, reason) = each(
    ("-3' right of center", minus),
    ("-3' left of center", minus),
    (`-0'-0" left of center`, minus),
    (`1/32" left of center`, `1/32" isn't a whole number of sixteenths of an inch`),
    (`4'-14" left of center`, `4'-14" has 12 or more inches after its feet`),
    (
      `10'-0 1/16" left of center`,
      `the fixture at -0'-0 1/16" is beyond the left end of the 20'-0" pipe`,
    ),
    (
      `10'-0 1/16" right of center`,
      `the fixture at 20'-0 1/16" is beyond the right end of the 20'-0" pipe`,
    ),
    ("4294967295' left of center", "4294967295' from center is beyond the end of the pipe"),
    ("4294967295' right of center", "4294967295' from center is beyond the end of the pipe"),
  )

  expect refusal("{two_lines}fixture: 5 lb at {written}") == "5: {reason}"
}

test "a position with no side, no distance or two sides isn't guessed at" {
  (written, bad_part) = each(
    ("3' center", "3' center"),
    ("3' left", "3' left"),
    ("3' stage left of center", "3' stage"),
    ("-center", "-center"),
    ("left of center", "left of center"),
    ("center left of center", "center"),
    ("3' left of center right of center", "3' left of center"),
  )

  expect refusal("{two_lines}fixture: 5 lb at {written}")
    == "5: {bad_part} isn't feet and inches, such as 12'-6 1/2\""
}

test "a center that's between two sixteenths is never rounded" {
  odd_pipe = two_lines.replace("20'", `20'-0 1/16"`)
  written = each("center", `0" left of center`, "3' left of center", `1/16" right of center`)
  expect refusal("{odd_pipe}fixture: 5 lb at 10'") == "accepted"
  expect refusal("{odd_pipe}fixture: 5 lb at {written}")
    == `5: the center of the 20'-0 1/16" pipe falls between two sixteenths of an inch`
  expect refusal("{odd_pipe}fixture: 5 lb at 1/32\" right of center")
    == `5: 1/32" isn't a whole number of sixteenths of an inch`
}

test "a position from center isn't blamed for a length that's bad or missing" {
  (rest, expected) = each(
    ("", "0: the pipe's length is missing"),
    ("length: 0'\nlength: 20'", "2: the length has to be more than 0 and at most 1,000 feet"),
    ("length: 20'\nlength: 30'", "3: the length is given twice"),
    ("length: center", `2: center isn't feet and inches, such as 12'-6 1/2"`),
    (
      "length: 9' right of center",
      `2: 9' right of center isn't feet and inches, such as 12'-6 1/2"`,
    ),
    (
      "lenght: 20'",
      "2: expected length:, section:, line NAME:, fixture NAME:, row NAME: or spread NAME:",
    ),
  )

  expect refusal("fixture: 5 lb at center\n{rest}") == expected
}

test "the first line at fault is refused, though the length is read ahead of it" {
  expect refusal("spread: 5 lb from 1' to 1'\n" + each("", "length: 0'", "length: 20'\noak"))
    == "1: a spread load's two marks have to differ"
}

test "a statement's mistakes are found in the order that it's read, as far as its length allows" {
  (missing, odd, even) = ("", `length: 20'-0 1/16"`, "length: 20'")
  no_length = "0: the pipe's length is missing"
  no_center = `1: the center of the 20'-0 1/16" pipe falls between two sixteenths of an inch`
  (statement, length, expected) = each(
    ("fixture: 0 lb at center", missing, "1: 0 isn't a number of pounds from 0.01 to 100000"),
    ("row: 2 x 5 lb from center every 0'", missing, no_length),
    ("row: 2 x 5 lb from center every 0'", odd, no_center),
    ("row: 2 x 5 lb from center every 0'", even, "1: a row's step has to be more than 0"),
    ("row: 2 x 5 lb from 1' every 0'", missing, "1: a row's step has to be more than 0"),
    (
      "row: 3 x 5 lb from 1' every 600'",
      missing,
      "1: the row runs beyond the right end of the pipe",
    ),
    ("row: 3 x 5 lb from center every 600'", missing, no_length),
    ("spread: 5 lb from center to center", missing, no_length),
    ("spread: 5 lb from center to center", odd, no_center),
    ("spread: 5 lb from center to x", odd, `1: x isn't feet and inches, such as 12'-6 1/2"`),
  )

  expect refusal("{statement}\n{length}") == expected
}

test "a length with a stray line break is refused in its turn, and still gives center until then" {
  length = "length:\r20'"
  expect refusal("fixture: 5 lb at center\n{length}")
    == "2: there's a stray line break inside this line"
  expect refusal("spread: 5 lb from center to 10'\n{length}")
    == "1: a spread load's two marks have to differ"
}

test "a row from center runs to the right, and can cross center" {
  (first, places) = each(
    ("1' left of center", [1728, 2016, 2304]),
    ("center", [1920, 2208, 2496]),
    ("7' right of center", [3264, 3552, 3840]),
  )

  expect read("row: 3 x 5 lb from {first} every 18\"\n{two_lines}").fixtures.map(it => it.at)
    == places
}

test "a spread load's marks can both be from center, and bare center goes with any mark" {
  (a, b) = each(
    ("6'", "10'"),
    ("6'", "center"),
    ("4' left of center", "center"),
    ("4' left of center", "0' left of center"),
  )

  ends = each("{a} to {b}", "{b} to {a}")
  expect read("spread: 10 lb from {ends}\n{two_lines}").spreads
    == [Spread { line_number: 1, name: "", per_foot: 2.5, from: 1152, to: 1920 }]
}

type Side = left | right
type Spelling = plain(Inches) | center | beside_center(Inches, Side)
type Inches = Int where 0 <= it <= 120

fn Spelling.text(self) -> Text {
  match self {
    :plain(inches) => "{inches}\""
    :center => "center"
    :beside_center(inches, side) => "{inches}\" {side.name} of center"
  }
}

// Each place on a 20' pipe that a rigger could mean by this mark. As in "5 to 15 feet", words that
// are written once can be meant for both marks.
fn Spelling.meanings(self, other: Spelling) -> List<Int> {
  match (self, other) {
    (:plain(inches), :beside_center(_, side)) => [16 * inches, beside_center(inches, side)]
    (:plain(inches), _) => [16 * inches]
    (:center, _) => [1920]
    (:beside_center(inches, side), _) => [beside_center(inches, side)]
  }
}

fn beside_center(inches: Int, side: Side) -> Int {
  if side is :left { 1920 - 16 * inches } else { 1920 + 16 * inches }
}

test "a spread load hangs just where its marks say, or is refused if they can be read two ways" (
  a: Spelling,
  b: Spelling,
) {
  text = "{two_lines}spread: {each("5 lb", "5 lb/ft")} from {a.text()} to {b.text()}"
  match (a.meanings(b), b.meanings(a)) {
    ([first], [second]) if first != second => {
      expect read(text).spreads.map(it => (it.from, it.to))
        == [(min(first, second), max(first, second))]
    }
    else => expect refusal(text).starts_with("5: a spread load's ")
  }
}

test "a row or a spread load from center that breaks a rule is refused with its line number" {
  minus = "a distance from center can't have a minus sign"
  same_place = "a spread load's two marks have to differ"
  mixed = "a spread load's marks must both be from center, or both from the left end"
  (line, reason) = each(
    ("row: 2 x 5 lb from -1' left of center every 1'", minus),
    ("row: 1 x 5 lb from 1' every center", `center isn't feet and inches, such as 12'-6 1/2"`),
    (
      "row: 12 x 5 lb from center every 1'",
      `the fixture at 21'-0" is beyond the right end of the 20'-0" pipe`,
    ),
    (
      "row: 2 x 5 lb from 11' left of center every 5'",
      `the fixture at -1'-0" is beyond the left end of the 20'-0" pipe`,
    ),
    ("spread: 5 lb from -1' left of center to 1'", minus),
    ("spread: 5 lb from 1' to -0' right of center", minus),
    ("spread: 5 lb from 0' left of center to 0' right of center", same_place),
    ("spread: 5 lb/ft from 10' to center", same_place),
    ("spread: 5 lb/ft from 7' to 3' left of center", mixed),
    ("spread: 5 lb from 4' left of center to 10'", mixed),
    ("spread: 5 lb from 6' to 0' left of center", mixed),
    (
      `spread: 5 lb from center to 10'-0 1/16" right of center`,
      `the spread load's end at 20'-0 1/16" is beyond the right end of the 20'-0" pipe`,
    ),
    (
      "spread: 5 lb from 4294967295' right of center to 1'",
      "4294967295' from center is beyond the end of the pipe",
    ),
  )

  expect refusal(two_lines + line) == "5: {reason}"
}

// A plot whose statements each have their positions written by `spell`, with its length on any
// line. A few are beyond an end, and many are at the same place.
fn random_plot(seed: Int, spell: fn([Int], Int) -> List<Text>) -> Text {
  var rng = random.new(seed)
  center = 1 + rng.below([10, 5_000, 96_000][seed % 3])
  landmarks = [-1, 0, center, center, 2 * center, 2 * center + 1]
  var lines: List<Text> = ["length: {marks.write(2 * center)}", "section: 2 sch40 steel"]
  for kind in [0, 0, 0, 1, 1, 2, 3] {
    places = List.filled_by(2, _ => landmarks.get(rng.below(30)) else rng.below(2 * center + 1))
    [a, b] = spell(places, center) else panic("each place is written")
    lines.push(match kind {
      0 => "line: 500 lb at {a}"
      1 => "fixture: 20 lb at {a}"
      2 => "row: 3 x 9 lb from {a} every {marks.write(1 + rng.below(center) / 8)}"
      else => "spread: 30 lb from {a} to {b}"
    })
  }

  rng.shuffle(edit lines)
  lines.join("\n")
}

fn from_center(at: Int, center: Int) -> Text {
  if at == center { return "center" }
  side = if at < center { "left" } else { "right" }
  "{marks.write((at - center).abs())} {side} of center"
}

test "a plot is read or refused just the same, however its positions are written" {
  var rng = random.new(0), outcomes = ""
  for seed in 0..2_000 {
    plain = random_plot(seed, (places, _) => places.map(at => marks.write(at)))
    mixed = random_plot(seed, (places, center) => {
      is_plain = rng.below(3) == 0
      places.map(at => {
        is_bare_center = at == center and rng.below(2) == 0
        if is_plain and not is_bare_center { marks.write(at) } else { from_center(at, center) }
      })
    })

    outcome = refusal(plain)
    expect refusal(mixed) == outcome
    if outcome == "accepted" { expect read(mixed) == read(plain) }
    outcomes.add(outcome)
  }

  for kind in ["accepted", "left end", "right end", "already a lift line", "have to differ"] {
    expect outcomes.count(kind) >= 20
  }
}
