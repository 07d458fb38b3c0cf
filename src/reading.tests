// Reading a whole file: its order, its line breaks, and which of several mistakes is refused.
import server/scenarios
import ./main { expect_refusal, expect_report }
import ./samples { heading, two_lines }

// The refusal, as "line number: reason".
pub fn refusal(text: Str) -> Text {
  _ = read(text) catch e { return "{e.line_number else 0}: {e.reason}" }
  "accepted"
}

// ---- The order of statements ----

test "a plot can be in any order, with names, comments and blank lines" {
  plot = read("""
    # First electric
    fixture #3 spot :  18.25 lb at 6'-4 1/2"

    line stage left: 750 lb at 20'
    line: 500 lb at 0"
    {heading}
    """)

  expect plot.length == 3840
  expect plot.fixtures == [Item { line_number: 2, name: "#3 spot", pounds: 18.25, at: 1224 }]
  expect plot.lines == [
    Item { line_number: 5, name: "", pounds: 500, at: 0 },
    Item { line_number: 4, name: "stage left", pounds: 750, at: 3840 },
  ]
}

test "the length can come after a position from center" {
  plot = read("""
    # length: 30'
    line length: 500 lb at 20' right of center
    line Short: 500 lb at 20' left of center
    section: 1-1/2 sch40 steel
    \t length : 48'
    """)

  expect plot.lines.map(it => marks.write(it.at)) == [`4'-0"`, `44'-0"`]
}

// ---- Line breaks and damage ----

expect refusal("\u{feff}" + two_lines.replace("\n", "\r\n")) == "accepted"

test "a fixture can't be lost in a comment, behind a line break of another kind" {
  line_break = each("\r", "\u{b}", "\u{c}", "\u{85}", "\u{2028}", "\u{2029}")
  expect refusal("{two_lines}# Added{line_break}fixture: 900 lb at 3'")
    == "5: there's a stray line break inside this line"
}

expect refusal(two_lines.replace("\n", "\r\r\n") + "\u{c}\n") == "accepted"

test "a damaged plot is read or refused" (position: u16, new_byte: u8?) {
  var bytes = copy "{two_lines}fixture spot: 18.5 lb at 6'-4 1/2\"".bytes
  index = Int(position) % bytes.size
  if new_byte is some(byte) { bytes[index] = byte } else { bytes.truncate(index) }
  _ = refusal(bytes.utf8_lossy())
}

test "a plot can be pasted from a drawing, with its primes, curly quotes and line ends"
    with scenarios {
  plot = """
    # Pasted from the drawing.
    length: 26′-0\u{2033}
    section: 2 x 0.125 aluminum
    line Short: 200 lb at 2’ 3-1/2”
    line Mid: 200 lb at 13'-0"
    line Long: 200 lb at 23'-6"
    fixture Wash: 21.5 lb at 88 1/2\u{2033}
    fixture Spot: 33 lb at 5’-2” right of center
    """
  report = """
    Pipe         26'-0" of 2.000 x 0.125 in aluminum, 0.865 lb/ft
    Total load   76.99 lb, from the pipe and 2 fixtures

    Line  Name   Position    Tension     Rating  Used
       1  Short  2'-3 1/2"  12.09 lb  200.00 lb    7%
       2  Mid    13'-0"     47.87 lb  200.00 lb   24%
       3  Long   23'-6"     17.05 lb  200.00 lb    9%

    Tensions     77.01 lb in all (rounded up, so at most 0.03 lb over the load)
    Peak stress  2,386 psi at 13'-0"; yield is 25,000 psi
    Lowest point 0.25 in below level, near 18'-8"

    """
  expect_report("\u{feff}" + plot.replace("\n", "\r\n") + "\r\n", report)
}

// ---- A missing length, and several mistakes ----

expect refusal("") == "0: the pipe's length is missing"
expect refusal("length: 20'") == "0: the pipe's section is missing"

test "a position from center isn't blamed for a length that's bad or missing" {
  (rest, expected) = each(
    ("", "0: the pipe's length is missing"),
    ("length: 0'\nlength: 20'", "2: the length has to be more than 0 and at most 1,000 feet"),
    ("length: 20'\nlength: 30'", "3: the length is given twice"),
    ("length: center", `2: center isn't feet and inches, such as 12'-6 1/2"`),
    (
      "length: 9' right of center",
      `2: 9' right of center isn't feet and inches, such as 12'-6 1/2"`,
    ),
    (
      "lenght: 20'",
      "2: expected length:, section:, line NAME:, fixture NAME:, row NAME: or spread NAME:",
    ),
  )

  expect refusal("fixture: 5 lb at center\n{rest}") == expected
}

test "the first line at fault is refused, though the length is read ahead of it" {
  expect refusal("spread: 5 lb from 1' to 1'\n" + each("", "length: 0'", "length: 20'\noak"))
    == "1: a spread load's two marks have to differ"
}

test "a statement's mistakes are found in the order that it's read, as far as its length allows" {
  (missing, odd, even) = ("", `length: 20'-0 1/16"`, "length: 20'")
  no_length = "0: the pipe's length is missing"
  no_center = `1: the center of the 20'-0 1/16" pipe falls between two sixteenths of an inch`
  (statement, length, expected) = each(
    ("fixture: 0 lb at center", missing, "1: 0 isn't a number of pounds from 0.01 to 100000"),
    ("row: 2 x 5 lb from center every 0'", missing, no_length),
    ("row: 2 x 5 lb from center every 0'", odd, no_center),
    ("row: 2 x 5 lb from center every 0'", even, "1: a row's step has to be more than 0"),
    ("row: 2 x 5 lb from 1' every 0'", missing, "1: a row's step has to be more than 0"),
    (
      "row: 3 x 5 lb from 1' every 600'",
      missing,
      "1: the row runs beyond the right end of the pipe",
    ),
    ("row: 3 x 5 lb from center every 600'", missing, no_length),
    ("spread: 5 lb from center to center", missing, no_length),
    ("spread: 5 lb from center to center", odd, no_center),
    ("spread: 5 lb from center to x", odd, `1: x isn't feet and inches, such as 12'-6 1/2"`),
  )

  expect refusal("{statement}\n{length}") == expected
}

test "a length with a stray line break is refused in its turn, and still gives center until then" {
  length = "length:\r20'"
  expect refusal("fixture: 5 lb at center\n{length}")
    == "2: there's a stray line break inside this line"
  expect refusal("spread: 5 lb from center to 10'\n{length}")
    == "1: a spread load's two marks have to differ"
}

test "an empty plot is refused" with scenarios {
  expect_refusal("", "the pipe's length is missing")
}

test "with no length to find center from, the first other mistake is refused" with scenarios {
  (rest, message) = each(
    (`length: 20'-14"`, `line 4: 20'-14" has 12 or more inches after its feet`),
    (
      "fixture: 20 lb at 5'-0 1/32\"\nlength: 0'",
      `line 4: 5'-0 1/32" isn't a whole number of sixteenths of an inch`,
    ),
    (`row: 3 x 18 lb from center every 1'-6"`, "the pipe's length is missing"),
  )

  plot = """
    section: 1-1/2 sch40 steel
    line: 500 lb at 8' left of center
    line: 500 lb at 8' right of center
    {rest}
    """
  expect_refusal(plot, message)
}
