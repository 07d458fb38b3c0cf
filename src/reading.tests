// Reading a whole file: its order, its line breaks, and which of several mistakes is refused.
import ./samples { heading, two_lines }

// The refusal, as "line number: reason".
pub fn refusal(text: Str) -> Text {
  _ = read(text) catch e { return "{e.line_number else 0}: {e.reason}" }
  "accepted"
}

// ---- The order of statements ----

test "a plot can be in any order, with names, comments and blank lines" {
  plot = read("""
    # First electric
    fixture #3 spot :  18.25 lb at 6'-4 1/2"

    line stage left: 750 lb at 20'
    line: 500 lb at 0"
    {heading}
    """)

  expect plot.length == 3840
  expect plot.fixtures == [Item { line_number: 2, name: "#3 spot", pounds: 18.25, at: 1224 }]
  expect plot.lines == [
    Item { line_number: 5, name: "", pounds: 500, at: 0 },
    Item { line_number: 4, name: "stage left", pounds: 750, at: 3840 },
  ]
}

test "the length can come after a position from center" {
  plot = read("""
    # length: 30'
    line length: 500 lb at 20' right of center
    line Short: 500 lb at 20' left of center
    section: 1-1/2 sch40 steel
    \t length : 48'
    """)

  expect plot.lines.map(it => marks.write(it.at)) == [`4'-0"`, `44'-0"`]
}

// ---- Line breaks and damage ----

expect refusal("\u{feff}" + two_lines.replace("\n", "\r\n")) == "accepted"

test "a fixture can't be lost in a comment, behind a line break of another kind" {
  line_break = each("\r", "\u{b}", "\u{c}", "\u{85}", "\u{2028}", "\u{2029}")
  expect refusal("{two_lines}# Added{line_break}fixture: 900 lb at 3'")
    == "5: there's a stray line break inside this line"
}

expect refusal(two_lines.replace("\n", "\r\r\n") + "\u{c}\n") == "accepted"

test "a damaged plot is read or refused" (position: u16, new_byte: u8?) {
  var bytes = copy "{two_lines}fixture spot: 18.5 lb at 6'-4 1/2\"".bytes
  index = Int(position) % bytes.size
  if new_byte is some(byte) { bytes[index] = byte } else { bytes.truncate(index) }
  _ = refusal(bytes.utf8_lossy())
}

// ---- A missing length, and several mistakes ----

expect refusal("") == "0: the pipe's length is missing"
expect refusal("length: 20'") == "0: the pipe's section is missing"

test "a position from center isn't blamed for a length that's bad or missing" {
  (rest, expected) = each(
    ("", "0: the pipe's length is missing"),
    ("length: 0'\nlength: 20'", "2: the length has to be more than 0 and at most 1,000 feet"),
    ("length: 20'\nlength: 30'", "3: the length is given twice"),
    ("length: center", `2: center isn't feet and inches, such as 12'-6 1/2"`),
    (
      "length: 9' right of center",
      `2: 9' right of center isn't feet and inches, such as 12'-6 1/2"`,
    ),
    (
      "lenght: 20'",
      "2: expected length:, section:, line NAME:, fixture NAME:, row NAME: or spread NAME:",
    ),
  )

  expect refusal("fixture: 5 lb at center\n{rest}") == expected
}

test "the first line at fault is refused, though the length is read ahead of it" {
  expect refusal("spread: 5 lb from 1' to 1'\n" + each("", "length: 0'", "length: 20'\noak"))
    == "1: a spread load's two marks have to differ"
}

test "a statement's mistakes are found in the order that it's read, as far as its length allows" {
  (missing, odd, even) = ("", `length: 20'-0 1/16"`, "length: 20'")
  no_length = "0: the pipe's length is missing"
  no_center = `1: the center of the 20'-0 1/16" pipe falls between two sixteenths of an inch`
  (statement, length, expected) = each(
    ("fixture: 0 lb at center", missing, "1: 0 isn't a number of pounds from 0.01 to 100000"),
    ("row: 2 x 5 lb from center every 0'", missing, no_length),
    ("row: 2 x 5 lb from center every 0'", odd, no_center),
    ("row: 2 x 5 lb from center every 0'", even, "1: a row's step has to be more than 0"),
    ("row: 2 x 5 lb from 1' every 0'", missing, "1: a row's step has to be more than 0"),
    (
      "row: 3 x 5 lb from 1' every 600'",
      missing,
      "1: the row runs beyond the right end of the pipe",
    ),
    ("row: 3 x 5 lb from center every 600'", missing, no_length),
    ("spread: 5 lb from center to center", missing, no_length),
    ("spread: 5 lb from center to center", odd, no_center),
    ("spread: 5 lb from center to x", odd, `1: x isn't feet and inches, such as 12'-6 1/2"`),
  )

  expect refusal("{statement}\n{length}") == expected
}

test "a length with a stray line break is refused in its turn, and still gives center until then" {
  length = "length:\r20'"
  expect refusal("fixture: 5 lb at center\n{length}")
    == "2: there's a stray line break inside this line"
  expect refusal("spread: 5 lb from center to 10'\n{length}")
    == "1: a spread load's two marks have to differ"
}
