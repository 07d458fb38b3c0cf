// The checks on a plot as a whole.
import server/scenarios
import ./main { expect_refusal }
import ./reading { refusal }
import ./samples { heading, three_lines, two_lines }

test "a sixteenth beyond either end is refused with its line number" {
  (keyword, kind) = each(("line", "lift line"), ("fixture", "fixture"))
  (mark, end) = each((`-0'-0 1/16"`, "left"), (`20'-0 1/16"`, "right"), (`4294967295'-0"`, "right"))
  expect refusal("{two_lines}\n# Oops\n{keyword}: 5 lb at {mark}")
    == "7: the {kind} at {mark} is beyond the {end} end of the 20'-0\" pipe"
}

test "the largest numbers that a mark can hold are refused" {
  expect refusal("{two_lines}fixture: 5 lb at 4294967295'-11 15/16\"").starts_with("5: the fixture")
}

expect refusal("{heading}line: 500 lb at 10'") == "0: a pipe needs at least two lift lines"

test "a fixture that's a sixteenth off the pipe is refused with its line number" with scenarios {
  expect_refusal(
    three_lines + `fixture: 20 lb at 20'-0 1/16"`,
    `line 6: the fixture at 20'-0 1/16" is beyond the right end of the 20'-0" pipe`,
  )
}
