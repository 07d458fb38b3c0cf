import random
import ./plots { Item }
import ./reading { refusal }
import ./samples { two_lines }
import ./spreads { Spread }

// ---- One position ----

test "a fixture can be placed from center, as far as either end" {
  (written, at) = each(
    ("center", 1920),
    (`0" left of center`, 1920),
    (`0'-0" right of center`, 1920),
    (`1/16" left of center`, 1919),
    (`7' 6 1/2" right of center`, 3368),
    ("7′-6”  left\tof  center ", 480),
    ("10' left of center", 0),
    (`120" right of center`, 3840),
  )

  expect reading.read("{two_lines}fixture Left of center: 5 lb at {written}").fixtures
    == [Item { line_number: 5, name: "Left of center", pounds: 5, at }]
}

test "a position from center that breaks a rule is refused with its line number" {
  minus = "a distance from center can't have a minus sign"
  (written, reason) = each(
    ("-3' right of center", minus),
    ("-3' left of center", minus),
    (`-0'-0" left of center`, minus),
    (`1/32" left of center`, `1/32" isn't a whole number of sixteenths of an inch`),
    (`4'-14" left of center`, `4'-14" has 12 or more inches after its feet`),
    (
      `10'-0 1/16" left of center`,
      `the fixture at -0'-0 1/16" is beyond the left end of the 20'-0" pipe`,
    ),
    (
      `10'-0 1/16" right of center`,
      `the fixture at 20'-0 1/16" is beyond the right end of the 20'-0" pipe`,
    ),
    ("4294967295' left of center", "4294967295' from center is beyond the end of the pipe"),
    ("4294967295' right of center", "4294967295' from center is beyond the end of the pipe"),
  )

  expect refusal("{two_lines}fixture: 5 lb at {written}") == "5: {reason}"
}

test "a position with no side, no distance or two sides isn't guessed at" {
  (written, bad_part) = each(
    ("3' center", "3' center"),
    ("3' left", "3' left"),
    ("3' stage left of center", "3' stage"),
    ("-center", "-center"),
    ("left of center", "left of center"),
    ("center left of center", "center"),
    ("3' left of center right of center", "3' left of center"),
  )

  expect refusal("{two_lines}fixture: 5 lb at {written}")
    == "5: {bad_part} isn't feet and inches, such as 12'-6 1/2\""
}

test "a center that's between two sixteenths is never rounded" {
  odd_pipe = two_lines.replace("20'", `20'-0 1/16"`)
  written = each("center", `0" left of center`, "3' left of center", `1/16" right of center`)
  expect refusal("{odd_pipe}fixture: 5 lb at 10'") == "accepted"
  expect refusal("{odd_pipe}fixture: 5 lb at {written}")
    == `5: the center of the 20'-0 1/16" pipe falls between two sixteenths of an inch`
  expect refusal("{odd_pipe}fixture: 5 lb at 1/32\" right of center")
    == `5: 1/32" isn't a whole number of sixteenths of an inch`
}

// ---- Rows and spread loads ----

test "a row from center runs to the right, and can cross center" {
  (first, places) = each(
    ("1' left of center", [1728, 2016, 2304]),
    ("center", [1920, 2208, 2496]),
    ("7' right of center", [3264, 3552, 3840]),
  )

  expect reading.read("row: 3 x 5 lb from {first} every 18\"\n{two_lines}").fixtures
      .map(it => it.at)
    == places
}

test "a spread load's marks can both be from center, and bare center goes with any mark" {
  (a, b) = each(
    ("6'", "10'"),
    ("6'", "center"),
    ("4' left of center", "center"),
    ("4' left of center", "0' left of center"),
  )

  ends = each("{a} to {b}", "{b} to {a}")
  expect reading.read("spread: 10 lb from {ends}\n{two_lines}").spreads
    == [Spread { line_number: 1, name: "", per_foot: 2.5, from: 1152, to: 1920 }]
}

type Side = left | right
type Spelling = plain(Inches) | center | beside_center(Inches, Side)
type Inches = Int where 0 <= it <= 120

fn Spelling.text(self) -> Text {
  match self {
    :plain(inches) => "{inches}\""
    :center => "center"
    :beside_center(inches, side) => "{inches}\" {side.name} of center"
  }
}

// Each place on a 20' pipe that a rigger could mean by this mark. As in "5 to 15 feet", words that
// are written once can be meant for both marks.
fn Spelling.meanings(self, other: Spelling) -> List<Int> {
  match (self, other) {
    (:plain(inches), :beside_center(_, side)) => [16 * inches, beside_center(inches, side)]
    (:plain(inches), _) => [16 * inches]
    (:center, _) => [1920]
    (:beside_center(inches, side), _) => [beside_center(inches, side)]
  }
}

fn beside_center(inches: Int, side: Side) -> Int {
  if side is :left { 1920 - 16 * inches } else { 1920 + 16 * inches }
}

test "a spread load hangs just where its marks say, or is refused if they can be read two ways" (
  a: Spelling,
  b: Spelling,
) {
  text = "{two_lines}spread: {each("5 lb", "5 lb/ft")} from {a.text()} to {b.text()}"
  match (a.meanings(b), b.meanings(a)) {
    ([first], [second]) if first != second => {
      expect reading.read(text).spreads.map(it => (it.from, it.to))
        == [(min(first, second), max(first, second))]
    }
    else => expect refusal(text).starts_with("5: a spread load's ")
  }
}

test "a row or a spread load from center that breaks a rule is refused with its line number" {
  minus = "a distance from center can't have a minus sign"
  same_place = "a spread load's two marks have to differ"
  mixed = "a spread load's marks must both be from center, or both from the left end"
  (line, reason) = each(
    ("row: 2 x 5 lb from -1' left of center every 1'", minus),
    ("row: 1 x 5 lb from 1' every center", `center isn't feet and inches, such as 12'-6 1/2"`),
    (
      "row: 12 x 5 lb from center every 1'",
      `the fixture at 21'-0" is beyond the right end of the 20'-0" pipe`,
    ),
    (
      "row: 2 x 5 lb from 11' left of center every 5'",
      `the fixture at -1'-0" is beyond the left end of the 20'-0" pipe`,
    ),
    ("spread: 5 lb from -1' left of center to 1'", minus),
    ("spread: 5 lb from 1' to -0' right of center", minus),
    ("spread: 5 lb from 0' left of center to 0' right of center", same_place),
    ("spread: 5 lb/ft from 10' to center", same_place),
    ("spread: 5 lb/ft from 7' to 3' left of center", mixed),
    ("spread: 5 lb from 4' left of center to 10'", mixed),
    ("spread: 5 lb from 6' to 0' left of center", mixed),
    (
      `spread: 5 lb from center to 10'-0 1/16" right of center`,
      `the spread load's end at 20'-0 1/16" is beyond the right end of the 20'-0" pipe`,
    ),
    (
      "spread: 5 lb from 4294967295' right of center to 1'",
      "4294967295' from center is beyond the end of the pipe",
    ),
  )

  expect refusal(two_lines + line) == "5: {reason}"
}

// ---- The same plot, written both ways ----

// A plot whose statements each have their positions written by `spell`, with its length on any
// line. A few are beyond an end, and many are at the same place.
fn random_plot(seed: Int, spell: fn([Int], Int) -> List<Text>) -> Text {
  var rng = random.new(seed)
  center = 1 + rng.below([10, 5_000, 96_000][seed % 3])
  landmarks = [-1, 0, center, center, 2 * center, 2 * center + 1]
  var lines: List<Text> = ["length: {marks.write(2 * center)}", "section: 2 sch40 steel"]
  for kind in [0, 0, 0, 1, 1, 2, 3] {
    places = List.filled_by(2, _ => landmarks.get(rng.below(30)) else rng.below(2 * center + 1))
    [a, b] = spell(places, center) else panic("each place is written")
    lines.push(match kind {
      0 => "line: 500 lb at {a}"
      1 => "fixture: 20 lb at {a}"
      2 => "row: 3 x 9 lb from {a} every {marks.write(1 + rng.below(center) / 8)}"
      else => "spread: 30 lb from {a} to {b}"
    })
  }

  rng.shuffle(edit lines)
  lines.join("\n")
}

fn from_center(at: Int, center: Int) -> Text {
  if at == center { return "center" }
  side = if at < center { "left" } else { "right" }
  "{marks.write((at - center).abs())} {side} of center"
}

test "a plot is read or refused just the same, however its positions are written" {
  var rng = random.new(0), outcomes = ""
  for seed in 0..2_000 {
    plain = random_plot(seed, (places, _) => places.map(at => marks.write(at)))
    mixed = random_plot(seed, (places, center) => {
      is_plain = rng.below(3) == 0
      places.map(at => {
        is_bare_center = at == center and rng.below(2) == 0
        if is_plain and not is_bare_center { marks.write(at) } else { from_center(at, center) }
      })
    })

    outcome = refusal(plain)
    expect refusal(mixed) == outcome
    if outcome == "accepted" { expect reading.read(mixed) == reading.read(plain) }
    outcomes.add(outcome)
  }

  for kind in ["accepted", "left end", "right end", "already a lift line", "have to differ"] {
    expect outcomes.count(kind) >= 20
  }
}
