import random
import server/scenarios
import ./main { expect_refusal, expect_report, expect_same_answer }
import ./plots { Item }
import ./reading { refusal }
import ./samples { forty_feet, lines_from_center, three_lines, two_lines }
import ./spreads { Spread }

// ---- One position ----

test "a fixture can be placed from center, as far as either end" {
  (written, at) = each(
    ("center", 1920),
    (`0" left of center`, 1920),
    (`0'-0" right of center`, 1920),
    (`1/16" left of center`, 1919),
    (`7' 6 1/2" right of center`, 3368),
    ("7′-6”  left\tof  center ", 480),
    ("10' left of center", 0),
    (`120" right of center`, 3840),
  )

  expect reading.read("{two_lines}fixture Left of center: 5 lb at {written}").fixtures
    == [Item { line_number: 5, name: "Left of center", pounds: 5, at }]
}

test "a position from center that breaks a rule is refused with its line number" {
  minus = "a distance from center can't have a minus sign"
  (written, reason) = each(
    ("-3' right of center", minus),
    ("-3' left of center", minus),
    (`-0'-0" left of center`, minus),
    (`1/32" left of center`, `1/32" isn't a whole number of sixteenths of an inch`),
    (`4'-14" left of center`, `4'-14" has 12 or more inches after its feet`),
    (
      `10'-0 1/16" left of center`,
      `the fixture at -0'-0 1/16" is beyond the left end of the 20'-0" pipe`,
    ),
    (
      `10'-0 1/16" right of center`,
      `the fixture at 20'-0 1/16" is beyond the right end of the 20'-0" pipe`,
    ),
    ("4294967295' left of center", "4294967295' from center is beyond the end of the pipe"),
    ("4294967295' right of center", "4294967295' from center is beyond the end of the pipe"),
  )

  expect refusal("{two_lines}fixture: 5 lb at {written}") == "5: {reason}"
}

test "a position with no side, no distance or two sides isn't guessed at" {
  (written, bad_part) = each(
    ("3' center", "3' center"),
    ("3' left", "3' left"),
    ("3' stage left of center", "3' stage"),
    ("-center", "-center"),
    ("left of center", "left of center"),
    ("center left of center", "center"),
    ("3' left of center right of center", "3' left of center"),
  )

  expect refusal("{two_lines}fixture: 5 lb at {written}")
    == "5: {bad_part} isn't feet and inches, such as 12'-6 1/2\""
}

test "a center that's between two sixteenths is never rounded" {
  odd_pipe = two_lines.replace("20'", `20'-0 1/16"`)
  written = each("center", `0" left of center`, "3' left of center", `1/16" right of center`)
  expect refusal("{odd_pipe}fixture: 5 lb at 10'") == "accepted"
  expect refusal("{odd_pipe}fixture: 5 lb at {written}")
    == `5: the center of the 20'-0 1/16" pipe falls between two sixteenths of an inch`
  expect refusal("{odd_pipe}fixture: 5 lb at 1/32\" right of center")
    == `5: 1/32" isn't a whole number of sixteenths of an inch`
}

// ---- Rows and spread loads ----

test "a row from center runs to the right, and can cross center" {
  (first, places) = each(
    ("1' left of center", [1728, 2016, 2304]),
    ("center", [1920, 2208, 2496]),
    ("7' right of center", [3264, 3552, 3840]),
  )

  expect reading.read("row: 3 x 5 lb from {first} every 18\"\n{two_lines}").fixtures
      .map(it => it.at)
    == places
}

test "a spread load's marks can both be from center, and bare center goes with any mark" {
  (a, b) = each(
    ("6'", "10'"),
    ("6'", "center"),
    ("4' left of center", "center"),
    ("4' left of center", "0' left of center"),
  )

  ends = each("{a} to {b}", "{b} to {a}")
  expect reading.read("spread: 10 lb from {ends}\n{two_lines}").spreads
    == [Spread { line_number: 1, name: "", per_foot: 2.5, from: 1152, to: 1920 }]
}

type Side = left | right
type Spelling = plain(Inches) | center | beside_center(Inches, Side)
type Inches = Int where 0 <= it <= 120

fn Spelling.text(self) -> Text {
  match self {
    :plain(inches) => "{inches}\""
    :center => "center"
    :beside_center(inches, side) => "{inches}\" {side.name} of center"
  }
}

// Each place on a 20' pipe that a rigger could mean by this mark. As in "5 to 15 feet", words that
// are written once can be meant for both marks.
fn Spelling.meanings(self, other: Spelling) -> List<Int> {
  match (self, other) {
    (:plain(inches), :beside_center(_, side)) => [16 * inches, beside_center(inches, side)]
    (:plain(inches), _) => [16 * inches]
    (:center, _) => [1920]
    (:beside_center(inches, side), _) => [beside_center(inches, side)]
  }
}

fn beside_center(inches: Int, side: Side) -> Int {
  if side is :left { 1920 - 16 * inches } else { 1920 + 16 * inches }
}

test "a spread load hangs just where its marks say, or is refused if they can be read two ways" (
  a: Spelling,
  b: Spelling,
) {
  text = "{two_lines}spread: {each("5 lb", "5 lb/ft")} from {a.text()} to {b.text()}"
  match (a.meanings(b), b.meanings(a)) {
    ([first], [second]) if first != second => {
      expect reading.read(text).spreads.map(it => (it.from, it.to))
        == [(min(first, second), max(first, second))]
    }
    else => expect refusal(text).starts_with("5: a spread load's ")
  }
}

test "a row or a spread load from center that breaks a rule is refused with its line number" {
  minus = "a distance from center can't have a minus sign"
  same_place = "a spread load's two marks have to differ"
  mixed = "a spread load's marks must both be from center, or both from the left end"
  (line, reason) = each(
    ("row: 2 x 5 lb from -1' left of center every 1'", minus),
    ("row: 1 x 5 lb from 1' every center", `center isn't feet and inches, such as 12'-6 1/2"`),
    (
      "row: 12 x 5 lb from center every 1'",
      `the fixture at 21'-0" is beyond the right end of the 20'-0" pipe`,
    ),
    (
      "row: 2 x 5 lb from 11' left of center every 5'",
      `the fixture at -1'-0" is beyond the left end of the 20'-0" pipe`,
    ),
    ("spread: 5 lb from -1' left of center to 1'", minus),
    ("spread: 5 lb from 1' to -0' right of center", minus),
    ("spread: 5 lb from 0' left of center to 0' right of center", same_place),
    ("spread: 5 lb/ft from 10' to center", same_place),
    ("spread: 5 lb/ft from 7' to 3' left of center", mixed),
    ("spread: 5 lb from 4' left of center to 10'", mixed),
    ("spread: 5 lb from 6' to 0' left of center", mixed),
    (
      `spread: 5 lb from center to 10'-0 1/16" right of center`,
      `the spread load's end at 20'-0 1/16" is beyond the right end of the 20'-0" pipe`,
    ),
    (
      "spread: 5 lb from 4294967295' right of center to 1'",
      "4294967295' from center is beyond the end of the pipe",
    ),
  )

  expect refusal(two_lines + line) == "5: {reason}"
}

// ---- The same plot, written both ways ----

// A plot whose statements each have their positions written by `spell`, with its length on any
// line. A few are beyond an end, and many are at the same place.
fn random_plot(seed: Int, spell: fn([Int], Int) -> List<Text>) -> Text {
  var rng = random.new(seed)
  center = 1 + rng.below([10, 5_000, 96_000][seed % 3])
  landmarks = [-1, 0, center, center, 2 * center, 2 * center + 1]
  var lines: List<Text> = ["length: {marks.write(2 * center)}", "section: 2 sch40 steel"]
  for kind in [0, 0, 0, 1, 1, 2, 3] {
    places = List.filled_by(2, _ => landmarks.get(rng.below(30)) else rng.below(2 * center + 1))
    [a, b] = spell(places, center) else panic("each place is written")
    lines.push(match kind {
      0 => "line: 500 lb at {a}"
      1 => "fixture: 20 lb at {a}"
      2 => "row: 3 x 9 lb from {a} every {marks.write(1 + rng.below(center) / 8)}"
      else => "spread: 30 lb from {a} to {b}"
    })
  }

  rng.shuffle(edit lines)
  lines.join("\n")
}

fn from_center(at: Int, center: Int) -> Text {
  if at == center { return "center" }
  side = if at < center { "left" } else { "right" }
  "{marks.write((at - center).abs())} {side} of center"
}

test "a plot is read or refused just the same, however its positions are written" {
  var rng = random.new(0), outcomes = ""
  for seed in 0..2_000 {
    plain = random_plot(seed, (places, _) => places.map(at => marks.write(at)))
    mixed = random_plot(seed, (places, center) => {
      is_plain = rng.below(3) == 0
      places.map(at => {
        is_bare_center = at == center and rng.below(2) == 0
        if is_plain and not is_bare_center { marks.write(at) } else { from_center(at, center) }
      })
    })

    outcome = refusal(plain)
    expect refusal(mixed) == outcome
    if outcome == "accepted" { expect reading.read(mixed) == reading.read(plain) }
    outcomes.add(outcome)
  }

  for kind in ["accepted", "left end", "right end", "already a lift line", "have to differ"] {
    expect outcomes.count(kind) >= 20
  }
}

// The fixtures at 10' share one label, which only the picture shows.
test "positions from center give the report and the picture that plain marks would" with scenarios {
  from_left = """
    fixture: 35 lb at 10'
    fixture: 8 lb at 10'
    row: 3 x 9 lb from 4' every 6'
    spread: 20 lb from 1' to 17'-6"
    """
  from_center = """
    fixture: 35 lb at center
    fixture: 8 lb at 10'
    row: 3 x 9 lb from 6' left of center every 6'
    spread: 20 lb from 9' left of center to 7'-6" right of center
    """
  expect_same_answer(
    three_lines + from_left,
    three_lines.replace("at 0'", "at 10' left of center") + from_center,
    in_report: "1 spread load and 5 fixtures",
  )
}

// ---- Reports ----

test "a whole plot can be given from center" with scenarios {
  plot = """
    length: 48'-0"
    section: 1-1/2 sch40 steel
    line Short: 500 lb at 20'-0" left of center
    line Short center: 500 lb at 10'-0" left of center
    line Center: 500 lb at center
    line Long center: 500 lb at 10'-0" right of center
    line Long: 500 lb at 20'-0" right of center
    fixture Mover: 78 lb at 7'-6" right of center
    fixture Mirror ball: 35 lb at center
    row Pars: 7 x 9 lb from 18'-0" left of center every 6'-0"
    spread Cable: 0.9 lb/ft from 24'-0" left of center to 16'-0" right of center
    """
  report = """
    Pipe         48'-0" of 1.900 x 0.145 in steel, 2.721 lb/ft
    Spread       Cable: 0.900 lb/ft from 0'-0" to 40'-0", 36.00 lb
    Total load   342.61 lb, from the pipe, 1 spread load and 9 fixtures

    Line  Name          Position    Tension     Rating  Used
       1  Short         4'-0"      40.50 lb  500.00 lb    9%
       2  Short center  14'-0"     48.70 lb  500.00 lb   10%
       3  Center        24'-0"    106.53 lb  500.00 lb   22%
       4  Long center   34'-0"    120.02 lb  500.00 lb   25%
       5  Long          44'-0"     26.88 lb  500.00 lb    6%

    Tensions     342.63 lb in all (rounded up, so at most 0.05 lb over the load)
    Peak stress  3,829 psi at 34'-0"; yield is 30,000 psi
    Lowest point 0.13 in below level, near 29'-8"

    """
  expect_report(plot, report)
}

test "a plot can mix both kinds of mark, and give its length last" with scenarios {
  plot = """
    section: 1-1/2 sch40 steel
    line Left of center: 250 lb at 150 1/2" left of center
    line: 250 lb at 0'-0" right of center
    line: 250 lb at 28'-0"
    fixture: 12 lb at 15'-9" left of center
    fixture: 20 lb at 15'-9" right of center
    fixture: 62.5 lb at 6'-4 3/16" left of center
    spread Border: 40 lb from 14' right of center to 14' left of center
    spread: 0.275 lb/ft from center to 31'-6"
    length: 31'-6"
    """
  report = """
    Pipe         31'-6" of 1.900 x 0.145 in steel, 2.721 lb/ft
    Spread       Border: 1.429 lb/ft from 1'-9" to 29'-9", 40.02 lb
    Spread       0.275 lb/ft from 15'-9" to 31'-6", 4.34 lb
    Total load   224.56 lb, from the pipe, 2 spread loads and 3 fixtures

    Line  Name            Position    Tension     Rating  Used
       1  Left of center  3'-2 1/2"  75.20 lb  250.00 lb   31%
       2                  15'-9"     91.70 lb  250.00 lb   37%
       3                  28'-0"     57.67 lb  250.00 lb   24%

    Tensions     224.57 lb in all (rounded up, so at most 0.03 lb over the load)
    Peak stress  7,018 psi at 9'-4 13/16"; yield is 30,000 psi
    Lowest point 0.42 in below level, near 9'-3"

    """
  expect_report(plot, report)
}

test "a row from center can overload a line and slacken another" with scenarios {
  plot = """
    length: 24'-0"
    section: 2 sch40 steel
    line: 150 lb at 10'-0" left of center
    line: 150 lb at 0" left of center
    line: 150 lb at 6'-0" right of center
    row Speakers: 2 x 45 lb from 9'-0" right of center every 1'-6"
    fixture: 30 lb at 22'-6"
    fixture: 15 lb at 11'-0" left of center
    """
  report = """
    Pipe         24'-0" of 2.375 x 0.154 in steel, 3.657 lb/ft
    Total load   222.77 lb, from the pipe and 4 fixtures

    Line  Name  Position    Tension     Rating  Used
       1        2'-0"      19.32 lb  150.00 lb   13%
       2        12'-0"      0.00 lb  150.00 lb    0%  SLACK: the pipe rises 0.55 in
       3        18'-0"    203.45 lb  150.00 lb  136%  OVERLOADED by 53.45 lb

    Tensions     222.77 lb in all (rounded up, so at most 0.03 lb over the load)
    Peak stress  11,523 psi at 18'-0"; yield is 30,000 psi
    Lowest point 1.69 in below level, near 24'-0"
    Warning      The pipe is close to tipping: its load is centered near line 3

    """
  expect_report(plot, report, exit_code: 1)
}

// ---- Refused runs ----

test "a fixture that's a sixteenth too far from center is refused" with scenarios {
  expect_refusal(
    lines_from_center + `fixture: 20 lb at 10'-0 1/16" left of center`,
    `line 5: the fixture at -0'-0 1/16" is beyond the left end of the 20'-0" pipe`,
  )
}

test "a distance from center with a minus sign is refused" with scenarios {
  expect_refusal(
    "{lines_from_center}fixture: 20 lb at center\nfixture: 20 lb at -3'-0\" right of center\n",
    "line 6: a distance from center can't have a minus sign",
  )
}

test "a center that's between two sixteenths is refused, though the length comes later"
    with scenarios {
  plot = """
    section: 1-1/2 sch40 steel
    line: 500 lb at 2'
    line: 500 lb at 18'
    fixture: 20 lb at center
    length: 20'-0 1/16"
    """
  expect_refusal(
    plot,
    `line 4: the center of the 20'-0 1/16" pipe falls between two sixteenths of an inch`,
  )
}

test "two lines at one place are refused, however each is written" with scenarios {
  expect_refusal(
    "{lines_from_center}fixture: 20 lb at center\nline: 500 lb at 18'-0\"\n",
    `line 6: there's already a lift line at 18'-0"`,
  )
}

test "a row's step can't be given from center" with scenarios {
  expect_refusal(
    lines_from_center + `row: 3 x 18 lb from center every 1'-6" right of center`,
    `line 5: 1'-6" right of center isn't feet and inches, such as 12'-6 1/2"`,
  )
}

test "a spread load's two marks can't be one place, however each is written" with scenarios {
  expect_refusal(
    lines_from_center + `spread Border: 30 lb from center to 10'-0"`,
    "line 5: a spread load's two marks have to differ",
  )
}

test "a spread load can't have one plain mark and one to a side of center" with scenarios {
  (spreads, line_number) = each(
    ("spread: 100 lb from 5' to 15' right of center\n", 6),
    ("spread Cable: 0.9 lb/ft from 0'-0\" to 16'-0\" right of center\n", 6),
    ("spread: 30 lb from center to 30'\nspread: 2 lb/ft from 5' left of center to 12'\n", 7),
  )

  expect_refusal(
    forty_feet + spreads,
    "line {line_number}: a spread load's marks must both be from center, or both from the left end",
  )
}
