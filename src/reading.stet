// Reads a plot's file.
import unicode
import ./center { Distance, Offset }
import ./forces { Pounds, Weight }
import ./marks { Sixteenths }
import ./plots { Item, Length, Plot }
import ./refusals { Mistake, Refusal }
import ./rows { Count, Row, Step }
import ./sections { PoundsPerFoot, Section }
import ./spreads { Amount, Rate, Spread }

// A position, as the plot gives it.
type Place = plain(Sixteenths) | center | off_center(Offset)

fn Place.position(self, length: Length?) -> Sixteenths {
  offset: Offset = match self {
    :plain(mark) => return mark
    :center => :right(0)
    :off_center(given) => given
  }

  offset.position(length else fail NoCenter {})
}

// What one line of a plot's file says.
type Statement =
  | length(Length)
  | section(Section)
  | line(Item)
  | fixture(Item)
  | row(Row)
  | spread(Spread)

// A position is given from center, in a plot with no length that can be read.
data NoCenter {}

pub fn read(text: Str) -> Plot {
  file_lines = text.trim_prefix("\u{feff}").lines()
  length = find_length(file_lines)
  var has_seen_length = false, section: Section? = none
  var lines = List<Item>(), fixtures = List<Item>(), spreads = List<Spread>()
  for index, written in file_lines {
    line_number = index + 1
    if has_stray_break(written) {
      fail Refusal { line_number, reason: "there's a stray line break inside this line" }
    }

    if written.is_blank() or written.trim().starts_with("#") { continue }
    {
      match read_statement(written, line_number, length) {
        :length(_) if has_seen_length => fail Mistake { reason: "the length is given twice" }
        :section(_) if section is not none => fail Mistake { reason: "the section is given twice" }
        :length(_) => has_seen_length = true
        :section(given) => section = given
        :line(line) => lines.push(line)
        :fixture(fixture) => fixtures.push(fixture)
        :row(row) => fixtures.append(row.fixtures())
        :spread(spread) => spreads.push(spread)
      }
    } catch e {
      match e {
        Mistake(mistake) => fail Refusal { line_number, reason: mistake.reason }

        // The plot can't be accepted without a length. Reading on finds the line that's at fault.
        NoCenter(_) => continue
      }
    }
  }

  Plot.new(
    length else fail Refusal { line_number: none, reason: "the pipe's length is missing" },
    section else fail Refusal { line_number: none, reason: "the pipe's section is missing" },
    lines,
    fixtures,
    spreads,
  )
}

// The length can come after the positions that need it. `read` refuses a bad one in its turn.
fn find_length(file_lines: [Str]) -> Length? {
  for written in file_lines {
    if written.cut(':') is (label, some(value)) and label.trim() == "length" {
      return read_length(value.trim()) catch _ { return none }
    }
  }

  none
}

// Many editors start a new line at these, so what looks like a fixture could be part of a comment.
fn has_stray_break(line: Str) -> Bool {
  line.trim().chars.any(c => c is '\r' | '\u{b}' | '\u{c}' | '\u{85}' | '\u{2028}' | '\u{2029}')
}

fn read_statement(text: Str, line_number: Int, length: Length?) -> Statement {
  // A name can't have a colon. If it could, two statements that ran together would read as one.
  (label, value) = text.cut(':')
  (keyword, name) = label.trim().replace("\t", " ").cut(' ')
  match (keyword, name, value) {
    ("length", none, some(written)) => :length(read_length(written.trim()))
    ("section", none, some(written)) => :section(read_section(written))
    ("line", _, some(written)) => :line(read_item(read_name(name), written, line_number, length))
    ("fixture", _, some(written)) =>
      :fixture(read_item(read_name(name), written, line_number, length))
    ("row", _, some(written)) => :row(read_row(read_name(name), written, line_number, length))
    ("spread", _, some(written)) =>
      :spread(read_spread(read_name(name), written, line_number, length))
    else => fail Mistake {
      reason: "expected length:, section:, line NAME:, fixture NAME:, row NAME: or spread NAME:",
    }
  }
}

// A statement that has lost its colon and its line break would pass for the next one's name.
fn read_name(written: Str?) -> Text {
  name = written else ""
  words = unicode.split_where(name, c => c.is_space()).filter(word => not word.is_empty())
  for i in 1..words.size {
    if words[i - 1] is "lb" | "lb/ft" and words[i] is "at" | "from" {
      fail Mistake {
        reason: "a name can't have \"{words[i - 1]} {words[i]}\" in it: is a colon or a line break missing?",
      }
    }
  }

  name.trim()
}

fn read_length(text: Str) -> Length {
  Length.of(read_mark(text))
    else fail Mistake { reason: "the length has to be more than 0 and at most 1,000 feet" }
}

fn read_section(text: Str) -> Section {
  sections.read(text) else fail Mistake {
    reason: "expected a section such as 1-1/2 sch40 steel or 2 x 0.125 aluminum",
  }
}

fn read_item(name: Str, text: Str, line_number: Int, length: Length?) -> Item {
  words = text.words().list()
  [number, "lb", "at", _, ..] = words
    else fail Mistake { reason: `expected pounds and a position, such as 25 lb at 12'-6"` }
  pounds = read_weight(number)
  Item { line_number, name, pounds, at: read_position(words[3..].join(" "), length) }
}

fn read_row(name: Str, text: Str, line_number: Int, length: Length?) -> Row {
  words = text.words().list()
  ([count, "x", number, "lb", "from", ..], some((first, step))) = (words, two_marks(words, "every"))
    else fail Mistake { reason: `expected a row such as 6 x 18 lb from 2'-0" every 1'-6"` }
  Row {
    count: read_count(count),
    first: Item {
      line_number,
      name,
      pounds: read_weight(number),
      at: read_position(first, length),
    },
    step: Step.of(read_mark(step))
      else fail Mistake { reason: "a row's step has to be more than 0" },
  }
}

fn read_spread(name: Str, text: Str, line_number: Int, length: Length?) -> Spread {
  words = text.words().list()
  ([number, unit, "from", ..], some((a, b))) = (words, two_marks(words, "to"))
    else fail Mistake { reason: `expected a spread load such as 30 lb from 2'-0" to 12'-6"` }
  amount = read_amount(number, unit)
  (first, second) = (read_place(a), read_place(b))

  // In "from 5' to 15' right of center", the 5' could be from center or from the left end.
  if (first, second) is (:plain(_), :off_center(_)) | (:off_center(_), :plain(_)) {
    fail Mistake {
      reason: "a spread load's marks must both be from center, or both from the left end",
    }
  }

  Spread.new(line_number, name, amount, first.position(length), second.position(length))
}

fn read_amount(number: Str, unit: Str) -> Amount {
  match unit {
    "lb" => :total(read_weight(number))
    "lb/ft" => :per_foot(read_rate(number))
    else => fail Mistake { reason: "expected lb or lb/ft after {number}" }
  }
}

fn read_rate(text: Str) -> Rate {
  if PoundsPerFoot.read(text) is some(pounds) and Rate.of(pounds) is some(rate) { return rate }
  fail Mistake { reason: "{text} isn't a number of pounds per foot from 0.001 to 1000" }
}

// The text of A and B, in words that end with "from A `between` B".
fn two_marks(words: [Str], between: Str) -> (Text, Text)? {
  start = 1 + try words.find("from")
  middle = try words.find(between)
  if middle <= start or middle == words.size - 1 { return none }
  (words[start..middle].join(" "), words[middle + 1..].join(" "))
}

fn read_count(text: Str) -> Count {
  if text.parse_digits(10) is some(number) and Count.of(number) is some(count) { return count }
  fail Mistake { reason: "{text} isn't a whole number of fixtures from 1 to 1000" }
}

fn read_weight(text: Str) -> Weight {
  if Pounds.read(text) is some(pounds) and Weight.of(pounds) is some(weight) { return weight }
  fail Mistake { reason: "{text} isn't a number of pounds from 0.01 to 100000" }
}

fn read_position(text: Str, length: Length?) -> Sixteenths { read_place(text).position(length) }

fn read_place(text: Str) -> Place {
  if text == "center" {
    :center
  } else if text.strip_suffix(" left of center") is some(mark) {
    :off_center(:left(read_distance(mark)))
  } else if text.strip_suffix(" right of center") is some(mark) {
    :off_center(:right(read_distance(mark)))
  } else {
    :plain(read_mark(text))
  }
}

fn read_distance(text: Str) -> Distance {
  if text.starts_with("-") {
    fail Mistake { reason: "a distance from center can't have a minus sign" }
  }

  // A longer one could end further out than a mark can say. `Plot.new` checks the pipe's real ends.
  Distance.of(read_mark(text))
    else fail Mistake { reason: "{text} from center is beyond the end of the pipe" }
}

fn read_mark(text: Str) -> Sixteenths {
  marks.read(text) catch problem { fail Mistake { reason: "{text} {problem.message}" } }
}
