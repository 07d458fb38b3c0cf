// Reads the words on one line of a plot's file. That takes no other line, so a position stays as it
// was written, and src/reading.stet puts it on the pipe.
import unicode
import ./center { Distance, Offset }
import ./forces { Pounds, Weight }
import ./marks { Sixteenths }
import ./plots { Length }
import ./refusals { Mistake }
import ./rows { Count, Step }
import ./sections { PoundsPerFoot, Section }
import ./spreads { Amount, Rate }

pub type Statement =
  | length(Length)
  | section(Section)
  | line(WrittenItem)
  | fixture(WrittenItem)
  | row(WrittenRow)
  | spread(WrittenSpread)

// A position, as the plot gives it.
pub type Place = plain(Sixteenths) | center | off_center(Offset)

pub data WrittenItem { name: Text, pounds: Weight, at: Place }
pub data WrittenSpread { name: Text, amount: Amount, first: Place, second: Place }

// The step is left for `read_step`, since any trouble with the first fixture's place comes first.
pub data WrittenRow { count: Count, first: WrittenItem, step: Text }

pub fn read(text: Str) -> Statement {
  match split(text) {
    ("length", none, some(value)) => :length(read_length(value.trim()))
    ("section", none, some(value)) => :section(read_section(value))
    ("line", name, some(value)) => :line(read_item(read_name(name), value))
    ("fixture", name, some(value)) => :fixture(read_item(read_name(name), value))
    ("row", name, some(value)) => :row(read_row(read_name(name), value))
    ("spread", name, some(value)) => :spread(read_spread(read_name(name), value))
    else => fail Mistake {
      reason: "expected length:, section:, line NAME:, fixture NAME:, row NAME: or spread NAME:",
    }
  }
}

// Whether the line is meant to give the length, even if what it gives can't be read.
pub fn is_length(text: Str) -> Bool {
  // The first test is only for speed, since this may be asked of every line.
  text.trim_start().starts_with("length") and split(text) is ("length", none, some(_))
}

const space_or_tab = ascii_set(" \t")

// The parts of "KEYWORD NAME: VALUE".
fn split(text: Str) -> (Str, Str?, Str?) {
  // A name can't have a colon. If it could, two statements that ran together would read as one.
  (before_colon, value) = text.cut(':')
  label = before_colon.trim()
  gap = label.bytes.find_in(space_or_tab) else return (label, none, value)
  (label[..gap], label[gap + 1..], value)
}

// A statement that has lost its colon and its line break would pass for the next one's name.
fn read_name(written: Str?) -> Text {
  name = written else ""
  words = unicode.split_where(name, c => c.is_space()).filter(word => not word.is_empty())
  for i in 1..words.size {
    if words[i - 1] is "lb" | "lb/ft" and words[i] is "at" | "from" {
      fail Mistake {
        reason: "a name can't have \"{words[i - 1]} {words[i]}\" in it: is a colon or a line break missing?",
      }
    }
  }

  name.trim().replace("\t", " ")
}

fn read_length(text: Str) -> Length {
  Length.of(read_mark(text))
    else fail Mistake { reason: "the length has to be more than 0 and at most 1,000 feet" }
}

fn read_section(text: Str) -> Section {
  sections.read(text) else fail Mistake {
    reason: "expected a section such as 1-1/2 sch40 steel or 2 x 0.125 aluminum",
  }
}

fn read_item(name: Str, text: Str) -> WrittenItem {
  words = text.words().list()
  [number, "lb", "at", _, ..] = words
    else fail Mistake { reason: `expected pounds and a position, such as 25 lb at 12'-6"` }
  WrittenItem { name, pounds: read_weight(number), at: read_place(words[3..].join(" ")) }
}

fn read_row(name: Str, text: Str) -> WrittenRow {
  words = text.words().list()
  ([count, "x", number, "lb", "from", ..], some((first, step))) = (words, two_marks(words, "every"))
    else fail Mistake { reason: `expected a row such as 6 x 18 lb from 2'-0" every 1'-6"` }
  WrittenRow {
    count: read_count(count),
    first: WrittenItem { name, pounds: read_weight(number), at: read_place(first) },
    step,
  }
}

pub fn WrittenRow.read_step(self) -> Step {
  Step.of(read_mark(@step)) else fail Mistake { reason: "a row's step has to be more than 0" }
}

fn read_spread(name: Str, text: Str) -> WrittenSpread {
  words = text.words().list()
  ([number, unit, "from", ..], some((a, b))) = (words, two_marks(words, "to"))
    else fail Mistake { reason: `expected a spread load such as 30 lb from 2'-0" to 12'-6"` }
  amount = read_amount(number, unit)
  (first, second) = (read_place(a), read_place(b))

  // In "from 5' to 15' right of center", the 5' could be from center or from the left end.
  if (first, second) is (:plain(_), :off_center(_)) | (:off_center(_), :plain(_)) {
    fail Mistake {
      reason: "a spread load's marks must both be from center, or both from the left end",
    }
  }

  WrittenSpread { name, amount, first, second }
}

fn read_amount(number: Str, unit: Str) -> Amount {
  match unit {
    "lb" => :total(read_weight(number))
    "lb/ft" => :per_foot(read_rate(number))
    else => fail Mistake { reason: "expected lb or lb/ft after {number}" }
  }
}

fn read_rate(text: Str) -> Rate {
  if PoundsPerFoot.read(text) is some(pounds) and Rate.of(pounds) is some(rate) { return rate }
  fail Mistake { reason: "{text} isn't a number of pounds per foot from 0.001 to 1000" }
}

// The text of A and B, in words that end with "from A `between` B".
fn two_marks(words: [Str], between: Str) -> (Text, Text)? {
  start = 1 + try words.find("from")
  middle = try words.find(between)
  if middle <= start or middle == words.size - 1 { return none }
  (words[start..middle].join(" "), words[middle + 1..].join(" "))
}

fn read_count(text: Str) -> Count {
  if text.parse_digits(10) is some(number) and Count.of(number) is some(count) { return count }
  fail Mistake { reason: "{text} isn't a whole number of fixtures from 1 to 1000" }
}

fn read_weight(text: Str) -> Weight {
  if Pounds.read(text) is some(pounds) and Weight.of(pounds) is some(weight) { return weight }
  fail Mistake { reason: "{text} isn't a number of pounds from 0.01 to 100000" }
}

fn read_place(text: Str) -> Place {
  if text == "center" {
    :center
  } else if text.strip_suffix(" left of center") is some(mark) {
    :off_center(:left(read_distance(mark)))
  } else if text.strip_suffix(" right of center") is some(mark) {
    :off_center(:right(read_distance(mark)))
  } else {
    :plain(read_mark(text))
  }
}

fn read_distance(text: Str) -> Distance {
  if text.starts_with("-") {
    fail Mistake { reason: "a distance from center can't have a minus sign" }
  }

  // A longer one could end further out than a mark can say. `Plot.new` checks the pipe's real ends.
  Distance.of(read_mark(text))
    else fail Mistake { reason: "{text} from center is beyond the end of the pipe" }
}

fn read_mark(text: Str) -> Sixteenths {
  marks.read(text) catch problem { fail Mistake { reason: "{text} {problem.message}" } }
}
