// Reads a plot's file: puts what its statements say on the pipe, or refuses the first line at
// fault.
import ./center { Offset }
import ./marks { Sixteenths }
import ./plots { Item, Length, Plot }
import ./refusals { Mistake, Refusal }
import ./rows { Row }
import ./sections { Section }
import ./spreads { Spread }
import ./statements { Place, WrittenItem }

pub fn read(text: Str) -> Plot {
  file_lines = text.trim_prefix("\u{feff}").lines()
  var draft = Draft {}

  // The length can come after the positions that need it, so it's read out of turn. A mistake in it
  // waits for its turn, since an earlier line could be at fault too.
  length_index = file_lines.find_where(statements.is_length)
  var length_mistake: Mistake? = none
  if length_index is some(index) {
    draft.add(file_lines[index], index + 1) catch mistake { length_mistake = mistake }
  }

  for index, written in file_lines {
    line_number = index + 1
    if has_stray_break(written) {
      fail Refusal { line_number, reason: "there's a stray line break inside this line" }
    }

    if index != length_index {
      draft.add(written, line_number) catch mistake { fail mistake.on_line(line_number) }
    } else if length_mistake is some(mistake) {
      fail mistake.on_line(line_number)
    }
  }

  draft.plot()
}

// Many editors start a new line at these, so what looks like a fixture could be part of a comment.
fn has_stray_break(line: Str) -> Bool {
  line.trim().chars.any(c => c is '\r' | '\u{b}' | '\u{c}' | '\u{85}' | '\u{2028}' | '\u{2029}')
}

// What has been read so far.
type Draft {
  length: Length? = none,
  section: Section? = none,
  lines: List<Item> = [],
  fixtures: List<Item> = [],
  spreads: List<Spread> = [],
}

// With no length, a statement that needs center is passed over. No load is lost by that, since the
// plot will be refused, and reading on finds the line that's really at fault.
fn Draft.add(edit self, written: Str, line_number: Int) {
  if written.is_blank() or written.trim().starts_with("#") { return }

  match statements.read(written) {
    :length(_) if @length is not none => fail Mistake { reason: "the length is given twice" }
    :section(_) if @section is not none => fail Mistake { reason: "the section is given twice" }
    :length(length) => @length = length
    :section(section) => @section = section
    :line(line) => if @item(line, line_number) is some(item) { @lines.push(item) }
    :fixture(fixture) => if @item(fixture, line_number) is some(item) { @fixtures.push(item) }
    :row(row) => if @item(row.first, line_number) is some(first) {
      @fixtures.append(Row { first, count: row.count, step: row.read_step() }.fixtures())
    }
    :spread(spread) => if (@position(spread.first), @position(spread.second))
        is (some(a), some(b)) {
      @spreads.push(Spread.new(line_number, spread.name, spread.amount, a, b))
    }
  }
}

fn Draft.item(self, written: WrittenItem, line_number: Int) -> Item? {
  Item { line_number, name: written.name, pounds: written.pounds, at: try @position(written.at) }
}

// Returns none for a place that's given from center, if there's no length.
fn Draft.position(self, place: Place) -> Sixteenths? {
  match place {
    :plain(mark) => mark
    :center => Offset.right(0).position(try @length)
    :off_center(offset) => offset.position(try @length)
  }
}

fn Draft.plot(self) -> Plot {
  Plot.new(
    @length else fail Refusal { line_number: none, reason: "the pipe's length is missing" },
    @section else fail Refusal { line_number: none, reason: "the pipe's section is missing" },
    @lines,
    @fixtures,
    @spreads,
  )
}
