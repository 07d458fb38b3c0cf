// Single-stroke capitals, as on a draftsman's plot, for the picture's labels.
import shading { Rgb, Vec2, vec2 }
import unicode
import ./canvas { Area, Canvas }

// A letter is drawn on a grid that's 5 units wide and 8 tall.
const letter_width: F32 = 5
const letter_height: F32 = 8
const advance: F32 = 7.2

// A letter's strokes are separated by spaces. Each is a run of points, and a point is two digits,
// for x and then y.
table strokes(letter: u8) -> Str? {
  ' '  => ""
  '"'  => "1012 4042"
  '%'  => "0010120200 4656584846 5008"
  '\'' => "2022"
  ','  => "272819"
  '-'  => "1444"
  '.'  => "2728"
  '/'  => "4018"
  '0'  => "104051574818070110"
  '1'  => "123038"
  '2'  => "0110405153070858"
  '3'  => "01104051534424 445557481807"
  '4'  => "48400656"
  '5'  => "500003435457481807"
  '6'  => "4020020718485754431304"
  '7'  => "005028"
  '8'  => "14030110405153441405071848575544"
  '9'  => "1838565140100104154554"
  ':'  => "2223 2627"
  '?'  => "01104051532425 2728"
  'A'  => "08203058 1545"
  'B'  => "04445557480800405153 5344"
  'C'  => "5140100107184857"
  'D'  => "00305256380800"
  'E'  => "50000858 0444"
  'F'  => "500008 0444"
  'G'  => "51401001071848575434"
  'H'  => "0008 5058 0454"
  'I'  => "1030 2028 1838"
  'J'  => "5057481807"
  'K'  => "0008 5005 2358"
  'L'  => "000858"
  'M'  => "080025355058"
  'N'  => "08005850"
  'O'  => "104051574818070110"
  'P'  => "08004051534404"
  'Q'  => "104051574818070110 3659"
  'R'  => "08004051534404 3458"
  'S'  => "514010010314445557481807"
  'T'  => "0060 3038"
  'U'  => "000718485750"
  'V'  => "00283850"
  'W'  => "001823334850"
  'X'  => "0058 5008"
  'Y'  => "003460 3438"
  'Z'  => "00500858"
  else => none
}

// Replaces each character that has no strokes with a question mark.
pub fn drawable(text: Str) -> Text {
  unicode.graphemes(text)
    .map(it => {
      if it.size == 1 and strokes(it.upper_ascii()[0]) is not none { "{it}" } else { "?" }
    })
    .join("")
}

// A line of text. `at` is a point on its top edge, and `align` says how far along that is, from 0
// for the left end to 1 for the right.
pub data Label { text: Text, at: Vec2, color: Rgb, height: F32 = 11, align: F32 = 0.5 }

pub fn Label.area(self) -> Area {
  width = (F32(@text.size - 1) * advance + letter_width) * @height / letter_height
  top_left = @at - vec2(width * @align, 0)
  Area { top_left, bottom_right: top_left + vec2(width, @height) }
}

// How many letters of this label's height fit in a width.
pub fn Label.letters_in(self, width: F32) -> Int {
  (1 + (width * letter_height / @height - letter_width) / advance).floor().to_int()
    else panic("a label has a height")
}

// Makes the label smaller, if it's wider than this.
pub fn Label.shrunk_to(self, width: F32) -> Label {
  area = @area()
  Label { ..self, height: @height * min(width / (area.bottom_right.x - area.top_left.x), 1) }
}

// Slides the label sideways, just as far as it takes to be between these two values of x.
pub fn Label.moved_between(self, left: F32, right: F32) -> Label {
  area = @area()
  shift = max(left - area.top_left.x, 0) - max(area.bottom_right.x - right, 0)
  Label { ..self, at: @at + vec2(shift, 0) }
}

pub fn Label.draw(self, edit canvas: Canvas) { @draw_bent(edit canvas, _ => 0) }

// Draws the label along a curve, which says how far to lower it at each x.
pub fn Label.draw_bent(self, edit canvas: Canvas, drop_at: fn(F32) -> F32) {
  require canvas.holds(@area())  // A number that's cut off would read as a different one.

  unit = @height / letter_height
  for index, letter in @text.upper_ascii().bytes {
    corner = @area().top_left + vec2(F32(index) * advance * unit, 0)
    for run in (strokes(letter) else panic("labels only use these letters")).words() {
      points =
        run.bytes.chunks(2).map(xy => corner + vec2(F32(xy[0] - '0'), F32(xy[1] - '0')) * unit)
      canvas.stroke(points.map(it => it + vec2(0, drop_at(it.x))), 0.9 * unit, @color)
    }
  }
}
