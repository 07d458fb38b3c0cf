// Why a plot can't be used.

// What's wrong with a plot, and which line of its file is at fault, if any one is.
pub data Refusal { line_number: Int?, reason: Text }

// What's wrong with one line of a plot's file.
pub data Mistake { reason: Text }

pub fn Mistake.on_line(self, line_number: Int) -> Refusal {
  Refusal { line_number, reason: @reason }
}
