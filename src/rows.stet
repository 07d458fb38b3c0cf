// A row of like fixtures, which a plot gives in one statement.
import ./marks { Sixteenths }
import ./plots { Item, longest_pipe }
import ./refusals { Mistake }

// The fixtures are a step apart, and run to the right from the first.
pub data Row { first: Item, count: Count, step: Step }
pub type Count = Int where 1 <= it <= 1_000
pub type Step = Sixteenths where it > 0

// From here on, nothing can tell a row from its fixtures.
pub fn Row.fixtures(self) -> List<Item> {
  spec last = @first.at + (@count - 1) * @step
  claim fails == (last > 1_000 * 12 * 16)
  claim if succeeds {
    result.size == @count and every i, fixture in result {
      fixture.at == @first.at + i * @step
        and fixture.pounds == @first.pounds
        and fixture.line_number == @first.line_number
    }
  }

  // A long step could go further than a mark can say. `Plot.new` checks the pipe's real ends.
  if @first.at + (@count - 1) * @step > longest_pipe {
    fail Mistake { reason: "the row runs beyond the right end of the pipe" }
  }

  List.filled_by(@count, i => Item { ..@first, at: @first.at + i * @step })
}
