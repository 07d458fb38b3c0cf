// The ways that an answer can be shakier than it looks. They're found from the finished solution,
// so they can't change it.
import ./marks
import ./solutions { Lift, Solution }

// A line is given by its index, counting from the left.
pub type Warning =
  | close_lines(left: Int)  // Trim decides how this line and the next share their load.

// These are in the order that the report gives them.
pub fn find(solution: Solution) -> List<Warning> {
  spec lifts = solution.lifts
  claim every i: Int {
    result.has(:close_lines(i))
      == (lifts.size > 2
        and 0 <= i < lifts.size - 1
        and lifts[i + 1].line.at - lifts[i].line.at < 4 * 12 * 16
        and lifts[i].tension + lifts[i + 1].tension > 0)
  }

  close_pairs(solution.lifts).map(left => Warning.close_lines(left))
}

// Returns the left line of each pair.
fn close_pairs(lifts: [Lift]) -> List<Int> {
  // Balance alone decides what two lines carry, however they're trimmed.
  if lifts.size <= 2 { return [] }

  List.filled_by(lifts.size - 1, left => left).filter(left => {
    (a, b) = (lifts[left], lifts[left + 1])
    b.line.at - a.line.at < 4 * marks.per_foot
      and not (a.status() is :slack and b.status() is :slack)
  })
}
