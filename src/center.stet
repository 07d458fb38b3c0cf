// Positions that are given from the pipe's center.
import ./marks { Sixteenths }
import ./plots { Length, longest_pipe }
import ./refusals { Mistake }

// A distance to one side of the pipe's middle. Left is toward the end that marks are measured from.
pub type Offset = left(Distance) | right(Distance)
pub type Distance = Int where 0 <= it <= longest_pipe

// From here on, nothing can tell it from a mark that was measured from the left end.
pub fn Offset.position(self, length: Length) -> Sixteenths {
  claim fails == (length % 2 == 1)
  claim if succeeds {
    match self {
      :left(distance) => 2 * (result + distance) == length
      :right(distance) => 2 * (result - distance) == length
    }
  }

  // It's never nearer to the wrong end, and one that's too far out is never brought onto the pipe.
  claim if succeeds {
    match self {
      :left(distance) => result <= length - result and (result < 0) == (2 * distance > length)
      :right(distance) => result >= length - result and (result > length) == (2 * distance > length)
    }
  }

  if length % 2 != 0 {
    fail Mistake {
      reason: "the center of the {marks.write(length)} pipe falls between two sixteenths of an inch",
    }
  }

  match self {
    :left(distance) => length / 2 - distance
    :right(distance) => length / 2 + distance
  }
}
