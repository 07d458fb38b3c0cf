import ./samples { is_close, pipe_weight, plot_in_feet, plot_of }

test "lines that all pull are all kept" {
  beam = Beam.of(plot_in_feet(30, [2, 11, 20, 28], [(30, 5), (30, 15), (30, 25)]))
  expect settle(beam).is_taut == [true, true, true, true]
}

test "a line that would push is dropped, and the other two share the load by statics" {
  beam = Beam.of(plot_in_feet(20, [0, 10, 20], [(320, 5)]))
  hang = settle(beam)
  expect hang.is_taut == [true, true, false]
  expect is_close(hang.pounds(0), 160) and is_close(hang.pounds(1), 160 + 240 * pipe_weight)
  expect hang.tensions[2].is_zero() and hang.height(20 * 192) > 0
}

test "weights on both overhangs lift the pipe off its inner lines" {
  beam = Beam.of(plot_in_feet(24, [4, 9, 15, 20], [(200, 0), (200, 24)]))
  expect settle(beam).is_taut == [true, false, false, true]
}

test "a pipe whose weight is centered outside its lines tips" {
  expect settle(Beam.of(plot_in_feet(20, [8, 12, 16], [(100, 0)]))) fails :left
  expect settle(Beam.of(plot_in_feet(20, [0, 9]))) fails :right
}

test "so does one that's balanced under its outermost line, but not one a sixteenth inside it" {
  expect settle(Beam.of(plot_of(2000, [1000, 1500], []))) fails :left
  expect settle(Beam.of(plot_of(2000, [500, 1000], []))) fails :right
  expect settle(Beam.of(plot_of(2000, [999, 1001], []))).is_taut == [true, true]
}
