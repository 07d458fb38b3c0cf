// The expected values are the formulas in any table of beams, in inches and pounds.
import ./samples { foot, is_close, pipe_weight, plot_in_feet, plot_of }

test "one span with a weight in the middle" {
  beam = Beam.of(plot_in_feet(10, [0, 10], [(100, 5)]))
  hang = beam.hang_from([true, true])
  (span, own) = (120.0, 120 * pipe_weight)
  expect is_close(hang.pounds(each(0, 1)), 50 + own / 2)
  expect hang.most_bent(hang.peaks()) == 5 * foot
  expect is_close(hang.moment(5 * foot), 100 * span / 4 + own * span / 8)
  expect is_close(hang.height(5 * foot), -(100.0 / 48 + 5 * own / 384) * span.powi(3))
}

test "one span with a spread load on its left half" {
  beam = Beam.of(plot_of(10 * foot, [0, 10 * foot], [], [(24, 0, 5 * foot)]))
  hang = beam.hang_from([true, true])
  (span, own) = (120.0, 120 * pipe_weight)
  expect is_close(hang.pounds(0), 90 + own / 2) and is_close(hang.pounds(1), 30 + own / 2)
  expect is_close(hang.height(5 * foot), -5 * (120 + own) / 384 * span.powi(3))

  // The shear is 0 at 46.53 inches, which is inside the load.
  expect hang.most_bent(hang.peaks()) == 744
}

test "two equal spans share their weight 3 to 10 to 3" {
  beam = Beam.of(plot_in_feet(20, [0, 10, 20]))
  hang = beam.hang_from([true, true, true])
  own = 120 * pipe_weight
  for line, share in [3.0, 10.0, 3.0] { expect is_close(hang.pounds(line), own * share / 8) }
  expect hang.most_bent(hang.peaks()) == 10 * foot
  expect is_close(hang.moment(10 * foot), -own * 120 / 8)
  expect hang.crest(0, 10 * foot) == 10 * foot * 3 / 8
}

test "a weight on one of two spans makes the far line push" {
  beam = Beam.of(plot_in_feet(20, [0, 10, 20], [(320, 5)]))
  hang = beam.hang_from([true, true, true])
  own = 120 * pipe_weight
  expect is_close(hang.pounds(0), 130 + own * 3 / 8)
  expect is_close(hang.pounds(1), 220 + own * 10 / 8)
  expect is_close(hang.pounds(2), -30 + own * 3 / 8)
}

test "two unequal spans" {
  beam = Beam.of(plot_in_feet(20, [0, 5, 20]))
  hang = beam.hang_from([true, true, true])
  expect is_close(hang.moment(5 * foot), -pipe_weight * (60.0.powi(3) + 180.0.powi(3)) / (8 * 240))
}

test "a weight at the tip of either overhang" {
  (lines, tip) = each(([0, 10], 13), ([3, 13], 0))
  beam = Beam.of(plot_in_feet(13, lines, [(40, tip)]))
  hang = beam.hang_from([true, true])
  (span, out) = (120.0, 36.0)
  from_fixture = 40 * out * out * (span + out) / 3
  from_pipe = pipe_weight * out * (4 * out * out * span - span.powi(3) + 3 * out.powi(3)) / 24
  expect is_close(hang.height(tip * foot), -from_fixture - from_pipe)
  expect hang.moment(tip * foot) == 0
  expect is_close(
    hang.moment(hang.most_bent(hang.peaks())),
    -40 * out - pipe_weight * out * out / 2,
  )
}

test "a line that isn't taut might as well not be there" {
  with_it = Beam.of(plot_in_feet(30, [0, 4, 12, 19, 27], [(80, 9)]))
  without = Beam.of(plot_in_feet(30, [4, 19, 27], [(80, 9)]))
  a = with_it.hang_from([false, true, false, true, true])
  b = without.hang_from([true, true, true])
  expect a.pounds(0) == 0 and a.pounds(2) == 0 and a.pounds(3) == b.pounds(1)
  for feet in 0..=30 { expect a.height(feet * foot) == b.height(feet * foot) }
}

test "the longest pipe can hold two million of the heaviest fixtures" {
  set_time_limit(120s)
  beam = Beam.of(plot_in_feet(1_000, [0, 1_000], List.filled(2_000_000, (100_000, 0))))
  hang = beam.hang_from([true, true])
  expect hang.height(1_000 * foot) == 0
}

// Every figure of a 1,000 foot pipe with `count` of the heaviest fixtures near its left end, when
// it's hung from each set of two or more of its lines.
fn figures_with(count: Int) -> List<F64> {
  beam = Beam.of(plot_in_feet(1_000, [0, 2, 999, 1_000], List.filled(count, (100_000, 1))))
  var figures = List<F64>()
  for set in 0..1 << 4 {
    is_taut = List.filled_by(4, line => ((set >> line) & 1) == 1)
    if is_taut.count(it => it) < 2 { continue }
    hang = beam.hang_from(is_taut)
    for line in 0..4 { figures.push(hang.pounds(line)) }
    for feet in [0, 500, 1_000] {
      figures += [hang.moment(feet * foot), hang.height(feet * foot)]
    }
  }

  figures
}

test "tensions, moments and heights grow in step with the load, however large it is" {
  set_time_limit(120s)
  (bare, light, heavy) = (figures_with(0), figures_with(1_000), figures_with(2_000_000))
  for i, figure in heavy {
    expect is_close(figure, bare[i] + 2_000 * (light[i] - bare[i]))
  }
}
