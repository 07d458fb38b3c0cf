import random
import ./model
import ./samples { is_close, pipe_weight, plot_in_feet, plot_of }

test "lines that all pull are all kept" {
  beam = Beam.of(plot_in_feet(30, [2, 11, 20, 28], [(30, 5), (30, 15), (30, 25)]))
  expect settle(beam).is_taut == [true, true, true, true]
}

test "a line that would push is dropped, and the other two share the load by statics" {
  beam = Beam.of(plot_in_feet(20, [0, 10, 20], [(320, 5)]))
  hang = settle(beam)
  expect hang.is_taut == [true, true, false]
  expect is_close(hang.pounds(0), 160) and is_close(hang.pounds(1), 160 + 240 * pipe_weight)
  expect hang.tensions[2].is_zero() and hang.height(20 * 192) > 0
}

test "weights on both overhangs lift the pipe off its inner lines" {
  beam = Beam.of(plot_in_feet(24, [4, 9, 15, 20], [(200, 0), (200, 24)]))
  expect settle(beam).is_taut == [true, false, false, true]
}

test "a pipe whose weight is centered outside its lines tips" {
  expect settle(Beam.of(plot_in_feet(20, [8, 12, 16], [(100, 0)]))) fails :left
  expect settle(Beam.of(plot_in_feet(20, [0, 9]))) fails :right
}

test "so does one that's balanced under its outermost line, but not one a sixteenth inside it" {
  expect settle(Beam.of(plot_of(2000, [1000, 1500], []))) fails :left
  expect settle(Beam.of(plot_of(2000, [500, 1000], []))) fails :right
  expect settle(Beam.of(plot_of(2000, [999, 1001], []))).is_taut == [true, true]
}

// A 1-1/2 sch40 steel pipe, in whole feet and pounds.
data Rig { length: Int, lines: List<Int>, fixtures: List<(Int, Int)> }

// Up to seven lines anywhere on the pipe, under fixtures heavy enough to lift it off some of them.
fn random_rig(seed: Int) -> Rig {
  var rng = random.new(seed)
  length = 8 + rng.below(33)
  var feet = List.filled_by(length + 1, at => at)
  rng.shuffle(edit feet)
  lines = feet[..2 + rng.below(6)].sorted()
  fixtures = List.filled_by(rng.below(6), _ => (1 + rng.below(300), rng.below(length + 1)))
  Rig { length, lines, fixtures }
}

fn expect_same_as_model(rig: Rig) {
  beam = Beam.of(plot_in_feet(rig.length, rig.lines, rig.fixtures))
  expected = model.solve(model.Rig {
    length: F64(rig.length),
    pounds_per_foot: 12 * pipe_weight,
    lines: rig.lines.map(at => F64(at)),
    fixtures: rig.fixtures.map(((pounds, at)) => (F64(pounds), F64(at))),
  })

  hang = settle(beam) catch _ {
    // The model lets a pipe balance under its outermost line alone.
    if expected is some(balanced) {
      expect rig.lines.size - 1 == balanced.unknowns[..rig.lines.size].count(it => it.abs() < 1e-7)
      expect max(balanced.tension(0), balanced.tension(rig.lines.size - 1)) > 1
    }

    return
  }

  answer = expected else panic("the model's pipe tips")
  for line in 0..rig.lines.size {
    expect (hang.pounds(line) - answer.tension(line)).abs() < 1e-5
  }

  peak = hang.moment(hang.most_bent(hang.peaks())).abs()
  for quarter in 0..=4 * rig.length {
    (x, feet) = (48 * quarter, F64(quarter) / 4)
    expect (hang.moment(x) / 12 - answer.moment(feet)).abs() < 1e-4
    expect (hang.height(x) / 1728 - answer.height(feet)).abs() < 1e-3
    expect hang.moment(x).abs() <= peak
  }
}

test "tensions, moments and heights match the model's" {
  for seed in 0..1_000 { expect_same_as_model(random_rig(seed)) }
}

// Dropping alone leaves this pipe hanging below a line that it calls slack.
test "a dropped line is taken back if the pipe then sags onto it" {
  rig = Rig { length: 23, lines: [1, 11, 17, 19, 20], fixtures: [(223, 17), (256, 0)] }
  beam = Beam.of(plot_in_feet(rig.length, rig.lines, rig.fixtures))
  dropped = drop_pushing_lines(beam)
  expect beam.lines.any(line => dropped.is_below_level(line.x))
  expect_same_as_model(rig)
}

// These are too large for the model, but only one answer can meet all of these conditions.
test "with many lines, some a sixteenth apart, each is level and pulling or slack and clear" {
  for seed in 0..300 {
    var rng = random.new(seed)
    var lines: List<Int> = [rng.below(500)]
    for _ in 0..30 {
      lines.push(lines[lines.size - 1] + 1 + rng.below(1 << rng.below(10)))
    }

    length = lines[30] + rng.below(500)
    fixtures = List.filled_by(4, _ => (1 + rng.below(2_000), rng.below(length + 1)))
    beam = Beam.of(plot_of(length, lines, fixtures))
    hang = settle(beam) catch _ { continue }

    var moment = Integer.from_int(0)
    for line, at in lines {
      tension = hang.tensions[line]
      expect tension.sign() >= 0 and hang.height(at) >= 0
      expect tension.is_zero() or hang.height(at) == 0
      moment = moment.add(tension.mul_int(length - at))
    }

    expect moment == Integer.from_i128(beam.loading.moment_about(length)).mul(hang.denominator())
  }
}

// Symmetry makes ties: lines that push equally, and loads that are centered right under a line.
test "every set of lines on a short pipe matches the model, under balanced and lopsided loads" {
  for set in 0..1 << 7 {
    lines = List.filled_by(7, feet => feet).filter(feet => ((set >> feet) & 1) == 1)
    if lines.size < 2 { continue }
    for a in 0..=6 {
      for b in a..=6 {
        expect_same_as_model(Rig { length: 6, lines, fixtures: [(100, a), (100, b)] })
      }
    }
  }
}
