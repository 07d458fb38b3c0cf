// The picture's labels, heading and callout. The shared helpers are in src/picture.tests.

import random
import ./reading
import ./samples { crowded, foot, inch, mark, plot_at, plot_in_feet, plot_of }

// Whether the finished picture has this label, with nothing else in its area or just around it.
fn shows(file: [u8], label: Label) -> Bool {
  Area { top_left, bottom_right } = label.area().grown(4)
  (x, y) = (top_left.x.to_int_clamped(0, width), top_left.y.to_int_clamped(0, height))
  columns = bottom_right.x.to_int_clamped(0, width) - x
  rows = bottom_right.y.to_int_clamped(0, height) - y
  var alone = Canvas(columns, rows, background)
  Label { ..label, at: label.at - vec2(F32(x), F32(y)) }.draw(edit alone)
  expected = alone.ppm().last_items(3 * columns * rows).chunks(3 * columns).map(row => copy row)
  for row, bytes in expected {
    start = header.size + 3 * ((y + row) * width + x)

    // Moving the label can round a pixel the other way.
    for i, byte in bytes {
      if (Int(file[start + i]) - byte).abs() > 1 { return false }
    }
  }

  true
}

// Whether nothing is drawn in the outermost two pixels on any side.
fn has_clear_edges(file: [u8]) -> Bool {
  for x in 0..width {
    if [0, 1, height - 2, height - 1].any(y => pixel(file, x, y) != background) { return false }
  }

  for y in 0..height {
    if [0, 1, width - 2, width - 1].any(x => pixel(file, x, y) != background) { return false }
  }

  true
}

// ---- The lines' labels ----

test "each line is labeled with its number in the report, its tension and how much it's used" {
  expect label_texts(:lines, plot_in_feet(20, [0, 10, 20], [(300, 5)]))
    == ["Line 2", "204.42 lb", "41%", "Line 1", "150.00 lb", "30%", "Line 3", "0.00 lb", "slack"]
}

test "a line's name is shown with its number" {
  scene = solved(reading.read(crowded.replace("Mid SL", "Côté #4"))).scene()
  (labels, file) = (scene.line_labels(), scene.file())
  expect labels.chunks(3).map(group => group[0].text).sorted()
    == ["1: Short", "2: Short center", "3: Mid SR", "4: C?t? ?4", "5: Long center", "6: Long"]
  expect labels.all(label => shows(file, label))
}

test "a name that doesn't fit is shortened" {
  texts =
    label_texts(:lines, reading.read(crowded.replace("Mid SL", "Middle, stage left of center")))
  expect texts.has("4: Middle, stage le..")
}

test "names of any length change no other label, and touch none" {
  set_time_limit(120s)
  for seed in 0..20 {
    var rng = random.new(seed)
    places =
      Set.of([0, 20 * foot] + List.filled_by(rng.below(40), _ => rng.below(20 * foot + 1))).keys()
    heading = "length: 20'\nsection: 1 sch40 steel\nrow: {10.pow(seed % 4)} x 100000 lb from 9' every 1/16\"\n"
    lines = places.map(at => ": 500 lb at {marks.write(at)}\n")
    plain = reading.read(heading + lines.map(it => "line{it}").join(""))
    plot = reading.read(
      heading + lines.map(it => "line {"W".repeat(rng.below(3) * rng.below(99))}{it}").join("")
    )

    scene = solved(plot).scene()
    (labels, file) = (scene.line_labels(), scene.file())
    without = solved(plain).scene().line_labels()
    expect labels.size == without.size and has_clear_edges(file)
    for i, label in labels {
      number = without[i].text.trim_prefix("Line ")
      expect label == without[i] or i % 3 == 0 and label.text.starts_with("{number}: W")
      expect shows(file, label)
    }
  }
}

test "of two lines too close to label both, the more loaded one is labeled" {
  texts = label_texts(:lines, plot_at("20'", ["0'", `0'-1"`, "20'"]))
  expect texts.has("Line 2") and texts.has("Line 3") and not texts.has("Line 1")
}

// Each line takes 100.54 lb.
test "of two lines at the same percent the left is labeled, but never in place of an overloaded one" {
  (rating, expected) =
    each(("100.54", ["Line 1", "100.54 lb", "100%"]), ("100.53", ["Line 2", "100.54 lb", "101%"]))
  plot = reading.read(
    "length: 40'\nsection: 2 sch80 steel\nline: 101.4 lb at 19'\nline: {rating} lb at 21'"
  )
  expect label_texts(:lines, plot) == expected.map(it => "{it}")
}

test "a line that's nearer its rating keeps its label, and is drawn over a neighbor that carries more" {
  plot = reading.read("""
    length: 20'
    section: 1-1/2 sch40 steel
    line: 10 lb at 9'-11 15/16"
    line: 500 lb at 10'-0 1/16"
    fixture: 50 lb at 10'-0 1/16"
    """)

  expect label_texts(:lines, plot) == ["Line 1", "27.21 lb", "273%"]
  expect pixel(drawn(plot), 699, 200) == alarm
}

test "a tension of a million pounds at either end of the pipe is labeled whole" {
  scene = solved(plot_in_feet(20, [0, 20], List.filled(21, (100_000, 10)))).scene()
  file = scene.file()
  expect has_clear_edges(file)

  labels = scene.line_labels()
  expect labels.count(label => label.text == "1,050,027.21 lb" and shows(file, label)) == 2
}

// ---- The fixtures' labels ----

test "a fixture hangs below the pipe, with its weight to the hundredth" {
  plot = reading.read("""
    length: 20'
    section: 1-1/2 sch40 steel
    line: 500 lb at 0'
    line: 500 lb at 20'
    fixture: 18.25 lb at 10'
    """)

  expect label_texts(:fixtures, plot) == ["18.25 lb"]
  file = drawn(plot)
  expect pixel(file, 703, 488) != background and pixel(file, 720, 488) == background
}

test "three fixtures at one position are labeled with their sum" {
  plot = plot_in_feet(20, [2, 18], [(20, 10), (20, 10), (20, 10), (30, 5)])
  expect label_texts(:fixtures, plot) == ["60 lb", "30 lb"]
}

test "two fixtures an inch apart are drawn as one, of their summed weight" {
  light = (35, `24'-1"`)
  heavy = (78, "24'")
  plot = plot_at("60'", ["5'", "17'", "30'", "43'", "55'"], each([light, heavy], [heavy, light]))
  expect label_texts(:fixtures, plot) == ["113 lb"]
  expect clusters.find(plot) == [Cluster { at: 24 * foot, pounds: 113 }]
}

test "a position can hold more than any one fixture may weigh" {
  plot = plot_in_feet(20, [0, 20], List.filled(21, (100_000, 10)))
  expect label_texts(:fixtures, plot) == ["2100000 lb"]
}

// Spots are half an inch apart in threes, so each three is drawn as one, and no labels collide.
type Spot = Int where 0 <= it < 9

fn spot_position(spot: Int) -> Int { mark(`5'-2 1/2"`) * (1 + spot / 3) + inch / 2 * (spot % 3) }

test "each crowd is labeled with all that hangs there" (hung: List<(u8, Spot)>) {
  var pounds_at = List.filled(9, 0)
  for (pounds, spot) in hung { pounds_at[spot] += Int(pounds) + 1 }
  sums = pounds_at.chunks(3).map(crowd => crowd.sum()).filter(pounds => pounds > 0)

  fixtures = hung.map(((pounds, spot)) => (Int(pounds) + 1, spot_position(spot)))
  expect label_texts(:fixtures, plot_of(20 * foot, [0, 20 * foot], fixtures))
    == sums.sorted().reversed().map(pounds => "{pounds} lb")
}

test "where two fixtures' labels would collide, the heavier one keeps its own" {
  (first, second) = each((20, 75), (75, 20))
  scene = solved(
    plot_at("20'", ["0'", "20'"], [(first, `9'-9 1/2"`), (second, "10'"), (5, `15'-7 1/2"`)])
  ).scene()
  labels = scene.fixture_labels()
  expect labels.map(label => label.text) == ["75 lb", "5 lb"]
  expect shows(scene.file(), labels[1])
}

test "the label of a 35 lb fixture doesn't sit under its 18 lb neighbor" {
  scene = solved(
    plot_at(
      "48'",
      ["5'", `14'-6"`, "24'", `33'-6"`, "43'"],
      [(78, "1'"), (35, "2'"), (18, `2'-6"`)],
    )
  ).scene()
  labels = scene.fixture_labels()
  expect labels.map(label => label.text) == ["78 lb", "18 lb"]
  expect labels[1].at.x == scene.x(mark(`2'-6"`))
}

// A reader takes a label for the drawn fixture that's nearest to its middle, so no other may be as
// near.
test "each fixture's label gives the weight of the drawn fixture that it's nearest to" {
  set_time_limit(120s)
  for seed in 0..300 {
    var rng = random.new(seed)

    // On the second pipe a pixel is four sixteenths, so a label can be just midway between two.
    length = mark(["20'", `25'-10"`, "60'"][seed % 3])
    lines = [length / 8, length / 2, length - length / 8]
    (reach, count) = (1 + rng.below(length / 8), 1 + rng.below(12))
    from = [0, length - reach, rng.below(length - reach)][rng.below(3)]
    crowd = List.filled_by(
      count,
      _ => (1 + rng.below(10.pow(1 + rng.below(3))), from + rng.below(reach + 1)),
    )
    plot = plot_of(length, lines, crowd + [(5_000, length / 2)])
    scene = solved(plot).scene()

    labels = scene.fixture_labels()
    expect labels.size > 0
    for label in labels {
      middle = (label.area().top_left.x + label.area().bottom_right.x) / 2
      gaps = scene.clusters
        .map(it => (abs(scene.x(it.at) - middle), it.pounds.units / 100))
        .sorted_by(it => it.0)
      expect label.text == "{gaps[0].1} lb"
      expect gaps[1..].all(it => it.0 > gaps[0].0 + 1)
    }
  }
}

// This leaves out the dashed level line, which may pass behind a label, and the leader.
fn expect_clear_fixture_labels(plot: Plot) {
  scene = solved(plot).scene()
  var canvas = Canvas(width, height, background)
  for cluster in scene.clusters { scene.draw_fixture(edit canvas, cluster) }
  scene.draw_pipe(edit canvas)
  scene.draw_captions(edit canvas, scene.fixture_labels())
  file = canvas.ppm()
  for label in scene.fixture_labels() { expect shows(file, label) }
}

test "a label that a neighbor's fixture would cross is moved, and not left out" {
  plot = reading.read(crowded)
  expect label_texts(:fixtures, plot)[0] == "80.5 lb"
  expect_clear_fixture_labels(plot)
}

test "no fixture's label touches a fixture, the pipe or another label" {
  set_time_limit(120s)
  for seed in 0..30 {
    var rng = random.new(seed)
    lines = [0, 20 * foot] + List.filled_by(rng.below(12), i => 100 + 300 * i + rng.below(200))
    fixtures = List.filled_by(rng.below(40), _ => (10.pow(rng.below(6)), rng.below(20 * foot + 1)))
    plot = plot_of(20 * foot, lines, fixtures)
    expect_clear_fixture_labels(plot)
  }
}

// ---- The heading ----

fn corner(text: Str, color: Rgb, y: F32 = 26) -> Label {
  Label { text, at: vec2(1360, y), color, height: 20, align: 1 }
}

test "the heading gives the length and the load, and counts any overloaded lines" {
  (pounds, load, expected) = each(
    (945, "999.42", corner("1 warning", caution)),  // It sags, but its lines hold.
    (1_000, "1,054.42", corner("2 lines overloaded", alarm)),
  )

  file = drawn(plot_in_feet(20, [0, 20], [(pounds, 10)]))
  title = "20'-0\" batten, {load} lb"
  expect shows(file, Label { text: title, at: vec2(40, 26), color: ink, height: 20, align: 0 })
  expect shows(file, expected)
}

test "the heading counts the warnings, below any overloaded lines" {
  file = drawn(plot_in_feet(24, [8, 10, 13, 16, 22], [(30, 0)]))
  expect shows(file, corner("3 warnings", caution))
  expect shows(drawn(plot_in_feet(24, [11, 13])), corner("2 warnings", caution))

  overloaded = drawn(plot_in_feet(20, [0, 20], [(1_000, 10)]))
  expect shows(overloaded, corner("2 lines overloaded", alarm))
  expect shows(overloaded, corner("1 warning", caution, y: 53))
}

test "with no warning, and its lines just under their ratings, the heading's corner is blank" {
  file = drawn(plot_in_feet(2, [0, 2], [(994, 1)]))
  expect shows(file, corner("0 lines overloaded", background))
}

test "one overloaded line is counted, and labeled in place of its slack neighbor" {
  plot = plot_at("20'", ["0'", `0'-0 1/16"`, "20'"], [(600, `0'-6 1/4"`)])
  expect label_texts(:lines, plot)[..3] == ["Line 2", "611.75 lb", "123%"]

  file = drawn(plot)
  expect shows(file, corner("1 line overloaded", alarm))
  expect pixel(file, 80, 200) == alarm
}

// ---- The callout and its leader ----

test "the callout gives the peak stress, and warns if it's past yield" {
  (pounds, text, color) =
    each((135, `Peak, 29,836 psi at 10'-0"`, ink), (136, `Past yield, 30,020 psi at 10'-0"`, alarm))

  file = drawn(plot_in_feet(20, [0, 20], [(pounds, 10)]))
  expect shows(file, Label { text, at: vec2(700, 548), color, height: 12 })
}

test "the leader doesn't run through the label of the fixture that's at the peak" {
  scene = solved(plot_in_feet(20, [2, 18], [(20, 10), (20, 10), (20, 10), (30, 5)])).scene()
  file = scene.file()
  expect shows(file, scene.fixture_labels()[0])
  expect pixel(file, 700, 535) != background
}

// A light fixture's label is higher than a heavy one's, so two can be stacked under the peak.
test "the leader crosses no label, and is only broken beside one" {
  set_time_limit(120s)
  samples = List.filled_by(24, seed => {
    var rng = random.new(seed)
    fixtures =
      List.filled_by(rng.below(12), _ => (10.pow(rng.below(6)), 10 * foot - 100 + rng.below(200)))
    lines: List<Int> = if seed % 2 == 0 {
      [0, 20 * foot]
    } else {
      [`8'-4"`, `10'-5"`, `11'-5 1/2"`].map(mark)
    }

    plot_of(20 * foot, lines, fixtures)
  })

  var crossings = List<Int>()
  for plot in samples + [reading.read(crowded)] {
    scene = solved(plot).scene()
    var canvas = Canvas(width, height, background)
    scene.draw_peak_callout(edit canvas, scene.fixture_labels())
    file = canvas.ppm()

    top = scene.pipe_at(scene.solution.most_stressed.at)
    x = top.x.to_int_clamped(0, width)
    areas = (scene.line_labels() + scene.fixture_labels()).map(label => label.area())
    for y in top.y.to_int_clamped(0, height)..541 {
      dot = Area { top_left: vec2(F32(x), F32(y)), bottom_right: vec2(F32(x + 1), F32(y + 1)) }
      is_drawn = pixel(file, x, y) != background
      if areas.any(area => area.grown(2).overlaps(dot)) { expect not is_drawn }
      if not areas.any(area => area.grown(7).overlaps(dot)) { expect is_drawn }
    }

    crossings.push(
      areas.count(area => area.top_left.y > top.y and area.top_left.x < top.x < area.bottom_right.x)
    )
  }

  // The samples have to put no label, one label and two in the leader's way.
  expect [0, 1, 2].all(count => crossings.has(count))
}

// ---- All the labels together ----

test "the lines' labels, the notes, the ruler and the legends all reach the picture" {
  file = drawn(plot_in_feet(20, [0, 20], [(100, 10)]))
  for label in [
    Label { text: "Line 2", at: vec2(1320, 82), color: muted },
    Label { text: "77.21 lb", at: vec2(1320, 100), color: ink, height: 13 },
    Label { text: "15'", at: vec2(1010, 598), color: muted },
    Label { text: "Lowest point 4.29 in below level", at: vec2(700, 672), color: muted },
    Label { text: "Bending stress, from zero to yield", at: vec2(80, 642), color: ink, align: 0 },
    Label { text: "30,000 psi", at: vec2(360, 682), color: muted, align: 1 },
    Label { text: "Past", at: vec2(420, 682), color: alarm, align: 1 },
    Label { text: "100%", at: vec2(1320, 682), color: muted, align: 1 },
  ] {
    expect shows(file, label)
  }
}

// The thinnest tube has the longest stress and sag, and the lowest rating the longest percentage.
test "no label reaches the edge, another line's label or a legend, however long its figure is" {
  count = each(1, 30, 1_000)
  end = each(`0'`, `999'-11 15/16"`)
  fixtures = [end, `75'`, `925'`].map(at => "fixture: 99999.99 lb at {at}\n")
  plot = reading.read("""
    length: 999'-11 15/16"
    section: 0.002 x 0.001 aluminum
    line: 0.01 lb at 0'
    line: 0.01 lb at 147'
    line: 0.01 lb at 853'
    line: 0.01 lb at 999'-11 15/16"
    {fixtures.join("").repeat(count)}
    """)

  scene = solved(plot).scene()
  file = scene.file()
  expect has_clear_edges(file)
  for label in scene.line_labels() + scene.notes() { expect shows(file, label) }
}
