// The bands that show spread loads. The shared helpers are in src/picture.tests.

import random
import ./reading
import ./samples { crowded, foot, mark, plot_at, plot_of }

// The bands that cross a column, from the pipe upward, each as its height above the pipe's middle.
fn bands_over(scene: Scene, file: [u8], x: Int) -> List<Int> {
  pipe_y = scene.column(F32(x) + 0.5).y.to_int_clamped(0, height)
  is_band = List.filled_by(pipe_y - 150, up => lane_colors.has(pixel(file, x, pipe_y - up)))
  List.filled_by(is_band.size - 1, up => up + 1).filter(up => is_band[up] and not is_band[up - 1])
}

// Whether no pixel below the grid is drawn in both pictures.
fn are_apart(a: [u8], b: [u8]) -> Bool {
  for y in 150..548 {
    for x in 0..width {
      if pixel(a, x, y) != background and pixel(b, x, y) != background { return false }
    }
  }

  true
}

// ---- Lanes ----

test "a band follows the pipe from one mark to the other, and one that overlaps it runs above it" {
  scene = solved(plot_at("20'", ["0'", "20'"], [], [(9, "15'", "5'"), (2, "10'", "20'")])).scene()
  var canvas = Canvas(width, height, background)
  for band in scene.bands() { scene.fill_along_pipe(edit canvas, band.area, band.color) }
  file = canvas.ppm()
  for x in 0..width {
    var expected = List<Int>()
    if 390 <= x < 1_010 { expected.push(17) }
    if 700 <= x < 1_320 { expected.push(40) }
    found = bands_over(scene, file, x)
    expect found.size == expected.size
    for i, up in found { expect (up - expected[i]).abs() <= 1 }
  }
}

test "loads that meet are in different lanes, and a lane is used again after a gap" {
  scene = solved(
    plot_at(
      "20'",
      ["0'", "20'"],
      [],
      [(1, `10'-5"`, `15'-7 1/2"`), (2, "5'", "10'"), (3, "0'", "5'")],
    )
  ).scene()
  expect scene.lanes().map(lane => lane.map(it => it.pounds)) == [[15, 5.21], [10]]
}

test "many loads can be told apart below the grid, and any past 32 are drawn as one" {
  // The pipe's right end rises as far as the picture allows.
  count = each(1, 6, 7, 32, 40)
  scene = solved(
    plot_at("20'", ["0'", "10'"], [(100_000, "5'")], List.filled(count, (1, "19'", "20'")))
  ).scene()
  expect bands_over(scene, scene.file(), 1_319).size == min(count, 32)
  expect scene.bands().sum(band => band.pounds) == Pounds.units(100 * count)
}

test "the narrowest load shows, even at an end of the longest pipe" {
  (from, x) = each((0, 80), (500 * foot, 700), (1_000 * foot - 1, 1_319))
  scene = solved(plot_of(1_000 * foot, [`208'-4"`, `781'-3"`].map(mark), [], [(1, from, from + 1)]))
    .scene()
  expect bands_over(scene, scene.file(), x).size == 1
}

test "a band changes no pixel of the pipe or of a fixture, and no fixture's label" {
  plot = reading.read(crowded)
  scene = solved(plot).scene()
  var bands = Canvas(width, height, background), rest = Canvas(width, height, background)
  scene.draw_bands(edit bands)
  for cluster in scene.clusters { scene.draw_fixture(edit rest, cluster) }
  scene.draw_pipe(edit rest)
  expect are_apart(bands.ppm(), rest.ppm())
  expect Set.of(label_texts(:fixtures, plot))
    == Set.of(["80.5 lb", "55 lb", "18 lb"].map(it => "{it}"))
}

// ---- Labels ----

test "a band is labeled with its weight, even if it's narrow, steep or centered on a line" {
  expect label_texts(:bands, reading.read(crowded)) == ["88 lb", "12.38 lb"]
  expect label_texts(
    :bands,
    plot_at("20'", ["0'", "10'", "20'"], [], [(192, `9'-4 1/2"`, `10'-7 1/2"`)]),
  ) == ["240 lb"]
  expect label_texts(:bands, plot_at("20'", ["0'", "20'"], [], [(192, `4'-8 1/4"`, `4'-8 5/16"`)]))
    == ["1 lb"]
  expect label_texts(
    :bands,
    plot_at("20'", ["0'", `18'-2 3/4"`], [], List.filled(6, (1, "19'", "20'"))),
  ).size == 6
}

test "where two bands' labels would collide, the heavier one keeps its own" {
  (first, second) = each((192, 384), (384, 192))
  plot = plot_at(
    "20'",
    ["0'", "20'"],
    [],
    [(first, `4'-8 1/4"`, `4'-8 5/16"`), (second, "5'", `5'-0 1/16"`)],
  )
  expect label_texts(:bands, plot) == ["2 lb"]
}

test "a band has no label if a line leaves no room for one" {
  expect label_texts(
    :bands,
    plot_at("20'", ["0'", "10'", "20'"], [], [(192, `9'-10 3/4"`, `10'-1 1/4"`)]),
  ) == []
}

test "each band's label is in the picture, over its band, and touches nothing" {
  set_time_limit(120s)
  for seed in 0..12 {
    var rng = random.new(seed)
    lines = [0, 20 * foot] + List.filled_by(rng.below(6), i => 300 + 600 * i + rng.below(500))
    fixtures = List.filled_by(rng.below(9), _ => (10.pow(rng.below(4)), rng.below(20 * foot + 1)))
    spreads = List.filled_by(1 + seed, _ => {
      from = rng.below(20 * foot)
      (1 + rng.below(50), from, min(from + 1 + rng.below(1 << (6 + rng.below(7))), 20 * foot))
    })

    plot = plot_of(20 * foot, lines, fixtures, spreads)
    scene = solved(plot).scene()
    file = scene.file()
    bands = scene.bands()
    var rest = Canvas(width, height, background)
    for band in bands { scene.fill_along_pipe(edit rest, band.area, band.color) }
    for lift in scene.solution.lifts { scene.draw_line(edit rest, lift) }
    for cluster in scene.clusters { scene.draw_fixture(edit rest, cluster) }
    scene.draw_pipe(edit rest)
    scene.draw_captions(edit rest, scene.fixture_labels())

    labels = scene.band_labels(bands)
    var alone = Canvas(width, height, background)
    for label in labels {
      label.draw_bent(edit alone, x => scene.drop_at(x))
      expect labels.count(other => other.area().grown(4).overlaps(label.area())) == 1
      lowered = Label { ..label, at: label.at + vec2(0, 4) }
      under = bands.filter(band => band.area.overlaps(lowered.area()))
      expect under.size == 1 and weight_label(under[0].pounds, label.at, under[0].color) == label
    }

    lettered = alone.ppm()
    expect labels.size > 0 and are_apart(lettered, rest.ppm())
    for y in 150..548 {
      for x in 0..width {
        expected = pixel(lettered, x, y)
        expect expected == background or pixel(file, x, y) == expected
      }
    }
  }
}
