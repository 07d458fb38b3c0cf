// The drawing of the pipe, its lines and its fixtures, and the helpers for all the picture's tests.
import random
import ./reading
import ./samples { foot, inch, mark, plot_in_feet, plot_of }

const header = "P6\n1400 720\n255\n"

// A Scene only borrows its plot and solution, so this holds them for it.
data Solved { plot: Plot, solution: Solution }

fn solved(plot: Plot) -> Solved { Solved { plot, solution: solutions.solve(plot) } }
fn Solved.scene(self) -> Scene { Scene.of(@plot, @solution) }

// The finished picture.
fn Scene.file(self) -> List<u8> { draw(@plot, @solution) }
fn drawn(plot: Plot) -> List<u8> { draw(plot, solutions.solve(plot)) }

type Labeled = lines | fixtures | bands

fn label_texts(labeled: Labeled, plot: Plot) -> List<Text> {
  scene = solved(plot).scene()
  labels = match labeled {
    :lines => scene.line_labels()
    :fixtures => scene.fixture_labels()
    :bands => scene.band_labels(scene.bands())
  }

  labels.map(label => label.text)
}

fn pixel(file: [u8], x: Int, y: Int) -> Rgb {
  at = header.size + 3 * (y * width + x)
  srgb((u32(file[at]) << 16) | (u32(file[at + 1]) << 8) | u32(file[at + 2]))
}

fn looks_like(a: Rgb, b: Rgb) -> Bool {
  max(abs(a.r - b.r), max(abs(a.g - b.g), abs(a.b - b.b))) < 0.03
}

// ---- The pipe's bend and stress ----

// The color along the middle of the pipe, in each of its columns.
fn pipe_colors(plot: Plot) -> List<Rgb> {
  scene = solved(plot).scene()
  file = scene.file()
  List.filled_by(1_240, step => {
    pixel(file, 80 + step, scene.column(F32(80 + step) + 0.5).y.to_int_clamped(0, height))
  })
}

// On a 20 foot pipe, a foot is 62 pixels.
test "the pipe sags under a weight, and is hottest there and coolest at its ends" {
  file = drawn(plot_in_feet(20, [0, 20], [(100, 10)]))
  expect file.starts_with(header) and file.size == header.size + 3 * width * height
  expect looks_like(pixel(file, 700, 460), blend(stress_colors, 23_399.0 / 30_000))
  expect looks_like(pixel(file, 80, 390), stress_colors[0])
  expect pixel(file, 700, 440) == background
}

test "stress is shaded from zero to the metal's own yield" {
  // A solid 2 inch bar, 10 feet long, at aluminum's yield or at a quarter of steel's.
  (metal, pounds, color) =
    each(("aluminum", "636.04", stress_colors[8]), ("steel", "142.9", stress_colors[2]))

  colors = pipe_colors(reading.read("""
    length: 10'
    section: 2 x 1 {metal}
    line: 500 lb at 0'
    line: 500 lb at 10'
    fixture: {pounds} lb at 5'
    """))
  expect looks_like(colors[620], color) and looks_like(colors[0], stress_colors[0])
  expect not colors.any(it => looks_like(it, alarm))
}

test "a pipe at a twentieth of yield stays blue" {
  expect pipe_colors(plot_in_feet(20, [0, 10, 20])).all(it => it.b > 3 * it.g and it.b > 3 * it.r)
}

test "just the part that's past yield is red" {
  // The stress passes 30,000 psi between 4.81 and 15.19 feet.
  colors = pipe_colors(plot_in_feet(20, [0, 20], [(298, 10)]))
  for step, color in colors {
    if (step - 620).abs() < 318 { expect looks_like(color, alarm) }
    if (step - 620).abs() > 326 { expect not looks_like(color, alarm) }
  }
}

// By the textbook, the stress under each fixture reaches yield at 239.418 lb. It's higher at
// line 2.
test "a peak that's barely past yield is red, even between samples" {
  (pounds, red_columns) = each(("239.41", 0), ("239.42", 1))
  colors = pipe_colors(reading.read("""
    length: 40'
    section: 1-1/2 sch40 steel
    line: 500 lb at 0'
    line: 500 lb at 20'
    line: 500 lb at 40'
    row: 2 x {pounds} lb from 10'-0 1/8" every 19'-11 3/4"
    """))
  expect colors[..500].count(it => looks_like(it, alarm)) == red_columns
}

test "a sharp bend on a long pipe is drawn no steeper than 45 degrees" {
  plot = plot_in_feet(60, List.filled_by(60, feet => feet), [(1, 60)])
  scene = solved(plot).scene()
  for x in 80..1320 { expect abs(scene.column(F32(x)).slope) < 1.01 }
  expect scene.pipe_at(plot.length).y > level_y + 10
}

test "the shortest and longest pipes can be drawn" {
  length = each(1, 2, 1_000 * foot)
  file = drawn(plot_of(length, [0, length], [(100_000, 0), (1, length)]))
  expect file.size == header.size + 3 * width * height
  expect line_pixels(file, 80) == 12
}

// ---- The lines ----

// How many pixels near `x` aren't background, in a row that only the lines cross.
fn line_pixels(file: [u8], x: Int) -> Int {
  List.filled_by(40, step => pixel(file, x - 20 + step, 200)).count(it => it != background)
}

test "a line with more tension is wider, and one that's nearer its rating is warmer" {
  file = drawn(plot_in_feet(20, [0, 20], [(500, 4)]))
  expect line_pixels(file, 80) == 12 and line_pixels(file, 1320) == 6
  expect looks_like(pixel(file, 80, 200), blend(tension_colors, 0.86))
  expect looks_like(pixel(file, 1320, 200), blend(tension_colors, 0.26))
}

test "an overloaded line is red, and a slack one is thin, with the pipe above level" {
  file = drawn(plot_in_feet(20, [0, 10, 20], [(900, 5)]))
  expect pixel(file, 700, 200) == alarm
  expect 1 <= line_pixels(file, 1320) <= 3
  expect looks_like(pixel(file, 1319, 320), stress_colors[0])
}

test "a slack line is gray, and snakes to either side" {
  // Its crests are three tenths and half of the way down, from the grid at 150 to the pipe at 320.
  file = drawn(plot_in_feet(20, [0, 10, 20], [(900, 5)]))
  expect looks_like(pixel(file, 1317, 201), muted) and looks_like(pixel(file, 1324, 235), muted)
}

// ---- The fixtures ----

test "the order of the fixtures in the plot doesn't change a pixel" {
  set_time_limit(120s)
  for seed in 0..8 {
    var rng = random.new(seed)
    var fixtures =
      List.filled_by(30, _ => (10.pow(rng.below(3)), mark(`5'-2 1/2"`) + inch / 2 * rng.below(60)))
    first = drawn(plot_of(20 * foot, [0, 20 * foot], fixtures))
    rng.shuffle(edit fixtures)
    expect drawn(plot_of(20 * foot, [0, 20 * foot], fixtures)) == first
  }
}

test "splitting a fixture into several at its position doesn't change a pixel" {
  weights: List<Int> = each([59, 1], [20, 20, 20])
  parts = weights.map(pounds => (pounds, 10 * foot))
  neighbor = (50, mark(`10'-0 5/8"`))
  whole = drawn(plot_of(20 * foot, [0, 20 * foot], [(60, 10 * foot), neighbor]))
  split = drawn(plot_of(20 * foot, [0, 20 * foot], parts[..1] + [neighbor] + parts[1..]))
  expect whole == split
}
