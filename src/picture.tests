import ./samples { plot_in_feet, plot_of }

const header = "P6\n1400 720\n255\n"

fn drawn(plot: Plot) -> List<u8> { draw(plot, solutions.solve(plot)) }

fn pixel(file: [u8], x: Int, y: Int) -> Rgb {
  at = header.size + 3 * (y * width + x)
  srgb((u32(file[at]) << 16) | (u32(file[at + 1]) << 8) | u32(file[at + 2]))
}

fn looks_like(a: Rgb, b: Rgb) -> Bool {
  max(abs(a.r - b.r), max(abs(a.g - b.g), abs(a.b - b.b))) < 0.03
}

// How many pixels near `x` aren't background, in a row that only the lines cross.
fn line_pixels(file: [u8], x: Int) -> Int {
  List.filled_by(40, step => pixel(file, x - 20 + step, 200)).count(it => it != background)
}

// On a 20 foot pipe, a foot is 62 pixels.
test "the pipe sags under a weight, and is hottest there and coolest at its ends" {
  file = drawn(plot_in_feet(20, [0, 20], [(100, 10)]))
  expect file.starts_with(header) and file.size == header.size + 3 * width * height
  expect looks_like(pixel(file, 700, 460), stress_colors[4])
  expect looks_like(pixel(file, 80, 390), stress_colors[0])
  expect pixel(file, 700, 440) == background
}

test "a line with more tension is wider, and one that's nearer its rating is warmer" {
  file = drawn(plot_in_feet(20, [0, 20], [(500, 4)]))
  expect line_pixels(file, 80) == 12 and line_pixels(file, 1320) == 6
  expect looks_like(pixel(file, 80, 200), blend(tension_colors, 0.86))
  expect looks_like(pixel(file, 1320, 200), blend(tension_colors, 0.26))
}

test "an overloaded line is red, and a slack one is thin, with the pipe above level" {
  file = drawn(plot_in_feet(20, [0, 10, 20], [(900, 5)]))
  expect pixel(file, 700, 200) == alarm
  expect 1 <= line_pixels(file, 1320) <= 3
  expect looks_like(pixel(file, 1319, 320), stress_colors[0])
}

test "a sharp bend on a long pipe is drawn no steeper than 45 degrees" {
  plot = plot_in_feet(60, List.filled_by(60, feet => feet), [(1, 60)])
  solution = solutions.solve(plot)
  scene = Scene.of(plot, solution)
  for x in 80..1320 { expect abs(scene.column(F32(x)).slope) < 1.01 }
  expect scene.pipe_at(plot.length).y > level_y + 10
}

test "the shortest and longest pipes can be drawn" {
  length = each(1, 2, 192_000)
  file = drawn(plot_of(length, [0, length], [(100_000, 0), (1, length)]))
  expect file.size == header.size + 3 * width * height
  expect line_pixels(file, 80) == 12
}

fn line_label_texts(plot: Plot) -> List<Text> {
  solution = solutions.solve(plot)
  Scene.of(plot, solution).line_labels().map(label => label.text)
}

test "each line is labeled with its number in the report, its tension and how much it's used" {
  expect line_label_texts(plot_in_feet(20, [0, 10, 20], [(300, 5)]))
    == ["Line 2", "204.42 lb", "41%", "Line 1", "150.00 lb", "30%", "Line 3", "0.00 lb", "slack"]
}

test "of two lines too close to label both, the more loaded one is labeled" {
  texts = line_label_texts(plot_of(3840, [0, 16, 3840], []))
  expect texts.has("Line 2") and texts.has("Line 3") and not texts.has("Line 1")
}
