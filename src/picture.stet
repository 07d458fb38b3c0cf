// The drawing of the bent pipe, its lift lines and what hangs on it.
part bands, captions

import math
import shading { Rgb, Vec2, abs, mix, saturate, sin, smoothstep, sqrt, srgb, vec2, white }
import ./canvas { Area, Canvas, coverage }
import ./clusters { Cluster }
import ./forces { Pounds }
import ./lettering { Label }
import ./marks
import ./plots { Plot }
import ./report
import ./solutions { Lift, Point, Solution }
import ./warnings

const width = 1400
const height = 720

// Where things are, in pixels.
const left: F32 = 80
const right: F32 = 1320
const grid_y: F32 = 150   // The lines hang from here.
const level_y: F32 = 390  // A taut line meets the pipe here.
const most_bend: F32 = 70
const pipe_radius: F32 = 9
const lamp_drop: F32 = 20
const pipe_columns = (right - left).to_int_clamped(0, width)

const background = srgb(0x11141b)
const faint = srgb(0x3a4150)
const muted = srgb(0x8d96a8)
const alarm = srgb(0xff2840)

// These run from no stress to yield. Most pipes stay in the first quarter, so that changes the
// most. None is near the red of a part that's past yield.
const stress_colors = [
  srgb(0x2438b0),
  srgb(0x2888e8),
  srgb(0x50f0a0),
  srgb(0x98f068),
  srgb(0xd0f050),
  srgb(0xf0e440),
  srgb(0xffd840),
  srgb(0xffe480),
  srgb(0xfff6c0),
]

const tension_colors = [srgb(0x1fb8a6), srgb(0x7fd34e), srgb(0xf2d338), srgb(0xff8a1e)]

// A solved plot, its fixtures as they're drawn, and the scales that it's drawn to.
data Scene {
  plot: read Plot,
  solution: read Solution,
  clusters: List<Cluster>,
  inches_per_pixel: F64,
  most_tension: Pounds,
}

fn Scene.of(plot: Plot, solution: Solution) -> Scene {
  Scene {
    plot,
    solution,
    clusters: clusters.find(plot),
    inches_per_pixel: bend_scale(plot, solution.shape),
    most_tension: solution.lifts.map(lift => lift.tension).max() else panic("a pipe has lines"),
  }
}

// The bend is stretched as far as there's room for, but no part is drawn steeper than 45 degrees.
fn bend_scale(plot: Plot, shape: [Point]) -> F64 {
  pixels_per_sixteenth = F64(right - left) / F64(plot.length)
  var inches_per_pixel = 0.0
  for point in shape {
    inches_per_pixel = max(inches_per_pixel, point.height.abs() / F64(most_bend))
  }

  for i in 1..shape.size {
    run = F64(shape[i].at - shape[i - 1].at) * pixels_per_sixteenth
    inches_per_pixel = max(inches_per_pixel, (shape[i].height - shape[i - 1].height).abs() / run)
  }

  inches_per_pixel
}

// Returns a PPM file.
pub fn draw(plot: Plot, solution: Solution) -> List<u8> {
  scene = Scene.of(plot, solution)
  fixture_labels = scene.fixture_labels()
  var canvas = Canvas(width, height, background)
  draw_level(edit canvas)
  scene.draw_bands(edit canvas)
  scene.draw_peak_callout(edit canvas, fixture_labels)
  for lift in solution.lifts.sorted_by(it => it.percent_of_rating()) {
    scene.draw_line(edit canvas, lift)
  }

  canvas.fill(
    Area { top_left: vec2(left - 40, grid_y - 8), bottom_right: vec2(right + 40, grid_y) },
    faint,
  )
  for cluster in scene.clusters { scene.draw_fixture(edit canvas, cluster) }
  scene.draw_pipe(edit canvas)
  scene.draw_captions(edit canvas, fixture_labels)
  canvas.ppm()
}

fn Scene.x(self, at: Int) -> F32 { mix(left, right, share(F64(at), F64(@plot.length))) }

fn Scene.place(self, point: Point) -> Vec2 {
  vec2(@x(point.at), level_y - share(point.height, @inches_per_pixel))
}

// The two samples of the pipe's shape that are on either side of a pixel's x.
fn Scene.samples_around(self, x: F32) -> (Point, Point) {
  shape = @solution.shape
  before = shape[1..shape.size - 1].partition_point(point => @x(point.at) <= x)
  (shape[before], shape[before + 1])
}

// The pipe as it crosses one column of pixels. Its stress is a share of yield.
data Column { y: F32, slope: F32, stress: F32 }

fn Scene.column(self, x: F32) -> Column {
  (before, after) = @samples_around(x)
  (from, to) = (@place(before), @place(after))
  along = (x - from.x) / (to.x - from.x)
  limit = F64(@plot.section.material.yield_psi)
  Column {
    y: mix(from.y, to.y, along),
    slope: (to.y - from.y) / (to.x - from.x),
    stress: mix(share(before.stress, limit), share(after.stress, limit), along),
  }
}

// A column cuts a sloping pipe on the slant.
fn Column.slant(self) -> F32 { sqrt(1 + @slope * @slope) }

fn Scene.pipe_at(self, at: Int) -> Vec2 { vec2(@x(at), @column(@x(at)).y) }

// Which of the pipe's columns a position is in.
fn Scene.step_at(self, at: Int) -> Int { min(at * pipe_columns / @plot.length, pipe_columns - 1) }

fn Scene.draw_pipe(self, edit canvas: Canvas) {
  // A part that's past yield gets a column, even if it's narrower than one.
  yielded =
    Set.of(@solution.peaks.filter(it => it.yields(@plot.section)).map(it => @step_at(it.at)))
  for step in 0..pipe_columns {
    x = left + F32(step)
    column = @column(x + 0.5)
    color = if column.stress > 1 or yielded.has(step) {
      alarm
    } else {
      blend(stress_colors, column.stress)
    }

    slant = column.slant()
    reach = (pipe_radius + 1) * slant
    strip = Area {
      top_left: vec2(x, column.y - reach),
      bottom_right: vec2(x + 1, column.y + reach),
    }

    canvas.shade(strip, at => {
      across = (at.y - column.y) / slant
      lit(color, across / pipe_radius).with_alpha(coverage(abs(across) - pipe_radius))
    })
  }
}

// Lights a color as a cylinder, from -1 at its top to 1 at its bottom. The middle keeps the color
// that's in the legend.
fn lit(color: Rgb, across: F32) -> Rgb {
  rounded = color * mix(0.25, 1, sqrt(saturate(1 - across * across)))
  rounded.mix(white, 0.22 * smoothstep(0.3, 0, abs(across + 0.55)))
}

fn Scene.draw_line(self, edit canvas: Canvas, lift: Lift) {
  end = @pipe_at(lift.line.at)
  if lift.status() is :slack {
    canvas.stroke(wave(vec2(end.x, grid_y), end), 1.5, line_color(lift))
  } else {
    canvas.stroke([vec2(end.x, grid_y), end], @line_width(lift), line_color(lift))
  }
}

// A slack line snakes from side to side.
fn wave(from: Vec2, to: Vec2) -> List<Vec2> {
  List.filled_by(41, step => {
    along = F32(step) / 40
    from.mix(to, along) + vec2(9 * along * sin(along * 5 * F32(math.pi)), 0)
  })
}

// The width shows a line's tension beside the other lines'.
fn Scene.line_width(self, lift: Lift) -> F32 {
  mix(1.5, 12, share(F64(lift.tension.units), F64(@most_tension.units)))
}

// The color shows its tension beside its own rating.
fn line_color(lift: Lift) -> Rgb {
  match lift.status() {
    :slack => muted
    :holds => blend(tension_colors, F32(lift.percent_of_rating()) / 100)
    :overloaded => alarm
  }
}

// A heavier fixture is bigger, up to a point.
fn lamp_size(cluster: Cluster) -> F32 {
  8 + 22 * shading.tanh(sqrt(F32(cluster.pounds.units) / 100) / 12)
}

fn Scene.lamp_area(self, cluster: Cluster) -> Area {
  (top, size) = (@pipe_at(cluster.at) + vec2(0, lamp_drop), lamp_size(cluster))
  Area { top_left: top - vec2(size / 2, 0), bottom_right: top + vec2(size / 2, size) }
}

fn Scene.draw_fixture(self, edit canvas: Canvas, cluster: Cluster) {
  clamp = @pipe_at(cluster.at)
  size = lamp_size(cluster)
  top = clamp + vec2(0, lamp_drop)
  canvas.stroke([clamp, top], 2, muted)

  canvas.shade(@lamp_area(cluster).grown(1), at => {
    down = (at.y - top.y) / size
    outside = max(abs(at.x - top.x) - mix(0.28, 0.5, down) * size, (abs(down - 0.5) - 0.5) * size)
    muted.mix(faint, down * 0.8).with_alpha(coverage(outside))
  })
}

// A dashed line shows where the pipe would be if it didn't bend.
fn draw_level(edit canvas: Canvas) {
  strip = Area { top_left: vec2(left - 40, level_y), bottom_right: vec2(right + 40, level_y + 1) }
  canvas.shade(strip, at => faint.with_alpha(shading.step(5, shading.modulo(at.x, 12))))
}

// The color that's `along` of the way through the list, from 0 to 1.
fn blend(colors: [Rgb], along: F32) -> Rgb {
  steps = along * F32(colors.size - 1)
  before = steps.to_int_clamped(0, colors.size - 2)
  colors[before].mix(colors[before + 1], steps - F32(before))
}

// A pipe a sixteenth long is only sampled at its lines, so its heights can all be 0.
fn share(part: F64, whole: F64) -> F32 {
  if whole == 0 { 0 } else { F32(part / whole) }
}
