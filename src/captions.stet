// The picture's words and numbers: its heading, labels, ruler and legends.
part of picture

const ink = srgb(0xe6e9f0)
const caution = srgb(0xffc23c)
const callout_y: F32 = 548
const ruler_y: F32 = 582
const legend_y: F32 = 662

// The room around labels, in pixels. A letter's strokes reach a little outside its label's area, so
// a label keeps this far from the picture's edge, and from any shape that's beside it.
const clearance: F32 = 4

// Two labels are about a letter apart, or they would read as one.
const label_gap: F32 = 9

// A name stops this far short of halfway to the next line, so that two names never meet.
const name_inset: F32 = 8

// A label hangs this far below what it's about: a fixture, or the end of the leader.
const label_drop: F32 = 7

// The leader breaks off this far from a label that's in its way, so it isn't taken for a stroke.
const leader_gap: F32 = 5

// A label that has to slide tries places this far apart.
const slide_step = 4

fn Scene.draw_captions(self, edit canvas: Canvas, fixture_labels: [Label]) {
  for label in @line_labels() + fixture_labels { label.draw(edit canvas) }
  @draw_ruler(edit canvas)

  @draw_stress_legend(edit canvas)
  draw_legend(
    edit canvas,
    right - legend_width,
    right,
    tension_colors,
    "Tension, of rating",
    "100%",
  )
  @draw_heading(edit canvas)
}

fn Scene.draw_heading(self, edit canvas: Canvas) {
  title = "{marks.write(@plot.length)} batten, {report.pounds(@solution.total_load)}"
  Label { text: title, at: vec2(left - 40, 26), color: ink, height: 20, align: 0 }.draw(edit canvas)

  for row, (text, color) in @counts() {
    at = vec2(right + 40, 26 + 27 * F32(row))
    Label { text, at, color, height: 20, align: 1 }.draw(edit canvas)
  }

  for label in @notes() { label.draw(edit canvas) }
}

// These go between the legends.
fn Scene.notes(self) -> List<Label> {
  sag = report.inches(@solution.lowest().height)
  texts = ["Bend not to scale", "Lowest point {sag} below level"]
  List.filled_by(texts.size, row => {
    at = vec2((left + right) / 2, legend_y - 10 + 20 * F32(row))
    Label { text: texts[row], at, color: muted }.shrunk_to(right - left - 2 * legend_width - 30)
  })
}

// Labels are left out where lines crowd together, so the heading counts the overloaded ones. Each
// count has a row to itself, since both wouldn't fit beside a long title.
fn Scene.counts(self) -> List<(Text, Rgb)> {
  overloaded = @solution.lifts.count(lift => lift.status() is :overloaded)
  warned = warnings.find(@plot, @solution).size
  var counts = List<(Text, Rgb)>()
  if overloaded > 0 {
    counts.push(("{overloaded.with_noun("line", "lines")} overloaded", alarm))
  }

  if warned > 0 {
    counts.push((warned.with_noun("warning", "warnings"), caution))
  }

  counts
}

// Moves a label in from the picture's edges, if it has to be.
fn moved_in(label: Label) -> Label { label.moved_between(clearance, F32(width) - clearance) }

fn are_crowded(a: Area, b: Area) -> Bool { a.grown(label_gap).overlaps(b) }

// The labels above one line, from the top down.
data LineCaption { number: Int, lift: read Lift, title: Label, tension: Label, used: Label }

// Where there isn't room for every line's caption, those nearest their ratings win. That's decided
// without their names, which then get whatever room is left.
fn Scene.line_labels(self) -> List<Label> {
  lifts = @solution.lifts
  captions = List.filled_by(lifts.size, i => @line_caption(i + 1, lifts[i]))
  var kept = List<LineCaption>()
  for caption in captions.sorted_by(it => -it.lift.percent_of_rating()) {
    if not kept.any(other => caption.crowds(other)) { kept.push(caption) }
  }

  xs = kept.map(caption => @x(caption.lift.line.at))
  kept.flat_map(caption => {
    room = room_around(@x(caption.lift.line.at), xs)
    [caption.named_title(room), caption.tension, caption.used]
  })
}

fn Scene.line_caption(self, number: Int, lift: Lift) -> LineCaption {
  (x, color) = (@x(lift.line.at), line_color(lift))
  tension = report.pounds(lift.tension)
  used = if lift.status() is :slack { "slack" } else { "{lift.percent_of_rating()}%" }
  LineCaption {
    number,
    lift,
    title: moved_in(Label { text: "Line {number}", at: vec2(x, grid_y - 68), color: muted }),
    tension: moved_in(Label { text: tension, at: vec2(x, grid_y - 50), color: ink, height: 13 }),
    used: moved_in(Label { text: used, at: vec2(x, grid_y - 30), color, height: 13 }),
  }
}

fn LineCaption.areas(self) -> [Area; 3] { [@title.area(), @tension.area(), @used.area()] }

fn LineCaption.crowds(self, other: LineCaption) -> Bool {
  taken = other.areas()
  @areas().any(area => taken.any(it => are_crowded(area, it)))
}

// A name can reach nearly halfway to the next labeled line on each side.
fn room_around(x: F32, labeled: [F32]) -> (F32, F32) {
  var from = clearance, to = F32(width) - clearance
  for other in labeled {
    if other < x { from = max(from, (other + x) / 2 + name_inset) }
    if other > x { to = min(to, (other + x) / 2 - name_inset) }
  }

  (from, to)
}

// Turns "Line 2" into "2: Short center", or as much of that as there's room for.
fn LineCaption.named_title(self, room: (F32, F32)) -> Label {
  if @lift.line.name.is_empty() { return @title }
  (from, to) = room
  whole = "{@number}: {lettering.drawable(@lift.line.name)}"
  fits = @title.letters_in(to - from)
  text = if whole.size <= fits { whole } else { "{whole[..fits - 2].trim_end()}.." }
  Label { ..@title, text }.moved_between(from, to)
}

// Where there isn't room for every drawn fixture's label, the heaviest win.
fn Scene.fixture_labels(self) -> List<Label> {
  heaviest_first = @clusters.sorted_by(cluster => -cluster.pounds.units)
  undersides = @undersides()
  xs = heaviest_first.map(cluster => @x(cluster.at))
  var kept = List<Label>()
  for cluster in heaviest_first {
    centered = weight_label(cluster.pounds, vec2(@x(cluster.at), 0), muted)
    label = tucked_under(undersides, centered, xs) else continue
    if not kept.any(other => are_crowded(label.area(), other.area())) { kept.push(label) }
  }

  kept
}

// Puts a label below the pipe and every fixture, given each one's x. It slides a little to one side
// if that lets it sit higher, but never so far that it could be taken for another fixture's.
fn tucked_under(undersides: [F32], label: Label, xs: [F32]) -> Label? {
  own = label.at.x
  places = [0, 1, -1, 2, -2, 3, -3].map(steps => {
    slid = moved_in(Label { ..label, at: vec2(own + F32(steps * slide_step), 0) })
    (first, end) = slid.area().grown(clearance).columns(width)
    vec2(slid.at.x, label_drop + (undersides[first..end].max() else panic("a label has a width")))
  })

  at = try places.filter(it => reads_as_own(own, it.x, xs)).min_by(it => it.y + abs(it.x - own))
  Label { ..label, at }
}

// A label's middle has to be a pixel short of halfway to the next fixture, or the eye couldn't
// tell.
fn reads_as_own(own: F32, middle: F32, xs: [F32]) -> Bool {
  xs.all(x => x == own or abs(x - middle) >= abs(own - middle) + 2)
}

fn weight_label(pounds: Pounds, at: Vec2, color: Rgb) -> Label {
  Label { text: "{pounds.text().without_trailing_zeros()} lb", at, color, height: 9 }
}

// How far down the pipe and its fixtures reach, in each column of the picture.
fn Scene.undersides(self) -> List<F32> {
  var lowest = List.filled_by(width, x => {
    column = @column(F32(x) + 0.5)
    if left <= F32(x) < right { column.y + pipe_radius * column.slant() } else { 0 }
  })

  for cluster in @clusters {
    lamp = @lamp_area(cluster)
    (first, end) = lamp.grown(1).columns(width)
    for x in first..end { lowest[x] = max(lowest[x], lamp.bottom_right.y) }
  }

  lowest
}

fn Scene.draw_peak_callout(self, edit canvas: Canvas, fixture_labels: [Label]) {
  peak = @solution.most_stressed
  from = @pipe_at(peak.at)
  draw_leader(edit canvas, from, vec2(from.x, callout_y - label_drop), fixture_labels)

  yields = @solution.yields(@plot.section)
  Label {
    text: "{if yields { "Past yield" } else { "Peak" }}, {report.psi(peak.stress)} at {marks.write(peak.at)}",
    at: vec2(from.x, callout_y),
    color: if yields { alarm } else { ink },
    height: 12,
    align: share(F64(peak.at), F64(@plot.length)),  // This keeps it inside the picture.
  }.draw(edit canvas)
}

// Draws a thin line straight down, with a gap at each label that's in its way.
fn draw_leader(edit canvas: Canvas, from: Vec2, to: Vec2, labels: [Label]) {
  path = Area { top_left: from, bottom_right: to }
  gaps = labels.map(label => label.area().grown(leader_gap)).filter(area => area.overlaps(path))
  var start = from
  for gap in gaps.sorted_by(area => area.top_left.y) {
    if start.y < gap.top_left.y {
      canvas.stroke([start, vec2(start.x, gap.top_left.y)], 1, faint)
    }

    start.y = max(start.y, gap.bottom_right.y)
  }

  canvas.stroke([start, to], 1, faint)
}

fn Scene.draw_ruler(self, edit canvas: Canvas) {
  canvas.stroke([vec2(left, ruler_y), vec2(right, ruler_y)], 1, muted)
  feet = @plot.length / marks.per_foot
  (per_tick, per_label) = ruler_steps(feet)
  for foot in 0..=feet by per_tick {
    top = vec2(@x(foot * marks.per_foot), ruler_y)
    is_labeled = foot % per_label == 0
    canvas.stroke([top, top + vec2(0, if is_labeled { 9 } else { 4 })], 1, muted)
    if is_labeled {
      Label { text: "{foot}'", at: top + vec2(0, 16), color: muted }.draw(edit canvas)
    }
  }
}

// The feet between ticks, and between labels.
table ruler_steps(feet: Int) -> (Int, Int) {
  0..=15    => (1, 1)
  16..=100  => (1, 5)
  101..=400 => (5, 25)
  else      => (20, 100)
}

const legend_width: F32 = 340

fn Scene.draw_stress_legend(self, edit canvas: Canvas) {
  (yield_x, end) = (left + 280, left + legend_width)
  limit = report.psi(F64(@plot.section.material.yield_psi))
  draw_legend(
    edit canvas,
    left,
    yield_x,
    stress_colors,
    "Bending stress, from zero to yield",
    limit,
  )

  canvas.fill(
    Area { top_left: vec2(yield_x, legend_y), bottom_right: vec2(end, legend_y + 12) },
    alarm,
  )
  Label { text: "Past", at: vec2(end, legend_y + 20), color: alarm, align: 1 }.draw(edit canvas)
}

fn draw_legend(edit canvas: Canvas, x: F32, end: F32, colors: [Rgb], title: Str, high: Str) {
  bar = Area { top_left: vec2(x, legend_y), bottom_right: vec2(end, legend_y + 12) }
  canvas.shade(bar, at => blend(colors, (at.x - x) / (end - x)).opaque())
  Label { text: title, at: vec2(x, legend_y - 20), color: ink, align: 0 }.draw(edit canvas)
  Label { text: "0", at: vec2(x, legend_y + 20), color: muted, align: 0 }.draw(edit canvas)
  Label { text: high, at: bar.bottom_right + vec2(0, 8), color: muted, align: 1 }.draw(edit canvas)
}
