// The spread loads, as bands in lanes above the pipe, where they hide neither it nor its fixtures.
//
// They're laid out as if the pipe were level, and each column then moves up or down with the pipe.
// So what's clear in the layout is still clear in the picture.
part of picture

const lanes_y = level_y - 16   // The lowest lane starts here.
const lanes_height: F32 = 138  // That's all there is below the grid, where the pipe rises most.
const lane_height: F32 = 23    // A lane is thinner if there are too many to fit.
const most_lanes = 32          // Any more would be too thin to see.
const band_gap: F32 = 4        // Bands that are closer than this go in different lanes.
const band_height: F32 = 6     // A band is thinner if its lane is.

const label_rise: F32 = 12    // A label's top is this far above its band, so it clears the band.
const least_overlap: F32 = 8  // About a letter of a label stays over its band, to show whose it is.
const slack_reach: F32 = 10   // A slack line's waves go this far to each side.

const lane_colors = [srgb(0xb894f0), srgb(0xdcb488), srgb(0xf098c8), srgb(0xb0bccc)]

// A spread load, with its ends in pixels.
data Stretch { from: F32, to: F32, pounds: Pounds }

data Band { area: Area, color: Rgb, pounds: Pounds }

// Each load goes in the lowest lane that's free. If none is, it joins the last band in the top
// lane, and they're drawn as one of their summed weight.
fn Scene.lanes(self) -> List<List<Stretch>> {
  var lanes = List<List<Stretch>>()
  for spread in @plot.spreads.sorted_by(it => it.from) {
    stretch = Stretch { from: @x(spread.from), to: @x(spread.to), pounds: spread.pounds() }
    if lanes.find_where(lane => lane[lane.size - 1].to + band_gap <= stretch.from) is some(free) {
      lanes[free].push(stretch)
    } else if lanes.size < most_lanes {
      lanes.push([stretch])
    } else {
      edit last = lanes[most_lanes - 1].last() else panic("a lane has a band")
      last.to = max(last.to, stretch.to)
      last.pounds += stretch.pounds
    }
  }

  lanes
}

fn Scene.bands(self) -> List<Band> {
  lanes = @lanes()
  var bands = List<Band>()
  for index, lane in lanes {
    pitch = min(lane_height, lanes_height / F32(lanes.size))
    bottom = lanes_y - pitch * F32(index)
    top = bottom - min(band_height, pitch / 2)
    color = lane_colors[index % lane_colors.size]
    for Stretch { from, to, pounds } in lane {
      area = Area { top_left: vec2(from, top), bottom_right: vec2(to, bottom) }
      bands.push(Band { area, color, pounds })
    }
  }

  bands
}

fn Scene.draw_bands(self, edit canvas: Canvas) {
  bands = @bands()
  for band in bands { @fill_along_pipe(edit canvas, band.area, band.color) }
  for label in @band_labels(bands) {
    @fill_along_pipe(edit canvas, label.area().grown(2), background)  // This hides the level line.
    label.draw_bent(edit canvas, x => @drop_at(x))
  }
}

// Where there isn't room for every band's label, the heaviest win.
fn Scene.band_labels(self, bands: [Band]) -> List<Label> {
  var taken = bands.map(band => band.area) + @solution.lifts.map(lift => @line_area(lift))
  var labels = List<Label>()
  for band in bands.sorted_by(it => -it.pounds.units) {
    label = band.label_clear_of(taken) else continue

    // The next label adds its own clearance, which makes up the gap between two labels.
    taken.push(label.area().grown(label_gap - clearance))
    labels.push(label)
  }

  labels
}

// All that a line could cross.
fn Scene.line_area(self, lift: Lift) -> Area {
  (x, reach) =
    (@x(lift.line.at), if lift.status() is :slack { slack_reach } else { @line_width(lift) / 2 })
  Area { top_left: vec2(x - reach, 0), bottom_right: vec2(x + reach, level_y) }
}

// A label lies on top of its band, as near to the middle as it can. It may overhang the band's end,
// but not over another band.
fn Band.label_clear_of(self, taken: [Area]) -> Label? {
  Area { top_left, bottom_right } = @area
  centered =
    weight_label(@pounds, vec2((top_left.x + bottom_right.x) / 2, top_left.y - label_rise), @color)
  overhang = centered.area().bottom_right.x - centered.at.x
  reach = (bottom_right.x - top_left.x) / 2 + overhang - least_overlap
  nearby = Area {
    top_left: centered.area().top_left - vec2(reach + overhang, 0),
    bottom_right: centered.area().bottom_right + vec2(reach + overhang, 0),
  }.grown(clearance)

  others = taken.filter(area => area != @area and area.overlaps(nearby))

  for distance in 0..=reach.to_int_clamped(0, width) by slide_step {
    for shift in [F32(-distance), F32(distance)] {
      label = Label { ..centered, at: centered.at + vec2(shift, 0) }.moved_between(left, right)
      if not others.any(area => area.overlaps(label.area().grown(clearance))) { return label }
    }
  }

  none
}

// How far below level the pipe is drawn.
fn Scene.drop_at(self, x: F32) -> F32 { @column(x).y - level_y }

// This fills each column that the area touches, so even the narrowest band shows.
fn Scene.fill_along_pipe(self, edit canvas: Canvas, area: Area, color: Rgb) {
  (first, end) = area.columns(width)
  for x in first..end {
    drop = @drop_at(F32(x) + 0.5)
    (top, bottom) = (area.top_left.y + drop, area.bottom_right.y + drop)
    strip = Area { top_left: vec2(F32(x), top), bottom_right: vec2(F32(x + 1), bottom) }
    canvas.shade(strip, at => color.with_alpha(coverage(max(top - at.y, at.y - bottom))))
  }
}
