// A picture in memory. Places are in pixels from the top left, and colors mix as light does.
import shading { Rgb, Rgba, Vec2, saturate, vec2 }

pub type Canvas { width: Int, height: Int, pixels: List<Rgb> }

pub data Area { top_left: Vec2, bottom_right: Vec2 }

pub fn Area.grown(self, margin: F32) -> Area {
  step = vec2(margin, margin)
  Area { top_left: @top_left - step, bottom_right: @bottom_right + step }
}

pub fn Area.overlaps(self, other: Area) -> Bool {
  @top_left.x < other.bottom_right.x
    and other.top_left.x < @bottom_right.x
    and @top_left.y < other.bottom_right.y
    and other.top_left.y < @bottom_right.y
}

// The first column of pixels that the area touches, and the one after the last, in a picture this
// wide.
pub fn Area.columns(self, width: Int) -> (Int, Int) {
  (@top_left.x.floor().to_int_clamped(0, width), @bottom_right.x.ceil().to_int_clamped(0, width))
}

pub fn Canvas.holds(self, area: Area) -> Bool {
  0 <= area.top_left.x
    and area.bottom_right.x <= F32(@width)
    and 0 <= area.top_left.y
    and area.bottom_right.y <= F32(@height)
}

pub fn Canvas.new(width: Int, height: Int, background: Rgb) -> Canvas {
  Canvas { width, height, pixels: List.filled(width * height, background) }
}

// Lays `paint` over each pixel that the area touches. It's given the pixel's center.
pub fn Canvas.shade(edit self, area: Area, paint: fn(Vec2) -> Rgba) {
  (from, to) = (area.top_left.map(shading.floor), area.bottom_right.map(it => it.ceil()))
  for y in from.y.to_int_clamped(0, @height)..to.y.to_int_clamped(0, @height) {
    for x in from.x.to_int_clamped(0, @width)..to.x.to_int_clamped(0, @width) {
      color = paint(vec2(F32(x) + 0.5, F32(y) + 0.5))
      edit pixel = @pixels[y * @width + x]
      pixel = pixel.mix(color.rgb(), color.a)
    }
  }
}

pub fn Canvas.fill(edit self, area: Area, color: Rgb) { @shade(area, _ => color.opaque()) }

// Draws straight lines through the points, with round ends and smooth edges.
pub fn Canvas.stroke(edit self, points: [Vec2], width: F32, color: Rgb) {
  require points.size >= 2

  var bounds = Area { top_left: points[0], bottom_right: points[0] }
  for point in points {
    bounds = Area {
      top_left: bounds.top_left.min(point),
      bottom_right: bounds.bottom_right.max(point),
    }
  }

  @shade(bounds.grown(width / 2 + 1), at => {
    var nearest = F32.infinity()
    for i in 1..points.size {
      nearest = min(nearest, distance(at, points[i - 1], points[i]))
    }

    color.with_alpha(coverage(nearest - width / 2))
  })
}

// How much of a pixel a shape covers, if the pixel's center is this far outside the shape's edge.
pub fn coverage(outside: F32) -> F32 { saturate(0.5 - outside) }

fn distance(point: Vec2, from: Vec2, to: Vec2) -> F32 {
  along = to - from
  share = if from == to { 0 } else { saturate((point - from).dot(along) / along.length_squared()) }
  (point - from - along * share).length()
}

// The picture as a binary PPM file.
pub fn Canvas.ppm(self) -> List<u8> {
  var file = copy "P6\n{@width} {@height}\n255\n".bytes
  for pixel in @pixels { file.extend(pixel.opaque().to_packed().le_bytes()[..3]) }
  file
}
