import shading { black, srgb, white }

test "a PPM file has its header, and then each row's sRGB bytes" {
  var canvas = Canvas(2, 2, black)
  canvas.fill(Area { top_left: vec2(1, 0), bottom_right: vec2(2, 1) }, srgb(0x123456))
  pixels: List<u8> = [0, 0, 0, 0x12, 0x34, 0x56, 0, 0, 0, 0, 0, 0]
  expect canvas.ppm() == concat(["P6\n2 2\n255\n", pixels])
}

test "a stroke lays down as much light as it's wide, wherever it falls between pixels" {
  (x, width) = (each(F32(10), 10.25, 10.5), each(F32(1), 2.5, 7))
  var canvas = Canvas(20, 1, black)
  canvas.stroke([vec2(x, -5), vec2(x, 5)], width, white)
  var light = F32(0)
  for pixel in canvas.pixels { light += pixel.r }
  expect (light - width).abs() < 0.001
}

test "a stroke that goes nowhere is a dot" {
  var canvas = Canvas(3, 1, black)
  canvas.stroke([vec2(0.5, 0.5), vec2(0.5, 0.5)], 1, white)
  expect canvas.pixels == [white, black, black]
}

test "what's off the canvas is left out" {
  var canvas = Canvas(2, 1, black)
  canvas.fill(Area { top_left: vec2(-9, -9), bottom_right: vec2(1, 9) }, white)
  canvas.stroke([vec2(50, 50), vec2(60, 60)], 3, white)
  expect canvas.pixels == [white, black]
}
