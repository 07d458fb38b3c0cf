import shading { black, white }

fn drawn(text: Str) -> List<u8> {
  var canvas = Canvas(20, 20, black)
  Label { text, at: vec2(10, 4), color: white }.draw(edit canvas)
  canvas.ppm()
}

test "no two letters look alike, apart from zero and O" {
  letters = ` "%',-./123456789:?ABCDEFGHIJKLMNOPQRSTUVWXYZ`
  expect Set.of(letters.char_list().map(letter => drawn("{letter}"))).size == letters.size
}

expect drawn("a") == drawn("A")
expect drawable("Mid-SR #2: Côté e\u{301} 👨‍👩‍👧\u{1b}") == "Mid-SR ?2: C?t? ? ??"

test "a label is placed by its left end, its middle or its right end" {
  (align, left) = each((F32(0), F32(100)), (0.5, 95), (1, 90))
  area = Label { text: "H", at: vec2(100, 7), color: white, height: 16, align }.area()
  expect area == Area { top_left: vec2(left, 7), bottom_right: vec2(left + 10, 23) }
}

test "a label is only moved if it has to be, and only as far" {
  (x, moved) = each((F32(0), F32(15)), (15, 15), (50, 50), (85, 85), (87, 85))
  label = Label { text: "H", at: vec2(x, 7), color: white, height: 16 }
  expect label.moved_between(10, 90).at == vec2(moved, 7)
}

test "a label is only shrunk if it has to be, and only as much" {
  (room, height) = each((F32(50), F32(16)), (10, 16), (5, 8))
  expect Label { text: "H", at: vec2(0, 0), color: white, height: 16 }.shrunk_to(room).height
    == height
}
