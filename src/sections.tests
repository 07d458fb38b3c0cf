import ./samples { is_close }

fn section(text: Str) -> Section { read(text) else panic("{text} is a section") }

// The figures are from the steel and aluminum makers' tables, which give three digits.
test "standard pipes have their published weight and second moment" {
  (name, pounds_per_foot, second_moment) = each(
    ("1 sch40 steel", 1.68, 0.0873),
    ("1 sch80 steel", 2.17, 0.106),
    ("1-1/4 sch40 steel", 2.27, 0.195),
    ("1-1/4 sch80 steel", 3.0, 0.242),
    ("1-1/2 sch40 steel", 2.72, 0.31),
    ("1-1/2 sch80 steel", 3.63, 0.391),
    ("2 sch40 steel", 3.65, 0.666),
    ("2 sch80 steel", 5.02, 0.868),
    ("1-1/2 sch40 aluminum", 0.94, 0.31),
  )

  pipe = section(name)
  expect (F64(pipe.pounds_per_foot().units) / 1000 / pounds_per_foot - 1).abs() < 0.005
  expect (pipe.second_moment() / second_moment - 1).abs() < 0.005
}

// The moduli are the handbooks', and the yield stresses are those in NOTES.md.
test "each material has its own stiffness and strength" {
  (name, modulus_psi, yield_psi) = each(("steel", 29e6, 30_000), ("aluminum", 10e6, 25_000))

  // A solid bar that's 2 inches across has a second moment of a quarter of pi.
  bar = section("2 x 1 {name}")
  expect is_close(bar.stiffness(), modulus_psi * pi / 4)
  expect bar.material.yield_psi == yield_psi
}

test "stress is the moment over the section modulus, whichever way the pipe bends" {
  expect section("1-1/2 sch40 steel").stress(each(3262.0, -3262.0)).round() == 10_000
}

test "standard pipes have their published diameter and wall" {
  (name, tube) = each(
    ("1 sch40", "1.315 x 0.133"),
    ("1 sch80", "1.315 x 0.179"),
    ("1-1/4 sch40", "1.66 x 0.14"),
    ("1-1/4 sch80", "1.66 x 0.191"),
    ("1-1/2 sch40", "1.9 x 0.145"),
    ("1-1/2 sch80", "1.9 x 0.2"),
    ("2 sch40", "2.375 x 0.154"),
    ("2 sch80", "2.375 x 0.218"),
  )

  expect section("{name} steel") == section("{tube} steel")
}

expect read(`1.9" x 0.145" steel`) == read(`1-1/2" sch40 steel`)
expect section("0.002 x 0.001 aluminum").pounds_per_foot() == 0.001
expect section("2 x 1 steel").pounds_per_foot() == 10.69
expect read("100.001 x 1 steel") is none

test "a section that's unknown, incomplete or impossible is refused" {
  expect read(each("", "1-1/2 sch40", "3 sch40 steel", "2 sch40 oak", "2 x 0.1")) is none
  expect read(each("2 x 1.001 steel", "2 x 0 steel", "-2 x 0.1 steel", "101 x 1 steel")) is none
}
