test "a mark can be written in the ways that plots use" {
  written = each(`12'-6 1/2"`, `12' 6 1/2"`, `12'6-1/2"`, `12' - 6 8/16"`, `150 1/2"`, `12′-6 1/2”`)
  expect read(written) == 2408
}

expect read("12’-6 1/2\u{2033}") == 2408
expect read(`12'`) == 2304
expect read(`0'-0"`) == 0
expect read(`3/16"`) == 3
expect read(`1'-1/2"`) == 200
expect read(`2/32"`) == 1
expect read(`-1'-6"`) == -288

expect write(2408) == `12'-6 1/2"`
expect write(3) == `0'-0 3/16"`
expect write(2304) == `12'-0"`
expect write(-12) == `-0'-0 3/4"`

test "a mark between two sixteenths is refused" {
  expect read(each(`1/32"`, `4'-2 1/3"`, `1 1/10"`)) fails :between_sixteenths
}

test "a likely slip is refused" {
  expect read(`4'-12"`) fails :too_many_inches
  expect read(each(`4'-61/2"`, `1/0"`, `2/2"`)) fails :improper_fraction
}

test "anything else isn't a mark" {
  written =
    each("", "12", `12'6`, `12.5'`, `'`, `12'-`, `6" 2'`, `1' 2' 3"`, `--1'`, `1'--2"`, `1 2"`)
  expect read(written) fails :not_a_mark
  expect read(`1/2-3"`) fails :not_a_mark
  expect read(`99999999999999999999'`) fails :not_a_mark
}

test "every sixteenth of 1,000 feet reads back as it's written" {
  for distance in -per_foot..=1_000 * per_foot { expect read(write(distance)) == distance }
}

test "each number in a mark counts for what it says" (feet: u16, inches: u8, sixteenths: u8) {
  written = "{feet}'-{inches % 12} {sixteenths % 16}/16\""
  expect read(written) == (Int(feet) * 12 + inches % 12) * 16 + sixteenths % 16
}

test "any text is read or refused" (text: Text) {
  _ = read(text) catch _ { 0 }
}
