#!/bin/sh
# Runs plots far larger than any real one through the built program, $PROGRAM.
set -eu

# Writes a 1,000 foot plot of a section, with this many lines and fixtures of this weight.
plot() {
  awk -v section="$1" -v lines="$2" -v fixtures="$3" -v pounds="$4" '
    function mark(at) { return int(at / 16) " " at % 16 "/16\"" }
    BEGIN {
      print "length: 12000\"\nsection: " section
      for (i = 0; i < lines; i++) print "line: 500 lb at " mark(i * 118663 % 192001)
      for (i = 0; i < fixtures; i++) print "fixture: " pounds " lb at " mark(i * i * 7919 % 192001)
    }' > plot
}

# Checks the exit code, and that the table has this many tensions, which add up to this load.
expect_answer() {
  code=0
  "$PROGRAM" plot -o out.ppm > out || code=$?
  [ "$code" -eq "$1" ]
  [ "$(wc -c < out.ppm)" -eq $((16 + 3 * 1400 * 720)) ]
  tr -d , < out | awk -v lines="$2" -v load="$3" '
    /^ *[0-9]+ / {
      for (i = 1; $(i + 1) != "lb"; i++) {}
      if ($i < 0) negative = 1
      count++
      sum += $i
    }
    END { exit negative || count != lines || sum < load - 0.001 || sum > load + lines / 100 }'
}

plot '1-1/2 sch40 steel' 1000 300 50
expect_answer 0 1000 17721
grep -q SLACK out

plot '0.002 x 0.001 aluminum' 20 100000 100000
expect_answer 1 20 10000000001

# The longest rows, under the densest and the heaviest spread loads.
plot '0.002 x 0.001 aluminum' 20 0 0
awk 'BEGIN {
  for (i = 0; i < 50; i++) print "row: 1000 x 100000 lb from " i " 1/16\" every 11 15/16\""
  for (i = 0; i < 5000; i++) print "spread: 100000 lb from " 2 * i "\" to " 2 * i " 1/16\""
  for (i = 0; i < 5000; i++) print "spread: 1000 lb/ft from 0\" to 12000\""
}' >> plot
expect_answer 1 20 10500000001

# The same plot from center, with its length last, gives the same report and picture.
mv out plain
mv out.ppm plain.ppm
awk '
  function from_center(inches, sixteenths,   offset, side) {
    offset = 16 * inches + sixteenths - 96000
    side = offset < 0 ? "left" : "right"
    if (offset < 0) offset = -offset
    return int(offset / 16) " " offset % 16 "/16\" " side " of center"
  }
  /^length/ { next }
  /^line/ { $5 = from_center($5, $6); $6 = "" }
  /^row/ { $7 = from_center($7, $8); $8 = "" }
  /^spread/ { $5 = from_center($5, 0); $7 = from_center($7, $8); $8 = "" }
  { print }
  END { print "length: 12000\"" }' plot > centered
mv centered plot
expect_answer 1 20 10500000001
cmp out plain
cmp out.ppm plain.ppm
