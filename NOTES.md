# Notes

## Rules that must always hold
1. A position is used and printed just as I give it, to the sixteenth, or it's refused. It's never
   rounded. Two marks for one place count as the same place, and give the same report and picture,
   however each is written. The exception is a spread load with one plain mark and one that's left or
   right of center, which is refused.
2. No weight or mark that I write is silently dropped, or measured from somewhere that I didn't say.
   The exception is a statement that has lost its colon and its line break, and misspells its `lb`,
   `lb/ft`, `at` or `from` too. That passes for part of the next one's name.
3. A fixture or line, or any part of a row or a spread load, that's beyond either end of the pipe is
   refused, with its line number in my file.
4. No line carries negative tension. One that would have to push is reported as slack, but only if
   the pipe really hangs at or above it. So a dropped line is taken back if the pipe sags onto it.
5. Every load, the pipe's own and each spread load included, is carried whole, just where I put it.
   The tensions add up to their total within the tolerance that's printed, and every rule about
   tensions, slack and tipping holds with each kind of load.
6. Dividing a load up doesn't change the answer. A row gives exactly the report and picture that its
   fixtures would, written one to a line. Splitting a load given per foot into two that meet changes
   no tension, stress or warning.
7. A tension is never understated, and a line that's over its rating is always flagged.
8. A pipe that would tip gets a refusal, and no numbers. With no tipping warning, 25 lb more anywhere
   on the pipe can't tip it.
9. I get each warning exactly when its rule applies, even on an overloaded or yielded pipe, and it
   never changes a figure or the exit code.
10. A fixture's label gives all the weight that its drawn fixture stands for, and no spread weight.
    Each fixture is counted just once, and the label is nearest to its own drawn fixture.
11. No label is cut off by the picture's edge, or overlaps a fixture, the pipe or another label, and
    a line's name never crowds a tension out of the picture.

## Other rules

### Reading a plot
- A pipe can be up to 1,000 feet long and 100 inches across. A weight or rating is from 0.01 to
  100,000 lb, with no commas. These limits keep the exact arithmetic from overflowing.
- A spread load's total has a fixture's limits, even if that comes to over 1,000 lb/ft. One that's
  given per foot can come to over 100,000 lb.
- A weight per foot is written and printed with no commas. Zeros after its third decimal are allowed,
  as they are after a fixture's second.
- A row's step has to be more than zero, and a row of one fixture can have any such step.
- A mark needs its `'` or `"`, and has no decimals. `4'-14"` and `4'-61/2"` are refused as slips.
- A distance from center is refused if it's in thirty-seconds, even where it would land on a
  sixteenth, or if it has a minus sign, even if it's zero. One of over 1,000 feet is refused as too far.
- `0' left of center` isn't bare `center`, so a spread load can't pair it with a plain mark.
- Any kind of space separates a name's words, even a no-break one.
- A plot's lines end in LF or CR LF. Any other line break inside one is refused, even in a comment,
  where it could hide a fixture.
- A refusal gives a position from the left end, however it was written.
- If the length is missing or can't be read, the refusal is for that, and not for a position from
  center that comes before it.

### The report
- The pipe's weight per foot, percentages and stresses are rounded up, as tensions are. So an
  overloaded line never prints the same percent as one that isn't.
- The spread loads' printed weights can add up to more than the total load, which is rounded only once.
- Warnings come in README.md's order, with close pairs from left to right.
- A control character in a name is printed as U+FFFD.

### The picture
- The picture can't be saved to a named pipe.
- Of two positions with the same weight, the left one counts as the heavier. A fixture that's midway
  between two drawn ones joins the heavier position.
- Where labels would collide, the line that's nearer its rating, the drawn fixture with more weight or
  the heavier band keeps its own. Of two lines at the same printed percent, the left keeps its own.
- A fixture's label slides aside or drops lower to clear the pipe and other fixtures. Its middle stops
  a pixel short of halfway to the next one. A band's label slides along it to clear lines and other
  bands. A label that's too near the picture's edge is moved in, and a sag note that's too long is
  drawn smaller.
- The leader to the peak stress has a gap at any label in its way.
- A named line is labeled as "2: Short center". The name can reach halfway to the next labeled line,
  and ends in ".." if it's shortened. The picture can draw A to Z, digits, spaces and `" % ' , - . / : ?`.
- Bands that meet are stacked, as overlapping ones are. More than six deep, they're thinner and some
  lose their labels. More than 32 deep, the rest join the top band, which has their summed weight.
- A part that's past yield is red for at least a pixel, however short it is.
