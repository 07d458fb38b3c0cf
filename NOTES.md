# Notes

## Rules that must always hold
1. A mark that I write is the position that's used and printed, to the sixteenth. One that falls
   between sixteenths is refused, and never rounded.
2. A fixture or line, or any part of a row or a spread load, that's beyond either end of the pipe is
   refused, with its line number in my file.
3. No line carries negative tension. One that would have to push is reported as slack.
4. A line is only called slack if the pipe really hangs at or above it.
5. The tensions add up to the total load, pipe and spread loads included, within the tolerance
   that's printed.
6. A tension is never understated, and a line that's over its rating is always flagged.
7. A pipe that would tip gets a refusal, and no numbers.
8. I get each warning exactly when its rule applies, and it never changes a figure or the exit code.
9. A fixture's label gives all the weight that its drawn fixture stands for, and no spread weight.
   Each fixture is counted just once, and the label is nearest to its own drawn fixture.
10. No label is cut off by the picture's edge, or overlaps a fixture, the pipe or another label.
11. A spread load is carried whole, just where I put it, and every rule about tensions, slack and
    tipping holds with it.
12. Splitting a load given per foot into two that meet changes no tension, stress or warning.
13. A row gives exactly the report and picture that its fixtures would, written one to a line.
14. A line's name never crowds a tension out of the picture.
15. A position given from center gets exactly the report and picture that the same position would,
    given from the left end. The exception is a spread load with one plain mark and one that's left
    or right of center, which is refused.
16. Two marks for one place count as the same place, however each is written.
17. No weight or mark that I write is silently dropped, or measured from somewhere that I didn't say.
    The exception is a statement that has lost its colon and its line break, and misspells its `lb`,
    `lb/ft`, `at` or `from` too. That passes for part of the next one's name.
18. With no tipping warning, 25 lb more anywhere on the pipe can't tip it.

## Other rules
- A dropped line is taken back if the pipe sags onto it.
- Warnings come in README.md's order, with close pairs from left to right. Overloaded and yielded
  pipes get them too.
- The sag warning rests on the report's lowest point, before rounding.
- A pipe needs two lines, and no two can be at the same position, since their shares would be unknown.
- A pipe whose load is centered exactly under its outermost line counts as tipping.
- The report numbers lines from left to right, whatever their order in the file.
- A pipe can be up to 1,000 feet long and 100 inches across. A weight or rating is from 0.01 to
  100,000 lb, with no commas. These limits keep the exact arithmetic from overflowing.
- A spread load's total has a fixture's limits, even if that comes to over 1,000 lb/ft. One that's
  given per foot can come to over 100,000 lb.
- A spread load's printed weight is rounded up by itself, so the printed weights can add up to more
  than the total load, which is rounded only once.
- A weight per foot is written and printed with no commas, as the pipe's is. Zeros after its third
  decimal are allowed, as they are after a fixture's second.
- A row of one fixture can have any step that's more than zero.
- Any kind of space separates a name's words, even a no-break one.
- A control character in a name is printed as U+FFFD.
- A mark needs its `'` or `"`, and has no decimals. `4'-14"` and `4'-61/2"` are refused as slips.
- A distance from center in thirty-seconds is refused, even where it would land on a sixteenth.
- A distance from center with a minus sign is refused even if it's zero.
- `0' left of center` isn't bare `center`, so a spread load can't pair it with a plain mark.
- A refusal gives a position from the left end, however it was written. A distance from center of
  over 1,000 feet is just refused as too far.
- If the length is missing or can't be read, the refusal is for that, and not for a position from
  center that comes before it.
- A plot's lines end in LF or CR LF. Any other line break inside one is refused, even in a comment,
  where it could hide a fixture.
- Each metal has one yield stress, that of the weaker of its usual grades.
- The pipe's weight per foot, percentages and stresses are rounded up, as tensions are. Every figure
  is worked out from that rounded weight.
- A refused plot saves no picture, and leaves any earlier one as it was. The picture can't be saved
  over the plot, or to a named pipe.
- The report counts each fixture, even where the picture draws several as one.
- Of two positions with the same weight, the left one counts as the heavier in the picture. A fixture
  that's midway between two drawn ones joins the heavier position.
- The leader to the peak stress has a gap at any label in its way. A label that's too near the
  picture's edge is moved in.
- Where labels in the picture would collide, the line that's nearer its rating or the drawn fixture
  with more weight keeps its own. So does the heavier band. Of two lines at the same printed percent,
  the left keeps its own. An overloaded line never prints the same percent as one that isn't.
- A fixture's label slides aside or drops lower to clear the pipe and other fixtures. Its middle stops
  a pixel short of halfway to the next one. A band's label slides along it to clear lines and other
  bands. A sag note that's too long is drawn smaller.
- A named line is labeled as "2: Short center". The name can reach halfway to the next labeled line,
  and ends in ".." if it's shortened. The picture can draw A to Z, digits, spaces and `" % ' , - . / : ?`.
- Bands that meet are stacked, as overlapping ones are. More than six deep, they're thinner and some
  lose their labels. More than 32 deep, the rest join the top band, which has their summed weight.
- A part that's past yield is red for at least a pixel, however short it is.
