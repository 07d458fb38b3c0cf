# Notes

## Open questions
- **Should a dropped line stay dropped?** SPEC.md only says to drop a line and solve again. But the
  pipe can then sag below a line that was dropped earlier, and a real line would catch it. The
  program takes such a line back, since otherwise it would call a loaded line slack.
- **Are the lines rigid, and trimmed level?** SPEC.md gives no line lengths or stiffness, so the
  program assumes both. Lines that are close together are very sensitive to this.
- **Where is zero?** Positions run from the pipe's left end. Plots that measure from the center
  line have to be converted.

## Rules that must always hold
1. A mark that I write is the position that's used and printed, to the sixteenth. One that falls
   between sixteenths is refused, and never rounded.
2. A fixture or line beyond either end of the pipe is refused, with its line number in my file.
3. No line carries negative tension. One that would have to push is reported as slack.
4. A line is only called slack if the pipe really hangs at or above it.
5. The tensions add up to the total load, pipe included, within the tolerance that's printed.
6. A tension is never understated, and a line that's over its rating is always flagged.
7. A pipe that would tip gets a refusal, and no numbers.

## Other rules
- A pipe needs two lines, and no two can be at the same position, since their shares would be unknown.
- A pipe whose load is centered exactly under its outermost line counts as tipping.
- The report numbers lines from left to right, whatever their order in the file.
- A pipe can be up to 1,000 feet long and 100 inches across. A weight or rating is from 0.01 to
  100,000 lb, with no commas. These limits keep the exact arithmetic from overflowing.
- A mark needs its `'` or `"`, and has no decimals. `4'-14"` and `4'-61/2"` are refused as slips.
- A plot's lines end in LF or CR LF. Any other line break inside one is refused, even in a comment,
  where it could hide a fixture.
- Yield is taken as 30,000 psi for steel and 25,000 psi for aluminum, the weaker of the usual grades.
- The pipe's weight per foot, percentages and stresses are rounded up, as tensions are.
- A refused plot saves no picture, and leaves any earlier one as it was. The picture can't be saved
  over the plot.
- Where labels in the picture would collide, the line that's nearer its rating or the heavier fixture
  keeps its own.
