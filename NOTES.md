# Notes

## Open questions
- **Should a dropped line stay dropped?** SPEC.md only says to drop a line and solve again. But the
  pipe can then sag below a line that was dropped earlier, and a real line would catch it. The
  program takes such a line back, since otherwise it would call a loaded line slack.
- **Are the lines rigid, and trimmed level?** SPEC.md gives no line lengths or stiffness, so the
  program assumes both. On the example, half an inch of trim moves a tension by up to 23 lb. Of two
  lines 6 inches apart, one that's reported slack took 240 lb when it was an eighth of an inch short.
  Should the report warn of close lines, or of a slack line that the pipe barely clears?
- **Where is zero?** Positions run from the pipe's left end. Plots that measure from the center
  line have to be converted.
- **Should an answer that's only just safe get a warning?** There's no margin, so a pipe exits with 0
  when 0.01 lb on its far line is all that keeps it from tipping, or when it's 1 psi under yield.
  So does 60 feet of 1 inch aluminum that sags 16 feet, which is far beyond the theory of small bends.
- **Should a plot name its metal's grade?** Each metal has one yield stress. A softer tube, such as
  aluminum in a T5 temper, would yield before the report says so.
- **Should fixtures at one position be labeled with their sum?** The picture shows three of 20 lb
  as one of 20 lb, though the tensions count them all.
- **Should a refused plot remove the earlier picture?** It's left, and could be taken for the new one.

## Rules that must always hold
1. A mark that I write is the position that's used and printed, to the sixteenth. One that falls
   between sixteenths is refused, and never rounded.
2. A fixture or line beyond either end of the pipe is refused, with its line number in my file.
3. No line carries negative tension. One that would have to push is reported as slack.
4. A line is only called slack if the pipe really hangs at or above it.
5. The tensions add up to the total load, pipe included, within the tolerance that's printed.
6. A tension is never understated, and a line that's over its rating is always flagged.
7. A pipe that would tip gets a refusal, and no numbers.

## Other rules
- A pipe needs two lines, and no two can be at the same position, since their shares would be unknown.
- A pipe whose load is centered exactly under its outermost line counts as tipping.
- The report numbers lines from left to right, whatever their order in the file.
- A pipe can be up to 1,000 feet long and 100 inches across. A weight or rating is from 0.01 to
  100,000 lb, with no commas. These limits keep the exact arithmetic from overflowing.
- A mark needs its `'` or `"`, and has no decimals. `4'-14"` and `4'-61/2"` are refused as slips.
- A plot's lines end in LF or CR LF. Any other line break inside one is refused, even in a comment,
  where it could hide a fixture.
- Yield is taken as 30,000 psi for steel and 25,000 psi for aluminum, the weaker of the usual grades.
- The pipe's weight per foot, percentages and stresses are rounded up, as tensions are. Every figure
  is worked out from that rounded weight.
- A refused plot saves no picture, and leaves any earlier one as it was. The picture can't be saved
  over the plot, or to a named pipe.
- Where labels in the picture would collide, the line that's nearer its rating or the heavier fixture
  keeps its own.
