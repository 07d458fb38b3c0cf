# Reviews

## 2027-01-07: no bug found on any plot that a rigger could have

What was tried, through the built program:
- 3,000 random plots against a separate model in exact fractions, with rows, spread loads, both
  spellings of a position, and statements in any order. Every tension, slack line, overload, rise,
  exit code and refusal for tipping agreed, and nothing crashed. Peak stress agreed within 0.1% or
  1 psi, except on pipes of 5 inches or less (see 6 below).
- Some 90 odd marks, weights, names and statements, including each end of the pipe from center, one
  place written two ways, and a plot given twice. A tension that's exactly its rating.
- Saving the picture over the plot by its name, by links and by standard input, and to a folder, a
  named pipe and a dangling link. A piped plot, a UTF-16 one, and a closed standard output.
- Two crowded pictures, by eye. Plots of 1,000 lines with up to 998 slack, which took under 2 s each.

### For the owner to decide
Each of these was seen. They follow the written rules or need an unreal plot, but could hurt someone.

1. **A range from center needs the words twice.** On a 40' pipe of 1-1/2 sch40 steel with lines at
   4', 20' and 36', `spread: 100 lb from 5' to 15' right of center` hangs from 5' to 35'. A reader
   would take it as 25' to 35'. The right line is then given as 46.08 lb, and not 84.61 lb. The ticket
   asks for this, and the report's Spread row shows the marks. Should a mixed pair get a warning?
2. **A pipe on two close lines can be near tipping with no warning.** A bare 24' pipe of that section,
   with lines at 11' and 13', gets no warning and exits with 0. Adding 6 lb at 24' tips it. The rule
   only measures against the distance between the lines. Should it count the overhang too?
3. **A plot that's cut short can still be read.** On the pipe in 1, a last line of
   `fixture: 100 lb at 7'-6" right of center` that's cut after the `"` hangs at 7'-6". The right line
   is then given as 24.05 lb, and not 66.60 lb. The report doesn't list fixtures, so only the picture
   shows it. Should the report list them?
4. **A refused plot leaves the last picture in place,** as NOTES.md says. Someone who misses the
   refusal sees a safe picture of an earlier plot.
5. **`-o` replaces any file but the plot itself.** `-o x?.txt`, where that's two plots, saves the
   picture over the first. `-o out > out` loses the report, and still exits with 0.
6. **Stress is only found at whole sixteenths.** A 1/16" pipe of `0.25 x 0.05 aluminum`, with a
   5000 lb line at each end and 5000 lb spread over it, gives 0 psi and exits with 0. Its middle is at
   29,256 psi, which is past yield. The miss shrinks with the square of the span, and is nothing on a
   real batten. README.md didn't name this gap.
7. **Rounding a weight up can lower a tension.** On a 40' pipe of 2 sch80 steel with lines at 15' and
   25', `spread: 10.01 lb from 25' to 40'` gives the left line 93.03 lb. With just 10.01 lb it would be
   93.0325 lb. So "never understated" holds for the printed weights per foot, and not the written total.

The odd length in NOTES.md's open question is refused as it says, which can't mislead. The pipe and
metal figures still haven't been checked against a handbook, since there's none here.

## 2027-01-07, second review: no bug found

This looked where the first didn't: at the picture, the warnings, the sag, and saving under stress.
- 2,841 solved random plots against a separate model. Every warning, with its order and figures,
  agreed. So did the lowest point, the peak stress and its place, and the tension in each line's label.
- The same plots' pictures: the pipe's place and color in every column, red just where it's past yield,
  and the color of each line that stands clear of its neighbors. No label overlapped a fixture, the
  pipe or another label. The labels' boxes came from a scratch build that drew the same pixels. The
  only wrong color was one column, at a dip in the stress, on 24 pipes at over 17 times yield.
- 2,700 marks and weights that are one typo from a good one. None was read as anything but what it
  says. Huge numbers and exponents, and names with escapes, direction marks and wide characters.
- Twenty runs saving one picture at once, 60 runs with a kill timed near the save, and a save that
  runs out of room. The picture was always whole, or left as it was. Each way to write `-o`, a file
  name that isn't UTF-8, and the plot and picture swapped.
- 1,000 lines at random marks, with up to 20,000 fixtures. Each plot took under 3 s.

### For the owner to decide
Each of these was seen, in the picture only. No figure in the report is affected.

8. **A fixture's label can slide under the wrong fixture.** Take a 48' pipe of 1-1/2 sch40 steel with
   lines at 5', 14'-6", 24', 33'-6" and 43', and fixtures of 78 lb at 1', 35 lb at 2' and 18 lb at
   2'-6". "35 lb" is centered under the 18 lb fixture, which has no label of its own. NOTES.md lets a
   label slide, but a reader could take this one for a breach of rule 9. Should a label always stay
   nearest to its own fixture?
9. **One fixture can hide another.** Take a 60' pipe of that section with lines at 5', 17', 30', 43'
   and 55', and fixtures of 35 lb at 24'-1" and then 78 lb at 24'. The picture shows one fixture,
   labeled "78 lb", where 113 lb hangs within an inch. Only its stem is a little wider. The positions
   differ, so this follows the rules, but it misleads as the three 20 lb fixtures of an earlier ticket
   did. Should fixtures that overlap in the picture be labeled with their sum?
10. **"Nearer its rating" goes by the whole percent.** On a bare 40' pipe of 2 sch80 steel, a 101.4 lb
    line at 19' and a 100.6 lb line at 21' each take 100.54 lb. Both print as 100%, and the left one
    keeps its label, though the right one is nearer its rating. An overloaded line never loses its
    label to one that isn't. Should NOTES.md say that a tie in the printed percent goes to the left?
