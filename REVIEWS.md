# Reviews

## 2027-01-07: no bug found on any plot that a rigger could have

What was tried, through the built program:
- 3,000 random plots against a separate model in exact fractions, with rows, spread loads, both
  spellings of a position, and statements in any order. Every tension, slack line, overload, rise,
  exit code and refusal for tipping agreed, and nothing crashed. Peak stress agreed within 0.1% or
  1 psi, except on pipes of 5 inches or less (see 6 below).
- Some 90 odd marks, weights, names and statements, including each end of the pipe from center, one
  place written two ways, and a plot given twice. A tension that's exactly its rating.
- Saving the picture over the plot by its name, by links and by standard input, and to a folder, a
  named pipe and a dangling link. A piped plot, a UTF-16 one, and a closed standard output.
- Two crowded pictures, by eye. Plots of 1,000 lines with up to 998 slack, which took under 2 s each.

### For the owner to decide
Each of these was seen. They follow the written rules or need an unreal plot, but could hurt someone.

1. **A range from center needs the words twice.** On a 40' pipe of 1-1/2 sch40 steel with lines at
   4', 20' and 36', `spread: 100 lb from 5' to 15' right of center` hangs from 5' to 35'. A reader
   would take it as 25' to 35'. The right line is then given as 46.08 lb, and not 84.61 lb. The ticket
   asks for this, and the report's Spread row shows the marks. Should a mixed pair get a warning?
2. **A pipe on two close lines can be near tipping with no warning.** A bare 24' pipe of that section,
   with lines at 11' and 13', gets no warning and exits with 0. Adding 6 lb at 24' tips it. The rule
   only measures against the distance between the lines. Should it count the overhang too?
3. **A plot that's cut short can still be read.** On the pipe in 1, a last line of
   `fixture: 100 lb at 7'-6" right of center` that's cut after the `"` hangs at 7'-6". The right line
   is then given as 24.05 lb, and not 66.60 lb. The report doesn't list fixtures, so only the picture
   shows it. Should the report list them?
4. **A refused plot leaves the last picture in place,** as NOTES.md says. Someone who misses the
   refusal sees a safe picture of an earlier plot.
5. **`-o` replaces any file but the plot itself.** `-o x?.txt`, where that's two plots, saves the
   picture over the first. `-o out > out` loses the report, and still exits with 0.
6. **Stress is only found at whole sixteenths.** A 1/16" pipe of `0.25 x 0.05 aluminum`, with a
   5000 lb line at each end and 5000 lb spread over it, gives 0 psi and exits with 0. Its middle is at
   29,256 psi, which is past yield. The miss shrinks with the square of the span, and is nothing on a
   real batten. README.md didn't name this gap.
7. **Rounding a weight up can lower a tension.** On a 40' pipe of 2 sch80 steel with lines at 15' and
   25', `spread: 10.01 lb from 25' to 40'` gives the left line 93.03 lb. With just 10.01 lb it would be
   93.0325 lb. So "never understated" holds for the printed weights per foot, and not the written total.

The odd length in NOTES.md's open question is refused as it says, which can't mislead. The pipe and
metal figures still haven't been checked against a handbook, since there's none here.
