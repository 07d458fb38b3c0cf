# Batten Bending Picture

Works out what each lift line of a flown pipe carries, and where the pipe is most stressed. It solves
the pipe as a continuous beam, dropping any line that would go slack. It prints each line's tension
against its rating, and saves a picture of the bent pipe.

    stet build
    tmp/main examples/first-electric.txt -o tmp/batten.ppm

```
Pipe         42'-0" of 1.900 x 0.145 in steel, 2.721 lb/ft
Total load   489.79 lb, from the pipe and 11 fixtures

Line  Name          Position    Tension     Rating  Used
   1  Short         2'-0"      74.52 lb  250.00 lb   30%
   2  Short center  12'-6"    133.32 lb  250.00 lb   54%
   3  Center        22'-0"     74.79 lb  250.00 lb   30%
   4  Long center   31'-3"      0.00 lb  250.00 lb    0%  SLACK: the pipe rises 0.30 in
   5  Long          38'-6"    207.17 lb  250.00 lb   83%

Tensions     489.80 lb in all (rounded up, so at most 0.05 lb over the load)
Peak stress  12,183 psi at 38'-6"; yield is 30,000 psi
Lowest point 0.89 in below level, near 42'-0"
```

In the picture, the pipe goes from blue at no stress, through green at a quarter of yield, to pale
yellow at yield. Any part past yield is red. A line is wider the more it carries, and goes from green
to orange as it nears its rating. An overloaded line is red, and a slack one is gray and wavy. Each
line's name is beside its number. Spread loads are bands above the pipe, stacked where they overlap,
and labeled with their weight where there's room. The heading counts any overloaded lines and warnings.

Fixtures hang below the pipe. **Two are too close to draw apart if they're less than an inch apart for
each ten feet of pipe,** which is 6" on a 60' pipe. Starting with the heaviest, each position is drawn
unless it's that close to one that's drawn already. Every fixture then counts toward the label of the
nearest one that's drawn. The report still uses each true position. A label's middle is nearer to its
own fixture than to any other, and where there's no room for that, the label is left out.

`-o` replaces whatever other file it names, without asking. Only the plot that's being read is safe.

The exit code is 0 if all is within limits, 1 if a line is overloaded or the pipe is past yield, 2 if
the plot or the command is refused, and 3 if the output couldn't be written.

The answer is for a still load, on lines that don't stretch and are trimmed level. It adds no safety
factor, and doesn't replace a qualified rigger's judgment. Yield is taken as 30,000 psi for steel
and 25,000 psi for aluminum. A softer grade yields sooner than the report says.

## Warnings

The report ends with a row for each of these that applies. They change no figure and no exit code, so
read the report even when the code is 0.

```
Warning      Lines 2 and 3 are only 0'-6" apart, so trim decides how they share 239.71 lb
Warning      The pipe is close to tipping: its load is centered near line 2
Warning      The pipe is close to tipping: 25 lb more at its left end would tip it
Warning      The pipe sags more than a hundredth of its length
```

- **Close lines.** Two neighboring lines are less than 4'-0" apart. The pipe hardly bends between
  them, so a little trim can put their whole load on either, even one that's called slack. The weight
  is the sum of their printed tensions. A pair that are both slack gets no warning. Nor does a pipe
  with only two lines, since trim can't change their shares.
- **Close to tipping.** The load, pipe included, is centered nearer to an outermost line than a tenth
  of the distance between the two outermost lines. A small change in the load could tip the pipe.
- **25 lb from tipping.** One more fixture of 25 lb, at the very end, would get the pipe refused for
  tipping. Each end gets its own warning, left first, unless the one above names that end's line.
- **Deep sag.** The report's lowest point, before rounding, is further below level than a hundredth
  of the pipe's length. The figures assume a small bend, and are less reliable the deeper it is.

Trim still matters where there's no warning. The example has none, and yet half an inch of trim moves
a tension by up to 23 lb.

## Writing a plot

```
# A comment has a line to itself.
length: 20'-0"
section: 1-1/2 sch40 steel
line Stage right: 500 lb at 2'-0"
line: 500 lb at 18'-0"
fixture Moving wash: 62.5 lb at 7'-4 1/2"
row Ellipsoidals: 6 x 18 lb from 3'-0" every 1'-6"
spread Border: 30 lb from 1'-0" to 19'-0"
spread: 0.275 lb/ft from 0'-0" to 15'-0"
```

- A `line` gives its rating, and a `fixture` its weight. Names are optional, and can't have a colon.
- A name can't have the word `lb` or `lb/ft` just before the word `at` or `from`, since that's how two
  statements look when they've run together. `45 lb sandbag` is fine. **Only those exact words are
  caught.** `150lb at`, `150 lbs at` and `150 LB AT` pass as part of a name, so a statement that's
  written that way, and has lost both its colon and its line break, is left out with no refusal.
- A `row` is from 1 to 1,000 like fixtures. The first is at the mark, and the rest run to the right,
  a step apart. It's just the same as writing them one to a line.
- A `spread` hangs evenly between two different marks, in either order, and can overlap anything. Give
  its total, or from 0.001 to 1,000 lb/ft. A total is turned into pounds per foot, rounded up to a
  thousandth, and every figure is worked out from that.
- Positions run from the pipe's left end, as `12'`, `12'-6"`, `12' 6 1/2"` or `150 1/2"`. They can
  also be [given from center](#positions-from-center).
- A section is `1`, `1-1/4`, `1-1/2` or `2`, then `sch40` or `sch80`, then `steel` or `aluminum`. For
  another tube, give its outside diameter and wall in inches, as in `2 x 0.125 aluminum`.

The report gives each spread load a row, with its weight rounded up:

```
Pipe         20'-0" of 1.900 x 0.145 in steel, 2.721 lb/ft
Spread       Border: 1.667 lb/ft from 1'-0" to 19'-0", 30.01 lb
Spread       0.275 lb/ft from 0'-0" to 15'-0", 4.13 lb
Total load   259.06 lb, from the pipe, 2 spread loads and 7 fixtures
```

## Positions from center

```
length: 48'-0"
section: 1-1/2 sch40 steel
line Short: 500 lb at 20'-0" left of center
line Short center: 500 lb at 10'-0" left of center
line Center: 500 lb at center
line Long center: 500 lb at 10'-0" right of center
line Long: 500 lb at 44'-0"
fixture Mover: 78 lb at 7'-6" right of center
fixture Mirror ball: 35 lb at center
row Pars: 7 x 9 lb from 18'-0" left of center every 6'-0"
spread Cable: 0.9 lb/ft from 24'-0" left of center to 16'-0" right of center
```

Center is the middle of the pipe. **Left is the picture's left,** toward the end that plain marks are
measured from. It doesn't mean stage left.

- These forms work for a line, a fixture, a row's first mark and a spread load's marks. A plot can mix
  them with plain marks, and its length can come anywhere.
- A spread load's marks must both be from center, or both from the left end. `from 5' to 15' right of
  center` could be read two ways, so it's refused. Bare `center` goes with any mark.
- The distance is written like any mark, but with no minus sign. Zero to either side is center.
- The pipe's length and a row's step aren't positions, and can't use these words. A row still runs to
  the right, and can cross center.
- The report, the picture and its ruler measure from the left end, so line Short is printed at 4'-0".
- If the length is an odd number of sixteenths, center falls between two of them. A position from
  center is then refused, since it would have to be rounded.

## What's proved, and what's tested

The proofs start from the numbers that were read from the plot, and stop at the figures that go to the
report and the picture. Reading the plot's words, printing the report and drawing the picture are only
tested, and so is the stress. The proofs cover every run that ends without a crash.

Proved about the plot:
- A mark's feet, inches and fraction convert to sixteenths exactly, or it's refused.
- A distance left or right of center lands exactly that far from the middle of the pipe, on that side.
  It's refused if center falls between two sixteenths.
- Every fixture, line and spread load in an accepted plot is wholly on the pipe. When one is refused
  for being beyond an end, it really is, and the line number is its own.
- A row becomes as many fixtures as it says, each of the row's weight and in its right place.
- A spread load keeps its two marks and its weight. Turning a total into pounds per foot loses
  nothing, and adds less than 0.001 lb/ft. The weight that's shown is rounded up to 0.01 lb.

Proved about the answer:
- A pipe is refused for tipping just when its load is centered at or beyond an outermost line, and the
  side is right. The solver answers every other plot.
- Each tension is the true one, rounded up to 0.01 lb, so none is negative or below the true one.
- A line counts as overloaded just when its true tension is above its rating. It counts as slack just
  when its true tension is 0, and the pipe then hangs at or above it.
- The total load is the pipe, the fixtures and the spread loads, rounded up once to 0.01 lb. The
  tensions add up to at least that, and to at most 0.01 lb more for each line.
- A spread load is carried whole, centered between its marks.
- Splitting a load given per foot into two that meet changes no tension, no refusal for tipping, and
  no warning for close lines or tipping.
- The warning for close lines and both kinds for tipping are found just when their rules apply, for
  the right lines and ends.
- With no tipping warning, one more fixture of up to 25 lb can't tip the pipe, wherever it hangs. And
  neither outermost line's true tension is over nine tenths of the load.
- The weight for a drawn fixture's label is that of all the fixtures that are nearest to it, and each
  fixture is counted just once. Drawn fixtures are at least an inch apart for each ten feet of pipe.
  Each is where a fixture really hangs, and every fixture is less than that distance from one.

Proved about a run:
- It exits with 0 just when the picture and the report were written, no line is overloaded, and the
  stress that was found isn't past yield. A warning never changes that.
- A refused plot gets no picture or report.
- A run that gives no answer exits with 2 if the plot couldn't be read, was refused, or is the file
  named for the picture. It exits with 3 if the output couldn't be written.
- The picture is only saved after a check that its file isn't the plot's.

The "true" tensions are those that balance the pipe, with it level at each line that pulls, and at or
above each that doesn't. It's proved that only one set of tensions can do that. They come from
ordinary beam theory for small bends, with rigid, level lines, as [src/statics.stet](src/statics.stet)
states it. That file is the one to read to judge the proofs. They use the printed weights per foot,
which are rounded up, and extra weight in one place can slightly lighten a line in another.

No proof can show that a real pipe follows the theory. A real line can carry far more than its figure
if it's trimmed short, even one that's called slack.

Checked on every run, with a crash in place of an answer if it fails:
- The solver's divisions leave no remainder, its denominator is positive, and no number overflows.
- Each label's box is inside the picture. For a band's label, that's before it's bent to follow the
  pipe.

Only tested:
- That the solver doesn't crash, and that its search for slack lines ends. A plot with 1,000 lines
  takes a few seconds.
- The stress, whether it's past yield, the sag, and how far the pipe rises at a slack line. These are
  compared with textbook formulas, and with a separate model that tries every set of lines. Stress is
  only found at whole sixteenths, which can miss the peak on a span of a few inches or less.
- The warning for sag, and the warnings' order and wording. The lowest point is the lowest of some
  2,000 places along the pipe, so a sag that only passes the limit between two of them is missed.
- The printed report, which is compared with that model's on 1,400 plots, of standard and custom
  sections in both metals, with positions at any sixteenth. Half of them have spread loads.
- That splitting a spread load changes no stress and no sag warning.
- That a row gives the same report and picture as its fixtures.
- That a position from center gives the same report and picture as its mark from the left end, and
  counts as the same place.
- Reading the plot's text: that nothing in it is missed or misread, that its lines are counted right,
  and that a good plot isn't refused.
- The wording of refusals.
- That the heaviest positions are the ones that are drawn, whatever their order in the plot.
- The picture, including that no label overlaps a fixture, the pipe or another label, and that a
  fixture's label is nearest to that fixture.
- The exit codes for a wrong command line, which is 2, and for a closed output pipe, which is 141.
- The pipe tables and each metal's weight, stiffness and yield. The tests keep these from changing
  unnoticed, but their figures haven't been checked against a printed handbook.
