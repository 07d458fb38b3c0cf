# Batten Bending Picture

This command is for stage riggers who hang lights and scenery on a flown pipe. Before the pipe goes
up, it tells you what each lift line will carry, and where the pipe is most stressed. You describe
the pipe in a text file, called the plot. The command prints each line's tension against its rating,
and saves a picture of the bent pipe.

## Running it

In this folder, build the program once, and then give it a plot and a name for the picture:

    stet build
    tmp/main examples/first-electric.txt -o tmp/batten.ppm

```
Pipe         42'-0" of 1.900 x 0.145 in steel, 2.721 lb/ft
Total load   489.79 lb, from the pipe and 11 fixtures

Line  Name          Position    Tension     Rating  Used
   1  Short         2'-0"      74.52 lb  250.00 lb   30%
   2  Short center  12'-6"    133.32 lb  250.00 lb   54%
   3  Center        22'-0"     74.79 lb  250.00 lb   30%
   4  Long center   31'-3"      0.00 lb  250.00 lb    0%  SLACK: the pipe rises 0.30 in
   5  Long          38'-6"    207.17 lb  250.00 lb   83%

Tensions     489.80 lb in all (rounded up, so at most 0.05 lb over the load)
Peak stress  12,183 psi at 38'-6"; yield is 30,000 psi
Lowest point 0.89 in below level, near 42'-0"
```

The report numbers the lines from left to right, whatever their order in the plot. A line that would
have to push up is marked SLACK, and the others share its load. A line that's over its rating is
marked OVERLOADED. A pipe that would tip, or a plot with a mistake in it, is refused with a reason.

The exit code is 0 if all is within limits, 1 if a line is overloaded or the pipe is past yield, 2 if
the plot or the command is refused, and 3 if the output couldn't be written.

`-o` replaces whatever other file it names, without asking. Only the plot that's being read is safe.
A refused plot saves no picture, so any earlier one is still there.

## Before you trust the figures

- **The answer adds no safety factor,** and doesn't replace a qualified rigger's judgment. It's for a
  still load, on lines that don't stretch and are trimmed level.
- **Trim matters, even where there's no warning.** The example has none, and yet half an inch of trim
  moves a tension by up to 23 lb. A real line can carry far more than its figure if it's trimmed
  short, even one that's called slack.
- **Yield is taken as 30,000 psi for steel and 25,000 psi for aluminum,** which is the weaker of each
  metal's usual grades. A softer grade yields sooner than the report says.
- **The pipe tables haven't been checked against a printed handbook,** and nor have each metal's
  weight, stiffness and yield. The tests only keep those figures from changing unnoticed.
- **Read the report's [warnings](#warnings),** even when the exit code is 0.

## Writing a plot

A plot has one statement on each line, in any order.

```
# A comment has a line to itself.
length: 20'-0"
section: 1-1/2 sch40 steel
line Stage right: 500 lb at 2'-0"
line: 500 lb at 18'-0"
fixture Moving wash: 62.5 lb at 7'-4 1/2"
row Ellipsoidals: 6 x 18 lb from 3'-0" every 1'-6"
spread Border: 30 lb from 1'-0" to 19'-0"
spread: 0.275 lb/ft from 0'-0" to 15'-0"
```

- A plot needs one `length`, one `section`, and at least two lift lines, each at its own position.
- A `line` gives its rating, and a `fixture` its weight. Names are optional, and can't have a colon.
- A name can't have the word `lb` or `lb/ft` just before the word `at` or `from`, since that's how two
  statements look when they've run together. `45 lb sandbag` is fine. **Only those exact words are
  caught.** `150lb at`, `150 lbs at` and `150 LB AT` pass as part of a name, so a statement that's
  written that way, and has lost both its colon and its line break, is left out with no refusal.
- A `row` is from 1 to 1,000 like fixtures. The first is at the mark, and the rest run to the right,
  a step apart. It's just the same as writing them one to a line.
- A `spread` hangs evenly between two different marks, in either order, and can overlap anything. Give
  its total, or from 0.001 to 1,000 lb/ft. A total is turned into pounds per foot, rounded up to a
  thousandth, and every figure is worked out from that.
- Positions run from the pipe's left end, as `12'`, `12'-6"`, `12' 6 1/2"` or `150 1/2"`. They can
  also be [given from center](#positions-from-center).
- A section is `1`, `1-1/4`, `1-1/2` or `2`, then `sch40` or `sch80`, then `steel` or `aluminum`. For
  another tube, give its outside diameter and wall in inches, as in `2 x 0.125 aluminum`.

The report gives each spread load a row, with its weight rounded up:

```
Pipe         20'-0" of 1.900 x 0.145 in steel, 2.721 lb/ft
Spread       Border: 1.667 lb/ft from 1'-0" to 19'-0", 30.01 lb
Spread       0.275 lb/ft from 0'-0" to 15'-0", 4.13 lb
Total load   259.06 lb, from the pipe, 2 spread loads and 7 fixtures
```

## Positions from center

```
length: 48'-0"
section: 1-1/2 sch40 steel
line Short: 500 lb at 20'-0" left of center
line Short center: 500 lb at 10'-0" left of center
line Center: 500 lb at center
line Long center: 500 lb at 10'-0" right of center
line Long: 500 lb at 44'-0"
fixture Mover: 78 lb at 7'-6" right of center
fixture Mirror ball: 35 lb at center
row Pars: 7 x 9 lb from 18'-0" left of center every 6'-0"
spread Cable: 0.9 lb/ft from 24'-0" left of center to 16'-0" right of center
```

Center is the middle of the pipe. **Left is the picture's left,** toward the end that plain marks are
measured from. It doesn't mean stage left.

- These forms work for a line, a fixture, a row's first mark and a spread load's marks. A plot can mix
  them with plain marks, and its length can come anywhere.
- A spread load's marks must both be from center, or both from the left end. `from 5' to 15' right of
  center` could be read two ways, so it's refused. Bare `center` goes with any mark.
- The distance is written like any mark, but with no minus sign. Zero to either side is center.
- The pipe's length and a row's step aren't positions, and can't use these words. A row still runs to
  the right, and can cross center.
- The report, the picture and its ruler measure from the left end, so line Short is printed at 4'-0".
- If the length is an odd number of sixteenths, center falls between two of them. A position from
  center is then refused, since it would have to be rounded.

## Warnings

The report ends with a row for each of these that applies. They change no figure and no exit code.

```
Warning      Lines 2 and 3 are only 0'-6" apart, so trim decides how they share 239.71 lb
Warning      The pipe is close to tipping: its load is centered near line 2
Warning      The pipe is close to tipping: 25 lb more at its left end would tip it
Warning      The pipe sags more than a hundredth of its length
```

- **Two lines are close.** They are neighbors, and less than 4'-0" apart. The pipe hardly bends
  between them, so a little trim can put their whole load on either, even one that's called slack.
  The weight is the sum of their printed tensions. A pair that are both slack gets no warning. Nor
  does a pipe with only two lines, since trim can't change their shares.
- **The load is centered near a line.** The load, pipe included, is centered nearer to an outermost
  line than a tenth of the distance between the two outermost lines. A small change in the load
  could tip the pipe.
- **25 lb would tip the pipe.** One more fixture of 25 lb, at the very end, would get the pipe
  refused for tipping. Each end gets its own warning, left first, unless the one above names that
  end's line.
- **The pipe sags deeply.** The report's lowest point, before rounding, is further below level than
  a hundredth of the pipe's length. The figures assume a small bend, and are less reliable the
  deeper it is.

## The picture

The picture is a PPM file. The pipe goes from blue at no stress, through green at a quarter of yield,
to pale yellow at yield. Any part past yield is red. A line is wider the more it carries, and goes from
green to orange as it nears its rating. An overloaded line is red, and a slack one is gray and wavy.
Each line's name is beside its number. Spread loads are bands above the pipe, stacked where they
overlap, and labeled with their weight where there's room. The heading counts any overloaded lines and
warnings.

Fixtures hang below the pipe. **Two are too close to draw apart if they're less than an inch apart for
each ten feet of pipe,** which is 6" on a 60' pipe. Starting with the heaviest, each position is drawn
unless it's that close to one that's drawn already. Every fixture then counts toward the label of the
nearest one that's drawn. The report still counts each fixture, at its true position. A label's middle
is nearer to its own fixture than to any other, and where there's no room for that, it's left out.

## What's proved

A proof holds for every plot, where a test only tries some. These proofs start from the numbers that
were read from the plot, stop at the figures that go to the report and the picture, and cover every
run that ends without a crash.

- **Positions are exact.** A mark's feet, inches and fraction convert to whole sixteenths, and a
  distance from center lands on the right one, or else it's refused. A row becomes as many fixtures
  as it says, each in its place and of the row's weight.
- **Everything in an accepted plot is wholly on the pipe.** When the check of the pipe's ends
  refuses something, it really is beyond an end, and the line number is its own.
- **Each tension is the true one, rounded up to 0.01 lb,** so none is negative. A line is overloaded
  just when its true tension is above its rating. It's slack just when that tension is 0, and the
  pipe then hangs at or above it.
- **The tensions add up.** The total load is rounded up once to 0.01 lb. The tensions come to at
  least that, and to at most 0.01 lb more for each line.
- **A spread load is carried whole, centered between its marks.** Turning its total into pounds per
  foot adds less than 0.001 lb/ft, and the weight that's shown is rounded up to 0.01 lb. Splitting a
  load given per foot into two that meet changes no tension, no refusal for tipping, and no warning
  for close lines or tipping.
- **A pipe is refused for tipping just when its load is centered at or beyond an outermost line,**
  and the side is right. With no tipping warning, one more fixture of up to 25 lb can't tip it, and
  neither outermost line's true tension is over nine tenths of the load.
- **The warnings for close lines and for tipping are found just when their rules apply,** for the
  right lines and ends.
- **Each fixture counts toward just one drawn fixture, the nearest,** which is too close to it to
  draw apart. Drawn fixtures are never that close to each other, and each is where a fixture really
  hangs.
- **A run exits with 0 just when all is well:** the picture and the report were written, no line is
  overloaded, and the stress that was found isn't past yield. It exits with 2 if the plot couldn't
  be read, was refused, or is the file named for the picture, and with 3 if the output couldn't be
  written.
- **A refused plot gets no picture or report,** and the picture is only saved after a check that its
  file isn't the plot's.

The "true" tensions are those that balance the pipe, with it level at each line that pulls, and at or
above each that doesn't. It's proved that only one set of tensions can do that. They come from
ordinary beam theory for small bends, with rigid, level lines. To judge the proofs, read how
[src/statics.stet](src/statics.stet) states it. They use the printed weights per foot, which are
rounded up, and extra weight in one place can slightly lighten a line in another. No proof can show
that a real pipe follows the theory.

## What's only tested

- **Reading the plot's words is only tested.** That includes counting its lines, accepting every
  good plot, and wording a refusal. So is getting the same report and picture from a row as from its
  fixtures, and from a position from center as from its plain mark.
- **The stress, the sag and a slack line's rise are only tested,** against textbook formulas and a
  separate model that tries every set of lines. So are the verdict on yield, the warning for sag,
  and the rule that splitting a spread load changes none of these. Stress is only found at whole
  sixteenths, which can miss the peak on a span of a few inches or less. The lowest point is the
  lowest of some 2,000 places, so a sag that only passes the limit between two is missed.
- **Printing the report is only tested,** by comparing it with that model's on 1,400 plots. That
  includes the order and the wording of the warnings.
- **Drawing the picture is only tested.** That includes choosing the heaviest positions to draw, and
  keeping each label clear of the rest and nearest to its own fixture.
- **It's only tested that the solver finishes without a crash.** A plot with 1,000 lines takes a few
  seconds.
- **Two exit codes are only tested:** 2 for a wrong command line, and 141 for a closed output pipe.

A few rules are checked on every run, which crashes rather than give a wrong answer. The solver's
divisions must leave no remainder, its denominator must be positive, and no number may overflow. Each
label must be inside the picture, though a band's is checked before it's bent to follow the pipe.

To run the proofs and the tests, use `stet prove` and `stet test --scripts`. Each subject's tests are
beside its code in src/, as src/rows.tests is beside src/rows.stet.
