// These tests run the real main on a simulated machine.
import server/scenarios {
  CommandResult, main_host, read_file, read_file_bytes, run_command, start_command, write_file,
}
import ./samples { crowded, forty_feet, lines_from_center, three_lines }

// Runs a test's commands on a machine that has this text in its file "plot".
fn with_plot(plot: Str, commands: fn()) {
  scenarios.run(main, autostart: false, files: [("plot", "{plot}")], commands)
}

fn refusal(message: Str) -> CommandResult {
  CommandResult { exit_code: 2, stderr: "batten: {message}\n" }
}

fn expect_report(plot: Str, report: Str, exit_code: u8 = 0) {
  with_plot(plot, () => {
    expect run_command("plot -o out.ppm") == CommandResult { exit_code, stdout: report }
    expect is_picture("out.ppm")
  })
}

fn expect_refusal(plot: Str, message: Str) {
  with_plot(plot, () => {
    expect run_command("plot -o out.ppm") == refusal(message)
    expect read_file_bytes("out.ppm") is none
  })
}

// The two plots have to give the same picture, and the same report, which has `in_report` in it.
fn expect_same_answer(plot: Str, other: Str, in_report: Str) {
  with_plot(plot, () => {
    write_file("other", other)
    result = run_command("plot -o out.ppm")
    expect result.exit_code == 0 and result.stdout.contains(in_report)
    expect run_command("other -o other.ppm") == result
    expect read_file_bytes("out.ppm") is some(file) and read_file_bytes("other.ppm") == file
  })
}

fn is_picture(name: Str) -> Bool {
  read_file_bytes(name) is some(file) and file.starts_with("P6\n")
}

test "a pipe that's within its limits" with scenarios {
  report = """
    Pipe         20'-0" of 1.900 x 0.145 in steel, 2.721 lb/ft
    Total load   54.42 lb, from the pipe and 0 fixtures

    Line  Name    Position   Tension     Rating  Used
       1  left    0'-0"     10.21 lb  500.00 lb    3%
       2  center  10'-0"    34.02 lb  200.00 lb   18%
       3          20'-0"    10.21 lb  500.00 lb    3%

    Tensions     54.44 lb in all (rounded up, so at most 0.03 lb over the load)
    Peak stress  1,252 psi at 10'-0"; yield is 30,000 psi
    Lowest point 0.03 in below level, near 15'-9"

    """
  expect_report(three_lines, report)
}

const first_electric: Str = embed "../examples/first-electric.txt"

// This is a real plot, with comments, names and fractions, for `stet test --thorough` to damage.
test "the example gives the report that's in README.md" with scenarios {
  report = """
    Pipe         42'-0" of 1.900 x 0.145 in steel, 2.721 lb/ft
    Total load   489.79 lb, from the pipe and 11 fixtures

    Line  Name          Position    Tension     Rating  Used
       1  Short         2'-0"      74.52 lb  250.00 lb   30%
       2  Short center  12'-6"    133.32 lb  250.00 lb   54%
       3  Center        22'-0"     74.79 lb  250.00 lb   30%
       4  Long center   31'-3"      0.00 lb  250.00 lb    0%  SLACK: the pipe rises 0.30 in
       5  Long          38'-6"    207.17 lb  250.00 lb   83%

    Tensions     489.80 lb in all (rounded up, so at most 0.05 lb over the load)
    Peak stress  12,183 psi at 38'-6"; yield is 30,000 psi
    Lowest point 0.89 in below level, near 42'-0"

    """
  expect_report(first_electric, report)
}

test "a slack line and an overloaded one are both flagged" with scenarios {
  with_plot(three_lines + "fixture: 300 lb at 5'", () => {
    result = run_command("plot -o out.ppm")
    expect result.exit_code == 1
    expect is_picture("out.ppm")
    expect result.stdout.lines()[4..7] == [
      `   1  left    0'-0"     150.00 lb  500.00 lb   30%`,
      `   2  center  10'-0"    204.42 lb  200.00 lb  103%  OVERLOADED by 4.42 lb`,
      `   3          20'-0"      0.00 lb  500.00 lb    0%  SLACK: the pipe rises 2.30 in`,
    ]
  })
}

test "a slack line alone isn't a failure" with scenarios {
  with_plot(three_lines + "fixture: 200 lb at 5'", () => {
    result = run_command("plot -o out.ppm")
    expect result.exit_code == 0 and result.stdout.contains("SLACK")
  })
}

test "a pipe past yield is flagged, though its lines hold" with scenarios {
  with_plot(three_lines + "fixture: 440 lb at 3'", () => {
    result = run_command("plot -o out.ppm")
    expect result.exit_code == 1 and not result.stdout.contains("OVERLOADED")
    expect result.stdout.contains(`33,541 psi at 3'-0"; PAST YIELD (30,000 psi)`)
  })
}

// A solid 2 inch bar has a section modulus of pi / 4, and on a 10 foot span the moment in
// inch-pounds is 30 times the weight in the middle plus 15 times its own, which is 106.9 or 36.9
// lb.
test "a hundredth of a pound takes a pipe past its own material's yield" with scenarios {
  (material, pounds, exit_code, verdict) = each(
    ("steel", "731.94", 0, `30,000 psi at 5'-0"; yield is 30,000 psi`),
    ("steel", "731.95", 1, `30,001 psi at 5'-0"; PAST YIELD (30,000 psi)`),
    ("aluminum", "636.04", 0, `25,000 psi at 5'-0"; yield is 25,000 psi`),
    ("aluminum", "636.05", 1, `25,001 psi at 5'-0"; PAST YIELD (25,000 psi)`),
  )

  plot = """
    length: 10'
    section: 2 x 1 {material}
    line: 500 lb at 0'
    line: 500 lb at 10'
    fixture: {pounds} lb at 5'
    """
  with_plot(plot, () => {
    result = run_command("plot -o out.ppm")
    expect result.exit_code == exit_code and result.stdout.contains("Peak stress  {verdict}")
  })
}

test "a fixture that's a sixteenth off the pipe is refused with its line number" with scenarios {
  expect_refusal(
    three_lines + `fixture: 20 lb at 20'-0 1/16"`,
    `line 6: the fixture at 20'-0 1/16" is beyond the right end of the 20'-0" pipe`,
  )
}

test "a pipe that would tip is refused, with the side that drops" with scenarios {
  (first, last, side) = each(("1'", "9'", "right"), ("11'", "19'", "left"))
  expect_refusal(
    "length: 20'\nsection: 2 sch40 steel\nline: 9 lb at {first}\nline: 9 lb at {last}",
    "the pipe would tip: its load is centered at or beyond the {side}most lift line",
  )
}

test "an empty plot is refused" with scenarios {
  expect_refusal("", "the pipe's length is missing")
}

test "a plot's file that's missing is refused" with scenarios {
  with_plot(three_lines, () => {
    expect run_command("missing -o out.ppm") == refusal(`"missing": no such file or folder`)
    expect read_file_bytes("out.ppm") is none
  })
}

test "a refused plot leaves an earlier picture as it was" with scenarios {
  // The first is off the pipe, the second can't be read, and the third would tip.
  refused_plot = each(
    "{three_lines}fixture: 5 lb at 21'",
    "{three_lines}fixture: 5 lb",
    three_lines.replace("length: 20'", "length: 40'"),
  )

  with_plot(refused_plot, () => {
    write_file("out.ppm", "an earlier picture")
    result = run_command("plot -o out.ppm")
    expect result.exit_code == 2 and result.stdout == ""
    expect read_file("out.ppm") == "an earlier picture"
  })
}

test "a reader that goes away ends the tool with 141" with scenarios {
  with_plot(three_lines, () => {
    process = start_command("plot -o out.ppm")
    process.close_output()
    expect process.wait_for_exit(1m) == 141
  })
}

test "the picture never overwrites the plot" with scenarios {
  with_plot(three_lines, () => {
    expect run_command("plot -o ./plot") == refusal("the picture would overwrite the plot")
    expect read_file("plot") == three_lines

    write_file("other", three_lines)
    expect run_command("plot other").exit_code == 2 and read_file("other") == three_lines
  })
}

test "the picture replaces any other file that it's told to" with scenarios {
  with_plot(three_lines, () => {
    write_file("other", three_lines)
    expect run_command("plot -o other").exit_code == 0
    expect is_picture("other")
  })
}

test "a picture that can't be saved is reported" with scenarios {
  with_plot(three_lines, () => {
    expect run_command("plot -o nowhere/out.ppm") == CommandResult {
      exit_code: 3,
      stderr: "batten: the picture wasn't saved: \"nowhere/out.ppm\": no such file or folder\n",
    }

    expect read_file_bytes("nowhere/out.ppm") is none
  })
}

test "a picture in a folder that can't be entered is lost output, and not a refusal"
    with scenarios {
  with_plot(three_lines, () => {
    write_file("locked/out.ppm", "an earlier picture")
    main_host().edit_disk(disk => { disk.denied = ["locked", "locked/out.ppm"] })
    expect run_command("plot -o locked/out.ppm") == CommandResult {
      exit_code: 3,
      stderr: "batten: the picture wasn't saved: \"locked/out.ppm\": access is denied\n",
    }
  })
}

test "so is one whose name is too long" with scenarios {
  with_plot(three_lines, () => {
    result = run_command("plot -o {"x".repeat(300)}")
    expect result.exit_code == 3 and result.stderr.starts_with("batten: the picture wasn't saved")
  })
}

test "the report counts each of the fixtures at one position" with scenarios {
  plot = """
    length: 20'-0"
    section: 1-1/2 sch40 steel
    line: 500 lb at 2'-0"
    line: 500 lb at 18'-0"
    fixture: 20 lb at 10'-0"
    fixture: 20 lb at 10'-0"
    fixture: 20 lb at 10'-0"
    fixture: 30 lb at 5'-0"
    """
  report = """
    Pipe         20'-0" of 1.900 x 0.145 in steel, 2.721 lb/ft
    Total load   144.42 lb, from the pipe and 4 fixtures

    Line  Name  Position   Tension     Rating  Used
       1        2'-0"     81.59 lb  500.00 lb   17%
       2        18'-0"    62.84 lb  500.00 lb   13%

    Tensions     144.43 lb in all (rounded up, so at most 0.02 lb over the load)
    Peak stress  13,488 psi at 10'-0"; yield is 30,000 psi
    Lowest point 1.66 in below level, near 9'-10"

    """
  expect_report(plot, report)
}

test "a slack line beside a loaded one gets a warning, and still exits with 0" with scenarios {
  plot = """
    length: 22'-0"
    section: 1-1/2 sch40 steel
    line: 500 lb at 2'-0"
    line: 500 lb at 12'-0"
    line: 150 lb at 12'-6"
    line: 500 lb at 20'-0"
    fixture: 200 lb at 9'-0"
    fixture: 40 lb at 16'-0"
    """
  report = """
    Pipe         22'-0" of 1.900 x 0.145 in steel, 2.721 lb/ft
    Total load   299.87 lb, from the pipe and 2 fixtures

    Line  Name  Position    Tension     Rating  Used
       1        2'-0"      54.51 lb  500.00 lb   11%
       2        12'-0"    239.71 lb  500.00 lb   48%
       3        12'-6"      0.00 lb  150.00 lb    0%  SLACK: the pipe rises 0.04 in
       4        20'-0"      5.66 lb  500.00 lb    2%

    Tensions     299.88 lb in all (rounded up, so at most 0.04 lb over the load)
    Peak stress  9,982 psi at 9'-0"; yield is 30,000 psi
    Lowest point 0.40 in below level, near 7'-3"
    Warning      Lines 2 and 3 are only 0'-6" apart, so trim decides how they share 239.71 lb

    """
  expect_report(plot, report)
}

test "a warning numbers the lines from the left, and adds up their printed tensions"
    with scenarios {
  plot = """
    length: 30'-0"
    section: 1-1/2 sch40 steel
    line: 250 lb at 28'-0"
    line: 100 lb at 16'-0"
    line: 250 lb at 2'-0"
    line: 250 lb at 19'-11 15/16"
    line: 250 lb at 12'-0"
    fixture: 60 lb at 7'-0"
    fixture: 150 lb at 17'-0"
    fixture: 60 lb at 24'-0"
    """
  report = """
    Pipe         30'-0" of 1.900 x 0.145 in steel, 2.721 lb/ft
    Total load   351.63 lb, from the pipe and 3 fixtures

    Line  Name  Position         Tension     Rating  Used
       1        2'-0"           39.23 lb  250.00 lb   16%
       2        12'-0"          83.69 lb  250.00 lb   34%
       3        16'-0"          75.25 lb  100.00 lb   76%
       4        19'-11 15/16"  118.59 lb  250.00 lb   48%
       5        28'-0"          34.89 lb  250.00 lb   14%

    Tensions     351.65 lb in all (rounded up, so at most 0.05 lb over the load)
    Peak stress  4,763 psi at 7'-0"; yield is 30,000 psi
    Lowest point 0.18 in below level, near 6'-8"
    Warning      Lines 3 and 4 are only 3'-11 15/16" apart, so trim decides how they share 193.84 lb

    """
  expect_report(plot, report)
}

test "a load that's centered just a tenth of the way in isn't said to be near a line"
    with scenarios {
  plot = """
    length: 10'-0"
    section: 1-1/2 sch40 steel
    line: 250 lb at 4'-9"
    line: 250 lb at 7'-3"
    """
  report = """
    Pipe         10'-0" of 1.900 x 0.145 in steel, 2.721 lb/ft
    Total load   27.21 lb, from the pipe and 0 fixtures

    Line  Name  Position   Tension     Rating  Used
       1        4'-9"     24.49 lb  250.00 lb   10%
       2        7'-3"      2.73 lb  250.00 lb    2%

    Tensions     27.22 lb in all (rounded up, so at most 0.02 lb over the load)
    Peak stress  1,130 psi at 4'-9"; yield is 30,000 psi
    Lowest point 0.06 in below level, near 0'-0"
    Warning      The pipe is close to tipping: 25 lb more at its left end would tip it
    Warning      The pipe is close to tipping: 25 lb more at its right end would tip it

    """
  expect_report(plot, report)
}

test "a pipe that's close to tipping gets a warning, and still exits with 0" with scenarios {
  plot = """
    length: 20'-0"
    section: 1-1/2 sch40 steel
    line: 500 lb at 2'-0"
    line: 500 lb at 14'-0"
    fixture: 50 lb at 18'-0"
    """
  report = """
    Pipe         20'-0" of 1.900 x 0.145 in steel, 2.721 lb/ft
    Total load   104.42 lb, from the pipe and 1 fixture

    Line  Name  Position    Tension     Rating  Used
       1        2'-0"       1.48 lb  500.00 lb    1%
       2        14'-0"    102.95 lb  500.00 lb   21%

    Tensions     104.43 lb in all (rounded up, so at most 0.02 lb over the load)
    Peak stress  9,160 psi at 14'-0"; yield is 30,000 psi
    Lowest point 1.38 in below level, near 20'-0"
    Warning      The pipe is close to tipping: its load is centered near line 2

    """
  expect_report(plot, report)
}

test "a pipe that sags 16 feet gets a warning, and still exits with 0" with scenarios {
  plot = """
    length: 60'-0"
    section: 1 sch40 aluminum
    line: 500 lb at 0'-0"
    line: 500 lb at 60'-0"
    """
  report = """
    Pipe         60'-0" of 1.315 x 0.133 in aluminum, 0.581 lb/ft
    Total load   34.86 lb, from the pipe and 0 fixtures

    Line  Name  Position   Tension     Rating  Used
       1        0'-0"     17.43 lb  500.00 lb    4%
       2        60'-0"    17.43 lb  500.00 lb    4%

    Tensions     34.86 lb in all (rounded up, so at most 0.02 lb over the load)
    Peak stress  23,618 psi at 30'-0"; yield is 25,000 psi
    Lowest point 193.97 in below level, near 30'-0"
    Warning      The pipe sags more than a hundredth of its length

    """
  expect_report(plot, report)
}

test "a pipe that's overloaded and past yield gets its warning too" with scenarios {
  plot = """
    length: 20'-0"
    section: 1-1/2 sch40 steel
    line: 500 lb at 0'-0"
    line: 500 lb at 20'-0"
    {"fixture: 100000 lb at 10'\n".repeat(21)}
    """
  report = """
    Pipe         20'-0" of 1.900 x 0.145 in steel, 2.721 lb/ft
    Total load   2,100,054.42 lb, from the pipe and 21 fixtures

    Line  Name  Position          Tension     Rating     Used
       1        0'-0"     1,050,027.21 lb  500.00 lb  210006%  OVERLOADED by 1,049,527.21 lb
       2        20'-0"    1,050,027.21 lb  500.00 lb  210006%  OVERLOADED by 1,049,527.21 lb

    Tensions     2,100,054.42 lb in all (rounded up, so at most 0.02 lb over the load)
    Peak stress  386,265,572 psi at 10'-0"; PAST YIELD (30,000 psi), so these figures can't be trusted
    Lowest point 67298.76 in below level, near 10'-0"
    Warning      The pipe sags more than a hundredth of its length

    """
  expect_report(plot, report, exit_code: 1)
}

test "warnings come in order: close lines, then tipping, then sag" with scenarios {
  plot = """
    length: 24'-0"
    section: 1-1/2 sch40 steel
    line: 500 lb at 8'-0"
    line: 500 lb at 10'-0"
    line: 500 lb at 13'-0"
    line: 500 lb at 16'-0"
    line: 500 lb at 22'-0"
    fixture: 30 lb at 0'-0"
    """
  report = """
    Pipe         24'-0" of 1.900 x 0.145 in steel, 2.721 lb/ft
    Total load   95.31 lb, from the pipe and 1 fixture

    Line  Name  Position   Tension     Rating  Used
       1        8'-0"     93.79 lb  500.00 lb   19%
       2        10'-0"     0.00 lb  500.00 lb    0%  SLACK: the pipe rises 0.36 in
       3        13'-0"     0.00 lb  500.00 lb    0%  SLACK: the pipe rises 0.55 in
       4        16'-0"     0.00 lb  500.00 lb    0%  SLACK: the pipe rises 0.48 in
       5        22'-0"     1.52 lb  500.00 lb    1%

    Tensions     95.31 lb in all (rounded up, so at most 0.05 lb over the load)
    Peak stress  12,032 psi at 8'-0"; yield is 30,000 psi
    Lowest point 3.14 in below level, near 0'-0"
    Warning      Lines 1 and 2 are only 2'-0" apart, so trim decides how they share 93.79 lb
    Warning      The pipe is close to tipping: its load is centered near line 1
    Warning      The pipe sags more than a hundredth of its length

    """
  expect_report(plot, report)
}

test "a row can end exactly at the end of the pipe" with scenarios {
  plot = """
    length: 20'-0"
    section: 1-1/2 sch40 steel
    line: 500 lb at 2'-0"
    line: 500 lb at 18'-0"
    row Pars: 5 x 14.5 lb from 13'-11 3/4" every 18 1/16"
    """
  report = """
    Pipe         20'-0" of 1.900 x 0.145 in steel, 2.721 lb/ft
    Total load   126.92 lb, from the pipe and 5 fixtures

    Line  Name  Position   Tension     Rating  Used
       1        2'-0"     31.79 lb  500.00 lb    7%
       2        18'-0"    95.14 lb  500.00 lb   20%

    Tensions     126.93 lb in all (rounded up, so at most 0.02 lb over the load)
    Peak stress  4,493 psi at 11'-8 3/16"; yield is 30,000 psi
    Lowest point 0.62 in below level, near 10'-4"

    """
  expect_report(plot, report)
}

test "a row with one fixture too many is refused" with scenarios {
  plot = """
    length: 20'-0"
    section: 1-1/2 sch40 steel
    line: 500 lb at 2'-0"
    line: 500 lb at 18'-0"
    row Pars: 6 x 14.5 lb from 13'-11 3/4" every 18 1/16"
    """
  expect_refusal(
    plot,
    `line 5: the fixture at 21'-6 1/16" is beyond the right end of the 20'-0" pipe`,
  )
}

// The fixtures overlap and their labels collide, so their order shows in the picture.
test "a row gives the report and the picture that its fixtures would" with scenarios {
  (before, after) = (`fixture: 18 lb at 57"`, `fixture: 7 lb at 60"`)
  one_to_a_line = List.filled_by(12, i => "fixture Par: 18 lb at {48 + 4 * i}\"\n").join("")
  expect_same_answer(
    "{three_lines}{before}\nrow Par: 12 x 18 lb from 4' every 4\"\n{after}",
    "{three_lines}{before}\n{one_to_a_line}{after}",
    in_report: "14 fixtures",
  )
}

test "a drape is shared among all the lines that it passes" with scenarios {
  plot = """
    length: 56'-0"
    section: 1-1/2 sch40 steel
    line Short: 300 lb at 3'-0"
    line Short center: 300 lb at 13'-0"
    line Mid SR: 300 lb at 23'-0"
    line Mid SL: 300 lb at 33'-0"
    line Long center: 300 lb at 43'-0"
    line Long: 300 lb at 53'-0"
    spread Main drape: 300 lb from 5'-0" to 53'-0"
    """
  report = """
    Pipe         56'-0" of 1.900 x 0.145 in steel, 2.721 lb/ft
    Spread       Main drape: 6.250 lb/ft from 5'-0" to 53'-0", 300.00 lb
    Total load   452.38 lb, from the pipe, 1 spread load and 0 fixtures

    Line  Name          Position   Tension     Rating  Used
       1  Short         3'-0"     34.20 lb  300.00 lb   12%
       2  Short center  13'-0"    97.59 lb  300.00 lb   33%
       3  Mid SR        23'-0"    88.27 lb  300.00 lb   30%
       4  Mid SL        33'-0"    87.60 lb  300.00 lb   30%
       5  Long center   43'-0"    99.62 lb  300.00 lb   34%
       6  Long          53'-0"    45.12 lb  300.00 lb   16%

    Tensions     452.40 lb in all (rounded up, so at most 0.06 lb over the load)
    Peak stress  3,358 psi at 43'-0"; yield is 30,000 psi
    Lowest point 0.10 in below level, near 48'-6"

    """
  expect_report(plot, report)
}

test "rows and spread loads can overlap, and overload a line" with scenarios {
  report = """
    Pipe         56'-0" of 1.900 x 0.145 in steel, 2.721 lb/ft
    Spread       0.275 lb/ft from 0'-0" to 45'-0", 12.38 lb
    Spread       Raceway: 2.000 lb/ft from 6'-0" to 50'-0", 88.00 lb
    Total load   948.26 lb, from the pipe, 2 spread loads and 31 fixtures

    Line  Name          Position    Tension     Rating  Used
       1  Short         3'-0"      52.77 lb  215.00 lb   25%
       2  Short center  13'-0"    248.18 lb  215.00 lb  116%  OVERLOADED by 33.18 lb
       3  Mid SR        23'-0"    212.62 lb  215.00 lb   99%
       4  Mid SL        33'-0"    226.69 lb  215.00 lb  106%  OVERLOADED by 11.69 lb
       5  Long center   43'-0"    182.77 lb  215.00 lb   86%
       6  Long          53'-0"     25.24 lb  215.00 lb   12%

    Tensions     948.27 lb in all (rounded up, so at most 0.06 lb over the load)
    Peak stress  7,247 psi at 13'-0"; yield is 30,000 psi
    Lowest point 0.20 in below level, near 7'-8"

    """
  expect_report(crowded, report, exit_code: 1)
}

test "a total is rounded up per foot, and its marks can come in either order" with scenarios {
  plot = """
    length: 20'-0"
    section: 1-1/2 sch40 steel
    line: 500 lb at 2'-0"
    line: 500 lb at 18'-0"
    spread Leg: 100 lb from 14'-6 1/2" to 7'-3"
    spread Border: 1.25 lb/ft from 0'-0" to 20'-0"
    """
  report = """
    Pipe         20'-0" of 1.900 x 0.145 in steel, 2.721 lb/ft
    Spread       Leg: 13.715 lb/ft from 7'-3" to 14'-6 1/2", 100.01 lb
    Spread       Border: 1.250 lb/ft from 0'-0" to 20'-0", 25.00 lb
    Total load   179.43 lb, from the pipe, 2 spread loads and 0 fixtures

    Line  Name  Position   Tension     Rating  Used
       1        2'-0"     84.12 lb  500.00 lb   17%
       2        18'-0"    95.32 lb  500.00 lb   20%

    Tensions     179.44 lb in all (rounded up, so at most 0.02 lb over the load)
    Peak stress  15,589 psi at 10'-4 9/16"; yield is 30,000 psi
    Lowest point 2.07 in below level, near 10'-1"

    """
  expect_report(plot, report)
}

test "a spread load on an overhang slackens a line, and gets its warnings" with scenarios {
  plot = """
    length: 24'-0"
    section: 1-1/2 sch40 steel
    line: 250 lb at 2'-0"
    line: 250 lb at 10'-0"
    line: 250 lb at 18'-0"
    spread Stacked traveler: 120 lb from 19'-0" to 24'-0"
    row: 1 x 12 lb from 1'-0" every 1'-0"
    """
  report = """
    Pipe         24'-0" of 1.900 x 0.145 in steel, 2.721 lb/ft
    Spread       Stacked traveler: 24.000 lb/ft from 19'-0" to 24'-0", 120.00 lb
    Total load   197.31 lb, from the pipe, 1 spread load and 1 fixture

    Line  Name  Position    Tension     Rating  Used
       1        2'-0"      10.99 lb  250.00 lb    5%
       2        10'-0"      0.00 lb  250.00 lb    0%  SLACK: the pipe rises 1.05 in
       3        18'-0"    186.32 lb  250.00 lb   75%

    Tensions     197.31 lb in all (rounded up, so at most 0.03 lb over the load)
    Peak stress  17,253 psi at 18'-0"; yield is 30,000 psi
    Lowest point 3.23 in below level, near 24'-0"
    Warning      The pipe is close to tipping: its load is centered near line 3
    Warning      The pipe sags more than a hundredth of its length

    """
  expect_report(plot, report)
}

test "a spread load can tip the pipe" with scenarios {
  plot = """
    length: 20'-0"
    section: 1-1/2 sch40 steel
    line: 500 lb at 2'-0"
    line: 500 lb at 14'-0"
    spread Drop: 120 lb from 12'-0" to 20'-0"
    """
  expect_refusal(
    plot,
    `the pipe would tip: its load is centered at or beyond the rightmost lift line`,
  )
}

test "a spread load that's a sixteenth too long is refused" with scenarios {
  plot = """
    length: 20'-0"
    section: 1-1/2 sch40 steel
    line: 500 lb at 2'-0"
    line: 500 lb at 18'-0"
    # The far end is a sixteenth past the pipe.
    spread Border: 40 lb from 1'-0" to 20'-0 1/16"
    """
  expect_refusal(
    plot,
    `line 6: the spread load's end at 20'-0 1/16" is beyond the right end of the 20'-0" pipe`,
  )
}

test "the total is rounded once, and not for each spread load" with scenarios {
  with_plot(three_lines + "spread: 0.001 lb/ft from 0' to 1'\n".repeat(3), () => {
    rows = run_command("plot -o out.ppm").stdout.lines()
    expect rows[1..4].all(row => row == `Spread       0.001 lb/ft from 0'-0" to 1'-0", 0.01 lb`)
    expect rows[4] == "Total load   54.43 lb, from the pipe, 3 spread loads and 0 fixtures"
  })
}

test "a spread load's name can't send the terminal a command" with scenarios {
  with_plot(three_lines + "spread a\u{1b}[8m: 1 lb from 0' to 1'", () => {
    expect run_command("plot -o out.ppm").stdout.contains("Spread       a\u{fffd}[8m: 1.000 lb/ft")
  })
}

test "a fixture that's a sixteenth too far from center is refused" with scenarios {
  expect_refusal(
    lines_from_center + `fixture: 20 lb at 10'-0 1/16" left of center`,
    `line 5: the fixture at -0'-0 1/16" is beyond the left end of the 20'-0" pipe`,
  )
}

test "a distance from center with a minus sign is refused" with scenarios {
  expect_refusal(
    "{lines_from_center}fixture: 20 lb at center\nfixture: 20 lb at -3'-0\" right of center\n",
    "line 6: a distance from center can't have a minus sign",
  )
}

test "two lines at one place are refused, however each is written" with scenarios {
  expect_refusal(
    "{lines_from_center}fixture: 20 lb at center\nline: 500 lb at 18'-0\"\n",
    `line 6: there's already a lift line at 18'-0"`,
  )
}

test "a whole plot can be given from center" with scenarios {
  plot = """
    length: 48'-0"
    section: 1-1/2 sch40 steel
    line Short: 500 lb at 20'-0" left of center
    line Short center: 500 lb at 10'-0" left of center
    line Center: 500 lb at center
    line Long center: 500 lb at 10'-0" right of center
    line Long: 500 lb at 20'-0" right of center
    fixture Mover: 78 lb at 7'-6" right of center
    fixture Mirror ball: 35 lb at center
    row Pars: 7 x 9 lb from 18'-0" left of center every 6'-0"
    spread Cable: 0.9 lb/ft from 24'-0" left of center to 16'-0" right of center
    """
  report = """
    Pipe         48'-0" of 1.900 x 0.145 in steel, 2.721 lb/ft
    Spread       Cable: 0.900 lb/ft from 0'-0" to 40'-0", 36.00 lb
    Total load   342.61 lb, from the pipe, 1 spread load and 9 fixtures

    Line  Name          Position    Tension     Rating  Used
       1  Short         4'-0"      40.50 lb  500.00 lb    9%
       2  Short center  14'-0"     48.70 lb  500.00 lb   10%
       3  Center        24'-0"    106.53 lb  500.00 lb   22%
       4  Long center   34'-0"    120.02 lb  500.00 lb   25%
       5  Long          44'-0"     26.88 lb  500.00 lb    6%

    Tensions     342.63 lb in all (rounded up, so at most 0.05 lb over the load)
    Peak stress  3,829 psi at 34'-0"; yield is 30,000 psi
    Lowest point 0.13 in below level, near 29'-8"

    """
  expect_report(plot, report)
}

test "a plot can mix both kinds of mark, and give its length last" with scenarios {
  plot = """
    section: 1-1/2 sch40 steel
    line Left of center: 250 lb at 150 1/2" left of center
    line: 250 lb at 0'-0" right of center
    line: 250 lb at 28'-0"
    fixture: 12 lb at 15'-9" left of center
    fixture: 20 lb at 15'-9" right of center
    fixture: 62.5 lb at 6'-4 3/16" left of center
    spread Border: 40 lb from 14' right of center to 14' left of center
    spread: 0.275 lb/ft from center to 31'-6"
    length: 31'-6"
    """
  report = """
    Pipe         31'-6" of 1.900 x 0.145 in steel, 2.721 lb/ft
    Spread       Border: 1.429 lb/ft from 1'-9" to 29'-9", 40.02 lb
    Spread       0.275 lb/ft from 15'-9" to 31'-6", 4.34 lb
    Total load   224.56 lb, from the pipe, 2 spread loads and 3 fixtures

    Line  Name            Position    Tension     Rating  Used
       1  Left of center  3'-2 1/2"  75.20 lb  250.00 lb   31%
       2                  15'-9"     91.70 lb  250.00 lb   37%
       3                  28'-0"     57.67 lb  250.00 lb   24%

    Tensions     224.57 lb in all (rounded up, so at most 0.03 lb over the load)
    Peak stress  7,018 psi at 9'-4 13/16"; yield is 30,000 psi
    Lowest point 0.42 in below level, near 9'-3"

    """
  expect_report(plot, report)
}

test "a row from center can overload a line and slacken another" with scenarios {
  plot = """
    length: 24'-0"
    section: 2 sch40 steel
    line: 150 lb at 10'-0" left of center
    line: 150 lb at 0" left of center
    line: 150 lb at 6'-0" right of center
    row Speakers: 2 x 45 lb from 9'-0" right of center every 1'-6"
    fixture: 30 lb at 22'-6"
    fixture: 15 lb at 11'-0" left of center
    """
  report = """
    Pipe         24'-0" of 2.375 x 0.154 in steel, 3.657 lb/ft
    Total load   222.77 lb, from the pipe and 4 fixtures

    Line  Name  Position    Tension     Rating  Used
       1        2'-0"      19.32 lb  150.00 lb   13%
       2        12'-0"      0.00 lb  150.00 lb    0%  SLACK: the pipe rises 0.55 in
       3        18'-0"    203.45 lb  150.00 lb  136%  OVERLOADED by 53.45 lb

    Tensions     222.77 lb in all (rounded up, so at most 0.03 lb over the load)
    Peak stress  11,523 psi at 18'-0"; yield is 30,000 psi
    Lowest point 1.69 in below level, near 24'-0"
    Warning      The pipe is close to tipping: its load is centered near line 3

    """
  expect_report(plot, report, exit_code: 1)
}

test "a row's step can't be given from center" with scenarios {
  expect_refusal(
    lines_from_center + `row: 3 x 18 lb from center every 1'-6" right of center`,
    `line 5: 1'-6" right of center isn't feet and inches, such as 12'-6 1/2"`,
  )
}

test "a spread load's two marks can't be one place, however each is written" with scenarios {
  expect_refusal(
    lines_from_center + `spread Border: 30 lb from center to 10'-0"`,
    "line 5: a spread load's two marks have to differ",
  )
}

// The fixtures at 10' share one label, which only the picture shows.
test "positions from center give the report and the picture that plain marks would" with scenarios {
  from_left = """
    fixture: 35 lb at 10'
    fixture: 8 lb at 10'
    row: 3 x 9 lb from 4' every 6'
    spread: 20 lb from 1' to 17'-6"
    """
  from_center = """
    fixture: 35 lb at center
    fixture: 8 lb at 10'
    row: 3 x 9 lb from 6' left of center every 6'
    spread: 20 lb from 9' left of center to 7'-6" right of center
    """
  expect_same_answer(
    three_lines + from_left,
    three_lines.replace("at 0'", "at 10' left of center") + from_center,
    in_report: "1 spread load and 5 fixtures",
  )
}

test "a spread load can't have one plain mark and one to a side of center" with scenarios {
  (spreads, line_number) = each(
    ("spread: 100 lb from 5' to 15' right of center\n", 6),
    ("spread Cable: 0.9 lb/ft from 0'-0\" to 16'-0\" right of center\n", 6),
    ("spread: 30 lb from center to 30'\nspread: 2 lb/ft from 5' left of center to 12'\n", 7),
  )

  expect_refusal(
    forty_feet + spreads,
    "line {line_number}: a spread load's marks must both be from center, or both from the left end",
  )
}

test "a fixture with no colon can't vanish into the next one's name" with scenarios {
  expect_refusal(
    "{forty_feet}fixture A 150 lb at 30' fixture B: 5 lb at 10'\n",
    `line 6: a name can't have "lb at" in it: is a colon or a line break missing?`,
  )
}

test "a pipe that 6 lb would tip gets a warning for each end" with scenarios {
  plot = """
    length: 24'
    section: 1-1/2 sch40 steel
    line: 500 lb at 11'
    line: 500 lb at 13'
    """
  report = """
    Pipe         24'-0" of 1.900 x 0.145 in steel, 2.721 lb/ft
    Total load   65.31 lb, from the pipe and 0 fixtures

    Line  Name  Position   Tension     Rating  Used
       1        11'-0"    32.66 lb  500.00 lb    7%
       2        13'-0"    32.66 lb  500.00 lb    7%

    Tensions     65.32 lb in all (rounded up, so at most 0.02 lb over the load)
    Peak stress  6,056 psi at 11'-0"; yield is 30,000 psi
    Lowest point 1.30 in below level, near 0'-0"
    Warning      The pipe is close to tipping: 25 lb more at its left end would tip it
    Warning      The pipe is close to tipping: 25 lb more at its right end would tip it

    """
  expect_report(plot, report)
}

test "25 lb tips the end that it would just balance, and not one that's a sixteenth shorter"
    with scenarios {
  plot = """
    length: 20'-0"
    section: 1-1/2 sch40 steel
    line Rated 500 lb: 500 lb at 8'-0"
    line: 500 lb at 12'-0 1/16"
    fixture 45 lb sandbag at center: 45.58 lb at 10'-0"
    """
  report = """
    Pipe         20'-0" of 1.900 x 0.145 in steel, 2.721 lb/ft
    Total load   100.00 lb, from the pipe and 1 fixture

    Line  Name          Position      Tension     Rating  Used
       1  Rated 500 lb  8'-0"        50.07 lb  500.00 lb   11%
       2                12'-0 1/16"  49.94 lb  500.00 lb   10%

    Tensions     100.01 lb in all (rounded up, so at most 0.02 lb over the load)
    Peak stress  3,204 psi at 8'-0"; yield is 30,000 psi
    Lowest point 0.45 in below level, near 0'-0"
    Warning      The pipe is close to tipping: 25 lb more at its left end would tip it

    """
  expect_report(plot, report)
}

test "the report uses the true positions of fixtures that are drawn as one" with scenarios {
  plot = """
    length: 60'
    section: 1-1/2 sch40 steel
    line: 500 lb at 5'
    line: 500 lb at 17'
    line: 500 lb at 30'
    line: 500 lb at 43'
    line: 500 lb at 55'
    fixture: 35 lb at 24'-1"
    fixture: 78 lb at 24'
    """
  report = """
    Pipe         60'-0" of 1.900 x 0.145 in steel, 2.721 lb/ft
    Total load   276.26 lb, from the pipe and 2 fixtures

    Line  Name  Position    Tension     Rating  Used
       1        5'-0"      20.97 lb  500.00 lb    5%
       2        17'-0"     93.36 lb  500.00 lb   19%
       3        30'-0"    110.20 lb  500.00 lb   23%
       4        43'-0"     19.25 lb  500.00 lb    4%
       5        55'-0"     32.51 lb  500.00 lb    7%

    Tensions     276.29 lb in all (rounded up, so at most 0.05 lb over the load)
    Peak stress  9,866 psi at 24'-0"; yield is 30,000 psi
    Lowest point 0.56 in below level, near 23'-8"

    """
  expect_report(plot, report)
}

test "fixtures that crowd an overhang slacken two lines" with scenarios {
  plot = """
    length: 48'
    section: 1-1/2 sch40 steel
    line: 500 lb at 5'
    line: 500 lb at 14'-6"
    line: 500 lb at 24'
    line: 500 lb at 33'-6"
    line: 500 lb at 43'
    fixture: 78 lb at 1'
    fixture: 35 lb at 2'
    fixture: 18 lb at 2'-6"
    """
  report = """
    Pipe         48'-0" of 1.900 x 0.145 in steel, 2.721 lb/ft
    Total load   261.61 lb, from the pipe and 3 fixtures

    Line  Name  Position    Tension     Rating  Used
       1        5'-0"     199.92 lb  500.00 lb   40%
       2        14'-6"      0.00 lb  500.00 lb    0%  SLACK: the pipe rises 1.07 in
       3        24'-0"      0.00 lb  500.00 lb    0%  SLACK: the pipe rises 0.16 in
       4        33'-6"     34.17 lb  500.00 lb    7%
       5        43'-0"     27.52 lb  500.00 lb    6%

    Tensions     261.61 lb in all (rounded up, so at most 0.05 lb over the load)
    Peak stress  18,247 psi at 5'-0"; yield is 30,000 psi
    Lowest point 2.77 in below level, near 0'-0"

    """
  expect_report(plot, report)
}

test "a plot can be pasted from a drawing, with its primes, curly quotes and line ends"
    with scenarios {
  plot = """
    # Pasted from the drawing.
    length: 26′-0\u{2033}
    section: 2 x 0.125 aluminum
    line Short: 200 lb at 2’ 3-1/2”
    line Mid: 200 lb at 13'-0"
    line Long: 200 lb at 23'-6"
    fixture Wash: 21.5 lb at 88 1/2\u{2033}
    fixture Spot: 33 lb at 5’-2” right of center
    """
  report = """
    Pipe         26'-0" of 2.000 x 0.125 in aluminum, 0.865 lb/ft
    Total load   76.99 lb, from the pipe and 2 fixtures

    Line  Name   Position    Tension     Rating  Used
       1  Short  2'-3 1/2"  12.09 lb  200.00 lb    7%
       2  Mid    13'-0"     47.87 lb  200.00 lb   24%
       3  Long   23'-6"     17.05 lb  200.00 lb    9%

    Tensions     77.01 lb in all (rounded up, so at most 0.03 lb over the load)
    Peak stress  2,386 psi at 13'-0"; yield is 25,000 psi
    Lowest point 0.25 in below level, near 18'-8"

    """
  expect_report("\u{feff}" + plot.replace("\n", "\r\n") + "\r\n", report)
}

test "a line that's dropped and then taken back is reported as pulling" with scenarios {
  plot = """
    length: 23'
    section: 1-1/2 sch40 steel
    line: 500 lb at 1'
    line: 500 lb at 11'
    line: 500 lb at 17'
    line: 500 lb at 19'
    line: 500 lb at 20'
    fixture: 223 lb at 17'
    fixture: 256 lb at 0'
    """
  report = """
    Pipe         23'-0" of 1.900 x 0.145 in steel, 2.721 lb/ft
    Total load   541.59 lb, from the pipe and 2 fixtures

    Line  Name  Position    Tension     Rating  Used
       1        1'-0"     298.92 lb  500.00 lb   60%
       2        11'-0"      0.00 lb  500.00 lb    0%  SLACK: the pipe rises 0.15 in
       3        17'-0"    204.60 lb  500.00 lb   41%
       4        19'-0"     27.78 lb  500.00 lb    6%
       5        20'-0"     10.30 lb  500.00 lb    3%

    Tensions     541.60 lb in all (rounded up, so at most 0.05 lb over the load)
    Peak stress  9,468 psi at 1'-0"; yield is 30,000 psi
    Lowest point 0.17 in below level, near 0'-0"
    Warning      Lines 3 and 4 are only 2'-0" apart, so trim decides how they share 232.38 lb
    Warning      Lines 4 and 5 are only 1'-0" apart, so trim decides how they share 38.08 lb

    """
  expect_report(plot, report)
}

test "a center that's between two sixteenths is refused, though the length comes later"
    with scenarios {
  plot = """
    section: 1-1/2 sch40 steel
    line: 500 lb at 2'
    line: 500 lb at 18'
    fixture: 20 lb at center
    length: 20'-0 1/16"
    """
  expect_refusal(
    plot,
    `line 4: the center of the 20'-0 1/16" pipe falls between two sixteenths of an inch`,
  )
}

test "with no length to find center from, the first other mistake is refused" with scenarios {
  (rest, message) = each(
    (`length: 20'-14"`, `line 4: 20'-14" has 12 or more inches after its feet`),
    (
      "fixture: 20 lb at 5'-0 1/32\"\nlength: 0'",
      `line 4: 5'-0 1/32" isn't a whole number of sixteenths of an inch`,
    ),
    (`row: 3 x 18 lb from center every 1'-6"`, "the pipe's length is missing"),
  )

  plot = """
    section: 1-1/2 sch40 steel
    line: 500 lb at 8' left of center
    line: 500 lb at 8' right of center
    {rest}
    """
  expect_refusal(plot, message)
}

test "a load that's centered exactly under the leftmost line is refused" with scenarios {
  plot = """
    length: 20'
    section: 1-1/2 sch40 steel
    line: 500 lb at 8'
    line: 500 lb at 18'
    fixture: 13.61 lb at 0'
    """
  expect_refusal(
    plot,
    "the pipe would tip: its load is centered at or beyond the leftmost lift line",
  )
}
