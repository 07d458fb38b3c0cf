// These tests run the real main on a simulated machine. Whole runs that are about one subject, such
// as rows or warnings, are with that subject's other tests, and use the helpers here.
import server/scenarios {
  CommandResult, main_host, read_file, read_file_bytes, run_command, start_command, write_file,
}
import ./samples { three_lines }

// Runs a test's commands on a machine that has this text in its file "plot".
pub fn with_plot(plot: Str, commands: fn()) {
  scenarios.run(main, autostart: false, files: [("plot", "{plot}")], commands)
}

fn refusal(message: Str) -> CommandResult {
  CommandResult { exit_code: 2, stderr: "batten: {message}\n" }
}

pub fn expect_report(plot: Str, report: Str, exit_code: u8 = 0) {
  with_plot(plot, () => {
    expect run_command("plot -o out.ppm") == CommandResult { exit_code, stdout: report }
    expect is_picture("out.ppm")
  })
}

pub fn expect_refusal(plot: Str, message: Str) {
  with_plot(plot, () => {
    expect run_command("plot -o out.ppm") == refusal(message)
    expect read_file_bytes("out.ppm") is none
  })
}

// The two plots have to give the same picture, and the same report, which has `in_report` in it.
pub fn expect_same_answer(plot: Str, other: Str, in_report: Str) {
  with_plot(plot, () => {
    write_file("other", other)
    result = run_command("plot -o out.ppm")
    expect result.exit_code == 0 and result.stdout.contains(in_report)
    expect run_command("other -o other.ppm") == result
    expect read_file_bytes("out.ppm") is some(file) and read_file_bytes("other.ppm") == file
  })
}

fn is_picture(name: Str) -> Bool {
  read_file_bytes(name) is some(file) and file.starts_with("P6\n")
}

// ---- Reports, and exit codes 0 and 1 ----

test "a pipe that's within its limits" with scenarios {
  report = """
    Pipe         20'-0" of 1.900 x 0.145 in steel, 2.721 lb/ft
    Total load   54.42 lb, from the pipe and 0 fixtures

    Line  Name    Position   Tension     Rating  Used
       1  left    0'-0"     10.21 lb  500.00 lb    3%
       2  center  10'-0"    34.02 lb  200.00 lb   18%
       3          20'-0"    10.21 lb  500.00 lb    3%

    Tensions     54.44 lb in all (rounded up, so at most 0.03 lb over the load)
    Peak stress  1,252 psi at 10'-0"; yield is 30,000 psi
    Lowest point 0.03 in below level, near 15'-9"

    """
  expect_report(three_lines, report)
}

const first_electric: Str = embed "../examples/first-electric.txt"

// This is a real plot, with comments, names and fractions, for `stet test --thorough` to damage.
test "the example gives the report that's in README.md" with scenarios {
  report = """
    Pipe         42'-0" of 1.900 x 0.145 in steel, 2.721 lb/ft
    Total load   489.79 lb, from the pipe and 11 fixtures

    Line  Name          Position    Tension     Rating  Used
       1  Short         2'-0"      74.52 lb  250.00 lb   30%
       2  Short center  12'-6"    133.32 lb  250.00 lb   54%
       3  Center        22'-0"     74.79 lb  250.00 lb   30%
       4  Long center   31'-3"      0.00 lb  250.00 lb    0%  SLACK: the pipe rises 0.30 in
       5  Long          38'-6"    207.17 lb  250.00 lb   83%

    Tensions     489.80 lb in all (rounded up, so at most 0.05 lb over the load)
    Peak stress  12,183 psi at 38'-6"; yield is 30,000 psi
    Lowest point 0.89 in below level, near 42'-0"

    """
  expect_report(first_electric, report)
}

test "a slack line and an overloaded one are both flagged" with scenarios {
  with_plot(three_lines + "fixture: 300 lb at 5'", () => {
    result = run_command("plot -o out.ppm")
    expect result.exit_code == 1
    expect is_picture("out.ppm")
    expect result.stdout.lines()[4..7] == [
      `   1  left    0'-0"     150.00 lb  500.00 lb   30%`,
      `   2  center  10'-0"    204.42 lb  200.00 lb  103%  OVERLOADED by 4.42 lb`,
      `   3          20'-0"      0.00 lb  500.00 lb    0%  SLACK: the pipe rises 2.30 in`,
    ]
  })
}

test "a slack line alone isn't a failure" with scenarios {
  with_plot(three_lines + "fixture: 200 lb at 5'", () => {
    result = run_command("plot -o out.ppm")
    expect result.exit_code == 0 and result.stdout.contains("SLACK")
  })
}

test "fixtures that crowd an overhang slacken two lines" with scenarios {
  plot = """
    length: 48'
    section: 1-1/2 sch40 steel
    line: 500 lb at 5'
    line: 500 lb at 14'-6"
    line: 500 lb at 24'
    line: 500 lb at 33'-6"
    line: 500 lb at 43'
    fixture: 78 lb at 1'
    fixture: 35 lb at 2'
    fixture: 18 lb at 2'-6"
    """
  report = """
    Pipe         48'-0" of 1.900 x 0.145 in steel, 2.721 lb/ft
    Total load   261.61 lb, from the pipe and 3 fixtures

    Line  Name  Position    Tension     Rating  Used
       1        5'-0"     199.92 lb  500.00 lb   40%
       2        14'-6"      0.00 lb  500.00 lb    0%  SLACK: the pipe rises 1.07 in
       3        24'-0"      0.00 lb  500.00 lb    0%  SLACK: the pipe rises 0.16 in
       4        33'-6"     34.17 lb  500.00 lb    7%
       5        43'-0"     27.52 lb  500.00 lb    6%

    Tensions     261.61 lb in all (rounded up, so at most 0.05 lb over the load)
    Peak stress  18,247 psi at 5'-0"; yield is 30,000 psi
    Lowest point 2.77 in below level, near 0'-0"

    """
  expect_report(plot, report)
}

test "a line that's dropped and then taken back is reported as pulling" with scenarios {
  plot = """
    length: 23'
    section: 1-1/2 sch40 steel
    line: 500 lb at 1'
    line: 500 lb at 11'
    line: 500 lb at 17'
    line: 500 lb at 19'
    line: 500 lb at 20'
    fixture: 223 lb at 17'
    fixture: 256 lb at 0'
    """
  report = """
    Pipe         23'-0" of 1.900 x 0.145 in steel, 2.721 lb/ft
    Total load   541.59 lb, from the pipe and 2 fixtures

    Line  Name  Position    Tension     Rating  Used
       1        1'-0"     298.92 lb  500.00 lb   60%
       2        11'-0"      0.00 lb  500.00 lb    0%  SLACK: the pipe rises 0.15 in
       3        17'-0"    204.60 lb  500.00 lb   41%
       4        19'-0"     27.78 lb  500.00 lb    6%
       5        20'-0"     10.30 lb  500.00 lb    3%

    Tensions     541.60 lb in all (rounded up, so at most 0.05 lb over the load)
    Peak stress  9,468 psi at 1'-0"; yield is 30,000 psi
    Lowest point 0.17 in below level, near 0'-0"
    Warning      Lines 3 and 4 are only 2'-0" apart, so trim decides how they share 232.38 lb
    Warning      Lines 4 and 5 are only 1'-0" apart, so trim decides how they share 38.08 lb

    """
  expect_report(plot, report)
}

test "a pipe past yield is flagged, though its lines hold" with scenarios {
  with_plot(three_lines + "fixture: 440 lb at 3'", () => {
    result = run_command("plot -o out.ppm")
    expect result.exit_code == 1 and not result.stdout.contains("OVERLOADED")
    expect result.stdout.contains(`33,541 psi at 3'-0"; PAST YIELD (30,000 psi)`)
  })
}

// A solid 2 inch bar has a section modulus of pi / 4, and on a 10 foot span the moment in
// inch-pounds is 30 times the weight in the middle plus 15 times its own, which is 106.9 or 36.9
// lb.
test "a hundredth of a pound takes a pipe past its own material's yield" with scenarios {
  (material, pounds, exit_code, verdict) = each(
    ("steel", "731.94", 0, `30,000 psi at 5'-0"; yield is 30,000 psi`),
    ("steel", "731.95", 1, `30,001 psi at 5'-0"; PAST YIELD (30,000 psi)`),
    ("aluminum", "636.04", 0, `25,000 psi at 5'-0"; yield is 25,000 psi`),
    ("aluminum", "636.05", 1, `25,001 psi at 5'-0"; PAST YIELD (25,000 psi)`),
  )

  plot = """
    length: 10'
    section: 2 x 1 {material}
    line: 500 lb at 0'
    line: 500 lb at 10'
    fixture: {pounds} lb at 5'
    """
  with_plot(plot, () => {
    result = run_command("plot -o out.ppm")
    expect result.exit_code == exit_code and result.stdout.contains("Peak stress  {verdict}")
  })
}

// ---- Refusals, which exit with 2 ----

test "a pipe that would tip is refused, with the side that drops" with scenarios {
  (first, last, side) = each(("1'", "9'", "right"), ("11'", "19'", "left"))
  expect_refusal(
    "length: 20'\nsection: 2 sch40 steel\nline: 9 lb at {first}\nline: 9 lb at {last}",
    "the pipe would tip: its load is centered at or beyond the {side}most lift line",
  )
}

test "a load that's centered exactly under the leftmost line is refused" with scenarios {
  plot = """
    length: 20'
    section: 1-1/2 sch40 steel
    line: 500 lb at 8'
    line: 500 lb at 18'
    fixture: 13.61 lb at 0'
    """
  expect_refusal(
    plot,
    "the pipe would tip: its load is centered at or beyond the leftmost lift line",
  )
}

test "a plot's file that's missing is refused" with scenarios {
  with_plot(three_lines, () => {
    expect run_command("missing -o out.ppm") == refusal(`"missing": no such file or folder`)
    expect read_file_bytes("out.ppm") is none
  })
}

test "a refused plot leaves an earlier picture as it was" with scenarios {
  // The first is off the pipe, the second can't be read, and the third would tip.
  refused_plot = each(
    "{three_lines}fixture: 5 lb at 21'",
    "{three_lines}fixture: 5 lb",
    three_lines.replace("length: 20'", "length: 40'"),
  )

  with_plot(refused_plot, () => {
    write_file("out.ppm", "an earlier picture")
    result = run_command("plot -o out.ppm")
    expect result.exit_code == 2 and result.stdout == ""
    expect read_file("out.ppm") == "an earlier picture"
  })
}

// ---- The picture's file ----

test "the picture never overwrites the plot" with scenarios {
  with_plot(three_lines, () => {
    expect run_command("plot -o ./plot") == refusal("the picture would overwrite the plot")
    expect read_file("plot") == three_lines

    write_file("other", three_lines)
    expect run_command("plot other").exit_code == 2 and read_file("other") == three_lines
  })
}

test "the picture replaces any other file that it's told to" with scenarios {
  with_plot(three_lines, () => {
    write_file("other", three_lines)
    expect run_command("plot -o other").exit_code == 0
    expect is_picture("other")
  })
}

// ---- Lost output ----

test "a picture that can't be saved is reported" with scenarios {
  with_plot(three_lines, () => {
    expect run_command("plot -o nowhere/out.ppm") == CommandResult {
      exit_code: 3,
      stderr: "batten: the picture wasn't saved: \"nowhere/out.ppm\": no such file or folder\n",
    }

    expect read_file_bytes("nowhere/out.ppm") is none
  })
}

test "a picture in a folder that can't be entered is lost output, and not a refusal"
    with scenarios {
  with_plot(three_lines, () => {
    write_file("locked/out.ppm", "an earlier picture")
    main_host().edit_disk(disk => { disk.denied = ["locked", "locked/out.ppm"] })
    expect run_command("plot -o locked/out.ppm") == CommandResult {
      exit_code: 3,
      stderr: "batten: the picture wasn't saved: \"locked/out.ppm\": access is denied\n",
    }
  })
}

test "so is one whose name is too long" with scenarios {
  with_plot(three_lines, () => {
    result = run_command("plot -o {"x".repeat(300)}")
    expect result.exit_code == 3 and result.stderr.starts_with("batten: the picture wasn't saved")
  })
}

test "a reader that goes away ends the tool with 141" with scenarios {
  with_plot(three_lines, () => {
    process = start_command("plot -o out.ppm")
    process.close_output()
    expect process.wait_for_exit(1m) == 141
  })
}
