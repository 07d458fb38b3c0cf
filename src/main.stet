// The command: reads a plot, solves it, saves the picture and prints the answer.
import cli
import io
import system
import ./picture
import ./reading
import ./report
import ./solutions

// Works out what each lift line of a batten carries, and where the pipe is most stressed. It
// reads PLOT, prints a report, and saves a drawing as the PPM file PICTURE.
data Options { plot: cli.File, picture: cli.File }

// The picture is an option, so that `batten *.txt` can't save it over a second plot.
Options is cli.Cli { plot as "PLOT", picture as "-o --picture PICTURE" }

const over_limit = 1
const refused = 2
const output_lost = 3

// Why a run ends without an answer.
data Failure { exit_code: u8, message: Text }

fn run(options: Options) -> u8 {
  // A refused plot gets no picture or report. Both are made from the plot's own solution.
  claim before io.save(_, file) { last picture.draw returned drawn and drawn == file }
  claim before io.with_stdout(_) { solutions.solve returned _ }
  claim before picture.draw(plot, solution) {
    last solutions.solve(solved) returned answer
      and identical(solved, plot)
      and identical(answer, solution)
  }

  claim before report.write(plot, solution) {
    last solutions.solve(solved) returned answer
      and identical(solved, plot)
      and identical(answer, solution)
  }

  claim never uses files except [files.read, io.save]

  // The picture isn't saved over the file that the plot was read from.
  claim before io.save(target, _) {
    any io.read_text(source) returned _ { io.is_same_file(source, target) returned false }
  }

  // The exit code is 0 or 1 only once both have been written, and then it gives the verdict.
  claim if succeeds { io.save returned _ and io.with_stdout returned _ }
  claim if succeeds {
    last solutions.Solution.is_within_limits returned is_within
      and result == if is_within { 0 } else { 1 }
  }

  claim before solutions.Solution.is_within_limits(solution, section) {
    last solutions.solve(solved) returned answer
      and identical(solved.section, section)
      and identical(answer, solution)
  }

  // It's 2 just for a bad plot, or a picture that would overwrite it. All else is lost output.
  claim if fails Failure { exit_code, .. } {
    is_bad_plot = io.read_text failed or reading.read failed or solutions.solve failed
    exit_code == if is_bad_plot or io.is_same_file returned true { 2 } else { 3 }
  }

  text = io.read_text(options.plot.path()) catch e {
    fail Failure { exit_code: refused, message: "{e}" }
  }

  plot = reading.read(text) catch refusal {
    place = if refusal.line_number is some(number) { "line {number}: " } else { "" }
    fail Failure { exit_code: refused, message: place + refusal.reason }
  }

  solution = solutions.solve(plot) catch side {
    fail Failure { exit_code: refused, message: report.tipping(side) }
  }

  save_picture(options, picture.draw(plot, solution))

  io.with_stdout(add => add(report.write(plot, solution))) catch e {
    fail Failure { exit_code: output_lost, message: "the report is incomplete: {e}" }
  }

  if solution.is_within_limits(plot.section) { 0 } else { over_limit }
}

fn save_picture(options: Options, file: [u8]) {
  {
    if io.is_same_file(options.plot.path(), options.picture.path()) {
      fail Failure { exit_code: refused, message: "the picture would overwrite the plot" }
    }

    io.save(options.picture.path(), file)
  } catch io.Error(e) {
    fail Failure { exit_code: output_lost, message: "the picture wasn't saved: {e}" }
  }
}

fn main() -> u8 {
  claim if run called { (result == 0) == (run returned 0) }
  claim every run(_) failed failure { result == failure.exit_code }

  options = cli.read<Options>("batten") catch e { return cli.report(e) }
  run(options) catch failure {
    io.report(failure.exit_code, "batten: {system.unquoted_line(failure.message)}")
  }
}
