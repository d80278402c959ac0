// hilldiff FORMULAS BEFORE AFTER
//
// Reads the files, passes them to the modules that do the work, and prints the report.
import cli
import io
import system
import ./analysis
import ./campaign
import ./drift
import ./problem { Problem }
import ./report
import ./rescaling

// Compares a turbine's efficiency in two test campaigns.
data Options {
  formulas: cli.File,  // defines speed, flow, efficiency and uncertainty from the columns
  before: cli.File,  // the first campaign, as CSV
  after: cli.File,  // the later campaign, as CSV
  max_gap: Gap?,  // the longest side of a triangle, as a fraction of the first campaign's range
}

Options is cli.Cli {
  formulas as "FORMULAS", before as "BEFORE", after as "AFTER", max_gap as "--max-gap FRACTION"
}

type Gap = F64 where it > 0.0, "must be above 0"

// The ways that a run can fail. Each one holds the message for the user.
type Failure = invalid_input(Text) | read_failed(Text) | write_failed(Text)

// Reads a file, and names it in any problem that `parse` finds.
fn load<T: Owned>(file: cli.File, parse: fn(Str) -> T fails Problem) -> T {
  text = io.read_text(file.path()) catch e { fail Failure.read_failed("{e.unquoted()}") }
  parse(text) catch problem {
    place = if problem.line is some(line) { "{file.text()}:{line}" } else { "{file.text()}" }
    fail Failure.invalid_input("{place}: {problem.message}")
  }
}

fn run(options: Options) {
  formulas = load(options.formulas, text => rescaling.parse(text))
  before = load(options.before, text => drift.correct(campaign.parse(text, formulas.before)))
  after = load(options.after, text => drift.correct(campaign.parse(text, formulas.after)))
  found = analysis.analyze(before, after, options.max_gap)
  io.with_stdout(print => print(report.write(before, after, found))) catch e {
    fail Failure.write_failed("the report is incomplete: {e.text()}")
  }
}

fn report_error(exit_code: u8, message: Str) -> u8 {
  io.report(exit_code, "hilldiff: {system.unquoted_line(message)}")
}

fn main() -> u8 {
  options = cli.read<Options>("hilldiff") catch e { return cli.report(e) }
  run(options) catch failure {
    return match failure {
      :invalid_input(message) => report_error(1, message)
      :read_failed(message) => report_error(2, message)
      :write_failed(message) => report_error(3, message)
    }
  }

  0
}
