// hilldiff FORMULAS BEFORE AFTER
//
// Reads the files, passes them to the modules that do the work, and prints the report.
import cli
import csv
import io
import system
import ./analysis
import ./campaign { Reading }
import ./csv_input
import ./drift { Corrected }
import ./duty
import ./problem { Problem }
import ./report
import ./rescaling { Rescaling }
import ./sheet
import ./skipping { Selection }

// Compares a turbine's efficiency in two test campaigns.
data Options {
  formulas: cli.File,  // defines speed, flow, efficiency and uncertainty from the columns
  before: cli.File,  // the first campaign, as CSV
  after: cli.File,  // the later campaign, as CSV
  duty: cli.File?,  // also compare the weighted average over this CSV file's speeds and flows
  points: cli.File?,  // also write every later point to this CSV file
  max_gap: Gap?,  // the longest side of a triangle, as a fraction of its campaign's range
  skip_before: List<Text>,  // leave out these ids or lines of BEFORE, as in "B17,line 40"
  skip_after: List<Text>,  // the same for AFTER, where they count as not comparable
}

Options is cli.Cli {
  formulas as "FORMULAS",
  before as "BEFORE",
  after as "AFTER",
  duty as "--duty FILE",
  points as "--points FILE",
  max_gap as "--max-gap FRACTION",
  skip_before as "--skip-before NAMES",
  skip_after as "--skip-after NAMES"
}

type Gap = F64 where it > 0.0, "must be above 0"

// The ways that a run can fail. Each one holds the message for the user.
type Failure = invalid_input(Text) | unusable_file(Text) | write_failed(Text)

// Reads a file, and names it in any problem that `parse` finds.
fn load<T: Owned>(file: cli.File, parse: fn(Str) -> T fails Problem) -> T {
  text = io.read_text(file.path()) catch e { fail Failure.unusable_file("{e.unquoted()}") }
  parse(text) catch problem {
    place = if problem.line is some(line) { "{file.text()}:{line}" } else { "{file.text()}" }
    fail Failure.invalid_input("{place}: {problem.message}")
  }
}

data Loaded { used: Corrected, skipped: List<Reading>, separator: csv.Separator }

// Only the readings that are used reach the correction for drift, and so the comparison.
fn load_campaign(file: cli.File, formulas: Rescaling, skips: [Text]) -> Loaded {
  load(file, text => {
    Selection { used, skipped } =
      skipping.select(campaign.parse(text, formulas), skipping.names_in(skips))
    Loaded { used: drift.correct(used), skipped, separator: used.separator }
  })
}

fn is_an_input(file: cli.File, options: Options) -> Bool {
  io.is_same_file(file.path(), options.formulas.path())
    or io.is_same_file(file.path(), options.before.path())
    or io.is_same_file(file.path(), options.after.path())
    or (options.duty is some(input) and io.is_same_file(file.path(), input.path()))
}

spec fn is_known_to_differ(file: cli.File, input: cli.File) -> Bool {
  io.is_same_file(file.path(), input.path()) returned false
}

// No file is written but the one that --points names.
claim never uses files except [files.read, save_points]

fn save_points(file: cli.File, text: Str, options: Options) {
  claim before io.save_or_print { is_an_input returned false }
  claim before io.save_or_print(out, _) {
    out == file.path()
      and is_known_to_differ(file, options.formulas)
      and is_known_to_differ(file, options.before)
      and is_known_to_differ(file, options.after)
      and if options.duty is some(input) { is_known_to_differ(file, input) }
  }

  claim never uses files except [files.read, io.save_or_print]

  {
    if is_an_input(file, options) {
      fail Failure.unusable_file("--points would overwrite an input")
    }

    io.save_or_print(file.path(), add => add(text))
  } catch io.Error(e) {
    fail Failure.write_failed("{e.unquoted()}")
  }
}

fn print_report(text: Str) {
  claim if succeeds { io.printed() == text.bytes }

  io.with_stdout(print => print(text)) catch e {
    fail Failure.write_failed("the report is incomplete: {e.text()}")
  }
}

fn run(options: Options) {
  // What's saved is the file that --points names, and it's checked against this run's own inputs.
  claim before save_points(file, _, checked) {
    identical(options.points, some(file)) and identical(checked, options)
  }

  // There's a finding for each row of the later file, and those are what's counted and listed.
  claim if succeeds {
    any skipping.count_skipped(_, _) returned found {
      (any io.read_text(path, _) returned text {
        path == options.after.path()
          and found.findings.size == campaign.row_count(text, csv_input.separator_of(text))
      })
        and (any print_report(text) returned _ { text.contains(report.counts_of(found.findings)) })
        and (options.points is none or any save_points(_, text, _) returned _ {
          any separator: csv.Separator { sheet.lists(text, found.findings, separator) }
        })
    }
  }

  // Those findings are the comparison's, with the skipped readings added.
  claim before skipping.count_skipped(given, _) {
    last analysis.analyze(_, _, _, _) returned compared and identical(given, compared)
  }

  formulas = load(options.formulas, text => rescaling.parse(text))
  before = load_campaign(options.before, formulas.before, options.skip_before)
  after = load_campaign(options.after, formulas.after, options.skip_after)
  duty_points = options.duty.map(file => load(file, text => duty.parse(text)))

  compared = analysis.analyze(before.used, after.used, options.max_gap, duty_points)
  found = skipping.count_skipped(compared, after.skipped)
  if options.points is some(file) {
    save_points(file, sheet.write(found.findings, after.separator), options)
  }

  print_report(report.write(before.used, after.used, found, before.skipped))
}

fn report_error(exit_code: u8, message: Str) -> u8 {
  io.report(exit_code, "hilldiff: {system.unquoted_line(message)}")
}

fn main() -> u8 {
  options = cli.read<Options>("hilldiff") catch e { return cli.report(e) }
  run(options) catch failure {
    return match failure {
      :invalid_input(message) => report_error(1, message)
      :unusable_file(message) => report_error(2, message)
      :write_failed(message) => report_error(3, message)
    }
  }

  0
}
