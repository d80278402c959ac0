// Runs the real main on a simulated machine. The tests are in command/, by subject, and this file
// has what they share, with one whole report.
import server/scenarios { CommandResult, run_command, write_file }
import ./lab

pub fn with_tool(scene: fn()) { scenarios.run(main, autostart: false, scene) }

pub const uncalibrated_formulas = "speed = n\nflow = q\nefficiency = eta\nuncertainty = 0.08\n"
pub const calibrated_formulas = uncalibrated_formulas + "calibration = 0.12\n"

// What one run's input files hold.
pub data Inputs {
  formulas: Text = calibrated_formulas,
  before: Text,
  after: Text,
  duty: Text? = none,
}

// Writes the files, and returns the arguments that name them.
pub fn Inputs.write(self) -> Text {
  write_file("formulas", @formulas)
  write_file("before.csv", @before)
  write_file("after.csv", @after)
  rows = @duty else return "formulas before.csv after.csv"
  write_file("duty.csv", rows)
  "formulas before.csv after.csv --duty duty.csv"
}

pub fn Inputs.run(self, options: Str = "") -> CommandResult { run_command("{@write()} {options}") }

// A campaign's file, with a reading at each speed and flow.
pub fn measured(
  places: [(F64, F64)],
  hill: fn(F64, F64) -> F64,
  gain: F64 = 0.0,
  digits: Int = 3,
) -> Text {
  "n,q,eta\n" + places.map(((n, q)) => "{n},{q},{(hill(n, q) + gain).to_fixed(digits)}\n").join("")
}

// The same, from a text in which each word is a row.
pub fn as_campaign(rows: Str, header: Str = "n,q,eta") -> Text {
  "{header}\n" + rows.words().list().join("\n")
}

pub const with_ids = "id,n,q,eta"

// `rows` each give a speed, a flow and a weight.
pub fn duty_of(rows: Str) -> Text { "speed,flow,weight\n{rows}" }

// How many points the report calls better, worse, indistinguishable and not comparable.
pub fn printed_counts(printed: Str) -> List<Int> {
  section = printed.cut_text("Later points:").1 else panic("every report has the counts")
  section.lines()[1..5].filter_map(line => line.words().last()?.to_int())
}

// The offset's difference, its ± and the words after them.
pub fn printed_offset(printed: Str) -> (F64, F64, Text) {
  rest = printed.cut_text("Overall offset: ").1 else panic("every report has the offset")
  (change, some(words)) = rest.lines()[0].cut_text(", ") else panic("there are words")
  numbers = change.words().filter_map(word => word.to_float())
  (numbers[0], numbers[1], words)
}

pub const no_region = "\nRegions of local change: none\n"

const small_formulas =
  "speed = n / 10\nflow = q\nefficiency = eta\nuncertainty = 0.1\ncalibration = 0.1\n"

// A plane, 80 + n + q, whose reference shows no drift.
const small_before = """
  n,q,eta,reference
  2,2,84,R
  1,1,82,
  2,1,83,
  3,1,84,
  1,2,83,
  3,2,85,
  1,3,84,
  2,3,85,
  3,3,86,
  2,2,84,R
  """

// The plane is 0.5 higher, and 1 more where n is 3. Point b is 1 too low, and h is outside. The rig
// drifts by 0.01 for each unit of time.
const small_after = """
  id,time,n,q,eta,reference
  r1,0,2,2,84.5,R
  a,0,1,1,82.5,
  b,0,1,3,83.5,
  c,0,1.5,1.5,83.5,
  d,10,2,1,83.6,
  e,10,3,1,85.6,
  f,10,3,2,86.6,
  g,10,3,3,87.6,
  h,10,3.5,3,90,
  i,10,1,2,83.6,
  r2,10,2,2,84.6,R
  """

pub const small = Inputs { formulas: small_formulas, before: small_before, after: small_after }

pub const small_report = """
  Before: 10 readings, corrected for a drift of 0.000 ± 0.141 from 2 reference readings
  After: 11 readings, corrected for a drift of +0.100 ± 0.141 from 2 reference readings
  Measured region: 8 triangles within speed 0.10000 to 0.30000 and flow 1.0000 to 3.0000

  Differences are after minus before, in percentage points, with ± at 95%.

  Overall offset: +0.500 ± 0.180, better
    Shared by 5 of 9 operating points
    Uncertainty: measurement 0.086, drift 0.070, interpolation 0.000, calibration 0.141

  Later points: 11
    better             9
    worse              1
    indistinguishable  0
    not comparable     1

  Regions of local change: 1
    1. 3 points above the offset, by +1.000 on average and +1.000 ± 0.234 at the peak
       Speed 0.30000 to 0.30000, flow 1.0000 to 3.0000
       With the offset included: 3 better
       Points: e, f, g

  Worth measuring again: 2
    point    speed    flow      difference  why
    b      0.10000  3.0000  -0.500 ± 0.221  stands out, but its neighbors don't confirm it
    h      0.35000  3.0000                  outside the measured region: move inside it

  """

// Numbers for a cell that test the ends of a float.
pub table Extreme | text: Str {
  zero            | "0"
  tiny            | "5e-324"
  small           | "1e-200"
  one             | "1"
  almost_one      | "1.000000001"
  two             | "2"
  huge            | "1.7e308"
  hugely_negative | "-1.7e308"
}

// Flow varies by 2% along this sweep.
pub fn curved_sweep(speeds: [F64], more_flow: F64 = 0.0) -> List<(F64, F64)> {
  speeds.map(n => (n, (200.0 + 0.004 * (n - 100.0).powi(2) + more_flow).round_to(2)))
}

pub const sweep_speeds: List<F64> = List.filled_by(13, i => 70.0 + 5.0 * F64(i))

// The whole speeds and flows from 1 to 5.
pub const plane_places: List<(F64, F64)> =
  lab.grid(lab.steps(1.0, 5.0, 5), lab.steps(1.0, 5.0, 5), swept: :speed)

pub fn plane(n: F64, q: F64) -> F64 { 88.0 + 0.2 * n + 0.1 * q }

pub const three_loads =
  "id,speed,flow,weight\npart,100.5,181,1000\nbest,100.5,201,3000\nfull,100.5,221,4000\n"

test "the whole report of a small comparison" with scenarios {
  with_tool(() => { expect small.run() == CommandResult { stdout: small_report } })
}
