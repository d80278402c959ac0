// These tests run the real main on a simulated machine.
import random
import server/scenarios { CommandResult, run_command, write_file }
import ./lab

pub fn with_tool(scene: fn()) { scenarios.run(main, autostart: false, scene) }

pub const uncalibrated_formulas = "speed = n\nflow = q\nefficiency = eta\nuncertainty = 0.08\n"
const calibrated_formulas = uncalibrated_formulas + "calibration = 0.12\n"

// What one run's input files hold.
pub data Inputs {
  formulas: Text = calibrated_formulas,
  before: Text,
  after: Text,
  duty: Text? = none,
}

// Writes the files, and returns the arguments that name them.
pub fn Inputs.write(self) -> Text {
  write_file("formulas", @formulas)
  write_file("before.csv", @before)
  write_file("after.csv", @after)
  rows = @duty else return "formulas before.csv after.csv"
  write_file("duty.csv", rows)
  "formulas before.csv after.csv --duty duty.csv"
}

pub fn Inputs.run(self, options: Str = "") -> CommandResult { run_command("{@write()} {options}") }

// A campaign's file, with a reading at each speed and flow.
pub fn measured(
  places: [(F64, F64)],
  hill: fn(F64, F64) -> F64,
  gain: F64 = 0.0,
  digits: Int = 3,
) -> Text {
  "n,q,eta\n" + places.map(((n, q)) => "{n},{q},{(hill(n, q) + gain).to_fixed(digits)}\n").join("")
}

const small_formulas =
  "speed = n / 10\nflow = q\nefficiency = eta\nuncertainty = 0.1\ncalibration = 0.1\n"

// A plane, 80 + n + q, whose reference shows no drift.
const small_before = """
  n,q,eta,reference
  2,2,84,R
  1,1,82,
  2,1,83,
  3,1,84,
  1,2,83,
  3,2,85,
  1,3,84,
  2,3,85,
  3,3,86,
  2,2,84,R
  """

// The plane is 0.5 higher, and 1 more where n is 3. Point b is 1 too low, and h is outside. The rig
// drifts by 0.01 for each unit of time.
const small_after = """
  id,time,n,q,eta,reference
  r1,0,2,2,84.5,R
  a,0,1,1,82.5,
  b,0,1,3,83.5,
  c,0,1.5,1.5,83.5,
  d,10,2,1,83.6,
  e,10,3,1,85.6,
  f,10,3,2,86.6,
  g,10,3,3,87.6,
  h,10,3.5,3,90,
  i,10,1,2,83.6,
  r2,10,2,2,84.6,R
  """

pub const small = Inputs { formulas: small_formulas, before: small_before, after: small_after }

pub const small_report = """
  Before: 10 readings, corrected for a drift of 0.000 ± 0.141 from 2 reference readings
  After: 11 readings, corrected for a drift of +0.100 ± 0.141 from 2 reference readings
  Measured region: 8 triangles within speed 0.10000 to 0.30000 and flow 1.0000 to 3.0000

  Differences are after minus before, in percentage points, with ± at 95%.

  Overall offset: +0.500 ± 0.180, better
    Shared by 5 of 9 operating points
    Uncertainty: measurement 0.086, drift 0.070, interpolation 0.000, calibration 0.141

  Later points: 11
    better             9
    worse              1
    indistinguishable  0
    not comparable     1

  Regions of local change: 1
    1. 3 points above the offset, by +1.000 on average and +1.000 ± 0.234 at the peak
       Speed 0.30000 to 0.30000, flow 1.0000 to 3.0000
       With the offset included: 3 better
       Points: e, f, g

  Worth measuring again: 2
    point    speed    flow      difference  why
    b      0.10000  3.0000  -0.500 ± 0.221  stands out, but its neighbors don't confirm it
    h      0.35000  3.0000                  outside the measured region: move inside it

  """

test "the whole report of a small comparison" with scenarios {
  with_tool(() => { expect small.run() == CommandResult { stdout: small_report } })
}

test "a campaign that can't be compared is still counted, with cautions" with scenarios {
  with_tool(() => {
    inputs = Inputs { ..small, formulas: small.formulas.replace("calibration = 0.1", "") }
    one = "n,q,eta\n1,1,90\n"
    result = Inputs { ..inputs, before: one }.run()
    expect result.exit_code == 0
    expect result.stdout.contains("Overall offset: unknown")
    expect result.stdout.contains("not comparable     11\n")
    expect result.stdout.contains("the before campaign repeats no reference point")
    expect result.stdout.contains("the after campaign has no calibration uncertainty")
    expect result.stdout.contains("the before campaign has fewer than six operating points")

    six = "n,q,eta\n1,1,80\n2,1,80\n3,1,80\n1,3,80\n2,3,80\n3,3,80\n"
    expect Inputs { ..inputs, before: six }.run().stdout
      .ends_with("curvature at 10 later points.\n")
    expect Inputs { ..inputs, after: one }.run().stdout.contains("too few points share it")
  })
}

test "each campaign is rescaled by its own formulas, and the offset's verdict is printed"
    with scenarios {
  with_tool(() => {
    (added, line) = each(
      ("0.5", "+0.500 ± 0.180, better"),
      ("-0.5", "-0.500 ± 0.180, worse"),
      ("0.15", "+0.150 ± 0.180, indistinguishable"),
    )
    formulas = small.formulas.replace(
      "efficiency = eta",
      "before.efficiency = eta + 0.5\nafter.efficiency = eta + {added}",
    )
    expect Inputs { ..small, formulas }.run().stdout.contains("Overall offset: {line}\n")
  })
}

test "a local loss is printed as below the offset" with scenarios {
  with_tool(() => {
    after = small.after.replace("85.6", "83.6").replace("86.6", "84.6").replace("87.6", "85.6")
    report_text = Inputs { ..small, after }.run().stdout

    // Point b was as low already, and no later point lies between it and g.
    expect report_text.contains("1. 4 points below the offset, by -1.000 on average")
    expect report_text.contains("With the offset included: 4 worse\n")
  })
}

test "--max-gap narrows the measured region" with scenarios {
  with_tool(() => {
    report_text = small.run("--max-gap 0.7").stdout
    expect report_text.contains("Left out as gaps: 8 with a side over 0.700")
    expect report_text.contains("not comparable     11\n")
    expect small.run("--max-gap 0").exit_code == 2
  })
}

pub table Extreme | text: Str {
  zero            | "0"
  tiny            | "5e-324"
  small           | "1e-200"
  one             | "1"
  almost_one      | "1.000000001"
  two             | "2"
  huge            | "1.7e308"
  hugely_negative | "-1.7e308"
}

// How many points the report calls better, worse, indistinguishable and not comparable.
pub fn printed_counts(printed: Str) -> List<Int> {
  section = printed.cut_text("Later points:").1 else panic("every report has the counts")
  section.lines()[1..5].filter_map(line => line.words().last()?.to_int())
}

test "an unchanged turbine isn't better inside four earlier points" with scenarios {
  with_tool(() => {
    corners = [(80.0, 180.0), (120.0, 180.0), (80.0, 220.0), (120.0, 220.0)]
    later = [(100.0, 200.0), (95.0, 195.0), (105.0, 195.0), (100.0, 207.0), (80.0, 180.0)]
    printed = Inputs {
      formulas: uncalibrated_formulas,
      before: measured(corners, lab.steep_hill),
      after: measured(later, lab.steep_hill),
    }.run().stdout

    expect printed_counts(printed) == [0, 0, 1, 4]
    expect printed.contains("Regions of local change: none\n")
    expect printed.ends_with(
      "\nCaution: the before campaign has fewer than six operating points, so nothing between them is compared.\n"
    )
  })
}

// Flow varies by 2% along this sweep.
pub fn curved_sweep(speeds: [F64], more_flow: F64 = 0.0) -> List<(F64, F64)> {
  speeds.map(n => (n, (200.0 + 0.004 * (n - 100.0).powi(2) + more_flow).round_to(2)))
}

pub const sweep_speeds: List<F64> = List.filled_by(13, i => 70.0 + 5.0 * F64(i))

test "an unchanged turbine isn't better just beside one curved sweep" with scenarios {
  with_tool(() => {
    later = curved_sweep(List.filled_by(10, i => 82.0 + 4.0 * F64(i)), more_flow: 1.0)
    printed = Inputs {
      formulas: uncalibrated_formulas,
      before: measured(curved_sweep(sweep_speeds), lab.steep_hill),
      after: measured(later, lab.steep_hill),
    }.run().stdout

    expect printed_counts(printed) == [0, 0, 0, 10]
    expect printed.contains("Overall offset: unknown")
    expect printed.contains("Regions of local change: none\n")
    expect printed.ends_with(
      "\nCaution: the before campaign has all its points along one curve, so nothing between them is compared.\n"
    )
  })
}

test "a gain is found at the points of one curved sweep" with scenarios {
  with_tool(() => {
    sweep = curved_sweep(sweep_speeds)
    printed = Inputs {
      formulas: uncalibrated_formulas,
      before: measured(sweep, lab.steep_hill),
      after: measured(sweep, lab.steep_hill, gain: 0.3),
    }.run().stdout

    expect printed_counts(printed) == [13, 0, 0, 0]
    expect printed.contains("Overall offset: +0.300 ± 0.031, better\n")
    expect printed.contains("Regions of local change: none\n")
  })
}

// The whole speeds and flows from 1 to 5.
pub const plane_places: List<(F64, F64)> =
  lab.grid(lab.steps(1.0, 5.0, 5), lab.steps(1.0, 5.0, 5), swept: :speed)

pub fn plane(n: F64, q: F64) -> F64 { 88.0 + 0.2 * n + 0.1 * q }

// Starts with the times and efficiencies of the middle point's repeats. The plane's other points
// follow at even times, and are 0.5 higher.
fn after_repeats(repeats: [(Int, F64)], first_time: Int, interval: Int) -> Text {
  var rows: List<Text> = repeats.map(((time, eta)) => "{time},3,3,{eta.to_fixed(3)},BEP")
  for i, (n, q) in plane_places.filter(place => place != (3.0, 3.0)) {
    rows.push("{first_time + i * interval},{n},{q},{(plane(n, q) + 0.5).to_fixed(3)},")
  }

  "id,time,n,q,eta,reference\n" + List.filled_by(rows.size, i => "A{i + 1},{rows[i]}\n").join("")
}

test "two reference readings in a row give no drift, and don't hide a gain" with scenarios {
  with_tool(() => {
    later = after_repeats([(0, 89.4), (1, 89.42)], first_time: 2, interval: 1)
    expected = """
      Before: 25 readings
      After: 26 readings
      Measured region: 32 triangles within speed 1.0000 to 5.0000 and flow 1.0000 to 5.0000

      Differences are after minus before, in percentage points, with ± at 95%.

      Overall offset: +0.500 ± 0.023, better
        Shared by 25 of 25 operating points
        Uncertainty: measurement 0.023, drift 0.000, interpolation 0.000, calibration 0.000

      Later points: 26
        better             26
        worse               0
        indistinguishable   0
        not comparable      0

      Regions of local change: none

      Worth measuring again: none

      Caution: the before campaign repeats no reference point, so its drift is unknown.
      Caution: the before campaign has no calibration uncertainty, so ± may be too small.
      Caution: the after campaign's reference repeats are too close in time, so its drift is unknown.
      Caution: the after campaign has no calibration uncertainty, so ± may be too small.

      """
    inputs = Inputs {
      formulas: uncalibrated_formulas,
      before: measured(plane_places, plane),
      after: later,
    }

    expect inputs.run() == CommandResult { stdout: expected }
  })
}

test "repeats at the same time still show how much readings scatter" with scenarios {
  with_tool(() => {
    later = after_repeats([(0, 89.1), (0, 89.4), (0, 89.7)], first_time: 1, interval: 1)
    expected = """
      Before: 25 readings
      After: 27 readings
      Measured region: 32 triangles within speed 1.0000 to 5.0000 and flow 1.0000 to 5.0000

      Differences are after minus before, in percentage points, with ± at 95%.

      Overall offset: +0.500 ± 0.121, better
        Shared by 25 of 25 operating points
        Uncertainty: measurement 0.121, drift 0.000, interpolation 0.000, calibration 0.000

      Later points: 27
        better              1
        worse               0
        indistinguishable  26
        not comparable      0

      Regions of local change: none

      Worth measuring again: none

      Caution: the before campaign repeats no reference point, so its drift is unknown.
      Caution: the before campaign has no calibration uncertainty, so ± may be too small.
      Caution: the after campaign's reference repeats are too close in time, so its drift is unknown.
      Caution: the after campaign has no calibration uncertainty, so ± may be too small.

      """
    inputs = Inputs {
      formulas: uncalibrated_formulas,
      before: measured(plane_places, plane),
      after: later,
    }

    expect inputs.run() == CommandResult { stdout: expected }
  })
}

test "lines of spaces are skipped, and repeats a tenth of the campaign apart give a drift"
    with scenarios {
  with_tool(() => {
    later = after_repeats([(0, 89.4), (10, 89.4)], first_time: 31, interval: 3)
    expected = """
      Before: 25 readings
      After: 26 readings, corrected for a drift of 0.000 ± 1.131 from 2 reference readings
      Measured region: 32 triangles within speed 1.0000 to 5.0000 and flow 1.0000 to 5.0000

      Differences are after minus before, in percentage points, with ± at 95%.

      Overall offset: +0.500 ± 0.264, better
        Shared by 25 of 25 operating points
        Uncertainty: measurement 0.065, drift 0.256, interpolation 0.000, calibration 0.000

      Later points: 26
        better              6
        worse               0
        indistinguishable  20
        not comparable      0

      Regions of local change: none

      Worth measuring again: 4
        point   speed    flow      difference  why
        A6     4.0000  1.0000  +0.500 ± 0.466  on the edge of its uncertainty
        A7     5.0000  1.0000  +0.500 ± 0.499  on the edge of its uncertainty
        A8     1.0000  2.0000  +0.500 ± 0.533  on the edge of its uncertainty
        A9     2.0000  2.0000  +0.500 ± 0.566  on the edge of its uncertainty

      Caution: the before campaign repeats no reference point, so its drift is unknown.
      Caution: the before campaign has no calibration uncertainty, so ± may be too small.
      Caution: the after campaign has no calibration uncertainty, so ± may be too small.

      """
    inputs = Inputs {
      formulas: uncalibrated_formulas,
      before: measured(plane_places, plane),
      after: later.replace("A5,", "   \nA5,") + " \t \n",
    }

    expect inputs.run() == CommandResult { stdout: expected }
  })
}

// `rows` each give a speed, a flow and a weight.
pub fn duty_of(rows: Str) -> Text { "speed,flow,weight\n{rows}" }

pub const three_loads =
  "id,speed,flow,weight\npart,100.5,181,1000\nbest,100.5,201,3000\nfull,100.5,221,4000\n"

// The offset's difference, its ± and the words after them.
fn printed_offset(printed: Str) -> (F64, F64, Text) {
  rest = printed.cut_text("Overall offset: ").1 else panic("every report has the offset")
  (change, some(words)) = rest.lines()[0].cut_text(", ") else panic("there are words")
  numbers = change.words().filter_map(word => word.to_float())
  (numbers[0], numbers[1], words)
}

const no_region = "\nRegions of local change: none\n"

// Nine later points are between the coarse sweeps, and five are at earlier points.
fn beside_coarse_sweeps(gain: fn(F64) -> F64) -> Text {
  later = lab.grid([90.0, 100.0, 110.0], [170.0, 180.0, 190.0])
    + lab.grid([90.0, 95.0, 100.0, 115.0, 120.0], [200.0])
  Inputs {
    before: measured(lab.grid(lab.speeds, [160.0, 200.0, 240.0]), lab.skewed_hill, digits: 4),
    after: measured(later, (n, q) => lab.skewed_hill(n, q) + gain(n), digits: 4),
  }.run().stdout
}

test "a gain at 2 of 14 points isn't the offset, though most others have a wide ±" with scenarios {
  with_tool(() => {
    printed = beside_coarse_sweeps(n => if n >= 115.0 { 1.2 } else { 0.0 })
    expect printed_counts(printed) == [2, 0, 12, 0]
    expect printed_offset(printed).2 == "indistinguishable"
    expect printed.contains(no_region)
  })
}

test "a gain at all 14 of those points is the offset" with scenarios {
  with_tool(() => {
    printed = beside_coarse_sweeps(_ => 1.2)
    expect printed_counts(printed) == [14, 0, 0, 0] and printed.contains(no_region)
    (difference, uncertainty, words) = printed_offset(printed)
    expect words == "better" and difference.is_near(1.2, uncertainty)
  })
}

test "an unchanged turbine isn't better inside three sweeps in a U, in any order" with scenarios {
  with_tool(() => {
    var earlier = each(lab.Opening.all).sweeps(lab.speeds, lab.flows), rng = random.new(0)
    later = lab.grid(lab.speeds[2..7], lab.flows[2..7])
    for _ in 0..5 {
      printed = Inputs {
        before: measured(earlier, lab.skewed_hill, digits: 4),
        after: measured(later, lab.skewed_hill, digits: 4),
      }.run().stdout

      expect printed_counts(printed) == [0, 0, 25, 0] and printed.contains(no_region)
      expect printed_offset(printed).2 == "indistinguishable"
      rng.shuffle(edit earlier)
    }
  })
}

test "three points that are each measured three times are thin, with or without labels"
    with scenarios {
  with_tool(() => {
    is_labeled = each(true, false)
    rows = lab.grid([100.0, 99.7, 100.3], [160.0, 200.0, 240.0]).map(((n, q)) => {
      label = if is_labeled { "R{q}" } else { "" }
      "{n},{q},{lab.dipped_hill(n, q).to_fixed(4)},{label}\n"
    })

    printed = Inputs {
      before: "n,q,eta,reference\n" + rows.join(""),
      after: measured(lab.grid([100.0], lab.steps(165.0, 235.0, 15)), lab.dipped_hill, digits: 4),
    }.run().stdout

    expect printed_counts(printed) == [0, 0, 0, 15] and printed.contains(no_region)
    expect printed.ends_with(
      "\nCaution: the before campaign has fewer than six operating points, so nothing between them is compared.\n"
    )
  })
}

// In these first campaigns, each word is a row.
const crossing_sweeps = """
  99.9,160,91.4 99.8,170,92.06 100.5,180,92.63 99.6,190,92.87 100.4,200,93.06
  100.4,210,92.84 100.5,220,92.57 99.9,230,92.15 99.8,240,91.4 80,200.3,91.34
  85,200.9,92.16 90,199.7,92.55 95,200.6,92.92 105,199.4,92.85 110,199.2,92.6
  115,199.5,92.07 120,199.6,91.41
  """

const parallel_sweeps = """
  95,160.2,91.3 95.1,170.5,92.05 95.4,179.5,92.5 94.8,189.6,92.78 95.1,200.3,92.92
  95.6,210.5,92.75 95.1,219.6,92.5 95.4,229.8,91.95 95.1,239.8,91.27 104.7,159.7,91.29
  104.9,170,92.08 104.7,179.6,92.48 105.3,189.6,92.83 104.6,199.4,92.91 104.7,209.6,92.84
  105.2,220.1,92.48 105.4,230.3,91.96 105.4,239.4,91.34
  """

const three_sweeps = """
  90.3,160,91.0236 90.1,169.4,91.6716 89.8,179.6,92.1677 89.7,190.2,92.4796
  90,200.6,92.5996 90.3,210.3,92.5175 90.2,219.6,92.2317 89.9,229.4,91.7276
  89.7,239.9,90.9836 99.8,160.3,91.4238 100.1,170.6,92.1356 100.3,180.1,92.6036
  100.2,189.5,92.8896 99.9,199.5,92.9997 99.7,210,92.8996 99.9,220.6,92.5756
  100.2,230.4,92.0757 100.3,239.8,91.4156 110.1,159.4,90.9436 109.8,169.6,91.6917
  109.7,180.2,92.2316 110,190.6,92.5116 110.3,200.3,92.5756 110.2,209.6,92.4917
  109.9,219.4,92.2316 109.7,229.9,91.7296 109.8,240.5,90.9756
  """

fn as_campaign(rows: Str) -> Text { "n,q,eta\n" + rows.words().list().join("\n") }

test "two sweeps that wobble are too sparse, whether they cross or not" with scenarios {
  with_tool(() => {
    (earlier, later, formulas) = each(
      (
        crossing_sweeps,
        lab.grid([92.0, 96.0, 104.0, 108.0], [184.0, 192.0, 208.0, 216.0], swept: :speed),
        calibrated_formulas,
      ),
      (
        parallel_sweeps,
        lab.grid([97.5, 100.0, 102.5], lab.steps(165.0, 235.0, 8)),
        uncalibrated_formulas,
      ),
    )
    printed = Inputs {
      formulas,
      before: as_campaign(earlier),
      after: measured(later, lab.round_hill, digits: 4),
    }.run().stdout

    expect printed_counts(printed) == [0, 0, later.size, 0] and printed.contains(no_region)
    expect printed_offset(printed).2 == "indistinguishable"
    expect printed.ends_with(
      "\nCaution: the before campaign is too sparse to show the hill's curvature at {later.size} later points.\n"
    )
  })
}

test "three sweeps that wobble show a gain" with scenarios {
  with_tool(() => {
    later = lab.grid([93.0, 97.0, 103.0, 107.0], [175.0, 195.0, 205.0, 225.0], swept: :speed)
    printed = Inputs {
      before: as_campaign(three_sweeps),
      after: measured(later, lab.round_hill, gain: 0.5, digits: 4),
    }.run().stdout

    expect printed_counts(printed) == [16, 0, 0, 0] and printed.contains(no_region)
    (difference, _, words) = printed_offset(printed)
    expect words == "better" and difference.is_near(0.5, 0.01)
    expect not printed.contains("too sparse") and not printed.contains("nothing between them")
  })
}

test "reading each later point twice doesn't shrink the offset" with scenarios {
  with_tool(() => {
    expected = """
      Before: 25 readings
      After: 50 readings
      Measured region: 32 triangles within speed 90.000 to 110.00 and flow 180.00 to 220.00

      Differences are after minus before, in percentage points, with ± at 95%.

      Overall offset: +0.400 ± 0.023, better
        Shared by 25 of 25 operating points
        Uncertainty: measurement 0.023, drift 0.000, interpolation 0.000, calibration 0.000

      Weighted average efficiency: +0.400 ± 0.043, better
        Before 92.867, after 93.267
        Uncertainty: measurement 0.043, drift 0.000, interpolation 0.000, calibration 0.000
        Beyond the offset: 0.000 ± 0.048, indistinguishable

      Duty points: 9
        point     speed    flow  weight  before   after      difference  verdict
        line 2   95.000  190.00   11.1%  92.800  93.200  +0.400 ± 0.128  better
        line 3   95.000  200.00   11.1%  92.900  93.300  +0.400 ± 0.128  better
        line 4   95.000  210.00   11.1%  92.800  93.200  +0.400 ± 0.128  better
        line 5   100.00  190.00   11.1%  92.900  93.300  +0.400 ± 0.128  better
        line 6   100.00  200.00   11.1%  93.000  93.400  +0.400 ± 0.128  better
        line 7   100.00  210.00   11.1%  92.900  93.300  +0.400 ± 0.128  better
        line 8   105.00  190.00   11.1%  92.800  93.200  +0.400 ± 0.128  better
        line 9   105.00  200.00   11.1%  92.900  93.300  +0.400 ± 0.128  better
        line 10  105.00  210.00   11.1%  92.800  93.200  +0.400 ± 0.128  better

      Later points: 50
        better             50
        worse               0
        indistinguishable   0
        not comparable      0

      Regions of local change: none

      Worth measuring again: none

      Caution: the before campaign repeats no reference point, so its drift is unknown.
      Caution: the before campaign has no calibration uncertainty, so ± may be too small.
      Caution: the after campaign repeats no reference point, so its drift is unknown.
      Caution: the after campaign has no calibration uncertainty, so ± may be too small.

      """
    places = lab.grid(lab.speeds[2..7], lab.flows[2..7])
    rows = places.flat_map(
      ((n, q)) => [0.35, 0.45].map(gain => "{n},{q},{(lab.round_hill(n, q) + gain).to_fixed(2)}\n")
    )
    duty_rows = lab.grid(lab.speeds[3..6], lab.flows[3..6]).map(((n, q)) => "{n},{q},1\n")
    inputs = Inputs {
      formulas: uncalibrated_formulas,
      before: measured(places, lab.round_hill),
      after: "n,q,eta\n" + rows.join(""),
      duty: duty_of(duty_rows.join("")),
    }

    expect inputs.run() == CommandResult { stdout: expected }
  })
}
