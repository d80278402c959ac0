// The overall offset in the report.
import server/scenarios { CommandResult }
import ../lab
import ../main {
  Inputs, as_campaign, duty_of, measured, no_region, printed_counts, printed_offset, small,
  uncalibrated_formulas, with_ids, with_tool,
}

test "each campaign is rescaled by its own formulas, and the offset's verdict is printed"
    with scenarios {
  with_tool(() => {
    (added, line) = each(
      ("0.5", "+0.500 ± 0.180, better"),
      ("-0.5", "-0.500 ± 0.180, worse"),
      ("0.15", "+0.150 ± 0.180, indistinguishable"),
    )
    formulas = small.formulas.replace(
      "efficiency = eta",
      "before.efficiency = eta + 0.5\nafter.efficiency = eta + {added}",
    )
    expect Inputs { ..small, formulas }.run().stdout.contains("Overall offset: {line}\n")
  })
}

// Nine later points are between the coarse sweeps, and five are at earlier points.
fn beside_coarse_sweeps(gain: fn(F64) -> F64) -> Text {
  later = lab.grid([90.0, 100.0, 110.0], [170.0, 180.0, 190.0])
    + lab.grid([90.0, 95.0, 100.0, 115.0, 120.0], [200.0])
  Inputs {
    before: measured(lab.grid(lab.speeds, [160.0, 200.0, 240.0]), lab.skewed_hill, digits: 4),
    after: measured(later, (n, q) => lab.skewed_hill(n, q) + gain(n), digits: 4),
  }.run().stdout
}

test "a gain at 2 of 14 points isn't the offset, though most others have a wide ±" with scenarios {
  with_tool(() => {
    printed = beside_coarse_sweeps(n => if n >= 115.0 { 1.2 } else { 0.0 })
    expect printed_counts(printed) == [2, 0, 12, 0]
    expect printed_offset(printed).2 == "indistinguishable"
    expect printed.contains(no_region)
  })
}

test "a gain at all 14 of those points is the offset" with scenarios {
  with_tool(() => {
    printed = beside_coarse_sweeps(_ => 1.2)
    expect printed_counts(printed) == [14, 0, 0, 0] and printed.contains(no_region)
    (difference, uncertainty, words) = printed_offset(printed)
    expect words == "better" and difference.is_near(1.2, uncertainty)
  })
}

test "reading each later point twice doesn't shrink the offset" with scenarios {
  with_tool(() => {
    expected = """
      Before: 25 readings
      After: 50 readings
      Measured region: 32 triangles within speed 90.000 to 110.00 and flow 180.00 to 220.00

      Differences are after minus before, in percentage points, with ± at 95%.

      Overall offset: +0.400 ± 0.023, better
        Shared by 25 of 25 operating points
        Uncertainty: measurement 0.023, drift 0.000, interpolation 0.000, calibration 0.000

      Weighted average efficiency: +0.400 ± 0.043, better
        Before 92.867, after 93.267
        Uncertainty: measurement 0.043, drift 0.000, interpolation 0.000, calibration 0.000
        Beyond the offset: 0.000 ± 0.048, indistinguishable

      Duty points: 9
        point     speed    flow  weight  before   after      difference  verdict
        line 2   95.000  190.00   11.1%  92.800  93.200  +0.400 ± 0.128  better
        line 3   95.000  200.00   11.1%  92.900  93.300  +0.400 ± 0.128  better
        line 4   95.000  210.00   11.1%  92.800  93.200  +0.400 ± 0.128  better
        line 5   100.00  190.00   11.1%  92.900  93.300  +0.400 ± 0.128  better
        line 6   100.00  200.00   11.1%  93.000  93.400  +0.400 ± 0.128  better
        line 7   100.00  210.00   11.1%  92.900  93.300  +0.400 ± 0.128  better
        line 8   105.00  190.00   11.1%  92.800  93.200  +0.400 ± 0.128  better
        line 9   105.00  200.00   11.1%  92.900  93.300  +0.400 ± 0.128  better
        line 10  105.00  210.00   11.1%  92.800  93.200  +0.400 ± 0.128  better

      Later points: 50
        better             50
        worse               0
        indistinguishable   0
        not comparable      0

      Regions of local change: none

      Worth measuring again: none

      Caution: the before campaign repeats no reference point, so its drift is unknown.
      Caution: the before campaign has no calibration uncertainty, so ± may be too small.
      Caution: the after campaign repeats no reference point, so its drift is unknown.
      Caution: the after campaign has no calibration uncertainty, so ± may be too small.

      """
    places = lab.grid(lab.speeds[2..7], lab.flows[2..7])
    rows = places.flat_map(
      ((n, q)) => [0.35, 0.45].map(gain => "{n},{q},{(lab.round_hill(n, q) + gain).to_fixed(2)}\n")
    )
    duty_rows = lab.grid(lab.speeds[3..6], lab.flows[3..6]).map(((n, q)) => "{n},{q},1\n")
    inputs = Inputs {
      formulas: uncalibrated_formulas,
      before: measured(places, lab.round_hill),
      after: "n,q,eta\n" + rows.join(""),
      duty: duty_of(duty_rows.join("")),
    }

    expect inputs.run() == CommandResult { stdout: expected }
  })
}

// README.md gives this limit.
test "a uniform gain that only a precise minority can show gets the others' wide ±" with scenarios {
  with_tool(() => {
    first = """
      B1,80.4,160.8,89.927 B2,80,199.4,91.4 B3,79.4,240.4,89.67 B4,100,160.6,91.448
      B5,99.8,200.6,92.999 B6,99.7,240.7,91.343 B7,120.3,159.8,89.736 B8,120,200.4,91.4
      B9,119.6,240.1,89.855
      """
    later = """
      A1,80,199.4,91.9 A2,99.8,200.6,93.499 A3,120,200.4,91.9 A4,88.8,177.2,92.478
      A5,89.2,183,92.744 A6,89,215.7,92.77 A7,88.5,222,92.487 A8,110.4,177.8,92.575
      A9,110.5,183,92.77 A10,110.9,216.8,92.743 A11,110.5,221.3,92.605
      """
    expected = """
      Before: 9 readings
      After: 11 readings
      Measured region: 10 triangles within speed 79.400 to 120.30 and flow 159.80 to 240.70

      Differences are after minus before, in percentage points, with ± at 95%.

      Overall offset: +0.500 ± 0.799, indistinguishable
        Shared by 11 of 11 operating points
        Uncertainty: measurement 0.053, drift 0.000, interpolation 0.779, calibration 0.170

      Later points: 11
        better             3
        worse              0
        indistinguishable  8
        not comparable     0

      Regions of local change: none

      Worth measuring again: 8
        point   speed    flow      difference  why
        A6     89.000  215.70  +0.501 ± 0.814  interpolation hides the answer: move nearer an earlier point
        A10    110.90  216.80  +0.501 ± 0.796  interpolation hides the answer: move nearer an earlier point
        A5     89.200  183.00  +0.500 ± 0.789  interpolation hides the answer: move nearer an earlier point
        A4     88.800  177.20  +0.500 ± 0.781  interpolation hides the answer: move nearer an earlier point
        A9     110.50  183.00  +0.500 ± 0.816  interpolation hides the answer: move nearer an earlier point
        A7     88.500  222.00  +0.500 ± 0.830  interpolation hides the answer: move nearer an earlier point
        A11    110.50  221.30  +0.500 ± 0.805  interpolation hides the answer: move nearer an earlier point
        A8     110.40  177.80  +0.500 ± 0.819  interpolation hides the answer: move nearer an earlier point

      Caution: the before campaign repeats no reference point, so its drift is unknown.
      Caution: the after campaign repeats no reference point, so its drift is unknown.

      """
    inputs = Inputs { before: as_campaign(first, with_ids), after: as_campaign(later, with_ids) }
    expect inputs.run() == CommandResult { stdout: expected }
  })
}
