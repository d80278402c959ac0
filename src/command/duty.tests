// Runs with --duty.
import server/scenarios { CommandResult, read_file }
import ../lab
import ../main {
  Inputs, curved_sweep, duty_of, measured, small, small_report, sweep_speeds, three_loads,
  uncalibrated_formulas, with_tool,
}

test "a uniform gain is the same over the duty" with scenarios {
  with_tool(() => {
    expected = """
      Before: 25 readings
      After: 16 readings
      Measured region: 32 triangles within speed 80.000 to 120.00 and flow 160.00 to 240.00

      Differences are after minus before, in percentage points, with ± at 95%.

      Overall offset: +0.300 ± 0.172, better
        Shared by 16 of 16 operating points
        Uncertainty: measurement 0.028, drift 0.000, interpolation 0.000, calibration 0.170

      Weighted average efficiency: +0.300 ± 0.184, better
        Before 90.895, after 91.195
        Uncertainty: measurement 0.072, drift 0.000, interpolation 0.000, calibration 0.170
        Beyond the offset: 0.000 ± 0.077, indistinguishable

      Duty points: 3
        point   speed    flow  weight  before   after      difference  verdict
        part   100.50  181.00   12.5%  90.620  90.920  +0.300 ± 0.204  better
        best   100.50  201.00   37.5%  90.820  91.120  +0.300 ± 0.204  better
        full   100.50  221.00   50.0%  91.020  91.320  +0.300 ± 0.204  better

      Later points: 16
        better             16
        worse               0
        indistinguishable   0
        not comparable      0

      Regions of local change: none

      Worth measuring again: none

      Caution: the before campaign repeats no reference point, so its drift is unknown.
      Caution: the after campaign repeats no reference point, so its drift is unknown.

      """
    later = measured(
      lab.grid([81.0, 91.0, 101.0, 111.0], [162.0, 182.0, 202.0, 222.0], swept: :speed),
      lab.slope,
      gain: 0.3,
    )
    inputs = Inputs {
      before: measured(lab.coarse_grid, lab.slope),
      after: later,
      duty: three_loads,
    }

    expect inputs.run() == CommandResult { stdout: expected }
  })
}

test "the plant can lose although the offset is better" with scenarios {
  with_tool(() => {
    expected = """
      Before: 25 readings
      After: 25 readings
      Measured region: 32 triangles within speed 80.000 to 120.00 and flow 160.00 to 240.00

      Differences are after minus before, in percentage points, with ± at 95%.

      Overall offset: +0.300 ± 0.172, better
        Shared by 19 of 25 operating points
        Uncertainty: measurement 0.030, drift 0.000, interpolation 0.000, calibration 0.170

      Weighted average efficiency: -0.420 ± 0.183, worse
        Before 92.630, after 92.210
        Uncertainty: measurement 0.070, drift 0.000, interpolation 0.000, calibration 0.170
        Beyond the offset: -0.720 ± 0.076, below

      Duty points: 4
        point    speed    flow  weight  before   after      difference  verdict
        line 2  100.00  200.00   20.0%  93.000  93.300  +0.300 ± 0.204  better
        line 3  100.00  220.00   50.0%  92.800  92.200  -0.600 ± 0.204  worse
        line 4  110.00  240.00   30.0%  92.100  91.500  -0.600 ± 0.204  worse
        line 5  100.00  260.50    0.0%                                  not comparable: neither covers it

      Later points: 25
        better             19
        worse               6
        indistinguishable   0
        not comparable      0

      Regions of local change: 1
        1. 6 points below the offset, by -0.900 on average and -0.900 ± 0.117 at the peak
           Speed 90.000 to 110.00, flow 220.00 to 240.00
           With the offset included: 6 worse
           Points: line 18, line 19, line 20, line 23, line 24, line 25

      Worth measuring again: none

      Caution: the before campaign repeats no reference point, so its drift is unknown.
      Caution: the after campaign repeats no reference point, so its drift is unknown.

      """
    later = measured(lab.coarse_grid, (n, q) => {
      lab.low_hill(n, q) + if 90.0 <= n <= 110.0 and q >= 220.0 { -0.6 } else { 0.3 }
    })

    seasons = "Weight;Speed;Flow;note\n0,2;100;200;summer\n0,5;100;220;winter\n0,3;110;240;flood\n0;100;260,5;overload\n\n"
    inputs = Inputs { before: measured(lab.coarse_grid, lab.low_hill), after: later, duty: seasons }

    expect inputs.run() == CommandResult { stdout: expected }
  })
}

test "there's no average if a small part of the duty isn't covered" with scenarios {
  with_tool(() => {
    expected = """
      Before: 25 readings
      After: 25 readings
      Measured region: 32 triangles within speed 80.000 to 120.00 and flow 160.00 to 240.00

      Differences are after minus before, in percentage points, with ± at 95%.

      Overall offset: +0.300 ± 0.172, better
        Shared by 20 of 20 operating points
        Uncertainty: measurement 0.025, drift 0.000, interpolation 0.000, calibration 0.170

      Weighted average efficiency: unknown, since part of the duty is not comparable

      Duty points: 4
        point       speed    flow  weight  before   after      difference  verdict
        best       100.00  200.00   97.0%  90.800  91.100  +0.300 ± 0.204  better
        high head  81.000  200.00    1.0%  90.420                          not comparable: only before covers it
        low head   129.00  200.00    1.0%          91.680                  not comparable: only after covers it
        overload   100.00  250.00    1.0%                                  not comparable: neither covers it

      Later points: 25
        better             20
        worse               0
        indistinguishable   0
        not comparable      5

      Regions of local change: none

      Worth measuring again: 5
        point     speed    flow  difference  why
        line 6   130.00  160.00              outside the measured region: move inside it
        line 11  130.00  180.00              outside the measured region: move inside it
        line 16  130.00  200.00              outside the measured region: move inside it
        line 21  130.00  220.00              outside the measured region: move inside it
        line 26  130.00  240.00              outside the measured region: move inside it

      Caution: the before campaign repeats no reference point, so its drift is unknown.
      Caution: the after campaign repeats no reference point, so its drift is unknown.

      """
    later = measured(
      lab.grid([90.0, 100.0, 110.0, 120.0, 130.0], lab.coarse_flows, swept: :speed),
      lab.slope,
      gain: 0.3,
    )
    loads = "id,speed,flow,weight\nbest,100,200,97\nhigh head,81,200,1\nlow head,129,200,1\noverload,100,250,1\n"
    expect Inputs { before: measured(lab.coarse_grid, lab.slope), after: later, duty: loads }.run()
      == CommandResult { stdout: expected }
  })
}

test "an average can be above the offset, and is given even if there's no offset" with scenarios {
  with_tool(() => {
    raised = measured(lab.coarse_grid, lab.steep_hill).replace("100,200,93.000", "100,200,93.500")
    inputs = Inputs {
      formulas: uncalibrated_formulas,
      before: measured(lab.coarse_grid, lab.steep_hill),
      after: raised,
      duty: duty_of("100,200,1"),
    }

    expect inputs.run().stdout
      .contains("\n  Beyond the offset: +0.500 ± 0.116, above\n\nDuty points: 1\n")

    around = measured(
      lab.grid([60.0, 75.0, 125.0, 140.0], lab.coarse_flows, swept: :speed),
      lab.steep_hill,
    )
    printed = Inputs {
      formulas: uncalibrated_formulas,
      before: measured(lab.coarse_grid, lab.steep_hill),
      after: around,
      duty: duty_of("100,200,1"),
    }.run().stdout

    expect printed.contains("Overall offset: unknown") and not printed.contains("Beyond")
    expect printed.contains("\n  Before 93.000, after 93.000\n")
  })
}

test "many hours beside two operating points count as two measurements" with scenarios {
  with_tool(() => {
    expected = """
      Before: 25 readings
      After: 25 readings
      Measured region: 32 triangles within speed 80.000 to 120.00 and flow 160.00 to 240.00

      Differences are after minus before, in percentage points, with ± at 95%.

      Overall offset: +0.150 ± 0.171, indistinguishable
        Shared by 25 of 25 operating points
        Uncertainty: measurement 0.023, drift 0.000, interpolation 0.000, calibration 0.170

      Weighted average efficiency: +0.150 ± 0.188, indistinguishable
        Before 90.840, after 90.990
        Uncertainty: measurement 0.082, drift 0.000, interpolation 0.000, calibration 0.170
        Beyond the offset: 0.000 ± 0.085, indistinguishable

      Duty points: 16
        point   speed    flow  weight  before   after      difference  verdict
        H1     99.000  180.00    5.0%  90.580  90.730  +0.150 ± 0.204  indistinguishable
        H2     100.00  180.00    5.0%  90.600  90.750  +0.150 ± 0.204  indistinguishable
        H3     100.00  180.00    5.0%  90.600  90.750  +0.150 ± 0.204  indistinguishable
        H4     101.00  180.00    5.0%  90.620  90.770  +0.150 ± 0.204  indistinguishable
        H5     99.000  182.00    5.0%  90.600  90.750  +0.150 ± 0.204  indistinguishable
        H6     100.00  182.00    5.0%  90.620  90.770  +0.150 ± 0.204  indistinguishable
        H7     100.00  182.00    5.0%  90.620  90.770  +0.150 ± 0.204  indistinguishable
        H8     101.00  182.00    5.0%  90.640  90.790  +0.150 ± 0.204  indistinguishable
        H9     99.000  218.00    5.0%  90.960  91.110  +0.150 ± 0.204  indistinguishable
        H10    100.00  218.00    5.0%  90.980  91.130  +0.150 ± 0.204  indistinguishable
        H11    100.00  218.00    5.0%  90.980  91.130  +0.150 ± 0.204  indistinguishable
        H12    101.00  218.00    5.0%  91.000  91.150  +0.150 ± 0.204  indistinguishable
        H13    99.000  220.00   10.0%  90.980  91.130  +0.150 ± 0.204  indistinguishable
        H14    100.00  220.00   10.0%  91.000  91.150  +0.150 ± 0.204  indistinguishable
        H15    100.00  220.00   10.0%  91.000  91.150  +0.150 ± 0.204  indistinguishable
        H16    101.00  220.00   10.0%  91.020  91.170  +0.150 ± 0.204  indistinguishable

      Later points: 25
        better              0
        worse               0
        indistinguishable  25
        not comparable      0

      Regions of local change: none

      Worth measuring again: none

      Caution: the before campaign repeats no reference point, so its drift is unknown.
      Caution: the after campaign repeats no reference point, so its drift is unknown.

      """
    var hours = "id,speed,flow,weight\n"
    places = lab.grid([99.0, 100.0, 100.0, 101.0], [180.0, 182.0, 218.0, 220.0], swept: :speed)
    for i, (n, q) in places {
      hours += "H{i + 1},{n},{q},{if q == 220.0 { 2 } else { 1 }}\n"
    }

    inputs = Inputs {
      before: measured(lab.coarse_grid, lab.slope),
      after: measured(lab.coarse_grid, lab.slope, gain: 0.15),
      duty: hours,
    }

    expect inputs.run() == CommandResult { stdout: expected }
  })
}

const uneven_before = """
  n,q,eta
  79.2,157.6,91.668
  89.7,157.9,92.008
  98.7,159.4,92.174
  111.3,161.8,92.143
  120.8,158.3,91.698
  80.1,178.7,92.377
  89,177.6,92.628
  99.1,182.6,92.848
  111,181.8,92.713
  120.9,178.2,92.326
  79.4,200.8,92.575
  90.7,202.1,92.911
  101.1,197.5,92.996
  110.3,201,92.893
  120,198.1,92.598
  79.9,217.5,92.443
  91.3,222.2,92.678
  100.1,218.8,92.823
  111.2,220.4,92.666
  121.1,222.1,92.311
  80,239.5,91.82
  90.3,239.6,92.122
  99,238.8,92.246
  110.9,237.3,92.186
  118.6,240.8,91.822
  """

const drifting_after = """
  n,q,eta,reference
  100,200,93.5,R
  83.3,170.2,92.759,
  91.9,169.1,92.921,
  101.5,168.2,92.938,
  107.7,168.2,92.862,
  116.4,168.7,92.65,
  83.6,191.5,93.086,
  91.5,190.4,93.254,
  101.2,187.6,93.276,
  106.7,188.4,93.224,
  116.8,190.7,92.993,
  100,200,93.3,R
  83.2,209,92.959,
  91,209.8,93.135,
  98.6,211.2,93.181,
  109.2,212.7,93.062,
  116.7,212.8,92.848,
  82.6,228.7,92.476,
  93.4,231.7,92.627,
  99.7,232.7,92.62,
  108.4,231.9,92.557,
  115.4,228.1,92.486,
  100,200,93.1,R
  """

test "the duty allows for drift, and for the curve of the hill in both campaigns" with scenarios {
  with_tool(() => {
    expected = """
      Before: 25 readings
      After: 23 readings, corrected for a drift of -0.400 ± 0.113 from 3 reference readings
      Measured region: 41 triangles within speed 79.200 to 121.10 and flow 157.60 to 240.80

      Differences are after minus before, in percentage points, with ± at 95%.

      Overall offset: +0.500 ± 0.190, better
        Shared by 21 of 21 operating points
        Uncertainty: measurement 0.030, drift 0.053, interpolation 0.060, calibration 0.170

      Weighted average efficiency: +0.500 ± 0.204, better
        Before 92.853, after 93.353
        Uncertainty: measurement 0.070, drift 0.064, interpolation 0.061, calibration 0.170
        Beyond the offset: 0.000 ± 0.141, indistinguishable

      Duty points: 3
        point   speed    flow  weight  before   after      difference  verdict
        part   93.000  185.00   20.0%  92.838  93.338  +0.500 ± 0.223  better
        best   101.00  202.00   50.0%  92.997  93.497  +0.500 ± 0.217  better
        full   108.00  225.00   30.0%  92.623  93.124  +0.500 ± 0.236  better

      Later points: 23
        better             23
        worse               0
        indistinguishable   0
        not comparable      0

      Regions of local change: none

      Worth measuring again: none

      Caution: the before campaign repeats no reference point, so its drift is unknown.

      """
    loads = "id,speed,flow,weight\npart,93,185,20\nbest,101,202,50\nfull,108,225,30\n"
    expect Inputs { before: uneven_before, after: drifting_after, duty: loads }.run("--max-gap 2")
      == CommandResult { stdout: expected }
  })
}

test "a thin later campaign only covers its own points" with scenarios {
  with_tool(() => {
    expected = """
      Before: 25 readings
      After: 3 readings
      Measured region: 32 triangles within speed 80.000 to 120.00 and flow 160.00 to 240.00

      Differences are after minus before, in percentage points, with ± at 95%.

      Overall offset: +0.300 ± 0.092, but too few points share it to call it uniform
        Shared by 2 of 3 operating points
        Uncertainty: measurement 0.092, drift 0.000, interpolation 0.000, calibration 0.000

      Weighted average efficiency: +1.000 ± 0.113, better
        Before 92.800, after 93.800
        Uncertainty: measurement 0.113, drift 0.000, interpolation 0.000, calibration 0.000

      Duty points: 2
        point      speed    flow  weight  before   after      difference  verdict
        measured  100.00  220.00  100.0%  92.800  93.800  +1.000 ± 0.113  better
        between   100.00  200.00    0.0%  93.000                          not comparable: only before covers it
      Caution: the after campaign is too sparse to show the hill's curvature at 1 duty point.
      Caution: the after campaign has fewer than six operating points, so nothing between them is compared.

      Later points: 3
        better             3
        worse              0
        indistinguishable  0
        not comparable     0

      Regions of local change: none

      Worth measuring again: 1
        point    speed    flow      difference  why
        line 4  100.00  220.00  +1.000 ± 0.113  stands out, but its neighbors don't confirm it

      Caution: the before campaign repeats no reference point, so its drift is unknown.
      Caution: the before campaign has no calibration uncertainty, so ± may be too small.
      Caution: the after campaign repeats no reference point, so its drift is unknown.
      Caution: the after campaign has no calibration uncertainty, so ± may be too small.

      """
    later = "n,q,eta\n90,180,93\n110,180,93\n100,220,93.8\n"
    loads = "id,speed,flow,weight\nmeasured,100,220,1\nbetween,100,200,0\n"
    inputs = Inputs {
      formulas: uncalibrated_formulas,
      before: measured(lab.coarse_grid, lab.low_hill),
      after: later,
      duty: loads,
    }

    expect inputs.run() == CommandResult { stdout: expected }
  })
}

test "the duty's cautions count its compared points, whatever their weight" with scenarios {
  with_tool(() => {
    printed = Inputs {
      formulas: uncalibrated_formulas,
      before: measured(lab.grid(lab.coarse_speeds, [180.0, 220.0], swept: :speed), lab.steep_hill),
      after: measured(curved_sweep(sweep_speeds), lab.steep_hill),
      duty: duty_of("100,200,1\n90,200.4,-0\n100,201,0\n70,203.6,0\n"),
    }.run().stdout

    expected = """
        line 5  70.000  203.60    0.0%          91.148                  not comparable: only after covers it
      Caution: the before campaign is too sparse to show the hill's curvature at 2 duty points.
      Caution: the after campaign is too sparse to show the hill's curvature at 2 duty points.
      Caution: the after campaign has all its points along one curve, so nothing between them is compared.

      Later points: 13
      """
    expect printed.contains(expected) and not printed.contains("-0.0%")
  })
}

test "a gap in the later campaign leaves a duty point uncovered, unless --max-gap allows it"
    with scenarios {
  with_tool(() => {
    speeds = [80.0, 82.0, 84.0, 86.0, 114.0, 116.0, 118.0, 120.0]
    later = measured(lab.grid(speeds, lab.coarse_flows, swept: :speed), lab.steep_hill)
    (options, ending) = each(("", "only before covers it"), ("--max-gap 2", "indistinguishable"))
    inputs = Inputs {
      formulas: uncalibrated_formulas,
      before: measured(lab.coarse_grid, lab.steep_hill),
      after: later,
      duty: duty_of("100,200,1"),
    }

    expect inputs.run(options).stdout.contains("{ending}\n\nLater points")
  })
}

test "--duty changes neither the rest of the report nor --points" with scenarios {
  with_tool(() => {
    printed = Inputs { ..small, duty: duty_of("0.2,2,1\n") }.run("--points with").stdout
    expect small.run("--points without").exit_code == 0
    expect read_file("with") == read_file("without")

    (opening, some(closing)) = small_report.cut_text("Later points") else panic("it has the counts")
    expect printed.starts_with(opening) and printed.ends_with("\n\nLater points{closing}")
  })
}
