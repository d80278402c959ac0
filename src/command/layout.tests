// What's compared, and with which cautions, for each layout of the first campaign.
import random
import server/scenarios { CommandResult }
import ../lab
import ../main {
  Inputs, as_campaign, calibrated_formulas, curved_sweep, measured, no_region, printed_counts,
  printed_offset, small, sweep_speeds, uncalibrated_formulas, with_ids, with_tool,
}

test "--max-gap narrows the measured region" with scenarios {
  with_tool(() => {
    report_text = small.run("--max-gap 0.7").stdout
    expect report_text.contains("Left out as gaps: 8 with a side over 0.700")
    expect report_text.contains("not comparable     11\n")
    expect small.run("--max-gap 0").exit_code == 2
  })
}

test "a campaign that can't be compared is still counted, with cautions" with scenarios {
  with_tool(() => {
    inputs = Inputs { ..small, formulas: small.formulas.replace("calibration = 0.1", "") }
    one = "n,q,eta\n1,1,90\n"
    result = Inputs { ..inputs, before: one }.run()
    expect result.exit_code == 0
    expect result.stdout.contains("Overall offset: unknown")
    expect result.stdout.contains("not comparable     11\n")
    expect result.stdout.contains("the before campaign repeats no reference point")
    expect result.stdout.contains("the after campaign has no calibration uncertainty")
    expect result.stdout.contains("the before campaign has fewer than six operating points")

    six = "n,q,eta\n1,1,80\n2,1,80\n3,1,80\n1,3,80\n2,3,80\n3,3,80\n"
    expect Inputs { ..inputs, before: six }.run().stdout
      .ends_with("curvature at 10 later points.\n")
    expect Inputs { ..inputs, after: one }.run().stdout.contains("too few points share it")
  })
}

test "an unchanged turbine isn't better inside four earlier points" with scenarios {
  with_tool(() => {
    corners = [(80.0, 180.0), (120.0, 180.0), (80.0, 220.0), (120.0, 220.0)]
    later = [(100.0, 200.0), (95.0, 195.0), (105.0, 195.0), (100.0, 207.0), (80.0, 180.0)]
    printed = Inputs {
      formulas: uncalibrated_formulas,
      before: measured(corners, lab.steep_hill),
      after: measured(later, lab.steep_hill),
    }.run().stdout

    expect printed_counts(printed) == [0, 0, 1, 4]
    expect printed.contains("Regions of local change: none\n")
    expect printed.ends_with(
      "\nCaution: the before campaign has fewer than six operating points, so nothing between them is compared.\n"
    )
  })
}

test "three points that are each measured three times are thin, with or without labels"
    with scenarios {
  with_tool(() => {
    is_labeled = each(true, false)
    rows = lab.grid([100.0, 99.7, 100.3], [160.0, 200.0, 240.0]).map(((n, q)) => {
      label = if is_labeled { "R{q}" } else { "" }
      "{n},{q},{lab.dipped_hill(n, q).to_fixed(4)},{label}\n"
    })

    printed = Inputs {
      before: "n,q,eta,reference\n" + rows.join(""),
      after: measured(lab.grid([100.0], lab.steps(165.0, 235.0, 15)), lab.dipped_hill, digits: 4),
    }.run().stdout

    expect printed_counts(printed) == [0, 0, 0, 15] and printed.contains(no_region)
    expect printed.ends_with(
      "\nCaution: the before campaign has fewer than six operating points, so nothing between them is compared.\n"
    )
  })
}

test "an unchanged turbine isn't better just beside one curved sweep" with scenarios {
  with_tool(() => {
    later = curved_sweep(List.filled_by(10, i => 82.0 + 4.0 * F64(i)), more_flow: 1.0)
    printed = Inputs {
      formulas: uncalibrated_formulas,
      before: measured(curved_sweep(sweep_speeds), lab.steep_hill),
      after: measured(later, lab.steep_hill),
    }.run().stdout

    expect printed_counts(printed) == [0, 0, 0, 10]
    expect printed.contains("Overall offset: unknown")
    expect printed.contains("Regions of local change: none\n")
    expect printed.ends_with(
      "\nCaution: the before campaign has all its points along one curve, so nothing between them is compared.\n"
    )
  })
}

test "a gain is found at the points of one curved sweep" with scenarios {
  with_tool(() => {
    sweep = curved_sweep(sweep_speeds)
    printed = Inputs {
      formulas: uncalibrated_formulas,
      before: measured(sweep, lab.steep_hill),
      after: measured(sweep, lab.steep_hill, gain: 0.3),
    }.run().stdout

    expect printed_counts(printed) == [13, 0, 0, 0]
    expect printed.contains("Overall offset: +0.300 ± 0.031, better\n")
    expect printed.contains("Regions of local change: none\n")
  })
}

test "a loss is found at one curved sweep's own points, and nothing beside them is compared"
    with scenarios {
  with_tool(() => {
    first = """
      B1,70,203.62,89.387 B2,76,202.32,90.691 B3,82,201.31,91.702 B4,88,200.58,92.424
      B5,94,200.14,92.856 B6,100,199.98,93.0 B7,106,200.12,92.856 B8,112,200.55,92.424
      B9,118,201.27,91.702 B10,124,202.27,90.691 B11,130,203.57,89.387
      """
    later = """
      A1,82,201.31,91.302 A2,94,200.14,92.456 A3,100,199.98,92.6 A4,118,201.27,91.302
      A5,97,201,92.563 A6,109,201.5,92.274
      """
    expected = """
      Before: 11 readings
      After: 6 readings
      Measured region: 9 triangles within speed 70.000 to 130.00 and flow 199.98 to 203.62

      Differences are after minus before, in percentage points, with ± at 95%.

      Overall offset: -0.400 ± 0.179, worse
        Shared by 4 of 4 operating points
        Uncertainty: measurement 0.057, drift 0.000, interpolation 0.000, calibration 0.170

      Later points: 6
        better             0
        worse              4
        indistinguishable  0
        not comparable     2

      Regions of local change: none

      Worth measuring again: 2
        point   speed    flow  difference  why
        A5     97.000  201.00              outside the measured region: move inside it
        A6     109.00  201.50              outside the measured region: move inside it

      Caution: the before campaign repeats no reference point, so its drift is unknown.
      Caution: the after campaign repeats no reference point, so its drift is unknown.
      Caution: the before campaign is too sparse to show the hill's curvature at 4 later points.
      Caution: the before campaign has all its points along one curve, so nothing between them is compared.

      """
    inputs = Inputs { before: as_campaign(first, with_ids), after: as_campaign(later, with_ids) }
    expect inputs.run() == CommandResult { stdout: expected }
  })
}

// In these first campaigns, each word is a row.
const crossing_sweeps = """
  99.9,160,91.4 99.8,170,92.06 100.5,180,92.63 99.6,190,92.87 100.4,200,93.06
  100.4,210,92.84 100.5,220,92.57 99.9,230,92.15 99.8,240,91.4 80,200.3,91.34
  85,200.9,92.16 90,199.7,92.55 95,200.6,92.92 105,199.4,92.85 110,199.2,92.6
  115,199.5,92.07 120,199.6,91.41
  """

const parallel_sweeps = """
  95,160.2,91.3 95.1,170.5,92.05 95.4,179.5,92.5 94.8,189.6,92.78 95.1,200.3,92.92
  95.6,210.5,92.75 95.1,219.6,92.5 95.4,229.8,91.95 95.1,239.8,91.27 104.7,159.7,91.29
  104.9,170,92.08 104.7,179.6,92.48 105.3,189.6,92.83 104.6,199.4,92.91 104.7,209.6,92.84
  105.2,220.1,92.48 105.4,230.3,91.96 105.4,239.4,91.34
  """

const three_sweeps = """
  90.3,160,91.0236 90.1,169.4,91.6716 89.8,179.6,92.1677 89.7,190.2,92.4796
  90,200.6,92.5996 90.3,210.3,92.5175 90.2,219.6,92.2317 89.9,229.4,91.7276
  89.7,239.9,90.9836 99.8,160.3,91.4238 100.1,170.6,92.1356 100.3,180.1,92.6036
  100.2,189.5,92.8896 99.9,199.5,92.9997 99.7,210,92.8996 99.9,220.6,92.5756
  100.2,230.4,92.0757 100.3,239.8,91.4156 110.1,159.4,90.9436 109.8,169.6,91.6917
  109.7,180.2,92.2316 110,190.6,92.5116 110.3,200.3,92.5756 110.2,209.6,92.4917
  109.9,219.4,92.2316 109.7,229.9,91.7296 109.8,240.5,90.9756
  """

test "two sweeps that wobble are too sparse, whether they cross or not" with scenarios {
  with_tool(() => {
    (earlier, later, formulas) = each(
      (
        crossing_sweeps,
        lab.grid([92.0, 96.0, 104.0, 108.0], [184.0, 192.0, 208.0, 216.0], swept: :speed),
        calibrated_formulas,
      ),
      (
        parallel_sweeps,
        lab.grid([97.5, 100.0, 102.5], lab.steps(165.0, 235.0, 8)),
        uncalibrated_formulas,
      ),
    )
    printed = Inputs {
      formulas,
      before: as_campaign(earlier),
      after: measured(later, lab.round_hill, digits: 4),
    }.run().stdout

    expect printed_counts(printed) == [0, 0, later.size, 0] and printed.contains(no_region)
    expect printed_offset(printed).2 == "indistinguishable"
    expect printed.ends_with(
      "\nCaution: the before campaign is too sparse to show the hill's curvature at {later.size} later points.\n"
    )
  })
}

test "three sweeps that wobble show a gain" with scenarios {
  with_tool(() => {
    later = lab.grid([93.0, 97.0, 103.0, 107.0], [175.0, 195.0, 205.0, 225.0], swept: :speed)
    printed = Inputs {
      before: as_campaign(three_sweeps),
      after: measured(later, lab.round_hill, gain: 0.5, digits: 4),
    }.run().stdout

    expect printed_counts(printed) == [16, 0, 0, 0] and printed.contains(no_region)
    (difference, _, words) = printed_offset(printed)
    expect words == "better" and difference.is_near(0.5, 0.01)
    expect not printed.contains("too sparse") and not printed.contains("nothing between them")
  })
}

test "an unchanged turbine isn't better inside three sweeps in a U, in any order" with scenarios {
  with_tool(() => {
    var earlier = each(lab.Opening.all).sweeps(lab.speeds, lab.flows), rng = random.new(0)
    later = lab.grid(lab.speeds[2..7], lab.flows[2..7])
    for _ in 0..5 {
      printed = Inputs {
        before: measured(earlier, lab.skewed_hill, digits: 4),
        after: measured(later, lab.skewed_hill, digits: 4),
      }.run().stdout

      expect printed_counts(printed) == [0, 0, 25, 0] and printed.contains(no_region)
      expect printed_offset(printed).2 == "indistinguishable"
      rng.shuffle(edit earlier)
    }
  })
}

// README.md gives this limit.
test "the inside of a U is compared with a wide ± and a caution, at duty points too"
    with scenarios {
  with_tool(() => {
    first = """
      B1,79.8,160.6,91.816 B2,79.8,170.2,92.148 B3,79.8,179.7,92.386 B4,80.3,189.7,92.559
      B5,80.1,200,92.604 B6,80,210,92.55 B7,79.8,220.4,92.384 B8,79.8,229.7,92.151
      B9,79.7,239.7,91.8 B10,89.9,160.5,92.118 B11,99.9,159.5,92.18 B12,109.9,160.6,92.126
      B13,119.7,160.1,91.816 B14,119.9,170.2,92.16 B15,119.9,180.2,92.408 B16,120,190.2,92.552
      B17,120.2,200.1,92.592 B18,119.8,209.5,92.563 B19,120.3,220,92.388 B20,119.8,230.5,92.143
      B21,120,240.3,91.788
      """
    later = """
      A1,88,169.7,92.697 A2,87.6,190.9,93.105 A3,87.4,210,93.091 A4,88.5,229,92.747
      A5,96.1,170.3,92.844 A6,95.4,189.7,93.226 A7,96.2,209.9,93.237 A8,96.3,229.2,92.86
      A9,103.7,169.1,92.809 A10,104,191,93.243 A11,104.1,210.7,93.226 A12,103.9,230.6,92.817
      A13,111.5,169.5,92.703 A14,112.2,190.5,93.106 A15,111.9,209,93.118 A16,111.7,229.3,92.734
      """
    expected = """
      Before: 21 readings
      After: 16 readings
      Measured region: 32 triangles within speed 79.700 to 120.30 and flow 159.50 to 240.30

      Differences are after minus before, in percentage points, with ± at 95%.

      Overall offset: +0.300 ± 2.083, indistinguishable
        Shared by 16 of 16 operating points
        Uncertainty: measurement 0.045, drift 0.000, interpolation 2.075, calibration 0.170

      Weighted average efficiency: +0.300 ± 2.898, indistinguishable
        Before 92.915, after 93.215
        Uncertainty: measurement 0.089, drift 0.000, interpolation 2.891, calibration 0.170
        Beyond the offset: 0.000 ± 3.560, indistinguishable

      Duty points: 2
        point   speed    flow  weight  before   after      difference  verdict
        best   101.00  203.00   75.0%  92.995  93.294  +0.300 ± 3.628  indistinguishable
        part   94.000  176.00   25.0%  92.676  92.976  +0.300 ± 0.729  indistinguishable
      Caution: the before campaign is too sparse to show the hill's curvature at 2 duty points.

      Later points: 16
        better              2
        worse               0
        indistinguishable  14
        not comparable      0

      Regions of local change: none

      Worth measuring again: 14
        point   speed    flow      difference  why
        A10    104.00  191.00  +0.299 ± 2.132  interpolation hides the answer: move nearer an earlier point
        A7     96.200  209.90  +0.300 ± 3.440  interpolation hides the answer: move nearer an earlier point
        A12    103.90  230.60  +0.300 ± 3.450  interpolation hides the answer: move nearer an earlier point
        A4     88.500  229.00  +0.300 ± 2.458  interpolation hides the answer: move nearer an earlier point
        A5     96.100  170.30  +0.300 ± 0.561  interpolation hides the answer: move nearer an earlier point
        A6     95.400  189.70  +0.300 ± 1.735  interpolation hides the answer: move nearer an earlier point
        A3     87.400  210.00  +0.300 ± 2.164  interpolation hides the answer: move nearer an earlier point
        A2     87.600  190.90  +0.300 ± 0.823  interpolation hides the answer: move nearer an earlier point
        A16    111.70  229.30  +0.300 ± 2.335  interpolation hides the answer: move nearer an earlier point
        A9     103.70  169.10  +0.300 ± 1.350  interpolation hides the answer: move nearer an earlier point
        A14    112.20  190.50  +0.300 ± 1.762  interpolation hides the answer: move nearer an earlier point
        A11    104.10  210.70  +0.300 ± 3.408  interpolation hides the answer: move nearer an earlier point
        A15    111.90  209.00  +0.300 ± 2.287  interpolation hides the answer: move nearer an earlier point
        A8     96.300  229.20  +0.300 ± 3.493  interpolation hides the answer: move nearer an earlier point

      Caution: the before campaign repeats no reference point, so its drift is unknown.
      Caution: the after campaign repeats no reference point, so its drift is unknown.
      Caution: the before campaign is too sparse to show the hill's curvature at 14 later points.

      """
    inputs = Inputs {
      before: as_campaign(first, with_ids),
      after: as_campaign(later, with_ids),
      duty: "id,speed,flow,weight\nbest,101,203,3\npart,94,176,1\n",
    }

    expect inputs.run() == CommandResult { stdout: expected }
  })
}
