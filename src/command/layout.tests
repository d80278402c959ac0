// What's compared, and with which cautions, for each layout of the first campaign.
import random
import server/scenarios
import ../lab
import ../main {
  Inputs, as_campaign, calibrated_formulas, curved_sweep, measured, no_region, printed_counts,
  printed_offset, small, sweep_speeds, uncalibrated_formulas, with_tool,
}

test "--max-gap narrows the measured region" with scenarios {
  with_tool(() => {
    report_text = small.run("--max-gap 0.7").stdout
    expect report_text.contains("Left out as gaps: 8 with a side over 0.700")
    expect report_text.contains("not comparable     11\n")
    expect small.run("--max-gap 0").exit_code == 2
  })
}

test "a campaign that can't be compared is still counted, with cautions" with scenarios {
  with_tool(() => {
    inputs = Inputs { ..small, formulas: small.formulas.replace("calibration = 0.1", "") }
    one = "n,q,eta\n1,1,90\n"
    result = Inputs { ..inputs, before: one }.run()
    expect result.exit_code == 0
    expect result.stdout.contains("Overall offset: unknown")
    expect result.stdout.contains("not comparable     11\n")
    expect result.stdout.contains("the before campaign repeats no reference point")
    expect result.stdout.contains("the after campaign has no calibration uncertainty")
    expect result.stdout.contains("the before campaign has fewer than six operating points")

    six = "n,q,eta\n1,1,80\n2,1,80\n3,1,80\n1,3,80\n2,3,80\n3,3,80\n"
    expect Inputs { ..inputs, before: six }.run().stdout
      .ends_with("curvature at 10 later points.\n")
    expect Inputs { ..inputs, after: one }.run().stdout.contains("too few points share it")
  })
}

test "an unchanged turbine isn't better inside four earlier points" with scenarios {
  with_tool(() => {
    corners = [(80.0, 180.0), (120.0, 180.0), (80.0, 220.0), (120.0, 220.0)]
    later = [(100.0, 200.0), (95.0, 195.0), (105.0, 195.0), (100.0, 207.0), (80.0, 180.0)]
    printed = Inputs {
      formulas: uncalibrated_formulas,
      before: measured(corners, lab.steep_hill),
      after: measured(later, lab.steep_hill),
    }.run().stdout

    expect printed_counts(printed) == [0, 0, 1, 4]
    expect printed.contains("Regions of local change: none\n")
    expect printed.ends_with(
      "\nCaution: the before campaign has fewer than six operating points, so nothing between them is compared.\n"
    )
  })
}

test "three points that are each measured three times are thin, with or without labels"
    with scenarios {
  with_tool(() => {
    is_labeled = each(true, false)
    rows = lab.grid([100.0, 99.7, 100.3], [160.0, 200.0, 240.0]).map(((n, q)) => {
      label = if is_labeled { "R{q}" } else { "" }
      "{n},{q},{lab.dipped_hill(n, q).to_fixed(4)},{label}\n"
    })

    printed = Inputs {
      before: "n,q,eta,reference\n" + rows.join(""),
      after: measured(lab.grid([100.0], lab.steps(165.0, 235.0, 15)), lab.dipped_hill, digits: 4),
    }.run().stdout

    expect printed_counts(printed) == [0, 0, 0, 15] and printed.contains(no_region)
    expect printed.ends_with(
      "\nCaution: the before campaign has fewer than six operating points, so nothing between them is compared.\n"
    )
  })
}

test "an unchanged turbine isn't better just beside one curved sweep" with scenarios {
  with_tool(() => {
    later = curved_sweep(List.filled_by(10, i => 82.0 + 4.0 * F64(i)), more_flow: 1.0)
    printed = Inputs {
      formulas: uncalibrated_formulas,
      before: measured(curved_sweep(sweep_speeds), lab.steep_hill),
      after: measured(later, lab.steep_hill),
    }.run().stdout

    expect printed_counts(printed) == [0, 0, 0, 10]
    expect printed.contains("Overall offset: unknown")
    expect printed.contains("Regions of local change: none\n")
    expect printed.ends_with(
      "\nCaution: the before campaign has all its points along one curve, so nothing between them is compared.\n"
    )
  })
}

test "a gain is found at the points of one curved sweep" with scenarios {
  with_tool(() => {
    sweep = curved_sweep(sweep_speeds)
    printed = Inputs {
      formulas: uncalibrated_formulas,
      before: measured(sweep, lab.steep_hill),
      after: measured(sweep, lab.steep_hill, gain: 0.3),
    }.run().stdout

    expect printed_counts(printed) == [13, 0, 0, 0]
    expect printed.contains("Overall offset: +0.300 ± 0.031, better\n")
    expect printed.contains("Regions of local change: none\n")
  })
}

// In these first campaigns, each word is a row.
const crossing_sweeps = """
  99.9,160,91.4 99.8,170,92.06 100.5,180,92.63 99.6,190,92.87 100.4,200,93.06
  100.4,210,92.84 100.5,220,92.57 99.9,230,92.15 99.8,240,91.4 80,200.3,91.34
  85,200.9,92.16 90,199.7,92.55 95,200.6,92.92 105,199.4,92.85 110,199.2,92.6
  115,199.5,92.07 120,199.6,91.41
  """

const parallel_sweeps = """
  95,160.2,91.3 95.1,170.5,92.05 95.4,179.5,92.5 94.8,189.6,92.78 95.1,200.3,92.92
  95.6,210.5,92.75 95.1,219.6,92.5 95.4,229.8,91.95 95.1,239.8,91.27 104.7,159.7,91.29
  104.9,170,92.08 104.7,179.6,92.48 105.3,189.6,92.83 104.6,199.4,92.91 104.7,209.6,92.84
  105.2,220.1,92.48 105.4,230.3,91.96 105.4,239.4,91.34
  """

const three_sweeps = """
  90.3,160,91.0236 90.1,169.4,91.6716 89.8,179.6,92.1677 89.7,190.2,92.4796
  90,200.6,92.5996 90.3,210.3,92.5175 90.2,219.6,92.2317 89.9,229.4,91.7276
  89.7,239.9,90.9836 99.8,160.3,91.4238 100.1,170.6,92.1356 100.3,180.1,92.6036
  100.2,189.5,92.8896 99.9,199.5,92.9997 99.7,210,92.8996 99.9,220.6,92.5756
  100.2,230.4,92.0757 100.3,239.8,91.4156 110.1,159.4,90.9436 109.8,169.6,91.6917
  109.7,180.2,92.2316 110,190.6,92.5116 110.3,200.3,92.5756 110.2,209.6,92.4917
  109.9,219.4,92.2316 109.7,229.9,91.7296 109.8,240.5,90.9756
  """

test "two sweeps that wobble are too sparse, whether they cross or not" with scenarios {
  with_tool(() => {
    (earlier, later, formulas) = each(
      (
        crossing_sweeps,
        lab.grid([92.0, 96.0, 104.0, 108.0], [184.0, 192.0, 208.0, 216.0], swept: :speed),
        calibrated_formulas,
      ),
      (
        parallel_sweeps,
        lab.grid([97.5, 100.0, 102.5], lab.steps(165.0, 235.0, 8)),
        uncalibrated_formulas,
      ),
    )
    printed = Inputs {
      formulas,
      before: as_campaign(earlier),
      after: measured(later, lab.round_hill, digits: 4),
    }.run().stdout

    expect printed_counts(printed) == [0, 0, later.size, 0] and printed.contains(no_region)
    expect printed_offset(printed).2 == "indistinguishable"
    expect printed.ends_with(
      "\nCaution: the before campaign is too sparse to show the hill's curvature at {later.size} later points.\n"
    )
  })
}

test "three sweeps that wobble show a gain" with scenarios {
  with_tool(() => {
    later = lab.grid([93.0, 97.0, 103.0, 107.0], [175.0, 195.0, 205.0, 225.0], swept: :speed)
    printed = Inputs {
      before: as_campaign(three_sweeps),
      after: measured(later, lab.round_hill, gain: 0.5, digits: 4),
    }.run().stdout

    expect printed_counts(printed) == [16, 0, 0, 0] and printed.contains(no_region)
    (difference, _, words) = printed_offset(printed)
    expect words == "better" and difference.is_near(0.5, 0.01)
    expect not printed.contains("too sparse") and not printed.contains("nothing between them")
  })
}

test "an unchanged turbine isn't better inside three sweeps in a U, in any order" with scenarios {
  with_tool(() => {
    var earlier = each(lab.Opening.all).sweeps(lab.speeds, lab.flows), rng = random.new(0)
    later = lab.grid(lab.speeds[2..7], lab.flows[2..7])
    for _ in 0..5 {
      printed = Inputs {
        before: measured(earlier, lab.skewed_hill, digits: 4),
        after: measured(later, lab.skewed_hill, digits: 4),
      }.run().stdout

      expect printed_counts(printed) == [0, 0, 25, 0] and printed.contains(no_region)
      expect printed_offset(printed).2 == "indistinguishable"
      rng.shuffle(edit earlier)
    }
  })
}
