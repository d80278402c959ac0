// The regions in the report, and its advice on what to measure again.
import server/scenarios { CommandResult }
import ../main { Inputs, as_campaign, small, with_ids, with_tool }

test "a local loss is printed as below the offset" with scenarios {
  with_tool(() => {
    after = small.after.replace("85.6", "83.6").replace("86.6", "84.6").replace("87.6", "85.6")
    report_text = Inputs { ..small, after }.run().stdout

    // Point b was as low already, and no later point lies between it and g.
    expect report_text.contains("1. 4 points below the offset, by -1.000 on average")
    expect report_text.contains("With the offset included: 4 worse\n")
  })
}

// B13 is 1.5 too low.
test "a region that one bad earlier reading could explain names it" with scenarios {
  with_tool(() => {
    first = """
      B1,79.6,160.8,91.816 B2,80.3,179.4,92.4 B3,80,199.9,92.6 B4,80.2,220.7,92.394
      B5,79.5,238.9,91.823 B6,90.4,159.8,92.1 B7,90.3,178.8,92.681 B8,89.9,200.5,92.898
      B9,89.7,221.1,92.671 B10,90.5,238.9,92.153 B11,99.4,160.1,92.204 B12,100.5,179.7,92.794
      B13,99.7,199.8,91.5 B14,99.4,219.3,92.813 B15,99.9,240,92.2 B16,109.7,159.4,92.082
      B17,109.7,179.9,92.704 B18,109.7,198.9,92.905 B19,110.4,220.1,92.69 B20,110.2,239.2,92.128
      B21,120.6,160.9,91.811 B22,119.5,179.6,92.412 B23,120.3,200.5,92.588 B24,120.5,219.8,92.384
      B25,120.4,240.4,91.768
      """
    later = """
      A1,82.7,166.1,92.126 A2,82.8,188.2,92.635 A3,83.2,211,92.657 A4,82.4,234.8,92.085
      A5,116.7,165.4,92.123 A6,117.6,187.9,92.617 A7,117.4,211.9,92.626 A8,117.2,233.2,92.153
      A9,100.1,200.1,93.0 A10,99.4,200.4,93.0 A11,99.7,199.1,93.0
      """
    expected = """
      Before: 25 readings
      After: 11 readings
      Measured region: 38 triangles within speed 79.500 to 120.60 and flow 159.40 to 240.40
        Left out as gaps: 2 with a side over 0.709 of the range (--max-gap)

      Differences are after minus before, in percentage points, with ± at 95%.

      Overall offset: -0.004 ± 0.401, indistinguishable
        Shared by 8 of 11 operating points
        Uncertainty: measurement 0.089, drift 0.000, interpolation 0.352, calibration 0.170

      Later points: 11
        better             3
        worse              0
        indistinguishable  8
        not comparable     0

      Regions of local change: 1
        1. 3 points above the offset, by +1.432 on average and +1.455 ± 0.432 at the peak
           Speed 99.400 to 100.10, flow 199.10 to 200.40
           With the offset included: 3 better
           Points: A9, A10, A11
           All of them lean on one reading of the first campaign, so check it: B13

      Worth measuring again: none

      Caution: the before campaign repeats no reference point, so its drift is unknown.
      Caution: the after campaign repeats no reference point, so its drift is unknown.

      """
    inputs = Inputs { before: as_campaign(first, with_ids), after: as_campaign(later, with_ids) }
    expect inputs.run() == CommandResult { stdout: expected }
  })
}

test "a region lists its first 15 points" with scenarios {
  with_tool(() => {
    first = """
      B1,79.8,159.4,91.768 B2,79.9,175.4,92.293 B3,79.7,191.8,92.554 B4,80.3,208.5,92.576
      B5,80.2,223.6,92.329 B6,80,239.6,91.816 B7,87.7,159.4,92.025 B8,87.8,176.7,92.58
      B9,88.3,192.5,92.835 B10,88.2,207.5,92.833 B11,87.8,224.2,92.558 B12,88.2,240.6,92.037
      B13,96.3,159.3,92.158 B14,96.1,176.3,92.704 B15,96,191.5,92.948 B16,96,207.3,92.957
      B17,96.3,224.6,92.684 B18,96,239.7,92.196 B19,104.3,160.1,92.186 B20,104.3,176.6,92.708
      B21,104,191.9,92.951 B22,104.1,207.9,92.952 B23,103.7,223.7,92.705 B24,104.3,239.3,92.209
      B25,111.6,160.2,92.073 B26,111.8,176.1,92.575 B27,112,191.7,92.822 B28,112.4,207.5,92.818
      B29,111.9,223.5,92.582 B30,112.1,239.6,92.07 B31,119.9,160.4,91.82 B32,119.9,176.1,92.318
      B33,120.3,191.4,92.551 B34,119.6,207.6,92.587 B35,120.2,224.2,92.299 B36,119.8,239.7,91.82
      """
    later = """
      A1,82.1,164.4,92.346 A2,82.2,176.7,92.712 A3,82.2,188.7,92.919 A4,81.6,199.9,92.961
      A5,82.4,212.2,92.916 A6,82.3,223.4,93.442 A7,82,235.6,93.07 A8,88,164.1,92.512
      A9,87.6,175.5,91.346 A10,87.8,188.7,93.087 A11,88.2,199.5,93.161 A12,88.2,211.4,93.096
      A13,88.1,223.4,93.637 A14,87.6,236.6,93.227 A15,93.8,163.5,92.595 A16,94.4,176.6,92.995
      A17,93.8,188.7,93.198 A18,94,200.3,93.264 A19,93.8,212.7,93.181 A20,94.2,224.7,93.738
      A21,94.3,235.7,93.407 A22,99.9,163.5,92.634 A23,99.7,175.3,92.995 A24,99.8,188.2,93.23
      A25,99.6,200.3,93.3 A26,99.9,211.7,93.232 A27,100.3,224,93.813 A28,99.9,236,93.452
      A29,106.2,163.3,92.588 A30,106.4,175.2,92.952 A31,106.2,188.6,93.197 A32,105.6,200.5,93.269
      A33,105.9,212.1,93.192 A34,105.6,223.3,93.82 A35,105.7,236.7,93.417 A36,111.8,164.4,92.527
      A37,112.3,176.7,92.877 A38,111.9,187.8,93.084 A39,112,200.4,93.156 A40,111.7,212.4,93.933
      A41,112.2,224.6,93.697 A42,111.6,236.7,93.338 A43,117.7,163.7,92.328 A44,118.1,176.7,92.701
      A45,117.9,188.7,92.916 A46,118,199.7,92.976 A47,117.9,211.5,93.785 A48,117.7,223.4,93.584
      A49,118.2,236.8,93.164
      """
    expected = """
      Before: 36 readings
      After: 48 readings
        Skipped: A9
      Measured region: 57 triangles within speed 79.700 to 120.30 and flow 159.30 to 240.60
        Left out as gaps: 4 with a side over 0.567 of the range (--max-gap)

      Differences are after minus before, in percentage points, with ± at 95%.

      Overall offset: +0.300 ± 0.175, better
        Shared by 32 of 48 operating points
        Uncertainty: measurement 0.030, drift 0.000, interpolation 0.031, calibration 0.170

      Later points: 49
        better             48
        worse               0
        indistinguishable   0
        not comparable      1

      Regions of local change: 1
        1. 16 points above the offset, by +0.807 on average and +0.872 ± 0.125 at the peak
           Speed 82.000 to 118.20, flow 211.50 to 236.80
           With the offset included: 16 better
           Points: A6, A7, A13, A14, A20, A21, A27, A28, A34, A35, A40, A41, A42, A47, A48 and 1 more

      Worth measuring again: none

      Caution: the before campaign repeats no reference point, so its drift is unknown.
      Caution: the after campaign repeats no reference point, so its drift is unknown.

      """
    inputs = Inputs { before: as_campaign(first, with_ids), after: as_campaign(later, with_ids) }
    expect inputs.run("--skip-after A9") == CommandResult { stdout: expected }
  })
}

test "the 15 most pressing points to measure again are listed" with scenarios {
  with_tool(() => {
    first = """
      B1,79.6,160.8,89.799 B2,80.3,179.4,91.023 B3,80,199.9,91.4 B4,80.2,220.7,91.003
      B5,79.5,238.9,89.806 B6,90.4,159.8,91.015 B7,90.3,178.8,92.174 B8,89.9,200.5,92.592
      B9,89.7,221.1,92.13 B10,90.5,238.9,91.126 B11,99.4,160.1,91.407 B12,100.5,179.7,92.587
      B13,99.7,199.8,93.0 B14,99.4,219.3,92.626 B15,99.9,240,91.4 B16,109.7,159.4,90.975
      B17,109.7,179.9,92.22 B18,109.7,198.9,92.622 B19,110.4,220.1,92.163 B20,110.2,239.2,91.047
      B21,120.6,160.9,89.774 B22,119.5,179.6,91.063 B23,120.3,200.5,91.351 B24,120.5,219.8,90.927
      B25,120.4,240.4,89.703
      """
    later = """
      A1,79.6,160.8,89.799 A2,80,199.9,92.4 A3,79.5,238.9,89.806 A4,90.3,178.8,92.174
      A5,89.7,221.1,92.13 A6,99.4,160.1,91.407 A7,99.7,199.8,93.0 A8,99.9,240,91.4
      A9,109.7,179.9,92.22 A10,110.4,220.1,92.163 A11,120.6,160.9,89.774 A12,120.3,200.5,91.551
      A13,120.4,240.4,89.703 A14,95,170,92.25 A15,80,250,88.9 A16,83,250,89.344 A17,86,250,89.716
      A18,89,250,90.016 A19,92,250,90.244 A20,95,250,90.4 A21,98,250,90.484 A22,101,250,90.496
      A23,104,250,90.436 A24,107,250,90.304 A25,110,250,90.1 A26,113,250,89.824 A27,116,250,89.476
      A28,119,250,89.056
      """
    expected = """
      Before: 25 readings
      After: 28 readings
      Measured region: 38 triangles within speed 79.500 to 120.60 and flow 159.40 to 240.40
        Left out as gaps: 2 with a side over 0.709 of the range (--max-gap)

      Differences are after minus before, in percentage points, with ± at 95%.

      Overall offset: 0.000 ± 0.174, indistinguishable
        Shared by 11 of 14 operating points
        Uncertainty: measurement 0.039, drift 0.000, interpolation 0.000, calibration 0.170

      Later points: 28
        better              1
        worse               0
        indistinguishable  13
        not comparable     14

      Regions of local change: none

      Worth measuring again: 17
        point   speed    flow      difference  why
        A2     80.000  199.90  +1.000 ± 0.204  stands out, but its neighbors don't confirm it
        A14    95.000  170.00  +0.250 ± 0.267  stands out, but its neighbors don't confirm it
        A12    120.30  200.50  +0.200 ± 0.204  stands out, but its neighbors don't confirm it
        A15    80.000  250.00                  outside the measured region: move inside it
        A16    83.000  250.00                  outside the measured region: move inside it
        A17    86.000  250.00                  outside the measured region: move inside it
        A18    89.000  250.00                  outside the measured region: move inside it
        A19    92.000  250.00                  outside the measured region: move inside it
        A20    95.000  250.00                  outside the measured region: move inside it
        A21    98.000  250.00                  outside the measured region: move inside it
        A22    101.00  250.00                  outside the measured region: move inside it
        A23    104.00  250.00                  outside the measured region: move inside it
        A24    107.00  250.00                  outside the measured region: move inside it
        A25    110.00  250.00                  outside the measured region: move inside it
        A26    113.00  250.00                  outside the measured region: move inside it
        and 2 more

      Caution: the before campaign repeats no reference point, so its drift is unknown.
      Caution: the after campaign repeats no reference point, so its drift is unknown.

      """
    inputs = Inputs { before: as_campaign(first, with_ids), after: as_campaign(later, with_ids) }
    expect inputs.run() == CommandResult { stdout: expected }
  })
}
