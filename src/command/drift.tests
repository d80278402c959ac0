// Runs with repeats of a reference point.
import server/scenarios { CommandResult }
import ../main {
  Inputs, as_campaign, measured, plane, plane_places, uncalibrated_formulas, with_ids, with_tool,
}

// Starts with the times and efficiencies of the middle point's repeats. The plane's other points
// follow at even times, and are 0.5 higher.
fn after_repeats(repeats: [(Int, F64)], first_time: Int, interval: Int) -> Text {
  var rows: List<Text> = repeats.map(((time, eta)) => "{time},3,3,{eta.to_fixed(3)},BEP")
  for i, (n, q) in plane_places.filter(place => place != (3.0, 3.0)) {
    rows.push("{first_time + i * interval},{n},{q},{(plane(n, q) + 0.5).to_fixed(3)},")
  }

  "id,time,n,q,eta,reference\n" + List.filled_by(rows.size, i => "A{i + 1},{rows[i]}\n").join("")
}

test "two reference readings in a row give no drift, and don't hide a gain" with scenarios {
  with_tool(() => {
    later = after_repeats([(0, 89.4), (1, 89.42)], first_time: 2, interval: 1)
    expected = """
      Before: 25 readings
      After: 26 readings
      Measured region: 32 triangles within speed 1.0000 to 5.0000 and flow 1.0000 to 5.0000

      Differences are after minus before, in percentage points, with ± at 95%.

      Overall offset: +0.500 ± 0.023, better
        Shared by 25 of 25 operating points
        Uncertainty: measurement 0.023, drift 0.000, interpolation 0.000, calibration 0.000

      Later points: 26
        better             26
        worse               0
        indistinguishable   0
        not comparable      0

      Regions of local change: none

      Worth measuring again: none

      Caution: the before campaign repeats no reference point, so its drift is unknown.
      Caution: the before campaign has no calibration uncertainty, so ± may be too small.
      Caution: the after campaign's reference repeats are too close in time, so its drift is unknown.
      Caution: the after campaign has no calibration uncertainty, so ± may be too small.

      """
    inputs = Inputs {
      formulas: uncalibrated_formulas,
      before: measured(plane_places, plane),
      after: later,
    }

    expect inputs.run() == CommandResult { stdout: expected }
  })
}

test "repeats at the same time still show how much readings scatter" with scenarios {
  with_tool(() => {
    later = after_repeats([(0, 89.1), (0, 89.4), (0, 89.7)], first_time: 1, interval: 1)
    expected = """
      Before: 25 readings
      After: 27 readings
      Measured region: 32 triangles within speed 1.0000 to 5.0000 and flow 1.0000 to 5.0000

      Differences are after minus before, in percentage points, with ± at 95%.

      Overall offset: +0.500 ± 0.121, better
        Shared by 25 of 25 operating points
        Uncertainty: measurement 0.121, drift 0.000, interpolation 0.000, calibration 0.000

      Later points: 27
        better              1
        worse               0
        indistinguishable  26
        not comparable      0

      Regions of local change: none

      Worth measuring again: none

      Caution: the before campaign repeats no reference point, so its drift is unknown.
      Caution: the before campaign has no calibration uncertainty, so ± may be too small.
      Caution: the after campaign's reference repeats are too close in time, so its drift is unknown.
      Caution: the after campaign has no calibration uncertainty, so ± may be too small.

      """
    inputs = Inputs {
      formulas: uncalibrated_formulas,
      before: measured(plane_places, plane),
      after: later,
    }

    expect inputs.run() == CommandResult { stdout: expected }
  })
}

test "lines of spaces are skipped, and repeats a tenth of the campaign apart give a drift"
    with scenarios {
  with_tool(() => {
    later = after_repeats([(0, 89.4), (10, 89.4)], first_time: 31, interval: 3)
    expected = """
      Before: 25 readings
      After: 26 readings, corrected for a drift of 0.000 ± 1.131 from 2 reference readings
      Measured region: 32 triangles within speed 1.0000 to 5.0000 and flow 1.0000 to 5.0000

      Differences are after minus before, in percentage points, with ± at 95%.

      Overall offset: +0.500 ± 0.264, better
        Shared by 25 of 25 operating points
        Uncertainty: measurement 0.065, drift 0.256, interpolation 0.000, calibration 0.000

      Later points: 26
        better              6
        worse               0
        indistinguishable  20
        not comparable      0

      Regions of local change: none

      Worth measuring again: 4
        point   speed    flow      difference  why
        A6     4.0000  1.0000  +0.500 ± 0.466  on the edge of its uncertainty
        A7     5.0000  1.0000  +0.500 ± 0.499  on the edge of its uncertainty
        A8     1.0000  2.0000  +0.500 ± 0.533  on the edge of its uncertainty
        A9     2.0000  2.0000  +0.500 ± 0.566  on the edge of its uncertainty

      Caution: the before campaign repeats no reference point, so its drift is unknown.
      Caution: the before campaign has no calibration uncertainty, so ± may be too small.
      Caution: the after campaign has no calibration uncertainty, so ± may be too small.

      """
    inputs = Inputs {
      formulas: uncalibrated_formulas,
      before: measured(plane_places, plane),
      after: later.replace("A5,", "   \nA5,") + " \t \n",
    }

    expect inputs.run() == CommandResult { stdout: expected }
  })
}

test "a repeat that's over 2% from its reference point is refused" with scenarios {
  with_tool(() => {
    first = """
      B1,79.6,160.8,91.816 B2,80.3,179.4,92.4 B3,80,199.9,92.6 B4,80.2,220.7,92.394
      B5,79.5,238.9,91.823 B6,90.4,159.8,92.1 B7,90.3,178.8,92.681 B8,89.9,200.5,92.898
      B9,89.7,221.1,92.671 B10,90.5,238.9,92.153 B11,99.4,160.1,92.204 B12,100.5,179.7,92.794
      B13,99.7,199.8,93.0 B14,99.4,219.3,92.813 B15,99.9,240,92.2 B16,109.7,159.4,92.082
      B17,109.7,179.9,92.704 B18,109.7,198.9,92.905 B19,110.4,220.1,92.69 B20,110.2,239.2,92.128
      B21,120.6,160.9,91.811 B22,119.5,179.6,92.412 B23,120.3,200.5,92.588 B24,120.5,219.8,92.384
      B25,120.4,240.4,91.768
      """
    later = """
      id,n,q,eta,reference
      A1,100,200,93.3,BEP
      A2,90,180,93,
      A3,110,220,93,
      A4,102.3,200,93.295,BEP
      """
    expect Inputs { before: as_campaign(first, with_ids), after: later }.run() == CommandResult {
      exit_code: 1,
      stderr: "hilldiff: after.csv:5: reference \"BEP\" has another speed or flow on line 2\n",
    }
  })
}
