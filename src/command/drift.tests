// Runs with repeats of a reference point.
import server/scenarios { CommandResult }
import ../main { Inputs, measured, plane, plane_places, uncalibrated_formulas, with_tool }

// Starts with the times and efficiencies of the middle point's repeats. The plane's other points
// follow at even times, and are 0.5 higher.
fn after_repeats(repeats: [(Int, F64)], first_time: Int, interval: Int) -> Text {
  var rows: List<Text> = repeats.map(((time, eta)) => "{time},3,3,{eta.to_fixed(3)},BEP")
  for i, (n, q) in plane_places.filter(place => place != (3.0, 3.0)) {
    rows.push("{first_time + i * interval},{n},{q},{(plane(n, q) + 0.5).to_fixed(3)},")
  }

  "id,time,n,q,eta,reference\n" + List.filled_by(rows.size, i => "A{i + 1},{rows[i]}\n").join("")
}

test "two reference readings in a row give no drift, and don't hide a gain" with scenarios {
  with_tool(() => {
    later = after_repeats([(0, 89.4), (1, 89.42)], first_time: 2, interval: 1)
    expected = """
      Before: 25 readings
      After: 26 readings
      Measured region: 32 triangles within speed 1.0000 to 5.0000 and flow 1.0000 to 5.0000

      Differences are after minus before, in percentage points, with ± at 95%.

      Overall offset: +0.500 ± 0.023, better
        Shared by 25 of 25 operating points
        Uncertainty: measurement 0.023, drift 0.000, interpolation 0.000, calibration 0.000

      Later points: 26
        better             26
        worse               0
        indistinguishable   0
        not comparable      0

      Regions of local change: none

      Worth measuring again: none

      Caution: the before campaign repeats no reference point, so its drift is unknown.
      Caution: the before campaign has no calibration uncertainty, so ± may be too small.
      Caution: the after campaign's reference repeats are too close in time, so its drift is unknown.
      Caution: the after campaign has no calibration uncertainty, so ± may be too small.

      """
    inputs = Inputs {
      formulas: uncalibrated_formulas,
      before: measured(plane_places, plane),
      after: later,
    }

    expect inputs.run() == CommandResult { stdout: expected }
  })
}

test "repeats at the same time still show how much readings scatter" with scenarios {
  with_tool(() => {
    later = after_repeats([(0, 89.1), (0, 89.4), (0, 89.7)], first_time: 1, interval: 1)
    expected = """
      Before: 25 readings
      After: 27 readings
      Measured region: 32 triangles within speed 1.0000 to 5.0000 and flow 1.0000 to 5.0000

      Differences are after minus before, in percentage points, with ± at 95%.

      Overall offset: +0.500 ± 0.121, better
        Shared by 25 of 25 operating points
        Uncertainty: measurement 0.121, drift 0.000, interpolation 0.000, calibration 0.000

      Later points: 27
        better              1
        worse               0
        indistinguishable  26
        not comparable      0

      Regions of local change: none

      Worth measuring again: none

      Caution: the before campaign repeats no reference point, so its drift is unknown.
      Caution: the before campaign has no calibration uncertainty, so ± may be too small.
      Caution: the after campaign's reference repeats are too close in time, so its drift is unknown.
      Caution: the after campaign has no calibration uncertainty, so ± may be too small.

      """
    inputs = Inputs {
      formulas: uncalibrated_formulas,
      before: measured(plane_places, plane),
      after: later,
    }

    expect inputs.run() == CommandResult { stdout: expected }
  })
}

test "lines of spaces are skipped, and repeats a tenth of the campaign apart give a drift"
    with scenarios {
  with_tool(() => {
    later = after_repeats([(0, 89.4), (10, 89.4)], first_time: 31, interval: 3)
    expected = """
      Before: 25 readings
      After: 26 readings, corrected for a drift of 0.000 ± 1.131 from 2 reference readings
      Measured region: 32 triangles within speed 1.0000 to 5.0000 and flow 1.0000 to 5.0000

      Differences are after minus before, in percentage points, with ± at 95%.

      Overall offset: +0.500 ± 0.264, better
        Shared by 25 of 25 operating points
        Uncertainty: measurement 0.065, drift 0.256, interpolation 0.000, calibration 0.000

      Later points: 26
        better              6
        worse               0
        indistinguishable  20
        not comparable      0

      Regions of local change: none

      Worth measuring again: 4
        point   speed    flow      difference  why
        A6     4.0000  1.0000  +0.500 ± 0.466  on the edge of its uncertainty
        A7     5.0000  1.0000  +0.500 ± 0.499  on the edge of its uncertainty
        A8     1.0000  2.0000  +0.500 ± 0.533  on the edge of its uncertainty
        A9     2.0000  2.0000  +0.500 ± 0.566  on the edge of its uncertainty

      Caution: the before campaign repeats no reference point, so its drift is unknown.
      Caution: the before campaign has no calibration uncertainty, so ± may be too small.
      Caution: the after campaign has no calibration uncertainty, so ± may be too small.

      """
    inputs = Inputs {
      formulas: uncalibrated_formulas,
      before: measured(plane_places, plane),
      after: later.replace("A5,", "   \nA5,") + " \t \n",
    }

    expect inputs.run() == CommandResult { stdout: expected }
  })
}
