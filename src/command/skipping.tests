// Runs with --skip-before and --skip-after.
import csv
import server/scenarios { CommandResult, read_file }
import ../lab
import ../main { Extreme, Inputs, printed_counts, small, three_loads, with_tool }

// B13 is 1.5 too low.
const spoiled_before = """
  id,n,q,eta
  B1,79.4,160.2,91.942
  B2,89.7,160.5,92.27
  B3,100.3,157.9,92.291
  B4,108.8,161.6,92.333
  B5,119.4,158.7,91.941
  B6,81.2,179.9,92.485
  B7,90.8,179.9,92.754
  B8,100.3,178.3,92.812
  B9,110.3,181.8,92.761
  B10,120.1,181.2,92.455
  B11,80.4,197.9,92.614
  B12,90.6,200.4,92.912
  B13,99.5,197.7,91.498
  B14,110.9,199.9,92.881
  B15,120.5,201.8,92.578
  B16,80.5,222.0,92.426
  B17,89.7,221.4,92.711
  B18,99.9,222.1,92.805
  B19,110.9,218.1,92.75
  B20,119.1,218.6,92.497
  B21,81.1,239.7,92.012
  B22,90.3,239.0,92.298
  B23,100.0,239.5,92.376
  B24,109.6,240.4,92.255
  B25,120.2,241.9,91.89

  """

// The turbine has gained 0.4.
const gained_after = """
  id,n,q,eta
  A1,86.3,173.2,92.925
  A2,95.7,174.1,93.113
  A3,105.6,174.0,93.098
  A4,112.9,171.8,92.915
  A5,87.1,191.7,93.206
  A6,96.0,189.1,93.336
  A7,104.9,189.8,93.334
  A8,114.1,191.4,93.172
  A9,84.8,207.6,93.146
  A10,94.5,211.0,93.321
  A11,105.6,207.4,93.347
  A12,114.7,207.3,93.163
  A13,86.3,226.2,92.938
  A14,93.8,229.8,93.006
  A15,104.3,226.6,93.098
  A16,115.2,229.8,92.814

  """

test "a skipped reading leaves the mesh" with scenarios {
  with_tool(() => {
    expected = """
      Before: 24 readings
        Skipped: B13
      After: 16 readings
      Measured region: 37 triangles within speed 79.400 to 120.50 and flow 157.90 to 241.90
        Left out as gaps: 1 with a side over 0.862 of the range (--max-gap)

      Differences are after minus before, in percentage points, with ± at 95%.

      Overall offset: +0.400 ± 0.185, better
        Shared by 16 of 16 operating points
        Uncertainty: measurement 0.042, drift 0.000, interpolation 0.061, calibration 0.170

      Later points: 16
        better             16
        worse               0
        indistinguishable   0
        not comparable      0

      Regions of local change: none

      Worth measuring again: none

      Caution: the before campaign repeats no reference point, so its drift is unknown.
      Caution: the after campaign repeats no reference point, so its drift is unknown.

      """
    expect Inputs { before: spoiled_before, after: gained_after }.run("--skip-before B13")
      == CommandResult { stdout: expected }
  })
}

test "a skipped reference reading has no part in the drift" with scenarios {
  with_tool(() => {
    first = """
      id,time,n,q,eta,reference
      R1,0,104,208,92.958,BEP
      B1,5,79.4,160.2,91.952,
      B2,10,89.7,160.5,92.29,
      B3,15,100.3,157.9,92.321,
      B4,20,108.8,161.6,92.373,
      B5,25,119.4,158.7,91.991,
      B6,30,81.2,179.9,92.545,
      B7,35,90.8,179.9,92.824,
      B8,40,100.3,178.3,92.892,
      R2,45,104,208,93.048,BEP
      B9,50,110.3,181.8,92.861,
      B10,55,120.1,181.2,92.565,
      B11,60,80.4,197.9,92.734,
      B12,65,90.6,200.4,93.042,
      B13,70,99.5,197.7,93.138,
      B14,75,110.9,199.9,93.031,
      B15,80,120.5,201.8,92.738,
      B16,85,80.5,222.0,92.596,
      R3,90,104,208,93.138,BEP
      B17,95,89.7,221.4,92.901,
      B18,100,99.9,222.1,93.005,
      B19,105,110.9,218.1,92.96,
      B20,110,119.1,218.6,92.717,
      B21,115,81.1,239.7,92.242,
      B22,120,90.3,239.0,92.538,
      B23,125,100.0,239.5,92.626,
      B24,130,109.6,240.4,92.515,
      B25,135,120.2,241.9,92.16,
      R4,140,104,208,91.738,BEP

      """
    expected = """
      Before: 28 readings, corrected for a drift of +0.270 ± 0.170 from 3 reference readings
        Skipped: R4
      After: 16 readings
      Measured region: 40 triangles within speed 79.400 to 120.50 and flow 157.90 to 241.90
        Left out as gaps: 2 with a side over 0.706 of the range (--max-gap)

      Differences are after minus before, in percentage points, with ± at 95%.

      Overall offset: +0.400 ± 0.197, better
        Shared by 16 of 16 operating points
        Uncertainty: measurement 0.036, drift 0.077, interpolation 0.053, calibration 0.170

      Later points: 16
        better             16
        worse               0
        indistinguishable   0
        not comparable      0

      Regions of local change: none

      Worth measuring again: none

      Caution: the after campaign repeats no reference point, so its drift is unknown.

      """
    inputs = Inputs { before: first, after: gained_after }
    expect inputs.run().stdout.contains("Overall offset: -0.199 ± 0.788")
    expect inputs.run("--skip-before R4") == CommandResult { stdout: expected }
  })
}

test "without times, the rows after a skipped one keep their places" with scenarios {
  with_tool(() => {
    first = """
      n,q,eta,reference
      104,208,92.958,BEP
      79.4,160.2,91.962,
      89.7,160.5,92.31,
      100.3,157.9,92.351,
      108.8,161.6,92.413,
      119.4,158.7,92.041,
      81.2,179.9,92.605,
      90.8,179.9,93.794,
      100.3,178.3,92.972,
      110.3,181.8,93.841,
      120.1,181.2,92.655,
      80.4,197.9,92.834,
      90.6,200.4,93.152,
      104,208,93.218,BEP
      99.5,197.7,93.278,
      110.9,199.9,93.181,
      120.5,201.8,92.898,
      80.5,222.0,92.766,
      89.7,221.4,93.071,
      99.9,222.1,93.185,
      110.9,218.1,93.15,
      119.1,218.6,92.917,
      81.1,239.7,92.452,
      90.3,239.0,92.758,
      100.0,239.5,92.856,
      109.6,240.4,92.755,
      120.2,241.9,92.41,

      """
    expected = """
      Before: 25 readings, corrected for a drift of +0.520 ± 0.226 from 2 reference readings
        Skipped: line 9, line 11
      After: 16 readings
      Measured region: 37 triangles within speed 79.400 to 120.50 and flow 157.90 to 241.90
        Left out as gaps: 1 with a side over 0.918 of the range (--max-gap)

      Differences are after minus before, in percentage points, with ± at 95%.

      Overall offset: +0.400 ± 0.211, better
        Shared by 16 of 16 operating points
        Uncertainty: measurement 0.042, drift 0.099, interpolation 0.065, calibration 0.170

      Later points: 16
        better             16
        worse               0
        indistinguishable   0
        not comparable      0

      Regions of local change: none

      Worth measuring again: none

      Caution: the after campaign repeats no reference point, so its drift is unknown.

      """
    options = each(
      "--skip-before 'line 11, line 9,line 11'",
      "--skip-before 'line 11' --skip-before ' line 9 '",
    )
    expect Inputs { before: first, after: gained_after }.run(options)
      == CommandResult { stdout: expected }
  })
}

test "a skipped sweep no longer covers the duty" with scenarios {
  with_tool(() => {
    var first = spoiled_before.replace("91.498", "92.998").replace("92.754", "91.754")
    for number in 21..=25 { first = first.replace("B{number}", "top") }
    loads = "id,speed,flow,weight\nbest,101,202,70\nfull,102,226,30\n"
    expected = """
      Before: 19 readings
        Skipped: B7, top, top, top, top, top
      After: 16 readings
      Measured region: 27 triangles within speed 79.400 to 120.50 and flow 157.90 to 222.10
        Left out as gaps: 1 with a side over 0.930 of the range (--max-gap)

      Differences are after minus before, in percentage points, with ± at 95%.

      Overall offset: +0.400 ± 0.187, better
        Shared by 12 of 12 operating points
        Uncertainty: measurement 0.046, drift 0.000, interpolation 0.063, calibration 0.170

      Weighted average efficiency: unknown, since part of the duty is not comparable

      Duty points: 2
        point   speed    flow  weight  before   after      difference  verdict
        best   101.00  202.00   70.0%  92.998  93.397  +0.400 ± 0.217  better
        full   102.00  226.00   30.0%          93.125                  not comparable: only after covers it

      Later points: 16
        better             12
        worse               0
        indistinguishable   0
        not comparable      4

      Regions of local change: none

      Worth measuring again: 4
        point   speed    flow  difference  why
        A13    86.300  226.20              outside the measured region: move inside it
        A14    93.800  229.80              outside the measured region: move inside it
        A15    104.30  226.60              outside the measured region: move inside it
        A16    115.20  229.80              outside the measured region: move inside it

      Caution: the before campaign repeats no reference point, so its drift is unknown.
      Caution: the after campaign repeats no reference point, so its drift is unknown.

      """
    inputs = Inputs { before: first, after: gained_after, duty: loads }
    expect inputs.run("--skip-before 'top,line 8'") == CommandResult { stdout: expected }
  })
}

test "skipping a reference reading can leave the others too close in time" with scenarios {
  with_tool(() => {
    rows = spoiled_before.replace("91.498", "92.998").lines()[1..].map(row => "{row},\n").join("")
    first = "id,n,q,eta,reference\nR1,104,208,92.958,BEP\nR2,104,208,92.958,BEP\n{rows}R3,104,208,91.458,BEP\n"
    expected = """
      Before: 27 readings
        Skipped: R3
      After: 16 readings
      Measured region: 40 triangles within speed 79.400 to 120.50 and flow 157.90 to 241.90
        Left out as gaps: 2 with a side over 0.706 of the range (--max-gap)

      Differences are after minus before, in percentage points, with ± at 95%.

      Overall offset: +0.400 ± 0.181, better
        Shared by 16 of 16 operating points
        Uncertainty: measurement 0.035, drift 0.000, interpolation 0.053, calibration 0.170

      Later points: 16
        better             16
        worse               0
        indistinguishable   0
        not comparable      0

      Regions of local change: none

      Worth measuring again: none

      Caution: the before campaign's reference repeats are too close in time, so its drift is unknown.
      Caution: the after campaign repeats no reference point, so its drift is unknown.

      """
    expect Inputs { before: first, after: gained_after }.run("--skip-before R3")
      == CommandResult { stdout: expected }

    // Nor is it refused for being too far from its reference point.
    moved = Inputs { before: first.replace("R3,104", "R3,140"), after: gained_after }
    expect moved.run("--skip-before R3") == CommandResult { stdout: expected }
  })
}

test "a bad name, a bad skipped row and skipping everything are refused" with scenarios {
  with_tool(() => {
    (first, names, message) = each(
      ("{spoiled_before}", "B1,A1", `: can't skip "A1", which matches no row`),
      ("{spoiled_before}", "''", `: can't skip "", which is an empty name`),
      (spoiled_before.lines()[..3].join("\n"), "B1,B2", ": can't skip every reading"),
      (spoiled_before.replace("91.498", "9x.1"), "B13", `:14: eta is "9x.1", which isn't a number`),
      (
        spoiled_before.replace("91.498", "914"),
        "B13",
        ":14: the efficiency is 914, which isn't from -100 to 100%",
      ),
    )
    expect Inputs { before: first, after: gained_after }.run("--skip-before {names} --points out")
      == CommandResult { exit_code: 1, stderr: "hilldiff: before.csv{message}\n" }
    expect read_file("out") is none
  })
}

test "every skipped row is listed, on one line" with scenarios {
  with_tool(() => {
    first = spoiled_before + "x,1,1,1\n".repeat(20) + "\"y\nz\",1,1,1\n"
    inputs = Inputs { before: first, after: gained_after }
    expect inputs.run("--skip-before 'line 47,x'").stdout.starts_with(
      "Before: 25 readings\n  Skipped: {"x, ".repeat(20)}y\u{fffd}z\nAfter: 16 readings\n"
    )
  })
}

test "a skipped later reading is listed, and counted as not comparable" with scenarios {
  with_tool(() => {
    printed = small.run("--skip-after 'line 10,b' --points out").stdout
    expect printed.lines()[1..3] == [
      "After: 9 readings, corrected for a drift of +0.100 ± 0.141 from 2 reference readings",
      "  Skipped: b, h",
    ]
    expect printed.contains("  Shared by 5 of 8 operating points\n")
    expect printed.contains("Later points: 11\n") and printed_counts(printed) == [9, 0, 0, 2]
    expect printed.ends_with("Worth measuring again: none\n")

    rows = csv.rows(read_file("out") else "", ',').map(cells => cells.join(","))
    expect rows.size == 12
    expect rows[3] == "4,b,0.10000,3.0000,,,,,not comparable,,,,"
    expect rows[6].starts_with("7,e,0.30000,1.0000,85.500,84.000,1.500,0.249,better,")
    expect rows[9] == "10,h,0.35000,3.0000,,,,,not comparable,,,,"
  })
}

test "a name only applies to its own campaign" with scenarios {
  with_tool(() => {
    inputs = Inputs { before: spoiled_before, after: gained_after }
    expect inputs.run("--skip-after B13") == CommandResult {
      exit_code: 1,
      stderr: "hilldiff: after.csv: can't skip \"B13\", which matches no row\n",
    }

    single = Inputs { before: spoiled_before, after: "id,n,q,eta\nA1,100,200,93\n" }
    expect single.run("--skip-after A1")
      == CommandResult { exit_code: 1, stderr: "hilldiff: after.csv: can't skip every reading\n" }

    options = "--skip-after 'line 3' --skip-before 'line 14' --skip-after A1"
    expect inputs.run(options).stdout
      .starts_with("Before: 24 readings\n  Skipped: B13\nAfter: 14 readings\n  Skipped: A1, A2\n")
  })
}

// A row that may be anywhere, at any time, with any valid efficiency and uncertainties.
data Stray {
  position: u8,
  n: Extreme,
  q: u8,
  time: Extreme,
  eta: i8,
  error: u8,
  is_reference: Bool,
}

type Strays = List<Stray> where 1 <= it.size <= 4

// A drifting campaign with the strays among its rows, and the same with blank lines in their place.
fn with_and_without(strays: [Stray], gain: F64) -> (Text, Text) {
  center = (100.0, 200.0)
  var rows = List<Text>()
  for time, (n, q) in [center] + lab.coarse_grid + [center] {
    eta = lab.low_hill(n, q) + 0.01 * F64(time) + gain * if n > 115.0 { 3.0 } else { 1.0 }
    rows.push(",{time},{n},{q},{eta},0.1,{if (n, q) == center { "R" } else { "" }}")
  }

  for stray in strays {
    cells = "{stray.time.text},{stray.n.text},{stray.q},{stray.eta % 101},{1 + stray.error % 100}"
    label = if stray.is_reference { "R" } else { "" }
    rows.insert(Int(stray.position) % (rows.size + 1), "bad,{cells},{label}")
  }

  header = "id,time,n,q,eta,error,reference\n"
  blanked = rows.map(row => if row.starts_with("bad") { "" } else { "{row}" })
  (header + rows.join("\n"), header + blanked.join("\n"))
}

// The report's sections after its opening, apart from the counts.
fn results_in(printed: Str) -> List<Text> {
  sections = printed.split_text("\n\n").map(section => "{section}")
  sections[1..].filter(section => not section.starts_with("Later points:"))
}

test "whatever the skipped rows measured, the results are those of files without them" (
  early: Strays,
  late: Strays,
) with scenarios {
  with_tool(() => {
    (first, clean_first) = with_and_without(early, 0.0)
    (second, clean_second) = with_and_without(late, 0.4)
    lines = "speed = n\nflow = q\nefficiency = eta\nuncertainty = error\ncalibration = error\n"
    clean = Inputs {
      formulas: lines,
      before: clean_first,
      after: clean_second,
      duty: three_loads,
    }.run("--points clean").stdout

    expect clean.contains("Regions of local change: 1") and clean.contains("Beyond the offset")

    options = "--skip-before bad --skip-after bad --points out"
    inputs = Inputs { formulas: lines, before: first, after: second, duty: three_loads }
    printed = inputs.run(options).stdout
    expect results_in(printed) == results_in(clean)
    expect printed.lines().filter(line => not line.starts_with("  Skipped: bad"))[..4]
      == clean.lines()[..4]
    expect printed.contains("\n  Skipped: bad{", bad".repeat(early.size - 1)}\nAfter: ")
    expect printed.contains("\n  Skipped: bad{", bad".repeat(late.size - 1)}\nMeasured region: ")

    var counts = printed_counts(clean)
    counts[3] += late.size
    expect printed_counts(printed) == counts

    saved = csv.rows(read_file("out") else "", ',')
    expect saved.filter(cells => cells[1] != "bad") == csv.rows(read_file("clean") else "", ',')
    expect saved[1..].map(cells => cells[0].to_int() else 0)
      == List.filled_by(27 + late.size, i => i + 2)
    expect read_file("before.csv") == first and read_file("after.csv") == second
  })
}
