// These tests run the real main on a simulated machine.
import csv
import server/scenarios { CommandResult, check_all_or_nothing, read_file, run_command, write_file }

const formulas =
  "speed = n / 10\nflow = q\nefficiency = eta\nuncertainty = 0.1\ncalibration = 0.1\n"

// A plane, 80 + n + q, whose reference shows no drift.
const before = """
  n,q,eta,reference
  2,2,84,R
  1,1,82,
  2,1,83,
  3,1,84,
  1,2,83,
  3,2,85,
  1,3,84,
  2,3,85,
  3,3,86,
  2,2,84,R
  """

// The plane is 0.5 higher, and 1 more where n is 3. Point b is 1 too low, and h is outside. The rig
// drifts by 0.01 for each unit of time.
const after = """
  id,time,n,q,eta,reference
  r1,0,2,2,84.5,R
  a,0,1,1,82.5,
  b,0,1,3,83.5,
  c,0,1.5,1.5,83.5,
  d,10,2,1,83.6,
  e,10,3,1,85.6,
  f,10,3,2,86.6,
  g,10,3,3,87.6,
  h,10,3.5,3,90,
  i,10,1,2,83.6,
  r2,10,2,2,84.6,R
  """

const expected_report = """
  Before: 10 readings, corrected for a drift of 0.000 ± 0.141 from 2 reference readings
  After: 11 readings, corrected for a drift of +0.100 ± 0.141 from 2 reference readings
  Measured region: 8 triangles within speed 0.10000 to 0.30000 and flow 1.0000 to 3.0000

  Differences are after minus before, in percentage points, with ± at 95%.

  Overall offset: +0.500 ± 0.180, better
    Shared by 5 of 9 operating points
    Uncertainty: measurement 0.086, drift 0.070, interpolation 0.000, calibration 0.141

  Later points: 11
    better             9
    worse              1
    indistinguishable  0
    not comparable     1

  Regions of local change: 1
    1. 3 points above the offset, by +1.000 on average and +1.000 ± 0.234 at the peak
       Speed 0.30000 to 0.30000, flow 1.0000 to 3.0000
       With the offset included: 3 better
       Points: e, f, g

  Worth measuring again: 2
    point    speed    flow      difference  why
    b      0.10000  3.0000  -0.500 ± 0.221  stands out, but its neighbors don't confirm it
    h      0.35000  3.0000                  outside the measured region: move inside it

  """

fn with_tool(scene: fn()) {
  scenarios.run(
    main,
    autostart: false,
    files: [("f", formulas), ("before", before), ("after", after)],
    scene,
  )
}

test "the whole report of a small comparison" with scenarios {
  with_tool(() => {
    expect run_command("f before after") == CommandResult { stdout: expected_report }
  })
}

test "a campaign that can't be compared is still counted, with cautions" with scenarios {
  with_tool(() => {
    write_file("f", formulas.replace("calibration = 0.1", ""))
    write_file("one", "n,q,eta\n1,1,90\n")
    result = run_command("f one after")
    expect result.exit_code == 0
    expect result.stdout.contains("Overall offset: unknown")
    expect result.stdout.contains("not comparable     11\n")
    expect result.stdout.contains("the before campaign repeats no reference point")
    expect result.stdout.contains("the after campaign has no calibration uncertainty")
    expect result.stdout.contains("the before campaign has fewer than six operating points")

    write_file("six", "n,q,eta\n1,1,80\n2,1,80\n3,1,80\n1,3,80\n2,3,80\n3,3,80\n")
    expect run_command("f six after").stdout.ends_with("curvature at 10 later points.\n")
    expect run_command("f before one").stdout.contains("too few points share it")
  })
}

test "each campaign is rescaled by its own formulas, and the offset's verdict is printed"
    with scenarios {
  with_tool(() => {
    (added, line) = each(
      ("0.5", "+0.500 ± 0.180, better"),
      ("-0.5", "-0.500 ± 0.180, worse"),
      ("0.15", "+0.150 ± 0.180, indistinguishable"),
    )
    write_file(
      "f",
      formulas.replace(
        "efficiency = eta",
        "before.efficiency = eta + 0.5\nafter.efficiency = eta + {added}",
      ),
    )
    expect run_command("f before after").stdout.contains("Overall offset: {line}\n")
  })
}

test "a local loss is printed as below the offset" with scenarios {
  with_tool(() => {
    write_file(
      "after",
      after.replace("85.6", "83.6").replace("86.6", "84.6").replace("87.6", "85.6"),
    )
    report_text = run_command("f before after").stdout

    // Point b was as low already, and no later point lies between it and g.
    expect report_text.contains("1. 4 points below the offset, by -1.000 on average")
    expect report_text.contains("With the offset included: 4 worse\n")
  })
}

test "--max-gap narrows the measured region" with scenarios {
  with_tool(() => {
    report_text = run_command("f before after --max-gap 0.7").stdout
    expect report_text.contains("Left out as gaps: 8 with a side over 0.700")
    expect report_text.contains("not comparable     11\n")
    expect run_command("f before after --max-gap 0").exit_code == 2
  })
}

test "a problem names its file and line" with scenarios {
  with_tool(() => {
    write_file("bad", after.replace("83.6", "8x"))
    expect run_command("f before bad") == CommandResult {
      exit_code: 1,
      stderr: "hilldiff: bad:6: eta is \"8x\", which isn't a number\n",
    }

    expect run_command("before f after").stderr.starts_with("hilldiff: before:1: ")
    expect run_command("f x after")
      == CommandResult { exit_code: 2, stderr: "hilldiff: x: no such file or folder\n" }
    expect run_command("f before").exit_code == 2
    expect run_command("--help").stdout.contains("usage")
  })
}

test "--points has one row for each later point" with scenarios {
  with_tool(() => {
    expect run_command("f before after --points out") == CommandResult { stdout: expected_report }
    rows = csv.rows(read_file("out") else "", ',').map(cells => cells.join(","))
    expect rows.size == 12
    expect rows[0].starts_with("line,id,speed,flow,after,before,difference,uncertainty,verdict,")
    expect rows[3]
      == "4,b,0.10000,3.0000,83.500,84.000,-0.500,0.221,worse,-1.000,0.203,,unconfirmed"
    expect rows[6] == "7,e,0.30000,1.0000,85.500,84.000,1.500,0.249,better,1.000,0.234,1,"
    expect rows[9] == "10,h,0.35000,3.0000,89.900,,,,not comparable,,,,outside"
  })
}

// Rows of a later campaign, and their verdicts against `before`.
table Row | cells: Str     | verdict: Str? {
  gained  | "1.5,2.5,84.3" | "better"
  lost    | "3,3,85.7"     | "worse"
  within  | "1,1,82.2"     | "indistinguishable"
  outside | "3.001,2,99"   | "not comparable"
  blank   | " ,,"          | none
}

test "each row gets its own verdict, in the report and in --points" (others: List<Row>)
    with scenarios {
  with_tool(() => {
    var text = "id,n,q,eta", expected = List<List<Text>>()
    for index, row in others + [Row.outside] {
      id: Text = if row == :blank { "" } else { "p, {index}" }
      text += "\n\"{id}\",{row.cells}"
      if row.verdict is some(words) { expected.push(["{index + 2}", id, words]) }
    }

    write_file("after", text)
    printed = run_command("f before after --points out").stdout
      .lines()
      .map(line => line.words().list().join(" "))
    saved = csv.rows(read_file("out") else "", ',')
    expect saved.size == expected.size + 1 and printed.has("Later points: {expected.size}")
    for i, cells in saved[1..] { expect expected[i] == [cells[0], cells[1], cells[8]] }
    for words in Row.all.filter_map(row => row.verdict) {
      expect printed.has("{words} {expected.count(cells => cells[2] == words)}")
    }
  })
}

test "--points follows a file with semicolons and decimal commas" with scenarios {
  with_tool(() => {
    write_file("norsk", after.replace(",", ";").replace(".", ","))
    expect run_command("f before norsk --points out") == CommandResult { stdout: expected_report }
    saved = read_file("out") else ""
    expect saved.starts_with("\u{feff}line;id;")
    expect saved.contains(`"4";"b";"0,10000";"3,0000";"83,500";"84,000";"-0,500";"0,221";"worse";`)
  })
}

test "--points never overwrites an input" with scenarios {
  with_tool(() => {
    name = each("f", "before", "./after")
    contents = read_file(name.trim_prefix("./"))
    expect run_command("f before after --points {name}")
      == CommandResult { exit_code: 2, stderr: "hilldiff: --points would overwrite an input\n" }
    expect contents is not none and read_file(name.trim_prefix("./")) == contents
    expect run_command("f before after --points nowhere/out").exit_code == 3
  })
}

test "whatever fails, --points is written whole or not at all" with scenarios {
  with_tool(() => check_all_or_nothing("f before after --points out"))
}

// Replaces one byte, or cuts the text there.
fn damaged(text: Str, position: u16, new_byte: u8?) -> List<u8> {
  var bytes = copy text.bytes
  index = Int(position) % bytes.size
  if new_byte is some(byte) { bytes[index] = byte } else { bytes.truncate(index) }
  bytes
}

table Input | contents: Str {
  f         | formulas
  before    | before
  after     | after
}

test "a damaged file gives a report or one message" (input: Input, position: u16, new_byte: u8?)
    with scenarios {
  with_tool(() => {
    bytes = damaged(input.contents, position, new_byte)
    write_file(input.name, bytes)
    result = run_command("f before after --points out")
    if result.stdout.is_empty() {
      expect result.exit_code == if bytes.utf8() is none { 2 } else { 1 }
      expect result.stderr.lines().size == 1
    } else {
      expect result.exit_code == 0 and not result.stdout.contains("NaN")
    }
  })
}

table Extreme     | text: Str {
  zero            | "0"
  tiny            | "5e-324"
  small           | "1e-200"
  one             | "1"
  almost_one      | "1.000000001"
  two             | "2"
  huge            | "1.7e308"
  hugely_negative | "-1.7e308"
}

type Extremes = List<(Extreme, Extreme, Extreme, Bool)> where 1 <= it.size <= 30

fn extreme_campaign(rows: Extremes) -> Text {
  "n,q,time,eta,reference\n"
    + rows
      .map(((n, q, time, is_high)) => {
        "{n.text},{q.text},{time.text},{if is_high { 100 } else { -100 }},{n.name} {q.name}\n"
      })
      .join("")
}

test "extreme numbers give a finite report" (first: Extremes, second: Extremes, is_exact: Bool)
    with scenarios {
  with_tool(() => {
    write_file(
      "f",
      "speed = n\nflow = q\nefficiency = eta\nuncertainty = {if is_exact { 5e-324 } else { 100.0 }}",
    )
    write_file("before", extreme_campaign(first))
    write_file("after", extreme_campaign(second))
    result = run_command("f before after")
    expect result.exit_code == 0
    expect not result.stdout.contains("NaN") and not result.stdout.contains("Infinity")
  })
}

const lab_formulas = "speed = n\nflow = q\nefficiency = eta\nuncertainty = 0.08\n"

fn compare_files(first: Str, second: Str, formula_text: Str = lab_formulas) -> CommandResult {
  write_file("f", formula_text)
  write_file("before", first)
  write_file("after", second)
  run_command("f before after")
}

// A campaign at these speeds and flows, on a rounded hill whose top is at 100 and 200.
fn on_hill(places: [(F64, F64)], gain: F64 = 0.0) -> Text {
  rows = places.map(((n, q)) => {
    eta = 93.0 - 0.002 * (n - 100.0).powi(2) - 0.004 * (q - 200.0).powi(2) + gain
    "{n},{q},{eta.to_fixed(3)}\n"
  })

  "n,q,eta\n" + rows.join("")
}

// How many points the report calls better, worse, indistinguishable and not comparable.
fn printed_counts(printed: Str) -> List<Int> {
  section = printed.cut_text("Later points:").1 else panic("every report has the counts")
  section.lines()[1..5].filter_map(line => line.words().last()?.to_int())
}

test "an unchanged turbine isn't better inside four earlier points" with scenarios {
  with_tool(() => {
    printed = compare_files(
      on_hill([(80.0, 180.0), (120.0, 180.0), (80.0, 220.0), (120.0, 220.0)]),
      on_hill([(100.0, 200.0), (95.0, 195.0), (105.0, 195.0), (100.0, 207.0), (80.0, 180.0)]),
    ).stdout
    expect printed_counts(printed) == [0, 0, 1, 4]
    expect printed.contains("Regions of local change: none\n")
    expect printed.ends_with(
      "\nCaution: the before campaign has fewer than six operating points, so nothing between them is compared.\n"
    )
  })
}

// Flow varies by 2% along this sweep.
fn curved_sweep(speeds: [F64], more_flow: F64 = 0.0) -> List<(F64, F64)> {
  speeds.map(n => (n, (200.0 + 0.004 * (n - 100.0).powi(2) + more_flow).round_to(2)))
}

const sweep_speeds: List<F64> = List.filled_by(13, i => 70.0 + 5.0 * F64(i))

test "an unchanged turbine isn't better just beside one curved sweep" with scenarios {
  with_tool(() => {
    later = curved_sweep(List.filled_by(10, i => 82.0 + 4.0 * F64(i)), more_flow: 1.0)
    printed = compare_files(on_hill(curved_sweep(sweep_speeds)), on_hill(later)).stdout
    expect printed_counts(printed) == [0, 0, 0, 10]
    expect printed.contains("Overall offset: unknown")
    expect printed.contains("Regions of local change: none\n")
    expect printed.ends_with(
      "\nCaution: the before campaign has all its points along one curve, so nothing between them is compared.\n"
    )
  })
}

test "a gain is found at the points of one curved sweep" with scenarios {
  with_tool(() => {
    sweep = curved_sweep(sweep_speeds)
    printed = compare_files(on_hill(sweep), on_hill(sweep, gain: 0.3)).stdout
    expect printed_counts(printed) == [13, 0, 0, 0]
    expect printed.contains("Overall offset: +0.300 ± 0.031, better\n")
    expect printed.contains("Regions of local change: none\n")
  })
}

// The whole speeds and flows from 1 to 5, each with its efficiency on a plane.
const plane_points: List<(Int, Int, F64)> = List.filled_by(25, i => {
  (n, q) = (i % 5 + 1, i / 5 + 1)
  (n, q, 88.0 + 0.2 * F64(n) + 0.1 * F64(q))
})

fn on_plane() -> Text {
  "n,q,eta\n" + plane_points.map(((n, q, eta)) => "{n},{q},{eta.to_fixed(3)}\n").join("")
}

// Starts with the times and efficiencies of the middle point's repeats. The plane's other points
// follow at even times, and are 0.5 higher.
fn after_repeats(repeats: [(Int, F64)], first_time: Int, interval: Int) -> Text {
  var rows: List<Text> = repeats.map(((time, eta)) => "{time},3,3,{eta.to_fixed(3)},BEP")
  for i, (n, q, eta) in plane_points.filter(((n, q, _)) => (n, q) != (3, 3)) {
    rows.push("{first_time + i * interval},{n},{q},{(eta + 0.5).to_fixed(3)},")
  }

  "id,time,n,q,eta,reference\n" + List.filled_by(rows.size, i => "A{i + 1},{rows[i]}\n").join("")
}

test "two reference readings in a row give no drift, and don't hide a gain" with scenarios {
  with_tool(() => {
    later = after_repeats([(0, 89.4), (1, 89.42)], first_time: 2, interval: 1)
    expected = """
      Before: 25 readings
      After: 26 readings
      Measured region: 32 triangles within speed 1.0000 to 5.0000 and flow 1.0000 to 5.0000

      Differences are after minus before, in percentage points, with ± at 95%.

      Overall offset: +0.500 ± 0.023, better
        Shared by 25 of 25 operating points
        Uncertainty: measurement 0.023, drift 0.000, interpolation 0.000, calibration 0.000

      Later points: 26
        better             26
        worse               0
        indistinguishable   0
        not comparable      0

      Regions of local change: none

      Worth measuring again: none

      Caution: the before campaign repeats no reference point, so its drift is unknown.
      Caution: the before campaign has no calibration uncertainty, so ± may be too small.
      Caution: the after campaign's reference repeats are too close in time, so its drift is unknown.
      Caution: the after campaign has no calibration uncertainty, so ± may be too small.

      """
    expect compare_files(on_plane(), later) == CommandResult { stdout: expected }
  })
}

test "repeats at the same time still show how much readings scatter" with scenarios {
  with_tool(() => {
    later = after_repeats([(0, 89.1), (0, 89.4), (0, 89.7)], first_time: 1, interval: 1)
    expected = """
      Before: 25 readings
      After: 27 readings
      Measured region: 32 triangles within speed 1.0000 to 5.0000 and flow 1.0000 to 5.0000

      Differences are after minus before, in percentage points, with ± at 95%.

      Overall offset: +0.500 ± 0.121, better
        Shared by 25 of 25 operating points
        Uncertainty: measurement 0.121, drift 0.000, interpolation 0.000, calibration 0.000

      Later points: 27
        better              1
        worse               0
        indistinguishable  26
        not comparable      0

      Regions of local change: none

      Worth measuring again: none

      Caution: the before campaign repeats no reference point, so its drift is unknown.
      Caution: the before campaign has no calibration uncertainty, so ± may be too small.
      Caution: the after campaign's reference repeats are too close in time, so its drift is unknown.
      Caution: the after campaign has no calibration uncertainty, so ± may be too small.

      """
    expect compare_files(on_plane(), later) == CommandResult { stdout: expected }
  })
}

test "a column called pi isn't read as the constant" with scenarios {
  with_tool(() => {
    files = [3.0, 3.1].map(input => {
      rows =
        plane_points.map(((n, q, eta)) => "{n},{q},{input},{(input * eta / 100.0).to_fixed(4)}\n")
      "n,q,pi,power\n" + rows.join("")
    })

    expect compare_files(files[0], files[1], lab_formulas.replace("eta", "100 * power / pi"))
      == CommandResult {
        exit_code: 1,
        stderr: "hilldiff: before: the formulas use the constant pi, so no column may be called pi\n",
      }
  })
}

test "lines of spaces are skipped, and repeats a tenth of the campaign apart give a drift"
    with scenarios {
  with_tool(() => {
    later = after_repeats([(0, 89.4), (10, 89.4)], first_time: 31, interval: 3)
    expected = """
      Before: 25 readings
      After: 26 readings, corrected for a drift of 0.000 ± 1.131 from 2 reference readings
      Measured region: 32 triangles within speed 1.0000 to 5.0000 and flow 1.0000 to 5.0000

      Differences are after minus before, in percentage points, with ± at 95%.

      Overall offset: +0.500 ± 0.264, better
        Shared by 25 of 25 operating points
        Uncertainty: measurement 0.065, drift 0.256, interpolation 0.000, calibration 0.000

      Later points: 26
        better              6
        worse               0
        indistinguishable  20
        not comparable      0

      Regions of local change: none

      Worth measuring again: 4
        point   speed    flow      difference  why
        A6     4.0000  1.0000  +0.500 ± 0.466  on the edge of its uncertainty
        A7     5.0000  1.0000  +0.500 ± 0.499  on the edge of its uncertainty
        A8     1.0000  2.0000  +0.500 ± 0.533  on the edge of its uncertainty
        A9     2.0000  2.0000  +0.500 ± 0.566  on the edge of its uncertainty

      Caution: the before campaign repeats no reference point, so its drift is unknown.
      Caution: the before campaign has no calibration uncertainty, so ± may be too small.
      Caution: the after campaign has no calibration uncertainty, so ± may be too small.

      """
    expect compare_files(on_plane(), later.replace("A5,", "   \nA5,") + " \t \n")
      == CommandResult { stdout: expected }
  })
}

test "a name for the later campaign is refused if only the first one's formulas use it"
    with scenarios {
  with_tool(() => {
    scaled = on_plane().replace("\n", ",1\n").replace("eta,1", "eta,scale")
    definitions = "after.scale = 1.01\nbefore.efficiency = eta * scale\nafter.efficiency = eta"
    expect compare_files(scaled, scaled, lab_formulas.replace("efficiency = eta", definitions))
      == CommandResult { exit_code: 1, stderr: "hilldiff: f:3: no later formula uses scale\n" }
  })
}

// `rows` each give a speed, a flow and a weight.
fn compare_on_duty(first: Str, second: Str, rows: Str, options: Str = "") -> CommandResult {
  write_file("f", lab_formulas)
  write_file("before", first)
  write_file("after", second)
  write_file("duty", "speed,flow,weight\n{rows}")
  run_command("f before after --duty duty {options}")
}

// A sweep of the speeds at each flow.
fn sweeps(speeds: [Int], flows: [Int]) -> List<(F64, F64)> {
  flows.flat_map(q => speeds.map(n => (F64(n), F64(q))))
}

const lab_speeds: List<Int> = [80, 90, 100, 110, 120]
const lab_flows: List<Int> = [160, 180, 200, 220, 240]
const lab_grid: List<(F64, F64)> = sweeps(lab_speeds, lab_flows)

test "the duty's cautions count its compared points, whatever their weight" with scenarios {
  with_tool(() => {
    printed = compare_on_duty(
      on_hill(sweeps(lab_speeds, [180, 220])),
      on_hill(curved_sweep(sweep_speeds)),
      "100,200,1\n90,200.4,-0\n100,201,0\n70,203.6,0\n",
    ).stdout
    expected = """
        line 5  70.000  203.60    0.0%          91.148                  not comparable: only after covers it
      Caution: the before campaign is too sparse to show the hill's curvature at 2 duty points.
      Caution: the after campaign is too sparse to show the hill's curvature at 2 duty points.
      Caution: the after campaign has all its points along one curve, so nothing between them is compared.

      Later points: 13
      """
    expect printed.contains(expected) and not printed.contains("-0.0%")
  })
}

test "a gap in the later campaign leaves a duty point uncovered, unless --max-gap allows it"
    with scenarios {
  with_tool(() => {
    later = on_hill(sweeps([80, 82, 84, 86, 114, 116, 118, 120], lab_flows))
    (options, ending) = each(("", "only before covers it"), ("--max-gap 2", "indistinguishable"))
    expect compare_on_duty(on_hill(lab_grid), later, "100,200,1", options).stdout
      .contains("{ending}\n\nLater points")
  })
}

test "--duty changes neither the rest of the report nor --points" with scenarios {
  with_tool(() => {
    write_file("duty", "speed,flow,weight\n0.2,2,1\n")
    printed = run_command("f before after --duty duty --points with").stdout
    expect run_command("f before after --points without").exit_code == 0
    expect read_file("with") == read_file("without")

    (opening, some(closing)) =
      expected_report.cut_text("Later points") else panic("it has the counts")
    expect printed.starts_with(opening) and printed.ends_with("\n\nLater points{closing}")
  })
}

test "a bad duty file is refused, and nothing is written" with scenarios {
  with_tool(() => {
    write_file("duty.csv", "id,speed,flow,weight\npart,100,180,10\n\nfull,100,220,-5\n")
    expect run_command("f before after --duty duty.csv --points out") == CommandResult {
      exit_code: 1,
      stderr: "hilldiff: duty.csv:4: weight is \"-5\", which is negative\n",
    }

    expect run_command("f before after --duty x --points out")
      == CommandResult { exit_code: 2, stderr: "hilldiff: x: no such file or folder\n" }
    expect read_file("out") is none
  })
}

const three_loads =
  "id,speed,flow,weight\npart,100.5,181,1000\nbest,100.5,201,3000\nfull,100.5,221,4000\n"

test "--points never overwrites the duty" with scenarios {
  with_tool(() => {
    write_file("duty.csv", three_loads)
    expect run_command("f before after --duty duty.csv --points ./duty.csv")
      == CommandResult { exit_code: 2, stderr: "hilldiff: --points would overwrite an input\n" }
    expect read_file("duty.csv") == three_loads
  })
}

test "an average can be above the offset, and is given even if there's no offset" with scenarios {
  with_tool(() => {
    raised = on_hill(lab_grid).replace("100,200,93.000", "100,200,93.500")
    expect compare_on_duty(on_hill(lab_grid), raised, "100,200,1").stdout
      .contains("\n  Beyond the offset: +0.500 ± 0.116, above\n\nDuty points: 1\n")

    around = on_hill(sweeps([60, 75, 125, 140], lab_flows))
    printed = compare_on_duty(on_hill(lab_grid), around, "100,200,1").stdout
    expect printed.contains("Overall offset: unknown") and not printed.contains("Beyond")
    expect printed.contains("\n  Before 93.000, after 93.000\n")
  })
}
