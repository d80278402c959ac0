// Input files as a laboratory writes them, and those that are wrong, damaged or extreme.
import server/scenarios { CommandResult, read_file, run_command, write_file }
import ../main {
  Extreme, Inputs, duty_of, measured, plane, plane_places, small, uncalibrated_formulas, with_tool,
}

test "a Norwegian laboratory's files, with units in the header and a new runner" with scenarios {
  with_tool(() => {
    formulas = """
      # The runner was changed.
      before.D = 0.349
      after.D = 0.351
      speed = "n [rpm]" * D
      flow = "Q [l/s]" / (10 * D^2)
      efficiency = η
      uncertainty = 0.08
      calibration = 0.12
      """
    before = """
      id;time;n [rpm];Q [l/s];η;reference
      B1;14.09.2026 08:00;286,5;243,6;93,0;BEP
      B2;14.09.2026 08:07;228,1;195,9;91,823;
      B3;14.09.2026 08:14;230,1;218,5;92,412;
      B4;14.09.2026 08:21;229,2;243,5;92,618;
      B5;14.09.2026 08:28;229,8;268,8;92,419;
      B6;14.09.2026 08:35;227,8;291,0;91,854;
      B7;14.09.2026 08:42;259,0;194,6;92,135;
      B8;14.09.2026 08:49;258,7;217,8;92,724;
      B9;14.09.2026 08:56;257,6;244,2;92,947;
      B10;14.09.2026 09:03;286,5;243,6;93,056;BEP
      B11;14.09.2026 09:55;257,0;269,3;92,773;
      B12;14.09.2026 10:02;259,3;291,0;92,26;
      B13;14.09.2026 10:09;284,8;195,0;92,317;
      B14;14.09.2026 10:16;288,0;218,9;92,914;
      B15;14.09.2026 10:23;284,8;267,1;92,94;
      B16;14.09.2026 10:30;286,2;292,3;92,333;
      B17;14.09.2026 10:37;314,3;194,2;92,222;
      B18;14.09.2026 10:44;314,3;219,1;92,848;
      B19;14.09.2026 10:51;314,3;242,3;93,056;
      B20;14.09.2026 10:58;316,3;268,1;92,847;
      B21;14.09.2026 11:05;315,8;291,3;92,292;
      B22;14.09.2026 11:12;345,6;196,0;91,981;
      B23;14.09.2026 11:19;342,4;218,8;92,588;
      B24;14.09.2026 11:26;344,7;244,2;92,769;
      B25;14.09.2026 11:33;345,3;267,7;92,571;
      B26;14.09.2026 11:40;345,0;292,8;91,962;
      B27;14.09.2026 11:47;286,5;243,6;93,2;BEP
      """
    after = """
      id;time;n [rpm];Q [l/s];η;reference
      A1;03.11.2026 08:00;284,9;246,4;93,45;BEP
      A2;03.11.2026 08:07;243,6;210,8;92,81;
      A3;03.11.2026 08:14;240,7;232,8;93,124;
      A4;03.11.2026 08:21;243,3;259,5;93,143;
      A5;03.11.2026 08:28;242,7;282,7;92,747;
      A6;03.11.2026 08:35;270,9;209,8;92,923;
      A7;03.11.2026 08:42;270,9;233,1;93,294;
      A8;03.11.2026 08:49;270,4;258,4;93,291;
      A9;03.11.2026 08:56;271,5;284,8;92,844;
      A10;03.11.2026 09:03;284,9;246,4;93,339;BEP
      A11;03.11.2026 09:55;300,6;209,6;92,772;
      A12;03.11.2026 10:02;298,9;233,3;93,155;
      A13;03.11.2026 10:09;297,4;257,4;93,165;
      A14;03.11.2026 10:16;299,1;282,9;92,748;
      A15;03.11.2026 10:23;327,4;210,6;92,554;
      A16;03.11.2026 10:30;327,6;234,2;92,913;
      A17;03.11.2026 10:37;326,8;257,4;92,918;
      A18;03.11.2026 10:44;327,1;282,3;92,518;
      A19;03.11.2026 10:51;284,9;246,4;93,15;BEP
      """
    expected = """
      Before: 27 readings, corrected for a drift of +0.200 ± 0.110 from 3 reference readings
      After: 19 readings, corrected for a drift of -0.300 ± 0.112 from 3 reference readings
      Measured region: 38 triangles within speed 79.502 to 120.61 and flow 159.44 to 240.39
        Left out as gaps: 2 with a side over 0.709 of the range (--max-gap)

      Differences are after minus before, in percentage points, with ± at 95%.

      Overall offset: +0.450 ± 0.200, better
        Shared by 17 of 17 operating points
        Uncertainty: measurement 0.036, drift 0.073, interpolation 0.068, calibration 0.170

      Later points: 19
        better             19
        worse               0
        indistinguishable   0
        not comparable      0

      Regions of local change: none

      Worth measuring again: none

      """
    expect Inputs { formulas, before, after }.run() == CommandResult { stdout: expected }
  })
}

test "a problem names its file and line" with scenarios {
  with_tool(() => {
    expect Inputs { ..small, after: small.after.replace("83.6", "8x") }.run() == CommandResult {
      exit_code: 1,
      stderr: "hilldiff: after.csv:6: eta is \"8x\", which isn't a number\n",
    }

    _ = small.write()
    expect run_command("before.csv formulas after.csv").stderr
      .starts_with("hilldiff: before.csv:1: ")
    expect run_command("formulas x after.csv")
      == CommandResult { exit_code: 2, stderr: "hilldiff: x: no such file or folder\n" }
    expect run_command("formulas before.csv").exit_code == 2
    expect run_command("--help").stdout.contains("usage")
  })
}

test "a column called pi isn't read as the constant" with scenarios {
  with_tool(() => {
    files = [3.0, 3.1].map(input => {
      rows = plane_places.map(
        ((n, q)) => "{n},{q},{input},{(input * plane(n, q) / 100.0).to_fixed(4)}\n"
      )
      "n,q,pi,power\n" + rows.join("")
    })

    inputs = Inputs {
      formulas: uncalibrated_formulas.replace("eta", "100 * power / pi"),
      before: files[0],
      after: files[1],
    }

    expect inputs.run() == CommandResult {
      exit_code: 1,
      stderr: "hilldiff: before.csv: the formulas use the constant pi, so no column may be called pi\n",
    }
  })
}

test "a name for the later campaign is refused if only the first one's formulas use it"
    with scenarios {
  with_tool(() => {
    scaled = measured(plane_places, plane).replace("\n", ",1\n").replace("eta,1", "eta,scale")
    definitions = "after.scale = 1.01\nbefore.efficiency = eta * scale\nafter.efficiency = eta"
    inputs = Inputs {
      formulas: uncalibrated_formulas.replace("efficiency = eta", definitions),
      before: scaled,
      after: scaled,
    }

    expect inputs.run() == CommandResult {
      exit_code: 1,
      stderr: "hilldiff: formulas:3: no later formula uses scale\n",
    }
  })
}

test "a bad duty file is refused, and nothing is written" with scenarios {
  with_tool(() => {
    rows = "id,speed,flow,weight\npart,100,180,10\n\nfull,100,220,-5\n"
    expect Inputs { ..small, duty: rows }.run("--points out") == CommandResult {
      exit_code: 1,
      stderr: "hilldiff: duty.csv:4: weight is \"-5\", which is negative\n",
    }

    expect small.run("--duty x --points out")
      == CommandResult { exit_code: 2, stderr: "hilldiff: x: no such file or folder\n" }
    expect read_file("out") is none
  })
}

// Replaces one byte, or cuts the text there.
fn damaged(text: Str, position: u16, new_byte: u8?) -> List<u8> {
  var bytes = copy text.bytes
  index = Int(position) % bytes.size
  if new_byte is some(byte) { bytes[index] = byte } else { bytes.truncate(index) }
  bytes
}

table Input | file: Str    | contents: Str {
  formulas  | "formulas"   | small.formulas
  before    | "before.csv" | small.before
  after     | "after.csv"  | small.after
}

test "a damaged file gives a report or one message" (input: Input, position: u16, new_byte: u8?)
    with scenarios {
  with_tool(() => {
    bytes = damaged(input.contents, position, new_byte)
    arguments = small.write()
    write_file(input.file, bytes)
    result = run_command("{arguments} --points out")
    if result.stdout.is_empty() {
      expect result.exit_code == if bytes.utf8() is none { 2 } else { 1 }
      expect result.stderr.lines().size == 1
    } else {
      expect result.exit_code == 0 and not result.stdout.contains("NaN")
    }
  })
}

test "a damaged duty file gives a report or one message" (position: u16, new_byte: u8?)
    with scenarios {
  with_tool(() => {
    bytes = damaged("id,speed,flow,weight\na,0.15,2.5,10\nb,0.3,1,0.5e1\n", position, new_byte)
    write_file("duty.csv", bytes)
    result = small.run("--duty duty.csv")
    if result.stdout.is_empty() {
      expect result.exit_code == if bytes.utf8() is none { 2 } else { 1 }
      expect result.stderr.lines().size == 1 and result.stderr.starts_with("hilldiff: duty.csv:")
    } else {
      expect result.exit_code == 0 and not result.stdout.contains("NaN")
    }
  })
}

type Extremes = List<(Extreme, Extreme, Extreme, Bool)> where 1 <= it.size <= 30

fn extreme_campaign(rows: [(Extreme, Extreme, Extreme, Bool)]) -> Text {
  "n,q,time,eta,reference\n"
    + rows
      .map(((n, q, time, is_high)) => {
        "{n.text},{q.text},{time.text},{if is_high { 100 } else { -100 }},{n.name} {q.name}\n"
      })
      .join("")
}

test "extreme numbers give a finite report" (first: Extremes, second: Extremes, is_exact: Bool)
    with scenarios {
  with_tool(() => {
    formulas =
      "speed = n\nflow = q\nefficiency = eta\nuncertainty = {if is_exact { 5e-324 } else { 100.0 }}"
    result =
      Inputs { formulas, before: extreme_campaign(first), after: extreme_campaign(second) }.run()
    expect result.exit_code == 0
    expect not result.stdout.contains("NaN") and not result.stdout.contains("Infinity")
  })
}

test "extreme numbers give a finite report on the duty" (first: Extremes, second: Extremes)
    with scenarios {
  with_tool(() => {
    rows = first.map(((n, q, weight, _)) => "{n.text},{q.text},{weight.text.trim_prefix("-")}\n")
    result = Inputs {
      formulas: uncalibrated_formulas,
      before: extreme_campaign(first),
      after: extreme_campaign(first + second),
      duty: duty_of(rows.join("") + "{first[0].0.text},{first[0].1.text},5e-324"),
    }.run()

    expect result.exit_code == 0 and result.stdout.contains("Duty points: {first.size + 1}\n")
    expect not result.stdout.contains("NaN") and not result.stdout.contains("Infinity")
  })
}
