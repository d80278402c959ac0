// Input files that are wrong, damaged or extreme.
import server/scenarios { CommandResult, read_file, run_command, write_file }
import ../main {
  Extreme, Inputs, duty_of, measured, plane, plane_places, small, uncalibrated_formulas, with_tool,
}

test "a problem names its file and line" with scenarios {
  with_tool(() => {
    expect Inputs { ..small, after: small.after.replace("83.6", "8x") }.run() == CommandResult {
      exit_code: 1,
      stderr: "hilldiff: after.csv:6: eta is \"8x\", which isn't a number\n",
    }

    _ = small.write()
    expect run_command("before.csv formulas after.csv").stderr
      .starts_with("hilldiff: before.csv:1: ")
    expect run_command("formulas x after.csv")
      == CommandResult { exit_code: 2, stderr: "hilldiff: x: no such file or folder\n" }
    expect run_command("formulas before.csv").exit_code == 2
    expect run_command("--help").stdout.contains("usage")
  })
}

test "a column called pi isn't read as the constant" with scenarios {
  with_tool(() => {
    files = [3.0, 3.1].map(input => {
      rows = plane_places.map(
        ((n, q)) => "{n},{q},{input},{(input * plane(n, q) / 100.0).to_fixed(4)}\n"
      )
      "n,q,pi,power\n" + rows.join("")
    })

    inputs = Inputs {
      formulas: uncalibrated_formulas.replace("eta", "100 * power / pi"),
      before: files[0],
      after: files[1],
    }

    expect inputs.run() == CommandResult {
      exit_code: 1,
      stderr: "hilldiff: before.csv: the formulas use the constant pi, so no column may be called pi\n",
    }
  })
}

test "a name for the later campaign is refused if only the first one's formulas use it"
    with scenarios {
  with_tool(() => {
    scaled = measured(plane_places, plane).replace("\n", ",1\n").replace("eta,1", "eta,scale")
    definitions = "after.scale = 1.01\nbefore.efficiency = eta * scale\nafter.efficiency = eta"
    inputs = Inputs {
      formulas: uncalibrated_formulas.replace("efficiency = eta", definitions),
      before: scaled,
      after: scaled,
    }

    expect inputs.run() == CommandResult {
      exit_code: 1,
      stderr: "hilldiff: formulas:3: no later formula uses scale\n",
    }
  })
}

test "a bad duty file is refused, and nothing is written" with scenarios {
  with_tool(() => {
    rows = "id,speed,flow,weight\npart,100,180,10\n\nfull,100,220,-5\n"
    expect Inputs { ..small, duty: rows }.run("--points out") == CommandResult {
      exit_code: 1,
      stderr: "hilldiff: duty.csv:4: weight is \"-5\", which is negative\n",
    }

    expect small.run("--duty x --points out")
      == CommandResult { exit_code: 2, stderr: "hilldiff: x: no such file or folder\n" }
    expect read_file("out") is none
  })
}

// Replaces one byte, or cuts the text there.
fn damaged(text: Str, position: u16, new_byte: u8?) -> List<u8> {
  var bytes = copy text.bytes
  index = Int(position) % bytes.size
  if new_byte is some(byte) { bytes[index] = byte } else { bytes.truncate(index) }
  bytes
}

table Input | file: Str    | contents: Str {
  formulas  | "formulas"   | small.formulas
  before    | "before.csv" | small.before
  after     | "after.csv"  | small.after
}

test "a damaged file gives a report or one message" (input: Input, position: u16, new_byte: u8?)
    with scenarios {
  with_tool(() => {
    bytes = damaged(input.contents, position, new_byte)
    arguments = small.write()
    write_file(input.file, bytes)
    result = run_command("{arguments} --points out")
    if result.stdout.is_empty() {
      expect result.exit_code == if bytes.utf8() is none { 2 } else { 1 }
      expect result.stderr.lines().size == 1
    } else {
      expect result.exit_code == 0 and not result.stdout.contains("NaN")
    }
  })
}

test "a damaged duty file gives a report or one message" (position: u16, new_byte: u8?)
    with scenarios {
  with_tool(() => {
    bytes = damaged("id,speed,flow,weight\na,0.15,2.5,10\nb,0.3,1,0.5e1\n", position, new_byte)
    write_file("duty.csv", bytes)
    result = small.run("--duty duty.csv")
    if result.stdout.is_empty() {
      expect result.exit_code == if bytes.utf8() is none { 2 } else { 1 }
      expect result.stderr.lines().size == 1 and result.stderr.starts_with("hilldiff: duty.csv:")
    } else {
      expect result.exit_code == 0 and not result.stdout.contains("NaN")
    }
  })
}

type Extremes = List<(Extreme, Extreme, Extreme, Bool)> where 1 <= it.size <= 30

fn extreme_campaign(rows: [(Extreme, Extreme, Extreme, Bool)]) -> Text {
  "n,q,time,eta,reference\n"
    + rows
      .map(((n, q, time, is_high)) => {
        "{n.text},{q.text},{time.text},{if is_high { 100 } else { -100 }},{n.name} {q.name}\n"
      })
      .join("")
}

test "extreme numbers give a finite report" (first: Extremes, second: Extremes, is_exact: Bool)
    with scenarios {
  with_tool(() => {
    formulas =
      "speed = n\nflow = q\nefficiency = eta\nuncertainty = {if is_exact { 5e-324 } else { 100.0 }}"
    result =
      Inputs { formulas, before: extreme_campaign(first), after: extreme_campaign(second) }.run()
    expect result.exit_code == 0
    expect not result.stdout.contains("NaN") and not result.stdout.contains("Infinity")
  })
}

test "extreme numbers give a finite report on the duty" (first: Extremes, second: Extremes)
    with scenarios {
  with_tool(() => {
    rows = first.map(((n, q, weight, _)) => "{n.text},{q.text},{weight.text.trim_prefix("-")}\n")
    result = Inputs {
      formulas: uncalibrated_formulas,
      before: extreme_campaign(first),
      after: extreme_campaign(first + second),
      duty: duty_of(rows.join("") + "{first[0].0.text},{first[0].1.text},5e-324"),
    }.run()

    expect result.exit_code == 0 and result.stdout.contains("Duty points: {first.size + 1}\n")
    expect not result.stdout.contains("NaN") and not result.stdout.contains("Infinity")
  })
}
